# Will These Parts Fit

A web page for finding out why a printed joint binds. Mark up a cross section, pick a gap, and it
finds the chain of dimensions that controls that gap, and how tight and how loose it can come out.

It's written in Stet, whose pages are experimental. It has no server, and has only been tried in
Chromium.

    stet run --watch    # serves the page, and prints its address
    stet test           # runs the tests
    stet prove          # proves the claims
    stet release        # writes the site to site/dist

## Using it

There are three joints from a robot arm, each with an example to start from. The elbow can bind, the
shoulder's chain is broken, and the gripper has two that compete. **Start over** clears the marks.

1. **Touching faces.** Press the ring wherever two faces touch, with the parts pushed to one side.
2. **Add dimension.** Pick two faces, and give the size and how far over or under it may come out.
   Press a dimension's label to change it.
3. **Pick the gap,** by the face on each side, and say what range you want.

The page then gives the extremes, highlights the biggest contributors, and offers reprints that would
put the gap right. **Tightest** and **Loosest** push the drawing to each extreme, with the errors
magnified. **Print** gives a marked drawing with limits to measure against, and **Copy link** shares
the marks. They're also saved in the browser, and Ctrl+Z undoes a change.

## Its rules

- Only the dimensions in the chain affect the gap. The chain runs from the gap's left face to its
  right. A dimension that it crosses to the right adds, and one that it crosses to the left subtracts.
- The extremes are exact sums of the entered limits. They're worst cases, and not estimates of what's
  likely. Lengths are whole microns, up to 10 m, and one that would need rounding is refused.
- A broken chain, or two that compete, is shown on the drawing, and gets no answer on screen or on
  paper. Two chains compete even if they'd give the same numbers. If there are more, two show at a time.
- A gap whose only chain has no dimension in it, because its faces are marked as touching, gets a
  warning and no verdict or size, on screen or on paper. The touch stands out on the drawing, and the
  panel offers to remove it, which keeps the gap and its wanted range. It competes with any other chain.
- A gap whose only chain has a dimension in it always gets its answer, even if that's exactly 0.00.
- The biggest contributors are the fewest dimensions that make up half of the spread, and any that
  tie with them. Their percentages are rounded, so they may not add up to 100.
- A gap below zero is an overlap. Between faces that can't collide, a gap is just a distance.
- Picking another gap forgets the range that was wanted.

It only looks along one axis, so it knows nothing of tilt, warping or a pin that's tight in its hole.

## What's proved

These hold for any marks. The claims are in site/src/rules, and don't say that a call ends.

- If there's an answer, its chain is the only one across the gap. If two chains are said to compete,
  both are real and they differ. If a chain is called broken, there's no way across (chain.stet).
- Extremes are worked out only for a chain that has a dimension in it, and always for an only chain
  that has one. If a gap is said to be marked as touching, its only chain is all touches (stack.stet).
- If the chain's parts are within their limits, the gap is within the two extremes, whatever any other
  dimension does. Parts within their limits can also reach each extreme exactly (builds.stet).
- The ranking has each of the chain's dimensions once, widest first, and their spreads add up to the
  gap's. A smaller error is never highlighted without every larger one (shares.stet).
- A gap is judged to fit just when both extremes are in the wanted range, and to overlap just when its
  tightest is below zero. A suggested move brings both extremes into range, and a resized dimension
  changes the sum by just that much (fit.stet).
- Faces are numbered from left to right as they're drawn (section.stet).

## What's only tested

All that the page shows and does is only tested. That includes reading and writing millimetres, the
three sample drawings, which links get which color, where the highlighting stops, the guess at what's
missing from a broken chain, the chart, the magnified picture, the printout, saving, undo and links.
The page tests compare figures with sums that were done by hand, and the search is also compared with
a list of every chain, for all 1,024 ways of linking five faces.

## The code

In site/src, rules/ has the types and the sums, samples/ the three joints, drawing/ the SVG and
panels/ the rest of the page. bench.stet and tools.stet hold the state. Saved marks and links name
faces by their order, so a sample's faces mustn't be reordered.

It uses Stet's look, data_table, zoomable, undo, icons, dialog, menus, shortcuts, tabs, toasts and
tooltips. It leaves out panes, since the drawing and the answer stack on a narrow screen and there's
nothing to resize, and combobox, since faces are picked on the drawing.
