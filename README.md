# Will These Parts Fit

A web page for finding out why a printed joint binds. Mark up a cross section, pick a gap, and it
finds the chain of dimensions that controls that gap, and how tight and how loose it can come out.

It's written in Stet, whose pages are experimental. It has no server, and has only been tried in
Chromium.

    stet run --watch    # serves the page, and prints its address
    stet test           # runs the tests
    stet prove          # proves the claims
    stet release        # writes the site to site/dist

## Using it

There are three joints from a robot arm, each with an example to start from. The elbow can bind, the
shoulder's chain is broken, and the gripper has two that compete. **Start over** clears the marks.

1. **Touching faces.** Press the ring wherever two faces touch, with the parts pushed to one side.
2. **Add dimension.** Pick two faces, and give the size and how far over or under it may come out.
   Press a dimension's label to change it.
3. **Pick the gap,** by the face on each side, and say what range you want.

Under the drawing is the joint's **row** of loose parts. Press a plus to add one of your own there. Each
part has buttons to move it, to rename it or switch it between printed and bought, and to remove it.

The page then gives the extremes, highlights the biggest contributors, and offers reprints that would
put the gap right, in whole layers if you choose a **Layer height**. **Tightest** and **Loosest** push
the drawing to each extreme, with the errors magnified. **Print** gives a marked drawing with limits to
measure against, and **Copy link** shares the marks. They're also saved in the browser, and Ctrl+Z
undoes a change.

## Its rules

- Only the dimensions in the chain affect the gap. The chain runs from the gap's left face to its
  right. A dimension that it crosses to the right adds, and one that it crosses to the left subtracts.
  Its one arrowhead points that way, however short it is.
- The extremes are exact sums of the entered limits. They're worst cases, and not estimates of what's
  likely. Lengths are whole microns, up to 10 m, and one that would need rounding is refused.
- A length may have one point or comma. "1,200" is refused, since the comma could mark thousands. The
  page says so if that field would be a length with a point in the comma's place.
- At any width from 320 pixels up, a field for a length never hides any part of one that has up to eight
  characters, and nothing scrolls sideways. A form's fields go under each other where they need to.
- A broken chain, or two that compete, is shown on the drawing, and gets no answer on screen or on
  paper. Two chains compete even if they'd give the same numbers. If there are more, two show at a time.
- A gap whose only chain has no dimension in it, because its faces are marked as touching, gets a
  warning and no verdict or size, on screen or on paper. The touch stands out on the drawing, and the
  panel offers to remove it, which keeps the gap and its wanted range. It competes with any other chain.
- A gap whose only chain has a dimension in it always gets its answer, even if that's exactly 0.00.
- The biggest contributors are the fewest dimensions that make up half of the spread, and any that
  tie with them. Their percentages are rounded, so they may not add up to 100.
- A gap below zero is an overlap. One that can be both too tight and too loose is called too tight.
- Only a gap between faces that can touch, which have a ring, is said to fit or to bind. Any other is
  just a distance, and its answer says nothing of whether the parts inside it fit.
- A reprint is left out if, between any two faces that can touch, the tightest gap would be below zero
  and lower than it is now. Exactly zero is allowed, and so is an overlap that gets no worse.
- It's also left out if, between any two faces of one part, the tightest distance from left to right
  would be zero or less, and lower than it is now.
- Those two checks cover just the pairs of faces that would get an answer if they were picked as the gap.
  A pair whose chain is broken, competes with another or is only a touch stops no offer.
- The first three offers that remain are shown. The page gives each reason for which any reprint was left
  out, even one that wouldn't have been among the first three. A size that's left out can still be typed.
  If none remains and some were left out, it gives just the reasons.
- Pressing an offer first enters any wanted range that's been typed. If that's refused, or changes any of the
  offers that show, no size changes, and the page says why. Otherwise the offer is taken, as its own step
  for Undo. A refused range stops every offer until it's mended or taken back.
- Offers for a gap that's just a distance come with a reminder to check the joint's fit.
- Picking another gap forgets the range that was wanted.
- Clear all marks removes the marks and the gap, and keeps the row and the notes. Restore the example
  restores the row and clears the notes. Each is one step for Undo.
- If the saved marks can't be read when the page opens, the joints go back to their examples. A notice
  says so until it's dismissed or the page is left, and isn't printed. The old text is kept in the
  browser, and the next save copies it to "studies.unread". A tab that's already open keeps its marks.
- A crash of the browser can lose the latest changes, up to a minute of them.

### Undo

- Each joint has its own Undo. It lasts until the page is left, or another tab changes that joint,
  which also closes an open form for it.
- Pasting a link into the open page isn't leaving it. A link that changes a joint is one step for that
  joint's Undo, and any other is none. For that, the page drops whatever follows the path in its address.
  A link with another path, or with a query added, is another page to the browser, and does leave.
- In a field of the wanted range, Ctrl+Z first takes back any typing in the two fields that hasn't been
  entered, or was refused. Otherwise it does what Undo does. Ctrl+Shift+Z and Ctrl+Y there drop such typing,
  and do what Redo does. The fields then show the range that the answer uses.
- In the notes or a form, those keys are the browser's own, and take back only typing. In the notes they
  stop at any other change to the joint, and at any later typing in the wanted range.

This always holds:

- While the page stays open and no other tab changes a joint, Undo takes back that joint's changes latest
  first, and skips none, whether by button or by keys, and whatever links have been pasted.

### Layers

The layer height is Any size, or 0.10, 0.15, 0.20 or 0.30 mm. It can be chosen whenever the page says to
open or close the gap, even if there's no offer. At Any size, each offer moves the gap by just that amount.

- With a height chosen, an offer is the closest size to that one that's a whole number of layers **and
  still puts the gap right**. Any smaller change falls short, so that's always on the side away from the
  part's present size, in a tie too. At 0.15 the elbow's C is 3.60, since the nearer 3.75 is too tight.
- If no whole number of layers would do, that reprint is left out, and the page gives that as its only
  reason. The checks for a bind and a spoiled shape are made on the size in layers.
- An offer gives its number of layers. Pressing it sets the size that it shows, and keeps the part's over
  and under. The heading keeps its exact amount, the offers keep their order, and typing is never rounded.
- One height serves all three joints and every tab, and the browser remembers it. It isn't in links, on
  the printout or in Undo, and starting over keeps it. If it can't be read, it's Any size, with no notice.

These always hold:

- Any offer puts the picked gap right, and with a height chosen its size is a whole number of layers.
- Pressing an offer sets just the size that it showed, which puts the gap right for the range that's been
  given, or it changes no size.
- Choosing a height changes no mark, figure or verdict.

### The row

The row is the loose parts between two walls: the elbow's bosses, the shoulder's bore floor and spigot,
or the sides of the gripper's slot. A place is where two neighbours in it meet, walls included.

- A row has one to eight parts. A name is trimmed, has 1 to 20 characters (Unicode code points), and
  differs from every other part's in the joint, ignoring the case of A to Z. A refusal says why, and
  changes nothing. Each change is one step for Undo.
- A double click or double tap on a part's arrows or remove button is one press, whatever has come under
  the pointer by its second half. A second press in the same spot is that half if the computer counts it as
  a double click, or for a finger, if it comes within half a second. Each press of a key counts. The same
  goes for an offer, and for Remove beside a competing mark.
- An added part gets a dimension with its name, and the first letter that was free before the change. It
  touches its left neighbour, and its right side takes over the place's touch and gap.
- A removed part takes its own dimensions with it. Its two places become one, which is touching only if
  both were, and is the gap if either was.
- A moved part takes its own dimensions along. Touches, and a gap at a place, stay where they are.
- A renamed part's faces take the new name, and its dimensions keep theirs.
- Adding, removing or moving a part removes every dimension from a part in the row to any other part,
  and the page names their letters.
- A gap that's just a distance stays on its faces. If one goes, or they change order, no gap is picked,
  and the page says so. If they come to meet at a place, it's a gap at that place from then on. A gap
  that stays picked keeps its wanted range.
- In the row, just the two faces at a place can touch, however thin the parts.
- The drawn clearance moves as a picked gap would. The parts are stretched or squeezed to fill the rest.
  A long name is shortened on the drawing alone, and the printout lists a changed row in full.
- A new dimension's form starts from the widths that the parts came with. If those give no size that
  could be entered, as across the clearance of an overfull row, its size starts blank.
- Marks that were saved or linked with no row open on the sample's parts. Those with a row that couldn't
  have been made on the page are damaged.
- What the page says about a change to the row stays under the parts until the next such change, Undo,
  Escape, or the choice of a tool, a joint, a gap or a form.

These always hold:

- No change of parts puts a dimension on other faces, or alters its letter or limits.
- Moving a part never changes the figures for a gap at a place, unless the page names a dimension that
  it removed.
- Adding a part and removing it again restores the marks and the answer, with the same exception.

It only looks along one axis, so it knows nothing of tilt, warping or a pin that's tight in its hole.

## What's proved

The proofs are about the rules, and stop at the values that the page is given to show. They take the
drawing on trust: which faces can touch, which part a face is on, and whether that part is printed. Those
are only tested, as is all that the page shows and does. The search and its totals are proved to finish
without a panic, and the other claims are about calls that return. The claims are in site/src/rules,
unless a path is given.

- **Typing.** A length is read as exactly the millimetres that its digits say. It's refused just when
  it isn't a plain number, would need rounding, has a doubtful comma or is over 10 m. The comma is
  blamed just when nothing else is wrong. A figure is written with its sign and its exact value, and a
  length reads back the same (length.stet). Each limit, and each end of the wanted range, is what was
  typed for it. They're refused only for a bad length, a part that could come out as nothing, or a
  backward range (entry.stet). Which message a field then shows is only tested.
- **Marking.** Adding, changing or removing a dimension, toggling a touch, picking a gap and giving a
  range each change just that, and leave all else alone. A new dimension gets the first free number,
  which gives its letter. On faces that allow it, such a change never makes the marks count as damaged.
  The search gets all the marks, and the gap that was picked (study.stet).
- **The chain.** If there's an answer, its chain is the only one across the gap. If two chains are said
  to compete, both are real and they differ. If a chain is called broken, there's no way across, and
  each side lists just the faces that are tied to it (chain.stet).
- **No answer from nothing.** A gap gets its extremes just when it has one chain, and there's a dimension
  in that chain. If a gap is said to be marked as touching, its only chain is all touches (stack.stet).
- **The extremes.** If the chain's parts are within their limits, and touch where they're marked to,
  the gap is within the two extremes, whatever any other dimension does. Such parts can also reach each
  extreme exactly (proofs/real_parts.stet).
- **Directions.** Making a dimension larger moves all three figures up by that much if it's said to
  open the gap, down if it's said to close it, and otherwise not at all (proofs/directions.stet). A mark is
  given to a competing chain, or to a side of a break, just when it belongs there (roles.stet).
- **Contributors.** The ranking has each of the chain's dimensions once, widest first, and their spreads
  add up to the gap's. The highlighted ones make up at least half, and stop there but for ties. A
  percentage is the nearest whole one (shares.stet). The ranges for the chart's bars add one
  dimension's errors at a time, and end at the extremes (site/src/panels/buildup.stet).
- **Verdicts.** A gap is found to always overlap, sometimes overlap, be too tight, be too loose or be in
  range just when its extremes say so. Whether that's worded as a fit or as a distance is only tested. The
  amount to open or close the gap by is the smallest that brings both extremes into range (fit.stet).
- **Reprints.** Taking any offer brings the picked gap into range, at any layer height. A dimension of the
  chain is considered just when it's on one printed part, and its new size is at most 10 m and can't come
  out as nothing. That size is then left out just when it would cause or worsen a bind or a spoiled
  shape. Each reason is given just when some reprint was left out for it (reprints.stet, harms.stet).
  The offers' order, and showing the first three, are only tested.
  - That covers just the pairs of faces that have an answer. Where a chain is broken or two compete, an
    offer can make the joint bind. It can also leave another gap too loose, or with no clearance at all.
- **Layers.** With a height chosen, every offer is a whole number of layers, and keeps the part's over and
  under. Of the sizes in whole layers that would put the gap right, it's the closest to the one at Any
  size. A reprint is left out for its layers only when there's no such size. At Any size nothing is rounded
  (reprints.stet). The number of layers times the height is the size (layers.stet).
  - Choosing a height never calls the code that saves marks. That proof rests on Stet's experimental model
    of a page (site/src/panels/advice.stet). That the marks, figures and verdict then stay as they were is
    only tested, as are the choices' labels and remembering the height (site/src/layers.tests).
- **Changing the row.** A change is refused just for a full row, the last part, a wall or a bad name, and
  then changes nothing. Otherwise the parts end up in the order that was asked for, and a new part gets
  its dimension and the first letter that was free. Renaming or switching changes no mark
  (row_changes.stet).
  - A dimension that stays keeps its faces, letter, name and limits. Two kinds go: a removed part's own,
    and those from a part in the row to another part. Just the second kind is reported.
  - A gap at a place always stays picked, and any gap that stays keeps its range. A distance that's
    dropped is reported. Just when it's dropped is only tested.
  - The touch and the gap at each place follow the rules under "The row".
  - Unless a dimension is reported as removed, moving a part leaves a gap at a place with the same three
    figures, or still with none (proofs/moving_a_part.stet). With the same exception, adding a part and removing it
    restores the marks, the gap and the row exactly (proofs/adding_and_removing.stet).
  - These proofs assume that the drawing numbers the row's faces in order from the left wall, and lets them
    touch only at places. That's only tested. So are the touches between fixed parts, where the clearance
    goes, and that a changed row will load again.
- **Layout.** Faces are numbered from left to right as they're drawn (section.stet). The order of two
  that meet is only tested. Two dimension lines that need the same room are stacked at different heights
  (site/src/drawing/lanes.stet). How much room a line and its label need is only tested.

## What's checked as it runs

Marks from storage or from a link are checked against their drawing before they're shown, and count as
damaged if they fail. That check is proved to pass just the marks that are on faces which allow them,
with no letter or touch repeated. The proofs about reprints are for marks that pass it.
Their row is checked first, and that check is only tested (saved_rows.tests).

## What's only tested

All that the page shows and does is only tested, including that each view and button hands the right
values to the proved code. So are the three sample drawings, drawing a changed row, which faces can
touch, turning a number into a letter, the verdicts' words, the colors, the guess at what's missing from
a broken chain, the chart's scale, the magnified picture, the printout, saving, the notice about
unreadable marks, clearing the marks, undo and links.

- model.tests is a plain model that shares none of the page's searching, sums or formatting. The
  figures, arrowheads and roles of the drawn marks are read back and compared with it, as are the
  verdict, the tables, the ranking and the offers. That's done for every gap of each joint
  (marks.tests), and after each change in twelve fixed runs of shuffled edits (edits.tests).
- The model tries each reprint out on every pair of faces. The offers, and the reasons for leaving any
  out, are also compared with it on 900 drawn markings, and on 1,800 more in layers, where the model
  tries the sizes on both sides of the exact one (rules/reprints.tests).
- Offers are pressed by mouse and by touch while a drawn range is being typed, and what comes of it is
  compared with the model (pressed_offers.tests).
- row_model.tests is a plain model of changing a row, which knows faces only by name. It's compared with
  9,000 changes to drawn markings (rules/row_changes.tests), and with the page (row_edits.tests).
- Rows of eight parts are opened in Chromium, where each face and ring is pressed and the labels are
  measured (full_rows.tests). A name's width is estimated, so an unusual font could run over its part.
- A double click and a double tap are compared with one press, on every arrow and remove button of the
  three examples (double_presses.tests). It's Stet that drops the second half.
- The fields for lengths are measured in Chromium, at 35 widths from 320 pixels up, with and without a
  touch screen (length_fields.tests). Their room follows the font's digits, and only one font was tried.
- The printout's tests press Print in Chromium, and compare each joint's sheet with the model. They
  don't see the browser's dialog, or how the sheet is split into pages (panels/sheet.tests).
- Two tabs take turns to change, undo and redo, against a plain record of each joint's past
  (tabs.tests). Enter and Space are compared with a click on the shoulder's handles
  (drawing/handles.tests).
- Drawn links are pasted between changes, and get every answer, against such a record (pasted_links.tests).
  So are the keys for undo and redo, in the wanted range, the notes, a form and no field (undo_keys.tests).
- After every event in a page test, the marks have to be ones that would load again (bench.stet).
- Other tests compare figures with sums that were done by hand, and the search with a list of every
  chain, for all 1,024 ways of linking five faces.

## The code

In site/src, rules/ has the types and the sums, samples/ the three joints, drawing/ the SVG and
panels/ the rest of the page. bench.stet and tools.stet hold the state. Saved marks and links name
faces by their order, so a sample's faces mustn't be reordered. A change to the row renumbers them, in
rules/row_faces.stet.

It uses Stet's look, data_table, zoomable, undo, icons, dialog, menus, shortcuts, tabs, toasts and
tooltips. It leaves out panes, since the drawing and the answer stack on a narrow screen and there's
nothing to resize, and combobox, since faces are picked on the drawing and the five layer heights fit a
plain select. The row is a plain list with buttons, and not sortable, since a part moves past one
neighbour at a time, each move can remove marks, and there's a button at each place between the parts.
