# Will These Parts Fit

This web page shows why a printed joint binds. You mark up a cross section and pick a gap. The page finds
the chain of dimensions that controls that gap, and says how tight and how loose it can come out. It then
offers new sizes that would put it right, and prints a marked drawing for whoever makes the parts.

## Starting it

The page is written in Stet, and has no server. Run this in the project's folder, and open the address
that it prints.

    stet run --watch

To put it on a web host, run `stet release` and copy site/dist there.

## Checking a joint

There are three joints from a robot arm, and each opens with an example. The elbow can bind, the shoulder's
chain is broken, and the gripper has two chains that compete. To mark one yourself, press **Start over**
and then **Clear all marks**.

1. Make the **row** of loose parts under the drawing match yours. A plus adds a part, and each part has
   buttons to move it, to rename it or switch it between printed and bought, and to remove it.
2. Choose **Touching faces**, and press the ring wherever two faces touch when the parts are pushed to
   one side.
3. Choose **Add dimension** and pick two faces. Give the size, and how far over or under it may come out.
   You can press a dimension's label to change it.
4. Choose **Pick the gap** and pick the face on each side of it. The answer appears, with fields for the
   range that you want.

Your marks are saved in the browser. **Copy link** shares them, and **Undo** or Ctrl+Z takes back a change.

## An example: making the elbow fit

The figures are the gap at its tightest, as designed and at its loosest, in millimetres.

1. Open the page for the first time. It shows the elbow, whose gap is wanted from 0.10 to 1.00. It says
   "It can bind", at −0.19, 0.30 and 0.59. It highlights A and B, which cause 38% and 26% of the spread.
2. Press **Tightest**. The drawing shows the overlap, with the errors magnified. Press **As drawn** to go back.
3. Suppose that you can print the forearm to within 0.10. Press B's label on the drawing, then **Tuned print
   ±0.10**, then **Save**. The figures become −0.14, 0.30 and 0.64, and the page says "Open the gap by 0.24 mm".
4. Set **Layer height** to 0.10 mm. The page offers to make A 40.30, B 28.20 or C 3.70.
5. Press the offer for B, which is 282 layers. The page says "It fits", at 0.16, 0.60 and 0.94.
6. Type "Print the forearm in PETG" in the notes, and press **Print**. The sheet has the marked drawing, that
   answer, your notes and each dimension's limits. B should measure from 28.10 to 28.30.

## The rules

### What always holds

- Only the dimensions in the chain affect the gap, and the extremes are exact sums of their limits.
- Any offer puts the picked gap right. With a layer height chosen, its size is a whole number of layers.
- Pressing an offer sets just the size that it showed, which puts the gap right for the range that's been
  given, or it changes no size.
- Choosing a layer height changes no mark, figure or verdict.
- No change to the row puts a dimension on other faces, or alters its letter or limits.
- Unless the page names a dimension that it removed, moving a part never changes the figures for a gap
  between neighbours in the row, and adding a part and removing it again restores the marks and the answer.
- While the page stays open and no other tab changes a joint, Undo takes back that joint's changes latest
  first, and skips none, whether by button or by keys, and whatever links have been pasted.

### Lengths

- A length is a whole number of microns, up to 10 m. One that would need rounding is refused.
- It may have one point or comma. "1,200" is refused, since the comma could mark thousands. The page gives
  that reason if the text would be a length with a point in the comma's place.
- On any screen from 320 pixels wide, a field shows all of a length that has up to eight characters, and
  nothing scrolls sideways. A form's fields go under each other where they need to.

### The answer

- The chain runs from the gap's left face to its right. A dimension that it crosses to the right adds, and
  one that it crosses to the left subtracts. Its one arrowhead points that way, however short it is.
- A gap whose only chain has a dimension in it always gets its answer, even if that's exactly 0.00.
- A broken chain, or two that compete, is shown on the drawing, and gets no answer on screen or on paper.
  Two chains compete even if they'd give the same numbers. If there are more, two show at a time.
- A gap whose only chain is a touch between its faces gets a warning and no verdict or size, on screen or on
  paper. The touch stands out on the drawing, and the page offers to remove it, which keeps the gap and its
  wanted range. If there's another chain, the touch competes with it.
- A gap below zero is an overlap. One that can be both too tight and too loose is called too tight.
- Only a gap between faces that can touch, which have a ring, is said to fit or to bind. Any other is just a
  **distance**, and its answer says nothing of whether the parts inside it fit.
- The biggest contributors are the fewest dimensions that make up half of the spread, and any that tie with
  them. Their percentages are rounded, so they may not add up to 100.
- Picking another gap forgets the range that was wanted.

### Offers

An offer is a new size for one printed part in the chain. It keeps that dimension's over and under.

- The layer height is Any size, or 0.10, 0.15, 0.20 or 0.30 mm. It can be chosen whenever the page says to
  open or close the gap, even if there's no offer. The heading always gives the exact amount, and a size
  that you type is never rounded.
- At Any size, an offer moves the gap by just that amount. With a height chosen, it's the closest size in whole
  layers that still puts the gap right, and it gives their number. That size is always on the side away from
  the present one, even in a tie. At 0.15 the elbow's C is offered at 3.60, since the nearer 3.75 is too tight.
- A reprint is left out in three cases, though its size can still be typed.
  - No whole number of layers would do. That's then its only reason, since the other two are judged on the
    size in layers.
  - It could make the joint bind. Between some two faces that can touch, the tightest gap would be below zero
    and lower than it is now. Exactly zero is allowed, and so is an overlap that gets no worse.
  - It could spoil a part's shape. Between some two faces of one part, the tightest distance from left to
    right would be zero or less, and lower than it is now.
- The first three offers that remain are shown, in the contributors' order. The page gives each reason for
  which any reprint was left out, even one that wouldn't have been among the three. If all were left out, it
  gives just the reasons.
- Offers for a distance come with a reminder to check the joint's fit.
- Pressing an offer first enters any wanted range that's been typed. If that's refused, or changes any offer
  that shows, no size changes and the page says why. A refused range stops every offer until it's mended or
  taken back.
- One layer height serves all three joints and every tab, and the browser remembers it. It isn't in links, on
  the printout or in Undo, and starting over keeps it. If it can't be read, it's Any size, with no notice.

### The row

The row lies between two walls, which are the elbow's bosses, the shoulder's bore floor and spigot, or the
sides of the gripper's slot. A **place** is where two neighbours meet, walls included. In the row, only the two
faces at a place can touch, however thin the parts are.

- A row has one to eight parts. A name is trimmed, has 1 to 20 characters (Unicode code points), and differs
  from every other part's in the joint, ignoring the case of A to Z. A refusal says why, and changes nothing.
- An added part gets a dimension with its name, and the first letter that was free before the change. It touches
  its left neighbour, and its right side takes over the place's touch and gap.
- A removed part takes its own dimensions with it. Its two places become one, which is touching only if both
  were, and is the gap if either was.
- A moved part takes its own dimensions along. Touches, and a gap at a place, stay where they are.
- A renamed part's faces take the new name, and its dimensions keep theirs.
- Adding, removing or moving a part removes every dimension from a part in the row to any other part, and the
  page names their letters.
- A distance stays on its faces. If one of them goes, or they change order, no gap is picked and the page says
  so. If they come to meet at a place, it's a gap at that place from then on. A gap that stays picked keeps its
  wanted range.
- What the page says about a change stays under the parts until the next change to the row, Undo, Escape, or
  the choice of a tool, a joint, a gap or a form.
- The drawn clearance moves as a picked gap would, and the parts are stretched or squeezed to fill the rest.
  A long name is shortened on the drawing alone, and the printout lists a changed row in full.
- A new dimension's form starts from the widths that the parts came with. If those give no size that could be
  entered, as across the clearance of an overfull row, its size starts blank.

### Undo and double clicks

- Each joint has its own Undo. It lasts until the page is left, or until another tab changes that joint, which
  also closes an open form for it.
- Clear all marks removes the marks and the gap, and keeps the row and the notes. Restore the example also
  restores the row, and clears the notes.
- Each of those two is one step for Undo. So is a change to the row, and so is taking an offer, apart from any
  range that its press entered. A link is one step if it changes the joint, and otherwise isn't a step.
- In the wanted range, Ctrl+Z first takes back any typing in the two fields that's unentered or was refused.
  Otherwise it does what Undo does. Ctrl+Shift+Z and Ctrl+Y there drop such typing, and do what Redo does.
  The fields then show the range that the answer uses.
- In the notes or a form, those keys are the browser's own, and take back only typing. In the notes they stop
  at any other change to the joint, and at any later typing in the wanted range.
- A double click or tap is one press on a part's arrows or remove button, on an offer, and on Remove beside a
  competing mark, whatever has come under the pointer by its second half. A second press in the same spot is
  that half if the computer counts it as a double click, or for a finger, if it comes within half a second.
  Each press of a key counts.

### Saved marks and links

- Pasting a link into the open page isn't leaving it. To make that so, the page drops whatever follows the path
  in its address.
- Saved or linked marks are checked before they're shown. They count as damaged if they, or their row, couldn't
  have been made on the page. If they come with no row, they open on the sample's parts.
- If the saved marks can't be read when the page opens, all the joints go back to their examples. A notice says
  so until it's dismissed or the page is left, and isn't printed. The old text is kept in the browser, and the
  next save copies it to "studies.unread". A tab that's already open keeps its marks.

## Known limits

- The page looks along one axis, so it knows nothing of tilt, warping or a pin that's tight in its hole.
- The extremes are worst cases, and not estimates of what's likely.
- Offers are checked for binding and shape only between faces that would get an answer if they were picked as
  the gap. Faces whose chain is broken, competes with another or is only a touch stop no offer, so there an offer
  can make the joint bind. An offer can also leave another gap too loose, or with no clearance at all.
- If a typed range changes some offers but not the one under the pointer, a double click takes that one.
- A link with another path, or with a query added, is another page to the browser, so pasting it loses Undo.
- A crash of the browser can lose the latest changes, up to a minute of them.
- Stet's pages are experimental. This one has only been tried in Chromium, with one font. The room for a length
  follows the font, but a name's width is estimated, so an unusual font could run over its part.

## What's proved, and what's only tested

These things are proved for every input. The proofs stop at the values that the page is given to show. Finding
and adding up a chain is proved to finish without a crash, and the rest holds whenever the code gives an answer.

- **Typing.** A length is read as exactly what its digits say, and is refused just as the rules say. A comma is
  blamed just when nothing else is wrong. Limits and ranges are what was typed, and are refused only for a bad
  length, a part that could come out as nothing, or a backward range. A length is written exactly, with its sign.
- **Marking.** Changing a dimension, a touch, the gap or its range changes nothing else, and on faces that allow
  it, never makes the marks count as damaged. Saved or linked marks pass their check just when they're on such
  faces, with no letter or touch repeated.
- **The chain.** A gap gets an answer just when it has one chain, with a dimension in it. Chains that are said to
  compete are real and differ, and a chain that's called broken has no way across. Each mark is given to the
  chain, or the side of a break, where it belongs.
- **The extremes.** If the chain's parts are within their limits, and touch where they're marked to, the gap is
  within the extremes, whatever any other dimension does. Such parts can reach each extreme. A dimension moves
  the gap in just the direction that's given for it.
- **The verdict.** It follows from the extremes, and the amount to open or close the gap by is the smallest that
  would do. The contributors are ranked widest first, and are highlighted and rounded as the rules say. The
  chart's ranges end at the extremes.
- **Offers.** For marks that pass their check, any offer brings the gap into range, and is the closest size in
  whole layers that would. Every dimension on one printed part is considered, unless it would be over 10 m or
  could come out as nothing. A reprint is left out, and its reason given, just in the three cases above, within
  the known limit on those checks. Choosing a height never saves marks, if Stet's experimental model of a page
  is right.
- **The row.** A change is refused just for a full row, the last part, a wall or a bad name. Otherwise the parts,
  dimensions, touches and a gap at a place end up as the rules say, and a lost distance is reported. The rules
  about the row under "What always holds" are proved too.
- **The drawing.** Faces are numbered from left to right, and dimension lines that need the same room are stacked
  at different heights.

Everything else is only tested. The tests compare the screen and the printout with sums that were done by hand, and
with plain models that share none of the page's arithmetic.

- The proofs take the drawing on trust. Which faces can touch, which part a face is on, whether it's printed, the
  order of two faces that meet or are in the row, and the room that a label needs are only tested.
- So is all that the page shows and does, including that each button hands the right values to the proved code.
  That takes in the letters, words and colors, the offers' order, the guess at what's missing from a broken chain,
  the chart's scale, the magnified picture, the printout, saving, links, Undo, double clicks and phones.
- So are these rules: that choosing a height leaves the marks and the answer alone, just when a distance is lost,
  what a change to the row does to fixed parts' touches and to the clearance, the check on a saved row, and
  that a changed row will load again.
- No test sees the browser's print dialog, or how the sheet is split into pages.

## For programmers

`stet test` runs the tests, and `stet prove` proves the claims. The code is in site/src.

- rules/ has the types and sums that run, with their claims and short proofs. Nothing in rules/proofs/ runs.
  It has the longer proofs, and the terms in which they're put.
- samples/ has the three joints, drawing/ has the SVG, and panels/ has the rest of the page.
- bench.stet holds the marks and their history, and tools.stet holds whatever is half done. keys.stet says what
  Ctrl+Z does wherever it's pressed.
- The page tests share steps.tests. The plain models are model.tests, row_model.tests and history.tests. Keep
  those, and every spec function, apart from the code that they check.

Saved marks and links name faces by their order, so a sample's faces mustn't be reordered. A change to the row
renumbers them, in rules/row_faces.stet.

The page uses Stet's look, data_table, zoomable, undo, icons, dialog, menus, shortcuts, tabs, toasts and tooltips.
It leaves out panes, since there's nothing to resize, and combobox, since faces are picked on the drawing and five
layer heights fit a plain select. The row isn't a sortable, since a part moves past one neighbour at a time, each
move can remove marks, and there's a button at each place between the parts.
