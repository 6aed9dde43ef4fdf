# Reviews

## 2027-01-09, of d15f7c2

I drove the built page in Chromium, by mouse, keyboard and emulated touch, and found two bugs. Neither
gives a wrong figure or verdict.

### Bugs

**1. A second link in the same tab wipes Undo, so the marks that the first one replaced are lost.**

- *Input.* In another browser, copy two links to the elbow, one with B at 28.21 and one with B at 28.10.
  In your own, make A 41 and write some notes. Paste the first link into that tab's address bar, and
  press Replace. Paste the second there too, and press Keep mine. Press Undo.
- *Right answer.* A is 41 again, with the notes. The question said "Undo can bring yours back until you
  leave the page, or change this joint in another tab", and README.md says the same. Pasting a link isn't
  leaving: the first link keeps Undo, and the second one was declined.
- *What it did.* Undo is disabled. The elbow has the first link's marks, and A at 41 and the notes are
  nowhere in the browser's storage. Nothing warns of it. Undo is lost too if the second link is the same
  one again, or is for another joint. After Keep mine on a first link, a second also wipes the Undo of
  Clear all marks.

**2. An offer that's pressed straight after typing a wanted range sets a size that it didn't show.**

- *Input.* On the elbow's example, choose a layer height of 0.10. Type 0.2 as the smallest gap wanted,
  and without pressing Enter or Tab, tap the offer "B 28.50 → 28.20, 282 layers".
- *Right answer.* B is the size that was on the button when it was pressed. README.md says "Pressing it
  sets the size that it shows", and the ticket says "just the size that it shows".
- *What it did.* The button showed 28.20 until the tap, and B became 28.10, with no word of the
  difference. The offers then go, and the page says "It fits". That's true of 28.10, but someone who prints
  the 28.20 that they pressed gets a tightest gap of 0.11, where they asked for 0.20. At Any size, by touch
  or by mouse, pressing 28.21 gives 28.11. At 0.15, tapping "A 40.35" changes no size, and the offer goes.

### For the owner to decide

I saw each of these. All but the last follow from rules in README.md.

1. **Should an offer be checked against competing chains?** On the gripper's example, pick the finger's
   two faces and want at least 24.50. B 24.60 is offered, with only the reminder to check the fit. Remove
   E, and that joint always binds, by 0.34 to 0.96.
2. **Should the fit's wanted range outlast picking another gap?** Make the elbow's B 28.21, pick the
   bosses, want at least 33.00, and take A 41.30. Pick the first gap again: "It fits", at 1.40 to 2.18,
   since 0.10 to 1.00 was forgotten. An offer can take that gap down to 0.00 in the same way.
3. **Should marks that a link replaces be kept somewhere?** Open a link in a new tab, press Replace, and
   close that tab. Your own tab has the link's marks, and no Undo. The question does warn of leaving.
4. **Should one joint's damage reset all three?** One bad size in the elbow's saved marks also sends the
   gripper back to its example. The notice shows, and the old text is kept, but the page can't open it.
5. **Is the closest size that fits what was meant by whole layers?** At 0.15 the elbow's C is offered at
   3.60, and not the nearer 3.75, which would be too tight. I think that's right, since any offer has to fit.
6. **Should a double click remove two parts?** One on Left washer's remove button takes Forearm too, with
   its dimension, and says nothing.

### What else I tried

- About 6,900 random steps over the three joints: changes to the row, touches, dimensions, gaps, ranges,
  Undo, Redo, extremes and reloads. I compared the figures on screen and on the sheet, and the broken,
  competing and touching findings, with a separate search over the saved marks. All agreed. Each of 207
  offers that were taken set the size shown, put the gap in range, and had the right number of layers.
- Every layer height on the elbow, a range that's exactly as wide as the spread, and a shim that would be
  thinner than one layer.
- Lengths with commas, signs, units, other digits and 10 m. Names and notes with markup, emoji, Arabic and
  control characters, through a reload and a link. A name can be just a zero-width space, and looks blank.
- Two tabs, Back to a page that another tab had changed, full storage (which is reported), damaged saved
  text, cut links, and the page served from a folder.
- A PDF of eight parts with the longest names, sizes near 10 m and long notes. It runs to two whole pages.
  Printing from the browser with a form open prints the form, and not the sheet.

I saw no other browser, no real phone and no paper.

## 2027-01-09, second review, of 5cccf53

I drove the built page in Chromium where the review above didn't go: phone widths, Ctrl+Z inside fields,
the magnified picture and longer printouts. I found two more bugs, and neither gives a wrong sum. The code
hasn't changed since that review, so its two bugs are still open.

### Bugs

**1. On a phone, a dimension's size and errors can't be read in its form, and can look like other numbers.**

- *Input.* Open the elbow's example on a screen 360 pixels wide, and tap B's label. Then cancel, press a
  plus in the row, type 12.75 as the size, and tap "3D print ±0.20".
- *Right answer.* The fields show 28.50, 0.15 and 0.05, and then 12.75, 0.20 and 0.20. Every limit is
  entered in these fields, and the page is laid out for narrow screens and for touch.
- *What it did.* B's form reads "2 mm", "0 mm" and "0 mm", with no sign that anything is cut off. The new
  part's size reads "5 mm" once it's typed, and after the tap the three read "1 mm", "0 mm" and "0 mm". So
  a slip can't be seen before it's saved. At 375, 390 and 412 pixels each field still shows just its first
  digit, and at 430 the size does. B's figures are whole at 320, and at 480 and wider. The right values are kept.

**2. Ctrl+Z after entering a wanted range doesn't undo it, and a second press erases the notes out of sight.**

- *Input.* On the elbow's example, in a window 800 pixels high, type "Print the hub in PETG" in the notes.
  Scroll back up, type 0.2 as the smallest gap wanted, and press Enter. Press Ctrl+Z twice.
- *Right answer.* The first press puts the range back to 0.10 to 1.00, and the notes don't go while that
  later change stands. README.md says "Ctrl+Z undoes a change", and the Undo button does undo the range.
- *What it did.* The first press does nothing. The second empties the notes and saves that, and the range
  is still 0.20. The page doesn't scroll to the notes, so both presses seem to have failed. The Undo button
  brings the notes back, but after a reload they're gone. With 0.25 in place of 0.2, the first press puts
  0.10 in the field, while the verdict goes on using 0.25 until the field is left.

### For the owner to decide

1. **Should each visit to the notes be its own step for Undo?** Write a note, press some tools without
   changing a mark, and later type over the note by mistake. Undo gives no notes, and Redo gives the
   mistake. Neither button reaches the note.
2. **Should a zoomed drawing follow the keyboard?** Press Zoom in twice, and Tab through the labels and
   faces. The view stays put, so the one that has the focus is out of sight, though Enter still works.
3. **Does high contrast mode matter?** With forced colors, the chart's bars and zones vanish. Its
   percentages and the drawing stay.

### What else I tried

- Tightest and Loosest with the gap at another place, an overfull row, a row of one and two distances. The
  pictures and their labels were right. Undo and changes to the row in mid-glide gave no error.
- PDFs with 15 to 84 dimensions, which run to four pages. A table row can split across two. Dark mode, an
  open menu and the notices stay off the sheet.
- Tapping every face and ring of a row of eight at 320 pixels, and adding a part on a phone held sideways.
- Ctrl+Z after an offer, a removal and Clear all marks, and in an open form. Double clicks on labels and on
  the panel's and the form's buttons. Japanese input in the notes, and an emoji at their limit.
- Blocked storage (which is reported), plain HTTP, a link that arrives over an open form, links with huge
  dimension numbers, a frozen tab, and Back to a page that has to load again after another tab changed it.
- Two tabs typing notes for different joints. Keys 40 ms apart all arrive. When a script types in both at
  the same instant, one tab's notes are lost, which one person couldn't bring about.

Phones were emulated. I saw no other browser, no real phone and no paper.
