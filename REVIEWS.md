# Reviews

## 2027-01-09, of d15f7c2

I drove the built page in Chromium, by mouse, keyboard and emulated touch, and found two bugs. Neither
gives a wrong figure or verdict.

### Bugs

**1. A second link in the same tab wipes Undo, so the marks that the first one replaced are lost.**

- *Input.* In another browser, copy two links to the elbow, one with B at 28.21 and one with B at 28.10.
  In your own, make A 41 and write some notes. Paste the first link into that tab's address bar, and
  press Replace. Paste the second there too, and press Keep mine. Press Undo.
- *Right answer.* A is 41 again, with the notes. The question said "Undo can bring yours back until you
  leave the page, or change this joint in another tab", and README.md says the same. Pasting a link isn't
  leaving: the first link keeps Undo, and the second one was declined.
- *What it did.* Undo is disabled. The elbow has the first link's marks, and A at 41 and the notes are
  nowhere in the browser's storage. Nothing warns of it. Undo is lost too if the second link is the same
  one again, or is for another joint. After Keep mine on a first link, a second also wipes the Undo of
  Clear all marks.

**2. An offer that's pressed straight after typing a wanted range sets a size that it didn't show.**

- *Input.* On the elbow's example, choose a layer height of 0.10. Type 0.2 as the smallest gap wanted,
  and without pressing Enter or Tab, tap the offer "B 28.50 → 28.20, 282 layers".
- *Right answer.* B is the size that was on the button when it was pressed. README.md says "Pressing it
  sets the size that it shows", and the ticket says "just the size that it shows".
- *What it did.* The button showed 28.20 until the tap, and B became 28.10, with no word of the
  difference. The offers then go, and the page says "It fits". That's true of 28.10, but someone who prints
  the 28.20 that they pressed gets a tightest gap of 0.11, where they asked for 0.20. At Any size, by touch
  or by mouse, pressing 28.21 gives 28.11. At 0.15, tapping "A 40.35" changes no size, and the offer goes.

### For the owner to decide

I saw each of these. All but the last follow from rules in README.md.

1. **Should an offer be checked against competing chains?** On the gripper's example, pick the finger's
   two faces and want at least 24.50. B 24.60 is offered, with only the reminder to check the fit. Remove
   E, and that joint always binds, by 0.34 to 0.96.
2. **Should the fit's wanted range outlast picking another gap?** Make the elbow's B 28.21, pick the
   bosses, want at least 33.00, and take A 41.30. Pick the first gap again: "It fits", at 1.40 to 2.18,
   since 0.10 to 1.00 was forgotten. An offer can take that gap down to 0.00 in the same way.
3. **Should marks that a link replaces be kept somewhere?** Open a link in a new tab, press Replace, and
   close that tab. Your own tab has the link's marks, and no Undo. The question does warn of leaving.
4. **Should one joint's damage reset all three?** One bad size in the elbow's saved marks also sends the
   gripper back to its example. The notice shows, and the old text is kept, but the page can't open it.
5. **Is the closest size that fits what was meant by whole layers?** At 0.15 the elbow's C is offered at
   3.60, and not the nearer 3.75, which would be too tight. I think that's right, since any offer has to fit.
6. **Should a double click remove two parts?** One on Left washer's remove button takes Forearm too, with
   its dimension, and says nothing.

### What else I tried

- About 6,900 random steps over the three joints: changes to the row, touches, dimensions, gaps, ranges,
  Undo, Redo, extremes and reloads. I compared the figures on screen and on the sheet, and the broken,
  competing and touching findings, with a separate search over the saved marks. All agreed. Each of 207
  offers that were taken set the size shown, put the gap in range, and had the right number of layers.
- Every layer height on the elbow, a range that's exactly as wide as the spread, and a shim that would be
  thinner than one layer.
- Lengths with commas, signs, units, other digits and 10 m. Names and notes with markup, emoji, Arabic and
  control characters, through a reload and a link. A name can be just a zero-width space, and looks blank.
- Two tabs, Back to a page that another tab had changed, full storage (which is reported), damaged saved
  text, cut links, and the page served from a folder.
- A PDF of eight parts with the longest names, sizes near 10 m and long notes. It runs to two whole pages.
  Printing from the browser with a form open prints the form, and not the sheet.

I saw no other browser, no real phone and no paper.
