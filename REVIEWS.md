# Reviews

## 2027-01-09, at da0302c

One bug, in the layout on small phones. None was found in the world, the journal or its rows.

### Bug: on a short phone screen, the controls cover each other and the caption

**Input.** Open the page on a touch screen of 640 by 280, and go to tick 1170. That's a 640 by 360 phone held sideways, less 80 pixels for the browser's bars.

**The right answer.** No control covers another, as README.md says, and the caption can be read. The journal's ticket also asks that the page fits a phone, and that an open journal leaves most of the land in sight.

**What it did.** The picture is 73 pixels high. The winter's buttons lie over most of all three zoom buttons, and the hint hides the start of the caption, with its count of stayers. Other sizes go wrong too:

| Screen | What's seen |
|-|-|
| 568 by 320, 320 by 460 | The picture is under 80 pixels high. The zoom buttons overlap the winter's, and the caption runs under the hint and out of the picture. |
| 640 by 300 | The hint overlaps the caption. |
| 375 by 553, 360 by 560 | An open journal covers nearly two thirds of the land. At 375 by 553 it also overlaps the zoom buttons. |

The ticket's 844 by 390 is right, as are 667 by 375 and 390 by 664.

### For the owner to decide

Each of these was seen. They follow from a ticket or from README.md, so they aren't counted as bugs.

1. **Should another tab be able to lose the journal for good?** With two tabs open, make some changes in the first, and press Start over in the second. The first empties with no message, and has no Undo. One stroke there then ends the second's Undo too, and the old journal is gone.
2. **Should an unreadable journal be set aside before it's replaced?** Cut the last byte off the saved text while a tab is open. That tab says so, and keeps its rows. Open a second tab and choose a winter. The saved text is overwritten, and the first tab drops its good rows, with no message and no Undo.
3. **Should leaving the page warn of unsaved changes?** With storage full, a stroke stays on the page under "Your latest changes couldn't be saved", and a reload loses it. A switch that couldn't be saved also flips back when another tab makes a change, and the warning then goes.
4. **Should a reload show all of the last stroke?** The page opens playing, so a stroke usually takes time. One that was drawn over ticks 1005 to 1023 reloaded at 1005, where only the first of its 45 dabs is there. It looks lost until Play is pressed.
5. **Should the page say that it's catching up?** With the top change in year 42, which is an hour's play, a reload took 14 seconds. Meanwhile the date said year 42, over the figures and caption of earlier years.

### What was tried

The page ran in Chromium with a software GPU, and not on a real phone or GPU.

- **The world:** 100 untouched years, 30 random paintings with a return to an earlier winter, walls at 11 places, straight and slanting walls with one gap, and the whole land under each brush. Nothing panicked, the energy balanced, and each return was the same.
- **The journal:** the ticket's cases 1 to 5 by mouse, and 300 random strokes, winters, switches, Undos and scrubs across two tabs. At each of 12 checks, both tabs and a reloaded third had the same top rows and figures. There were also 20 sessions of random clicks and reloads.
- **Storage:** really full, cut short, and with a change in year 13,889. Beside a row of 1,000 strokes, one of 1,162 dabs that circled it took half a second to lift.
- **The pointer and keys:** the help opened in mid-drag, a second mouse button, a lift over the controls, a double click on Start over, and the shortcuts with the focus on the slider or a disabled button.
- **The layout:** about 20 window sizes, most of them phones.
