# Reviews

## 2027-01-09, at da0302c

One bug, in the layout on small phones. None was found in the world, the journal or its rows.

### Bug: on a short phone screen, the controls cover each other and the caption

**Input.** Open the page on a touch screen of 640 by 280, and go to tick 1170. That's a 640 by 360 phone held sideways, less 80 pixels for the browser's bars.

**The right answer.** No control covers another, as README.md says, and the caption can be read. The journal's ticket also asks that the page fits a phone, and that an open journal leaves most of the land in sight.

**What it did.** The picture is 73 pixels high. The winter's buttons lie over most of all three zoom buttons, and the hint hides the start of the caption, with its count of stayers. Other sizes go wrong too:

| Screen | What's seen |
|-|-|
| 568 by 320, 320 by 460 | The picture is under 80 pixels high. The zoom buttons overlap the winter's, and the caption runs under the hint and out of the picture. |
| 640 by 300 | The hint overlaps the caption. |
| 375 by 553, 360 by 560 | An open journal covers nearly two thirds of the land. At 375 by 553 it also overlaps the zoom buttons. |

The ticket's 844 by 390 is right, as are 667 by 375 and 390 by 664.

### For the owner to decide

Each of these was seen. They follow from a ticket or from README.md, so they aren't counted as bugs.

1. **Should another tab be able to lose the journal for good?** With two tabs open, make some changes in the first, and press Start over in the second. The first empties with no message, and has no Undo. One stroke there then ends the second's Undo too, and the old journal is gone.
2. **Should an unreadable journal be set aside before it's replaced?** Cut the last byte off the saved text while a tab is open. That tab says so, and keeps its rows. Open a second tab and choose a winter. The saved text is overwritten, and the first tab drops its good rows, with no message and no Undo.
3. **Should leaving the page warn of unsaved changes?** With storage full, a stroke stays on the page under "Your latest changes couldn't be saved", and a reload loses it. A switch that couldn't be saved also flips back when another tab makes a change, and the warning then goes.
4. **Should a reload show all of the last stroke?** The page opens playing, so a stroke usually takes time. One that was drawn over ticks 1005 to 1023 reloaded at 1005, where only the first of its 45 dabs is there. It looks lost until Play is pressed.
5. **Should the page say that it's catching up?** With the top change in year 42, which is an hour's play, a reload took 14 seconds. Meanwhile the date said year 42, over the figures and caption of earlier years.

### What was tried

The page ran in Chromium with a software GPU, and not on a real phone or GPU.

- **The world:** 100 untouched years, 30 random paintings with a return to an earlier winter, walls at 11 places, straight and slanting walls with one gap, and the whole land under each brush. Nothing panicked, the energy balanced, and each return was the same.
- **The journal:** the ticket's cases 1 to 5 by mouse, and 300 random strokes, winters, switches, Undos and scrubs across two tabs. At each of 12 checks, both tabs and a reloaded third had the same top rows and figures. There were also 20 sessions of random clicks and reloads.
- **Storage:** really full, cut short, and with a change in year 13,889. Beside a row of 1,000 strokes, one of 1,162 dabs that circled it took half a second to lift.
- **The pointer and keys:** the help opened in mid-drag, a second mouse button, a lift over the controls, a double click on Start over, and the shortcuts with the focus on the slider or a disabled button.
- **The layout:** about 20 window sizes, most of them phones.

## 2027-01-09, a second review, at 7d17db1

Two bugs, both in what the page shows. This review looked where the first didn't: at Watch, at the captions and the chart after painting, and at the served page in real time.

### Bug: on a phone, the view keeps the watched animal under its own card

**Input.** On a touch screen of 390 by 664, pause at tick 1004 and take Watch. Tap the small stayer at (147, 240), in pixels from the picture's top left, and press Zoom in twice.

**The right answer.** The animal can be seen. README.md says that Watch is "to follow it and see what it's weighing".

**What it did.** The view carries the animal to the middle of the picture, at (195, 185). The card covers x from 72 to 382 and y from 54 to 238, so it hides the animal and the ring at its feet. A drag brings the animal out, but it slides back under when the finger lifts. Closing the card ends the following.

The card also covers the middle at 667 by 375, and at the ticket's 844 by 390, where only a followed walker's tail shows. At 390 by 800 it stops 15 pixels short of the middle.

### Bug: "Everyone is fattening" while a third of the herd starves, and no figure counts them

**Input.** At tick 1170, draw Crags along x = 5000 from the horizon to the near edge, so that the walkers can't come home. Go on through year 3.

**The right answer.** The caption agrees with what happens to the animals, and a viewer who reads the page's counts of the starved isn't misled about what the wall did. Of the 150 that are alive at tick 1439, 68 of last winter's walkers starve north of the wall before they next choose. Counting one other animal, that's 69 deaths, of which 49 come by tick 1629.

**What it did.** Until tick 1629, the caption reads "The sun never sets. Everyone is fattening, and the well fed are nesting." The 69 are in no caption and in neither year's bar:

| Year | The chart says |
|-|-|
| 2 | 102 stayed, and 44 of them starved. 93 walked, and 1 starved. |
| 3 | 79 stayed, and 24 of them starved. 32 walked, and 28 starved. |

So year 2 reads as if the wall cost one walker. Walls at x = 3400, 6500 and 7300 each leave from about 40 to 70 such deaths uncounted. The untouched world has at most one a year in its first 12 years.

### For the owner to decide

Each of these was seen, but an owner could fairly have wanted it.

1. **Should the autumn's caption count walkers who can't leave?** Draw Crags along x = 3400 at tick 820. At tick 1110 it says "93 have left to follow the sun, which leaves more ferns for the 102 who stay", though 92 of them are still in the forest.
2. **Where does the pasture begin?** With that wall at x = 8100, the caption at tick 1170 says that 0 have reached it. Yet 91 stand past x = 7600, where a stayer would be counted. With the wall at x = 8200, it says 93.
3. **Should an animal wade out of a wide lake?** At tick 730, flood a square 1,800 paces across, centered on (1500, 1800). Of the 79 animals in it, 14 starve by tick 1000, standing still in the water. README.md and the tooltip say only that wading is slow and costly.
4. **Should a finger be able to read the chart's numbers?** They're in a tooltip, and neither a tap nor a long press showed it.

### What was tried

The page was served by `stet run`, with its content policy, to Chromium on a software GPU. Touch was emulated, and no real phone or GPU was used. Counts that the page doesn't show came from tests that aren't committed.

- **The browser against the native build:** a saved journal of 400 dabs of all four brushes, over 20 years, gave the same four energy figures in both.
- **The ways:** 80 random layouts of 3 to 10 walls and floods. No walker was left stuck at a wall while it had a way north.
- **The card:** its bars, which are cut off at their ends, agreed with all 2,317 choices of 12 untouched years, and with all but one behind four walls. After another winter, no hatchling of the next summer had its card go to another parent's young.
- **Long play:** two minutes at 10×, through 14 years, with no error and under 14 MB of script memory.
- **The layout:** every tenth width from 360 to 1390 at a height of 800, by mouse and by touch, in years 2 and 12. Nothing overlapped with the card and the journal closed. A picture of no height didn't panic.
- **Edges:** a dab and a winter at tick 0 and then a reload, a drag past the slider's end while playing, a dab at three device pixels to one, shortcuts behind the help, the last switch of 400 rows by finger, and a drag with no WebGPU.
