# Notes

## Rules that must always hold
1. The rises of my runs add up exactly to the height between the ground at the ramp's foot and the door, in either unit.
2. My ramp passes only if every run and landing meets the limits that I entered.
3. Space that the door sweeps never counts as turning room, however far it opens.
4. Landings are level, and there's no step anywhere between the door and the ground at the middle of the foot.
5. If the climb can be shared so that no run is too steep or rises too far, it is.
6. No handrail is listed shorter than the edge that it guards, in either unit, and no two posts, as planned in millimetres, are further apart than I allowed.
7. Between heights measured on one even slope, the ground is that slope, to the nearest millimetre.
8. My ramp passes only if the lip is within my limit along its whole far end, and I can roll off the middle of that end, within my limits, onto a clear square in my yard.
9. Every suggestion passes, with my site and limits untouched, and the kept pieces in their size and place.
10. If any ramp of the kind that `s` tries passes, I'm offered one, and none has less area than the first.
11. Switching units changes nothing in my plan or its verdict, and switching back gives the page exactly as it was.
12. No figure in inches, but the handrails' total, is a whole eighth from its value in millimetres.
13. My ramp passes only if I can get from the doorway to a turning square with the door open, and across every landing at my least width.
14. A message that tells me to press `u` is true, and I never lose a plan unwarned.
15. Every ground height that the drawing shows is the one that I entered there.

## Other rules
These are the ones that neither SPEC.md nor README.md gives.

### The site
- The building is a straight wall along the top of a rectangular yard. Obstacles are rectangles, and the ramp turns only by right angles.
- Lengths go up to 100 m, heights to 10 km either way, slopes from 1:1 to 1:1000, and the post spacing down to 100 mm. The greatest lip goes from 0 to 100 m, and starts at 20, also in plans that were saved without it. A figure outside those is refused.
- A height that's typed for a place replaces any that was there, and `u` is only offered if that was different. Typing it again unchanged selects it, and isn't a step to undo. The arrows can move one height onto another, and several at one place count once, as their average.
- No measured place is inside the circle through a triangle's corners. Where that leaves a choice, the place furthest to the right, and then furthest from the wall, counts as outside the circle. So a grid's cells are all cut from bottom left to top right.
- Outside the triangles, the ground has the height of the nearest point on their outline. If the places are all in one line, it runs evenly along that, which serves as the outline. With no heights, it's level at 0. Only the final height is rounded, with a half going away from zero.

### The ramp
- A ramp starts with a landing that spans the door, and a yard with no ramp doesn't pass. Two landings meet for at least the least width.
- A piece may touch the yard's edge, an obstacle or another piece, but not overlap it, even at another height. Widths are clear widths, and rails and posts are given no thickness.
- If the ground at the foot is above the door, the ramp slopes up, its rises are negative, and the same limits apply.
- A run at its greatest rise hands the excess to the others, in proportion to the rise that each has to spare. The sharing ignores digging, so a ramp can fail as buried while its runs have slope to spare. Rises are whole millimetres, so several runs may need slightly more length than the "need" in the heading.
- A door that opens outward sweeps a quarter circle about its hinge. One that folds back sweeps the whole half circle in front of the wall, and a landing that's added at it is made wide enough for that. Double doors count as one leaf.
- A run may leave behind the open door, even where no square there counts. A tight turn blames the open door only if a square behind it is large enough, and otherwise gives the largest square that counts. Where the door shuts off some of the landing, its number and `↻` are drawn on that square.
- A landing is crossed straight if a strip of the least width goes over it, and over any landings just above that have no turning room. At the door, the strip starts at the doorway, and need be no wider than that. On the last landing, it ends at the nearest square that's in line, which has to be clear like the way out. Any other landing needs a turning square that lies wholly on it, and has to be the least width long. A step sideways may also be spread over several pieces in a row, if together they're that long, and the last landing of them is told the length that would make that up.
- The way out's square is in the middle of the far end, even if there's a clear way beside it. It may touch the yard's edge, but not enter the building. Its slope is measured straight out from the far end. That's tried exactly at least every 250 mm along its edges, and with 1 mm allowed for rounding between those points. A way out that fails is called blocked, outside the yard or too steep, whichever applies first. Beside it only the lip is judged, above or below, and a failure gives the greatest lip found. A ramp with no run that ends off the ground isn't also told of a lip or a steep way out.

### The lists
- A handrail's length is rounded up to a millimetre, with nothing added for bends or extensions. A post's height has nothing added for a footing. Posts are evenly spaced along each rail.
- A figure in inches has its fraction in the lowest terms, and no part that's zero, as in `-7 1/8` and `3/8`. Zero is `0`. If a figure is too wide for its column, that table's columns are spaced afresh to fit the page.

### Suggestions
- Two have the same shape if their first new runs leave the same way, from either end, and their later turns are the same, not counting straight.
- Those of equal area are ranked by fewer runs; then by the ways of leaving, compared from the top, in the order straight, right, back right, back left, left; then the near end; then the shorter longest new run; and then longer runs higher up.
- `s` selects the last kept landing. My ramp counts as one of the suggestions if it has the same runs and landings in the same places, however I drew it.
- If `s` finds nothing, it changes nothing. If kept pieces are outside the yard or overlap something, it gives the first such problem from the door down. Otherwise it says that none was found, even if a kept piece is at fault in another way, or the landing at the door would be over 100 m.
- While a search is shown as working, the only keys that do anything are Esc, and `q` and Ctrl-C, which quit.

### The screen and the file
- A height's figure is drawn whole, to the right of its dot or else to the left, with a clear cell between it and any other dot, figure or label. The selected height and then the latest get the first choice of room. Heights in one cell share a dot. A dot that would touch a piece's label or the scale's caption moves up or left by a cell, or else is left out. While a form is open, no figure is drawn across a column that has one of its sides.
- The warning that there's no file has a line of its own on the main screen. A plan with no file is printed only if it differs from the first, and after a signal too. That leaves the exit code alone.
- A file that isn't a plan, or that another program has changed, is never overwritten. If the last save fails, the plan is printed and the exit code is 1.
