# Notes

## Rules that must always hold
1. The rises of my runs add up exactly to the height between the ground at the ramp's foot and the door, in either unit.
2. My ramp passes only if every run and landing meets the limits that I entered.
3. Space that the door sweeps never counts as turning room, however far it opens.
4. Landings are level, and there's no step anywhere between the door and the ground at the middle of the foot.
5. If the climb can be shared so that no run is too steep or rises too far, it is.
6. No handrail is listed shorter than the edge that it guards, in either unit, and no two posts, as planned in millimetres, are further apart than I allowed.
7. Between heights measured on one even slope, the ground is that slope, to the nearest millimetre.
8. My ramp passes only if the lip is within my limit along its whole far end, and I can roll off the middle of that end, within my limits, onto a clear square in my yard.
9. Every suggestion passes, with my site and limits untouched, and the kept pieces in their size and place.
10. If any ramp of the kind that `s` tries passes, I'm offered one, and none has less area than the first.
11. Switching units changes nothing in my plan or its verdict, and switching back gives the page exactly as it was.
12. No figure in inches, but the handrails' total, is a whole eighth from its value in millimetres.
13. My ramp passes only if I can get from the doorway to a turning square with the door open, and across every landing at my least width.
14. A message that tells me to press `u` is true, and I never lose a plan unwarned.
15. Every ground height that the drawing shows is the one that I entered there.

## Other rules
- The building is a straight wall along the top of a rectangular yard. Obstacles are rectangles, and the ramp turns only by right angles.
- With no ground heights, the ground is level at 0. A height that's typed for a place replaces any that was there, and the message about `u` is only given if that was different. Typing it again unchanged selects it, and isn't a step to undo. The arrows can still move one height onto another, and several heights at one place count once, as their average.
- The measured places are joined into triangles, with no place inside the circle through any triangle's corners, and each triangle is a plane. Where that leaves a choice, the place furthest to the right, and then furthest from the wall, counts as outside the circle. So a grid's cells are all cut from bottom left to top right.
- Outside the triangles, the ground has the height of the nearest point on their outline. If the places are all in one line, it runs evenly from each to the next, and elsewhere has the height of the nearest point on that stretch. Only the final height is rounded, with a half going away from zero.
- If the ground at the foot is above the door, the ramp slopes up, its rises are negative, and the same limits apply.
- Runs share one slope, except that a run at its greatest rise hands the excess to the others. They take it in proportion to the rise that each has to spare, so their slopes may then differ. The sharing ignores digging, so a ramp can fail as buried while its runs have slope to spare.
- Rises are whole millimetres, so several runs may need slightly more length than the "need" in the heading.
- A ramp starts with a landing that spans the door, and has a landing between runs and at the bottom. A yard with no ramp doesn't pass.
- Turning room is needed at the door, on any landing that the door sweeps, where the ramp changes direction, and where no straight way of the least width crosses a landing. That way has to go on in the same line across any landings just above that have no turning room. Turning room is a square, and has to lie on one landing.
- A landing that can't be crossed in such a straight line has to be at least the least width long. At the door, the line starts at the doorway, and need be no wider than it. On the last landing, it ends at the nearest square that's in line, which has to be clear.
- A step sideways may be spread over several pieces in a row, where each landing alone is crossed straight. Together they have to be the least width long, though no one of them need be, and the last landing of them is told the length that would make that up.
- A landing that's left by its side has to be as long as the shortest landing in both directions.
- A door that opens outward sweeps a quarter circle about its hinge. One that folds back sweeps the whole half circle in front of the wall, and a landing that's added at it is made wide enough for that. Double doors count as one leaf.
- At a door that opens outward and stops at a right angle, a square that's wholly on the far side of the hinge from the doorway counts only if the landing's length is at least the door's width plus the least width. A run may leave behind the door all the same. A tight turn blames the open door only if a square behind it is large enough, and otherwise gives the largest square that counts. Where the door shuts off some of the landing, its number and `↻` are drawn on the square that counts.
- The door mustn't sweep over a run, or into a handrail.
- A run meets its landings across its whole width. Two landings meet for at least the least width.
- A piece may touch the yard's edge, an obstacle or another piece, but not overlap it, even at another height.
- A piece may lie below the ground by no more than the deepest dig. That's tried at each measured height on it, and at least every 250 mm along its edges. Elsewhere under it, the estimated ground may be higher, as on a narrower ridge that was only measured off the piece.
- The ground has to be within the greatest lip of the last landing's height, above or below, at every millimetre of its far end. A failure gives the greatest lip found. That limit goes from 0 to 100000, and starts at 20, also in plans that were saved without it. The climb is taken at the middle.
- The way out is the far end of the last landing. A square of the least width there has to be clear of obstacles, the ramp and the building, and inside the yard, whose edge it may touch. That square is in the middle, even if there's a clear way beside it, and where the route goes beyond it is the user's to judge. If it isn't in line with the way onto the landing, and the nearest square that is in line isn't clear, the landing needs turning room, and is a tight turn without it.
- Beside the way out's square, only the lip is judged. So a last landing that's wider than that square can pass with a drop or an obstacle just past one of its corners.
- In a clear square, the ground differs from the landing's height by no more than the greatest lip plus what the steepest slope allows over the distance straight out from the far end. That's tried at each measured height in it, and at least every 250 mm along its edges. Between those, no millimetre of an edge may be more than 1 beyond the limit, which allows for rounding.
- A way out that fails is called blocked, outside the yard or too steep, whichever applies first. A ramp with no run that ends off the ground isn't also told of a lip or a steep way out.
- Widths are clear widths. Rails and posts are given no thickness.
- Runs have a handrail on both sides. Landings have one on every edge but the wall, the joints and the way out. Lengths follow the slope and are rounded up, with nothing added for bends or extensions.
- Posts stand at the ends of each rail and evenly between them, and their spacing is measured on the level. A post's height is from the ground to the handrail, with nothing added for a footing.
- In inches, a handrail's length is rounded up to an eighth, for rule 6. The climb, the rises and a post's heights above the ground are each the difference of two heights that were taken to the nearest eighth, so that they add up, for rules 1 and 4. Equal rises may then be listed an eighth apart. Every other figure is the nearest eighth, but the total, which is the sum of the lengths listed. That includes the posts' places, even where two then read as further apart than the spacing.
- A figure in inches is whole inches, a space and a fraction in its lowest terms, without a part that's zero, as in `-7 1/8` and `3/8`. Zero is `0`. If a figure is too wide for its column, that table's columns are spaced afresh to fit the page.
- Suggestions of equal area are ranked by fewer runs; then by the ways of leaving, compared from the top, in the order straight, right, back right, back left, left; then the near end; then the shorter longest new run; and then longer runs higher up.
- Two suggestions have the same shape if their first new runs leave the same way, from either end, and their later turns are the same, not counting straight.
- `s` selects the last kept landing. My ramp counts as one of the suggestions if it has the same runs and landings in the same places, however I drew it.
- If `s` finds nothing, it changes nothing. If kept pieces are outside the yard or overlap something, it gives the first such problem from the door down. Otherwise it says that none was found, even if a kept piece is at fault in another way, or the landing at the door would be over 100 m.
- While a search is shown as working, keys do nothing, except that Esc cancels it, and `q` and Ctrl-C quit.
- A height's figure is drawn whole, to the right of its dot or else to the left, with a clear cell between it and any other dot, figure or label. If there's no room, it's left out, and the selected height and then the latest get the first choice. Heights in one cell share a dot. A dot that would touch a piece's label or the scale's caption moves up or left by a cell, or else is left out. While a form is open, no figure is drawn across a column that has one of its sides.
- Lengths go up to 100 m, heights to 10 km either way, slopes from 1:1 to 1:1000, and the post spacing down to 100 mm. A figure outside those is refused.
- Nothing is saved unless a file is named. Without one, the main screen has a line of its own that says so, and a plan that differs from the first is printed at the end, after a signal too. That leaves the exit code alone. A file that isn't a plan, or that another program has changed, is never overwritten. If the last save fails, the plan is printed and the exit code is 1.
