# Notes

## Open questions
- **What shape is turning room?** The spec doesn't say. It's taken as a square, which also holds a circle of the same size, so a landing that has room only for the circle fails.
- **How far does the door open?** It's taken as one leaf that opens through a right angle. A door that folds back to the wall sweeps more than is allowed for.
- **What's the ground between the measured heights?** It's an estimate, in which nearer heights count for more. For an exact climb, measure a height where the ramp ends.
- **Does the ground's fall across the foot matter?** The ramp meets the ground at the middle of its last edge. A lip at either corner isn't judged.

## Rules that must always hold
1. The rises of my runs add up exactly to the height between the ground at the ramp's foot and the door.
2. My ramp passes only if every run and landing meets the limits that I entered.
3. Space that the door sweeps never counts as turning room.
4. Landings are level, and there's no step anywhere between the door and the ground.
5. If the climb can be shared so that no run is too steep or rises too far, it is.
6. No handrail is listed shorter than the edge that it guards, and no two posts are further apart than I allowed.
