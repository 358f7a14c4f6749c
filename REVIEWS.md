# Reviews

## 2027-01-09, at 000f5c8
One small bug, in the drawing, and four new gaps. I found no wrong verdict, wrong figure in the lists, or panic. The code hasn't changed since the review below, so its bug and gaps still stand.

### What I tried
I looked where that review didn't, in the built program on a pseudo-terminal. My model was a separate program, which only knew ground that's level or measured on a grid.
- **The search,** 487 times, from the door and from a kept landing, with varied limits, doors and obstacles, and runs of up to 10 m. My model tried every ramp, and gave the same suggestions in the same order. That includes the 202 searches that found none.
- **The verdict,** on 3775 suggestions with pieces resized, shifted, turned or added. It always agreed with my model. In the 825 that passed, so did each handrail's place and length, and each rail had posts at its ends and within the spacing.
- **Editing:** 1208 random changes, each then undone and redone, and compared with the saved file. Mirroring was exact, and folding kept the runs' length.
- **The drawings** at 80 by 24, in yards up to 30 m wide and 90 m deep, and with eight runs.
- **Files** with an unknown or repeated field, two plans, or one plan inside another, which were all refused and left alone. Also a file that was moved, removed, or replaced and put back while in use, and opening the plan that a failed save prints.
- **Pasted text,** and a survey of 5000 heights, on which `s` took under a second.

### Bug
**1. The drawing shows ground heights that were never entered.** The list beside it, the verdict and the page that `p` opens are right.
- Input A, at 80 by 24: type `y` `20000` Enter, and then "A first ramp" from README.md, as far as `g` `-80` Enter.
- What it did: the foot is marked `•580`. Landing 5's number stands where the minus sign should be, and only its style sets it apart. So ground that's 80 down reads as 580 up, beside a door at 600.
- Input B, on a new plan at 80 by 24: enter -120 at 5000,3000 and -150 at 6000,3000.
- What it did: it drew `•-1•-150`, all in one style, so the first height reads as -1. With a height every metre across the yard, all but the last of each row were cut short like that.
- Right answer: `•-80` and `•-120`, or no figure where there's no room for it. The help says that `•20` is a ground height, and the drawing is where she'd check her survey.

### Gaps for the owner to decide
None of these breaks a rule in NOTES.md. Each starts from a new plan.

1. **A ramp passes when its open door cuts the doorway off from the turning square and the run.** Put the door 10000 from the left. Draw a landing 1500 long and 2400 wide with a shift of 750, a run of 5400 turned once with `t`, and a landing. It passes. The door opens outward on its left hinge, and the square and the run are both behind it. With the door open, there's 600 between its edge and the handrail, against a least width of 1200, and nowhere on the doorway's side to wait while it shuts. With a door 1200 wide and a landing 2700 wide, it passes with 300. It takes a landing that's drawn by hand, since `l` and `s` leave room beyond the door.
2. **`s` suggests ramps that end in a closed pocket.** Add an obstacle 2000 square at 4000,0, and press `s` three times. That ramp passes, with its foot at 3300,1500, facing the building. The way out is shut in by the wall, Landing 1 and the obstacle, and the widest gap is 100. Even with no obstacle, the fourth suggestion ends between the wall, Landing 1 and the yard's edge. Of 683 suggestions on generated sites, 19 left no way for a chair 700 wide to reach any open edge of the yard, and two of those were offered first. NOTES.md leaves the route beyond the square to the user, but here the program chose the ramp, and says nothing.
3. **With no file named, the warning only comes after the whole site has been typed in.** Start `tmp/main`, and enter the door, the yard, the limits, heights and obstacles, as the opening lines ask. "This plan isn't being saved" isn't shown until there's a piece, and is hidden again by two problems. By then there's no way to keep the work, and `q` drops it without asking or printing it.
4. **`s` can blame a landing that isn't the one on the screen.** Put the door 200 from the left, add a landing with a shift of -100, and press `s`, which gives a ramp that passes. Then type `d` Enter `s`. Under "PASSES", it says "Landing 1 goes outside the yard." It means the centred landing that it would have started from, which is never drawn. So a door within 300 of a corner gets no suggestion until she places that landing herself.

## 2027-01-09, at a8ac79b
One small bug. I found no wrong figure, panic or lost plan, and no pass that NOTES.md rules out.

### What I tried
I read the code and its claims, and drove the built program on a pseudo-terminal.
- **The lists,** on 200 generated sites with suggested ramps, some of them then edited. The ground at all 6120 posts agreed with an exact model of my own, on scattered heights, grids, lines and repeated places. The rises added up in both units, each figure in the tables in inches was within an eighth, no rail was short, and switching back restored the page.
- **Files** that were empty, cut short, another program's, out of range, or reached through a link. Also a missing folder, two planners on one file, and a signal or a closed terminal just after a key.
- **Keys:** odd figures in the forms, such as `1:12`, `1 200` and `12,5`, and 7200 random keys, with the terminal resized down to 1 by 1.
- **Searches** on 128 sites with up to 200 heights. Of the 120 generated ones, 112 ended within 2 s. That the search misses no ramp I only checked by reading it.

### Bug
**1. After a ground height is entered again unchanged, the program says to press `u`, and that undoes something else.**
- Input: in the straight ramp below, type `g` `-80` Enter, then `d` `500` Enter, then `g` `-80` Enter. It says "This replaces the height that was there. Press u to get that back." Press `u`.
- Right answer: either it doesn't say that, since nothing changed, or `u` does just what it says. The door stays at 500, and the climb at 580.
- What it did: `u` put the door back to 450, with no message. The heading read "PASSES Climb 530 mm", and that plan was saved. `U` mends it, if she notices before her next change.

### Gaps for the owner to decide
None of these breaks a rule in NOTES.md, but each could hurt. The first two are new. "The straight ramp" is a new plan with a yard 12000 by 16000, a landing 2400 long and 1500 wide, a run 7300 by 1200, and a landing 1500 by 1500. Its foot is at 1950,11200.

1. **The way across a fold can be narrower than the least clear width.** Set the least width to 1500, and the shortest landing and the turning square to 1200. With that yard and the door 5000 from the left, draw a landing 2400 by 1500, a run 3000 by 1500, a landing 1200 by 3300 with a shift of 900, a run 2400 by 1500 going back right, and a landing 1200 by 1500. It passes, though there's only 1200 between the handrails on the way across Landing 3. It takes a least width that's above both of the other limits, and a landing drawn by hand, since `f` and `s` would make it 1500 long.
2. **A ramp built to the list in inches can be just outside the limits, under "PASSES".** On a new plan, press `s`, `p` and `i`. Run 2 is 212 5/8 long and rises 17 3/4, which is 1:11.98, and is listed as 1:12. Landing 3 is 59 long, which is 1498.6 against a limit of 1500. `s` offers the shortest runs that pass, so its ramps will often be at the limit.
3. **Posts can read as too far apart,** as NOTES.md asks. On that same page, posts 10 and 15 are 59 1/8 apart, which is 1501.8 against 1500.
4. **A kerb can stand up through the deck.** For the straight ramp, at both 0 and 4000 from the left, enter 150 at 10490 and 10660 from the wall, and 0 at 0, 10480, 10670 and 16000. It passes, with the kerb 150 above Landing 3 and a deepest dig of 50. The owner has settled how the dig is tried.
5. **The way out can have a step in it.** At the same two distances from the left, enter 0 at 0 and 12190 from the wall, and -100 at 12200 and 16000. It passes, with a 100 drop a metre past the foot and a greatest lip of 20. The ground there is only compared with the landing's height.
6. **There can be a drop just past the unrailed far end.** With the door 5000 from the left and the last landing 3000 wide, the straight ramp passes with an 800 drop that starts 50 past its far end, and 100 to the side of the way out's square. The owner has settled this too.
7. **A height just inside the survey's outline counts for nothing outside it.** Enter 0 at 0,0, at 12000,0, at 0,11150 and at 12000,11150, and -200 at 1950,11100. The straight ramp passes with its foot at 0, and the page says that's "100 from the nearest measured height", which is the -200. Moved 50 further out, that height gives a climb of 650 and five problems. README.md says to measure all round, but nothing warns that the foot is outside the survey.

A search that finds nothing can be slow, as README.md says. On ground that falls 1:25 both ways, it took 9 s in a yard of 30 by 20 m with 200 heights. It took 49 s, the longest that I saw, in one of 50 by 40 m with runs of up to 15 m at 1:20.
