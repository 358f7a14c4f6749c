# Reviews

## 2027-01-09, at a8ac79b
One small bug. I found no wrong figure, panic or lost plan, and no pass that NOTES.md rules out.

### What I tried
I read the code and its claims, and drove the built program on a pseudo-terminal.
- **The lists,** on 200 generated sites with suggested ramps, some of them then edited. The ground at all 6120 posts agreed with an exact model of my own, on scattered heights, grids, lines and repeated places. The rises added up in both units, each figure in the tables in inches was within an eighth, no rail was short, and switching back restored the page.
- **Files** that were empty, cut short, another program's, out of range, or reached through a link. Also a missing folder, two planners on one file, and a signal or a closed terminal just after a key.
- **Keys:** odd figures in the forms, such as `1:12`, `1 200` and `12,5`, and 7200 random keys, with the terminal resized down to 1 by 1.
- **Searches** on 128 sites with up to 200 heights. Of the 120 generated ones, 112 ended within 2 s. That the search misses no ramp I only checked by reading it.

### Bug
**1. After a ground height is entered again unchanged, the program says to press `u`, and that undoes something else.**
- Input: in the straight ramp below, type `g` `-80` Enter, then `d` `500` Enter, then `g` `-80` Enter. It says "This replaces the height that was there. Press u to get that back." Press `u`.
- Right answer: either it doesn't say that, since nothing changed, or `u` does just what it says. The door stays at 500, and the climb at 580.
- What it did: `u` put the door back to 450, with no message. The heading read "PASSES Climb 530 mm", and that plan was saved. `U` mends it, if she notices before her next change.

### Gaps for the owner to decide
None of these breaks a rule in NOTES.md, but each could hurt. The first two are new. "The straight ramp" is a new plan with a yard 12000 by 16000, a landing 2400 long and 1500 wide, a run 7300 by 1200, and a landing 1500 by 1500. Its foot is at 1950,11200.

1. **The way across a fold can be narrower than the least clear width.** Set the least width to 1500, and the shortest landing and the turning square to 1200. With that yard and the door 5000 from the left, draw a landing 2400 by 1500, a run 3000 by 1500, a landing 1200 by 3300 with a shift of 900, a run 2400 by 1500 going back right, and a landing 1200 by 1500. It passes, though there's only 1200 between the handrails on the way across Landing 3. It takes a least width that's above both of the other limits, and a landing drawn by hand, since `f` and `s` would make it 1500 long.
2. **A ramp built to the list in inches can be just outside the limits, under "PASSES".** On a new plan, press `s`, `p` and `i`. Run 2 is 212 5/8 long and rises 17 3/4, which is 1:11.98, and is listed as 1:12. Landing 3 is 59 long, which is 1498.6 against a limit of 1500. `s` offers the shortest runs that pass, so its ramps will often be at the limit.
3. **Posts can read as too far apart,** as NOTES.md asks. On that same page, posts 10 and 15 are 59 1/8 apart, which is 1501.8 against 1500.
4. **A kerb can stand up through the deck.** For the straight ramp, at both 0 and 4000 from the left, enter 150 at 10490 and 10660 from the wall, and 0 at 0, 10480, 10670 and 16000. It passes, with the kerb 150 above Landing 3 and a deepest dig of 50. The owner has settled how the dig is tried.
5. **The way out can have a step in it.** At the same two distances from the left, enter 0 at 0 and 12190 from the wall, and -100 at 12200 and 16000. It passes, with a 100 drop a metre past the foot and a greatest lip of 20. The ground there is only compared with the landing's height.
6. **There can be a drop just past the unrailed far end.** With the door 5000 from the left and the last landing 3000 wide, the straight ramp passes with an 800 drop that starts 50 past its far end, and 100 to the side of the way out's square. The owner has settled this too.
7. **A height just inside the survey's outline counts for nothing outside it.** Enter 0 at 0,0, at 12000,0, at 0,11150 and at 12000,11150, and -200 at 1950,11100. The straight ramp passes with its foot at 0, and the page says that's "100 from the nearest measured height", which is the -200. Moved 50 further out, that height gives a climb of 650 and five problems. README.md says to measure all round, but nothing warns that the foot is outside the survey.

A search that finds nothing can be slow, as README.md says. On ground that falls 1:25 both ways, it took 9 s in a yard of 30 by 20 m with 200 heights. It took 49 s, the longest that I saw, in one of 50 by 40 m with runs of up to 15 m at 1:20.
