# Reviews

## 2027-01-08, at 32eecca

I found one bug, of speed. I found no wrong answer, lost evidence or panic.

### What I tried
- 5,000 generated scripts that use every command, against a model written separately in Python. All
  of the output matched, byte for byte. They had no delay, and noise, loss and duplicates of 0 or 100.
- 500 runs with carries, corrections and crashes, over a chain of relays that lost, doubled and delayed
  messages. Every robot and the team ended with the scores that a perfect radio gave. Asking the team
  throughout changed no other output.
- The 15 given cases, and README.md's example. Numbers at their limits, CR LF, a byte-order mark, bad
  UTF-8, odd captions, robots named after commands, a link, a pipe, and the output fed back in.
- Large runs: drawing a 1,000 by 1,000 maze (0.3 s), 2,542 `score` and `team score` commands after
  exploring (12 s in all), and 100 robots with 50 moves each (25 s, 834 MB).

### Bug: exploring a 41 by 31 maze can take over ten minutes
**Input:** the script in test/explore.sh, with the default seed and one line changed.

| Change | Moves for each robot | Processor time | With `route rN L<moves>` in place of `explore` |
|-|-|-|-|
| None | about 1,480 | 4 to 5 s | |
| Add `carry r0 21 15` before `run` | 20,000 | 683 s | 152 s |
| `set noise 25` in place of 10 | 7,308 | 108 s | 12 s |

**Right answer:** the same output, in about the time that as many written moves take, or less. The
owner asked for this maze and team to take ten seconds at noise 10, and a misplaced robot or a noisier
sensor is an ordinary thing to try next.

**What it did:** it printed nothing for 11 minutes after the carry, and then ended normally. README.md
says that the time grows, but gives 2 s for this maze. The owner's ruling that runs have no size limit
answered a question about the cost of written routes, which is the last column, so I don't count that.

### For the owner to decide
Each of these follows the rules as they're written, but could mislead a user. In the scripts, `;`
stands for a new line.

1. **Should explorers give up on a square that they can't settle?** With no noise at all, a misplaced
   robot and a peer can contradict each other forever. In `#...#..#; robot ada 1 0; robot bob 1 0;
   carry ada 5 0; explore ada 2000; explore bob 2000; run; score 3 0`, both use up their moves looking,
   and ada ends with 1,998 readings against 1,997. README.md only warns of this for noise, and there it
   takes very little. In the exploring example's maze, at `noise 1` and `majority 100`, none of 100
   seeds finished in 2,000 moves, and seed 1 left 222 of the 315 squares uncertain.
2. **May retracted evidence come back in the team's view?** After `#...#..#; robot ada 1 0;
   robot bob 1 0; carry ada 5 0; route ada E L; run 10`, `team score 3 0` calls that free square
   blocked. After `locate ada` it's uncertain. After `crash ada` it's blocked again, with no warning,
   since bob hasn't heard of the correction. The rule for a lone running robot requires this.
3. **Should the team say when it leaves a map out?** After `....; robot ada 0 0; robot bob 0 0;
   robot cy 0 0; route ada L3; run 9; cut cy ada; cut cy bob; correct ada 1 1 0; run 5; crash ada;
   crash bob; restart bob`, cy is running and has 3 readings of square 1 0, but the team has none.

The owner has already settled two other gaps, which are as described: `correct` leaves the later maps
of a long misplaced trip where they were, and long runs are slow even when nothing happens (adding
`run 1000000` to examples/explore.txt takes 48 s).

## 2027-01-08, second review, at 8934dce

I found no new bug. The code hasn't changed since the review above, so its bug of speed is still open.

### What I tried
- The owner's ten-second case with 40 seeds, 20 other mazes, all robots starting together, and 11
  other settings of the radio and thresholds. All 81 runs took under 6 s and left nothing uncertain.
- 1,300 more seeded runs of explorers at noise 10 or 20, looking for ones that stop too soon.
- 2,000 generated scripts with partial noise, loss and duplicates, delays, crashes and robots added
  late. Each printed exactly what an earlier build does: half from before `team`, and half from before
  `explore`. In each, every robot ended with the same list of maps. A long written route is no slower.
- That noise, loss, duplicates and delay happen about as often as they're set to.
- Seeds at their limits, bad options, a folder, closed input, a full disk, UTF-16, lone CRs, a script
  given twice, drawings with negative coordinates, and mazes 200,000 squares wide or tall.
- Heavy use of the other commands: 500 crashes (16 s), 5,000 repeats (5 s), a drawing on each of 1,500
  ticks (9 s), and ten robots restarting at once with a delay of 100 (9 s, 514 MB).

### For the owner to decide
As above, `;` stands for a new line. The numbers go on from that list.

4. **May retracted evidence come back to a robot that was down during the correction?** After
   `#...#..#; robot ada 1 0; robot bob 1 0; carry ada 5 0; route ada E L; run 10; crash bob;
   locate ada; restart bob`, neither robot has evidence for the free square 3 0. After `repeat ada bob`,
   bob calls it blocked. That mends in two ticks, but if ada crashes first it's still so 1,000 ticks
   later. Rule 3 in NOTES.md says that retracted evidence "never comes back, even if an old message
   arrives after a crash". README.md only promises that for a robot that has heard of the correction.
   Since bob had no way to know, I don't count it as a bug, but the two should agree.
5. **Should `correct` warn when it leaves a robot lost after a restart?** In `#...#..#; robot ada 1 0;
   carry ada 5 0; route ada L; run; crash ada; restart ada; correct ada 2 5 0; route ada E L; run;
   score 3 0`, the only map with any evidence is put right. Yet ada is still lost, and goes on to call
   that free square blocked. NOTES.md's rules give this, but README.md only warns of trips of over
   eight scans, and this one had a single scan.
6. **Should README.md warn that "finds nothing more to explore" doesn't mean the maze is mapped?** In
   `#......#.#; robot ada 1 0; robot bob 1 0; carry ada 8 0; route ada L8; run 12; explore bob 100;
   run`, ada's misplaced evidence walls bob in, and bob stops after 0 moves. Noise alone can do it too,
   though rarely. In the exploring example's maze, `set noise 10; robot ada 1 1; explore ada 2000; run`
   with `--seed 21` leaves about half of the maze unseen. That was one seed in 300.
7. **Should a run that's stopped keep its output so far?** With output going to a file or a pipe,
   `....; robot a 0 0; draw; run 1000000000000` wrote nothing when I stopped it after two seconds, not
   even the drawing. So giving up on a slow run can lose its earlier results.
8. **Should a drawing grow without limit?** In an open 41 by 31 hall with four robots at 0 0, I put one
   back at the start after each of 100 laps, by `route a E40 S30; run; carry a 0 0`, with no `locate`.
   One `draw` then printed 360 MB.
