# Reviews

## 2027-01-08, at 32eecca

I found one bug, of speed. I found no wrong answer, lost evidence or panic.

### What I tried
- 5,000 generated scripts that use every command, against a model written separately in Python. All
  of the output matched, byte for byte. They had no delay, and noise, loss and duplicates of 0 or 100.
- 500 runs with carries, corrections and crashes, over a chain of relays that lost, doubled and delayed
  messages. Every robot and the team ended with the scores that a perfect radio gave. Asking the team
  throughout changed no other output.
- The 15 given cases, and README.md's example. Numbers at their limits, CR LF, a byte-order mark, bad
  UTF-8, odd captions, robots named after commands, a link, a pipe, and the output fed back in.
- Large runs: drawing a 1,000 by 1,000 maze (0.3 s), 2,542 `score` and `team score` commands after
  exploring (12 s in all), and 100 robots with 50 moves each (25 s, 834 MB).

### Bug: exploring a 41 by 31 maze can take over ten minutes
**Input:** the script in test/explore.sh, with the default seed and one line changed.

| Change | Moves for each robot | Processor time | With `route rN L<moves>` in place of `explore` |
|-|-|-|-|
| None | about 1,480 | 4 to 5 s | |
| Add `carry r0 21 15` before `run` | 20,000 | 683 s | 152 s |
| `set noise 25` in place of 10 | 7,308 | 108 s | 12 s |

**Right answer:** the same output, in about the time that as many written moves take, or less. The
owner asked for this maze and team to take ten seconds at noise 10, and a misplaced robot or a noisier
sensor is an ordinary thing to try next.

**What it did:** it printed nothing for 11 minutes after the carry, and then ended normally. README.md
says that the time grows, but gives 2 s for this maze. The owner's ruling that runs have no size limit
answered a question about the cost of written routes, which is the last column, so I don't count that.

### For the owner to decide
Each of these follows the rules as they're written, but could mislead a user. In the scripts, `;`
stands for a new line.

1. **Should explorers give up on a square that they can't settle?** With no noise at all, a misplaced
   robot and a peer can contradict each other forever. In `#...#..#; robot ada 1 0; robot bob 1 0;
   carry ada 5 0; explore ada 2000; explore bob 2000; run; score 3 0`, both use up their moves looking,
   and ada ends with 1,998 readings against 1,997. README.md only warns of this for noise, and there it
   takes very little. In the exploring example's maze, at `noise 1` and `majority 100`, none of 100
   seeds finished in 2,000 moves, and seed 1 left 222 of the 315 squares uncertain.
2. **May retracted evidence come back in the team's view?** After `#...#..#; robot ada 1 0;
   robot bob 1 0; carry ada 5 0; route ada E L; run 10`, `team score 3 0` calls that free square
   blocked. After `locate ada` it's uncertain. After `crash ada` it's blocked again, with no warning,
   since bob hasn't heard of the correction. The rule for a lone running robot requires this.
3. **Should the team say when it leaves a map out?** After `....; robot ada 0 0; robot bob 0 0;
   robot cy 0 0; route ada L3; run 9; cut cy ada; cut cy bob; correct ada 1 1 0; run 5; crash ada;
   crash bob; restart bob`, cy is running and has 3 readings of square 1 0, but the team has none.

The owner has already settled two other gaps, which are as described: `correct` leaves the later maps
of a long misplaced trip where they were, and long runs are slow even when nothing happens (adding
`run 1000000` to examples/explore.txt takes 48 s).
