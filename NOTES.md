# Notes

## Open questions about the spec
There are none.

## Rules that must always hold
1. An observation counts exactly once, however many robots relay it and however often.
2. Correcting a local map's position takes all of its evidence off the old squares and puts it on
   the new ones. No other map's evidence moves.
3. Retracted evidence never comes back to a robot that has made or heard of the correction, even if an
   old message arrives after a crash. Any other robot can still be given it, as by `repeat` to one
   that was down during the correction.
4. A square with too little evidence, or closely balanced evidence, is always shown as uncertain.
5. No crash and no message loses or changes a robot's own observations.
6. Robots that can reach each other for long enough end up with the same scores, whatever the radio
   lost, repeated or reordered before.
7. An exploring robot's choice never depends on the real maze, where it really is, or evidence that
   it doesn't hold now. It goes by all that it holds, whatever was repeated, corrected or lost.
8. An exploring robot only tries to step onto a square that it shows as free.
9. A stretch of exploring never exceeds its moves, and ends early only if there's no lookout.
10. Asking the team changes nothing: no robot learns anything, and the rest of the run prints what it
    would have printed, for any seed.
11. With just one robot running, the team's counts and verdicts are that robot's.
12. All that has been printed reaches the file or pipe before the next tick begins, so a run that's
    stopped keeps it.

## Other rules
These are the rules that a user would notice, and that neither SPEC.md nor README.md gives.

**Robots**
- A robot's name is ASCII letters and digits, and begins with a letter.
- A move into a wall fails, the robot knows that it did, and it still scans. Everything beyond the
  maze's edge is blocked. Robots neither block nor see each other.
- A robot with no route left doesn't scan, but still relays.
- A robot that crashes keeps where it thinks it is. Its route waits for the restart, and so does a
  stretch of exploring, with its count of moves.
- A stretch that has ended never reopens, and a stretch of 0 moves adds nothing.

**Maps**
- A position has no heading. Robots have a compass, so a correction slides a map and never turns it.
- The script says when a robot discovers that it was misplaced, since robots don't match scans
  themselves. `correct` only takes a position inside the maze.
- Robots trust their peers not to forge or alter maps.

**The radio**
- A message takes at least a tick. Range and cut links apply when it's sent, and it's lost if it
  arrives while its receiver is down.
- `repeat` delivers at once, newest first, whatever the radio is like and even if the sender is down.
  It includes maps that were lost the first time.

**Scripts and their output**
- A move is its letter, alone or with a count, which may have a sign. Any other word in a route is
  refused as not being a move, and quoted whole. A count that's out of range is refused as in `run`.
- A line that can't be read stops the script before anything runs. A command that can't be done,
  such as crashing a robot that's down, stops it at that line.
- A count of moves has no commas, as in `after 1482 moves`, but a count of messages has, as in
  `repeats 1,348 messages`.
- Neither a run nor a drawing has a size limit. A drawing grows to include evidence that a misplaced
  robot put outside the maze.
