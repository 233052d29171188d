# Notes

## Open questions about the spec
There are none.

## Rules that must always hold
1. An observation counts exactly once, however many robots relay it and however often.
2. Correcting a local map's position takes all of its evidence off the old squares and puts it on
   the new ones. No other map's evidence moves.
3. Retracted evidence never comes back to a robot that has made or heard of the correction, even if an
   old message arrives after a crash. Any other robot can still be given it, as by `repeat` to one
   that was down during the correction.
4. A square with too little evidence, or closely balanced evidence, is always shown as uncertain.
5. No crash and no message loses or changes a robot's own observations.
6. Robots that can reach each other for long enough end up with the same scores, whatever the radio
   lost, repeated or reordered before.
7. An exploring robot's choice never depends on the real maze, where it really is, or evidence that
   it doesn't hold now. It goes by all that it holds, whatever was repeated, corrected or lost.
8. An exploring robot only tries to step onto a square that it shows as free.
9. A stretch of exploring never exceeds its moves, and ends early only if there's no lookout.
10. Asking the team changes nothing: no robot learns anything, and the rest of the run prints what it
    would have printed, for any seed.
11. With just one robot running, the team's counts and verdicts are that robot's.
12. All that has been printed reaches the file or pipe before the next tick begins, so a run that's
    stopped keeps it.

## Other rules
- A position has no heading. Robots have a compass, so a correction slides a map and never turns it.
- The script says when a robot discovers that it was misplaced. Robots don't match scans themselves.
- In a crash, a robot keeps its own local maps, where it thinks it is, and the number of the latest
  correction that it has heard for each map.
- A local map holds eight scans. Its position is the square where the robot thought it was when it
  began the map.
- A robot also begins a new map when it's carried or restarted, so no map mixes evidence from before
  and after it was moved. Such a map may stay empty.
- Correcting a robot's latest map also moves where it thinks it is. Correcting an earlier one doesn't,
  and leaves the later maps where they are. `correct` only takes a position inside the maze.
- A robot with no route left doesn't scan, but still relays. A crashed robot's route waits for it.
- `explore` adds a stretch to the route. On each of its ticks, before it hears any message, the robot
  heads for the nearest lookout: a square that it can reach in its own drawing, from which it would
  scan an uncertain square or, failing that, a wall with a score below 5. On a lookout, it looks.
- Between equally good steps, the first robot added prefers N, E, S, W, and each later one begins one
  further around.
- A stretch ends on its last move, or spends a tick finding that there's no lookout. It prints a line
  either way, and never reopens. A stretch of 0 adds nothing. A crashed robot's waits, with its count.
- The count in that line has no commas, as in `after 1482 moves`.
- A move into a wall fails, the robot knows that it did, and it still scans. Everything beyond the
  maze's edge is blocked. Robots neither block nor see each other.
- A robot announces every correction that it knows of, even if it lost the map in a crash. Peers that
  hear it drop their earlier copies, and have none of that map's evidence until the corrected one
  reaches them.
- The team counts the latest copy of each map that any running robot holds. If a running robot knows
  of a later correction, that map counts for nothing until a running robot holds the corrected copy.
- A correction that only crashed robots know of is unknown to the team, which then counts a running
  robot's earlier copy, as that robot does. The team remembers nothing from one question to the next.
- Robots trust their peers not to forge or alter maps.
- A message takes at least a tick. Range and cut links apply when it's sent, and it's lost if it
  arrives while its receiver is down.
- `repeat` delivers at once, newest first, whatever the radio is like and even if the sender is down.
  It includes maps that were lost the first time.
- Drawings grow to include evidence that a misplaced robot put outside the maze, with no size limit.
- A robot's name is ASCII letters and digits, and begins with a letter.
- A move is its letter, alone or with a count, which may have a sign. Any other word in a route is
  refused as not being a move, and quoted whole. A count that's out of range is refused as in `run`.
- A line that can't be read stops the script before anything runs. A command that can't be done,
  such as crashing a robot that's down, stops it at that line.
- A run has no size limit.
