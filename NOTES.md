# Notes

## Open questions about the spec
- **How little is "too little", and how close is "closely balanced"?** For now, a square needs 2
  observations, and 70% of its observations have to agree. A script can change both numbers, but
  never so that an unseen square or a tie is decided.
- **Does a position include a heading?** For now it doesn't. Robots have a compass, so a correction
  slides a local map and never turns it.
- **How does a robot discover that it was misplaced?** For now the script says when, and the
  simulator or the script supplies the right position. Robots don't match scans themselves.
- **What survives a crash?** For now, a robot keeps its own local maps, where it thinks it is, and
  the number of the latest correction that it has heard for each map. It loses its peers' maps.
- **Should correcting a map also move the later maps that were measured from it?** For now it doesn't.
  A carried robot that makes over eight scans has several misplaced maps. `correct` on the first
  leaves the rest on the wrong squares, and the robot still lost, with no warning. `locate` mends all.
- **How large may a run be?** For now there's no limit, and time grows much faster than the script
  (README.md has figures). Announcing only what has changed would cure that, but robots would have to
  keep track of what each peer has heard.

## Rules that must always hold
1. An observation counts exactly once, however many robots relay it and however often.
2. Correcting a local map's position takes all of its evidence off the old squares and puts it on
   the new ones. No other map's evidence moves.
3. Evidence that a robot has retracted never comes back, even if an old message arrives after a crash.
4. A square with too little evidence, or closely balanced evidence, is always shown as uncertain.
5. No crash and no message loses or changes a robot's own observations.
6. Robots that can reach each other for long enough end up with the same scores, whatever the radio
   lost, repeated or reordered before.

## Other rules
- A local map holds eight scans. Its position is the square where the robot thought it was when it
  began the map.
- A robot also begins a new map when it's carried or restarted, so no map mixes evidence from before
  and after it was moved. Such a map may stay empty.
- Correcting a robot's latest map also moves where it thinks it is. Correcting an earlier one doesn't,
  and leaves the later maps where they are. `correct` only takes a position inside the maze.
- A robot with no route left doesn't scan, but still relays. A crashed robot's route waits for it.
- A move into a wall fails, the robot knows that it did, and it still scans. Everything beyond the
  maze's edge is blocked. Robots neither block nor see each other.
- A robot announces every correction that it knows of, even if it lost the map in a crash. Peers that
  hear it drop their earlier copies, and have none of that map's evidence until the corrected one
  reaches them.
- Robots trust their peers not to forge or alter maps.
- A message takes at least a tick. Range and cut links apply when it's sent, and it's lost if it
  arrives while its receiver is down.
- `repeat` delivers at once, newest first, whatever the radio is like and even if the sender is down.
  It includes maps that were lost the first time.
- Drawings grow to include evidence that a misplaced robot put outside the maze.
- A robot's name is ASCII letters and digits, and begins with a letter.
- A line that can't be read stops the script before anything runs. A command that can't be done,
  such as crashing a robot that's down, stops it at that line.
