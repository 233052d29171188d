# robomap

robomap simulates robots that map a maze together, with noisy sensors and a patchy radio. It's for a
robotics club that wants to see how shared maps stay right when things go wrong. You write a script of
routes, crashes and repeated messages, and it draws which squares each robot believes to be free,
blocked or uncertain.

An observation counts once, however many robots repeat it. A robot that finds that it was misplaced
takes back what it saw from the wrong position, and so do its peers when they hear of that.

## Running it

From this folder, build the program and give it a script:

```sh
stet build
tmp/main examples/club.txt
tmp/main --seed 7 examples/club.txt
tmp/main examples/explore.txt
```

The seed chooses the sensors' noise and the radio's faults, so the same script and seed always give
the same run. The program exits with 1 for a mistake in the script, and with 2 for a bad option or a
file that it can't read. A run that's stopped keeps all that it printed before its current tick, even
in a file or a pipe.

## An example

With no file, the program reads its script from standard input, so you can paste this into a shell:

```sh
tmp/main <<'END'
########
#...#..#
########
robot ada 1 1
robot bob 1 1
carry ada 5 1          // ada doesn't know where it's been put
route ada L2 E L
route bob L2 E2 L
run 10
repeat bob ada
draw before
locate ada
run 5
repeat ada bob         // even the copies from before the correction
draw after
END
```

It prints:

```text
tick 0: ada is carried to (5, 1), and thinks it's at (1, 1)
tick 10: bob repeats 5 messages to ada, 0 of them news
tick 10: before   (· free   █ blocked   ░ uncertain)
  the real maze      ada                bob
  0         5        0         5        0         5
0 ████████████████   ██████████░░░░░░   ██████████░░░░░░
1 ██· · ·b██· ·a██   ██· ·a░░██░░░░░░   ██· · ░b██░░░░░░
2 ████████████████   ██████████░░░░░░   ██████████░░░░░░

tick 10: ada moves its map 2 from (1, 1) to (5, 1)
tick 15: ada repeats 8 messages to bob, 0 of them news
tick 15: after   (· free   █ blocked   ░ uncertain)
  the real maze      ada                bob
  0         5        0         5        0         5
0 ████████████████   ████████████████   ████████████████
1 ██· · ·b██· ·a██   ██· · · ██· ·a██   ██· · ·b██· · ██
2 ████████████████   ████████████████   ████████████████
```

At first ada thinks that it's in the left room, so what it sees of the right room lands on the wrong
squares, in its own drawing and in bob's. After `locate`, both have that evidence in the right room,
and repeating the old messages doesn't bring the mistake back.

A robot's initial marks where it is in the real maze (`+` if there are several), and where it thinks
it is in its own drawing.

## Local maps

A robot keeps its observations in small *local maps*, which it numbers from 1. Its peers relay copies
of them, and each robot adds up the copies that it holds into a score for every square.

A map's *position* is the square where the robot thought it was when it began the map. The map's
observations are measured from there, so correcting the position moves them all.

A robot begins a new map after eight scans. It also begins one when it's carried while it's running,
and when it's restarted, so that no map mixes what it saw before and after it was moved. Such a map
may stay empty. In the example, ada's map 1 is empty, and map 2 has all that it saw after the carry.
The command `maps` lists the maps' numbers and positions.

## Scripts

A script begins with the rows of a maze, in which `#` is blocked and `.` is free. The top left square
is 0 0, X grows to the east and Y to the south. Then comes one command on each line, and `//` begins
a comment. Time only passes in `run`.

| Command | What it does |
|-|-|
| `robot NAME X Y` | Adds a robot. |
| `route NAME MOVE...` | Adds to its route. `N`, `E`, `S` and `W` move, `L` stays and looks, and `E3` is three moves. A robot makes one move a tick, and then scans its square and the eight around it. |
| `explore NAME MOVES` | Adds to its route a stretch of at most that many moves, which the robot picks itself. |
| `run [TICKS]` | Runs that long, or until the running robots finish their routes, stretches included. Allow more ticks for the news to spread. |
| `carry NAME X Y` | Moves a robot without telling it where to. |
| `locate NAME` | The robot learns where its maps really are, and corrects those that are out of place. |
| `correct NAME MAP X Y` | The robot gives its map number MAP that position, rightly or wrongly. No other map moves. |
| `crash NAME`, `restart NAME` | The robot goes down and loses its peers' maps, or comes back. |
| `cut NAME NAME`, `join NAME NAME` | Breaks or mends the radio link between two robots. |
| `repeat SENDER RECEIVER` | Delivers again every map that one has ever sent the other. That can give retracted evidence to a robot that hasn't heard of the correction, such as one that was down at the time. |
| `draw [CAPTION]` | Draws the maze, and each robot's free, blocked and uncertain squares. |
| `score X Y` | Prints each robot's evidence for a square. The score is blocked readings minus free ones. |
| `maps NAME` | Lists the local maps that a robot holds. |
| `team draw [CAPTION]` | Draws the maze, and one panel of what the running robots know together. |
| `team score X Y` | Prints their pooled evidence for a square, in one row named `team`. |
| `set SETTING NUMBER` | Changes a setting from here on. |

| Setting | At first | Meaning |
|-|-|-|
| `noise` | 0 | The percentage of readings that are wrong |
| `loss` | 0 | The percentage of messages that are lost |
| `duplicates` | 0 | The percentage of the others that arrive twice |
| `delay` | 0 | The most ticks that a message is late |
| `range` | unlimited | How many steps the radio reaches, ignoring walls |
| `evidence` | 2 | How many observations it takes to decide a square, from 1 up |
| `majority` | 70 | The percentage of them that have to agree, from 51 to 100 |

## Correcting

Only a correction of a robot's latest map changes where it thinks it is. So `correct` on any other map
prints a second line, whether or not the robot is lost:

    tick 1: ada moves its map 2 from (1, 0) to (5, 0)
    tick 1: ada still thinks it's at (1, 0), since its latest map is 3

If it is lost, correct the later maps too, or use `locate`, which puts them all right.

## Exploring

In examples/explore.txt, a team maps a maze with no written routes. On each tick of a stretch, a robot
decides afresh, by where it thinks it is and what its own drawing would show:

1. It can reach its own square, and any that it can get to by steps onto squares shown as free.
2. A *lookout* is a reachable square from which it would scan an uncertain square. If there's none,
   it's one from which it would scan a doubtful wall: a square shown as blocked with a score below 5.
3. On a lookout, it stays and looks. Otherwise it takes the first step of a shortest path to a nearest
   one. Between equal steps, the first robot added prefers N, E, S, W, the second E, S, W, N, and so on.

Looking, or bumping into a wall, counts as a move. A stretch ends on its last move, or spends a tick
finding that there's no lookout, and the route goes on at the next tick:

    tick 8: ada stops exploring, after 8 moves
    tick 14: ada finds nothing more to explore, after 13 moves

"Finds nothing more to explore" doesn't mean that the maze is mapped. Misplaced evidence or noise can
put false walls in a robot's drawing, and wall it in with much of the maze unseen.

A robot never gives up on a square. If `noise` leaves too few right readings to make a `majority`, it
may spend all of its moves looking at one. Even with no noise, a misplaced robot and a peer can
contradict each other until their moves run out.

## Asking the team

`team draw` and `team score` pool the evidence that the running robots hold, their own and what they've
heard, whatever the radio is like. It's judged by the current `evidence` and `majority`, so two robots
that each saw a square once can settle it together:

    tick 1: square (2, 1)
      robot  blocked  free  score  verdict
      team         0     2     -2  free

An observation counts once however many robots hold it, and a copy that any running robot knows to be
retracted doesn't count. A crashed robot isn't asked, and with none running every square is uncertain.
Asking changes nothing: no robot learns from it, and the team remembers nothing for the next time.

The team can show less than one of its running robots. That robot may still count a copy that another
knows to be retracted, and the team has none of that map until a running robot holds the corrected
copy. Pooled readings can also disagree, and leave a square uncertain that one robot had decided.

The team's panel covers the same area as `draw`. It has each running robot's initial where that robot
thinks it is, or `+` where there are several.

## How long a run takes

There's no limit on the size of a run, but its cost grows quickly:

- A route that's twice as long takes about four times as long, since each robot announces all of its
  maps on every tick.
- Twice as many robots take about eight times as long.
- A long `delay` costs memory.
- Exploring costs what as many written moves do, plus a search for the nearest lookout on each move.

The times below are only a guide, since a slower machine can take three or four times as long. These
runs followed written routes:

| Robots | Moves for each | Setting | Cost |
|-:|-:|-|-|
| 5 | 1,000 | | under 1 s |
| 5 | 14,000 | | 50 s and 110 MB |
| 30 | 500 | | 9 s |
| 5 | 1,000 | `delay` 1,000 | 600 MB |

In these, four robots explored a maze of corridors:

| Maze | Conditions | Moves for each | Cost | As many written moves |
|-|-|-|-|-|
| 41 by 31 | `noise` 10 | until finished | 1 s | |
| 81 by 61 | `noise` 10 | until finished | 6 s and 34 MB | |
| 41 by 31 | `noise` 25 | 7,308 | 7 s | 6 s |
| 41 by 31 | `noise` 10, and one robot misplaced | 20,000 | 54 s | 53 s |

## How it works

Robots never exchange scores. A local map has an id and a version, only its author changes it, and
each robot keeps the latest copy that it has heard. On every tick a robot announces which versions it
has, and its peers answer with what it lacks. It also announces every correction that it knows of, so
that its peers drop their retracted copies at once. They then have none of that map's evidence until
the corrected copy reaches them.

Scores are added up afresh from the copies, except that an explorer keeps a running total, and only
recounts the copies that have come or gone.

| To read about | Start with | Then see |
|-|-|-|
| The rules that a robot follows | src/robot.stet | local_map, atlas, summary and agreement |
| Scores and verdicts | src/evidence.stet | tallies and running_total |
| Exploring | src/lookout.stet | lookout_search and stretch |
| The simulation | src/world.stet | body, maze and radio |
| Playing a script | src/session.stet | script, notice, drawing, reports and team |

A module's tests are beside it, and src/session.tests says where to find those that play whole scripts.
The scripts in test/ try the built program. `stet prove` checks the proofs, and `stet test --scripts`
runs the tests. NOTES.md has the rules that must always hold, and some smaller ones that aren't here.

## What's proved and what's tested

In short, the rules that a robot follows are proved, and so is the way that the team's maps are pooled.
The simulation that puts them together is only tested. A proof doesn't rule out a panic or an endless
loop unless it says so.

### Counting once

It's proved that:
- Each reading in a scan counts once, on the square that the robot thinks it saw.
- A robot counts every observation in the maps that it holds exactly once, and never holds two copies
  of a map.
- Hearing a copy that it already holds, or an echo of its own map, changes nothing.
- A robot always holds all of its own maps. Only a scan changes their observations, by adding to the
  latest map.

It's only tested that the simulation gives each robot each scan once, and the right moves.

### Correcting

It's proved that:
- Only a correction moves one of a robot's own maps, and only the one that it names.
- When a robot corrects a map, or receives a newly corrected copy, all of the old copy's evidence
  leaves the old squares. The corrected copy counts once, and no other map moves.
- A robot announces every correction that it knows of. A peer that hears this drops its copies from
  before those corrections, and no others.
- Once a robot has made or heard of a correction, it never again holds an earlier copy, even after a
  crash. Until then, it still takes and relays such copies.

It's only tested that the simulation gives each robot the right corrections, and that `correct` says
when it leaves a robot where it was.

### Agreeing

It's proved that:
- The order in which a robot hears copies of maps, and how often, make no difference to its scores.
- If two robots each announce their maps and hear the whole answer, with nothing else happening
  meanwhile, they end with the same scores. Neither goes back to an earlier version of a map.

Those proofs assume that copies of a map with the same version are identical, and that no peer has a
later version than the map's author.

It's only tested that those assumptions hold across a whole run, and that robots come to agree over a
radio that stays bad, or through a relay. The tests generate runs with noise, crashes, cut links and
corrections, and after every tick they compare each copy and each count with a record of what was
really seen. They also compare robots with a model, while any old message may arrive at any time.

### Exploring

It's proved that:
- A robot picks its move only from the evidence that it holds now, where it thinks it is, the settings
  and its order of preference.
- Its running total has exactly that evidence, whatever was repeated, corrected or lost in a crash.
- The move is the one that the three rules for exploring give, ties included. It's never a step onto a
  square that the robot doesn't show as free.
- A stretch counts each move, and reports that it's over exactly when it has used its last move or
  there's no lookout.

It's only tested that:
- The robot then leaves the stretch, and so never exceeds its moves.
- An explorer is given the script's settings, its limit and its place among the robots, and picks its
  move before it hears that tick's messages.
- Stretches take their turns, wait through a crash, and print the right line when they end.
- Long runs of exploring in the 41 by 31 maze take at most twice as long as written moves. The longest
  is slow/misplaced.sh, which is run by hand.

### The team

It's proved that:
- The team leaves out the copies that any running robot knows to be retracted. Of the others that
  running robots hold, it counts just the fullest copy of each map. So retracted evidence can come back
  in the team's view, if every robot that knows of the correction crashes.
- Its squares are judged as a robot's are, and with one robot running its counts are that robot's.
- Asking it leaves the robots, the radio, the settings and the random numbers exactly as they were.

### Drawings and scores

It's proved that:
- In a row of a robot's drawing, a square begins with `░` exactly when it has too few observations or
  too small a majority, and otherwise with the majority's symbol.
- An unseen square or a tie is uncertain under any settings.
- A row of `score` has the right counts, score and verdict.
- The area that's chosen for a drawing includes every square that any robot has evidence for.

It's only tested that:
- `draw`, `score`, `team draw` and `team score` use the script's settings, and put each symbol and row
  under the right name, column and row number.
- A drawing covers the chosen area, and shows the real maze and the robots' initials correctly.

### Everything else

It's proved that:
- A robot's own code doesn't panic when it crashes, announces its maps or receives a message.
- Standard output is flushed between any line that's printed and the next tick.

It's only tested that:
- `crash` and `restart` make a robot forget only its peers' maps, and a robot that's down neither sends
  nor hears.
- A killed run's output is in its file or pipe.
- The sensor and the radio behave as they're set to, and scripts are read correctly.

The program checks these as it runs, and panics if one is false:
- Coordinates and counts don't overflow.
- A running total only takes back readings that it has.
- `locate` only looks up maps that the robot has made.
- No move is taken from an empty route or stretch.
