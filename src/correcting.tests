// Whole scripts that correct a map, and what `correct` and `locate` print.
import ./grid { Move }
import ./session { Playback, printed }

test "locate and correct say what they moved" {
  expect printed("..\nrobot ada 0 0\nlocate ada\ncorrect ada 1 1 0\nlocate ada").lines() == [
    "tick 0: ada finds all its maps in place",
    "tick 0: ada moves its map 1 from (0, 0) to (1, 0)",
    "tick 0: ada moves its map 1 from (1, 0) to (0, 0)",
  ]
}

test "correct says that a robot stays lost, when a restart has begun a later map" {
  source = """
    #...#..#
    robot ada 1 0
    carry ada 5 0
    route ada L
    run
    crash ada
    restart ada
    correct ada 2 5 0
    route ada E L
    run
    score 3 0
    """

  expect printed(source) == """
    tick 0: ada is carried to (5, 0), and thinks it's at (1, 0)
    tick 1: ada crashes, and loses its peers' maps
    tick 1: ada restarts
    tick 1: ada moves its map 2 from (1, 0) to (5, 0)
    tick 1: ada still thinks it's at (1, 0), since its latest map is 3
    tick 3: square (3, 0)
      robot  blocked  free  score  verdict
      ada          2     0      2  blocked

    """
}

test "correct says where a robot is left when it moves an earlier full map, but not the latest" {
  source = """
    #...#..#
    robot ada 1 0
    carry ada 5 0
    route ada L8 E
    run
    correct ada 2 5 0
    correct ada 3 6 0
    route ada L
    run
    score 3 0
    score 7 0
    """

  expect printed(source) == """
    tick 0: ada is carried to (5, 0), and thinks it's at (1, 0)
    tick 9: ada moves its map 2 from (1, 0) to (5, 0)
    tick 9: ada still thinks it's at (2, 0), since its latest map is 3
    tick 9: ada moves its map 3 from (2, 0) to (6, 0)
    tick 10: square (3, 0)
      robot  blocked  free  score  verdict
      ada          0     0      0  uncertain

    tick 10: square (7, 0)
      robot  blocked  free  score  verdict
      ada          2     0      2  blocked

    """
}

test "locate never says where a robot still thinks it is, even if it only moves an earlier map" {
  source = """
    #...#..#
    robot ada 1 0
    carry ada 5 0
    route ada L
    run
    crash ada
    restart ada
    correct ada 3 5 0
    locate ada
    maps ada
    """

  expect printed(source) == """
    tick 0: ada is carried to (5, 0), and thinks it's at (1, 0)
    tick 1: ada crashes, and loses its peers' maps
    tick 1: ada restarts
    tick 1: ada moves its map 3 from (1, 0) to (5, 0)
    tick 1: ada moves its map 2 from (1, 0) to (5, 0)
    tick 1: ada holds
      author  map  observations  corrections  position
      ada       1             0            0  (1, 0)
      ada       2             9            1  (5, 0)
      ada       3             0            1  (5, 0)

    """
}

test "a robot that's carried while it's down begins one new map, which locate puts right" {
  source = """
    #..#..#
    robot ada 1 0
    route ada E+3 W0 N
    run
    locate ada
    crash ada
    carry ada 4 0
    restart ada
    route ada L2
    run
    maps ada
    locate ada
    draw
    """

  expect printed(source) == """
    tick 4: ada finds all its maps in place
    tick 4: ada crashes, and loses its peers' maps
    tick 4: ada is carried to (4, 0), and thinks it's at (2, 0)
    tick 4: ada restarts
    tick 6: ada holds
      author  map  observations  corrections  position
      ada       1            36            0  (1, 0)
      ada       2            18            0  (2, 0)

    tick 6: ada moves its map 2 from (2, 0) to (4, 0)
    tick 6: the maps   (· free   █ blocked   ░ uncertain)
       the real maze    ada
       0         5      0         5
    -1 ██████████████   ░░██████████░░
     0 ██· · ██·a· ██   ░░· · ██·a· ░░
     1 ██████████████   ░░██████████░░

    """
}

test "a repeat gives retracted evidence to a restarted robot, but not once it knows better" {
  source = """
    #...#..#
    robot ada 1 0
    robot bob 1 0
    carry ada 5 0
    route ada E L
    run 10
    crash bob
    locate ada
    restart bob
    repeat ada bob
    score 3 0
    run 3
    crash bob
    restart bob
    repeat ada bob
    score 3 0
    score 7 0
    """

  expect printed(source) == """
    tick 0: ada is carried to (5, 0), and thinks it's at (1, 0)
    tick 10: bob crashes, and loses its peers' maps
    tick 10: ada moves its map 2 from (1, 0) to (5, 0)
    tick 10: bob restarts
    tick 10: ada repeats 4 messages to bob, 2 of them news
    tick 10: square (3, 0)
      robot  blocked  free  score  verdict
      ada          0     0      0  uncertain
      bob          2     0      2  blocked

    tick 13: bob crashes, and loses its peers' maps
    tick 13: bob restarts
    tick 13: ada repeats 6 messages to bob, 2 of them news
    tick 13: square (3, 0)
      robot  blocked  free  score  verdict
      ada          0     0      0  uncertain
      bob          0     0      0  uncertain

    tick 13: square (7, 0)
      robot  blocked  free  score  verdict
      ada          2     0      2  blocked
      bob          2     0      2  blocked

    """
}

test "a retraction outlives its map in a crash, and reaches a robot that was cut off" {
  source = """
    ....
    robot ada 0 0
    robot bob 0 0
    robot cy 0 0
    route ada L3
    run 9
    cut cy ada
    cut cy bob
    correct ada 1 2 0
    run 5
    crash ada
    crash bob
    restart bob
    score 0 0
    team score 0 0
    join bob cy
    run 3
    score 0 0
    restart ada
    run 6
    score 3 0
    """

  expect printed(source) == """
    tick 9: the link between cy and ada is cut
    tick 9: the link between cy and bob is cut
    tick 9: ada moves its map 1 from (0, 0) to (2, 0)
    tick 14: ada crashes, and loses its peers' maps
    tick 14: bob crashes, and loses its peers' maps
    tick 14: bob restarts
    tick 14: square (0, 0)
      robot  blocked  free  score  verdict
      ada          0     0      0  uncertain
      bob          0     0      0  uncertain
      cy           0     3     -3  free

    tick 14: square (0, 0)
      robot  blocked  free  score  verdict
      team         0     0      0  uncertain

    tick 14: the link between bob and cy is joined
    tick 17: square (0, 0)
      robot  blocked  free  score  verdict
      ada          0     0      0  uncertain
      bob          0     0      0  uncertain
      cy           0     0      0  uncertain

    tick 17: ada restarts
    tick 23: square (3, 0)
      robot  blocked  free  score  verdict
      ada          0     3     -3  free
      bob          0     3     -3  free
      cy           0     3     -3  free

    """
}

type Column = Int where 0 <= it <= 3
type Episode = drive(Move, times: Column) | fill_map | carry(Column) | reboot | locate
type Episodes = List<(Episode, Column)> where it.size <= 12

// Each map is corrected in turn after every episode, and the robot's own list says which is latest.
test "a correction either takes the robot along, or says where it's left" (episodes: Episodes) {
  var playback = Playback("....\nrobot bob 3 0\nrobot ada 0 0\nroute bob L99\nrun")
  for (episode, x) in episodes {
    lines = playback.output(match episode {
      :drive(move, times) => "route ada {move.letter}{times}\nrun"
      :fill_map => "route ada L8\nrun"
      :carry(to) => "carry ada {to} 0"
      :reboot => "crash ada\nrestart ada"
      :locate => "locate ada"
    })

    expect not lines.any(line => line.contains("still thinks"))

    latest = playback.output("maps ada").count(line => line.starts_with("  ada "))
    for number in 1..=latest {
      ada = copy playback.world().bodies["ada"].robot
      (from, believed) = (ada.atlas.maps[ada.own_id(number)].position, ada.believed_position())
      start = "tick {playback.world().radio.now}: ada"
      moved = "{start} moves its map {number} from {from} to ({x}, 0)"
      left = "{start} still thinks it's at {believed}, since its latest map is {latest}"

      printed = playback.output("correct ada {number} {x} 0")
      shift = playback.world().bodies["ada"].robot.believed_position().x - believed.x
      if number == latest {
        expect printed == [moved] and shift == x - from.x
      } else {
        expect printed == [moved, left] and shift == 0
      }
    }
  }
}
