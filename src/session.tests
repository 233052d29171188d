import random
import tasks
import ./body { Body }
import ./evidence { Majority, Reading }
import ./grid { Move, Square }
import ./helpers { names }

// The lines that a script prints, with a newline between each two. A drawing or a table ends with a
// blank line, so a script that ends with one of those ends with a newline.
pub fn printed(source: [u8], seed: Int = 1) -> Text {
  var lines = List<Text>()
  play(source, seed, line => lines.push(line), () => {})
  lines.join("\n")
}

// A script that's been played and can go on, for the tests that step in between its commands.
pub type Playback { session: Session }

pub fn Playback.new(source: Str, seed: Int = 1) -> Playback {
  parsed = script.parse(source)
  var playback = Playback { session: Session { world: World(parsed.maze, seed) } }
  _ = playback.perform(parsed.steps)
  playback
}

// Plays more commands, and returns the lines that they print.
pub fn Playback.output(edit self, commands: Str) -> List<Text> {
  @perform(script.parse(".\n{commands}").steps)  // No script can be read without a maze.
}

pub fn Playback.world(self) -> read World { @session.world }

fn Playback.perform(edit self, steps: [script.Step]) -> List<Text> {
  var lines = List<Text>()
  for step in steps {
    @session.perform(step.command, line => lines.push(line), () => {})
  }

  lines
}

const club: [u8] = embed "../examples/club.txt"

test "the example ends with the same drawing as it would with a perfect radio" {
  seed = each(1..=20)
  perfect =
    club.replace("robot ada", "set loss 0\nset duplicates 0\nset delay 0\nset range 99\nrobot ada")
  (patchy_output, perfect_output) = (printed(club, seed), printed(perfect, seed))
  expect patchy_output != perfect_output
  expect patchy_output.split('\n').list().last_items(13)
    == perfect_output.split('\n').list().last_items(13)
}

test "each setting changes what a peer makes of three sightings" {
  (setting, expected) = each(
    ("", "bob 0 3 -3 free"),
    ("set noise 100", "bob 3 0 3 blocked"),
    ("set loss 100", "bob 0 0 0 uncertain"),
    ("set duplicates 100", "bob 0 3 -3 free"),
    ("set delay 72057594037927936", "bob 0 0 0 uncertain"),
    ("set range 1", "bob 0 0 0 uncertain"),
    ("set evidence 4", "bob 0 3 -3 uncertain"),
    ("cut ada bob", "bob 0 0 0 uncertain"),
    ("cut ada bob\njoin bob ada", "bob 0 3 -3 free"),
    ("set noise 100\nroute ada L\nrun\nset noise 0\nset majority 75", "bob 1 3 -2 free"),
    ("set noise 100\nroute ada L\nrun\nset noise 0\nset majority 76", "bob 1 3 -2 uncertain"),
  )

  output = printed("...\nrobot ada 0 0\nrobot bob 2 0\n{setting}\nroute ada L3\nrun 9\nscore 0 0")
  expect output.lines().last() is some(row) and row.words().list().join(" ") == expected
}

test "a crashed robot's route waits for its restart" {
  output =
    printed("...\nrobot ada 0 0\nroute ada E2\ncrash ada\nrun\nrestart ada\nrun\ncarry ada 0 0")
  expect output.lines()[1..]
    == ["tick 0: ada restarts", "tick 2: ada is carried to (0, 0), and thinks it's at (2, 0)"]
}

test "a crashed robot can't correct a map, hear a repeat or crash again" {
  command = each("locate ada", "correct ada 1 0 0", "repeat bob ada", "crash ada")
  expect printed(".\nrobot ada 0 0\nrobot bob 0 0\ncrash ada\n{command}") fails Mistake {
    line_number: 5,
    message: "ada has crashed, and hasn't been restarted",
  }
}

test "a damaged script is played or refused, and never panics or hangs" (position: u16, byte: u8?) {
  var source = copy club
  index = Int(position) % source.size
  if byte is some(new_byte) { source[index] = new_byte } else { source.truncate(index) }
  _ = tasks.isolated(
    limits: tasks.Limits { cpu: :total(5s), memory: 1 << 28 },
    () => printed(source).size catch e { e.line_number },
  )
}

test "locate and correct say what they moved" {
  expect printed("..\nrobot ada 0 0\nlocate ada\ncorrect ada 1 1 0\nlocate ada").lines() == [
    "tick 0: ada finds all its maps in place",
    "tick 0: ada moves its map 1 from (0, 0) to (1, 0)",
    "tick 0: ada moves its map 1 from (1, 0) to (0, 0)",
  ]
}

test "correct says that a robot stays lost, when a restart has begun a later map" {
  source = """
    #...#..#
    robot ada 1 0
    carry ada 5 0
    route ada L
    run
    crash ada
    restart ada
    correct ada 2 5 0
    route ada E L
    run
    score 3 0
    """

  expect printed(source) == """
    tick 0: ada is carried to (5, 0), and thinks it's at (1, 0)
    tick 1: ada crashes, and loses its peers' maps
    tick 1: ada restarts
    tick 1: ada moves its map 2 from (1, 0) to (5, 0)
    tick 1: ada still thinks it's at (1, 0), since its latest map is 3
    tick 3: square (3, 0)
      robot  blocked  free  score  verdict
      ada          2     0      2  blocked

    """
}

test "correct says so after a full map too, but not of the latest one" {
  source = """
    #...#..#
    robot ada 1 0
    carry ada 5 0
    route ada L8 E
    run
    correct ada 2 5 0
    correct ada 3 6 0
    route ada L
    run
    score 3 0
    score 7 0
    """

  expect printed(source) == """
    tick 0: ada is carried to (5, 0), and thinks it's at (1, 0)
    tick 9: ada moves its map 2 from (1, 0) to (5, 0)
    tick 9: ada still thinks it's at (2, 0), since its latest map is 3
    tick 9: ada moves its map 3 from (2, 0) to (6, 0)
    tick 10: square (3, 0)
      robot  blocked  free  score  verdict
      ada          0     0      0  uncertain

    tick 10: square (7, 0)
      robot  blocked  free  score  verdict
      ada          2     0      2  blocked

    """
}

test "locate never says so, even if it only moves an earlier map" {
  source = """
    #...#..#
    robot ada 1 0
    carry ada 5 0
    route ada L
    run
    crash ada
    restart ada
    correct ada 3 5 0
    locate ada
    maps ada
    """

  expect printed(source) == """
    tick 0: ada is carried to (5, 0), and thinks it's at (1, 0)
    tick 1: ada crashes, and loses its peers' maps
    tick 1: ada restarts
    tick 1: ada moves its map 3 from (1, 0) to (5, 0)
    tick 1: ada moves its map 2 from (1, 0) to (5, 0)
    tick 1: ada holds
      author  map  observations  corrections  position
      ada       1             0            0  (1, 0)
      ada       2             9            1  (5, 0)
      ada       3             0            1  (5, 0)

    """
}

type Column = Int where 0 <= it <= 3
type Episode = drive(Move, times: Column) | fill_map | carry(Column) | reboot | locate
type Episodes = List<(Episode, Column)> where it.size <= 12

// Each map is corrected in turn after every episode, and the robot's own list says which is latest.
test "a correction either takes the robot along, or says where it's left" (episodes: Episodes) {
  var playback = Playback("....\nrobot bob 3 0\nrobot ada 0 0\nroute bob L99\nrun")
  for (episode, x) in episodes {
    lines = playback.output(match episode {
      :drive(move, times) => "route ada {move.letter}{times}\nrun"
      :fill_map => "route ada L8\nrun"
      :carry(to) => "carry ada {to} 0"
      :reboot => "crash ada\nrestart ada"
      :locate => "locate ada"
    })

    expect not lines.any(line => line.contains("still thinks"))

    latest = playback.output("maps ada").count(line => line.starts_with("  ada "))
    for number in 1..=latest {
      ada = copy playback.world().bodies["ada"].robot
      (from, believed) = (ada.atlas.maps[ada.own_id(number)].position, ada.believed_position())
      start = "tick {playback.world().radio.now}: ada"
      moved = "{start} moves its map {number} from {from} to ({x}, 0)"
      left = "{start} still thinks it's at {believed}, since its latest map is {latest}"

      printed = playback.output("correct ada {number} {x} 0")
      shift = playback.world().bodies["ada"].robot.believed_position().x - believed.x
      if number == latest {
        expect printed == [moved] and shift == x - from.x
      } else {
        expect printed == [moved, left] and shift == 0
      }
    }
  }
}

// The rest of this file reads back what `draw` and `score` print, and compares it with a count of
// the observations in each robot's maps.

// Noisy robots wander and are misplaced in a maze whose drawings may not fit side by side.
fn wandering_script(seed: Int) -> Text {
  var rng = random.new(seed)
  (width, height) = (1 + rng.below(20), 1 + rng.below(12))
  var source = "{".".repeat(width)}\n".repeat(height) + "set noise {rng.below(50)}\nset loss 50\n"
  for name in names {
    source.add("robot {name} {rng.below(width)} {rng.below(height)}\n")
  }

  for _ in 0..12 {
    name = names[rng.below(3)]
    square = "{rng.below(width)} {rng.below(height)}"
    source.add(match rng.below(5) {
      0 => "carry {name} {square}\n"
      1 => "correct {name} 1 {square}\n"
      else =>
        "route {name} {["N", "E", "S", "W"][rng.below(4)]}{rng.below(9)} L{rng.below(6)}\nrun\n"
    })
  }

  source + ["", "crash bob\n"][rng.below(2)]
}

fn readings_by_square(body: Body) -> Map<Square, List<Reading>> {
  var readings = Map<Square, List<Reading>>()
  for _, map in body.robot.atlas.maps {
    for seen in map.observations {
      square = Square {
        x: map.position.x + seen.offset.east,
        y: map.position.y + seen.offset.south,
      }

      readings.get_or_insert(square, []).push(seen.reading)
    }
  }

  readings
}

fn verdict_on(readings: [Reading], evidence: Int, majority: Int) -> Text {
  if readings.size < evidence { return "uncertain" }
  for reading in Reading.all {
    if readings.count(other => other == reading) * 100 / readings.size >= majority {
      return reading.name
    }
  }

  "uncertain"
}

// The squares in the panel with this title, going by the page's own ruler and row numbers.
fn read_panel(page: [Text], title: Str) -> Map<Square, Text> {
  top = page.find_where(line => line.words().has(title)) else panic("no panel for {title}")
  start = page[top].find_bytes(title) else panic("the title was just found")
  zero = " {page[top + 1][start..]} ".find_bytes(" 0 ") else panic("the ruler has no 0")

  var shown = Map<Square, Text>()
  for line in page[top + 2..] {
    label = line.words().first() else break
    y = label.to_int() else panic("a row has no number")
    for column, pair in line.char_list()[start..].chunks(2) {
      shown[Square { x: column - zero / 2, y }] = match pair[0] {
        '█' => "blocked"
        '·' => "free"
        '░' => "uncertain"
        else => break
      }
    }
  }

  shown
}

type Evidence = Int where 1 <= it <= 6

fn check_output(seed: Int, evidence: Evidence, majority: Majority) {
  var playback =
    Playback(wandering_script(seed) + "set evidence {evidence}\nset majority {majority}")
  page = playback.output("draw")
  for who, name in names {
    readings = readings_by_square(playback.world().bodies[name])
    shown = read_panel(page, name)
    expect readings.all((square, _) => shown.has(square))
    expect playback.world().maze.free.all(square => shown.has(square))
    for square, verdict in shown {
      expect verdict == verdict_on(readings.get(square) else [], evidence, majority)
    }

    // Scoring a square takes as long as drawing them all, so only some are tried.
    for square in readings.keys().first_items(5)
        + readings.keys().last_items(5)
        + shown.keys().first_items(1) {
      seen = readings.get(square) else []
      (blocked, free) = (seen.count(it => it is :blocked), seen.count(it => it is :free))
      table_lines = playback.output("score {square.x} {square.y}")
      expect table_lines[1].words().list().join(" ") == "robot blocked free score verdict"
      expect table_lines[2 + who].words().list().join(" ")
        == "{name} {blocked} {free} {blocked - free} {verdict_on(seen, evidence, majority)}"
    }
  }
}

test "draw and score show all of the evidence, and are uncertain where it's thin or close" (
  seed: Int,
  evidence: Evidence,
  majority: Majority,
) {
  check_output(seed, evidence, majority)
}

test "they do with the loosest, the usual and the strictest settings" {
  (evidence, majority) = each((1, 51), (2, 70), (6, 100))
  check_output(each(0..10), evidence, majority)
}

test "the team shows what a lone running robot does" (
  seed: Int,
  evidence: Evidence,
  majority: Majority,
) {
  var playback =
    Playback(wandering_script(seed) + "set evidence {evidence}\nset majority {majority}")
  who = each(0, 2)
  for other, name in names {
    if other != who and playback.world().bodies[name].is_running {
      _ = playback.output("crash {name}")
    }
  }

  shown = read_panel(playback.output("draw"), names[who])
  page = playback.output("team draw").map(line => line.replace("the team", "team"))
  expect read_panel(page, "team") == shown

  for square in readings_by_square(playback.world().bodies[names[who]]).keys().last_items(5) {
    own_row = playback.output("score {square.x} {square.y}")[2 + who]
    team_row = playback.output("team score {square.x} {square.y}")[2]
    expect team_row.words().list()[1..] == own_row.words().list()[1..]
  }
}

test "asking the team after every command changes nothing else that's printed" (seed: Int) {
  source = wandering_script(seed) + "set delay 3\nexplore ada 9\nrun\nrepeat ada cy\ndraw\nmaps cy"
  var playback = Playback(source.lines().filter(line => line.starts_with(".")).join("\n"), seed)
  var lines = List<Text>()
  for command in source.lines().filter(line => not line.starts_with(".")) {
    lines.append(playback.output(command))
    _ = playback.output("team draw\nteam score 0 0")
  }

  expect lines.join("\n") == printed(source, seed)
}
