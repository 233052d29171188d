// The two ways in which tests play a script, and then tests of the commands and settings. The
// larger subjects have their own files: correcting.tests, exploring.tests, team.tests and
// read_back.tests.
import tasks

// The lines that a script prints, with a newline between each two. A drawing or a table ends with a
// blank line, so a script that ends with one of those ends with a newline.
pub fn printed(source: [u8], seed: Int = 1) -> Text {
  var lines = List<Text>()
  play(source, seed, line => lines.push(line), () => {})
  lines.join("\n")
}

// A script that's been played and can go on, for the tests that step in between its commands.
pub type Playback { session: Session }

pub fn Playback.new(source: Str, seed: Int = 1) -> Playback {
  parsed = script.parse(source)
  var playback = Playback { session: Session { world: World(parsed.maze, seed) } }
  _ = playback.perform(parsed.steps)
  playback
}

// Plays more commands, and returns the lines that they print.
pub fn Playback.output(edit self, commands: Str) -> List<Text> {
  @perform(script.parse(".\n{commands}").steps)  // No script can be read without a maze.
}

pub fn Playback.world(self) -> read World { @session.world }

fn Playback.perform(edit self, steps: [script.Step]) -> List<Text> {
  var lines = List<Text>()
  for step in steps {
    @session.perform(step.command, line => lines.push(line), () => {})
  }

  lines
}

const club: [u8] = embed "../examples/club.txt"

test "the club example ends with the same drawing as it would with a perfect radio" {
  seed = each(1..=20)
  perfect =
    club.replace("robot ada", "set loss 0\nset duplicates 0\nset delay 0\nset range 99\nrobot ada")
  (patchy_output, perfect_output) = (printed(club, seed), printed(perfect, seed))
  expect patchy_output != perfect_output
  expect patchy_output.split('\n').list().last_items(13)
    == perfect_output.split('\n').list().last_items(13)
}

test "each setting changes what a peer makes of three scans" {
  (setting, expected) = each(
    ("", "bob 0 3 -3 free"),
    ("set noise 100", "bob 3 0 3 blocked"),
    ("set loss 100", "bob 0 0 0 uncertain"),
    ("set duplicates 100", "bob 0 3 -3 free"),
    ("set delay 72057594037927936", "bob 0 0 0 uncertain"),
    ("set range 1", "bob 0 0 0 uncertain"),
    ("set evidence 4", "bob 0 3 -3 uncertain"),
    ("cut ada bob", "bob 0 0 0 uncertain"),
    ("cut ada bob\njoin bob ada", "bob 0 3 -3 free"),
    ("set noise 100\nroute ada L\nrun\nset noise 0\nset majority 75", "bob 1 3 -2 free"),
    ("set noise 100\nroute ada L\nrun\nset noise 0\nset majority 76", "bob 1 3 -2 uncertain"),
  )

  output = printed("...\nrobot ada 0 0\nrobot bob 2 0\n{setting}\nroute ada L3\nrun 9\nscore 0 0")
  expect output.lines().last() is some(row) and row.words().list().join(" ") == expected
}

test "a crashed robot's route waits for its restart" {
  output =
    printed("...\nrobot ada 0 0\nroute ada E2\ncrash ada\nrun\nrestart ada\nrun\ncarry ada 0 0")
  expect output.lines()[1..]
    == ["tick 0: ada restarts", "tick 2: ada is carried to (0, 0), and thinks it's at (2, 0)"]
}

test "a crashed robot can't correct a map, hear a repeat or crash again" {
  command = each("locate ada", "correct ada 1 0 0", "repeat bob ada", "crash ada")
  expect printed(".\nrobot ada 0 0\nrobot bob 0 0\ncrash ada\n{command}") fails Mistake {
    line_number: 5,
    message: "ada has crashed, and hasn't been restarted",
  }
}

test "neither duplicates, relays nor repeats make an observation count twice" {
  source = """
    .....
    set range 2
    set duplicates 100
    robot ada 0 0
    robot bob 2 0
    robot cy 4 0
    route ada L3
    run 12
    score 0 0
    repeat bob cy
    repeat cy bob
    repeat bob ada
    score 0 0
    """

  expect printed(source) == """
    tick 12: square (0, 0)
      robot  blocked  free  score  verdict
      ada          0     3     -3  free
      bob          0     3     -3  free
      cy           0     3     -3  free

    tick 12: bob repeats 10 messages to cy, 0 of them news
    tick 12: cy repeats 4 messages to bob, 0 of them news
    tick 12: bob repeats 8 messages to ada, 0 of them news
    tick 12: square (0, 0)
      robot  blocked  free  score  verdict
      ada          0     3     -3  free
      bob          0     3     -3  free
      cy           0     3     -3  free

    """
}

test "a large count of repeated messages has commas, and a score's counts don't" {
  source = """
    ..
    robot ada 0 0
    robot bob 0 0
    route ada L1200
    run
    repeat ada bob
    score 1 0
    """

  expect printed(source) == """
    tick 1200: ada repeats 1,348 messages to bob, 1 of them news
    tick 1200: square (1, 0)
      robot  blocked  free  score  verdict
      ada          0  1200  -1200  free
      bob          0  1200  -1200  free

    """
}

test "a damaged script is played or refused, and never panics or hangs" (position: u16, byte: u8?) {
  var source = copy club
  index = Int(position) % source.size
  if byte is some(new_byte) { source[index] = new_byte } else { source.truncate(index) }
  _ = tasks.isolated(
    limits: tasks.Limits { cpu: :total(5s), memory: 1 << 28 },
    () => printed(source).size catch e { e.line_number },
  )
}
