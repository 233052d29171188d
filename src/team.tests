// How the running robots' maps are pooled, and then whole scripts that ask the team.
import ./evidence { Majority }
import ./grid { Square }
import ./helpers { look, names, wait, world_of }
import ./read_back { Evidence, read_panel, readings_by_square, wandering_script }
import ./session { Playback, printed }

const start = Square { x: 0, y: 0 }
const far_end = Square { x: 4, y: 0 }

// Three robots at the start of a corridor. A test runs once for each order of adding them.
fn team_in_a_corridor() -> World {
  order = each("ada bob cy", "ada cy bob", "bob ada cy", "bob cy ada", "cy ada bob", "cy bob ada")
  world_of(["....."], order.words().map(name => (name, start)))
}

// How many free readings an atlas has of the corridor's start, and of its far end.
fn readings_of_ends(atlas: Atlas) -> (Int, Int) {
  (atlas.tallies().at(start).free, atlas.tallies().at(far_end).free)
}

test "an observation counts once, however many robots hold it and however far behind some are" {
  var world = team_in_a_corridor()
  look(edit world, "ada", 1)
  expect readings_of_ends(pooled_atlas(world)) == (1, 0)

  world.radio.conditions.loss = 100
  look(edit world, "ada", 2)
  look(edit world, "bob", 4)
  expect readings_of_ends(pooled_atlas(world)) == (7, 0)
}

test "a crashed robot's observations count as far as any running robot has heard them" {
  var world = team_in_a_corridor()
  look(edit world, "ada", 1)
  world.cut("ada", "cy")
  world.cut("bob", "cy")
  look(edit world, "ada", 1)
  world.cut("ada", "bob")
  look(edit world, "ada", 1)

  for (name, left) in [("ada", 2), ("bob", 1), ("cy", 0)] {
    world.crash(name)
    expect readings_of_ends(pooled_atlas(world)) == (left, 0)
  }
}

test "a correction that no peer has heard counts just while its author is running" {
  var world = team_in_a_corridor()
  look(edit world, "ada", 2)
  _ = world.correct("ada", 1, far_end)
  expect readings_of_ends(pooled_atlas(world)) == (0, 2)

  world.crash("ada")
  expect readings_of_ends(pooled_atlas(world)) == (2, 0)

  world.restart("ada")
  expect readings_of_ends(pooled_atlas(world)) == (0, 2)
}

test "a copy is left out if a running robot knows it's retracted, even one that lost the map" {
  var world = team_in_a_corridor()
  look(edit world, "ada", 2)
  world.cut("ada", "cy")
  world.cut("bob", "cy")
  _ = world.correct("ada", 1, far_end)
  wait(edit world, 10)
  world.crash("ada")
  world.crash("bob")
  world.restart("bob")

  expect readings_of_ends(world.body("cy").robot.atlas) == (2, 0)
  expect readings_of_ends(pooled_atlas(world)) == (0, 0)
}

const two_rooms = "########\n#...#..#\n########\n"

test "with no robot running, or none added yet, the team has no evidence" {
  (before, events) = each(
    ("run 2", ""),
    (
      "robot ada 1 1\nroute ada L2\nrun\ncrash ada",
      "tick 2: ada crashes, and loses its peers' maps\n",
    ),
  )

  expect printed("{two_rooms}{before}\nteam score 1 1") == events + """
    tick 2: square (1, 1)
      robot  blocked  free  score  verdict
      team         0     0      0  uncertain

    """
}

test "two robots that each saw a square once settle it together, if the settings allow" {
  (evidence, verdict) = each((2, "free"), (3, "uncertain"))
  looks = "set loss 100\nrobot ada 1 1\nrobot bob 3 1\nroute ada L\nroute bob L\nrun"
  expect printed("{two_rooms}{looks}\nset evidence {evidence}\nteam score 2 1")
    .ends_with("\n  team         0     2     -2  {verdict}\n")
}

test "the team's drawing joins what robots out of range have seen, and teaches them nothing" {
  commands = """
    set range 1
    robot ada 1 1
    robot bob 6 1
    route ada L2 E L
    route bob L2
    run
    team draw
    team score 5 1
    draw
    """

  expect printed(two_rooms + commands) == """
    tick 4: the maps   (· free   █ blocked   ░ uncertain)
      the real maze      the team
      0         5        0         5
    0 ████████████████   ████████░░██████
    1 ██· ·a· ██· ·b██   ██· ·a· ░░· ·b██
    2 ████████████████   ████████░░██████

    tick 4: square (5, 1)
      robot  blocked  free  score  verdict
      team         0     2     -2  free

    tick 4: the maps   (· free   █ blocked   ░ uncertain)
      the real maze      ada                bob
      0         5        0         5        0         5
    0 ████████████████   ████████░░░░░░░░   ░░░░░░░░░░██████
    1 ██· ·a· ██· ·b██   ██· ·a· ░░░░░░░░   ░░░░░░░░░░· ·b██
    2 ████████████████   ████████░░░░░░░░   ░░░░░░░░░░██████

    """
}

test "the team draws a square that no robot could decide alone" {
  commands = """
    set loss 100
    robot ada 1 1
    robot bob 3 1
    route ada L
    route bob L
    run
    score 2 1
    team score 2 1
    team draw one look each
    set evidence 3
    team score 2 1
    team score -4 20
    """

  expect printed(two_rooms + commands) == """
    tick 1: square (2, 1)
      robot  blocked  free  score  verdict
      ada          0     1     -1  uncertain
      bob          0     1     -1  uncertain

    tick 1: square (2, 1)
      robot  blocked  free  score  verdict
      team         0     2     -2  free

    tick 1: one look each   (· free   █ blocked   ░ uncertain)
      the real maze      the team
      0         5        0         5
    0 ████████████████   ░░░░██░░░░░░░░░░
    1 ██·a· ·b██· · ██   ░░░a· ░b░░░░░░░░
    2 ████████████████   ░░░░██░░░░░░░░░░

    tick 1: square (2, 1)
      robot  blocked  free  score  verdict
      team         0     2     -2  uncertain

    tick 1: square (-4, 20)
      robot  blocked  free  score  verdict
      team         0     0      0  uncertain

    """
}

test "readings that disagree are judged by the current majority" {
  commands = """
    set loss 100
    robot ada 1 1
    robot bob 1 1
    route ada L2
    run
    set noise 100
    route bob L
    run
    team score 0 0
    team draw
    set majority 60
    team score 0 0
    team draw
    """

  expect printed(two_rooms + commands) == """
    tick 3: square (0, 0)
      robot  blocked  free  score  verdict
      team         2     1      1  uncertain

    tick 3: the maps   (· free   █ blocked   ░ uncertain)
      the real maze      the team
      0         5        0         5
    0 ████████████████   ░░░░░░░░░░░░░░░░
    1 ██·+· · ██· · ██   ░░░+░░░░░░░░░░░░
    2 ████████████████   ░░░░░░░░░░░░░░░░

    tick 3: square (0, 0)
      robot  blocked  free  score  verdict
      team         2     1      1  blocked

    tick 3: the maps   (· free   █ blocked   ░ uncertain)
      the real maze      the team
      0         5        0         5
    0 ████████████████   ██████░░░░░░░░░░
    1 ██·+· · ██· · ██   ██·+· ░░░░░░░░░░
    2 ████████████████   ██████░░░░░░░░░░

    """
}

test "a crashed robot isn't asked or marked until it restarts" {
  commands = """
    robot ada 1 1
    robot bob 6 1
    cut ada bob
    route ada L2
    route bob L2
    run
    crash bob
    team draw
    team score 7 1
    restart bob
    team score 7 1
    """

  expect printed(two_rooms + commands) == """
    tick 0: the link between ada and bob is cut
    tick 2: bob crashes, and loses its peers' maps
    tick 2: the maps   (· free   █ blocked   ░ uncertain)
      the real maze      the team
      0         5        0         5
    0 ████████████████   ██████░░░░░░░░░░
    1 ██·a· · ██· ·b██   ██·a· ░░░░░░░░░░
    2 ████████████████   ██████░░░░░░░░░░

    tick 2: square (7, 1)
      robot  blocked  free  score  verdict
      team         0     0      0  uncertain

    tick 2: bob restarts
    tick 2: square (7, 1)
      robot  blocked  free  score  verdict
      team         2     0      2  blocked

    """
}

test "the team knows what a crashed robot told it, until no robot is running" {
  commands = """
    robot ada 1 1
    robot bob 6 1
    route bob L2
    run 8
    crash bob
    team draw
    team score 7 1
    crash ada
    team draw
    team score 7 1
    """

  expect printed(two_rooms + commands) == """
    tick 8: bob crashes, and loses its peers' maps
    tick 8: the maps   (· free   █ blocked   ░ uncertain)
      the real maze      the team
      0         5        0         5
    0 ████████████████   ░░░░░░░░░░██████
    1 ██·a· · ██· ·b██   ░░░a░░░░░░· · ██
    2 ████████████████   ░░░░░░░░░░██████

    tick 8: square (7, 1)
      robot  blocked  free  score  verdict
      team         2     0      2  blocked

    tick 8: ada crashes, and loses its peers' maps
    tick 8: the maps   (· free   █ blocked   ░ uncertain)
      the real maze      the team
      0         5        0         5
    0 ████████████████   ░░░░░░░░░░░░░░░░
    1 ██·a· · ██· ·b██   ░░░░░░░░░░░░░░░░
    2 ████████████████   ░░░░░░░░░░░░░░░░

    tick 8: square (7, 1)
      robot  blocked  free  score  verdict
      team         0     0      0  uncertain

    """
}

test "the team's drawing follows a correction, and a robot may be called team" {
  commands = """
    set loss 100
    robot ada 6 1
    robot team 5 1
    carry ada 1 1
    route ada E2 L
    route team L2
    run
    team draw before
    locate ada
    team draw after
    """

  expect printed(two_rooms + commands) == """
    tick 0: ada is carried to (1, 1), and thinks it's at (6, 1)
    tick 3: before   (· free   █ blocked   ░ uncertain)
      the real maze          the team
      0         5            0         5
    0 ████████████████████   ░░░░░░░░████████████
    1 ██· · ·a██·t· ██████   ░░░░░░░░██·t· · ·a██
    2 ████████████████████   ░░░░░░░░████████████

    tick 3: ada moves its map 2 from (6, 1) to (1, 1)
    tick 3: after   (· free   █ blocked   ░ uncertain)
      the real maze      the team
      0         5        0         5
    0 ████████████████   ░░░░██████████░░
    1 ██· · ·a██·t· ██   ░░░░· ·a██·t· ░░
    2 ████████████████   ░░░░██████████░░

    """
}

test "the team shows what a lone running robot does" (
  seed: Int,
  evidence: Evidence,
  majority: Majority,
) {
  var playback =
    Playback(wandering_script(seed) + "set evidence {evidence}\nset majority {majority}")
  who = each(0, 2)
  for other, name in names {
    if other != who and playback.world().bodies[name].is_running {
      _ = playback.output("crash {name}")
    }
  }

  shown = read_panel(playback.output("draw"), names[who])
  page = playback.output("team draw").map(line => line.replace("the team", "team"))
  expect read_panel(page, "team") == shown

  for square in readings_by_square(playback.world().bodies[names[who]]).keys().last_items(5) {
    own_row = playback.output("score {square.x} {square.y}")[2 + who]
    team_row = playback.output("team score {square.x} {square.y}")[2]
    expect team_row.words().list()[1..] == own_row.words().list()[1..]
  }
}

test "asking the team after every command changes nothing else that's printed" (seed: Int) {
  source = wandering_script(seed) + "set delay 3\nexplore ada 9\nrun\nrepeat ada cy\ndraw\nmaps cy"
  var playback = Playback(source.lines().filter(line => line.starts_with(".")).join("\n"), seed)
  var lines = List<Text>()
  for command in source.lines().filter(line => not line.starts_with(".")) {
    lines.append(playback.output(command))
    _ = playback.output("team draw\nteam score 0 0")
  }

  expect lines.join("\n") == printed(source, seed)
}
