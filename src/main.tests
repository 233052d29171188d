// These tests run the real main on a simulated machine.
import server/scenarios { CommandResult, run_command, write_file }

const two_robots = "...#\nrobot ada 0 0\nrobot bob 2 0\n"

fn with_tool(scene: fn()) {
  scenarios.run(main, autostart: false, files: [("crash.txt", "{two_robots}crash bob")], scene)
}

test "a script comes from a file or from standard input" with scenarios {
  with_tool(() => {
    crashed = CommandResult { stdout: "tick 0: bob crashes, and loses its peers' maps\n" }
    expect run_command("crash.txt") == crashed
    expect run_command("", input: "{two_robots}crash bob") == crashed
    expect run_command("missing.txt") == CommandResult {
      exit_code: 2,
      stderr: "robomap: \"missing.txt\": no such file or folder\n",
    }

    expect run_command("--seed x").exit_code == 2
  })
}

test "the seed decides a run" with scenarios {
  input = "{two_robots}set noise 40\nroute ada L3 E2 L3\nrun\ndraw"
  with_tool(() => {
    expect run_command("", input: input) == run_command("--seed 1", input: input)
    expect run_command("", input: input) != run_command("--seed 2", input: input)
  })
}

test "a file with a byte-order mark and CR LF plays, and a bad radio only delays" with scenarios {
  source = """
    // A bad radio only delays the news.
    #####
    #...#
    #####

    set loss 40 // percent
    set duplicates 50
    set delay 5
    robot ada 1 1
    robot bob 3 1
    route ada L E L
    route bob L2
    run 200
    score 2 1
    draw healed
    """

  stdout = """
    tick 200: square (2, 1)
      robot  blocked  free  score  verdict
      ada          0     5     -5  free
      bob          0     5     -5  free

    tick 200: healed   (· free   █ blocked   ░ uncertain)
      the real maze   ada          bob
      0               0            0
    0 ██████████      ░░████████   ░░████████
    1 ██· ·a·b██      ░░· ·a· ██   ░░· · ·b██
    2 ██████████      ░░████████   ░░████████

    """

  with_tool(() => {
    write_file("club.txt", "\u{FEFF}{source}\n".replace("\n", "\r\n"))
    expect run_command("--seed 7 club.txt") == CommandResult { stdout: "{stdout}\n" }
  })
}

test "a command that can't be done stops the run, and names its line" with scenarios {
  (command, message) = each(
    ("crash", "expected crash NAME"),
    ("route cy N", "there's no robot called cy"),
    ("explore ada", "expected explore NAME MOVES"),
    ("explore ada 1 2", "expected explore NAME MOVES"),
    ("explore ada far", "expected a number, not far"),
    ("explore cy 0", "there's no robot called cy"),
    ("robot ada 1 0", "there's already a robot called ada"),
    ("robot cy 3 0", "(3, 0) isn't a free square of the maze"),
    ("carry ada -1 0", "(-1, 0) isn't a free square of the maze"),
    ("correct ada 1 4 0", "(4, 0) is outside the maze"),
    ("correct ada 2 1 0", "ada has no local map 2"),
    ("restart ada", "ada is already running"),
    ("cut ada ada", "this needs two different robots"),
  )

  with_tool(() => {
    expect run_command("", input: "{two_robots}{command}\ndraw")
      == CommandResult { exit_code: 1, stderr: "robomap: line 4: {message}\n" }
  })
}

test "a command that can't be done keeps what the earlier ones printed" with scenarios {
  with_tool(() => {
    expect run_command("", input: "..\nrobot ada 0 0\ncrash ada\nlocate ada\ndraw\n")
      == CommandResult {
        exit_code: 1,
        stdout: "tick 0: ada crashes, and loses its peers' maps\n",
        stderr: "robomap: line 4: ada has crashed, and hasn't been restarted\n",
      }
  })
}

test "a bad line for the team stops the script before anything runs" with scenarios {
  input = "########\n#...#..#\n########\nrobot ada 1 1\ndraw\nteam maps ada\n"
  stderr = "robomap: line 6: expected team draw [CAPTION] or team score X Y\n"
  with_tool(() => {
    expect run_command("", input: input) == CommandResult { exit_code: 1, stderr }
  })
}

test "a mistyped move stops the script before anything runs" with scenarios {
  word = each("NNE", "North")
  stderr = "robomap: line 4: expected a move such as N, E3, S, W12 or L2, not {word}\n"
  with_tool(() => {
    expect run_command("", input: "....\nrobot ada 0 0\ndraw\nroute ada E2 {word}\n")
      == CommandResult { exit_code: 1, stderr }
  })
}

test "evidence is counted once, retracted, and stays retracted after a crash" with scenarios {
  input = two_robots + """
    carry ada 2 0
    route ada L3
    run 10
    repeat ada bob
    score 1 0
    locate ada
    run 10
    crash bob
    restart bob
    repeat ada bob
    score 1 0
    score 0 0
    score 3 0
    maps bob
    """

  stdout = """
    tick 0: ada is carried to (2, 0), and thinks it's at (0, 0)
    tick 10: ada repeats 5 messages to bob, 0 of them news
    tick 10: square (1, 0)
      robot  blocked  free  score  verdict
      ada          3     0      3  blocked
      bob          3     0      3  blocked

    tick 10: ada moves its map 2 from (0, 0) to (2, 0)
    tick 20: bob crashes, and loses its peers' maps
    tick 20: bob restarts
    tick 20: ada repeats 7 messages to bob, 2 of them news
    tick 20: square (1, 0)
      robot  blocked  free  score  verdict
      ada          0     3     -3  free
      bob          0     3     -3  free

    tick 20: square (0, 0)
      robot  blocked  free  score  verdict
      ada          0     0      0  uncertain
      bob          0     0      0  uncertain

    tick 20: square (3, 0)
      robot  blocked  free  score  verdict
      ada          3     0      3  blocked
      bob          3     0      3  blocked

    tick 20: bob holds
      author  map  observations  corrections  position
      ada       1             0            0  (0, 0)
      ada       2            27            1  (2, 0)
      bob       1             0            0  (2, 0)
      bob       2             0            0  (2, 0)
    """

  with_tool(() => {
    expect run_command("", input: input) == CommandResult { stdout: "{stdout}\n\n" }
  })
}
