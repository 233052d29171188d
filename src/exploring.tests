// Whole scripts that explore, and all that they print.
import ./session { printed }

const example: [u8] = embed "../examples/explore.txt"

test "stretches take their turns, count their own moves, and go by the latest settings" {
  source = """
    ###
    #.#
    ###
    robot ada 1 1
    explore ada 0
    explore ada 1
    explore ada 50
    route ada L
    explore ada 50
    run
    score 0 0
    set evidence 8
    explore ada 2
    run
    score 0 0
    """

  expect printed(source) == """
    tick 1: ada stops exploring, after 1 move
    tick 6: ada finds nothing more to explore, after 4 moves
    tick 8: ada finds nothing more to explore, after 0 moves
    tick 8: square (0, 0)
      robot  blocked  free  score  verdict
      ada          6     0      6  blocked

    tick 10: ada stops exploring, after 2 moves
    tick 10: square (0, 0)
      robot  blocked  free  score  verdict
      ada          8     0      8  blocked

    """
}

test "a robot settles the uncertain squares, and then the doubtful walls" {
  source = """
    #####
    #...#
    #####
    robot ada 1 1
    explore ada 100
    run 6
    draw nothing is uncertain
    run
    draw no wall is doubtful
    score 0 1
    maps ada
    """

  expect printed(source) == """
    tick 6: nothing is uncertain   (· free   █ blocked   ░ uncertain)
      the real maze   ada
      0               0
    0 ██████████      ██████████
    1 ██· · ·a██      ██· · ·a██
    2 ██████████      ██████████

    tick 14: ada finds nothing more to explore, after 13 moves
    tick 14: no wall is doubtful   (· free   █ blocked   ░ uncertain)
      the real maze   ada
      0               0
    0 ██████████      ██████████
    1 ██·a· · ██      ██·a· · ██
    2 ██████████      ██████████

    tick 14: square (0, 1)
      robot  blocked  free  score  verdict
      ada          5     0      5  blocked

    tick 14: ada holds
      author  map  observations  corrections  position
      ada       1            72            0  (1, 1)
      ada       2            45            0  (3, 1)

    """
}

test "robots spread out, and report, in the order that they were added" {
  source = """
    #######
    ###.###
    ###.###
    #.....#
    ###.###
    ###.###
    #######
    robot zed 3 3
    robot ada 3 3
    robot bob 3 3
    robot cy 3 3
    robot dee 3 3
    explore ada 3
    explore bob 3
    explore cy 3
    explore dee 5
    explore zed 3
    run
    draw
    """

  expect printed(source) == """
    tick 3: zed stops exploring, after 3 moves
    tick 3: ada stops exploring, after 3 moves
    tick 3: bob stops exploring, after 3 moves
    tick 3: cy stops exploring, after 3 moves
    tick 5: dee stops exploring, after 5 moves
    tick 5: the maps   (· free   █ blocked   ░ uncertain)
      the real maze    zed              ada              bob              cy
      0         5      0         5      0         5      0         5      0         5
    0 ██████████████   ░░░░░░░░░░░░░░   ░░░░░░░░░░░░░░   ░░░░░░░░░░░░░░   ░░░░░░░░░░░░░░
    1 ██████·d██████   ░░░░██· ██░░░░   ░░░░██· ██░░░░   ░░░░██· ██░░░░   ░░░░██· ██░░░░
    2 ██████·z██████   ░░░░██·z██░░░░   ░░░░██· ██░░░░   ░░░░██· ██░░░░   ░░░░██· ██░░░░
    3 ██· ·c· ·a· ██   ░░░░· · · ░░░░   ░░░░· · ·a░░░░   ░░░░· · · ░░░░   ░░░░·c· · ░░░░
    4 ██████·b██████   ░░░░██· ██░░░░   ░░░░██· ██░░░░   ░░░░██·b██░░░░   ░░░░██· ██░░░░
    5 ██████· ██████   ░░░░░░░░░░░░░░   ░░░░░░░░░░░░░░   ░░░░░░░░░░░░░░   ░░░░░░░░░░░░░░
    6 ██████████████   ░░░░░░░░░░░░░░   ░░░░░░░░░░░░░░   ░░░░░░░░░░░░░░   ░░░░░░░░░░░░░░

      dee
      0         5
    0 ░░░░░░░░░░░░░░
    1 ░░░░██·d██░░░░
    2 ░░░░██· ██░░░░
    3 ░░░░· · · ░░░░
    4 ░░░░██· ██░░░░
    5 ░░░░░░░░░░░░░░
    6 ░░░░░░░░░░░░░░

    """
}

test "a robot goes by its peers' evidence, until it loses that in a crash" {
  source = """
    #####
    #...#
    #####
    robot ada 1 1
    robot bob 1 1
    route ada L5 E2 L4
    run 15
    explore bob 9
    run
    crash bob
    explore bob 3
    run
    run 2
    cut ada bob
    run 2
    restart bob
    run
    draw
    """

  expect printed(source) == """
    tick 16: bob finds nothing more to explore, after 0 moves
    tick 16: bob crashes, and loses its peers' maps
    tick 18: the link between ada and bob is cut
    tick 20: bob restarts
    tick 23: bob stops exploring, after 3 moves
    tick 23: the maps   (· free   █ blocked   ░ uncertain)
      the real maze   ada          bob
      0               0            0
    0 ██████████      ██████████   ██████░░░░
    1 ██· ·b·a██      ██· · ·a██   ██· ·b░░░░
    2 ██████████      ██████████   ██████░░░░

    """
}

test "a carried robot explores from its mistaken position, until it's located" {
  source = """
    ########
    #...#..#
    ########
    robot ada 1 1
    carry ada 5 1
    explore ada 100
    run 4
    draw lost
    locate ada
    run
    draw found
    """

  expect printed(source) == """
    tick 0: ada is carried to (5, 1), and thinks it's at (1, 1)
    tick 4: lost   (· free   █ blocked   ░ uncertain)
      the real maze      ada
      0         5        0         5
    0 ████████████████   ████████░░░░░░░░
    1 ██· · · ██· ·a██   ██· ·a██░░░░░░░░
    2 ████████████████   ████████░░░░░░░░

    tick 4: ada moves its map 2 from (1, 1) to (5, 1)
    tick 11: ada finds nothing more to explore, after 10 moves
    tick 11: found   (· free   █ blocked   ░ uncertain)
      the real maze      ada
      0         5        0         5
    0 ████████████████   ░░░░░░░░████████
    1 ██· · · ██·a· ██   ░░░░░░░░██·a· ██
    2 ████████████████   ░░░░░░░░████████

    """
}

test "a crashed robot's stretch waits, with its count" {
  source = """
    ..
    robot ada 0 0
    explore ada 100
    run 3
    crash ada
    run 4
    restart ada
    run
    draw
    maps ada
    """

  expect printed(source) == """
    tick 3: ada crashes, and loses its peers' maps
    tick 7: ada restarts
    tick 15: ada finds nothing more to explore, after 10 moves
    tick 15: the maps   (· free   █ blocked   ░ uncertain)
       the real maze   ada
         0               0
    -1 ████████        ████████
     0 ██·a· ██        ██·a· ██
     1 ████████        ████████

    tick 15: ada holds
      author  map  observations  corrections  position
      ada       1            27            0  (0, 0)
      ada       2            63            0  (1, 0)

    """
}

test "explorers that contradict each other finish once the misplaced one is located" {
  source = """
    #...#..#
    robot ada 1 0
    robot bob 1 0
    carry ada 5 0
    explore ada 200
    explore bob 200
    run 20
    score 3 0
    locate ada
    run
    score 3 0
    """

  expect printed(source) == """
    tick 0: ada is carried to (5, 0), and thinks it's at (1, 0)
    tick 20: square (3, 0)
      robot  blocked  free  score  verdict
      ada         18    17      1  uncertain
      bob         17    18     -1  uncertain

    tick 20: ada moves its map 2 from (1, 0) to (5, 0)
    tick 20: ada moves its map 3 from (2, 0) to (6, 0)
    tick 20: ada moves its map 4 from (2, 0) to (6, 0)
    tick 24: ada finds nothing more to explore, after 23 moves
    tick 28: bob finds nothing more to explore, after 27 moves
    tick 28: square (3, 0)
      robot  blocked  free  score  verdict
      ada          0    22    -22  free
      bob          0    22    -22  free

    """
}

test "an explorer loses its peer's evidence in the middle of a stretch" {
  source = """
    #......#
    set evidence 6
    robot ada 1 0
    robot bob 6 0
    explore ada 200
    explore bob 200
    run 9
    crash bob
    cut ada bob
    restart bob
    run 3
    set evidence 9
    run
    score 2 0
    """

  expect printed(source) == """
    tick 9: bob crashes, and loses its peers' maps
    tick 9: the link between ada and bob is cut
    tick 9: bob restarts
    tick 31: bob finds nothing more to explore, after 30 moves
    tick 33: ada finds nothing more to explore, after 32 moves
    tick 33: square (2, 0)
      robot  blocked  free  score  verdict
      ada          0    27    -27  free
      bob          0    14    -14  free

    """
}

test "a peer's misplaced evidence can wall an explorer in" {
  lost = "#......#.#\nrobot ada 1 0\nrobot bob 1 0\ncarry ada 8 0\nroute ada L8\nrun 12"
  expect printed("{lost}\nexplore bob 100\nrun").lines().last()
    == "tick 13: bob finds nothing more to explore, after 0 moves"
}

test "bumping into a wall counts as a move" {
  source = """
    ###
    #.#
    ###
    set noise 100
    robot ada 1 1
    explore ada 12
    run
    draw
    score 1 0
    """

  expect printed(source) == """
    tick 12: ada stops exploring, after 12 moves
    tick 12: the maps   (· free   █ blocked   ░ uncertain)
      the real maze   ada
      0               0
    0 ██████          · · ·
    1 ██·a██          · █a·
    2 ██████          · · ·

    tick 12: square (1, 0)
      robot  blocked  free  score  verdict
      ada          0    12    -12  free

    """
}

test "a square that can't be settled takes all of the moves, and a large count has no commas" {
  expect printed(".\nset evidence 2000\nrobot ada 0 0\nexplore ada 1000\nrun")
    == "tick 1000: ada stops exploring, after 1000 moves"
}

test "a stretch only finds nothing more if it has a move to spare" {
  expect printed(".\nrobot ada 0 0\nexplore ada 5\nrun 9")
    == "tick 5: ada stops exploring, after 5 moves"
  expect printed(".\nrobot ada 0 0\nroute ada L4\nexplore ada {each(2, 1 << 56)}\nrun")
    == "tick 6: ada finds nothing more to explore, after 1 move"
}

test "a new setting changes the very next choice, but doesn't reopen a stretch" {
  start = ".\nrobot ada 0 0\nexplore ada 50"
  expect printed("{start}\nrun 5\nset evidence 7\nrun")
    == "tick 8: ada finds nothing more to explore, after 7 moves"
  expect printed("{start}\nrun 6\nset evidence 7\nrun 9")
    == "tick 6: ada finds nothing more to explore, after 5 moves"
}

test "the exploring example's team finishes, and leaves no square uncertain" {
  output = printed(example)
  expect output.count("finds nothing more to explore") == 3
  expect output.cut_last(')').1 is some(last_drawing) and not last_drawing.contains("░")
}
