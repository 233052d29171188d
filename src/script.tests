fn mistake_in(source: [u8]) -> Text {
  _ = parse(source) catch e { return "{e.line_number}: {e.message}" }
  "no mistake"
}

test "comments, blank lines, CR LF and a byte-order mark are skipped" {
  script = parse("\u{FEFF}// A room.\r\n #.. \r\n\r\nroute ada E12  L // Look.\r\nrun")
  expect script.maze.free.keys() == [Square { x: 1, y: 0 }, Square { x: 2, y: 0 }]

  legs: List<Leg> = [Leg { move: :east, times: 12 }, Leg { move: :look, times: 1 }]
  expect script.steps == [
    Step { line_number: 4, command: :route("ada", legs) },
    Step { line_number: 5, command: :run(none) },
  ]
}

test "the maze is a rectangle, and comes first" {
  expect mistake_in("") == "1: the script is empty"
  expect mistake_in("run") == "1: expected a maze of # and . before any command"
  expect mistake_in("..\n.") == "2: expected a row of 2 squares, like the first"
  expect mistake_in(".\nrun\n.") == "3: expected the whole maze before any command"
  expect mistake_in("# Hello").starts_with("1: expected only # and .")
}

test "a bad command is told what was expected" {
  expect mistake_in(".\ndance").starts_with("2: expected a command: robot, route, run")
  expect mistake_in(".\nrobot ada 1") == "2: expected robot NAME X Y"
  expect mistake_in(".\nrobot ada 1 y") == "2: expected a number, not y"
  expect mistake_in(".\nrobot {each("7up", "éva")} 0 0").starts_with("2: expected a name")
  expect mistake_in(".\nroute ada") == "2: expected route NAME MOVE..."
  expect mistake_in(".\nroute ada U2").starts_with("2: expected a move such as")
  expect mistake_in(".\nset speed 2").starts_with("2: expected noise, loss")
  expect mistake_in([0xff]) == "1: expected UTF-8 text"
}

test "numbers are checked against their ranges" {
  expect mistake_in(".\n{each("run ", "route ada E", "explore ada ", "set delay ")}-1")
    == "2: expected a count from 0 to 2^56"
  expect mistake_in(".\nset loss 101") == "2: expected a percentage from 0 to 100"
  expect mistake_in(".\nset majority 50") == "2: expected a percentage from 51 to 100"
  expect mistake_in(".\nset evidence 0") == "2: expected at least 1 observation"
}

test "a bad line for the team is told both forms, and bad coordinates are refused as in score" {
  rest = each("", "maps ada", "score", "score 1", "score 1 2 3", "Draw", "team score 1 2")
  expect mistake_in(".\nteam {rest}") == "2: expected team draw [CAPTION] or team score X Y"

  bad = each("y", "1.5", "9223372036854775808")
  expect mistake_in(".\n{each("score", "team score")} 1 {bad}") == "2: expected a number, not {bad}"
  expect mistake_in(".\ndance").ends_with(", draw, score, maps, team")
}

test "a mistyped move is told what a move looks like, and quoted whole" {
  word = each("X", "North", "NNE", "E3x", "E1.5", "N,E")
  expect mistake_in(".\nroute ada {word}")
    == "2: expected a move such as N, E3, S, W12 or L2, not {word}"
}

// What should come of a word in a route: its move and count, or a complaint.
fn model_reading(word: Str) -> Text {
  not_a_move = "expected a move such as N, E3, S, W12 or L2, not {word}"
  if not "NESWL".has(word[0]) { return not_a_move }
  if word.size == 1 { return "{word} 1" }

  digits = if word[1] is '+' | '-' { word[2..] } else { word[1..] }
  count = digits.parse_digits(10) else return not_a_move
  if word[1] == '-' and count > 0 {
    "expected a count from 0 to 2^56"
  } else {
    "{word[..1]} {count}"
  }
}

fn reading(word: Str) -> Text {
  script = parse(".\nroute ada {word}") catch e { return e.message }
  :route(_, [leg]) = script.steps[0].command else panic("one word gave no single leg")
  "{leg.move.letter} {leg.times}"
}

test "every short word is a move, has a negative count, or is quoted whole" {
  symbols = ["N", "E", "S", "W", "L", "X", "e", "é", "0", "7", "+", "-", ".", ","]
  var words: List<Text> = [""]
  for _ in 0..4 {
    words = words.flat_map(start => symbols.map(symbol => start + symbol))
    for word in words { expect reading(word) == model_reading(word) }
  }
}

test "a count that's too large is refused as a number, unless the move is mistyped too" {
  expect reading("E72057594037927936") == "E 72057594037927936"
  expect reading("E72057594037927937") == "expected a count from 0 to 2^56"

  huge = each("99999999999999999999", "-99999999999999999999")
  expect reading("E{huge}") == "expected a number, not {huge}"
  expect reading("E{huge}x") == "expected a move such as N, E3, S, W12 or L2, not E{huge}x"
}
