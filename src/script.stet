// Reads a script, which has the rows of a maze and then a command on each line.
import ./body { Leg }
import ./chance { Percent }
import ./evidence { Majority, MinObservations }
import ./grid { Move, Square }
import ./maze { Maze }

pub data Script { maze: Maze = Maze {}, steps: List<Step> = [] }
pub data Step { line_number: Int, command: Command }

pub type Command =
  | robot(name: Text, start: Square)
  | route(name: Text, legs: List<Leg>)
  | explore(name: Text, moves: Size)
  | run(ticks: Size?)
  | carry(name: Text, to: Square)
  | locate(name: Text)
  | correct(name: Text, number: Int, to: Square)
  | crash(name: Text)
  | restart(name: Text)
  | cut(Text, Text)
  | join(Text, Text)
  | repeat(sender: Text, receiver: Text)
  | set(Adjustment)
  | draw(caption: Text)
  | score(Square)
  | maps(name: Text)
  | team_draw(caption: Text)
  | team_score(Square)

pub type Adjustment =
  | noise(Percent)
  | loss(Percent)
  | duplicates(Percent)
  | delay(Size)
  | range(Size)
  | evidence(MinObservations)
  | majority(Majority)

// What's wrong with a line of the script.
pub data Mistake { line_number: Int, message: Text }

// What a line should have had.
data Expected { what: Text }

table Verb | operands: Str {
  robot    | "NAME X Y"
  route    | "NAME MOVE..."
  run      | "[TICKS]"
  explore  | "NAME MOVES"
  carry    | "NAME X Y"
  locate   | "NAME"
  correct  | "NAME MAP X Y"
  crash    | "NAME"
  restart  | "NAME"
  cut      | "NAME NAME"
  join     | "NAME NAME"
  repeat   | "SENDER RECEIVER"
  set      | "SETTING NUMBER"
  draw     | "[CAPTION]"
  score    | "X Y"
  maps     | "NAME"
  team     | "draw [CAPTION] or team score X Y"
}

pub fn parse(source: [u8]) -> Script {
  var script = Script {}, line_number = 0
  for line in (source.strip_prefix("\u{FEFF}") else source).split('\n') {
    line_number += 1
    script.add_line(line, line_number) catch e {
      fail Mistake { line_number, message: "expected {e.what}" }
    }
  }

  if script.maze.height == 0 {
    fail Mistake { line_number: 1, message: "the script is empty" }
  }

  script
}

fn Script.add_line(edit self, bytes: [u8], line_number: Int) {
  line = bytes.cut_bytes("//").0.trim().utf8() else fail Expected { what: "UTF-8 text" }
  if line.is_empty() { return }

  if line[0] is '#' | '.' {
    @add_maze_row(line)
  } else if @maze.height == 0 {
    fail Expected { what: "a maze of # and . before any command" }
  } else {
    @steps.push(Step { line_number, command: parse_command(line.words().list()) })
  }
}

fn Script.add_maze_row(edit self, row: Str) {
  if not row.bytes.all(symbol => symbol is '#' | '.') {
    fail Expected { what: "only # and . in a row of the maze (a comment begins with //)" }
  }

  if not @steps.is_empty() { fail Expected { what: "the whole maze before any command" } }
  if @maze.height > 0 and row.size != @maze.width {
    fail Expected { what: "a row of {@maze.width} squares, like the first" }
  }

  @maze.add_row(row)
}

fn parse_command(words: [Str]) -> Command {
  verb = Verb.from_name(words[0])
    else fail Expected { what: "a command: {Verb.all.map(known => known.name).join(", ")}" }

  match (verb, words[1..]) {
    (:robot, [name, x, y]) => :robot(parse_name(name), parse_square(x, y))
    (:route, [name, _, ..]) => :route(name, words[2..].map(parse_leg))
    (:explore, [name, moves]) => :explore(name, parse_count(moves))
    (:run, []) => :run(none)
    (:run, [ticks]) => :run(parse_count(ticks))
    (:carry, [name, x, y]) => :carry(name, parse_square(x, y))
    (:locate, [name]) => :locate(name)
    (:correct, [name, number, x, y]) => :correct(name, parse_number(number), parse_square(x, y))
    (:crash, [name]) => :crash(name)
    (:restart, [name]) => :restart(name)
    (:cut, [a, b]) => :cut(a, b)
    (:join, [a, b]) => :join(a, b)
    (:repeat, [sender, receiver]) => :repeat(sender, receiver)
    (:set, [setting, value]) => :set(parse_adjustment(setting, value))
    (:draw, caption) => :draw(caption.join(" "))
    (:score, [x, y]) => :score(parse_square(x, y))
    (:maps, [name]) => :maps(name)
    (:team, ["draw", ..]) => :team_draw(words[2..].join(" "))
    (:team, ["score", x, y]) => :team_score(parse_square(x, y))
    else => fail Expected { what: "{verb.name} {verb.operands}" }
  }
}

fn parse_adjustment(setting: Str, value: Str) -> Adjustment {
  match setting {
    "noise" => :noise(parse_percent(value))
    "loss" => :loss(parse_percent(value))
    "duplicates" => :duplicates(parse_percent(value))
    "delay" => :delay(parse_count(value))
    "range" => :range(parse_count(value))
    "evidence" => :evidence(parse_min_observations(value))
    "majority" => :majority(parse_majority(value))
    else => fail Expected { what: "noise, loss, duplicates, delay, range, evidence or majority" }
  }
}

fn parse_name(word: Str) -> Text {
  if not (word[0].is_letter() and word.bytes.all(byte => byte.is_letter() or byte.is_digit())) {
    fail Expected { what: "a name of ASCII letters and digits that begins with a letter" }
  }

  word
}

// A letter alone is one move, and E3 is three.
fn parse_leg(word: Str) -> Leg {
  for move in Move.all {
    count = word.strip_prefix(move.letter) else continue
    if count.is_empty() { return Leg { move, times: 1 } }
    if is_numeral(count) { return Leg { move, times: parse_count(count) } }
  }

  fail Expected { what: "a move such as N, E3, S, W12 or L2, not {word}" }
}

// Whether it's digits with an optional sign, however many there are.
fn is_numeral(word: Str) -> Bool {
  digits = word.strip_prefix("+") else word.trim_prefix("-")
  not digits.is_empty() and digits.bytes.all(byte => byte.is_digit())
}

fn parse_square(x: Str, y: Str) -> Square { Square { x: parse_number(x), y: parse_number(y) } }

fn parse_number(word: Str) -> Int {
  word.to_int() else fail Expected { what: "a number, not {word}" }
}

fn parse_count(word: Str) -> Size {
  Size.of(parse_number(word)) else fail Expected { what: "a count from 0 to 2^56" }
}

fn parse_percent(word: Str) -> Percent {
  Percent.of(parse_number(word)) else fail Expected { what: "a percentage from 0 to 100" }
}

fn parse_min_observations(word: Str) -> MinObservations {
  MinObservations.of(parse_number(word)) else fail Expected { what: "at least 1 observation" }
}

fn parse_majority(word: Str) -> Majority {
  Majority.of(parse_number(word)) else fail Expected { what: "a percentage from 51 to 100" }
}
