// Draws the real maze, and beside it what each robot believes, or the whole team.
import ./atlas { Atlas }
import ./body { Body }
import ./evidence { Reading, Thresholds, Verdict, convinces }
import ./grid { Square }
import ./team
import ./world { World }

const page_width = 100
const gap = "   "
const ruler_step = 5

// A square is two characters wide. A robot's initial only replaces the second, so that it never
// hides a verdict.
table symbols(verdict: Verdict) -> (Char, Char) {
  :blocked   => ('█', '█')
  :free      => ('·', ' ')
  :uncertain => ('░', '░')
}

// The squares that are drawn.
data Window { left: Int, top: Int, width: Size, height: Size }

fn Window.square(self, column: Int, row: Int) -> Square {
  Square { x: @left + column, y: @top + row }
}

spec fn Window.shows(self, square: Square) -> Bool {
  @left <= square.x < @left + @width and @top <= square.y < @top + @height
}

// A misplaced robot may put itself or its evidence outside the maze, and that's drawn too.
fn Window.around(world: World) -> Window {
  claim every _, body in world.bodies, square: Square, reading: Reading {
    if body.robot.atlas.votes(square, reading) > 0 { result.shows(square) }
  }

  var window = Window { left: 0, top: 0, width: world.maze.width, height: world.maze.height }
  for _, body in world.bodies {
    window.take_in_evidence(body.robot.atlas)
    window.take_in(body.robot.believed_position())
  }

  window
}

fn Window.take_in_evidence(edit self, atlas: Atlas) {
  claim every square: Square, reading: Reading {
    if (old self).shows(square) or atlas.votes(square, reading) > 0 { @shows(square) }
  }

  for square, _ in atlas.tallies().by_square { @take_in(square) }
}

fn Window.take_in(edit self, square: Square) {
  claim @shows(square),
    every other: Square {
      if (old self).shows(other) { @shows(other) }
    }

  (right, bottom) = (max(@left + @width, square.x + 1), max(@top + @height, square.y + 1))
  (left, top) = (min(@left, square.x), min(@top, square.y))
  self = Window { left, top, width: right - left, height: bottom - top }
}

fn verdicts(atlas: Atlas, thresholds: Thresholds, window: Window) -> List<List<Verdict>> {
  claim result.size == window.height, every line in result { line.size == window.width }

  // A square is drawn as blocked or free exactly when the observations in the atlas settle it.
  claim every row in 0..window.height, column in 0..window.width {
    blocked = atlas.votes(window.square(column, row), :blocked)
    free = atlas.votes(window.square(column, row), :free)
    (result[row][column] is :blocked) == convinces(blocked, free, thresholds)
      and (result[row][column] is :free) == convinces(free, blocked, thresholds)
  }

  tallies = atlas.tallies()
  List.filled_by(window.height, row => {
    List.filled_by(
      window.width,
      column => tallies.at(window.square(column, row)).verdict(thresholds),
    )
  })
}

data Panel { title: Text, verdicts: List<List<Verdict>>, initials: Map<Square, Char> }

fn initial(body: Body) -> Char { Char(body.robot.name[0]) }

fn mark(edit initials: Map<Square, Char>, square: Square, body: Body) {
  initials[square] = if initials.has(square) { '+' } else { initial(body) }
}

fn Panel.of_maze(world: World, window: Window) -> Panel {
  truth = List.filled_by(window.height, row => {
    List.filled_by(window.width, column => {
      if world.maze.free.has(window.square(column, row)) { Verdict.free } else { Verdict.blocked }
    })
  })

  var initials = Map<Square, Char>()
  for _, body in world.bodies { mark(edit initials, body.position, body) }

  Panel { title: "the real maze", verdicts: truth, initials }
}

fn Panel.of_robot(body: Body, thresholds: Thresholds, window: Window) -> Panel {
  claim result.verdicts == verdicts(body.robot.atlas, thresholds, window)

  Panel {
    title: body.robot.name + if body.is_running { "" } else { " (crashed)" },
    verdicts: verdicts(body.robot.atlas, thresholds, window),
    initials: Map.of_pairs([(body.robot.believed_position(), initial(body))]),
  }
}

fn Panel.of_team(world: World, thresholds: Thresholds, window: Window) -> Panel {
  claim result.verdicts == verdicts(team.pooled_atlas(world), thresholds, window)

  var initials = Map<Square, Char>()
  for _, body in world.bodies {
    if body.is_running { mark(edit initials, body.robot.believed_position(), body) }
  }

  pooled = team.pooled_atlas(world)
  Panel { title: "the team", verdicts: verdicts(pooled, thresholds, window), initials }
}

// The title, a ruler and the rows, all padded to one width.
fn Panel.lines(self, window: Window) -> List<Text> {
  var lines: List<Text> = [@title, window.ruler()]
  for row in 0..@verdicts.size { lines.push(@line(row, window)) }

  width = widest(lines)
  lines.map(line => line.pad_end(width))
}

fn Panel.line(self, row: Int, window: Window) -> Text {
  require 0 <= row < @verdicts.size

  // Each square begins with its verdict's symbol, whoever is standing on it.
  claim utf8_chars(result).size == 2 * @verdicts[row].size
  claim every column, verdict in @verdicts[row] {
    utf8_chars(result)[2 * column] == match verdict {
      :blocked => '█'
      :free => '·'
      :uncertain => '░'
    }
  }

  var line = ""
  for column, verdict in @verdicts[row] {
    invariant utf8_chars(line).size == 2 * column
    invariant every done in 0..column {
      utf8_chars(line)[2 * done] == Int(symbols(@verdicts[row][done]).0)
    }

    (first, second) = symbols(verdict)
    line.push_char(first)
    line.push_char(@initials.get(window.square(column, row)) else second)
  }

  line
}

fn Window.ruler(self) -> Text {
  var ruler = ""
  for column in 0..@width {
    x = @left + column
    if x % ruler_step == 0 { ruler = "{ruler.pad_end(column * 2)}{x}" }
  }

  ruler
}

// The row numbers, to go at the left of a panel's lines.
fn Window.margin(self) -> List<Text> {
  labels = List.filled_by(@height + 2, line => if line < 2 { "" } else { "{@top + line - 2}" })
  width = widest(labels)
  labels.map(label => label.pad_start(width) + " ")
}

fn widest(lines: [Text]) -> Int { lines.map(line => line.char_count()).max() else 0 }

pub fn draw(world: World, thresholds: Thresholds) -> List<Text> {
  window = Window.around(world)
  var panels = world.bodies.map((_, body) => Panel.of_robot(body, thresholds, window))
  panels.insert(0, Panel.of_maze(world, window))
  lay_out(panels, window)
}

pub fn draw_team(world: World, thresholds: Thresholds) -> List<Text> {
  window = Window.around(world)
  lay_out([Panel.of_maze(world, window), Panel.of_team(world, thresholds, window)], window)
}

// Puts as many panels side by side as fit the page, and the rest below.
fn lay_out(panels: [Panel], window: Window) -> List<Text> {
  var page = List<Text>(), strip = window.margin()
  for index, panel in panels {
    lines = panel.lines(window)
    if index > 0 and widest(strip) + widest(lines) > page_width {
      page.append(replace(edit strip, window.margin()))
      page.push("")
    }

    for row, line in lines { strip[row].add(line + gap) }
  }

  (page + strip).map(line => "{line.trim_end()}")
}

pub fn legend() -> Text {
  Verdict.all.map(verdict => "{symbols(verdict).0} {verdict.name}").join(gap)
}
