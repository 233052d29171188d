// Draws the real maze, and beside it what each robot believes.
import ./atlas { Atlas }
import ./body { Body }
import ./evidence { Thresholds, Verdict, convinces }
import ./grid { Square }
import ./world { World }

const page_width = 100
const gap = "   "
const ruler_step = 5

// A square is two characters wide. A robot's initial only replaces the second, so that it never
// hides a verdict.
table symbols(verdict: Verdict) -> (Char, Char) {
  :blocked   => ('█', '█')
  :free      => ('·', ' ')
  :uncertain => ('░', '░')
}

// The squares that are drawn.
data Window { left: Int, top: Int, width: Size, height: Size }

fn Window.square(self, column: Int, row: Int) -> Square {
  Square { x: @left + column, y: @top + row }
}

// A misplaced robot may put itself or its evidence outside the maze, and that's drawn too.
fn Window.around(world: World) -> Window {
  var left = 0, top = 0, right = world.maze.width - 1, bottom = world.maze.height - 1
  for _, body in world.bodies {
    for square in body.robot.atlas.tallies().by_square.keys() + [body.robot.believed_position()] {
      left = min(left, square.x)
      top = min(top, square.y)
      right = max(right, square.x)
      bottom = max(bottom, square.y)
    }
  }

  Window { left, top, width: right - left + 1, height: bottom - top + 1 }
}

fn verdicts(atlas: Atlas, thresholds: Thresholds, window: Window) -> List<List<Verdict>> {
  claim result.size == window.height, every line in result { line.size == window.width }

  // A square is drawn as blocked or free exactly when the observations in the atlas settle it.
  claim every row in 0..window.height, column in 0..window.width {
    blocked = atlas.votes(window.square(column, row), :blocked)
    free = atlas.votes(window.square(column, row), :free)
    (result[row][column] is :blocked) == convinces(blocked, free, thresholds)
      and (result[row][column] is :free) == convinces(free, blocked, thresholds)
  }

  tallies = atlas.tallies()
  List.filled_by(window.height, row => {
    List.filled_by(
      window.width,
      column => tallies.at(window.square(column, row)).verdict(thresholds),
    )
  })
}

data Panel { title: Text, verdicts: List<List<Verdict>>, initials: Map<Square, Char> }

fn initial(body: Body) -> Char { Char(body.robot.name[0]) }

fn Panel.of_maze(world: World, window: Window) -> Panel {
  truth = List.filled_by(window.height, row => {
    List.filled_by(window.width, column => {
      if world.maze.free.has(window.square(column, row)) { Verdict.free } else { Verdict.blocked }
    })
  })

  var initials = Map<Square, Char>()
  for _, body in world.bodies {
    initials[body.position] = if initials.has(body.position) { '+' } else { initial(body) }
  }

  Panel { title: "the real maze", verdicts: truth, initials }
}

fn Panel.of_robot(body: Body, thresholds: Thresholds, window: Window) -> Panel {
  Panel {
    title: body.robot.name + if body.is_running { "" } else { " (crashed)" },
    verdicts: verdicts(body.robot.atlas, thresholds, window),
    initials: Map.of_pairs([(body.robot.believed_position(), initial(body))]),
  }
}

// The title, a ruler and the rows, all padded to one width.
fn Panel.lines(self, window: Window) -> List<Text> {
  var lines: List<Text> = [@title, window.ruler()]
  for row, verdicts_in_row in @verdicts {
    var line = ""
    for column, verdict in verdicts_in_row {
      (first, second) = symbols(verdict)
      line.push_char(first)
      line.push_char(@initials.get(window.square(column, row)) else second)
    }

    lines.push(line)
  }

  width = widest(lines)
  lines.map(line => line.pad_end(width))
}

fn Window.ruler(self) -> Text {
  var ruler = ""
  for column in 0..@width {
    x = @left + column
    if x % ruler_step == 0 { ruler = "{ruler.pad_end(column * 2)}{x}" }
  }

  ruler
}

// The row numbers, to go at the left of a panel's lines.
fn Window.margin(self) -> List<Text> {
  labels = List.filled_by(@height + 2, line => if line < 2 { "" } else { "{@top + line - 2}" })
  width = widest(labels)
  labels.map(label => label.pad_start(width) + " ")
}

fn widest(lines: [Text]) -> Int { lines.map(line => line.char_count()).max() else 0 }

// Puts as many panels side by side as fit the page, and the rest below.
pub fn draw(world: World, thresholds: Thresholds) -> List<Text> {
  window = Window.around(world)
  var panels = world.bodies.map((_, body) => Panel.of_robot(body, thresholds, window))
  panels.insert(0, Panel.of_maze(world, window))

  var page = List<Text>(), strip = window.margin()
  for index, panel in panels {
    lines = panel.lines(window)
    if index > 0 and widest(strip) + widest(lines) > page_width {
      page.append(replace(edit strip, window.margin()))
      page.push("")
    }

    for row, line in lines { strip[row].add(line + gap) }
  }

  (page + strip).map(line => "{line.trim_end()}")
}

pub fn legend() -> Text {
  Verdict.all.map(verdict => "{symbols(verdict).0} {verdict.name}").join(gap)
}
