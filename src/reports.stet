// Tables of the numbers behind the drawings.
import unicode
import ./evidence { Thresholds, convinces }
import ./grid { Square }
import ./robot { Robot }
import ./world { World }

// Each robot's evidence about one square.
pub fn scores(world: World, square: Square, thresholds: Thresholds) -> List<Text> {
  rows = world.bodies.map((_, body) => score_row(body.robot, square, thresholds))
  tabulate(["robot", "blocked", "free", "score", "verdict"], rows)
}

fn score_row(robot: Robot, square: Square, thresholds: Thresholds) -> List<Text> {
  spec blocked = robot.atlas.votes(square, :blocked)
  spec free = robot.atlas.votes(square, :free)
  claim result.size == 5 and result[0] == robot.name
  claim result[1] == signed_decimal(blocked) and result[2] == signed_decimal(free)
  claim result[3] == signed_decimal(blocked - free)
  claim result[4]
    == if convinces(blocked, free, thresholds) {
      "blocked"
    } else if convinces(free, blocked, thresholds) {
      "free"
    } else {
      "uncertain"
    }

  tally = robot.atlas.tallies().at(square)
  [robot.name, "{tally.blocked}", "{tally.free}", "{tally.score()}", tally.verdict(thresholds).name]
}

// The local maps that a robot holds.
pub fn holdings(robot: Robot) -> List<Text> {
  maps = robot.atlas.maps.values().sorted_by(map => (map.id.author[..], map.id.number))
  rows = maps.map(map => {
    row: List<Text> = [
      map.id.author,
      "{map.id.number}",
      "{map.observations.size}",
      "{map.corrections}",
      "{map.position}",
    ]
    row
  })

  tabulate(["author", "map", "observations", "corrections", "position"], rows)
}

// Both tables have a name, three numbers and a last column of text.
fn tabulate(take header: List<Text>, take rows: List<List<Text>>) -> List<Text> {
  rows.insert(0, header)
  unicode.format_table(rows, [:left, :right, :right, :right]).lines().map(line => "  {line}")
}
