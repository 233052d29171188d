// Tables of the numbers behind the drawings.
import unicode
import ./evidence { Thresholds }
import ./grid { Square }
import ./robot { Robot }
import ./world { World }

// Each robot's evidence about one square.
pub fn scores(world: World, square: Square, thresholds: Thresholds) -> List<Text> {
  rows = world.bodies.map((name, body) => {
    tally = body.robot.atlas.tallies().at(square)
    row: List<Text> = [
      name,
      "{tally.blocked}",
      "{tally.free}",
      "{tally.score()}",
      tally.verdict(thresholds).name,
    ]
    row
  })

  tabulate(["robot", "blocked", "free", "score", "verdict"], rows)
}

// The local maps that a robot holds.
pub fn holdings(robot: Robot) -> List<Text> {
  maps = robot.atlas.maps.values().sorted_by(map => (map.id.author[..], map.id.number))
  rows = maps.map(map => {
    row: List<Text> = [
      map.id.author,
      "{map.id.number}",
      "{map.observations.size}",
      "{map.corrections}",
      "{map.position}",
    ]
    row
  })

  tabulate(["author", "map", "observations", "corrections", "position"], rows)
}

// Both tables have a name, three numbers and a last column of text.
fn tabulate(take header: List<Text>, take rows: List<List<Text>>) -> List<Text> {
  rows.insert(0, header)
  unicode.format_table(rows, [:left, :right, :right, :right]).lines().map(line => "  {line}")
}
