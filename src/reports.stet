// Tables of the numbers behind the drawings.
import unicode
import ./atlas { Atlas }
import ./evidence { Thresholds, convinces }
import ./grid { Square }
import ./robot { Robot }
import ./team
import ./world { World }

const score_header: List<Text> = ["robot", "blocked", "free", "score", "verdict"]

// Each robot's evidence about one square.
pub fn scores(world: World, square: Square, thresholds: Thresholds) -> List<Text> {
  // A row's name and its evidence are the same robot's.
  claim before score_row(name, atlas, _, _) {
    any _, body in world.bodies {
      body.robot.name == name and identical(body.robot.atlas, atlas)
    }
  }

  rows =
    world.bodies.map((_, body) => score_row(body.robot.name, body.robot.atlas, square, thresholds))
  tabulate(score_header, rows)
}

// The running robots' pooled evidence about one square.
pub fn team_score(world: World, square: Square, thresholds: Thresholds) -> List<Text> {
  claim before score_row(_, atlas, _, _) { identical(atlas, team.pooled_atlas(world)) }

  tabulate(score_header, [score_row("team", team.pooled_atlas(world), square, thresholds)])
}

fn score_row(name: Str, atlas: Atlas, square: Square, thresholds: Thresholds) -> List<Text> {
  spec blocked = atlas.votes(square, :blocked)
  spec free = atlas.votes(square, :free)
  claim result.size == 5 and result[0] == name
  claim result[1] == signed_decimal(blocked) and result[2] == signed_decimal(free)
  claim result[3] == signed_decimal(blocked - free)
  claim result[4]
    == if convinces(blocked, free, thresholds) {
      "blocked"
    } else if convinces(free, blocked, thresholds) {
      "free"
    } else {
      "uncertain"
    }

  tally = atlas.tallies().at(square)
  [name, "{tally.blocked}", "{tally.free}", "{tally.score()}", tally.verdict(thresholds).name]
}

// The local maps that a robot holds.
pub fn holdings(robot: Robot) -> List<Text> {
  maps = robot.atlas.maps.values().sorted_by(map => (map.id.author[..], map.id.number))
  rows = maps.map(map => {
    row: List<Text> = [
      map.id.author,
      "{map.id.number}",
      "{map.observations.size}",
      "{map.corrections}",
      "{map.position}",
    ]
    row
  })

  tabulate(["author", "map", "observations", "corrections", "position"], rows)
}

// Both tables have a name, three numbers and a last column of text.
fn tabulate(take header: List<Text>, take rows: List<List<Text>>) -> List<Text> {
  rows.insert(0, header)
  unicode.format_table(rows, [:left, :right, :right, :right]).lines().map(line => "  {line}")
}
