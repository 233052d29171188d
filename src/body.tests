import ./evidence { Tally }
import ./helpers { column, maze_of }

fn ada() -> Body { Body("ada", 0, column(0), chance.for_sensor(1, 0)) }

fn Body.follow(edit self, move: Move, times: Size, noise: Percent = 0) {
  maze = maze_of(["..#.."])
  @extend_route([Leg { move, times }])
  while @is_driving() { _ = @drive(maze, noise, Thresholds {}) }
}

fn Body.scores(self) -> List<Int> {
  List.filled_by(5, x => @robot.atlas.tallies().at(column(x)).score())
}

test "a robot stops at a wall or the edge, and scans after every move" {
  var body = ada()
  body.follow(:north, 1)
  body.follow(:east, 0)
  body.follow(:east, 3)
  expect body.position == column(1) and body.robot.believed_position() == column(1)
  expect body.scores() == [-4, -4, 3, 0, 0]
}

test "noise flips that share of the readings" {
  var liar = ada(), body = ada()
  liar.follow(:look, 5, noise: 100)
  expect liar.robot.atlas.tallies().at(column(0)) == Tally { blocked: 5 }

  body.follow(:look, 1000, noise: 20)
  expect 150 < body.robot.atlas.tallies().at(column(0)).blocked < 250
}

test "a carried robot maps the wrong squares until it's located, even if it was down at the time" {
  var body = ada()
  was_down = each(false, true)
  body.follow(:look, 1)
  if was_down { body.crash() }
  body.carry_to(column(4))
  if was_down { body.restart() }
  body.follow(:look, 9)
  expect body.scores() == [-10, 8, 0, 0, 0]

  expect body.locate().map(correction => correction.id.number) == [2, 3]
  expect body.scores() == [-1, -1, 0, -9, -9]
  expect body.locate().is_empty()
}
