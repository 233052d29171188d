const east = Offset { east: 1 }
const wall_ahead = [Observation { offset: east, reading: :blocked }]

fn column(x: Int) -> Square { Square { x, y: 0 } }

// How often each of the first five columns has been seen blocked.
fn Robot.walls(self) -> List<Int> {
  tallies = @atlas.tallies()
  List.filled_by(5, x => Int(tallies.at(column(x)).blocked))
}

test "a full map is followed by a new one, from where the robot has got to" {
  var ada = Robot("ada", column(0))
  for _ in 0..72 { ada.record(wall_ahead) }
  expect ada.map_count == 1

  ada.travel(east)
  ada.record(wall_ahead)
  expect ada.map_count == 2
  expect ada.walls() == [0, 72, 1, 0, 0]
}

test "a correction moves the robot and what it saw while lost, but not what it saw before" {
  var ada = Robot("ada", column(0))
  ada.record(wall_ahead)
  ada.lose_track()
  ada.travel(east)
  ada.record(wall_ahead)
  expect ada.walls() == [0, 1, 1, 0, 0]

  expect ada.correct(2, column(2))
  expect ada.walls() == [0, 1, 0, 0, 1]
  expect ada.believed_position() == column(3)

  ada.record(wall_ahead)
  expect ada.walls() == [0, 1, 0, 0, 2]
}

test "a map that doesn't exist can't be corrected" {
  var ada = Robot("ada", column(0))
  expect not ada.correct(each(-1, 0, 2), column(1))
}
