// A robot's simulated hardware, which drives it along a route and knows where it really is.
import random { Rng }
import ./chance { Percent }
import ./grid { Move, Square }
import ./maze { Maze }
import ./robot { Correction, Robot }

pub data Leg { move: Move, times: Size }

pub type Body {
  pub robot: Robot,
  pub readonly position: Square,
  pub readonly is_running: Bool = true,
  route: Deque<Leg> = Deque(),
  sensor: Rng,
  map_positions: List<Square>,  // Where each of the robot's maps really began.
}

pub fn Body.new(name: Str, position: Square, take sensor: Rng) -> Body {
  Body { robot: Robot(name, position), position, sensor, map_positions: [position] }
}

pub fn Body.extend_route(edit self, legs: [Leg]) {
  for leg in legs {
    if leg.times > 0 { @route.push_back(leg) }
  }
}

pub fn Body.is_driving(self) -> Bool { @is_running and not @route.is_empty() }

// Makes the route's next move, unless a wall is in the way, and then scans.
pub fn Body.drive(edit self, maze: Maze, noise: Percent) {
  if not @is_driving() { return }
  step = @next_move().step
  if maze.free.has(@position.plus(step)) {
    @position = @position.plus(step)
    @robot.travel(step)
  }

  @robot.record(maze.scan(@position, noise, edit @sensor))
  @note_new_map()
}

fn Body.next_move(edit self) -> Move {
  move = @route[0].move
  @route[0].times -= 1
  if @route[0].times == 0 { _ = @route.pop_front() }
  move
}

fn Body.note_new_map(edit self) {
  if @map_positions.size < @robot.map_count { @map_positions.push(@position) }
}

// A running robot feels that it's been picked up, but not where it's put down.
pub fn Body.carry_to(edit self, position: Square) {
  @position = position
  if @is_running { @lose_track() }
}

fn Body.lose_track(edit self) {
  @robot.lose_track()
  @note_new_map()
}

pub fn Body.crash(edit self) {
  @is_running = false
  @robot.crash()
}

pub fn Body.restart(edit self) {
  @is_running = true
  @lose_track()  // It may have been carried while it was down.
}

// Corrects each map that's out of place. This stands in for matching them against known landmarks.
pub fn Body.locate(edit self) -> List<Correction> {
  var corrections = List<Correction>()
  for index, position in @map_positions {
    number = index + 1
    if @robot.atlas.maps[@robot.own_id(number)].position == position { continue }
    corrections.push(@robot.correct(number, position) else panic("the map was just looked up"))
  }

  corrections
}
