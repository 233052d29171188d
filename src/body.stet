// A robot's simulated hardware, which drives it along a route and knows where it really is.
import random { Rng }
import ./chance { Percent }
import ./evidence { Thresholds }
import ./grid { Move, Square }
import ./lookout { View }
import ./maze { Maze }
import ./robot { Correction, Robot }
import ./stretch { Ending, Stretch }

pub data Leg { move: Move, times: Size }

type Stage = leg(Leg) | stretch(Stretch)

pub type Body {
  pub robot: Robot,
  pub readonly position: Square,
  pub readonly is_running: Bool = true,
  index: Size,  // How many robots were added before it.
  route: Deque<Stage> = Deque(),
  sensor: Rng,
  map_positions: List<Square>,  // Where each of the robot's maps really began.
}

pub fn Body.new(name: Str, index: Size, position: Square, take sensor: Rng) -> Body {
  Body { robot: Robot(name, position), position, index, sensor, map_positions: [position] }
}

pub fn Body.extend_route(edit self, legs: [Leg]) {
  for leg in legs {
    if leg.times > 0 { @route.push_back(:leg(leg)) }
  }
}

pub fn Body.add_stretch(edit self, moves: Size) {
  if moves > 0 { @route.push_back(:stretch(Stretch(moves))) }
}

pub fn Body.is_driving(self) -> Bool { @is_running and not @route.is_empty() }

// Spends a tick on the route, and says if that ended a stretch.
pub fn Body.drive(edit self, maze: Maze, noise: Percent, thresholds: Thresholds) -> Ending? {
  // The robot tries no move but the one that its route gave it, and counted.
  claim Body.next_move.calls.size <= 1 and Body.make_move.calls.size <= 1
  claim before Body.make_move(_, move, _, _) { last Body.next_move returned (some(move), _) }

  if not @is_driving() { return none }
  (picked, ending) = @next_move(thresholds)
  if picked is some(move) { @make_move(move, maze, noise) }
  ending
}

fn Body.next_move(edit self, thresholds: Thresholds) -> (Move?, Ending?) {
  require not @route.is_empty()

  // In a stretch, the robot goes by its own view, wherever it really is.
  claim if (old @route)[0] is :stretch(_) {
    any view: View {
      view.is_of(old @robot, thresholds) and result.0 == view.pick_move(old @index)
    }
  }

  // Picking a move changes nothing that the robot holds.
  claim identical(@robot.atlas.maps, (old @robot).atlas.maps)

  // A stretch counts each move, and leaves the route just after its last, or when there's none.
  claim if (old @route)[0] is :stretch(earlier) {
    if result.0 is none or earlier.made + 1 == earlier.allowed {
      result.1 is not none and @route.size == (old @route).size - 1
    } else {
      result.1 is none
        and @route[0] is :stretch(later)
        and later.made == earlier.made + 1
        and later.allowed == earlier.allowed
    }
  }

  match edit @route[0] {
    :leg(leg) => {
      move = leg.move
      leg.times -= 1
      if leg.times == 0 { _ = @route.pop_front() }
      (move, none)
    }
    :stretch(stretch) => {
      picked = View.of(edit @robot, thresholds).pick_move(@index)
      ending = stretch.count(picked)
      if ending is not none { _ = @route.pop_front() }
      (picked, ending)
    }
  }
}

// Moves, unless a wall is in the way, and then scans.
fn Body.make_move(edit self, move: Move, maze: Maze, noise: Percent) {
  step = move.step
  if maze.free.has(@position.plus(step)) {
    @position = @position.plus(step)
    @robot.travel(step)
  }

  @robot.record(maze.scan(@position, noise, edit @sensor))
  @note_new_map()
}

fn Body.note_new_map(edit self) {
  if @map_positions.size < @robot.map_count { @map_positions.push(@position) }
}

// A running robot feels that it's been picked up, but not where it's put down.
pub fn Body.carry_to(edit self, position: Square) {
  @position = position
  if @is_running { @lose_track() }
}

fn Body.lose_track(edit self) {
  @robot.lose_track()
  @note_new_map()
}

pub fn Body.crash(edit self) {
  @is_running = false
  @robot.crash()
}

pub fn Body.restart(edit self) {
  @is_running = true
  @lose_track()  // It may have been carried while it was down.
}

// Corrects each map that's out of place. This stands in for matching them against known landmarks.
pub fn Body.locate(edit self) -> List<Correction> {
  var corrections = List<Correction>()
  for index, position in @map_positions {
    number = index + 1
    if @robot.atlas.maps[@robot.own_id(number)].position == position { continue }
    corrections.push(@robot.correct(number, position) else panic("the map was just looked up"))
  }

  corrections
}
