// How an exploring robot picks a move. Nothing here can see the maze, or where the robot really is.
//
// A lookout is a square that the robot can reach, and from which it would scan a square that's in
// doubt. This file has the rule: the claims on `pick_move`, and then the terms that they use. The
// search that obeys it is in lookout_search.stet. The terms spell out their own numbers and steps,
// so that a slip in the search can't change the rule too.
part lookout_search, proofs/lookout

import ./evidence { Reading, Thresholds, convinces }
import ./grid { Move, Square, scan_offsets }
import ./robot { Robot }
import ./tallies { Tallies }

// What a robot's own drawing would show, and where the robot is in it.
pub data View { tallies: Tallies, thresholds: Thresholds, position: Square }

// Whether it has just the evidence that the robot holds now, so nothing that's retracted can
// linger.
pub spec fn View.is_of(self, robot: Robot, thresholds: Thresholds) -> Bool {
  @position.coordinates() == robot.whereabouts()
    and @thresholds == thresholds
    and every square: Square, reading: Reading {
      @tallies.votes(square, reading) == robot.atlas.votes(square, reading)
    }
}

pub fn View.of(edit robot: Robot, thresholds: Thresholds) -> View {
  claim result.is_of(old robot, thresholds)

  View { tallies: robot.running_tallies(), thresholds, position: robot.believed_position() }
}

// Returns none if there's nothing left to explore. `robot_index` is how many robots were added
// before this one, which decides its order of preference.
pub fn View.pick_move(self, robot_index: Size) -> Move? {
  // A robot only gives up if there's no lookout of either kind.
  claim (result is not none) == (@has_lookout(:uncertain) or @has_lookout(:doubtful_wall))

  // It heads for a nearest lookout by the step that it prefers, and leaves doubtful walls for last.
  claim if result is some(move) {
    doubt = if @has_lookout(:uncertain) { Doubt.uncertain } else { Doubt.doubtful_wall }
    any way: Way { way.first == move and @is_best(way, doubt, robot_index) }
  }

  // It never tries to step onto a square that it shows as blocked or uncertain.
  claim every to: Square {
    if result is some(move) and is_step(@position, move, to) { @shows_free(to) }
  }

  way = @way_to_lookout(:uncertain, robot_index) else @way_to_lookout(:doubtful_wall, robot_index)
  way?.first
}

// Why a square may be worth scanning.
type Doubt = uncertain | doubtful_wall

// A square, and how the robot would set out for it.
data Way { to: Square, first: Move, steps: Size }

spec fn View.has_lookout(self, doubt: Doubt) -> Bool {
  any first: Move, steps: Int, to: Square { @has_path(first, steps, to) and @overlooks(to, doubt) }
}

// Whether a path leads to a lookout, and no other that does costs less.
spec fn View.is_best(self, way: Way, doubt: Doubt, robot_index: Int) -> Bool {
  @has_path(way.first, way.steps, way.to)
    and @overlooks(way.to, doubt)
    and every first: Move, steps: Int, to: Square {
      if @has_path(first, steps, to) and @overlooks(to, doubt) {
        way.cost(robot_index) <= cost_of(first, steps, robot_index)
      }
    }
}

// Whether a scan from this square would take in one that has this doubt.
spec fn View.overlooks(self, square: Square, doubt: Doubt) -> Bool {
  any seen: Square {
    -1 <= seen.x - square.x <= 1 and -1 <= seen.y - square.y <= 1 and @shows_doubt(seen, doubt)
  }
}

spec fn View.shows_free(self, square: Square) -> Bool {
  convinces(@tallies.votes(square, :free), @tallies.votes(square, :blocked), @thresholds)
}

spec fn View.shows_doubt(self, square: Square, doubt: Doubt) -> Bool {
  (blocked, free) = (@tallies.votes(square, :blocked), @tallies.votes(square, :free))
  shows_blocked = convinces(blocked, free, @thresholds)
  match doubt {
    :uncertain => not shows_blocked and not @shows_free(square)
    :doubtful_wall => shows_blocked and blocked - free < 5
  }
}

spec fn is_step(from: Square, move: Move, to: Square) -> Bool {
  match move {
    :north => to.x == from.x and to.y == from.y - 1
    :east => to.x == from.x + 1 and to.y == from.y
    :south => to.x == from.x and to.y == from.y + 1
    :west => to.x == from.x - 1 and to.y == from.y
    :look => false
  }
}

// Whether so many steps onto free squares, beginning with that move, can take the robot to a
// square. A path of no steps begins with a look.
spec fn View.has_path(self, first: Move, steps: Int, to: Square) -> Bool {
  if steps <= 0 { return steps == 0 and first is :look and to == @position }
  @shows_free(to) and any from: Square, move: Move {
    is_step(from, move, to)
      and (steps > 1 or first == move)
      and @has_path(if steps == 1 { :look } else { first }, steps - 1, from)
  }
}

spec fn Way.cost(self, robot_index: Int) -> Int { cost_of(@first, @steps, robot_index) }

// Puts paths in order: a shorter one costs less, and then one that begins with a step that the
// robot prefers. A rank is at most 3, so at 4 for each step, it only ever breaks a tie.
spec fn cost_of(first: Move, steps: Int, robot_index: Int) -> Int {
  4 * steps + rank_of(first, robot_index)
}

// Where a step comes in a robot's order of preference, from 0 to 3. That's how many quarter turns
// clockwise it is from the robot's favorite, which is north for the first robot, east for the
// second, and so on around.
spec fn rank_of(move: Move, robot_index: Int) -> Int {
  turns_from_north = match move {
    :north => 0
    :east => 1
    :south => 2
    :west => 3
    :look => return 0  // Only the path of no steps begins with a look, so it has no tie to break.
  }

  favorite = robot_index % 4
  (turns_from_north + 4 - favorite) % 4  // Adding 4 keeps the remainder from being negative.
}
