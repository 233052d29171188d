// How an exploring robot picks a move. Nothing here can see the maze, or where the robot really is.
part proofs/lookout

import ./evidence { Reading, Thresholds, convinces }
import ./grid { Move, Square, scan_offsets }
import ./robot { Robot }
import ./tallies { Tallies }

// A wall with a lower score is worth another look, since two bad readings can hide a corridor.
const sure_wall_score = 5

const compass = [Move.north, Move.east, Move.south, Move.west]

// Why a square may be worth scanning.
type Doubt = uncertain | doubtful_wall

// What a robot's own drawing would show, and where the robot is in it.
pub data View { tallies: Tallies, thresholds: Thresholds, position: Square }

// Whether it has just the evidence that the robot holds now, so nothing that's retracted can
// linger.
pub spec fn View.is_of(self, robot: Robot, thresholds: Thresholds) -> Bool {
  @position.coordinates() == robot.whereabouts()
    and @thresholds == thresholds
    and every square: Square, reading: Reading {
      @tallies.votes(square, reading) == robot.atlas.votes(square, reading)
    }
}

pub fn View.of(edit robot: Robot, thresholds: Thresholds) -> View {
  claim result.is_of(old robot, thresholds)

  View { tallies: robot.running_tallies(), thresholds, position: robot.believed_position() }
}

// The order in which a robot prefers equally good steps. Robots differ, so that they spread out.
fn preferences(robot_index: Size) -> List<Move> {
  claim result.size == 4
  claim every move: Move { result.has(move) == (move is not :look) }
  claim every rank, move in result { cost_of(move, 0, robot_index) == rank }

  List.filled_by(4, rank => compass[(robot_index + rank) % 4])
}

spec fn View.shows_free(self, square: Square) -> Bool {
  convinces(@tallies.votes(square, :free), @tallies.votes(square, :blocked), @thresholds)
}

spec fn View.shows_doubt(self, square: Square, doubt: Doubt) -> Bool {
  (blocked, free) = (@tallies.votes(square, :blocked), @tallies.votes(square, :free))
  shows_blocked = convinces(blocked, free, @thresholds)
  match doubt {
    :uncertain => not shows_blocked and not @shows_free(square)
    :doubtful_wall => shows_blocked and blocked - free < 5
  }
}

spec fn View.overlooks(self, square: Square, doubt: Doubt) -> Bool {
  any seen: Square {
    -1 <= seen.x - square.x <= 1 and -1 <= seen.y - square.y <= 1 and @shows_doubt(seen, doubt)
  }
}

spec fn is_step(from: Square, move: Move, to: Square) -> Bool {
  match move {
    :north => to.x == from.x and to.y == from.y - 1
    :east => to.x == from.x + 1 and to.y == from.y
    :south => to.x == from.x and to.y == from.y + 1
    :west => to.x == from.x - 1 and to.y == from.y
    :look => false
  }
}

// Whether so many steps onto free squares, beginning with that move, can take the robot to a
// square. A path of no steps begins with a look.
spec fn View.has_path(self, first: Move, steps: Int, to: Square) -> Bool {
  if steps <= 0 { return steps == 0 and first is :look and to == @position }
  @shows_free(to) and any from: Square, move: Move {
    is_step(from, move, to)
      and (steps > 1 or first == move)
      and @has_path(if steps == 1 { :look } else { first }, steps - 1, from)
  }
}

// A shorter path costs less, and then one that begins with a step that the robot prefers.
spec fn cost_of(first: Move, steps: Int, robot_index: Int) -> Int {
  if first is :look { 4 * steps } else { 4 * steps + (Int(first) + 4 - robot_index % 4) % 4 }
}

fn View.is_free(self, square: Square) -> Bool {
  claim result == @shows_free(square)

  @tallies.at(square).verdict(@thresholds) is :free
}

fn View.has_doubt(self, square: Square, doubt: Doubt) -> Bool {
  claim result == @shows_doubt(square, doubt)

  tally = @tallies.at(square)
  match doubt {
    :uncertain => tally.verdict(@thresholds) is :uncertain
    :doubtful_wall => tally.verdict(@thresholds) is :blocked and tally.score() < sure_wall_score
  }
}

fn View.is_lookout(self, square: Square, doubt: Doubt) -> Bool {
  claim result == @overlooks(square, doubt)

  scan_offsets.any(offset => @has_doubt(square.plus(offset), doubt))
}

// A square, and how the robot would set out for it.
data Way { to: Square, first: Move, steps: Size }

spec fn Way.cost(self, robot_index: Int) -> Int { cost_of(@first, @steps, robot_index) }

// Searches breadth first. The squares at one distance are reached in the order of their first
// steps, so the first lookout found is a nearest one, by the most preferred step.
fn View.way_to_lookout(self, doubt: Doubt, robot_index: Size) -> Way? {
  claim (result is not none) == @has_lookout(doubt)
  claim if result is some(way) { @is_best(way, doubt, robot_index) }

  moves = preferences(robot_index)
  var ways: List<Way> = [Way { to: @position, first: :look, steps: 0 }]
  var reached = Set.of([@position]), done = 0
  while done < ways.size {
    invariant @is_search(ways, done, robot_index)
    invariant every i in 0..done { not @overlooks(ways[i].to, doubt) }
    invariant every i in 1..ways.size { ways[i].steps > 0 }

    way = ways[done]
    if @is_lookout(way.to, doubt) { break }
    for rank, move in moves {
      invariant @is_search(ways, done, robot_index)
      invariant every square in reached {
        any other in ways { other.to == square }
      }

      invariant every other in ways {
        other.cost(robot_index) <= way.cost(robot_index) + 4 + if done == 0 { rank } else { 0 }
      }

      invariant every i in 0..rank { @is_extended(way, moves[i], ways, robot_index) }

      to = way.to.plus(move.step)
      if @is_free(to) and reached.add(to) {
        ways.push(Way {
          to,
          first: if way.steps == 0 { move } else { way.first },
          steps: way.steps + 1,
        })
      }
    }

    done += 1
  }

  prove every first: Move, steps: Int, to: Square {
    if @has_path(first, steps, to) and @overlooks(to, doubt) {
      done < ways.size and ways[done].cost(robot_index) <= cost_of(first, steps, robot_index)
    }
  } by {
    nothing_is_missed(self, ways, done, robot_index, first, steps, to)
  }

  ways.get(done)
}

spec fn View.has_lookout(self, doubt: Doubt) -> Bool {
  any first: Move, steps: Int, to: Square { @has_path(first, steps, to) and @overlooks(to, doubt) }
}

// Whether a path leads to a lookout, and no other that does costs less.
spec fn View.is_best(self, way: Way, doubt: Doubt, robot_index: Int) -> Bool {
  @has_path(way.first, way.steps, way.to)
    and @overlooks(way.to, doubt)
    and every first: Move, steps: Int, to: Square {
      if @has_path(first, steps, to) and @overlooks(to, doubt) {
        way.cost(robot_index) <= cost_of(first, steps, robot_index)
      }
    }
}

pub fn View.pick_move(self, robot_index: Size) -> Move? {
  // A robot only gives up if there's no lookout of either kind.
  claim (result is not none) == (@has_lookout(:uncertain) or @has_lookout(:doubtful_wall))

  // It heads for a nearest lookout by the step that it prefers, and leaves doubtful walls for last.
  claim if result is some(move) {
    doubt = if @has_lookout(:uncertain) { Doubt.uncertain } else { Doubt.doubtful_wall }
    any way: Way { way.first == move and @is_best(way, doubt, robot_index) }
  }

  // It never tries to step onto a square that it shows as blocked or uncertain.
  claim every to: Square {
    if result is some(move) and is_step(@position, move, to) { @shows_free(to) }
  }

  way = @way_to_lookout(:uncertain, robot_index) else @way_to_lookout(:doubtful_wall, robot_index)
  way?.first
}
