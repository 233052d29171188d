// The search for the best lookout. proofs/lookout.stet has the terms that its invariants use.
part of lookout

// A wall with a lower score is worth another look, since two bad readings can hide a corridor.
const sure_wall_score = 5

const compass = [Move.north, Move.east, Move.south, Move.west]

// Searches breadth first. The squares at one distance are reached in the order of their first
// steps, so the first lookout found is a nearest one, by the most preferred step.
fn View.way_to_lookout(self, doubt: Doubt, robot_index: Size) -> Way? {
  claim (result is not none) == @has_lookout(doubt)
  claim if result is some(way) { @is_best(way, doubt, robot_index) }

  moves = preferences(robot_index)
  var ways: List<Way> = [Way { to: @position, first: :look, steps: 0 }]
  var reached = Set.of([@position]), done = 0
  while done < ways.size {
    invariant @is_search(ways, done, robot_index)
    invariant every i in 0..done { not @overlooks(ways[i].to, doubt) }
    invariant every i in 1..ways.size { ways[i].steps > 0 }

    way = ways[done]
    if @is_lookout(way.to, doubt) { break }
    for rank, move in moves {
      invariant @is_search(ways, done, robot_index)
      invariant every square in reached {
        any other in ways { other.to == square }
      }

      // No way is more than a step dearer than this one, so pushing keeps them in order of cost.
      // Only the steps from the robot's own square add a rank.
      invariant every other in ways {
        other.cost(robot_index) <= way.cost(robot_index) + 4 + if done == 0 { rank } else { 0 }
      }

      invariant every i in 0..rank { @is_extended(way, moves[i], ways, robot_index) }

      to = way.to.plus(move.step)
      if @is_free(to) and reached.add(to) {
        ways.push(Way {
          to,
          first: if way.steps == 0 { move } else { way.first },
          steps: way.steps + 1,
        })
      }
    }

    done += 1
  }

  prove every first: Move, steps: Int, to: Square {
    if @has_path(first, steps, to) and @overlooks(to, doubt) {
      done < ways.size and ways[done].cost(robot_index) <= cost_of(first, steps, robot_index)
    }
  } by {
    nothing_is_missed(self, ways, done, robot_index, first, steps, to)
  }

  ways.get(done)
}

// The order in which a robot prefers equally good steps. Robots differ, so that they spread out.
fn preferences(robot_index: Size) -> List<Move> {
  claim result.size == 4
  claim every move: Move { result.has(move) == (move is not :look) }
  claim every rank, move in result { rank_of(move, robot_index) == rank }

  List.filled_by(4, rank => compass[(robot_index + rank) % 4])
}

fn View.is_lookout(self, square: Square, doubt: Doubt) -> Bool {
  claim result == @overlooks(square, doubt)

  scan_offsets.any(offset => @has_doubt(square.plus(offset), doubt))
}

fn View.is_free(self, square: Square) -> Bool {
  claim result == @shows_free(square)

  @tallies.at(square).verdict(@thresholds) is :free
}

fn View.has_doubt(self, square: Square, doubt: Doubt) -> Bool {
  claim result == @shows_doubt(square, doubt)

  tally = @tallies.at(square)
  match doubt {
    :uncertain => tally.verdict(@thresholds) is :uncertain
    :doubtful_wall => tally.verdict(@thresholds) is :blocked and tally.score() < sure_wall_score
  }
}
