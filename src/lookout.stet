// How an exploring robot picks a move. Nothing here can see the maze, or where the robot really is.
import ./atlas { Tallies }
import ./evidence { Thresholds }
import ./grid { Move, Offset, Square }

// A wall with a lower score is worth another look, since two bad readings can hide a corridor.
const sure_wall_score = 5

const compass = [Move.north, Move.east, Move.south, Move.west]

// Why a square may be worth scanning.
type Doubt = uncertain | doubtful_wall

// What a robot's own drawing would show, and where the robot is in it.
pub data View { tallies: read Tallies, thresholds: Thresholds, position: Square }

// The order in which a robot prefers equally good steps. Robots differ, so that they spread out.
fn preferences(robot_index: Size) -> List<Move> {
  List.filled_by(4, rank => compass[(robot_index + rank) % 4])
}

fn View.is_free(self, square: Square) -> Bool { @tallies.at(square).verdict(@thresholds) is :free }

fn View.has_doubt(self, square: Square, doubt: Doubt) -> Bool {
  tally = @tallies.at(square)
  match doubt {
    :uncertain => tally.verdict(@thresholds) is :uncertain
    :doubtful_wall => tally.verdict(@thresholds) is :blocked and tally.score() < sure_wall_score
  }
}

fn View.is_lookout(self, square: Square, doubt: Doubt) -> Bool {
  for south in -1..=1 {
    for east in -1..=1 {
      if @has_doubt(square.plus(Offset { east, south }), doubt) { return true }
    }
  }

  false
}

// Searches breadth first. The squares at one distance are reached in the order of their first
// steps, so the first lookout found is a nearest one, by the most preferred step.
fn View.head_for(self, doubt: Doubt, moves: [Move]) -> Move? {
  var first_moves = Map.of_pairs([(@position, Move.look)]), done = 0
  while done < first_moves.size {
    (square, first) = (first_moves.key_at(done), first_moves.value_at(done))
    if @is_lookout(square, doubt) { return first }
    for move in moves {
      next = square.plus(move.step)
      if @is_free(next) and not first_moves.has(next) {
        first_moves[next] = if done == 0 { move } else { first }
      }
    }

    done += 1
  }

  none
}

// Returns none if there's no lookout of either kind.
pub fn View.pick_move(self, robot_index: Size) -> Move? {
  moves = preferences(robot_index)
  @head_for(:uncertain, moves) else @head_for(:doubtful_wall, moves)
}
