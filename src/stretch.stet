// A part of a route in which the robot picks its own moves.
import ./grid { Move }

pub type Stretch { pub readonly allowed: Size, pub readonly made: Size = 0 }
  // A stretch always has a move left, since it ends on its last.
  claim @made < @allowed

pub type Ending = out_of_moves(made: Size) | no_lookout(made: Size)

pub fn Stretch.new(allowed: Size) -> Stretch {
  require allowed > 0

  Stretch { allowed }
}

// Counts a tick in which the robot picked this move, or none, and says whether that was the last.
pub fn Stretch.count(edit self, picked: Move?) -> Ending? {
  spec made = old @made + if picked is none { 0 } else { 1 }
  claim @allowed == old @allowed and made <= @allowed
  claim match result {
    none => picked is not none and @made == made
    some(:out_of_moves(count)) => count == made and made == @allowed
    some(:no_lookout(count)) => count == made and picked is none
  }

  if picked is none { return :no_lookout(@made) }
  if @made + 1 == @allowed { return :out_of_moves(@allowed) }
  @made += 1
  none
}
