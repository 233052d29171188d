// Tallies that are kept for a robot that wants them on every tick, and the copies of maps that have
// come and gone since. Those are only listed until the next time, so hearing a map adds nothing up.
//
// An atlas tells its total of every copy that it gains or loses. The total ignores that until it's
// started, and again once it has gone unused for long, so it costs nothing on a written route.
import ./evidence { Reading }
import ./grid { Square }
import ./local_map { LocalMap }
import ./tallies { Tallies }

pub type RunningTotal {
  pub readonly is_kept: Bool = false,
  tallies: Tallies = Tallies {},
  gained: List<Frozen<LocalMap>> = [],
  lost: List<Frozen<LocalMap>> = [],
}

pub fn RunningTotal.not_kept() -> RunningTotal { RunningTotal {} }

pub fn RunningTotal.starting_from(take tallies: Tallies) -> RunningTotal {
  RunningTotal { is_kept: true, tallies }
}

// What a count will be, once the tallies have caught up.
pub spec fn RunningTotal.votes(self, square: Square, reading: Reading) -> Int {
  @tallies.votes(square, reading)
    + votes_in(@gained, square, reading)
    - votes_in(@lost, square, reading)
}

spec fn votes_in(maps: [Frozen<LocalMap>], square: Square, reading: Reading) -> Int {
  maps.sum(map => map.value.votes(square, reading))
}

pub fn RunningTotal.gain(edit self, map: Frozen<LocalMap>, maps_held: Size) {
  if not @is_kept { return }
  @gained.push(map)

  // If it has gone unused for this long, starting again is quicker than catching up.
  if @gained.size > maps_held { self = RunningTotal.not_kept() }
}

pub fn RunningTotal.lose(edit self, map: Frozen<LocalMap>) {
  if @is_kept { @lost.push(map) }
}

// Counts the copies that have come and gone, and returns the tallies as they then are.
pub fn RunningTotal.catch_up(edit self) -> Tallies {
  claim @gained.is_empty() and @lost.is_empty() and identical(result, @tallies)
  claim every square: Square, reading: Reading {
    @tallies.votes(square, reading) == (old self).votes(square, reading)
  }

  // Gains come first, since a copy may have been gained and then lost.
  while @gained.pop() is some(map) { @tallies.add(map.value) }

  while @lost.pop() is some(map) {
    invariant every square: Square, reading: Reading {
      @votes(square, reading) == (old self).votes(square, reading)
    }

    @tallies.subtract(map.value)
  }

  @tallies
}
