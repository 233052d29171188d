// Tallies that are kept for a robot that wants them on every tick, and the copies of maps that have
// come and gone since. Those are only listed until the next time, so hearing a map adds nothing up.
import ./evidence { Reading }
import ./grid { Square }
import ./local_map { LocalMap }
import ./tallies { Tallies }

pub data RunningTotal {
  tallies: Tallies,
  gained: List<Frozen<LocalMap>> = [],
  lost: List<Frozen<LocalMap>> = [],
}

spec fn votes_in(maps: [Frozen<LocalMap>], square: Square, reading: Reading) -> Int {
  maps.sum(map => map.value.votes(square, reading))
}

// What a count will be, once the tallies have caught up.
pub spec fn RunningTotal.votes(self, square: Square, reading: Reading) -> Int {
  @tallies.votes(square, reading)
    + votes_in(@gained, square, reading)
    - votes_in(@lost, square, reading)
}

pub fn RunningTotal.catch_up(edit self) {
  claim @gained.is_empty() and @lost.is_empty()
  claim every square: Square, reading: Reading {
    @tallies.votes(square, reading) == (old self).votes(square, reading)
  }

  // Gains come first, since a copy may have been gained and then lost.
  while @gained.pop() is some(map) { @tallies.add(map.value) }

  while @lost.pop() is some(map) {
    invariant every square: Square, reading: Reading {
      @votes(square, reading) == (old self).votes(square, reading)
    }

    @tallies.subtract(map.value)
  }
}
