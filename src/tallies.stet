// Adds up the observations in local maps, square by square.
import ./evidence { Reading, Tally }
import ./grid { Square }
import ./local_map { LocalMap, votes_from }

// The evidence for each square that has any.
pub data Tallies { by_square: Map<Square, Tally> = Map() }

pub fn Tallies.at(self, square: Square) -> Tally { @by_square.get(square) else Tally {} }

pub spec fn Tallies.votes(self, square: Square, reading: Reading) -> Int {
  if reading is :blocked { @at(square).blocked } else { @at(square).free }
}

pub fn Tallies.add(edit self, map: LocalMap) {
  claim every square: Square {
    @at(square).blocked == (old self).at(square).blocked + map.votes(square, :blocked)
      and @at(square).free == (old self).at(square).free + map.votes(square, :free)
  }

  for done, seen in map.observations {
    invariant every square: Square {
      before = (old self).at(square)
      added = map.observations[..done]
      @at(square).blocked == before.blocked + votes_from(added, map.position, square, :blocked)
        and @at(square).free == before.free + votes_from(added, map.position, square, :free)
    }

    @by_square.get_or_insert(map.position.plus(seen.offset), Tally {}).add(seen.reading)
  }
}

// Takes back a map that was added. A square that's left with no evidence keeps an empty tally.
pub fn Tallies.subtract(edit self, map: LocalMap) {
  claim every square: Square {
    @at(square).blocked == (old self).at(square).blocked - map.votes(square, :blocked)
      and @at(square).free == (old self).at(square).free - map.votes(square, :free)
  }

  for done, seen in map.observations {
    invariant every square: Square {
      before = (old self).at(square)
      taken = map.observations[..done]
      @at(square).blocked == before.blocked - votes_from(taken, map.position, square, :blocked)
        and @at(square).free == before.free - votes_from(taken, map.position, square, :free)
    }

    @by_square[map.position.plus(seen.offset)].subtract(seen.reading)
  }
}
