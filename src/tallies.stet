// Adds up the observations in local maps, square by square.
import ./evidence { Reading, Tally }
import ./grid { Square }
import ./local_map { LocalMap, votes_from }

// The evidence for each square that has any.
pub data Tallies { by_square: Map<Square, Tally> = Map() }

pub fn Tallies.at(self, square: Square) -> Tally { @by_square.get(square) else Tally {} }

// How many observations gave this reading for this square. Claims give every count in this shape,
// as they do for a local map and an atlas.
pub spec fn Tallies.votes(self, square: Square, reading: Reading) -> Int {
  if reading is :blocked { @at(square).blocked } else { @at(square).free }
}

pub fn Tallies.add(edit self, map: LocalMap) {
  claim every square: Square, reading: Reading {
    @votes(square, reading) == (old self).votes(square, reading) + map.votes(square, reading)
  }

  for done, seen in map.observations {
    invariant every square: Square, reading: Reading {
      added = votes_from(map.observations[..done], map.position.coordinates(), square, reading)
      @votes(square, reading) == (old self).votes(square, reading) + added
    }

    @by_square.get_or_insert(map.position.plus(seen.offset), Tally {}).add(seen.reading)
  }
}

// Takes back a map that was added. A square that's left with no evidence keeps an empty tally.
pub fn Tallies.subtract(edit self, map: LocalMap) {
  claim every square: Square, reading: Reading {
    @votes(square, reading) == (old self).votes(square, reading) - map.votes(square, reading)
  }

  for done, seen in map.observations {
    invariant every square: Square, reading: Reading {
      taken = votes_from(map.observations[..done], map.position.coordinates(), square, reading)
      @votes(square, reading) == (old self).votes(square, reading) - taken
    }

    @by_square[map.position.plus(seen.offset)].subtract(seen.reading)
  }
}
