// An atlas is all that one robot knows of the floor: the latest copy that it has of each local map.
//
// Scores are added up from the maps when they're wanted. An explorer wants them on every tick, so
// its atlas keeps a running total too.
import ./evidence { Reading }
import ./grid { Square }
import ./local_map { LocalMap, MapId, Version }
import ./running_total { RunningTotal }
import ./tallies { Tallies }

pub type Atlas {
  pub readonly maps: Map<MapId, Frozen<LocalMap>> = Map(),
  // The latest correction heard for each map that has had any. This outlasts a crash even if the
  // map doesn't, or a late message could put retracted evidence back.
  pub readonly corrections_heard: Map<MapId, Size> = Map(),
  total: RunningTotal = RunningTotal.not_kept(),
}
  // No local map is held twice, since each is filed under its own id.
  claim every id, map in @maps { map.id == id }

  // No map is held at a position that's known to be retracted, and no correction is forgotten.
  claim every id, map in @maps { map.corrections == @latest_correction(id) }
  claim every method {
    every id: MapId { @latest_correction(id) >= (old self).latest_correction(id) }
  }

  // A running total has exactly the evidence that's held, so no echo adds to it, and no correction
  // or crash leaves anything behind in it.
  claim if @total.is_kept {
    every square: Square, reading: Reading {
      @total.votes(square, reading) == @votes(square, reading)
    }
  }

pub fn Atlas.new() -> Atlas { Atlas {} }

// How many observations in all the maps give this reading for this square.
pub spec fn Atlas.votes(self, square: Square, reading: Reading) -> Int {
  @maps.values().sum(map => map.value.votes(square, reading))
}

pub fn Atlas.latest_correction(self, id: MapId) -> Size { @corrections_heard.get(id) else 0 }

pub fn Atlas.is_news(self, map: LocalMap) -> Bool {
  // A new correction is always taken, and a copy from before a known one never is.
  claim if map.corrections > @latest_correction(map.id) { result }
  claim if map.corrections < @latest_correction(map.id) { not result }

  // Otherwise a copy is news unless one with as many observations is held.
  claim if map.corrections == @latest_correction(map.id) {
    result != (@maps.get(map.id) is some(held) and held.observations.size >= map.observations.size)
  }

  if map.corrections < @latest_correction(map.id) { return false }
  held = @maps.get(map.id) else return true
  map.version() > held.value.version()
}

// Keeps the map in place of any earlier copy, and returns whether it was news.
pub fn Atlas.merge(edit self, map: Frozen<LocalMap>) -> Bool {
  claim result == (old self).is_news(map.value)
  claim if result { @maps.get(map.id) == map } else { identical(self, old self) }
  claim every other: MapId {
    other == map.id or @maps.get(other) == (old @maps).get(other)
  }

  // Hearing the same copy again will change nothing.
  claim not @is_news(map.value)

  // On every square, all of the earlier copy's evidence goes, and the new copy's counts once.
  claim if result {
    every square: Square, reading: Reading {
      replaced = if (old @maps).get(map.id) is some(held) {
        held.value.votes(square, reading)
      } else {
        0
      }

      @votes(square, reading)
        == (old self).votes(square, reading) - replaced + map.value.votes(square, reading)
    }
  }

  if not @is_news(map.value) { return false }
  if map.corrections > 0 { @corrections_heard[map.id] = map.corrections }
  @total.gain(map, maps_held: @maps.size)
  if @maps.put(map.id, map) is some(replaced) { @total.lose(replaced) }
  true
}

// Hears that a map has had so many corrections, and drops any copy from before the last of them.
pub fn Atlas.retract(edit self, id: MapId, corrections: Size) {
  claim @latest_correction(id) == max(corrections, (old self).latest_correction(id))
  claim if corrections > (old self).latest_correction(id) {
    not @maps.has(id)
  } else {
    identical(self, old self)
  }

  claim every other: MapId {
    other == id
      or (@maps.get(other) == (old @maps).get(other)
        and @latest_correction(other) == (old self).latest_correction(other))
  }

  if corrections <= @latest_correction(id) { return }
  if @maps.swap_remove(id) is some(held) { @total.lose(held) }
  @corrections_heard[id] = corrections
}

// Whether another atlas has no correction and no copy that would be news to this one.
pub spec fn Atlas.covers(self, other: Atlas) -> Bool {
  every id: MapId {
    @latest_correction(id) >= other.latest_correction(id)
      and not (other.maps.get(id) is some(map) and @is_news(map.value))
  }
}

// Learns all that another atlas knows, including the corrections of maps that it no longer holds.
pub fn Atlas.absorb(edit self, other: Atlas) {
  claim every id: MapId {
    @latest_correction(id) == max((old self).latest_correction(id), other.latest_correction(id))
  }

  // Each copy comes from one of the two, and nothing that either knew is missed.
  claim every id, map in @maps { (old @maps).get(id) == map or other.maps.get(id) == map }
  claim @covers(old self) and @covers(other)

  for id, corrections in other.corrections_heard { @retract(id, corrections) }
  for _, map in other.maps { _ = @merge(map) }
}

pub fn Atlas.keep_only(edit self, author: Str) {
  claim every id: MapId {
    @maps.get(id) == if id.author == author { (old @maps).get(id) } else { none }
  }

  @maps.retain((id, _) => id.author == author)
  @total = RunningTotal.not_kept()
}

pub fn Atlas.version_of(self, id: MapId) -> Version? {
  @maps.get(id).map(map => map.value.version())
}

pub fn Atlas.tallies(self) -> Tallies {
  // Each observation is counted exactly once, on the square where its map now puts it.
  claim every square: Square, reading: Reading {
    result.votes(square, reading) == @votes(square, reading)
  }

  var tallies = Tallies {}
  maps = @maps.values()
  for done, map in maps {
    invariant every square: Square, reading: Reading {
      tallies.votes(square, reading)
        == maps[..done].sum(added => added.value.votes(square, reading))
    }

    tallies.add(map.value)
  }

  tallies
}

// Gives the same counts as `tallies`, but only adds up what has changed since it was last called.
// A square whose evidence has gone may still be listed.
pub fn Atlas.running_tallies(edit self) -> Tallies {
  claim identical(@maps, old @maps) and identical(@corrections_heard, old @corrections_heard)
  claim every square: Square, reading: Reading {
    result.votes(square, reading) == @votes(square, reading)
  }

  if not @total.is_kept { @total = RunningTotal.starting_from(@tallies()) }
  @total.catch_up()
}
