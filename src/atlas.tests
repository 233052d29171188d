import ./grid { Offset }
import ./local_map { Observation }

const wall_ahead = Observation { offset: Offset { east: 1 }, reading: :blocked }

fn column(x: Int) -> Square { Square { x, y: 0 } }

// A map at column 0 that has seen a wall in column 1.
fn sighting(author: Str) -> LocalMap {
  LocalMap { id: MapId { author, number: 1 }, position: column(0), observations: [wall_ahead] }
}

fn atlas_of(maps: [LocalMap]) -> Atlas {
  var atlas = Atlas()
  for map in maps { _ = atlas.merge(Frozen.of(map)) }
  atlas
}

// How often each of the first four columns has been seen blocked.
fn Atlas.walls(self) -> List<Int> {
  List.filled_by(4, x => Int(@tallies().at(column(x)).blocked))
}

test "an echo adds nothing, but a second witness does" {
  expect atlas_of([sighting("ada"), sighting("ada")]).walls() == [0, 1, 0, 0]
  expect atlas_of([sighting("ada"), sighting("bob")]).walls() == [0, 2, 0, 0]
}

test "a correction moves its own map's evidence and no other's" {
  atlas = atlas_of([sighting("ada"), sighting("bob"), sighting("ada").corrected(column(2))])
  expect atlas.walls() == [0, 1, 0, 1]
}

test "the latest copy wins, in any order and with any repeats" {
  first = sighting("ada")
  moved = first.extended([wall_ahead]).corrected(column(2))
  copies = [first, first.extended([wall_ahead]), moved, moved.extended([wall_ahead])]
  walls = [[0, 1, 0, 0], [0, 2, 0, 0], [0, 0, 0, 2], [0, 0, 0, 3]]

  (a, b, c) = (each(0..4), each(0..4), each(0..4))
  expect atlas_of([copies[a], copies[b], copies[c]]).walls() == walls[max(a, max(b, c))]
}

test "a dropped map can be learned again, but not at its retracted position" {
  moved = sighting("ada").corrected(column(2))
  var atlas = atlas_of([sighting("bob"), moved])
  atlas.keep_only("bob")
  expect atlas.walls() == [0, 1, 0, 0]

  expect not atlas.merge(Frozen.of(sighting("ada")))
  expect atlas.merge(Frozen.of(moved))
  expect atlas.walls() == [0, 1, 0, 1]
}

test "a running total is only kept while it's being used" {
  var atlas = atlas_of([sighting("ada")]), map = sighting("ada")
  expect atlas.total is none

  is_used = each(false, true)
  _ = atlas.running_tallies()
  for _ in 0..5 {
    map = map.extended([wall_ahead])
    if is_used { _ = atlas.running_tallies() }
    _ = atlas.merge(Frozen.of(map))
  }

  expect (atlas.total is not none) == is_used
  expect atlas.running_tallies().at(column(1)) == Tally { blocked: 6 }
}
