import ./evidence { Tally }
import ./helpers { column, wall_ahead, walls }

// A map at column 0 that has seen a wall in column 1.
fn map_by(author: Str) -> LocalMap {
  LocalMap { id: MapId { author, number: 1 }, position: column(0), observations: [wall_ahead] }
}

fn atlas_of(maps: [LocalMap]) -> Atlas {
  var atlas = Atlas()
  for map in maps { _ = atlas.merge(Frozen.of(map)) }
  atlas
}

test "an echo adds nothing, but a second witness does" {
  expect walls(atlas_of([map_by("ada"), map_by("ada")])) == [0, 1, 0, 0, 0]
  expect walls(atlas_of([map_by("ada"), map_by("bob")])) == [0, 2, 0, 0, 0]
}

test "a correction moves its own map's evidence and no other's" {
  atlas = atlas_of([map_by("ada"), map_by("bob"), map_by("ada").corrected(column(2))])
  expect walls(atlas) == [0, 1, 0, 1, 0]
}

test "the latest copy wins, in any order and with any repeats" {
  first = map_by("ada")
  moved = first.extended([wall_ahead]).corrected(column(2))
  copies = [first, first.extended([wall_ahead]), moved, moved.extended([wall_ahead])]
  expected = [[0, 1, 0, 0, 0], [0, 2, 0, 0, 0], [0, 0, 0, 2, 0], [0, 0, 0, 3, 0]]

  (a, b, c) = (each(0..4), each(0..4), each(0..4))
  expect walls(atlas_of([copies[a], copies[b], copies[c]])) == expected[max(a, max(b, c))]
}

test "a dropped map can be learned again, but not at its retracted position" {
  moved = map_by("ada").corrected(column(2))
  var atlas = atlas_of([map_by("bob"), moved])
  atlas.keep_only("bob")
  expect walls(atlas) == [0, 1, 0, 0, 0]

  expect not atlas.merge(Frozen.of(map_by("ada")))
  expect atlas.merge(Frozen.of(moved))
  expect walls(atlas) == [0, 1, 0, 1, 0]
}

test "a running total is only kept while it's being used" {
  var atlas = atlas_of([map_by("ada")]), map = map_by("ada")
  expect not atlas.total.is_kept

  is_used = each(false, true)
  _ = atlas.running_tallies()
  for _ in 0..5 {
    map = map.extended([wall_ahead])
    if is_used { _ = atlas.running_tallies() }
    _ = atlas.merge(Frozen.of(map))
  }

  expect atlas.total.is_kept == is_used
  expect atlas.running_tallies().at(column(1)) == Tally { blocked: 6 }
}
