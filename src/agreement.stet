// Proofs that robots come to agree. The program doesn't run this code, but it makes the same calls
// on a robot as the simulation does.
import ./atlas { Atlas }
import ./evidence { Reading }
import ./grid { Square }
import ./local_map { LocalMap, MapId }
import ./robot { Robot }

pub spec fn have_same_scores(a: Atlas, b: Atlas) -> Bool {
  every square: Square, reading: Reading { a.votes(square, reading) == b.votes(square, reading) }
}

// Two copies of a map with one version are the same, as they are if only its author made them.
spec fn are_consistent(a: Frozen<LocalMap>, b: Frozen<LocalMap>) -> Bool {
  a.id != b.id
    or a.corrections != b.corrections
    or a.observations.size != b.observations.size
    or a == b
}

// What a robot ends up with depends on which copies it heard, and not on their order or repeats.
pub fn order_is_ignored(
  robot: Robot,
  heard: [Frozen<LocalMap>],
  reordered: [Frozen<LocalMap>],
) -> ProofOnly<Bool> {
  proved require every map in heard { reordered.has(map) }
  proved require every map in reordered { heard.has(map) }
  proved require every a in heard, b in heard { are_consistent(a, b) }
  claim result

  var first = copy robot, second = copy robot
  hear(edit first, heard)
  hear(edit second, reordered)
  proof same_maps_give_same_scores(first.atlas, second.atlas)
  proof_only(have_same_scores(first.atlas, second.atlas))
}

// How far an atlas has got with a map: the corrections that it knows of, and then how many
// observations it holds, which is -1 if it has no copy.
spec fn progress(atlas: Atlas, id: MapId) -> (Int, Int) {
  (
    atlas.latest_correction(id),
    if atlas.maps.get(id) is some(map) { map.observations.size } else { -1 },
  )
}

// Whether `after` is `before` with the latest of these copies of its peers' maps.
spec fn has_heard(before: Robot, after: Robot, maps: [Frozen<LocalMap>]) -> Bool {
  after.name == before.name
    and (every map in maps {
      map.id.author == before.name
        or progress(after.atlas, map.id) >= (map.corrections, map.observations.size)
    })
    and every id: MapId {
      if progress(after.atlas, id) == progress(before.atlas, id) {
        after.atlas.maps.get(id) == before.atlas.maps.get(id)
      } else {
        id.author != before.name
          and progress(after.atlas, id) > progress(before.atlas, id)
          and after.atlas.maps.get(id) is some(map)
          and maps.has(map)
      }
    }
}

fn hear(edit robot: Robot, maps: [Frozen<LocalMap>]) {
  claim has_heard(old robot, robot, maps)

  for done, map in maps {
    invariant has_heard(old robot, robot, maps[..done])

    _ = robot.receive(:map(map))
  }
}

proof fn same_maps_give_same_scores(a: Atlas, b: Atlas) {
  require every id: MapId { a.maps.get(id) == b.maps.get(id) }
  claim have_same_scores(a, b)

  prove a.maps == b.maps

  permutation_of_equal_maps(a.maps, b.maps)
  prove every square: Square, reading: Reading {
    a.votes(square, reading) == b.votes(square, reading)
  } by {
    permutation_sum(a.maps.values(), b.maps.values(), map => map.value.votes(square, reading))
  }
}
