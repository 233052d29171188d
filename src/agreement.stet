// Proofs that robots come to agree. The program doesn't run this code, but it makes the same calls
// on a robot as the simulation does.
import ./atlas { Atlas }
import ./evidence { Reading }
import ./grid { Square }
import ./local_map { LocalMap, MapId }
import ./robot { Robot }

pub spec fn have_same_scores(a: Atlas, b: Atlas) -> Bool {
  every square: Square, reading: Reading { a.votes(square, reading) == b.votes(square, reading) }
}

// Two copies of a map with one version are the same, as they are if only its author made them.
spec fn are_consistent(a: Frozen<LocalMap>, b: Frozen<LocalMap>) -> Bool {
  a.id != b.id
    or a.corrections != b.corrections
    or a.observations.size != b.observations.size
    or a == b
}

// What a robot ends up with depends on which copies it heard, and not on their order or repeats.
pub fn order_is_ignored(
  robot: Robot,
  heard: [Frozen<LocalMap>],
  reordered: [Frozen<LocalMap>],
) -> ProofOnly<Bool> {
  proved require every map in heard { reordered.has(map) }
  proved require every map in reordered { heard.has(map) }
  proved require every a in heard, b in heard { are_consistent(a, b) }
  claim result

  var first = copy robot, second = copy robot
  hear(edit first, heard)
  hear(edit second, reordered)
  proof same_maps_give_same_scores(first.atlas, second.atlas)
  proof_only(have_same_scores(first.atlas, second.atlas))
}

// One announcement retracts all that its sender knows to be misplaced, even if no map gets through.
pub fn corrections_are_passed_on(sender: Robot, peer: Robot) -> ProofOnly<Bool> {
  claim result

  var listener = copy peer
  _ = listener.receive(sender.announcement())
  proof_only(
    every id: MapId {
      id.author == peer.name
        or has_retracted(listener.atlas, id, sender.atlas.latest_correction(id))
    }
  )
}

// Whether an atlas has no copy of a map from before that correction, and would refuse one.
spec fn has_retracted(atlas: Atlas, id: MapId, correction: Int) -> Bool {
  every map: Frozen<LocalMap> {
    if map.id == id and map.corrections < correction {
      atlas.maps.get(id) != map and not atlas.is_news(map.value)
    }
  }
}

// Whatever happened before, two robots agree once each has had an announcement answered in full.
pub fn one_exchange_is_enough(a: Robot, b: Robot) -> ProofOnly<Bool> {
  proved require a.name != b.name
  proved require every _, mine in a.atlas.maps, _, theirs in b.atlas.maps {
    are_consistent(mine, theirs)
  }

  proved require is_not_behind_on_own_maps(a, b) and is_not_behind_on_own_maps(b, a)
  claim result

  var first = copy a, second = copy b
  ask(edit first, edit second)
  ask(edit second, edit first)
  proof same_maps_give_same_scores(first.atlas, second.atlas)

  // They don't agree by forgetting: each has got as far with every map as either had.
  proof_only(
    have_same_scores(first.atlas, second.atlas) and every id: MapId {
      progress(first.atlas, id) >= progress(a.atlas, id)
        and progress(first.atlas, id) >= progress(b.atlas, id)
    }
  )
}

spec fn is_not_behind_on_own_maps(author: Robot, peer: Robot) -> Bool {
  every id: MapId {
    id.author != author.name or progress(author.atlas, id) >= progress(peer.atlas, id)
  }
}

// The peer hears the asker's announcement, and the asker hears all of the answer.
fn ask(edit asker: Robot, edit peer: Robot) {
  claim asker.name == old asker.name and peer.name == old peer.name

  // The peer learns of the corrections that the asker knows, and drops its earlier copies.
  claim every id: MapId {
    correction = (old asker).atlas.latest_correction(id)
    if id.author != peer.name and correction > (old peer).atlas.latest_correction(id) {
      progress(peer.atlas, id) == (correction, -1)
    } else {
      know_the_same(peer.atlas, (old peer).atlas, id)
    }
  }

  // The asker takes each copy that's ahead of what it knew.
  claim every id: MapId {
    if id.author != asker.name
        and peer.atlas.maps.has(id)
        and progress(peer.atlas, id) > progress((old asker).atlas, id) {
      know_the_same(asker.atlas, peer.atlas, id)
    } else {
      know_the_same(asker.atlas, (old asker).atlas, id)
    }
  }

  answer = peer.receive(asker.announcement())
  hear(edit asker, answer)
}

spec fn know_the_same(a: Atlas, b: Atlas, id: MapId) -> Bool {
  a.maps.get(id) == b.maps.get(id) and a.latest_correction(id) == b.latest_correction(id)
}

// How far an atlas has got with a map: the corrections that it knows of, and then how many
// observations it holds, which is -1 if it has no copy.
spec fn progress(atlas: Atlas, id: MapId) -> (Int, Int) {
  (
    atlas.latest_correction(id),
    if atlas.maps.get(id) is some(map) { map.observations.size } else { -1 },
  )
}

// Whether `after` is `before` with the latest of these copies of its peers' maps.
spec fn has_heard(before: Robot, after: Robot, maps: [Frozen<LocalMap>]) -> Bool {
  after.name == before.name
    and (every map in maps {
      map.id.author == before.name
        or progress(after.atlas, map.id) >= (map.corrections, map.observations.size)
    })
    and every id: MapId {
      if progress(after.atlas, id) == progress(before.atlas, id) {
        after.atlas.maps.get(id) == before.atlas.maps.get(id)
      } else {
        id.author != before.name
          and progress(after.atlas, id) > progress(before.atlas, id)
          and after.atlas.maps.get(id) is some(map)
          and maps.has(map)
      }
    }
}

fn hear(edit robot: Robot, maps: [Frozen<LocalMap>]) {
  claim has_heard(old robot, robot, maps)

  for done, map in maps {
    invariant has_heard(old robot, robot, maps[..done])

    _ = robot.receive(:map(map))
  }
}

pub proof fn same_maps_give_same_scores(a: Atlas, b: Atlas) {
  require every id: MapId { a.maps.get(id) == b.maps.get(id) }
  claim have_same_scores(a, b)

  permutation_of_equal_maps(a.maps, b.maps)
}
