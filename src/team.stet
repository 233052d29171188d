// What the running robots know between them. This is for the club to look at, so it doesn't go by
// radio, and no robot gets to see it.
import ./agreement { have_same_scores, same_maps_give_same_scores }
import ./atlas { Atlas }
import ./local_map { MapId }
import ./world { World }

// Maps are pooled and not scores, or an observation would count once for each robot that holds it.
pub fn pooled_atlas(world: World) -> Atlas {
  // Each copy and each correction comes from a running robot.
  claim every id, map in result.maps {
    any _, body in world.bodies { body.is_running and body.robot.atlas.maps.get(id) == map }
  }

  claim every id: MapId {
    result.latest_correction(id) == 0 or any _, body in world.bodies {
      body.is_running and body.robot.atlas.latest_correction(id) == result.latest_correction(id)
    }
  }

  // No copy counts if any running robot knows that it's retracted.
  claim every _, body in world.bodies, id, map in result.maps {
    if body.is_running { map.corrections >= body.robot.atlas.latest_correction(id) }
  }

  // A running robot's copy is only left out for a later correction, or a copy that's as full.
  claim every _, body in world.bodies, id, map in body.robot.atlas.maps {
    if body.is_running and map.corrections >= result.latest_correction(id) {
      result.maps.get(id) is some(kept)
        and kept.corrections == map.corrections
        and kept.observations.size >= map.observations.size
    }
  }

  var pooled = Atlas()
  for _, body in world.bodies {
    invariant every name, asked in world.bodies {
      if asked.is_running and not _rest.has(name) { pooled.covers(asked.robot.atlas) }
    }

    if body.is_running { pooled.absorb(body.robot.atlas) }
  }

  pooled
}

// With just one robot running, the team's counts are that robot's.
pub proof fn team_of_one(world: World, name: Text) {
  require world.bodies.has(name)
  require every other, body in world.bodies { body.is_running == (other == name) }
  claim have_same_scores(pooled_atlas(world), world.bodies[name].robot.atlas)

  same_maps_give_same_scores(pooled_atlas(world), world.bodies[name].robot.atlas)
}
