// What the running robots know between them. This is for the club to look at, so it doesn't go by
// radio, and no robot gets to see it.
import ./atlas { Atlas }
import ./world { World }

// Maps are pooled and not scores, or an observation would count once for each robot that holds it.
pub fn pooled_atlas(world: World) -> Atlas {
  var pooled = Atlas()
  for _, body in world.bodies {
    if body.is_running { pooled.absorb(body.robot.atlas) }
  }

  pooled
}
