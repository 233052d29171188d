import ./body { Leg }
import ./evidence { Thresholds }
import ./grid { Square }
import ./maze { Maze }

const start = Square { x: 0, y: 0 }
const far_end = Square { x: 4, y: 0 }

// Three robots at the start of a corridor. A test runs once for each order of adding them.
fn three_robots() -> World {
  var maze = Maze {}
  maze.add_row(".....")
  var world = World(maze, 1)
  order = each("ada bob cy", "ada cy bob", "bob ada cy", "bob cy ada", "cy ada bob", "cy bob ada")
  for name in order.words() { world.add_robot(name, start) }
  world
}

fn World.let_news_spread(edit self) {
  for _ in 0..10 { _ = @tick(Thresholds {}) }
}

fn World.look(edit self, name: Str, times: Size) {
  @body(name).extend_route([Leg { move: :look, times }])
  @let_news_spread()
}

// How many observations an atlas has of the corridor's start, and of its far end.
fn sightings(atlas: Atlas) -> (Int, Int) {
  (atlas.tallies().at(start).free, atlas.tallies().at(far_end).free)
}

test "an observation counts once, however many robots hold it and however far behind some are" {
  var world = three_robots()
  world.look("ada", 1)
  expect sightings(pooled_atlas(world)) == (1, 0)

  world.radio.conditions.loss = 100
  world.look("ada", 2)
  world.look("bob", 4)
  expect sightings(pooled_atlas(world)) == (7, 0)
}

test "a crashed robot's observations count as far as any running robot has heard them" {
  var world = three_robots()
  world.look("ada", 1)
  world.cut("ada", "cy")
  world.cut("bob", "cy")
  world.look("ada", 1)
  world.cut("ada", "bob")
  world.look("ada", 1)

  for (name, left) in [("ada", 2), ("bob", 1), ("cy", 0)] {
    world.crash(name)
    expect sightings(pooled_atlas(world)) == (left, 0)
  }
}

test "a correction that no peer has heard counts just while its author is running" {
  var world = three_robots()
  world.look("ada", 2)
  _ = world.correct("ada", 1, far_end)
  expect sightings(pooled_atlas(world)) == (0, 2)

  world.crash("ada")
  expect sightings(pooled_atlas(world)) == (2, 0)

  world.restart("ada")
  expect sightings(pooled_atlas(world)) == (0, 2)
}

test "a copy is left out if a running robot knows it's retracted, even one that lost the map" {
  var world = three_robots()
  world.look("ada", 2)
  world.cut("ada", "cy")
  world.cut("bob", "cy")
  _ = world.correct("ada", 1, far_end)
  world.let_news_spread()
  world.crash("ada")
  world.crash("bob")
  world.restart("bob")

  expect sightings(world.body("cy").robot.atlas) == (2, 0)
  expect sightings(pooled_atlas(world)) == (0, 0)
}
