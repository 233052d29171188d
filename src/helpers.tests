// Helpers for the tests that build robots and worlds by hand. Those for playing a script are in
// session.tests, since they need its private names.
import ./atlas { Atlas }
import ./body { Leg }
import ./evidence { Thresholds }
import ./grid { Offset, Square }
import ./local_map { Observation }
import ./maze { Maze }
import ./world { World }

pub const names = ["ada", "bob", "cy"]

pub const wall_ahead = Observation { offset: Offset { east: 1 }, reading: :blocked }

// A square of the top row, for the tests that only need one row.
pub fn column(x: Int) -> Square { Square { x, y: 0 } }

// How often each of the first five columns has been seen blocked.
pub fn walls(atlas: Atlas) -> List<Int> {
  tallies = atlas.tallies()
  List.filled_by(5, x => Int(tallies.at(column(x)).blocked))
}

pub fn maze_of(rows: [Str]) -> Maze {
  var maze = Maze {}
  for row in rows { maze.add_row(row) }
  maze
}

// The robots are added in the order that they're given.
pub fn world_of(rows: [Str], robots: [(Str, Square)], seed: Int = 1) -> World {
  var world = World(maze_of(rows), seed)
  for (name, start) in robots { world.add_robot(name, start) }
  world
}

pub fn wait(edit world: World, ticks: Int) {
  for _ in 0..ticks { _ = world.tick(Thresholds {}) }
}

// Has a robot scan where it stands, and leaves time for the news to spread.
pub fn look(edit world: World, name: Str, times: Size) {
  world.body(name).extend_route([Leg { move: :look, times }])
  wait(edit world, 10)
}
