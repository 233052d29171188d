// The real floor, and the noisy sensor through which robots see it.
import random { Rng }
import ./chance { Percent, happens }
import ./grid { Square, scan_offsets }
import ./local_map { Observation }

// Every square that isn't listed as free is blocked, including those beyond the edge.
pub data Maze { width: Size = 0, height: Size = 0, free: Set<Square> = Set() }

// Adds a row at the bottom, in which each dot is a free square.
pub fn Maze.add_row(edit self, row: Str) {
  for x, symbol in row.bytes {
    if symbol == '.' { @free.add(Square { x, y: @height }) }
  }

  @width = max(@width, row.size)
  @height += 1
}

pub fn Maze.contains(self, square: Square) -> Bool {
  0 <= square.x < @width and 0 <= square.y < @height
}

// Reads a square and the eight around it. Each reading is wrong with a chance of `noise`.
pub fn Maze.scan(self, center: Square, noise: Percent, edit rng: Rng) -> List<Observation> {
  var scan = List<Observation>()
  for offset in scan_offsets {
    looks_free = @free.has(center.plus(offset)) != happens(edit rng, noise)
    scan.push(Observation { offset, reading: if looks_free { :free } else { :blocked } })
  }

  scan
}
