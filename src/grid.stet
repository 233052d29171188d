// Squares of the floor. x grows to the east and y to the south.

pub data Square { x: Int, y: Int }

// The way from one square to another. It has its own type so that a place in a local map can't be
// mistaken for a place on the floor.
pub data Offset { east: Int = 0, south: Int = 0 }

pub Square is Shown {
  fn text(self) -> Text { "({@x}, {@y})" }
}

// Claims give a place as a plain x and y if it may be a sum, such as where a robot has got to.
// Their arithmetic is exact, so the sum needn't fit in a Square.
pub spec fn Square.coordinates(self) -> (Int, Int) { (@x, @y) }

pub fn Square.plus(self, offset: Offset) -> Square {
  Square { x: @x + offset.east, y: @y + offset.south }
}

pub fn Offset.plus(self, other: Offset) -> Offset {
  Offset { east: @east + other.east, south: @south + other.south }
}

// How many steps apart two squares would be if there were no walls.
pub fn Square.distance_to(self, other: Square) -> Int {
  (@x - other.x).abs() + (@y - other.y).abs()
}

// What a scan covers: the robot's square and the eight around it, row by row. The sensor draws its
// noise in this order, so another order would change every noisy run.
pub const scan_offsets = [
  Offset { east: -1, south: -1 },
  Offset { south: -1 },
  Offset { east: 1, south: -1 },
  Offset { east: -1 },
  Offset {},
  Offset { east: 1 },
  Offset { east: -1, south: 1 },
  Offset { south: 1 },
  Offset { east: 1, south: 1 },
]

pub table Move | letter: Str | step: Offset {
  north        | "N"         | Offset { south: -1 }
  east         | "E"         | Offset { east: 1 }
  south        | "S"         | Offset { south: 1 }
  west         | "W"         | Offset { east: -1 }
  look         | "L"         | Offset {}
}
