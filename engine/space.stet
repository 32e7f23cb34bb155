// Cells of the world, and the ways to get from one to the next.

// The world has 2^32 cells along each axis, so a game can keep a coordinate in an i32.
pub const min_coordinate = -(1 << 31)
pub const max_coordinate = (1 << 31) - 1

pub type Coordinate = Int where min_coordinate <= it <= max_coordinate

// Positions are ordered by x, then by y, and then by z.
pub data Position { x: Coordinate, y: Coordinate, z: Coordinate }

Position is Ordered

pub table Direction | dx: Int | dy: Int | dz: Int {
  east              | 1       | 0       | 0
  west              | -1      | 0       | 0
  up                | 0       | 1       | 0
  down              | 0       | -1      | 0
  south             | 0       | 0       | 1
  north             | 0       | 0       | -1
}

pub fn Position.new(x: Coordinate, y: Coordinate, z: Coordinate) -> Position {
  Position { x, y, z }
}

// Returns none if that would be past the edge of the world.
pub fn Position.step(self, direction: Direction, distance: Coordinate = 1) -> Position? {
  Position {
    x: try Coordinate.of(@x + direction.dx * distance),
    y: try Coordinate.of(@y + direction.dy * distance),
    z: try Coordinate.of(@z + direction.dz * distance),
  }
}

pub inline fn Direction.opposite(self) -> Direction {
  claim result.dx == -@dx and result.dy == -@dy and result.dz == -@dz

  Direction.all[Int(self) ^ 1]
}
