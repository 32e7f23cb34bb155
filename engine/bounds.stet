// Boxes of cells, whose sides lie along the axes.
import ./masks { Mask, brick_width, has }
import ./space { Coordinate, Position, max_coordinate, min_coordinate }

// Unlike a Position, this can be indexed by axis, and may be outside the world.
pub type Point = [Int; 3]

pub inline fn point_of(at: Position) -> Point { [at.x, at.y, at.z] }

pub inline fn position_at(point: Point) -> Position { Position(point[0], point[1], point[2]) }

pub inline fn by_axis(value: fn(Int) -> Int) -> Point { [value(0), value(1), value(2)] }

// Returns none if that would be outside the world.
pub inline fn moved(from: Position, shift: Point) -> Position? {
  [x, y, z] = by_axis(axis => point_of(from)[axis] + shift[axis])
  Position(try Coordinate.of(x), try Coordinate.of(y), try Coordinate.of(z))
}

// The form in which a point is stored.
pub type ShortPoint = [i32; 3]

pub inline fn narrow(at: Point) -> ShortPoint { [i32(at[0]), i32(at[1]), i32(at[2])] }

pub inline fn widen(at: ShortPoint) -> Point { by_axis(axis => at[axis]) }

// Both corners are included.
pub data Bounds { low: Point, high: Point }

pub const whole_world = Bounds { low: [min_coordinate; 3], high: [max_coordinate; 3] }

pub inline fn Bounds.of_cell(at: Point) -> Bounds { Bounds { low: at, high: at } }

// The least box that holds some cells of a brick.
pub fn Bounds.of_mask(corner: Position, cells: Mask) -> Bounds {
  require cells != 0
  claim every cell in 0..64 {
    if has(cells, cell) {
      result.low[0] <= corner.x + cell / 16 <= result.high[0]
        and result.low[1] <= corner.y + cell / 4 % 4 <= result.high[1]
        and result.low[2] <= corner.z + cell % 4 <= result.high[2]
    }
  }

  halves = u32.wrap(cells | (cells >> 32))
  sheet = u16.wrap(halves | (halves >> 16))
  row = (sheet | (sheet >> 4) | (sheet >> 8) | (sheet >> 12)) & 0xf
  Bounds {
    low: [
      corner.x + cells.trailing_zeros() / 16,
      corner.y + sheet.trailing_zeros() / 4,
      corner.z + row.trailing_zeros(),
    ],
    high: [
      corner.x + (cells.bit_width() - 1) / 16,
      corner.y + (sheet.bit_width() - 1) / 4,
      corner.z + row.bit_width() - 1,
    ],
  }
}

pub inline fn Bounds.grown(self, margin: Int) -> Bounds {
  Bounds { low: by_axis(axis => @low[axis] - margin), high: by_axis(axis => @high[axis] + margin) }
}

pub inline fn Bounds.joined(self, other: Bounds) -> Bounds {
  Bounds {
    low: by_axis(axis => min(@low[axis], other.low[axis])),
    high: by_axis(axis => max(@high[axis], other.high[axis])),
  }
}

pub inline fn Bounds.overlaps(self, other: Bounds) -> Bool {
  on_every_axis(axis => (@low[axis] <= other.high[axis]) & (other.low[axis] <= @high[axis]))
}

pub inline fn Bounds.holds(self, other: Bounds) -> Bool {
  on_every_axis(axis => (@low[axis] <= other.low[axis]) & (other.high[axis] <= @high[axis]))
}

pub inline fn Bounds.width(self, axis: Int) -> Int { @high[axis] - @low[axis] + 1 }

pub inline fn Bounds.longest_side(self) -> Int { max(@width(0), max(@width(1), @width(2))) }

// How many cells lie between this and the nearest edge of the world.
pub inline fn Bounds.room_to_edge(self) -> Int {
  [x, y, z] = by_axis(axis => min(@low[axis] - min_coordinate, max_coordinate - @high[axis]))
  min(x, min(y, z))
}

// It has at least one cell.
pub spec fn Bounds.is_box(self) -> Bool {
  every axis in 0..3 { @low[axis] <= @high[axis] }
}

// Cuts off the smallest slice that leaves this clear of an obstacle, and keeps all of `core`.
pub fn Bounds.clear_of(self, obstacle: Bounds, core: Bounds) -> Bounds {
  require not core.overlaps(obstacle)
  claim if @holds(core) and core.is_box() {
    @holds(result) and result.holds(core) and not result.overlaps(obstacle)
  }

  if not @overlaps(obstacle) { return self }
  var best = self, best_volume = 0
  for axis in 0..3 {
    invariant if @holds(core) and core.is_box() {
      @holds(best) and best.holds(core) and (best_volume == 0 or not best.overlaps(obstacle))
    }

    invariant best_volume >= 0
    invariant if @holds(core) and core.is_box() and best_volume == 0 {
      every done in 0..axis {
        obstacle.low[done] <= core.high[done] and core.low[done] <= obstacle.high[done]
      }
    }

    var cut = self
    if obstacle.low[axis] > core.high[axis] {
      cut.high[axis] = obstacle.low[axis] - 1
    } else if obstacle.high[axis] < core.low[axis] {
      cut.low[axis] = obstacle.high[axis] + 1
    } else {
      continue
    }

    volume = cut.width(0) * cut.width(1) * cut.width(2)
    if volume > best_volume { (best, best_volume) = (cut, volume) }
  }

  best
}

// Visits each cube of a lattice that this touches. The cubes are 2^shift cells wide, and each is
// named by its corner over that width.
pub inline fn Bounds.each_cube(self, shift: Int, visit: fn(Point)) {
  for x in @low[0] >> shift..=@high[0] >> shift {
    for y in @low[1] >> shift..=@high[1] >> shift {
      for z in @low[2] >> shift..=@high[2] >> shift { visit([x, y, z]) }
    }
  }
}

const brick_shift = brick_width.trailing_zeros()

// Visits the corner of each brick that this touches.
pub inline fn Bounds.each_brick(self, visit: fn(Point)) {
  @each_cube(brick_shift, cube => visit(by_axis(axis => cube[axis] * brick_width)))
}

inline fn on_every_axis(test: fn(Int) -> Bool) -> Bool { test(0) & test(1) & test(2) }
