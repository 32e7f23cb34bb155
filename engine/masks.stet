// The world is cut into bricks of 4 by 4 by 4 cells, so that any set of a brick's cells is one u64.
import ./space { Direction, Position }

pub const brick_width = 4

// The cell at (x, y, z) from a brick's corner is number 16x + 4y + z, which makes a mask's lowest
// bit its least position.
pub type Cell = Int where 0 <= it < 64
pub type Mask = u64

// For each direction, the cells on that side of a brick.
const faces: [Mask; 6] = [
  0xffff_0000_0000_0000,
  0x0000_0000_0000_ffff,
  0xf000_f000_f000_f000,
  0x000f_000f_000f_000f,
  0x8888_8888_8888_8888,
  0x1111_1111_1111_1111,
]

// For each direction, what a step adds to a cell's number, modulo 64. Rotating by these, instead of
// shifting left or right, needs no branch.
const steps_within: [u8; 6] = [16, 48, 4, 60, 1, 63]
const steps_across: [u8; 6] = [16, 48, 52, 12, 61, 3]

pub inline fn only(cell: Cell) -> Mask { u64(1) << cell }

pub inline fn has(mask: Mask, cell: Cell) -> Bool { (mask >> cell) & 1 == 1 }

// Moves each cell one step, and returns those that are still in the same brick.
pub inline fn step_within(mask: Mask, direction: Direction) -> Mask {
  claim every cell in 0..64 {
    has(result, cell) == has_at(
      mask,
      cell / 16 - direction.dx,
      cell / 4 % 4 - direction.dy,
      cell % 4 - direction.dz,
    )
  }

  (mask & ~faces[Int(direction)]).rotate_left(steps_within[Int(direction)])
}

// Moves each cell one step, and returns those that enter the next brick, as a mask of that brick.
pub inline fn step_across(mask: Mask, direction: Direction) -> Mask {
  claim every cell in 0..64 {
    has(result, cell) == has_at(
      mask,
      cell / 16 + 3 * direction.dx,
      cell / 4 % 4 + 3 * direction.dy,
      cell % 4 + 3 * direction.dz,
    )
  }

  (mask & faces[Int(direction)]).rotate_left(steps_across[Int(direction)])
}

// Visits a mask's cells in order of position.
pub inline fn each_cell(mask: Mask, visit: fn(Cell)) { each_bit(mask, visit) }

// A member of any set that's kept in a u64, such as a pusher's rank, a lane or a direction.
pub type Bit = Int where 0 <= it < 64

// Visits the bits that are set, from the lowest up.
pub inline fn each_bit(bits: u64, visit: fn(Bit)) {
  var remaining = bits
  while remaining != 0 {
    decreases remaining

    visit(remaining.trailing_zeros())
    remaining &= remaining - 1  // This clears the lowest bit that's set.
  }
}

// Removes the least cell of a mask, and returns it.
pub inline fn take_first(edit mask: Mask) -> Cell {
  require mask != 0
  claim has(old mask, result) and every cell in 0..result { not has(old mask, cell) }
  claim every cell in 0..64 { has(mask, cell) == (has(old mask, cell) and cell != result) }

  first = mask.trailing_zeros()
  mask &= mask - 1
  first
}

// Returns the least position in the brick that has the given one.
pub inline fn corner_of(at: Position) -> Position { Position(at.x & ~3, at.y & ~3, at.z & ~3) }

pub inline fn cell_of(at: Position) -> Cell { 16 * (at.x & 3) + 4 * (at.y & 3) + (at.z & 3) }

pub inline fn position_of(corner: Position, cell: Cell) -> Position {
  Position(corner.x + (cell >> 4), corner.y + ((cell >> 2) & 3), corner.z + (cell & 3))
}

// Returns the lesser of a position, if there is one, and the least of a brick's given cells.
pub inline fn least(so_far: Position?, corner: Position, cells: Mask) -> Position? {
  claim (result is none) == (so_far is none and cells == 0)
  claim if result is some(at) and result != so_far {
    any cell in 0..64 { has(cells, cell) and is_at(corner, cell, at) }
  }

  if cells == 0 { return so_far }
  first = position_of(corner, cells.trailing_zeros())
  if so_far is some(earlier) and earlier < first { earlier } else { first }
}

// No two positions share a bit.
pub proof fn position_is_kept(at: Position) { claim position_of(corner_of(at), cell_of(at)) == at }

// A step loses no cell, and doubles none.
pub proof fn step_keeps_count(mask: Mask, direction: Direction) {
  claim step_within(mask, direction).count_ones() + step_across(mask, direction).count_ones()
    == mask.count_ones()
}

spec fn has_at(mask: Mask, x: Int, y: Int, z: Int) -> Bool {
  0 <= x < 4 and 0 <= y < 4 and 0 <= z < 4 and (mask >> (16 * x + 4 * y + z)) & 1 == 1
}

// The number that a cell's neighbor has in its own brick.
pub spec fn beside(cell: Cell, side: Direction) -> Cell {
  opaque

  16 * ((cell / 16 + side.dx + 4) % 4)
    + 4 * ((cell / 4 + side.dy + 4) % 4)
    + (cell + side.dz + 4) % 4
}

pub spec fn is_on_face(cell: Cell, side: Direction) -> Bool {
  opaque

  not (0 <= cell / 16 + side.dx < 4
    and 0 <= cell / 4 % 4 + side.dy < 4
    and 0 <= cell % 4 + side.dz < 4)
}

pub spec fn is_subset(part: Mask, whole: Mask) -> Bool {
  every cell in 0..64 {
    if has(part, cell) { has(whole, cell) }
  }
}

// The claims on stepping, as seen from the cell that takes the step.
pub proof fn steps_lead_beside(mask: Mask, side: Direction) {
  claim every cell in 0..64 {
    has(step_within(mask, side), beside(cell, side))
      == (has(mask, cell) and not is_on_face(cell, side))
  }

  claim every cell in 0..64 {
    has(step_across(mask, side), beside(cell, side)) == (has(mask, cell) and is_on_face(cell, side))
  }
}

pub proof fn steps_can_be_undone(cell: Cell, side: Direction) {
  claim beside(beside(cell, side.opposite()), side) == cell
  claim beside(beside(cell, side), side.opposite()) == cell
  claim is_on_face(beside(cell, side), side.opposite()) == is_on_face(cell, side)
}

pub spec fn is_at(corner: Position, cell: Cell, at: Position) -> Bool {
  at.x == corner.x + cell / 16 and at.y == corner.y + cell / 4 % 4 and at.z == corner.z + cell % 4
}

pub proof fn one_cell_steps(cell: Cell, side: Direction) {
  spec next = only(beside(cell, side))
  claim step_within(only(cell), side) == if is_on_face(cell, side) { 0 } else { next }

  claim step_across(only(cell), side) == if is_on_face(cell, side) { next } else { 0 }
}

pub proof fn no_cells_is_zero(mask: Mask) { claim mask == 0 or has(mask, mask.trailing_zeros()) }

pub proof fn meeting_one_cell(cell: Cell) {
  claim every mask: Mask { (mask & only(cell) != 0) == has(mask, cell) }
}

pub proof fn every_step_can_be_undone(side: Direction) {
  claim every cell in 0..64 {
    beside(beside(cell, side.opposite()), side) == cell
      and beside(beside(cell, side), side.opposite()) == cell
      and is_on_face(beside(cell, side), side.opposite()) == is_on_face(cell, side)
  }
}
