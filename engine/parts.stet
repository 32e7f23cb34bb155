// Packs a block of a small structure into 32 bits. A structure is a sorted list of them.
import ./blocks { Block, Pusher }
import ./bounds { Bounds, Point }
import ./space { Direction }

// From the top byte down, this has a block's x, y and z from a corner, and then its kind. So parts
// sort as their positions do, and adding an `offset` to one moves it.
pub type Part = u32

// A pusher's kind is `first_pusher_kind` plus its direction.
const first_pusher_kind = 3

const blocks_by_kind: [Block; 9] = [
  :sticky,
  :slippery,
  :anchor,
  :pusher(Pusher { facing: :east }),
  :pusher(Pusher { facing: :west }),
  :pusher(Pusher { facing: :up }),
  :pusher(Pusher { facing: :down }),
  :pusher(Pusher { facing: :south }),
  :pusher(Pusher { facing: :north }),
]

pub inline fn part_of(at: Point, block: Block) -> Part {
  kind = match block {
    :sticky => 0
    :slippery => 1
    :anchor => 2
    :pusher(pusher) => first_pusher_kind + Int(pusher.facing)
  }

  u32(offset(at) + kind)
}

pub inline fn offset(by: Point) -> Int { by[0] * (1 << 24) + by[1] * (1 << 16) + by[2] * (1 << 8) }

pub inline fn along(part: Part, axis: Int) -> Int { (part >> (24 - 8 * axis)) & 0xff }

pub inline fn point_in(part: Part) -> Point { [along(part, 0), along(part, 1), along(part, 2)] }

pub inline fn kind_of(part: Part) -> Int { part & 0xff }

pub inline fn is_pusher(part: Part) -> Bool { kind_of(part) >= first_pusher_kind }

pub inline fn facing_of(part: Part) -> Direction {
  Direction.all[kind_of(part) - first_pusher_kind]
}

// If it's a pusher, it has the default timer and strength.
pub inline fn bare_block(part: Part) -> Block { blocks_by_kind[kind_of(part)] }

pub inline fn same_cell(a: Part, b: Part) -> Bool { (a ^ b) >> 8 == 0 }

pub fn shift(edit parts: [Part], by: Point) {
  amount = offset(by)
  if amount == 0 { return }
  for edit part in parts { part = u32(part + amount) }
}

// Returns the index of the part in a cell, if there is one, or else where it would go.
pub inline fn search(parts: [Part], at: Point) -> (Size, Bool) {
  least = u32(offset(at))
  index = parts.partition_point(part => part < least)
  (index, parts.get(index) is some(part) and same_cell(part, least))
}

pub fn bounds_of(parts: [Part]) -> Bounds {
  var low_y = 255, high_y = 0, low_z = 255, high_z = 0
  for part in parts {
    (low_y, high_y) = (min(low_y, along(part, 1)), max(high_y, along(part, 1)))
    (low_z, high_z) = (min(low_z, along(part, 2)), max(high_z, along(part, 2)))
  }

  Bounds {
    low: [along(parts[0], 0), low_y, low_z],
    high: [along(parts[parts.size - 1], 0), high_y, high_z],
  }
}

// Adds more parts, in their places. It panics if two would be in one cell.
pub fn merge(edit parts: List<Part>, more: [Part]) {
  var left = parts.size
  parts.grow_by(more.size, 0)
  for index, part in reverse more {
    while left > 0 and parts[left - 1] > part | 0xff {
      parts[left + index] = parts[left - 1]
      left -= 1
    }

    if left > 0 and same_cell(parts[left - 1], part) { panic("two blocks are in one cell") }
    parts[left + index] = part
  }
}

// An empty slab that runs right through a structure, and ends just below `above` on its axis.
pub data Gap { axis: Int, above: Int }

// Finds a gap that's at least so many cells thick. The structure has to start at 0 on each axis.
pub fn find_gap(parts: [Part], widths: Point, thickness: Int) -> Gap? {
  for axis in 0..3 {
    if widths[axis] < thickness + 2 { continue }
    var is_filled = [false; 256], empty_run = 0
    for part in parts { is_filled[along(part, axis)] = true }
    for layer in 0..widths[axis] {
      if is_filled[layer] & (empty_run >= thickness) { return Gap { axis, above: layer } }
      empty_run = (empty_run + 1) * Int(not is_filled[layer])
    }
  }

  none
}
