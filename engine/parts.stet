// Packs a block of a small structure into 32 bits. A structure is a sorted list of them.
import ./blocks { Block, Pusher }
import ./bounds { Bounds, Point }
import ./space { Direction }

// From the top byte down, this has a block's x, y and z from a corner, and then its kind. So parts
// sort as their positions do, and adding an `offset` to one moves it.
pub type Part = u32

// A cell, counted from a structure's corner.
pub type Spot = [u8; 3]

pub inline fn spot_of(at: Point) -> Spot { [u8(at[0]), u8(at[1]), u8(at[2])] }

// A pusher's kind is `first_pusher_kind` plus its direction.
const first_pusher_kind = 3

const blocks_by_kind: [Block; 9] = [
  :sticky,
  :slippery,
  :anchor,
  :pusher(Pusher { facing: :east }),
  :pusher(Pusher { facing: :west }),
  :pusher(Pusher { facing: :up }),
  :pusher(Pusher { facing: :down }),
  :pusher(Pusher { facing: :south }),
  :pusher(Pusher { facing: :north }),
]

pub spec fn fits_in_part(at: Point) -> Bool {
  every axis in 0..3 { 0 <= at[axis] < 256 }
}

// Packing a block loses only a pusher's timer and strength.
pub inline fn part_of(at: Point, block: Block) -> Part {
  claim if fits_in_part(at) {
    point_in(result) == at
      and is_sticky(result) == (block is :sticky)
      and is_slippery(result) == (block is :slippery)
      and match block {
        :pusher(pusher) => is_pusher(result) and facing_of(result) == pusher.facing
        else => not is_pusher(result) and bare_block(result) == block
      }
  }

  kind = match block {
    :sticky => 0
    :slippery => 1
    :anchor => 2
    :pusher(pusher) => first_pusher_kind + Int(pusher.facing)
  }

  u32(offset(at) + kind)
}

pub inline fn offset(by: Point) -> Int { by[0] * (1 << 24) + by[1] * (1 << 16) + by[2] * (1 << 8) }

pub inline fn along(part: Part, axis: Int) -> Int { (part >> (24 - 8 * axis)) & 0xff }

pub inline fn point_in(part: Part) -> Point { [along(part, 0), along(part, 1), along(part, 2)] }

// Its cell in a brick. This product gathers two bits of each coordinate.
pub inline fn cell_in(part: Part) -> u32 {
  claim result == 16 * (along(part, 0) % 4) + 4 * (along(part, 1) % 4) + along(part, 2) % 4

  ((part & 0x0303_0300) *% 0x0004_1040) >> 26
}

pub inline fn kind_of(part: Part) -> Int { part & 0xff }

pub inline fn is_sticky(part: Part) -> Bool { kind_of(part) == 0 }

pub inline fn is_slippery(part: Part) -> Bool { kind_of(part) == 1 }

pub inline fn is_pusher(part: Part) -> Bool { kind_of(part) >= first_pusher_kind }

pub inline fn facing_of(part: Part) -> Direction {
  Direction.all[kind_of(part) - first_pusher_kind]
}

// If it's a pusher, it has the default timer and strength.
pub inline fn bare_block(part: Part) -> Block { blocks_by_kind[kind_of(part)] }

pub inline fn same_cell(a: Part, b: Part) -> Bool {
  claim result == (point_in(a) == point_in(b))

  (a ^ b) >> 8 == 0
}

pub proof fn parts_sort_by_position(a: Part, b: Part) {
  claim if not same_cell(a, b) {
    (a < b) == ((along(a, 0), along(a, 1), along(a, 2)) < (along(b, 0), along(b, 1), along(b, 2)))
  }
}

// No coordinate would leave its byte.
pub spec fn can_move(part: Part, by: Point) -> Bool {
  every axis in 0..3 { 0 <= along(part, axis) + by[axis] < 256 }
}

pub spec fn is_moved(before: Part, after: Part, by: Point) -> Bool {
  kind_of(after) == kind_of(before)
    and every axis in 0..3 { along(after, axis) == along(before, axis) + by[axis] }
}

pub proof fn offset_moves_a_part(part: Part, by: Point) {
  require can_move(part, by)

  claim 0 <= part + offset(by) < 1 << 32 and is_moved(part, u32(part + offset(by)), by)
}

pub fn shift(edit parts: [Part], by: Point) {
  claim every index, part in old parts {
    if can_move(part, by) { is_moved(part, parts[index], by) }
  }

  amount = offset(by)
  if amount != 0 {
    for edit part in parts { part = u32(part + amount) }
  }
}

// The parts are in order, and no two are in one cell.
pub spec fn is_structure(parts: [Part]) -> Bool {
  every later in 0..parts.size {
    every earlier in 0..later { parts[earlier] >> 8 < parts[later] >> 8 }
  }
}

// Returns the index of the part in a cell, if there is one, or else where it would go.
pub inline fn search(parts: [Part], at: Point) -> (Size, Bool) {
  claim if is_structure(parts) and fits_in_part(at) {
    every index, part in parts { (point_in(part) == at) == (result.1 and index == result.0) }
  }

  least = u32(offset(at))
  index = parts.partition_point(part => part < least)
  (index, parts.get(index) is some(part) and same_cell(part, least))
}

pub simd fn bounds_of(parts: [Part]) -> Bounds {
  claim every part in parts {
    every axis in 1..3 { result.low[axis] <= along(part, axis) <= result.high[axis] }
  }

  claim if parts.is_sorted() {
    every part in parts { result.low[0] <= along(part, 0) <= result.high[0] }
  }

  var low_y = u32.max_value(), high_y: u32 = 0, low_z = u32.max_value(), high_z: u32 = 0
  for index, part in parts {
    invariant every earlier in parts[..index] {
      low_y <= earlier & 0xff_0000 <= high_y and low_z <= earlier & 0xff00 <= high_z
    }

    invariant high_y <= 0xff_0000 and high_z <= 0xff00

    (low_y, high_y) = (min(low_y, part & 0xff_0000), max(high_y, part & 0xff_0000))
    (low_z, high_z) = (min(low_z, part & 0xff00), max(high_z, part & 0xff00))
  }

  Bounds {
    low: [along(parts[0], 0), along(low_y, 1), along(low_z, 2)],
    high: [along(parts[parts.size - 1], 0), along(high_y, 1), along(high_z, 2)],
  }
}

// Adds more parts, in their places. It panics if two would be in one cell.
pub fn merge(edit parts: List<Part>, more: [Part]) {
  claim is_permutation(parts, old parts + more)
  claim if is_structure(old parts) and is_structure(more) { is_structure(parts) }

  var left = parts.size
  parts.grow_by(more.size, 0)
  for index, part in reverse more {
    while left > 0 and parts[left - 1] > part | 0xff {
      invariant is_merged(old parts, more, parts, left, index + 1)

      spec before = parts
      parts[left + index] = parts[left - 1]
      left -= 1
      prove parts[left + index + 1..] == [(old parts)[left]] + before[left + index + 2..]
    }

    if left > 0 and same_cell(parts[left - 1], part) { panic("two blocks are in one cell") }
    spec unplaced = parts
    parts[left + index] = part
    prove parts[left + index..] == [part] + unplaced[left + index + 1..]
    prove more[index..] == [part] + more[index + 1..]
  }
}

// The end of `all` has the parts of both lists, apart from the first so many of each.
spec fn is_merged(
  ours: [Part],
  theirs: [Part],
  all: [Part],
  our_count: Int,
  their_count: Int,
) -> Bool {
  start = our_count + their_count
  0 <= our_count <= ours.size
    and 0 <= their_count <= theirs.size
    and all.size == ours.size + theirs.size
    and all[..our_count] == ours[..our_count]
    and is_permutation(all[start..], ours[our_count..] + theirs[their_count..])
    and if is_structure(ours) and is_structure(theirs) {
      every later in start..all.size {
        (every earlier in start..later { all[earlier] >> 8 < all[later] >> 8 })
          and (every earlier in 0..our_count { ours[earlier] >> 8 < all[later] >> 8 })
          and every earlier in 0..their_count { theirs[earlier] >> 8 < all[later] >> 8 }
      }
    }
}

// An empty slab that runs right through a structure, and ends just below `above` on its axis.
pub data Gap { axis: Int, above: Int }

// Finds a gap that's at least so many cells thick. The structure has to start at 0 on each axis.
pub fn find_gap(parts: [Part], widths: Point, thickness: Int) -> Gap? {
  for axis in 0..3 {
    if widths[axis] < thickness + 2 { continue }
    if widths[axis] <= 64 and not may_have_gap(parts, axis, thickness) { continue }
    var is_filled = [false; 256], empty_run = 0
    for part in parts { is_filled[along(part, axis)] = true }
    for layer in 0..widths[axis] {
      if is_filled[layer] & (empty_run >= thickness) { return Gap { axis, above: layer } }
      empty_run = (empty_run + 1) * Int(not is_filled[layer])
    }
  }

  none
}

// A quick test, for an axis along which the structure is at most 64 cells wide.
simd fn may_have_gap(parts: [Part], axis: Int, thickness: Int) -> Bool {
  require 0 <= axis < 3

  var filled: u64 = 0
  for part in parts { filled |= u64(1) << (along(part, axis) & 63) }

  // Smearing each layer downward closes any gap that's thinner.
  for _ in 1..thickness { filled |= filled >> 1 }
  filled & (filled +% 1) != 0
}
