// Moves the loads of a small structure, to find its next shape and the movements to report.
part proofs/mover

import ./bounds { Bounds, Point, by_axis }
import ./masks { Mask, each_cell, has, only }
import ./parts { Part, Spot, along, is_pusher, spot_of }
import ./space { Direction }

// A Movement, counted from a structure's corner.
pub data Tile { cells: Mask, corner: Spot, direction: Direction }

// Up to this many parts are sorted by insertion, since few of them are out of place.
const max_insertion_sort = 64

// The parts are raised by this while they move, so that no coordinate goes below 0.
const lift = parts.offset([1, 1, 1])

pub type Mover {
  // The parts in their old order, each in its new cell once it has moved.
  all: List<Part>,
  // A bit for each part that's about to move.
  picked: List<u64>,
  moving: List<Part>,
  lattice: List<Mask>,
}

pub fn Mover.new() -> Mover { Mover { all: [], picked: [], moving: [], lattice: [] } }

pub fn Mover.start(edit self, all: [Part]) {
  @all.clear()
  @all.extend(all)
  parts.shift(edit @all, [1, 1, 1])
  @picked.grow_to(all.size.ceil_div(64), 0)
}

pub inline fn Mover.pick(edit self, load: [u64]) {
  for index, word in load { @picked[index] |= word }
}

// Moves the parts that were picked by one cell, and appends tiles that cover where they were.
pub fn Mover.move_picked(edit self, direction: Direction, edit tiles: List<Tile>) {
  amount = parts.offset([direction.dx, direction.dy, direction.dz])
  @moving.clear()
  for index in 0..@all.size.ceil_div(64) {
    each_cell(replace(edit @picked[index], 0), bit => {
      edit part = @all[64 * index + bit]
      @moving.push(u32(part - lift))
      part = u32(part + amount)
    })
  }

  if not @moving.is_empty() { cover(@moving, direction, edit @lattice, edit tiles) }
}

// If the moves changed the order of the pushers, this lists their old numbers in the new one.
pub fn Mover.new_order(self) -> List<u8>? {
  var highest: Part = 0, is_changed = false
  for part in @all {
    is_changed = is_changed | (is_pusher(part) & (part < highest))
    highest = max(highest, part *% u32(is_pusher(part)))
  }

  if not is_changed { return none }
  @all.filter(is_pusher).sorted_indexes((a, b) => a < b).map(rank => u8(rank))
}

// Returns the new shape, and its bounds as counted from one cell below the old corner on each axis.
// It panics if two blocks are in one cell.
pub fn Mover.finish(edit self) -> (List<Part>, Bounds) {
  claim result.0.size == (old @all).size

  if @all.size <= max_insertion_sort { sort_by_insertion(edit @all) } else { @all.sort() }
  for index in 1..@all.size {
    if parts.same_cell(@all[index - 1], @all[index]) { panic("two blocks are in one cell") }
  }

  extent = parts.bounds_of(@all)
  parts.shift(edit @all, by_axis(axis => -extent.low[axis]))
  (@all.take(), extent)
}

// Takes back the list that `finish` returned, to use its memory again.
pub inline fn Mover.recycle(edit self, take all: List<Part>) { @all = all }

fn sort_by_insertion(edit all: [Part]) {
  claim all.is_sorted() and is_permutation(all, old all)

  for index in 1..all.size {
    invariant is_permutation(all, old all)
    invariant every later in 0..min(index, all.size) {
      every earlier in 0..later { all[earlier] <= all[later] }
    }

    part = all[index]
    var at = index
    while at > 0 and all[at - 1] > part {
      invariant is_permutation(all.with_item_at(at, part), old all)
      invariant every later in 0..index + 1 {
        every earlier in 0..later { earlier == at or later == at or all[earlier] <= all[later] }
      }

      invariant every later in at + 1..index + 1 { part <= all[later] }

      all[at] = all[at - 1]
      at -= 1
    }

    all[at] = part
  }
}

// The tiles start at the blocks' own corner, so that few are needed. The lattice is left empty.
fn cover(moving: [Part], direction: Direction, edit lattice: List<Mask>, edit tiles: List<Tile>) {
  spec is_ready = moving.is_sorted() and is_clear(old lattice)
  spec first = (old tiles).size
  claim (old tiles).is_prefix_of(tiles)
    and every tile in tiles[first..] { tile.direction == direction }
  claim if is_ready { is_clear(lattice) }

  // Each block is in just one of the new tiles, and no other cell is in any.
  claim if is_ready {
    every at: Point {
      tiles[first..].count(tile => tile.covers(at)) == Int(is_filled(moving, at))
    }
  }

  extent = parts.bounds_of(moving)
  corner = u32(parts.offset(extent.low))
  [length, height, depth] = by_axis(axis => (extent.width(axis) + 3) >> 2)
  spec frame = Frame { low: extent.low, length, height, depth }
  prove if is_ready {
    every part in moving { frame.holds(parts.point_in(part)) }
  }

  lattice.grow_to(length * height * depth, 0)
  for done, part in moving {
    invariant lattice.size >= length * height * depth
    invariant if is_ready { frame.is_drawn(moving[..done], lattice) }

    [x, y, z] = by_axis(axis => along(part - corner, axis) >> 2)
    spec before = lattice
    lattice[(x * height + y) * depth + z] |= only(parts.cell_in(part - corner))
    proof if is_ready {
      counted_from_corner(part, extent.low)
      drawing_a_part(frame, moving[..done], part, before, lattice)
      prove moving[..done + 1] == moving[..done] + [part]
    }
  }

  spec drawn = lattice
  var index = 0
  for x in 0..length {
    invariant index == x * height * depth
    invariant are_added(old tiles, tiles, direction)
    invariant if is_ready { frame.is_cut(moving, drawn, lattice, tiles[first..], index) }

    for y in 0..height {
      invariant index == (x * height + y) * depth
      invariant are_added(old tiles, tiles, direction)
      invariant if is_ready { frame.is_cut(moving, drawn, lattice, tiles[first..], index) }

      for z in 0..depth {
        invariant index == (x * height + y) * depth + z
        invariant are_added(old tiles, tiles, direction)
        invariant if is_ready { frame.is_cut(moving, drawn, lattice, tiles[first..], index) }

        proof if is_ready { cutting_a_tile(frame, moving, drawn, x, y, z) }
        cells = replace(edit lattice[index], 0)
        index += 1
        if cells == 0 { continue }
        at = [extent.low[0] + 4 * x, extent.low[1] + 4 * y, extent.low[2] + 4 * z]
        spec cut = tiles
        tiles.push(Tile { cells, corner: spot_of(at), direction })
        prove tiles[first..] == cut[first..] + [tiles[cut.size]]
        prove if is_ready {
          every spot: Point {
            tiles[cut.size].covers(spot)
              == (is_filled(moving, spot) and frame.slot_of(spot) == index - 1)
          }
        }
      }
    }
  }

  prove every at: Point {
    if is_ready and is_filled(moving, at) { frame.slot_of(at) < index }
  } by {
    slot_is_inside(frame, at)
  }
}

spec fn Tile.covers(self, at: Point) -> Bool {
  mask_covers(@cells, Int(@corner[0]), Int(@corner[1]), Int(@corner[2]), at)
}

spec fn mask_covers(cells: Mask, left: Int, bottom: Int, back: Int, at: Point) -> Bool {
  (x, y, z) = (at[0] - left, at[1] - bottom, at[2] - back)
  0 <= x < 4 and 0 <= y < 4 and 0 <= z < 4 and has(cells, 16 * x + 4 * y + z)
}

spec fn is_filled(all: [Part], at: Point) -> Bool {
  any part in all { parts.point_in(part) == at }
}

spec fn is_clear(lattice: [Mask]) -> Bool {
  every cells in lattice { cells == 0 }
}
