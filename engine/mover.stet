// Moves the loads of a small structure, to find its next shape and the movements to report.
part proofs/mover

import ./bounds { Bounds, Point, by_axis }
import ./masks { Mask, has, only }
import ./parts { Part, Spot, along, is_pusher, spot_of }
import ./space { Direction }

// A Movement, counted from a structure's corner.
pub data Tile { cells: Mask, corner: Spot, direction: Direction }

// Up to this many parts are sorted by insertion, since few of them are out of place.
const max_insertion_sort = 64

// The parts are raised by this while they move, so that no coordinate goes below 0.
const lift = parts.offset([1, 1, 1])

pub type Mover {
  // The parts in their old order, each in its new cell once it has moved.
  all: List<Part>,
  // A bit for each part that's about to move.
  picked: List<u64>,
  moving: List<Part>,
  lattice: List<Mask>,
}

pub fn Mover.new() -> Mover { Mover { all: [], picked: [], moving: [], lattice: [] } }

pub fn Mover.start(edit self, all: [Part]) {
  @all.clear()
  @all.extend(all)
  parts.shift(edit @all, [1, 1, 1])
  @picked.grow_to(all.size.ceil_div(64), 0)
}

pub inline fn Mover.pick(edit self, load: [u64]) {
  for index, word in load { @picked[index] |= word }
}

// Moves the parts that were picked by one cell, and appends tiles that cover where they were.
pub fn Mover.move_picked(edit self, direction: Direction, edit tiles: List<Tile>) {
  spec is_ready = (old self).can_move_picked()
  claim if is_ready {
    (old self).is_moved_into(@all, direction, @all.size) and is_clear(@lattice)
  }

  claim (old tiles).is_prefix_of(tiles)
    and every tile in tiles[(old tiles).size..] { tile.direction == direction }

  // Each block that moves is in just one of the new tiles, and no other cell is in any.
  claim if is_ready {
    every at: Point {
      tiles[(old tiles).size..].count(tile => tile.covers(at))
        == Int((old self).has_picked(at, @all.size))
    }
  }

  amount = parts.offset([direction.dx, direction.dy, direction.dz])
  @moving.clear()
  for index in 0..@all.size.ceil_div(64) {
    invariant if is_ready {
      (old self).is_moved_into(@all, direction, 64 * index)
        and (old self).is_listed_in(@moving, 64 * index)
    }

    var word = replace(edit @picked[index], 0)
    spec var done = 64 * index
    while word != 0 {
      invariant @all.size == (old @all).size and 64 * index <= done <= 64 * index + 64
      invariant every bit in 0..64 {
        has(word, bit) == (64 * index + bit >= done and (old self).is_picked(64 * index + bit))
      }

      invariant if is_ready {
        (old self).is_moved_into(@all, direction, done) and (old self).is_listed_in(@moving, done)
      }

      at = 64 * index + masks.take_first(edit word)

      spec listed = @moving
      edit part = @all[at]
      proof if is_ready {
        parts.offset_moves_a_part(part, [direction.dx, direction.dy, direction.dz])
      }

      @moving.push(u32(part - lift))
      part = u32(part + amount)
      proof if is_ready { listing_a_part(old self, listed, done, at) }
      spec done = at + 1
    }
  }

  if not @moving.is_empty() { cover(@moving, direction, edit @lattice, edit tiles) }
}

spec fn Mover.is_picked(self, index: Int) -> Bool {
  0 <= index < 64 * @picked.size and has(@picked[index / 64], index % 64)
}

// The picked parts are in order and have room to move, as they do until they've been moved.
spec fn Mover.can_move_picked(self) -> Bool {
  is_clear(@lattice) and every index, part in @all {
    if @is_picked(index) {
      (every axis in 0..3 { 1 <= along(part, axis) < 255 })
        and every earlier in 0..index { not @is_picked(earlier) or @all[earlier] <= part }
    }
  }
}

// The picked parts among the first so many have moved by one cell, and no others have.
spec fn Mover.is_moved_into(self, after: [Part], way: Direction, count: Int) -> Bool {
  after.size == @all.size and every index, part in @all {
    if index < count and @is_picked(index) {
      parts.is_moved(part, after[index], [way.dx, way.dy, way.dz])
    } else {
      after[index] == part
    }
  }
}

// One of the first so many parts is picked, and was in this cell before it was raised.
spec fn Mover.has_picked(self, at: Point, count: Int) -> Bool {
  any index, part in @all {
    index < count
      and @is_picked(index)
      and along(part, 0) - 1 == at[0]
      and along(part, 1) - 1 == at[1]
      and along(part, 2) - 1 == at[2]
  }
}

// If the moves changed the order of the pushers, this lists their old numbers in the new one.
pub fn Mover.new_order(self) -> List<u8>? {
  var highest: Part = 0, is_changed = false
  for part in @all {
    is_changed = is_changed | (is_pusher(part) & (part < highest))
    highest = max(highest, part *% u32(is_pusher(part)))
  }

  if not is_changed { return none }
  @all.filter(is_pusher).sorted_indexes((a, b) => a < b).map(rank => u8(rank))
}

// Returns the new shape, and its bounds as counted from one cell below the old corner on each axis.
// It panics if two blocks are in one cell.
pub fn Mover.finish(edit self) -> (List<Part>, Bounds) {
  claim result.0.size == (old @all).size
  claim every index, part in (old @all).sorted() {
    parts.is_moved(part, result.0[index], [-result.1.low[0], -result.1.low[1], -result.1.low[2]])
  }

  if @all.size <= max_insertion_sort { sort_by_insertion(edit @all) } else { @all.sort() }
  for index in 1..@all.size {
    if parts.same_cell(@all[index - 1], @all[index]) { panic("two blocks are in one cell") }
  }

  prove @all == (old @all).sorted()
  extent = parts.bounds_of(@all)
  parts.shift(edit @all, by_axis(axis => -extent.low[axis]))
  (@all.take(), extent)
}

// Takes back the list that `finish` returned, to use its memory again.
pub inline fn Mover.recycle(edit self, take all: List<Part>) { @all = all }

fn sort_by_insertion(edit all: [Part]) {
  claim all.is_sorted() and is_permutation(all, old all)

  for index in 1..all.size {
    invariant every later in 0..min(index, all.size) {
      every earlier in 0..later { all[earlier] <= all[later] }
    }

    part = all[index]
    var at = index
    while at > 0 and all[at - 1] > part {
      invariant is_permutation(all.with_item_at(at, part), old all)

      all[at] = all[at - 1]
      at -= 1
    }

    all[at] = part
  }
}

// The tiles start at the blocks' own corner, so that few are needed. The lattice is left empty.
fn cover(moving: [Part], direction: Direction, edit lattice: List<Mask>, edit tiles: List<Tile>) {
  spec is_ready = moving.is_sorted() and is_clear(old lattice)
  spec first = (old tiles).size
  claim (old tiles).is_prefix_of(tiles)
    and every tile in tiles[first..] { tile.direction == direction }
  claim if is_ready { is_clear(lattice) }

  // Each block is in just one of the new tiles, and no other cell is in any.
  claim if is_ready {
    every at: Point {
      tiles[first..].count(tile => tile.covers(at)) == Int(is_filled(moving, at))
    }
  }

  extent = parts.bounds_of(moving)
  corner = u32(parts.offset(extent.low))
  [length, height, depth] = by_axis(axis => (extent.width(axis) + 3) >> 2)
  spec frame = Frame { low: extent.low, length, height, depth }
  prove if is_ready {
    every part in moving { frame.holds(parts.point_in(part)) }
  }

  lattice.grow_to(length * height * depth, 0)
  for done, part in moving {
    invariant lattice.size >= length * height * depth
    invariant if is_ready { frame.is_drawn(moving[..done], lattice) }

    [x, y, z] = by_axis(axis => along(part - corner, axis) >> 2)
    spec before = lattice
    lattice[(x * height + y) * depth + z] |= only(parts.cell_in(part - corner))
    proof if is_ready {
      counted_from_corner(part, extent.low)
      drawing_a_part(frame, moving[..done], part, before, lattice)
    }
  }

  spec drawn = lattice
  var index = 0
  for x in 0..length {
    invariant index == x * height * depth

    for y in 0..height {
      for z in 0..depth {
        invariant index == (x * height + y) * depth + z
        invariant if is_ready { frame.is_cut(moving, drawn, lattice, tiles[first..], index) }

        proof if is_ready { cutting_a_tile(frame, moving, drawn, x, y, z) }
        cells = replace(edit lattice[index], 0)
        index += 1
        if cells == 0 { continue }
        at = [extent.low[0] + 4 * x, extent.low[1] + 4 * y, extent.low[2] + 4 * z]
        spec cut = tiles
        tiles.push(Tile { cells, corner: spot_of(at), direction })
        prove tiles[first..] == cut[first..] + [tiles[cut.size]]
      }
    }
  }

  prove every at: Point {
    if is_ready and is_filled(moving, at) { frame.slot_of(at) < index }
  } by {
    slot_is_inside(frame, at)
  }
}

spec fn Tile.covers(self, at: Point) -> Bool {
  mask_covers(@cells, Int(@corner[0]), Int(@corner[1]), Int(@corner[2]), at)
}

spec fn mask_covers(cells: Mask, left: Int, bottom: Int, back: Int, at: Point) -> Bool {
  (x, y, z) = (at[0] - left, at[1] - bottom, at[2] - back)
  0 <= x < 4 and 0 <= y < 4 and 0 <= z < 4 and has(cells, 16 * x + 4 * y + z)
}

spec fn is_filled(all: [Part], at: Point) -> Bool {
  any part in all { parts.point_in(part) == at }
}

spec fn is_clear(lattice: [Mask]) -> Bool {
  every cells in lattice { cells == 0 }
}
