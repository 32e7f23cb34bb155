// Moves the loads of a small structure, to find its next shape and the movements to report.
import ./bounds { Bounds, by_axis }
import ./masks { Mask, each_cell, only }
import ./parts { Part, Spot, along, is_pusher, spot_of }
import ./space { Direction }

// A Movement, counted from a structure's corner.
pub data Tile { cells: Mask, corner: Spot, direction: Direction }

// Up to this many parts are sorted by insertion, since few of them are out of place.
const max_insertion_sort = 64

// The parts are raised by this while they move, so that no coordinate goes below 0.
const lift = parts.offset([1, 1, 1])

pub type Mover {
  // The parts in their old order, each in its new cell once it has moved.
  all: List<Part>,
  // A bit for each part that's about to move.
  picked: List<u64>,
  moving: List<Part>,
  lattice: List<Mask>,
}

pub fn Mover.new() -> Mover { Mover { all: [], picked: [], moving: [], lattice: [] } }

pub fn Mover.start(edit self, all: [Part]) {
  @all.clear()
  @all.extend(all)
  parts.shift(edit @all, [1, 1, 1])
  @picked.grow_to(all.size.ceil_div(64), 0)
}

pub inline fn Mover.pick(edit self, load: [u64]) {
  for index, word in load { @picked[index] |= word }
}

// Moves the parts that were picked by one cell, and appends tiles that cover where they were.
pub fn Mover.move_picked(edit self, direction: Direction, edit tiles: List<Tile>) {
  amount = parts.offset([direction.dx, direction.dy, direction.dz])
  @moving.clear()
  for index in 0..@all.size.ceil_div(64) {
    each_cell(replace(edit @picked[index], 0), bit => {
      edit part = @all[64 * index + bit]
      @moving.push(u32(part - lift))
      part = u32(part + amount)
    })
  }

  if not @moving.is_empty() { cover(@moving, direction, edit @lattice, edit tiles) }
}

// If the moves changed the order of the pushers, this lists their old numbers in the new one.
pub fn Mover.new_order(self) -> List<u8>? {
  var highest: Part = 0, is_changed = false
  for part in @all {
    is_changed = is_changed | (is_pusher(part) & (part < highest))
    highest = max(highest, part *% u32(is_pusher(part)))
  }

  if not is_changed { return none }
  @all.filter(is_pusher).sorted_indexes((a, b) => a < b).map(rank => u8(rank))
}

// Returns the new shape, and its bounds as counted from one cell below the old corner on each axis.
// It panics if two blocks are in one cell.
pub fn Mover.finish(edit self) -> (List<Part>, Bounds) {
  if @all.size <= max_insertion_sort { sort_by_insertion(edit @all) } else { @all.sort() }
  for index in 1..@all.size {
    if parts.same_cell(@all[index - 1], @all[index]) { panic("two blocks are in one cell") }
  }

  extent = parts.bounds_of(@all)
  parts.shift(edit @all, by_axis(axis => -extent.low[axis]))
  (@all.take(), extent)
}

// Takes back the list that `finish` returned, to use its memory again.
pub inline fn Mover.recycle(edit self, take all: List<Part>) { @all = all }

fn sort_by_insertion(edit all: [Part]) {
  for index in 1..all.size {
    part = all[index]
    var at = index
    while at > 0 and all[at - 1] > part {
      all[at] = all[at - 1]
      at -= 1
    }

    all[at] = part
  }
}

// The tiles start at the blocks' own corner, so that few are needed. The lattice is left empty.
fn cover(moving: [Part], direction: Direction, edit lattice: List<Mask>, edit tiles: List<Tile>) {
  extent = parts.bounds_of(moving)
  corner = u32(parts.offset(extent.low))
  [length, height, depth] = by_axis(axis => (extent.width(axis) + 3) >> 2)
  lattice.grow_to(length * height * depth, 0)
  for part in moving {
    [x, y, z] = by_axis(axis => along(part - corner, axis) >> 2)
    lattice[(x * height + y) * depth + z] |= only(parts.cell_in(part - corner))
  }

  var index = 0
  for x in 0..length {
    for y in 0..height {
      for z in 0..depth {
        cells = replace(edit lattice[index], 0)
        index += 1
        if cells == 0 { continue }
        at = [extent.low[0] + 4 * x, extent.low[1] + 4 * y, extent.low[2] + 4 * z]
        tiles.push(Tile { cells, corner: spot_of(at), direction })
      }
    }
  }
}
