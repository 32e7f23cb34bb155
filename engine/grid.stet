// Stores a sparse world, as bricks that are linked to their neighbors.
part grid_rules, proofs/grid

import ./blocks { Block, Placed, Pusher }
import ./bounds { Bounds, by_axis, position_at }
import ./masks {
  Cell, Mask, brick_width, cell_of, corner_of, each_cell, has, is_on_face, only, position_of,
}
import ./matter { Matter }
import ./space { Direction, Position }

pub type BrickId = u32

// The first brick stands for all the space that has no brick. It's always empty, so code can read
// through any link without testing it.
pub const void: BrickId = 0

// With this many bricks swept for each that's added, about one in this many is left empty.
const sweeps_per_new_brick = 4

pub data Brick {
  matter: Matter = Matter {},
  neighbors: [BrickId; 6] = [void; 6],
  // The blocks that the load being grown has reached. It's empty at any other time.
  reached: Mask = 0,
  corner: Position,
  // A spare brick is empty, and nothing links to it.
  is_spare: Bool = false,
}

pub inline fn Brick.neighbor(self, side: Direction) -> BrickId { @neighbors[Int(side)] }

// A pusher and where it is. These are kept in one list, so that a tick can run all the timers
// without touching the bricks.
pub data Mounted { pusher: Pusher, brick: BrickId, cell: Cell }

pub data Grid {
  bricks: List<Brick> = [Brick { corner: Position(0, 0, 0) }],
  by_corner: Map<Position, BrickId> = Map(),
  pushers: List<Mounted> = [],
  // For each cell that has a pusher, its index in `pushers`. The other entries mean nothing.
  pusher_indexes: List<[u32; 64]> = [[0; 64]],
  block_count: Size = 0,
  spare_bricks: List<BrickId> = [],
  // Where `sweep` has got to, and how many bricks it has yet to look at.
  sweep_position: Size = 0,
  sweep_debt: Size = 0,
}

pub data Occupied { at: Position }

Occupied is Shown {
  fn text(self) -> Text { "there's already a block at ({@at.x}, {@at.y}, {@at.z})" }
}

pub inline fn Grid.get(self, at: Position) -> Block? {
  claim @block_count == 0 or result == @block_at(at)

  if @block_count == 0 { none } else { @block_in(@find_brick(corner_of(at)), cell_of(at)) }
}

// The bricks of a crowd that has moved about are scattered through memory, so a tick starts to
// fetch each this many items before it's needed.
pub const fetch_ahead = 16

// Starts to fetch what the pushers that come a little after this one will read, if they're due.
pub inline fn Grid.prefetch_after(self, index: Size) {
  if @pushers.get(index + fetch_ahead) is some(far) and far.pusher.delay == 0 {
    @bricks.prefetch(far.brick)
  }

  if @pushers.get(index + fetch_ahead / 2) is some(near) and near.pusher.delay == 0 {
    for id in @bricks[near.brick].neighbors { @bricks.prefetch(id) }
  }
}

pub inline fn Grid.has_blocks_in_brick_of(self, at: Position) -> Bool {
  @block_count > 0 and @bricks[@find_brick(corner_of(at))].matter.solid != 0
}

// Whether the box around some brick's blocks overlaps the given one, which is inside the world.
pub fn Grid.has_block_in(self, bounds: Bounds) -> Bool {
  var is_found = false
  bounds.each_brick(corner => {
    if is_found { return }
    brick = @bricks[@find_brick(position_at(corner))]
    is_found =
      brick.matter.solid != 0 and Bounds.of_mask(brick.corner, brick.matter.solid).overlaps(bounds)
  })

  is_found
}

// Cuts a box down until no brick's blocks are in it or next to it. It keeps all of `core`, which
// has to be that far from them already.
pub fn Grid.clear_part_of(self, bounds: Bounds, core: Bounds) -> Bounds {
  var clear = bounds
  bounds.grown(1).each_brick(corner => {
    around = Bounds { low: corner, high: by_axis(axis => corner[axis] + brick_width - 1) }.grown(1)
    if not around.overlaps(clear) { return }
    brick = @bricks[@find_brick(position_at(corner))]
    if brick.matter.solid == 0 { return }
    clear = clear.clear_of(Bounds.of_mask(brick.corner, brick.matter.solid).grown(1), core)
  })

  clear
}

// Adds a block that's coming from another part of the same world.
pub fn Grid.put(edit self, placed: Placed) {
  claim if (old self).is_sound() { @is_sound() and (old self).block_at(placed.at) is none }
  claim if (old self).is_sound() {
    every other: Position {
      @block_at(other) == if other == placed.at { placed.block } else { (old self).block_at(other) }
    }
  }

  @place(placed.at, placed.block) catch _ { panic("two blocks are in one cell") }
}

pub fn Grid.place(edit self, at: Position, block: Block) fails Occupied {
  claim if (old self).is_sound() {
    @is_sound() and fails == ((old self).block_at(at) is not none)
  }

  claim if (old self).is_sound() {
    every other: Position {
      @block_at(other) == if succeeds and other == at { block } else { (old self).block_at(other) }
    }
  }

  brick = @find_or_add_brick(corner_of(at))
  spec before = self
  proof if (old self).is_sound() { extending_keeps_blocks(old self, before) }
  cell = cell_of(at)
  if has(@bricks[brick].matter.solid, cell) { fail Occupied { at } }

  @bricks[brick].matter.put(cell, block)
  @block_count += 1
  if block is :pusher(pusher) {
    @pusher_indexes[brick][cell] = u32(@pushers.size)
    @pushers.push(Mounted { pusher, brick, cell })
  }

  proof if (old self).is_sound() { placing_a_block(before, self, at, block) }

  @sweep()
}

pub fn Grid.remove(edit self, at: Position) -> Block? {
  claim if (old self).is_sound() { @is_sound() and result == (old self).block_at(at) }
  claim if (old self).is_sound() {
    every other: Position {
      @block_at(other) == if other == at { none } else { (old self).block_at(other) }
    }
  }

  brick = @find_brick(corner_of(at))
  cell = cell_of(at)
  block = try @block_in(brick, cell)

  @bricks[brick].matter.clear(only(cell))
  @block_count -= 1
  if block is :pusher(_) {
    index = @pusher_indexes[brick][cell]
    _ = @pushers.swap_remove(index)
    if @pushers.get(index) is some(moved) { @pusher_indexes[moved.brick][moved.cell] = index }
  }

  proof if (old self).is_sound() { removing_a_block(old self, self, at) }
  block
}

pub fn Grid.blocks(self) -> List<Placed> {
  var found = List<Placed>()
  @each_block(placed => found.push(placed))
  found.sort_by(placed => placed.at)
  found
}

pub fn Grid.each_block(self, visit: fn(Placed)) {
  for id, brick in @bricks {
    each_cell(brick.matter.solid, cell => visit(@placed_in(u32(id), cell)))
  }
}

pub fn Grid.placed_in(self, brick: BrickId, cell: Cell) -> Placed {
  block = @block_in(brick, cell) else panic("the caller found this cell in a solid mask")
  Placed { at: position_of(@bricks[brick].corner, cell), block }
}

fn Grid.block_in(self, brick: BrickId, cell: Cell) -> Block? {
  claim result == @block_of(brick, cell)

  matter = @bricks[brick].matter
  if not has(matter.solid, cell) { return none }
  if has(matter.sticky, cell) { return :sticky }
  if has(matter.anchors(), cell) { return :anchor }
  if has(matter.pushers(), cell) {
    return :pusher(@pushers[@pusher_indexes[brick][cell]].pusher)
  }

  :slippery
}

pub fn Grid.find_brick(self, corner: Position) -> BrickId { @by_corner.get(corner) else void }

pub fn Grid.find_or_add_brick(edit self, corner: Position) -> BrickId {
  claim if (old self).is_linked() and corner_of(corner) == corner {
    @is_linked() and @extends(old self) and @by_corner.get(corner) == result
  }

  @by_corner.get(corner) else { @add_brick(corner) }
}

// Returns a brick's neighbor, which is added if it's missing, or none at the edge of the world.
pub inline fn Grid.extend(edit self, brick: BrickId, side: Direction) -> BrickId? {
  claim if (old self).is_linked() and is_live(old @bricks, brick) {
    @is_linked()
      and @extends(old self)
      and if result is some(next) {
        next != void and @bricks[brick].neighbor(side) == next
      } else {
        @bricks[brick].corner.step(side, brick_width) is none
      }
  }

  neighbor = @bricks[brick].neighbor(side)
  if neighbor != void {
    neighbor
  } else {
    @add_brick(try @bricks[brick].corner.step(side, brick_width))
  }
}

fn Grid.add_brick(edit self, corner: Position) -> BrickId {
  spec is_ready =
    (old self).is_linked() and corner_of(corner) == corner and not (old @by_corner).has(corner)
  claim if is_ready {
    @is_linked() and @extends(old self) and @by_corner.get(corner) == result
  }

  id = @spare_bricks.pop() else {
    @bricks.push(Brick { corner })
    @pusher_indexes.push([0; 64])
    u32(@bricks.size - 1)
  }

  @bricks[id] = Brick { corner }
  @sweep_debt += sweeps_per_new_brick
  @by_corner[corner] = id
  for done, side in Direction.all {
    invariant if is_ready { is_partly_linked(old self, @bricks, id, corner, done) }

    proof adjacency(corner, side)
    neighbor = @find_brick(corner.step(side, brick_width) else continue)
    @bricks[id].neighbors[Int(side)] = neighbor
    if neighbor != void { @bricks[neighbor].neighbors[Int(side.opposite())] = id }
  }

  proof if is_ready { linking_a_brick(old self, @bricks, id, corner) }
  id
}

// Frees some empty bricks, so that a crawler doesn't leave a trail of them. Freeing each as soon as
// it emptied would have a machine that shuttles over a boundary rebuild one on every stroke.
pub fn Grid.sweep(edit self) {
  claim if (old self).is_sound() { @is_sound() and @has_same_blocks(old self) }

  for _ in 0..min(@sweep_debt, @bricks.size) {
    invariant if (old self).is_sound() {
      @is_linked() and (old self).extends(self) and @bricks.size == (old @bricks).size
    }

    @sweep_position = if @sweep_position + 1 < @bricks.size { @sweep_position + 1 } else { 0 }
    id = u32(@sweep_position)
    if id != void and @bricks[id].matter.solid == 0 and not @bricks[id].is_spare { @free_brick(id) }
  }

  @sweep_debt = 0
  proof if (old self).is_sound() { freeing_keeps_blocks(old self, self) }
}

fn Grid.free_brick(edit self, id: BrickId) {
  spec is_ready =
    (old self).is_linked() and is_live(old @bricks, id) and (old @bricks)[id].matter.solid == 0
  claim if is_ready {
    @is_linked() and (old self).extends(self) and @bricks.size == (old @bricks).size
  }

  for done, side in Direction.all {
    invariant if is_ready { is_partly_unlinked(old @bricks, @bricks, id, done) }

    neighbor = @bricks[id].neighbor(side)
    @bricks[neighbor].neighbors[Int(side.opposite())] = void
  }

  _ = @by_corner.swap_remove(@bricks[id].corner)
  @bricks[id].is_spare = true
  @spare_bricks.push(id)
  prove if is_ready {
    every other, brick in old @bricks {
      every side: Direction {
        if is_live(@bricks, other) {
          @bricks[other].neighbor(side)
            == if brick.neighbor(side) == id { void } else { brick.neighbor(side) }
        }
      }
    }
  }
}
