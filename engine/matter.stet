// The blocks of one brick, as eight masks.
import ./blocks { Block, are_glued }
import ./masks { Cell, Mask, beside, has, is_on_face, only, step_across, step_within }
import ./space { Direction }

// `grips` has, for each direction, the blocks whose face on that side can be glued. Sticky blocks
// and anchors have six such faces, a pusher has five and a slippery block has none. That's enough
// to tell the kinds apart, and keeps this to 64 bytes.
pub data Matter { solid: Mask = 0, sticky: Mask = 0, grips: [Mask; 6] = [0; 6] }

// What the masks say of a cell that has this block.
pub spec fn Matter.shows(self, cell: Cell, block: Block) -> Bool {
  has(@solid, cell)
    and has(@sticky, cell) == (block is :sticky)
    and every side: Direction { has(@grips[Int(side)], cell) == can_be_glued(block, side) }
}

// All eight masks say the same of this cell as another brick's do of one of theirs.
pub spec fn Matter.matches(self, cell: Cell, other: Matter, other_cell: Cell) -> Bool {
  has(@solid, cell) == has(other.solid, other_cell)
    and has(@sticky, cell) == has(other.sticky, other_cell)
    and every side in 0..6 {
      has(@grips[side], cell) == has(other.grips[side], other_cell)
    }
}

pub spec fn Matter.is_blank(self, cell: Cell) -> Bool {
  not has(@solid, cell)
    and not has(@sticky, cell)
    and every side in 0..6 { not has(@grips[side], cell) }
}

// The same, and so do the masks that are worked out from those.
pub spec fn Matter.is_like(self, cell: Cell, other: Matter, other_cell: Cell) -> Bool {
  @matches(cell, other, other_cell)
    and has(@anchors(), cell) == has(other.anchors(), other_cell)
    and has(@pushers(), cell) == has(other.pushers(), other_cell)
}

pub proof fn matching_cells_are_alike(matter: Matter, cell: Cell, other: Matter, other_cell: Cell) {
  claim if matter.matches(cell, other, other_cell) { matter.is_like(cell, other, other_cell) }
}

pub proof fn matching_is_transitive(
  a: Matter,
  in_a: Cell,
  b: Matter,
  in_b: Cell,
  c: Matter,
  in_c: Cell,
) {
  claim if a.matches(in_a, b, in_b) and b.matches(in_b, c, in_c) { a.matches(in_a, c, in_c) }
}

// No mask says anything of a cell that has no block.
pub spec fn Matter.is_sound(self) -> Bool {
  every cell in 0..64 { has(@solid, cell) or @is_blank(cell) }
}

// The masks are enough to tell the kinds apart.
pub proof fn kinds_are_told_apart(matter: Matter, cell: Cell, block: Block) {
  require matter.shows(cell, block)

  claim has(matter.anchors(), cell) == (block is :anchor)
  claim has(matter.pushers(), cell) == (block is :pusher(_))
}

pub inline fn Matter.gripping(self, side: Direction) -> Mask { @grips[Int(side)] }

pub inline fn Matter.anchors(self) -> Mask { @gripping_all_round() & ~@sticky }

pub inline fn Matter.pushers(self) -> Mask { (@grips[0] | @grips[1]) & ~@gripping_all_round() }

inline fn Matter.gripping_all_round(self) -> Mask {
  @grips[0] & @grips[1] & @grips[2] & @grips[3] & @grips[4] & @grips[5]
}

pub fn Matter.put(edit self, cell: Cell, block: Block) {
  require not has(@solid, cell)
  claim if (old self).is_blank(cell) { @shows(cell, block) }
  claim every other in 0..64 { other == cell or @matches(other, old self, other) }

  @solid |= only(cell)
  if block is :sticky { @sticky |= only(cell) }
  for side in Direction.all {
    if can_be_glued(block, side) { @grips[Int(side)] |= only(cell) }
  }
}

// A quicker way to fill an empty brick: `put_roughly` each block, `spread_grips`, and then
// `free_face` for the front of each pusher.
pub inline fn Matter.put_roughly(edit self, cell: Cell, is_sticky: Bool, can_grip: Bool) {
  @solid |= only(cell)
  @sticky |= u64(is_sticky) << cell
  @grips[0] |= u64(can_grip) << cell
}

pub inline fn Matter.spread_grips(edit self) {
  gripping = @grips[0]
  for side in 1..6 { @grips[side] = gripping }
}

pub inline fn Matter.free_face(edit self, cell: Cell, side: Direction) {
  @grips[Int(side)] &= ~only(cell)
}

pub inline fn Matter.clear(edit self, cells: Mask) {
  claim every cell in 0..64 {
    if has(cells, cell) { @is_blank(cell) } else { @matches(cell, old self, cell) }
  }

  @solid &= ~cells
  @sticky &= ~cells
  for side in 0..6 { @grips[side] &= ~cells }
}

// Applies one operation to all eight masks.
inline fn Matter.map(self, change: fn(Mask) -> Mask) -> Matter {
  var grips = @grips
  for side in 0..6 { grips[side] = change(grips[side]) }
  Matter { solid: change(@solid), sticky: change(@sticky), grips }
}

pub inline fn Matter.add(edit self, incoming: Matter) {
  require @solid & incoming.solid == 0
  claim every cell in 0..64 {
    if incoming.is_blank(cell) { @matches(cell, old self, cell) }
  }

  claim every cell in 0..64 {
    if (old self).is_blank(cell) { @matches(cell, incoming, cell) }
  }

  @solid |= incoming.solid
  @sticky |= incoming.sticky
  for side in 0..6 { @grips[side] |= incoming.grips[side] }
}

// Returns the blocks in some of the cells.
pub inline fn Matter.masked(self, cells: Mask) -> Matter {
  claim every cell in 0..64 {
    if has(cells, cell) { result.matches(cell, self, cell) } else { result.is_blank(cell) }
  }

  @map(mask => mask & cells)
}

// Moves each block one step, and returns those that are still in this brick.
pub inline fn Matter.stepped_within(self, side: Direction) -> Matter {
  claim every cell in 0..64 {
    if is_on_face(cell, side) {
      result.is_blank(beside(cell, side))
    } else {
      result.matches(beside(cell, side), self, cell)
    }
  }

  prove every mask: Mask {
    every cell in 0..64 {
      has(step_within(mask, side), beside(cell, side))
        == (has(mask, cell) and not is_on_face(cell, side))
    }
  }

  @map(mask => step_within(mask, side))
}

// The same, but it returns those that enter the next brick.
pub inline fn Matter.stepped_across(self, side: Direction) -> Matter {
  claim every cell in 0..64 {
    if is_on_face(cell, side) {
      result.matches(beside(cell, side), self, cell)
    } else {
      result.is_blank(beside(cell, side))
    }
  }

  prove every mask: Mask {
    every cell in 0..64 {
      has(step_across(mask, side), beside(cell, side))
        == (has(mask, cell) and is_on_face(cell, side))
    }
  } by {
    masks.steps_lead_beside(mask, side)
  }

  @map(mask => step_across(mask, side))
}

fn can_be_glued(block: Block, side: Direction) -> Bool {
  match block {
    :sticky | :anchor => true
    :slippery => false
    :pusher(pusher) => side != pusher.facing
  }
}

// Returns the blocks whose neighbor on the given side, in this brick, has to go with them when
// they're pushed. `is_ahead` says whether that's the side that they're pushed toward.
pub inline fn Matter.dragging(self, side: Direction, is_ahead: Bool) -> Mask {
  claim every cell in 0..64 {
    has(result, cell) == (not is_on_face(cell, side) and drags(self, cell, side, is_ahead, self))
  }

  back = side.opposite()
  in_the_way = step_within(@solid, back) & all_if(is_ahead)
  in_the_way
    | (@sticky & step_within(@gripping(back), back))
    | (@gripping(side) & step_within(@sticky, back))
}

// Returns the blocks of the next brick on the given side that have to go with some of this one's.
pub inline fn Matter.dragged_across(
  self,
  cells: Mask,
  side: Direction,
  is_ahead: Bool,
  next: Matter,
) -> Mask {
  claim every cell in 0..64 {
    has(result, beside(cell, side))
      == (is_on_face(cell, side) and has(cells, cell) and drags(self, cell, side, is_ahead, next))
  }

  in_the_way = step_across(cells, side) & next.solid & all_if(is_ahead)
  in_the_way
    | (step_across(cells & @sticky, side) & next.gripping(side.opposite()))
    | (step_across(cells & @gripping(side), side) & next.sticky)
}

inline fn all_if(condition: Bool) -> Mask { u64(0) -% u64(condition) }

// The rule of dragging, a cell at a time. `next` is the brick that the cell's neighbor is in.
pub spec fn drags(here: Matter, cell: Cell, side: Direction, is_ahead: Bool, next: Matter) -> Bool {
  neighbor = beside(cell, side)
  (is_ahead and has(next.solid, neighbor))
    or (has(here.sticky, cell) and has(next.grips[Int(side.opposite())], neighbor))
    or (has(next.sticky, neighbor) and has(here.grips[Int(side)], cell))
}

pub proof fn dragging_follows_the_rules(
  here: Matter,
  cell: Cell,
  block: Block,
  side: Direction,
  is_ahead: Bool,
  next: Matter,
  neighbor: Block,
) {
  require here.shows(cell, block), next.shows(beside(cell, side), neighbor)

  claim drags(here, cell, side, is_ahead, next) == (is_ahead or are_glued(block, side, neighbor))
}
