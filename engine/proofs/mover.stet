// Why the tiles cover just the blocks that moved.
part of mover

// A lattice of cubes that are 4 cells wide.
spec data Frame { low: Point, length: Int, height: Int, depth: Int }

spec fn Frame.holds(self, at: Point) -> Bool {
  0 <= at[0] - @low[0] < 4 * @length
    and 0 <= at[1] - @low[1] < 4 * @height
    and 0 <= at[2] - @low[2] < 4 * @depth
}

spec fn Frame.slot(self, x: Int, y: Int, z: Int) -> Int { (x * @height + y) * @depth + z }

spec fn Frame.slot_of(self, at: Point) -> Int {
  @slot((at[0] - @low[0]) / 4, (at[1] - @low[1]) / 4, (at[2] - @low[2]) / 4)
}

spec fn Frame.cell_of(self, at: Point) -> Int {
  16 * ((at[0] - @low[0]) % 4) + 4 * ((at[1] - @low[1]) % 4) + (at[2] - @low[2]) % 4
}

// The lattice has a bit for each of these parts, and no others.
spec fn Frame.is_drawn(self, all: [Part], lattice: [Mask]) -> Bool {
  every slot in 0..lattice.size {
    every cell in 0..64 {
      has(lattice[slot], cell) == any part in all {
        @slot_of(parts.point_in(part)) == slot and @cell_of(parts.point_in(part)) == cell
      }
    }
  }
}

// The first so many masks of the drawn lattice have been made into tiles.
spec fn Frame.is_cut(
  self,
  all: [Part],
  drawn: [Mask],
  lattice: [Mask],
  tiles: [Tile],
  count: Int,
) -> Bool {
  lattice.size == drawn.size
    and (every slot in 0..drawn.size {
      lattice[slot] == if slot < count { 0 } else { drawn[slot] }
    })
    and every at: Point {
      tiles.count(tile => tile.covers(at)) == Int(is_filled(all, at) and @slot_of(at) < count)
    }
}

proof fn counted_from_corner(part: Part, low: Point) {
  require every axis in 0..3 { 0 <= low[axis] <= along(part, axis) }

  claim 0 <= parts.offset(low) <= part
  claim every axis in 0..3 {
    along(u32(part - parts.offset(low)), axis) == along(part, axis) - low[axis]
  }
}

proof fn drawing_a_part(frame: Frame, all: [Part], part: Part, before: [Mask], after: [Mask]) {
  spec (slot, cell) = (frame.slot_of(parts.point_in(part)), frame.cell_of(parts.point_in(part)))

  require frame.is_drawn(all, before), 0 <= slot < before.size, 0 <= cell < 64
  require after == before.with_item_at(slot, before[slot] | only(cell))

  claim frame.is_drawn(all + [part], after)
}

proof fn slot_is_inside(frame: Frame, at: Point) {
  claim if frame.holds(at) {
    0 <= frame.slot_of(at) < frame.length * frame.height * frame.depth
  }
}

proof fn cutting_a_tile(frame: Frame, all: [Part], drawn: [Mask], x: Int, y: Int, z: Int) {
  spec slot = frame.slot(x, y, z)

  require 0 <= x, 0 <= y < frame.height, 0 <= z < frame.depth, 0 <= slot < drawn.size
  require frame.is_drawn(all, drawn), every part in all { frame.holds(parts.point_in(part)) }

  claim every at: Point {
    mask_covers(drawn[slot], frame.low[0] + 4 * x, frame.low[1] + 4 * y, frame.low[2] + 4 * z, at)
      == (is_filled(all, at) and frame.slot_of(at) == slot)
  } by {
    prove every part in all {
      if frame.slot_of(parts.point_in(part)) == slot {
        (along(part, 0) - frame.low[0]) / 4 == x
          and (along(part, 1) - frame.low[1]) / 4 == y
          and (along(part, 2) - frame.low[2]) / 4 == z
      }
    }
  }
}

// The list has the picked parts among the first so many, lowered again and in order.
spec fn Mover.is_listed_in(self, moving: [Part], count: Int) -> Bool {
  (every later in 0..moving.size {
    every earlier in 0..later { moving[earlier] <= moving[later] }
  })
    and (every at: Point { is_filled(moving, at) == @has_picked(at, count) })
    and every part in moving {
      every index, later in @all {
        index < count or not @is_picked(index) or part + lift <= later
      }
    }
}

proof fn listing_a_part(mover: Mover, listed: [Part], done: Int, at: Int) {
  require mover.can_move_picked(),
    mover.is_listed_in(listed, done),
    0 <= done <= at < mover.all.size
  require mover.is_picked(at), every skipped in done..at { not mover.is_picked(skipped) }

  claim mover.all[at] >= lift and mover.is_listed_in(listed + [u32(mover.all[at] - lift)], at + 1)

  parts.offset_moves_a_part(mover.all[at], [-1, -1, -1])
}
