// The rules that `run` claims of a grid's tick, in terms of positions and blocks: no block is made,
// lost, stacked or torn off, no anchor moves, and the report's movements and pushes are true.
//
// They're only some of the rules in NOTES.md. They say nothing of jams, of whether enough blocks
// moved or too many, or of islands, fates and machines. README.md says how those are checked.
part of ticks

pub spec fn keeps_the_rules(before: Grid, after: Grid, report: Report) -> Bool {
  tick = Tick { before, after, movements: report.movements }
  tick.loses_no_block()
    and tick.creates_no_block()
    and tick.stacks_no_blocks()
    and tick.moves_no_anchor()
    and tick.tears_nothing_off()
    and tick.lists_each_move_once()
    and every push in report.pushes { tick.is_true(push) }
}

// A grid before and after a tick, and the movements that were reported.
pub spec data Tick { before: Grid, after: Grid, movements: List<Movement> }

// As report.stet explains a Movement to a caller.
pub spec fn lists(movement: Movement, at: Position) -> Bool {
  (x, y, z) = (at.x - movement.corner.x, at.y - movement.corner.y, at.z - movement.corner.z)
  0 <= x < 4 and 0 <= y < 4 and 0 <= z < 4 and has(movement.cells, 16 * x + 4 * y + z)
}

pub spec fn Tick.moves(self, at: Position, way: Direction) -> Bool {
  any movement in @movements { movement.direction == way and lists(movement, at) }
}

pub spec fn Tick.is_listed(self, at: Position) -> Bool {
  any movement in @movements { lists(movement, at) }
}

// There was a block in the first cell, and the report says that it's now in the second.
pub spec fn Tick.takes(self, from: Position, to: Position) -> Bool {
  @before.block_at(from) is not none
    and if @is_listed(from) {
      any way: Direction { @moves(from, way) and from.step(way) == to }
    } else {
      to == from
    }
}

// Each block is where the report says, and is the same but for its timer and shots.
pub spec fn Tick.loses_no_block(self) -> Bool {
  (every from: Position {
    @before.block_at(from) is none or any to: Position { @takes(from, to) }
  })
    and every from: Position {
      every to: Position {
        if @takes(from, to) { @after.block_at(to) == a_tick_later(@before.block_at(from)) }
      }
    }
}

pub spec fn Tick.creates_no_block(self) -> Bool {
  every to: Position {
    @after.block_at(to) is none or any from: Position { @takes(from, to) }
  }
}

pub spec fn Tick.stacks_no_blocks(self) -> Bool {
  every to: Position {
    every from: Position {
      every other: Position {
        if @takes(from, to) and @takes(other, to) { from == other }
      }
    }
  }
}

pub spec fn Tick.moves_no_anchor(self) -> Bool {
  every at: Position {
    if @before.block_at(at) == :anchor { not @is_listed(at) and @after.block_at(at) == :anchor }
  }
}

// Whatever is glued to a block that moves, or is in its way, moves with it.
pub spec fn Tick.tears_nothing_off(self) -> Bool {
  every at: Position {
    every way: Direction {
      if @moves(at, way) {
        every side: Direction { @keeps_together(at, way, side) }
      }
    }
  }
}

pub spec fn Tick.keeps_together(self, at: Position, way: Direction, side: Direction) -> Bool {
  block = @before.block_at(at) else return false
  next = at.step(side) else return side != way
  neighbor = @before.block_at(next) else return true
  if side == way or are_glued(block, side, neighbor) { @moves(next, way) } else { true }
}

pub spec fn Tick.lists_each_move_once(self) -> Bool {
  every later in 0..@movements.size {
    every earlier in 0..later {
      every at: Position {
        not (lists(@movements[earlier], at) and lists(@movements[later], at))
      }
    }
  }
}

// That pusher was due and wasn't spent, the load is within its strength, and the block in front of
// it moved.
pub spec fn Tick.is_true(self, push: Push) -> Bool {
  @before.block_at(push.pusher) is some(:pusher(pusher))
    and pusher.delay == 0
    and pusher.shots != 0
    and pusher.facing == push.direction
    and push.load <= pusher.strength
    and push.pusher.step(push.direction) is some(front)
    and @moves(front, push.direction)
}
