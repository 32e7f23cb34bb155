// The kinds of block.
import ./space { Direction, Position }

pub type Block =
  // It's glued to each block that it touches, apart from a slippery one or a pusher's front.
  | sticky
  // Nothing is glued to it, so it only moves when it's in the way.
  | slippery
  // It never moves, and nor does whatever is glued to it.
  | anchor
  | pusher(Pusher)

pub type Period = Int where it >= 1
pub type Count = Int where it >= 0

pub data Pusher {
  facing: Direction,
  // It fires once in this many ticks.
  period: Period = 1,
  // How many ticks it sits out before it next fires. This counts down as the world runs.
  delay: Count = 0,
  // The most blocks that it can move. In a conflict, the stronger pusher wins.
  strength: Count = 12,
}

pub data Placed { at: Position, block: Block }

// The part of a pusher that changes by itself.
pub data Timer { delay: Count, period: Period }

// A timer counts down to 0, fires, and then sits out the rest of its period.
pub spec fn Timer.a_tick_later(self) -> Timer {
  Timer { ..self, delay: if @delay == 0 { @period - 1 } else { @delay - 1 } }
}

pub spec fn Pusher.a_tick_later(self) -> Pusher {
  Pusher { ..self, delay: Timer { delay: @delay, period: @period }.a_tick_later().delay }
}

// A tick changes nothing about a block but a pusher's timer.
pub spec fn a_tick_later(block: Block?) -> Block? {
  if block is some(:pusher(pusher)) { :pusher(pusher.a_tick_later()) } else { block }
}

// A sticky block is glued to each block that it touches, apart from a slippery one or a pusher's
// front, and glue holds both ways. The neighbor is on the given side of the block.
pub spec fn are_glued(block: Block, side: Direction, neighbor: Block) -> Bool {
  (block is :sticky or neighbor is :sticky)
    and block is not :slippery
    and neighbor is not :slippery
    and not (block is :pusher(ours) and ours.facing == side)
    and not (neighbor is :pusher(theirs) and theirs.facing == side.opposite())
}

// Counts one tick, and says whether the pusher fires in it.
pub inline fn Timer.advance(edit self) -> Bool {
  claim result == (old @delay == 0) and self == (old self).a_tick_later()

  is_due = @delay == 0
  @delay = @delay + @period * Int(is_due) - 1
  is_due
}
