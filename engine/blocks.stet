// The kinds of block.
import ./space { Direction, Position }

pub type Block =
  // It's glued to each block that it touches, apart from a slippery one or a pusher's front.
  | sticky
  // Nothing is glued to it, so it only moves when it's in the way.
  | slippery
  // It never moves, and nor does whatever is glued to it.
  | anchor
  | pusher(Pusher)

pub type Period = Int where it >= 1
pub type Count = Int where it >= 0

pub data Pusher {
  facing: Direction,
  // It fires once in this many ticks.
  period: Period = 1,
  // How many ticks it sits out before it next fires. This counts down as the world runs.
  delay: Count = 0,
  // The most blocks that it can move. In a conflict, the stronger pusher wins.
  strength: Count = 12,
}

pub data Placed { at: Position, block: Block }

// The part of a pusher that changes by itself.
pub data Timer { delay: Count, period: Period }

// A timer counts down to 0, fires, and then sits out the rest of its period.
pub spec fn Timer.a_tick_later(self) -> Timer {
  Timer { ..self, delay: if @delay == 0 { @period - 1 } else { @delay - 1 } }
}

// Counts one tick, and says whether the pusher fires in it.
pub inline fn Timer.advance(edit self) -> Bool {
  claim result == (old @delay == 0) and self == (old self).a_tick_later()

  is_due = @delay == 0
  @delay = @delay + @period * Int(is_due) - 1
  is_due
}
