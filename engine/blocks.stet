// The kinds of block.
import ./space { Direction, Position }

pub type Block =
  // It's glued to each block that it touches, apart from a slippery one or a pusher's front.
  | sticky
  // Nothing is glued to it, so it only moves when it's in the way.
  | slippery
  // It never moves, and nor does whatever is glued to it.
  | anchor
  | pusher(Pusher)

pub type Period = Int where it >= 1
pub type Count = Int where it >= 0

pub data Pusher {
  facing: Direction,
  // It fires once in this many ticks.
  period: Period = 1,
  // How many ticks it sits out before it next fires. This counts down as the world runs.
  delay: Count = 0,
  // The most blocks that it can move. In a conflict, the stronger pusher wins.
  strength: Count = 12,
  // How many more times it can fire, or none if there's no limit. This counts down as it fires. At
  // 0 it's spent, and doesn't fire, though its timer runs on.
  shots: Count? = none,
}

pub data Placed { at: Position, block: Block }

// The part of a pusher that changes by itself.
pub data Timer { delay: Count, period: Period, shots: Count? = none }

// Its pusher is due in the next tick, and isn't spent.
pub spec fn Timer.fires(self) -> Bool { @delay == 0 and @shots != 0 }

// A timer counts down to 0, uses a shot if it has one, and then sits out the rest of its period.
pub spec fn Timer.a_tick_later(self) -> Timer {
  if @delay > 0 { return Timer { ..self, delay: @delay - 1 } }
  Timer { ..self, delay: @period - 1, shots: if @shots is some(n) { max(n - 1, 0) } else { none } }
}

pub spec fn Timer.after(self, tick_count: Count) -> Timer {
  if tick_count == 0 { self } else { @after(tick_count - 1).a_tick_later() }
}

pub spec fn Timer.times_fired(self, tick_count: Count) -> Int {
  if tick_count == 0 { return 0 }
  @times_fired(tick_count - 1) + Int(@after(tick_count - 1).fires())
}

// With N shots, a timer fires on just the first N ticks on which it would with no limit, and keeps
// the same time. It never fires more than N times, and always has the rest left.
pub proof fn shots_are_the_first_firings(unlimited: Timer, shots: Count, tick_count: Count) {
  require unlimited.shots is none

  spec limited = Timer { ..unlimited, shots }
  claim limited.after(tick_count).fires()
    == (unlimited.after(tick_count).delay == 0 and unlimited.times_fired(tick_count) < shots)
  claim limited.times_fired(tick_count) == min(unlimited.times_fired(tick_count), shots)
  claim limited.after(tick_count).shots == shots - limited.times_fired(tick_count)
  claim Timer { ..limited.after(tick_count), shots: none } == unlimited.after(tick_count)

  if tick_count > 0 {
    shots_are_the_first_firings(unlimited, shots, tick_count - 1)
  }
}

pub spec fn Pusher.a_tick_later(self) -> Pusher {
  later = Timer { delay: @delay, period: @period, shots: @shots }.a_tick_later()
  Pusher { ..self, delay: later.delay, shots: later.shots }
}

// A tick changes nothing about a block but a pusher's timer and shots.
pub spec fn a_tick_later(block: Block?) -> Block? {
  if block is some(:pusher(pusher)) { :pusher(pusher.a_tick_later()) } else { block }
}

// A sticky block is glued to each block that it touches, apart from a slippery one or a pusher's
// front, and glue holds both ways. The neighbor is on the given side of the block.
pub spec fn are_glued(block: Block, side: Direction, neighbor: Block) -> Bool {
  (block is :sticky or neighbor is :sticky)
    and block is not :slippery
    and neighbor is not :slippery
    and not (block is :pusher(ours) and ours.facing == side)
    and not (neighbor is :pusher(theirs) and theirs.facing == side.opposite())
}

// Uses a shot of a pusher that's due. Returns false if it's spent.
pub inline fn use_shot(edit shots: Count?) -> Bool {
  left = shots else return true
  if left == 0 { return false }
  shots = left - 1
  true
}
