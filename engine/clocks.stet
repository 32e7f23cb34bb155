// Runs the timers of many islands side by side, with a byte for each timer.
import masks as lanes
import ./atlas
import ./blocks { Count, Period, Timer, use_shot }
import ./masks { only }
import ./shapes { max_linked_pushers }
import ./workbench { PusherSet }

// A row has one timer from each of this many islands.
pub const row_size = 64

pub type Lane = Int where 0 <= it < row_size

// The top bit of a byte is left free, so that a ShortClock can test eight of them in one
// subtraction.
const max_short_time = 127

// Whether these can be kept in rows, or in a ShortClock. Neither has room for a number of shots.
pub fn are_short(timers: [Timer]) -> Bool {
  timers.size <= max_linked_pushers and timers.all(timer => {
    timer.delay <= max_short_time and timer.period <= max_short_time and timer.shots is none
  })
}

pub data Row { delays: [u8; row_size] = [0; row_size], periods: [u8; row_size] = [1; row_size] }

pub inline fn Row.timer(self, lane: Lane) -> Timer {
  Timer { delay: @delays[lane], period: @periods[lane] }
}

pub inline fn Row.set(edit self, lane: Lane, timer: Timer) {
  claim @delays[lane] == timer.delay and @periods[lane] == timer.period
  claim every other in 0..row_size {
    other == lane
      or (@delays[other] == (old @delays)[other] and @periods[other] == (old @periods)[other])
  }

  @delays[lane] = u8(timer.delay)
  @periods[lane] = u8(timer.period)
}

// Counts one tick. Returns, for each lane, a bit for each row whose timer is due.
pub inline fn advance(edit rows: [Row]) -> [u8; row_size] {
  claim every rank in 0..rows.size { is_advanced((old rows)[rank], rows[rank], row_size) }
  claim every lane in 0..row_size { lists_due(old rows, rows.size, lane, result[lane]) }

  var due = [u8(0); row_size], bit: u8 = 1
  for rank, edit row in rows {
    invariant bit == if rank < 8 { 1 << rank } else { 0 }

    for lane in 0..row_size {
      invariant is_advanced((old rows)[rank], row, lane)
      invariant every other in 0..row_size {
        lists_due(old rows, rank + Int(other < lane), other, due[other])
      }

      delay = row.delays[lane]
      due[lane] |= if delay == 0 { bit } else { 0 }
      row.delays[lane] = (if delay == 0 { row.periods[lane] } else { delay }) -% 1
    }

    bit = bit <<% 1
  }

  due
}

// The first so many lanes of a row have counted one tick, and the rest haven't.
spec fn is_advanced(before: Row, after: Row, lane_count: Int) -> Bool {
  after.periods == before.periods and every lane in 0..row_size {
    if lane >= lane_count {
      after.delays[lane] == before.delays[lane]
    } else if before.periods[lane] >= 1 {
      after.delays[lane] == before.timer(lane).a_tick_later().delay
    } else {
      true
    }
  }
}

spec fn lists_due(rows: [Row], row_count: Int, lane: Lane, due: u8) -> Bool {
  every rank in 0..8 {
    has_bit(due, rank) == (rank < row_count and rank < rows.size and rows[rank].delays[lane] == 0)
  }
}

// Returns a bit for each lane in which two sets of pushers meet.
pub inline fn lanes_in_both(a: [u8; row_size], b: [u8; row_size]) -> u64 {
  claim every lane in 0..row_size { has_bit(result, lane) == (a[lane] & b[lane] != 0) }

  lanes.bitmask_x64(lane => a[lane] & b[lane] != 0)
}

// All the timers of one structure.
pub trait Timekeeper: Copy + Equal + Owned {
  // The pushers that fire in the next tick. Bits past the last pusher mean nothing.
  due(self) -> PusherSet

  // Counts one tick.
  advance(edit self)
  timer(self, rank: Size) -> Timer
  reorder(edit self, order: [u8])
}

// A timer without its shots.
data Countdown { delay: Count, period: Period }

// Any timers. The shots are kept apart, so that the countdowns can run as vectors.
pub type LongClock {
  countdowns: List<Countdown>,
  // It's empty if no pusher has a limit.
  shots: List<Count?>,
}

pub fn LongClock.of(timers: [Timer]) -> LongClock {
  claim result.countdowns.size == timers.size
  claim every rank, timer in timers { result.timer_in(rank) == timer }

  has_limit = timers.any(timer => timer.shots is not none)
  LongClock {
    countdowns: timers.map(timer => Countdown { delay: timer.delay, period: timer.period }),
    shots: if has_limit { timers.map(timer => timer.shots) } else { [] },
  }
}

spec fn LongClock.timer_in(self, rank: Int) -> Timer {
  require 0 <= rank < @countdowns.size

  Countdown { delay, period } = @countdowns[rank]
  Timer { delay, period, shots: if rank < @shots.size { @shots[rank] } else { none } }
}

spec fn LongClock.fires(self, rank: Int) -> Bool {
  0 <= rank < @countdowns.size and @timer_in(rank).fires()
}

pub LongClock is Timekeeper {
  fn due(self) -> PusherSet {
    claim every rank in 0..64 { has_bit(result, rank) == @fires(rank) }

    var due: PusherSet = 0
    for done, countdown in reverse @countdowns {
      invariant every bit in 0..64 {
        has_bit(due, bit) == (done + bit < @countdowns.size and @countdowns[done + bit].delay == 0)
      }

      due = (due <<% 1) | u64(countdown.delay == 0)
    }

    for rank, shots in @shots {
      if shots == 0 { due &= ~only(rank) }
    }

    due
  }

  fn advance(edit self) { _ = @fire() }

  fn timer(self, rank: Size) -> Timer {
    claim rank < @countdowns.size and result == @timer_in(rank)

    Countdown { delay, period } = @countdowns[rank]
    Timer { delay, period, shots: if @shots.is_empty() { none } else { @shots[rank] } }
  }

  fn reorder(edit self, order: [u8]) {
    atlas.reorder(edit @countdowns, order)
    if not @shots.is_empty() { atlas.reorder(edit @shots, order) }
  }
}

// Counts one tick, and returns the pushers that fire in it.
pub inline fn LongClock.fire(edit self) -> PusherSet {
  claim @countdowns.size == (old @countdowns).size
  claim every rank in 0..@countdowns.size {
    @timer_in(rank) == (old self).timer_in(rank).a_tick_later()
  }

  claim every rank in 0..64 { has_bit(result, rank) == (old self).fires(rank) }

  var due: PusherSet = 0
  for rank in 0..@countdowns.size {
    invariant every bit in 0..64 {
      has_bit(due, bit) == (bit < rank and (old @countdowns)[bit].delay == 0)
    }

    due |= u64(@countdowns[rank].advance()) << rank
  }

  spec all_due = due
  for rank, edit shots in @shots {
    invariant every bit in 0..64 {
      has_bit(due, bit) == (has_bit(all_due, bit) and (bit >= rank or (old @shots)[bit] != 0))
    }

    invariant every done in 0..min(rank, @countdowns.size) {
      @shots[done] == (old self).timer_in(done).a_tick_later().shots
    }

    if due & only(rank) != 0 and not use_shot(edit shots) { due &= ~only(rank) }
  }

  due
}

// Counts one tick, and says whether the pusher is due in it.
inline fn Countdown.advance(edit self) -> Bool {
  is_due = @delay == 0
  @delay = @delay + @period * Int(is_due) - 1
  is_due
}

const low_bits: u64 = 0x0101_0101_0101_0101
const high_bits: u64 = 0x8080_8080_8080_8080

// Short timers, with a byte of each word for each. The bytes that aren't used are always due.
pub data ShortClock { delays: u64 = 0, periods: u64 = low_bits }

spec fn byte_of(word: u64, rank: Int) -> Int {
  require 0 <= rank < 8

  Int((word >> (8 * rank)) & 0xff)
}

// Every byte has a short timer.
spec fn ShortClock.is_valid(self) -> Bool {
  every rank in 0..8 {
    byte_of(@delays, rank) <= max_short_time and 1 <= byte_of(@periods, rank) <= max_short_time
  }
}

spec fn ShortClock.timer_in(self, rank: Int) -> Timer {
  require 0 <= rank < 8, @is_valid()

  Timer { delay: byte_of(@delays, rank), period: byte_of(@periods, rank) }
}

spec fn is_short(timer: Timer) -> Bool {
  timer.delay <= max_short_time and timer.period <= max_short_time and timer.shots is none
}

pub inline fn ShortClock.of(count: Size, timer_at: fn(Size) -> Timer) -> ShortClock {
  var clock = ShortClock {}
  for rank in 0..count {
    invariant if count <= 8
        and (every each in 0..count { timer_at(each) returns timer and is_short(timer) }) {
      clock.is_valid()
        and (every each in 0..count { each >= rank or clock.timer_in(each) == timer_at(each) })
        and (every each in rank..8 { clock.timer_in(each) == Timer { delay: 0, period: 1 } })
    }

    clock.set(rank, timer_at(rank))
  }

  clock
}

// The timer that it had there has to be an unused one.
inline fn ShortClock.set(edit self, rank: Size, timer: Timer) {
  claim if rank < 8
      and is_short(timer)
      and byte_of(old @delays, rank) == 0
      and byte_of(old @periods, rank) == 1 {
    every each in 0..8 {
      byte_of(@delays, each)
          == (if each == rank { timer.delay } else { byte_of(old @delays, each) })
        and byte_of(@periods, each)
          == (if each == rank { timer.period } else { byte_of(old @periods, each) })
    }
  } by {
    cases rank
  }

  @delays |= u64(timer.delay) << (8 * rank)
  @periods += u64(timer.period - 1) << (8 * rank)
}

// Subtracting a byte from 128 leaves its top bit set only if it was 0.
inline fn zeros_in(bytes: u64) -> u64 { (high_bits -% bytes) & high_bits }

pub ShortClock is Timekeeper {
  // This product gathers the eight top bits in its top byte.
  fn due(self) -> PusherSet {
    claim if @is_valid() {
      every rank in 0..8 { has_bit(result, rank) == (byte_of(@delays, rank) == 0) }
    }

    (zeros_in(@delays) *% 0x0002_0408_1020_4081) >> 56
  }

  fn advance(edit self) {
    claim if (old self).is_valid() { @is_valid() }
    claim @periods == old @periods
    claim if (old self).is_valid() {
      every rank in 0..8 {
        byte_of(@delays, rank) == (old self).timer_in(rank).a_tick_later().delay
      }
    }

    zeros = zeros_in(@delays)
    spec before = self
    @delays = (@delays | (@periods & (zeros -% (zeros >> 7)))) -% low_bits
    prove if before.is_valid() {
      every rank in 0..8 {
        byte_of(@delays, rank) + 1
          == if byte_of(before.delays, rank) == 0 {
            byte_of(@periods, rank)
          } else {
            byte_of(before.delays, rank)
          }
      }
    } by bits
  }

  fn timer(self, rank: Size) -> Timer {
    claim if rank < 8 and @is_valid() { result == @timer_in(rank) }

    Timer { delay: u8.wrap(@delays >> (8 * rank)), period: u8.wrap(@periods >> (8 * rank)) }
  }

  fn reorder(edit self, order: [u8]) {
    self = ShortClock.of(order.size, rank => @timer(order[rank]))
  }
}

// Either kind of clock.
pub type Timers = short(ShortClock) | long(Box<LongClock>)

pub fn Timers.of(timers: [Timer]) -> Timers {
  claim match result {
    :short(clock) => timers.size <= 8
      and clock.is_valid()
      and every rank in 0..timers.size { clock.timer_in(rank) == timers[rank] }
    :long(clock) => clock.countdowns.size == timers.size
      and every rank in 0..timers.size { clock.timer_in(rank) == timers[rank] }
  }

  if are_short(timers) {
    return :short(ShortClock.of(timers.size, rank => timers[rank]))
  }

  :long(Box.of(LongClock.of(timers)))
}

pub fn Timers.at(self, rank: Size) -> Timer {
  match self {
    :short(clock) => clock.timer(rank)
    :long(clock) => clock.timer(rank)
  }
}
