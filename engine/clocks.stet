// Runs the timers of many islands side by side, with a byte for each timer.
import masks as lanes
import ./atlas { max_linked_pushers }
import ./blocks { Timer }
import ./workbench { PusherSet }

// A row has one timer from each of this many islands.
pub const row_size = 64

pub type Lane = Int where 0 <= it < row_size

// The top bit of a byte is left free, so that a ShortClock can test eight of them in one
// subtraction.
const max_short_time = 127

// Whether these can be kept in rows, or in a ShortClock.
pub fn are_short(timers: [Timer]) -> Bool {
  timers.size <= max_linked_pushers
    and timers.all(timer => timer.delay <= max_short_time and timer.period <= max_short_time)
}

pub data Row { delays: [u8; row_size] = [0; row_size], periods: [u8; row_size] = [1; row_size] }

pub inline fn Row.timer(self, lane: Lane) -> Timer {
  Timer { delay: @delays[lane], period: @periods[lane] }
}

pub inline fn Row.set(edit self, lane: Lane, timer: Timer) {
  @delays[lane] = u8(timer.delay)
  @periods[lane] = u8(timer.period)
}

// Counts one tick. Returns, for each lane, a bit for each row whose timer is due.
pub inline fn advance(edit rows: [Row]) -> [u8; row_size] {
  var due = [u8(0); row_size], bit: u8 = 1
  for edit row in rows {
    for lane in 0..row_size {
      delay = row.delays[lane]
      due[lane] |= if delay == 0 { bit } else { 0 }
      row.delays[lane] = (if delay == 0 { row.periods[lane] } else { delay }) -% 1
    }

    bit = bit <<% 1
  }

  due
}

// Returns a bit for each lane in which two sets of pushers meet.
pub inline fn lanes_in_both(a: [u8; row_size], b: [u8; row_size]) -> u64 {
  lanes.bitmask_x64(lane => a[lane] & b[lane] != 0)
}

// All the timers of one structure.
pub trait Timekeeper: Copy + Equal + Owned {
  // The pushers that fire in the next tick. Bits past the last pusher mean nothing.
  due(self) -> PusherSet

  // Counts one tick.
  advance(edit self)
  timer(self, rank: Size) -> Timer
  reorder(edit self, order: [u8])
}

pub data LongClock { timers: List<Timer> }

pub LongClock is Timekeeper {
  fn due(self) -> PusherSet {
    var due: PusherSet = 0
    for timer in reverse @timers { due = (due <<% 1) | u64(timer.delay == 0) }
    due
  }

  fn advance(edit self) { _ = advance_each(edit @timers) }
  fn timer(self, rank: Size) -> Timer { @timers[rank] }
  fn reorder(edit self, order: [u8]) { atlas.reorder(edit @timers, order) }
}

pub inline fn advance_each(edit timers: [Timer]) -> PusherSet {
  var due: PusherSet = 0
  for rank in 0..timers.size { due |= u64(timers[rank].advance()) << rank }
  due
}

const low_bits: u64 = 0x0101_0101_0101_0101
const high_bits: u64 = 0x8080_8080_8080_8080

// Short timers, with a byte of each word for each. The bytes that aren't used are always due.
pub data ShortClock { delays: u64 = 0, periods: u64 = low_bits }

pub inline fn ShortClock.of(count: Size, timer_at: fn(Size) -> Timer) -> ShortClock {
  var clock = ShortClock {}
  for rank in 0..count {
    timer = timer_at(rank)
    clock.delays |= u64(timer.delay) << (8 * rank)
    clock.periods += u64(timer.period - 1) << (8 * rank)
  }

  clock
}

// Subtracting a byte from 128 leaves its top bit set only if it was 0.
inline fn zeros_in(bytes: u64) -> u64 { (high_bits -% bytes) & high_bits }

pub ShortClock is Timekeeper {
  // This product gathers the eight top bits in its top byte.
  fn due(self) -> PusherSet { (zeros_in(@delays) *% 0x0002_0408_1020_4081) >> 56 }

  fn advance(edit self) {
    zeros = zeros_in(@delays)
    @delays = (@delays | (@periods & (zeros -% (zeros >> 7)))) -% low_bits
  }

  fn timer(self, rank: Size) -> Timer {
    Timer { delay: u8.wrap(@delays >> (8 * rank)), period: u8.wrap(@periods >> (8 * rank)) }
  }

  fn reorder(edit self, order: [u8]) {
    self = ShortClock.of(order.size, rank => @timer(order[rank]))
  }
}

// Either kind of clock.
pub type Timers = short(ShortClock) | long(Box<LongClock>)

pub fn Timers.of(take timers: List<Timer>) -> Timers {
  if are_short(timers) {
    return :short(ShortClock.of(timers.size, rank => timers[rank]))
  }

  :long(Box.of(LongClock { timers }))
}

pub fn Timers.at(self, rank: Size) -> Timer {
  match self {
    :short(clock) => clock.timer(rank)
    :long(clock) => clock.timers[rank]
  }
}
