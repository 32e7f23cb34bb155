// Runs the timers of many islands side by side, with a byte for each timer.
import masks as lanes
import ./atlas { max_linked_pushers }
import ./blocks { Timer }

// A row has one timer from each of this many islands.
pub const row_size = 64

pub type Lane = Int where 0 <= it < row_size

// The top bit of a byte is left free, so that a Clock can test eight of them in one subtraction.
const max_short_time = 127

// Whether these can be kept in rows, or in a Clock.
pub fn are_short(timers: [Timer]) -> Bool {
  timers.size <= max_linked_pushers
    and timers.all(timer => timer.delay <= max_short_time and timer.period <= max_short_time)
}

pub data Row { delays: [u8; row_size] = [0; row_size], periods: [u8; row_size] = [1; row_size] }

pub inline fn Row.timer(self, lane: Lane) -> Timer {
  Timer { delay: @delays[lane], period: @periods[lane] }
}

pub inline fn Row.set(edit self, lane: Lane, timer: Timer) {
  @delays[lane] = u8(timer.delay)
  @periods[lane] = u8(timer.period)
}

// Counts one tick. Returns, for each lane, a bit for each row whose timer is due.
pub inline fn advance(edit rows: [Row]) -> [u8; row_size] {
  var due = [u8(0); row_size], bit: u8 = 1
  for edit row in rows {
    for lane in 0..row_size {
      delay = row.delays[lane]
      due[lane] |= if delay == 0 { bit } else { 0 }
      row.delays[lane] = (if delay == 0 { row.periods[lane] } else { delay }) -% 1
    }

    bit = bit <<% 1
  }

  due
}

// Returns a bit for each lane in which two sets of pushers meet.
pub inline fn lanes_in_both(a: [u8; row_size], b: [u8; row_size]) -> u64 {
  lanes.bitmask_x64(lane => a[lane] & b[lane] != 0)
}
