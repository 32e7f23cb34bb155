// Tells what a contraption does in the long run, by running it until a state comes round again.
part repeats, spreading

import ./blocks { Count, Period }
import ./bounds { Bounds, Point, by_axis, point_of }
import ./grid { Grid, Mounted }
import ./masks
import ./report { Jam, Report }
import ./runs { Run, Sample }
import ./space { Coordinate, Direction }

pub type Fate =
  // Nothing moves after this many ticks.
  | rests(Count)
  | cycles(Cycle)
  | crawls(Crawl)
  // It didn't repeat in the ticks that were allowed. One that leaves a part behind never does.
  | unknown

// From `after` ticks on, every block, timer and number of shots is as it will be `period` ticks
// later. Both numbers are the least for which that's true.
pub data Cycle { after: Count, period: Period }

// The same, except that each period takes the whole machine this far. That lasts until it comes to
// the edge of the world that it's heading for.
pub data Crawl { after: Count, period: Period, dx: Int, dy: Int, dz: Int }

// This keeps just one earlier state's fingerprint, and moves that mark on at ever longer intervals.
// So it may pass the first repeat, which is then found by running from the start again.
//
// A fingerprint only proposes a repeat, which is confirmed by comparing every block, so a collision
// only costs time. A test can force collisions by leaving bits out of `print_mask`.
pub fn find_fate(take grid: Grid, max_ticks: Count, print_mask: u64 = u64.max_value()) -> Fate {
  var all_tried_at = ticks_until_all_fire(grid)
  if all_tried_at == 0 { return :rests(0) }

  start = Run.new(grid, print_mask)
  var run = copy start, latest = start.sample(), mark = latest, edges = EdgeWatch {}
  var sieve = Sieve.new(max_ticks), may_be_repeat = sieve.add(latest)
  while run.now < max_ticks {
    report = run.tick()
    if may_be_repeat
        and run.last_edge_jam == run.now
        and edges.repeat_before(start, latest, report) is some(repeat) {
      return repeat.fate
    }

    if run.last_move == run.now or report.jams.any(jam => is_conflict(jam.reason)) {
      all_tried_at = run.now + ticks_until_all_fire(run.grid)
    }

    // If every pusher is spent, or has tried and failed by itself, the timers needn't come round.
    if run.now >= all_tried_at { return :rests(run.last_move) }

    latest = run.sample()
    may_be_repeat = sieve.add(latest)
    if latest.looks_like(mark) {
      // Until an edge has mattered, a state's first return gives the least period.
      found = if run.last_edge_jam == 0 {
        first_with_period(start, run.now - mark.tick, run.now)
      } else {
        first_repeat(start, latest)
      }

      if found is some(repeat) { return repeat.fate }
    }

    if run.now >= 2 * mark.tick + 8 {
      // allow(may-not-terminate): it asks for fates of only the square root of the ticks so far.
      if is_spreading(run, max_ticks) { return :unknown }
      mark = latest
    }
  }

  if may_be_repeat and first_repeat(start, latest) is some(repeat) { repeat.fate } else { :unknown }
}

// Tells most new states from old ones, which saves running from the start to look for them.
type Sieve { words: List<u64> }

// This is 512 KB. It's of less use after a million ticks, but that only costs time.
const max_sieve_words = 1 << 16

fn Sieve.new(max_ticks: Count) -> Sieve {
  Sieve { words: List.filled(min(max_ticks, max_sieve_words - 1) + 1, 0) }
}

// Returns false if the state is sure not to be a repeat.
fn Sieve.add(edit self, sample: Sample) -> Bool {
  print = sample.print else return false
  bit = Int(print.mul_high(u64(64 * @words.size)))
  edit word = @words[bit >> 6]
  was_set = masks.has(word, bit & 63)
  word |= masks.only(bit & 63)
  was_set
}

fn is_conflict(jam: Jam) -> Bool {
  match jam {
    :overpowered(_) | :deadlocked(_) => true
    :overloaded | :anchored(_) | :pushes_itself | :edge_of_world => false
  }
}

fn ticks_until_all_fire(grid: Grid) -> i128 {
  var longest: i128 = 0
  for Mounted { pusher, .. } in grid.pushers {
    if pusher.shots != 0 { longest = max(longest, i128(pusher.delay) + 1) }
  }

  longest
}
