// Tells what a contraption does in the long run, by running it until a state comes round again.
//
// forecasts.stet is a quicker search for small structures, in which the same names do the same
// jobs. The two share no logic, since tests check one against the other.
part repeats, spreading

import ./blocks { Count, Period }
import ./bounds { Bounds, Point, by_axis, point_of }
import ./grid { Grid, Mounted }
import ./masks
import ./report { Jam, Report }
import ./runs { Run, Sample }
import ./space { Coordinate, Direction }

pub type Fate =
  // Nothing moves after this many ticks.
  | rests(Count)
  | cycles(Cycle)
  | crawls(Crawl)
  // It didn't repeat in the ticks that were allowed. One that leaves a part behind never does.
  | unknown

// From `after` ticks on, every block, timer and number of shots is as it will be `period` ticks
// later. Both numbers are the least for which that's true.
pub data Cycle { after: Count, period: Period }

// The same, except that each period takes the whole machine this far. That lasts until it comes to
// the edge of the world that it's heading for.
pub data Crawl { after: Count, period: Period, dx: Int, dy: Int, dz: Int }

// A search for the first tick by which a grid is known to rest or to have repeated. It keeps no
// history, so its memory doesn't grow with the ticks.
type Search {
  start: Run,
  run: Run,
  // The last state that was sampled, and whether the sieve may have seen it before.
  latest: Sample,
  may_be_repeat: Bool,
  sieve: Sieve,
  // An earlier state, which each new one is compared with.
  mark: Sample,
  // The tick by which every pusher will have tried, if nothing moves or conflicts before then.
  all_tried_at: i128,
  edges: EdgeWatch,
}

// Three tests decide the answer: for a crawl that an edge has just ended, for rest, and at the
// limit for any other repeat. The mark, the test for spreading and the sieve only find that answer
// sooner.
//
// A fingerprint only proposes a repeat, which is confirmed by comparing every block, so a collision
// only costs time. A test can force collisions by leaving bits out of `print_mask`.
pub fn find_fate(take grid: Grid, max_ticks: Count, print_mask: u64 = u64.max_value()) -> Fate {
  if ticks_until_all_fire(grid) == 0 { return :rests(0) }
  var search = Search.new(Run.new(grid, print_mask), max_ticks)
  while search.run.now < max_ticks {
    if search.advance() is some(fate) { return fate }

    // The rest of this loop only saves time.
    if search.repeat_of_mark() is some(fate) { return fate }
    if search.run.now >= next_mark_after(search.mark.tick) {
      // allow(may-not-terminate): it asks for fates of only the square root of the ticks so far.
      if is_spreading(search.run, max_ticks) { return :unknown }
      search.mark = search.latest
    }
  }

  search.fate_at_limit()
}

inline fn Search.new(take start: Run, max_ticks: Count) -> Search {
  var sieve = Sieve.new(max_ticks)
  latest = start.sample()
  may_be_repeat = sieve.add(latest)
  Search {
    all_tried_at: ticks_until_all_fire(start.grid),
    run: copy start,
    start,
    latest,
    may_be_repeat,
    sieve,
    mark: latest,
    edges: EdgeWatch {},
  }
}

// Runs a tick, and returns the fate if that tick has decided it.
inline fn Search.advance(edit self) -> Fate? {
  report = @run.tick()
  if @crawl_ended_by_edge(report) is some(fate) { return fate }
  if @fate_at_rest(report) is some(fate) { return fate }
  @latest = @run.sample()
  @may_be_repeat = @sieve.add(@latest)
  none
}

// If an edge has jammed a pusher in this tick, the state before it may be a crawl's last repeat,
// which no later state would show.
inline fn Search.crawl_ended_by_edge(edit self, report: Report) -> Fate? {
  if not @may_be_repeat or @run.last_edge_jam != @run.now { return none }
  @edges.repeat_before(@start, @latest, report)?.fate
}

// If every pusher is spent, or has tried and failed by itself, the timers needn't come round.
inline fn Search.fate_at_rest(edit self, report: Report) -> Fate? {
  if @run.last_move == @run.now or report.jams.any(jam => is_conflict(jam.reason)) {
    @all_tried_at = @run.now + ticks_until_all_fire(@run.grid)
  }

  if @run.now >= @all_tried_at { :rests(@run.last_move) } else { none }
}

// If any state has repeated, then so has the last.
inline fn Search.fate_at_limit(self) -> Fate {
  if not @may_be_repeat { return :unknown }
  first_repeat(@start, @latest)?.fate else :unknown
}

// The mark may have come after the first repeat, so that's found by running from the start again.
inline fn Search.repeat_of_mark(self) -> Fate? {
  if not @latest.looks_like(@mark) { return none }

  // Until an edge has mattered, a state's first return gives the least period.
  if @run.last_edge_jam > 0 { return first_repeat(@start, @latest)?.fate }
  first_with_period(@start, @run.now - @mark.tick, @run.now)?.fate
}

// The mark waits ever longer, so that in time it's past any lead-in and stays for any period. Every
// rate gives the same answers. Here it moves more often than in forecasts.stet, because a tick
// costs far more, and a late repeat or a spreading world is only noticed once the mark has moved.
inline fn next_mark_after(tick: Count) -> Int { 2 * tick + 8 }

// Tells most new states from old ones, which saves running from the start to look for them.
type Sieve { words: List<u64> }

// This is 512 KB. It's of less use after a million ticks, but that only costs time.
const max_sieve_words = 1 << 16

fn Sieve.new(max_ticks: Count) -> Sieve {
  Sieve { words: List.filled(min(max_ticks, max_sieve_words - 1) + 1, 0) }
}

// Returns false if the state is sure not to be a repeat.
fn Sieve.add(edit self, sample: Sample) -> Bool {
  print = sample.print else return false
  bit = Int(print.mul_high(u64(64 * @words.size)))
  edit word = @words[bit >> 6]
  was_set = masks.has(word, bit & 63)
  word |= masks.only(bit & 63)
  was_set
}

fn is_conflict(jam: Jam) -> Bool {
  match jam {
    :overpowered(_) | :deadlocked(_) => true
    :overloaded | :anchored(_) | :pushes_itself | :edge_of_world => false
  }
}

fn ticks_until_all_fire(grid: Grid) -> i128 {
  var longest: i128 = 0
  for Mounted { pusher, .. } in grid.pushers {
    if pusher.shots != 0 { longest = max(longest, i128(pusher.delay) + 1) }
  }

  longest
}
