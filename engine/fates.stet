// Tells what a contraption does in the long run, by running it until a state comes round again.
import ./blocks { Count, Period }
import ./grid { Grid, Mounted }
import ./report { Jam }
import ./runs { Run }

pub type Fate =
  // Nothing moves after this many ticks.
  | rests(Count)
  | cycles(Cycle)
  | crawls(Crawl)
  // It didn't repeat in the ticks that were allowed. One that leaves a part behind never does.
  | unknown

// From `after` ticks on, every block, timer and number of shots is as it will be `period` ticks
// later. Both numbers are the least for which that's true.
pub data Cycle { after: Count, period: Period }

// The same, except that each period takes the whole machine this far. That lasts until it comes to
// the edge of the world that it's heading for.
pub data Crawl { after: Count, period: Period, dx: Int, dy: Int, dz: Int }

// Only a fingerprint of each state is kept. It just proposes a repeat, which is then confirmed by
// running to the earlier state again and comparing every block, so a collision only costs time. A
// test can force collisions by leaving bits out of `print_mask`.
pub fn find_fate(take grid: Grid, max_ticks: Count, print_mask: u64 = u64.max_value()) -> Fate {
  start = Run.new(grid)
  var run = copy start
  var seen = Map<u64, List<Count>>()
  var all_tried_at = ticks_until_all_fire(run.grid)
  loop {
    // If every pusher is spent, or has tried and failed by itself, the timers needn't come round.
    if run.now >= all_tried_at { return :rests(run.last_move) }

    edit look_alikes = seen.get_or_insert(run.fingerprint() & print_mask, [])
    for after in look_alikes {
      var earlier = copy start
      earlier.go_to(after)
      if fate_between(earlier, run) is some(fate) { return fate }
    }

    look_alikes.push(run.now)
    if run.now == max_ticks { return :unknown }

    report = run.tick()
    if run.last_move == run.now or report.jams.any(jam => is_conflict(jam.reason)) {
      all_tried_at = run.now + ticks_until_all_fire(run.grid)
    }
  }
}

fn is_conflict(jam: Jam) -> Bool {
  match jam {
    :overpowered(_) | :deadlocked(_) => true
    :overloaded | :anchored(_) | :pushes_itself | :edge_of_world => false
  }
}

fn ticks_until_all_fire(grid: Grid) -> i128 {
  var longest: i128 = 0
  for Mounted { pusher, .. } in grid.pushers {
    if pusher.shots != 0 { longest = max(longest, i128(pusher.delay) + 1) }
  }

  longest
}

// Returns none unless the later state is a repeat of the earlier one, of a kind that lasts.
fn fate_between(earlier: Run, later: Run) -> Fate? {
  [dx, dy, dz] = try earlier.shift_to(later)
  (after, period) = (earlier.now, later.now - earlier.now)
  if later.last_move <= after { return :rests(later.last_move) }
  if (dx, dy, dz) == (0, 0, 0) { return :cycles(Cycle { after, period }) }

  // The edge doesn't travel with a machine, so a stretch in which it mattered may not recur.
  if later.last_edge_jam > after and not keep_in_step(earlier, later) { return none }
  :crawls(Crawl { after, period, dx, dy, dz })
}

// Whether a state, and the same one a period later, stay alike for one more period. Then they
// always will, since by then the machine is clear of any edge that it's leaving, and an edge that
// it slides along treats each period alike.
fn keep_in_step(earlier: Run, later: Run) -> Bool {
  shift = earlier.shift_to(later)
  var behind = copy earlier, ahead = copy later
  while behind.now < later.now {
    _ = behind.tick()
    _ = ahead.tick()

    // They can only come to differ in a tick in which the edge jams one of them and a block moves.
    has_jam = behind.last_edge_jam == behind.now or ahead.last_edge_jam == ahead.now
    has_move = behind.last_move == behind.now or ahead.last_move == ahead.now
    if has_jam and has_move and behind.shift_to(ahead) != shift { return false }
  }

  true
}
