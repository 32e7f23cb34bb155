// Tells what a contraption does in the long run, by running it until a state comes round again.
import ./blocks { Block, Count, Period, Pusher }
import ./grid { Grid, Mounted }
import ./masks { least }
import ./report { Jam }
import ./space { Position }
import ./ticks { Workspace }

pub type Fate =
  // Nothing moves after this many ticks.
  | rests(Count)
  | cycles(Cycle)
  | crawls(Crawl)
  // It didn't repeat in the ticks that were allowed. One that leaves a part behind never does.
  | unknown

// From `after` ticks on, every block, timer and number of shots is as it will be `period` ticks
// later. Both numbers are the least for which that's true.
pub data Cycle { after: Count, period: Period }

// The same, except that each period takes the whole machine this far. That lasts until it comes to
// the edge of the world that it's heading for.
pub data Crawl { after: Count, period: Period, dx: Int, dy: Int, dz: Int }

// Only a fingerprint of each state is kept. It just proposes a repeat, which is then confirmed by
// running to the earlier state again and comparing every block, so a collision only costs time.
pub fn find_fate(start: Grid, max_ticks: Count, fingerprint: fn(Grid) -> u64) -> Fate {
  var grid = copy start, work = Workspace {}, seen = Map<u64, List<Count>>()
  var last_move = 0, last_edge_jam = 0, all_tried_at = ticks_until_all_fire(grid), now = 0
  loop {
    // If every pusher is spent, or has tried and failed by itself, the timers needn't come round.
    if now >= all_tried_at { return :rests(last_move) }

    edit look_alikes = seen.get_or_insert(fingerprint(grid), [])
    for after in look_alikes {
      earlier = replay(start, after, edit work)
      (dx, dy, dz) = shift_between(earlier, grid) else continue
      if last_move <= after { return :rests(last_move) }
      if (dx, dy, dz) == (0, 0, 0) { return :cycles(Cycle { after, period: now - after }) }

      // The edge doesn't travel with a machine, so a stretch in which it mattered may not recur.
      if last_edge_jam <= after or keep_in_step(earlier, grid, now - after, edit work) {
        return :crawls(Crawl { after, period: now - after, dx, dy, dz })
      }
    }

    look_alikes.push(now)
    if now == max_ticks { return :unknown }

    report = ticks.run(edit grid, edit work)
    now += 1
    if not report.pushes.is_empty() { last_move = now }
    if report.jams.any(jam => jam.reason is :edge_of_world) { last_edge_jam = now }
    if last_move == now or report.jams.any(jam => is_conflict(jam.reason)) {
      all_tried_at = now + ticks_until_all_fire(grid)
    }
  }
}

fn is_conflict(jam: Jam) -> Bool {
  match jam {
    :overpowered(_) | :deadlocked(_) => true
    :overloaded | :anchored(_) | :pushes_itself | :edge_of_world => false
  }
}

fn ticks_until_all_fire(grid: Grid) -> i128 {
  var longest: i128 = 0
  for Mounted { pusher, .. } in grid.pushers {
    if pusher.shots != 0 { longest = max(longest, i128(pusher.delay) + 1) }
  }

  longest
}

fn replay(start: Grid, tick_count: Count, edit work: Workspace) -> Grid {
  var grid = copy start
  for _ in 0..tick_count { _ = ticks.run(edit grid, edit work) }
  grid
}

// Whether a state, and the same one a period later, stay alike for one more period. Then they
// always will, since by then the machine is clear of any edge that it's leaving, and an edge that
// it slides along treats each period alike.
fn keep_in_step(earlier: Grid, later: Grid, period: Count, edit work: Workspace) -> Bool {
  shift = shift_between(earlier, later)
  var behind = copy earlier, ahead = copy later
  for _ in 0..period {
    _ = ticks.run(edit behind, edit work)
    _ = ticks.run(edit ahead, edit work)
    if shift_between(behind, ahead) != shift { return false }
  }

  true
}

// Returns how far the second state is from the first, if that's the only difference between them.
// They have the same number of blocks, and at least one.
fn shift_between(earlier: Grid, later: Grid) -> (Int, Int, Int)? {
  (before, after) = (earlier.blocks(), later.blocks())
  shift = offset(before[0].at, after[0].at)
  for i, each in after {
    if each.block != before[i].block or offset(before[i].at, each.at) != shift { return none }
  }

  shift
}

// This is the same wherever in the world the blocks are, and whatever order they're stored in.
pub fn fingerprint_of(grid: Grid) -> u64 {
  origin = first_position(grid)
  var sum: u64 = 0
  grid.each_block(placed => {
    (dx, dy, dz) = offset(origin, placed.at)
    sum = sum +% mix(mix(mix(hash_of(placed.block), dx), dy), dz)
  })

  sum
}

fn hash_of(block: Block) -> u64 {
  match block {
    :sticky => mix(0, 1)
    :slippery => mix(0, 2)
    :anchor => mix(0, 3)
    :pusher(Pusher { facing, period, delay, strength, shots }) => {
      hash = mix(mix(mix(mix(0, 4 + Int(facing)), period), delay), strength)
      if shots is some(left) { mix(hash, left) } else { hash }
    }
  }
}

// The factor is 2^64 over the golden ratio.
inline fn mix(hash: u64, n: Int) -> u64 {
  factor = u64(0x9e37_79b9_7f4a_7c15)
  key = hash ^ u64.wrap(n)
  (key *% factor) ^ key.mul_high(factor)
}

fn first_position(grid: Grid) -> Position {
  var first: Position? = none
  for brick in grid.bricks { first = least(first, brick.corner, brick.matter.solid) }
  first else panic("a world without blocks is at rest before anything looks at it")
}

fn offset(from: Position, to: Position) -> (Int, Int, Int) {
  (to.x - from.x, to.y - from.y, to.z - from.z)
}
