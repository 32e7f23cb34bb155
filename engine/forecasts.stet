// Finds the fate of a small structure by following its steps through an atlas. A state is just a
// shape and a clock, so a repeat is found by comparing states exactly, and none has to be stored.
//
// This gives the answers of fates.stet, but knows nothing of the edge of the world. A name that's
// also there, or in repeats.stet or runs.stet, does the same job. The two searches share no logic,
// since tests check one against the other.
import ./atlas { Atlas, parting_gap, unknown_step }
import ./blocks { Count }
import ./bounds { Bounds, Point, by_axis }
import ./clocks { LongClock, Timekeeper }
import ./clusters { Cluster }
import ./fates { Crawl, Cycle, Fate }
import ./shapes { ShapeId }
import ./workbench { PusherSet, Workbench }

// Past this, remembering a structure's shapes costs more memory than it's likely to save time.
const max_remembered_parts = 1 << 18

// A few shapes can still have any number of steps. This stops them at about 64 MB.
const max_remembered_weight = 1 << 24

// How long to follow each side of a structure that has come apart. It's only a shortcut.
const max_course = 1024

// A structure that's running by itself.
data Run<C: Timekeeper> {
  shape: ShapeId,
  clock: C,
  now: Count = 0,
  last_move: Count = 0,
  travel: Point = [0; 3],
}

// A search that can stop for a step that the atlas lacks, and go on once that's been added.
data Search<C: Timekeeper> {
  start: Run<C>,
  run: Run<C>,
  // An earlier state, which each new one is compared with in case the start is never seen again.
  mark: Run<C>,
}

type Progress = found(Fate) | lacks(PusherSet)

// Returns none if the structure outgrows a cluster, or keeps finding new shapes or steps.
pub fn forecast<C: Timekeeper>(known: Atlas, shape: ShapeId, clock: C, max_ticks: Count) -> Fate? {
  var search = Search.new(shape, clock)
  if search.resume(known, max_ticks) is :found(fate) { return fate }

  // The atlas is shared, so the steps that it lacks are worked out in a new one.
  var own = Atlas {}, bench = Workbench.new()
  own_shape = own.intern(known.parts_of(shape), known.strengths_of(shape), edit bench)
  explore(
    edit own,
    edit bench,
    own_shape,
    clock,
    max_ticks,
    (edit atlas, edit spare_bench, run) => is_spreading(edit atlas, edit spare_bench, run),
  )
}

fn explore<C: Timekeeper>(
  edit known: Atlas,
  edit bench: Workbench,
  shape: ShapeId,
  clock: C,
  max_ticks: Count,
  on_parting: fn(edit Atlas, edit Workbench, Run<C>) -> Bool,
) -> Fate? {
  var search = Search.new(shape, clock), has_parted = false
  loop {
    due = match search.resume(known, max_ticks) {
      :found(fate) => return fate
      :lacks(due) => due
    }

    id = search.run.shape
    is_too_wide = known.shapes[id].bounds_at([0; 3]).longest_side() > clusters.max_width
    is_full = known.parts.size > max_remembered_parts or known.weight() > max_remembered_weight
    if is_too_wide or is_full { return none }
    if not known.shapes[id].is_whole and not has_parted {
      has_parted = true
      if on_parting(edit known, edit bench, search.run) { return :unknown }
    }

    _ = known.add_step(id, due, edit bench)
  }
}

// Whether a structure that has a gap through it is sure to spread for ever, so that it never
// repeats. That's so if each side repeats by itself, without coming near the other, and they head
// different ways. This only saves time, since following it would find a new shape at each move.
fn is_spreading<C: Timekeeper>(edit known: Atlas, edit bench: Workbench, run: Run<C>) -> Bool {
  timers = List.filled_by(known.shapes[run.shape].pusher_count, rank => run.clock.timer(rank))
  whole = known.cluster_of(run.shape, [0; 3], timers)
  gap = whole.find_gap(parting_gap) else return false
  (below, above) = whole.cut(gap)
  (low_reach, low_drift) = course_of(edit known, edit bench, below) else return false
  (high_reach, high_drift) = course_of(edit known, edit bench, above) else return false
  axis = gap.axis
  stay_apart =
    low_reach.high[axis] + 2 < high_reach.low[axis] and low_drift[axis] <= 0 <= high_drift[axis]

  // The sides' periods may differ, so two drifts that differ in size may still be one speed.
  stay_apart and by_axis(each => low_drift[each].sign()) != by_axis(each => high_drift[each].sign())
}

// If a structure comes to rest or repeats, returns a box that holds it until then, and how far it
// goes in each period from then on.
fn course_of(edit known: Atlas, edit bench: Workbench, cluster: Cluster) -> (Bounds, Point)? {
  shape = known.intern(cluster.parts, cluster.strengths, edit bench)
  clock = LongClock.of(cluster.timers)
  (tick_count, drift) = match try explore(
    edit known,
    edit bench,
    shape,
    clock,
    max_course,
    (_, _, _) => false,
  ) {
    :rests(after) => (after, [0; 3])
    :cycles(Cycle { after, period }) => (after + period, [0; 3])
    :crawls(Crawl { after, period, dx, dy, dz }) => (after + period, [dx, dy, dz])
    :unknown => return none
  }

  var run = Run { shape, clock }, reach = cluster.bounds
  for _ in 0..tick_count {
    run.tick(known)
    corner = by_axis(axis => cluster.bounds.low[axis] + run.travel[axis])
    reach = reach.joined(known.shapes[run.shape].bounds_at(corner))
  }

  (reach, drift)
}

inline fn Search.new(shape: ShapeId, clock: C) -> Search<C> {
  start = Run { shape, clock }
  Search { start, run: start, mark: start }
}

// Two tests decide the answer: for rest, and at the limit for a repeat. Comparing with the start
// and the mark only finds that answer sooner.
inline fn Search.resume(edit self, known: Atlas, max_ticks: Count) -> Progress {
  loop {
    if @fate_at_rest(known, max_ticks) is some(fate) { return :found(fate) }
    if @run.now == max_ticks { return :found(@fate_at_limit(known)) }
    if @run.try_tick(known) is some(due) { return :lacks(due) }

    // The rest of this loop only saves time.
    if @run.is_like(@start) { return :found(fate_between(@start, @run)) }
    if @run.is_like(@mark) {
      return :found(first_with_period(@start, @run.now - @mark.now, known))
    }

    if @run.now >= next_mark_after(@mark.now) { @mark = @run }
  }
}

// If no pusher can move anything, it's at rest once all that aren't spent have tried. It's :unknown
// if that would be after the limit.
inline fn Search.fate_at_rest(self, known: Atlas, max_ticks: Count) -> Fate? {
  shape = known.shapes[@run.shape]
  if not @run.are_spent(shape.movable) { return none }
  var longest = -1
  for rank in 0..shape.pusher_count {
    timer = @run.clock.timer(rank)
    if timer.shots != 0 { longest = max(longest, timer.delay) }
  }

  if longest < max_ticks - @run.now { :rests(@run.last_move) } else { :unknown }
}

// If any state has repeated, then so has the last.
inline fn Search.fate_at_limit(self, known: Atlas) -> Fate {
  first_repeat(@start, @run, known) else :unknown
}

// The mark waits ever longer, so that in time it's past any lead-in and stays for any period. Every
// rate gives the same answers. Here it moves less often than in fates.stet, because a tick costs
// little, and a mark that stays for longer tends to catch a long period sooner.
inline fn next_mark_after(tick: Count) -> Int { 4 * tick + 8 }

// Returns the fate that the first repeat shows, if there has been one by `last`.
fn first_repeat<C: Timekeeper>(start: Run<C>, last: Run<C>, known: Atlas) -> Fate? {
  var run = copy start, period = 0
  while run.now < last.now {
    if run.is_like(last) { period = last.now - run.now }
    run.tick(known)
  }

  if period == 0 { none } else { first_with_period(start, period, known) }
}

// The search has to have seen a repeat with this period.
fn first_with_period<C: Timekeeper>(start: Run<C>, period: Count, known: Atlas) -> Fate {
  var earlier = copy start, later = copy start
  for _ in 0..period { later.tick(known) }
  while not later.is_like(earlier) {
    earlier.tick(known)
    later.tick(known)
  }

  fate_between(earlier, later)
}

// The later state has to be a repeat of the earlier one.
inline fn fate_between<C: Timekeeper>(earlier: Run<C>, later: Run<C>) -> Fate {
  (after, period) = (earlier.now, later.now - earlier.now)
  [dx, dy, dz] = by_axis(axis => later.travel[axis] - earlier.travel[axis])
  if later.last_move <= after { return :rests(later.last_move) }
  if (dx, dy, dz) == (0, 0, 0) { return :cycles(Cycle { after, period }) }
  :crawls(Crawl { after, period, dx, dy, dz })
}

// It's true of an empty set too.
inline fn Run.are_spent(self, pushers: PusherSet) -> Bool {
  var rest = pushers
  while rest != 0 and @clock.timer(rest.trailing_zeros()).shots == 0 { rest &= rest - 1 }
  rest == 0
}

inline fn Run.is_like(self, other: Run<C>) -> Bool {
  @clock == other.clock and @shape == other.shape
}

// Runs one tick. If the atlas lacks its step, this changes nothing and says which pushers were due.
inline fn Run.try_tick(edit self, known: Atlas) -> PusherSet? {
  fired = @clock.due() & known.shapes[@shape].movable
  if fired == 0 {
    @clock.advance()
  } else {
    due = known.leaders_of(@shape, fired)
    id = known.find_step(@shape, due)
    if id == unknown_step { return due }
    step = known.steps[id]
    @clock.advance()
    if step.reorders_pushers { @clock.reorder(known.orders[id]) }
    if step.tile_count > 0 { @last_move = @now + 1 }
    @shape = step.next.shape
    @travel = by_axis(axis => @travel[axis] + step.shift[axis])
  }

  @now += 1
  none
}

// Runs a tick that a search has already run, so the atlas has its step.
inline fn Run.tick(edit self, known: Atlas) {
  if @try_tick(known) is not none { panic("the search has been this way") }
}
