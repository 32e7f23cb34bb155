// Finds the first repeat by running from the start again, so that no states have to be kept.
//
// Once a state has repeated, so does each one after it, with the same period. The only thing that
// can end that is a jam against an edge that a crawler is heading for.
part of fates

// `end` is the later of the two states.
data Repeat { fate: Fate, end: Sample }

// Returns the first repeat, if there has been one by `last`. No edge may have ended it before then.
fn first_repeat(start: Run, last: Sample) -> Repeat? {
  var first: Repeat? = none, end = last, before = last.tick
  while before > 0 {
    var run = copy start
    before = run.last_look_alike(end, before) else break

    // Beside an edge a state can come back by chance, so even a period that works may not be the
    // first one's. The rest are tried too, from where this repeat ends.
    repeat = first_with_period(start, end.tick - before, end.tick) else continue
    if repeat.end.tick < end.tick { (end, before) = (repeat.end, repeat.end.tick) }
    first = repeat
  }

  first
}

fn first_with_period(start: Run, period: Period, last_tick: Count) -> Repeat? {
  var earlier = copy start, later = copy start
  later.go_to(period)
  loop {
    end = later.sample()
    if end.looks_like(earlier.sample()) and fate_between(earlier, later) is some(fate) {
      return Repeat { fate, end }
    }

    if later.now >= last_tick { return none }
    _ = earlier.tick()
    _ = later.tick()
  }
}

// Catches a crawl that an edge ends before the search has noticed it. Such a crawl began after the
// last jam against that same edge, so each edge needs just one more run, which trails behind.
data EdgeWatch {
  trailers: Map<Direction, Run> = Map(),
  // This stays a tick behind, since a report says where a pusher was and not which way it faces.
  shadow: Run? = none,
}

// Takes a report that has a jam against an edge, and the state from just before that tick.
fn EdgeWatch.repeat_before(edit self, start: Run, last: Sample, report: Report) -> Repeat? {
  if @shadow is none { @shadow = start }
  edit shadow = @shadow else panic("it has just been made")
  shadow.go_to(last.tick)

  var is_seen = false
  for jam in report.jams {
    if jam.reason is not :edge_of_world { continue }
    some(:pusher(pusher)) = shadow.grid.get(jam.pusher) else panic("a pusher jammed there")
    edit trailer = @trailers.get_or_insert_by(pusher.facing, () => copy start)
    if trailer.last_look_alike(last, last.tick) is not none { is_seen = true }
  }

  if is_seen { first_repeat(start, last) } else { none }
}

// Returns none unless the later state is a repeat of the earlier one, of a kind that lasts.
fn fate_between(earlier: Run, later: Run) -> Fate? {
  [dx, dy, dz] = try earlier.shift_to(later)
  (after, period) = (earlier.now, later.now - earlier.now)
  if later.last_move <= after { return :rests(later.last_move) }
  if (dx, dy, dz) == (0, 0, 0) { return :cycles(Cycle { after, period }) }

  // The edge doesn't travel with a machine, so a stretch in which it mattered may not recur.
  if later.last_edge_jam > after and not keep_in_step(earlier, later) { return none }
  :crawls(Crawl { after, period, dx, dy, dz })
}

// Whether a state, and the same one a period later, stay alike for one more period. Then they
// always will, since by then the machine is clear of any edge that it's leaving, and an edge that
// it slides along treats each period alike.
fn keep_in_step(earlier: Run, later: Run) -> Bool {
  shift = earlier.shift_to(later)
  var behind = copy earlier, ahead = copy later
  while behind.now < later.now {
    _ = behind.tick()
    _ = ahead.tick()

    // They can only come to differ in a tick in which the edge jams one of them and a block moves.
    has_jam = behind.last_edge_jam == behind.now or ahead.last_edge_jam == ahead.now
    has_move = behind.last_move == behind.now or ahead.last_move == ahead.now
    if has_jam and has_move and behind.shift_to(ahead) != shift { return false }
  }

  true
}
