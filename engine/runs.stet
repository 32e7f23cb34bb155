// A copy of a grid that's left to run by itself.
import ./blocks { Count }
import ./bounds { Point, by_axis, moved }
import ./fingerprints { Fingerprinter }
import ./grid { Grid }
import ./report { Report }
import ./ticks { Workspace }

pub type Run {
  pub readonly grid: Grid,
  pub readonly now: Count,
  // The last ticks in which a block moved, and in which the edge of the world jammed a pusher. Each
  // is 0 until there has been one.
  pub readonly last_move: Count,
  pub readonly last_edge_jam: Count,
  prints: Fingerprinter,
  print_mask: u64,
  work: Workspace,
}

// What's kept of a state. It has no fingerprint if a pusher still has shots to use up, since then
// it can't come round again.
pub data Sample { tick: Count, print: u64? }

pub fn Sample.looks_like(self, other: Sample) -> Bool {
  @print is not none and @print == other.print
}

pub fn Run.new(take grid: Grid, print_mask: u64 = u64.max_value()) -> Run {
  prints = Fingerprinter.of(grid)
  Run { grid, now: 0, last_move: 0, last_edge_jam: 0, prints, print_mask, work: Workspace {} }
}

pub fn Run.tick(edit self) -> Report {
  report = ticks.run(edit @grid, edit @work)
  @prints.follow(@grid, @work.hold.cargo)
  @now += 1
  if not report.pushes.is_empty() { @last_move = @now }
  if report.jams.any(jam => jam.reason is :edge_of_world) { @last_edge_jam = @now }
  report
}

pub fn Run.go_to(edit self, tick: Count) {
  while @now < tick { _ = @tick() }
}

pub fn Run.sample(self) -> Sample {
  has_shots = @grid.pushers.any(mounted => mounted.pusher.shots is some(left) and left > 0)
  Sample { tick: @now, print: if has_shots { none } else { @prints.read(@grid) & @print_mask } }
}

// Goes on to a tick, and returns the last one before it whose state looked like the sample.
pub fn Run.last_look_alike(edit self, wanted: Sample, tick: Count) -> Count? {
  var found: Count? = none
  while @now < tick {
    if @sample().looks_like(wanted) { found = @now }
    _ = @tick()
  }

  found
}

// Returns how far another run of the same blocks is from this one, if that's the only difference
// between their states. It compares every block, and there has to be at least one.
pub fn Run.shift_to(self, other: Run) -> Point? {
  shift = by_axis(axis => {
    (other.prints.position_sum[axis] - @prints.position_sum[axis]) / @grid.block_count
  })

  var is_alike = true
  @grid.each_block(each => {
    is_alike = is_alike and moved(each.at, shift) is some(at) and other.grid.get(at) == each.block
  })

  if is_alike { shift } else { none }
}
