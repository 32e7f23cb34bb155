// A copy of a grid that's left to run by itself.
import ./blocks { Count }
import ./bounds { Point, by_axis, point_of }
import ./fingerprints { Fingerprinter }
import ./grid { Grid }
import ./report { Report }
import ./space { Coordinate, Position }
import ./ticks { Workspace }

pub type Run {
  pub readonly grid: Grid,
  pub readonly now: Count,
  // The last ticks in which a block moved, and in which the edge of the world jammed a pusher. Each
  // is 0 until there has been one.
  pub readonly last_move: Count,
  pub readonly last_edge_jam: Count,
  prints: Fingerprinter,
  work: Workspace,
}

pub fn Run.new(take grid: Grid) -> Run {
  prints = Fingerprinter.of(grid)
  Run { grid, now: 0, last_move: 0, last_edge_jam: 0, prints, work: Workspace {} }
}

pub fn Run.tick(edit self) -> Report {
  report = ticks.run(edit @grid, edit @work)
  @prints.follow(@grid, @work.hold.cargo)
  @now += 1
  if not report.pushes.is_empty() { @last_move = @now }
  if report.jams.any(jam => jam.reason is :edge_of_world) { @last_edge_jam = @now }
  report
}

pub fn Run.go_to(edit self, tick: Count) {
  while @now < tick { _ = @tick() }
}

pub fn Run.fingerprint(self) -> u64 { @prints.read(@grid) }

// Returns how far another run of the same blocks is from this one, if that's the only difference
// between their states. It compares every block, and there has to be at least one.
pub fn Run.shift_to(self, other: Run) -> Point? {
  shift = by_axis(axis => {
    (other.prints.position_sum[axis] - @prints.position_sum[axis]) / @grid.block_count
  })

  var is_alike = true
  @grid.each_block(each => {
    is_alike = is_alike and moved(each.at, shift) is some(at) and other.grid.get(at) == each.block
  })

  if is_alike { shift } else { none }
}

inline fn moved(from: Position, shift: Point) -> Position? {
  [x, y, z] = by_axis(axis => point_of(from)[axis] + shift[axis])
  Position(try Coordinate.of(x), try Coordinate.of(y), try Coordinate.of(z))
}
