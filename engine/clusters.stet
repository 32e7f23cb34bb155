// A small structure in the form in which it can be edited, joined to another or cut in two.
import ./blocks { Block, Count, Placed, Pusher, Timer }
import ./bounds { Bounds, Point, by_axis, point_of, position_at }
import ./parts { Part, along, facing_of, is_pusher, point_in }
import ./space { Position }

// These aren't limits on a world, since whatever doesn't fit in a cluster is kept in a Grid.
pub const max_blocks = 4096
pub const max_pushers = 64
pub const max_width = 128

pub data Cluster {
  // The parts are counted from its low corner. After a removal, it may be larger than they need.
  bounds: Bounds = Bounds.of_cell([0, 0, 0]),
  parts: List<Part> = [],
  // Each of these has an item for each pusher, in the order of the parts.
  strengths: List<Count> = [],
  timers: List<Timer> = [],
  // How many shapes and steps have had to be worked out for it lately.
  misses: Int = 0,
}

pub inline fn fits(bounds: Bounds, block_count: Size, pusher_count: Size) -> Bool {
  bounds.longest_side() <= max_width and block_count <= max_blocks and pusher_count <= max_pushers
}

pub inline fn Cluster.is_empty(self) -> Bool { @parts.is_empty() }

// Returns none if the blocks don't fit in one. No two may be in the same cell.
pub fn Cluster.of(blocks: [Placed]) -> Cluster? {
  if blocks.size > max_blocks { return none }
  var cluster = Cluster {}
  for each in blocks {
    if not cluster.add(each.at, each.block) { return none }
  }

  cluster
}

pub fn Cluster.get(self, at: Position) -> Block? {
  index = try @find(at)
  block_at(@parts, index, rank => (@strengths[rank], @timers[rank]))
}

// Puts a block in an empty cell. Returns false, and changes nothing, if it wouldn't fit.
pub fn Cluster.add(edit self, at: Position, block: Block) -> Bool {
  cell = Bounds.of_cell(point_of(at))
  if @is_empty() { @bounds = cell }
  bounds = @bounds.joined(cell)
  if not fits(bounds, @parts.size + 1, @timers.size + Int(block is :pusher(_))) { return false }

  @widen(bounds)
  inside = @point_inside(at)
  (index, _) = parts.search(@parts, inside)
  @parts.insert(index, parts.part_of(inside, block))
  if block is :pusher(Pusher { period, delay, strength, shots, .. }) {
    rank = rank_of(@parts, index)
    @strengths.insert(rank, strength)
    @timers.insert(rank, Timer { delay, period, shots })
  }

  true
}

pub fn Cluster.remove(edit self, at: Position) -> Block? {
  block = try @get(at)
  index = try @find(at)
  if is_pusher(@parts.remove(index)) {
    rank = rank_of(@parts, index)
    @strengths.remove(rank)
    @timers.remove(rank)
  }

  block
}

// Visits the blocks in order of position.
pub fn Cluster.each_block(self, visit: fn(Placed)) {
  var rank = 0
  for part in @parts {
    at = position_at(by_axis(axis => @bounds.low[axis] + along(part, axis)))
    visit(Placed { at, block: block_of(part, () => (@strengths[rank], @timers[rank])) })
    rank += Int(is_pusher(part))
  }
}

pub fn Cluster.can_absorb(self, other: Cluster) -> Bool {
  fits(
    @bounds.joined(other.bounds),
    @parts.size + other.parts.size,
    @timers.size + other.timers.size,
  )
}

pub fn Cluster.absorb(edit self, take other: Cluster) {
  require @can_absorb(other)

  var guest = other
  @misses = max(@misses, guest.misses)
  @widen(@bounds.joined(guest.bounds))
  guest.widen(@bounds)
  parts.merge(edit @parts, guest.parts)

  // The guest's pushers are met in their own order, so each goes in after those before it.
  var guest_rank = 0
  for part in guest.parts {
    if not is_pusher(part) { continue }
    rank = rank_of(@parts, parts.search(@parts, point_in(part)).0)
    @strengths.insert(rank, guest.strengths[guest_rank])
    @timers.insert(rank, guest.timers[guest_rank])
    guest_rank += 1
  }
}

// Returns a cluster of the blocks that pass a test, which is given each one's index.
pub fn Cluster.select(self, is_wanted: fn(Size) -> Bool) -> Cluster {
  var chosen = Cluster { bounds: @bounds, misses: @misses / 2 }, rank = 0
  for index, part in @parts {
    if is_wanted(index) {
      chosen.parts.push(part)
      if is_pusher(part) {
        chosen.strengths.push(@strengths[rank])
        chosen.timers.push(@timers[rank])
      }
    }

    rank += Int(is_pusher(part))
  }

  chosen.tighten()
  chosen
}

pub fn Cluster.find_gap(self, thickness: Int) -> parts.Gap? {
  parts.find_gap(@parts, by_axis(axis => @bounds.width(axis)), thickness)
}

// Returns what's below a gap, and what's above it.
pub fn Cluster.cut(self, gap: parts.Gap) -> (Cluster, Cluster) {
  (
    @select(index => along(@parts[index], gap.axis) < gap.above),
    @select(index => along(@parts[index], gap.axis) >= gap.above),
  )
}

// Shrinks the bounds to fit the blocks.
pub fn Cluster.tighten(edit self) {
  if @is_empty() { return }
  used = parts.bounds_of(@parts)
  corner = @bounds.low
  parts.shift(edit @parts, by_axis(axis => -used.low[axis]))
  @bounds = Bounds {
    low: by_axis(axis => corner[axis] + used.low[axis]),
    high: by_axis(axis => corner[axis] + used.high[axis]),
  }
}

// Returns one of a structure's blocks. If it's a pusher, `settings` is told how many precede it.
pub inline fn block_at(all: [Part], index: Size, settings: fn(Size) -> (Count, Timer)) -> Block {
  block_of(all[index], () => settings(rank_of(all, index)))
}

inline fn block_of(part: Part, settings: fn() -> (Count, Timer)) -> Block {
  if not is_pusher(part) { return parts.bare_block(part) }
  (strength, Timer { delay, period, shots }) = settings()
  :pusher(Pusher { facing: facing_of(part), period, delay, strength, shots })
}

fn rank_of(all: [Part], index: Size) -> Size { all[..index].count(is_pusher) }

inline fn Cluster.find(self, at: Position) -> Size? {
  if not @bounds.holds(Bounds.of_cell(point_of(at))) { return none }
  (index, is_found) = parts.search(@parts, @point_inside(at))
  if is_found { index } else { none }
}

inline fn Cluster.point_inside(self, at: Position) -> Point {
  by_axis(axis => point_of(at)[axis] - @bounds.low[axis])
}

inline fn Cluster.widen(edit self, bounds: Bounds) {
  parts.shift(edit @parts, by_axis(axis => @bounds.low[axis] - bounds.low[axis]))
  @bounds = bounds
}
