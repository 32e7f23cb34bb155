// The rules, a block at a time, with no masks. It shares only plain types with the package.
import ../engine/blocks { Block, Placed, Pusher }
import ../engine/fates { Crawl, Cycle, Fate }
import ../engine/report { Jam, Jammed, Push }
import ../engine/space { Direction, Position }

pub type Cells = Map<Position, Block>

pub fn cells_of(placed: [Placed]) -> Cells { Map.of(placed, each => (each.at, each.block)) }

pub fn next_to(at: Position, side: Direction) -> Position? {
  (x, y, z) = (at.x + side.dx, at.y + side.dy, at.z + side.dz)
  if [x, y, z].any(n => i32.of(n) is none) { return none }
  Position { x, y, z }
}

fn faces(block: Block, at: Position, other: Position) -> Bool {
  block is :pusher(pusher) and next_to(at, pusher.facing) == other
}

// The two cells are neighbors.
pub fn are_glued(cells: Cells, a: Position, b: Position) -> Bool {
  first = cells.get(a) else return false
  second = cells.get(b) else return false
  if first is :slippery or second is :slippery { return false }
  if faces(first, a, b) or faces(second, b, a) { return false }
  first is :sticky or second is :sticky
}

// Returns the blocks that a pusher would have to move, and why it can't, whatever the others do.
pub fn plain_load(cells: Cells, at: Position, pusher: Pusher) -> (Set<Position>, Jam?) {
  var load = Set<Position>(), obstacles = Set<Position>(), waiting = List<Position>()
  if next_to(at, pusher.facing) is some(front) { waiting.push(front) }
  while waiting.pop() is some(here) {
    block = cells.get(here) else continue
    if block is :anchor or here == at {
      obstacles.add(here)
    } else if not load.has(here) {
      load.add(here)
      for side in Direction.all {
        there = next_to(here, side) else continue
        if side == pusher.facing or are_glued(cells, here, there) { waiting.push(there) }
      }
    }
  }

  if load.size > pusher.strength { return (load, :overloaded) }
  if obstacles.keys().filter(each => each != at).min() is some(anchor) {
    return (load, :anchored(anchor))
  }

  if obstacles.has(at) { return (load, :pushes_itself) }
  (load, none)
}

// What a tick did, with each list in order of position.
pub data Outcome { pushes: List<Push>, jams: List<Jammed>, moves: List<(Position, Position)> }

data Candidate { at: Position, pusher: Pusher, from: Set<Position>, to: Set<Position> }

// Returns the cells over which two pushes clash: a block that they'd tear two ways, or a cell that
// they'd both fill.
fn clashes(a: Candidate, b: Candidate) -> List<Position> {
  if a.pusher.facing == b.pusher.facing { return [] }
  a.from.keys().filter(at => b.from.has(at)) + a.to.keys().filter(at => b.to.has(at))
}

fn lost_conflict(own: Candidate, candidates: [Candidate]) -> Jam? {
  stronger = candidates.filter(other => other.pusher.strength > own.pusher.strength)
  if stronger.flat_map(other => clashes(own, other)).min() is some(at) { return :overpowered(at) }
  equals = candidates.filter(other => other.pusher.strength == own.pusher.strength)
  :deadlocked(try equals.flat_map(other => clashes(own, other)).min())
}

// It's due, and isn't spent.
pub fn fires(pusher: Pusher) -> Bool {
  pusher.delay == 0 and (pusher.shots is none or (pusher.shots is some(left) and left > 0))
}

pub fn plain_tick(edit cells: Cells) -> Outcome {
  var candidates = List<Candidate>(), pushes = List<Push>(), jams = List<Jammed>()
  for at, block in cells {
    :pusher(pusher) = block else continue
    if not fires(pusher) { continue }
    (from, jam) = plain_load(cells, at, pusher)
    to = Set.of(from.keys().filter_map(each => next_to(each, pusher.facing)))
    if jam is some(reason) {
      jams.push(Jammed { pusher: at, reason })
    } else if to.size < from.size {
      jams.push(Jammed { pusher: at, reason: :edge_of_world })
    } else if from.size > 0 {
      candidates.push(Candidate { at, pusher, from, to })
    }
  }

  var moves = Map<Position, Position>()
  for own in candidates {
    if lost_conflict(own, candidates) is some(reason) {
      jams.push(Jammed { pusher: own.at, reason })
    } else {
      pushes.push(Push { pusher: own.at, direction: own.pusher.facing, load: own.from.size })
      for at in own.from {
        moves[at] = next_to(at, own.pusher.facing) else panic("it has room")
      }
    }
  }

  cells = Map.of_pairs(cells.map((at, block) => (moves.get(at) else at, a_tick_later(block))))
  Outcome {
    pushes: pushes.sorted_by(each => each.pusher),
    jams: jams.sorted_by(each => each.pusher),
    moves: moves.map((from, to) => (from, to)).sorted(),
  }
}

pub fn a_tick_later(block: Block) -> Block {
  :pusher(pusher) = block else return block
  :pusher(Pusher {
    ..pusher,
    delay: if pusher.delay == 0 { pusher.period - 1 } else { pusher.delay - 1 },
    shots: if fires(pusher) { pusher.shots.map(left => left - 1) } else { pusher.shots },
  })
}

type Shape = List<(Int, Int, Int, Block)>

// Lists the blocks as seen from the first of them, and says where that is.
fn plain_shape(cells: Cells) -> (Shape, Position) {
  order = cells.keys().sorted()
  origin = order.first() else Position(0, 0, 0)
  shape =
    order.filter_map(at => (at.x - origin.x, at.y - origin.y, at.z - origin.z, try cells.get(at)))
  (shape, origin)
}

// Keeps every state, and compares each with all those before it.
pub fn plain_fate(scene: [Placed], max_ticks: Int) -> Fate {
  var cells = cells_of(scene), last_move = 0
  var history = List.filled(1, plain_shape(cells))
  for now in 1..=max_ticks {
    if not plain_tick(edit cells).moves.is_empty() { last_move = now }
    (shape, to) = plain_shape(cells)
    if history.find_where(each => each.0 == shape) is some(after) {
      (period, from) = (now - after, history[after].1)
      if last_move <= after { return :rests(last_move) }
      if from == to { return :cycles(Cycle { after, period }) }
      return :crawls(Crawl {
        after,
        period,
        dx: to.x - from.x,
        dy: to.y - from.y,
        dz: to.z - from.z,
      })
    }

    history.push((shape, to))
  }

  :unknown
}

// The same, but a repeat only counts if it's seen to go on, to several times max_ticks. That's the
// truth beside the edge of the world, which can make a state come round just once.
pub fn lasting_fate(scene: [Placed], max_ticks: Int) -> Fate {
  var cells = cells_of(scene), last_move = 0
  var history = List.filled(1, plain_shape(cells))
  for now in 1..=4 * max_ticks {
    if not plain_tick(edit cells).moves.is_empty() { last_move = now }
    history.push(plain_shape(cells))
  }

  for now in 1..=max_ticks {
    for after in 0..now {
      period = now - after
      (dx, dy, dz) = travel(history, after, period) else continue
      if any at in after..history.size - period { travel(history, at, period) != (dx, dy, dz) } {
        continue
      }

      if last_move <= after { return :rests(last_move) }
      if (dx, dy, dz) == (0, 0, 0) { return :cycles(Cycle { after, period }) }
      return :crawls(Crawl { after, period, dx, dy, dz })
    }
  }

  :unknown
}

// The first repeat that lasts until the edge that it's heading for, however near that is. That's
// one in which no edge jammed a pusher, or else one that goes on for another period.
pub fn fate_until_edge(scene: [Placed], max_ticks: Int) -> Fate {
  var cells = cells_of(scene), history = List.filled(1, plain_shape(cells))
  var outcomes = List<Outcome>()
  for _ in 0..2 * max_ticks {
    outcomes.push(plain_tick(edit cells))
    history.push(plain_shape(cells))
  }

  for now in 1..=max_ticks {
    for after in 0..now {
      period = now - after
      (dx, dy, dz) = travel(history, after, period) else continue
      last_move = 1 + (outcomes[..now].find_last_where(each => not each.moves.is_empty()) else -1)
      if last_move <= after { return :rests(last_move) }
      if (dx, dy, dz) == (0, 0, 0) { return :cycles(Cycle { after, period }) }
      jams = outcomes[after..now].flat_map(each => each.jams)
      if jams.all(jam => jam.reason is not :edge_of_world)
          or every at in after..now + 1 { travel(history, at, period) == (dx, dy, dz) } {
        return :crawls(Crawl { after, period, dx, dy, dz })
      }
    }
  }

  :unknown
}

// How far a machine went in some ticks, if it ended them as it began.
fn travel(history: [(Shape, Position)], start: Int, tick_count: Int) -> (Int, Int, Int)? {
  ((before, from), (after, to)) = (history[start], history[start + tick_count])
  if before != after { return none }
  (to.x - from.x, to.y - from.y, to.z - from.z)
}

// The anchors that a pusher faces, or that its load is glued to or would run into.
fn plain_stops(cells: Cells, at: Position, pusher: Pusher, load: Set<Position>) -> List<Position> {
  ahead = (load.keys() + [at]).filter_map(each => next_to(each, pusher.facing))
  glued = load.keys().flat_map(each => {
    Direction.all.filter_map(side => next_to(each, side)).filter(it => are_glued(cells, each, it))
  })

  (ahead + glued).filter(each => cells.get(each) == :anchor)
}

// Lists each machine's blocks and stops, for each watch from 0 up to the longest. Every pusher's
// load is found afresh on every tick. A block is known by the cell that it started in.
pub fn plain_machines(scene: [Placed], longest: Int) -> List<List<List<Placed>>> {
  var cells = cells_of(scene), names = Map.of(scene, each => (each.at, each.at))
  var ties = Map<Position, Set<Position>>(), stops = Map<Position, Set<Position>>()
  var answers = List.filled(1, tied_groups(cells, ties, stops))
  for _ in 0..longest {
    var candidates = List<Candidate>(), pairs = List<(Position, Position)>()
    for at, block in cells {
      :pusher(pusher) = block else continue
      if not fires(pusher) { continue }
      (from, jam) = plain_load(cells, at, pusher)
      for each in from { pairs.push((at, each)) }
      stops.get_or_insert(names[at], Set()).extend(plain_stops(cells, at, pusher, from))
      to = Set.of(from.keys().filter_map(each => next_to(each, pusher.facing)))
      if jam is none and to.size == from.size {
        candidates.push(Candidate { at, pusher, from, to })
      }
    }

    for index, a in candidates {
      for b in candidates[..index] {
        if not clashes(a, b).is_empty() { pairs.push((a.at, b.at)) }
      }
    }

    for (a, b) in pairs {
      ties.get_or_insert(names[a], Set()).add(names[b])
      ties.get_or_insert(names[b], Set()).add(names[a])
    }

    moves = Map.of_pairs(plain_tick(edit cells).moves)
    names = Map.of_pairs(names.map((at, name) => (moves.get(at) else at, name)))
    answers.push(tied_groups(cells_of(scene), ties, stops))
  }

  answers
}

fn tied_groups(
  cells: Cells,
  ties: Map<Position, Set<Position>>,
  stops: Map<Position, Set<Position>>,
) -> List<List<Placed>> {
  var groups = List<List<Position>>(), seen = Set<Position>()
  for at, block in cells {
    if block is not :pusher(_) { continue }
    var group = List<Position>(), waiting: List<Position> = [at]
    while waiting.pop() is some(here) {
      if seen.has(here) { continue }
      seen.add(here)
      group.push(here)
      if ties.get(here) is some(others) { waiting.append(others.keys()) }
    }

    if not group.is_empty() { groups.push(group.sorted()) }
  }

  groups.sorted().map(group => {
    anchors = group.filter_map(at => stops.get(at)?.keys()).flatten()
    Set.of(group + anchors).keys().sorted().map(at => Placed { at, block: cells[at] })
  })
}
