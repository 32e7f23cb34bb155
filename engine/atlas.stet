// Remembers each shape that a small structure has had, and what its pushers did to it.
//
// A shape leaves out where the structure is and what its timers say. So all the copies of a design
// share a few shapes, and a machine that repeats itself only has its loads grown once.
import ./blocks { Block, Count, Timer }
import ./bounds { Bounds, Point, by_axis, point_of }
import ./clusters { Cluster }
import ./masks { Bit, each_bit, only }
import ./mover { Tile }
import ./parts { Part }
import ./shape_index { ShapeIndex, hash_of }
import ./shapes { Shape, ShapeId, max_linked_pushers }
import ./slack { slack_change_of }
import ./space { Direction, Position }
import ./workbench { Note, PusherSet, Workbench }

pub type StepId = u32

// Stands for a step that hasn't been worked out.
pub const unknown_step: StepId = 0

// A structure is cut in two once a gap this thick runs through it. Two cells would be safe, but
// then parts that only just separate would be cut and joined on every stroke.
pub const parting_gap = 4

// What a tick needs to know about a shape, if that has a table of links.
pub data Entry {
  shape: ShapeId = 0,
  first_pusher: u32 = 0,
  first_link: u32 = 0,
  stuck: u8 = 0,
  movable: u8 = 0,
}

// What happens when some of a shape's movable pushers fire together.
pub data Step {
  next: Entry = Entry {},
  // What this adds to a Slack.
  slack_change: u64 = 0,
  // Each pusher that fired has a note.
  first_note: u32 = 0,
  first_tile: u32 = 0,
  tile_count: u16 = 0,
  note_count: u8 = 0,
  // How far the shape's corner moves.
  shift: [i8; 3] = [0; 3],
  reorders_pushers: Bool = false,
}

// Most of these lists hold a run of items for each shape or step, in the order of their ids.
pub data Atlas {
  shapes: List<Shape> = [],
  parts: List<Part> = [],
  // These two have an item for each pusher. Its stance is what it would do alone.
  strengths: List<Count> = [],
  stances: List<Note> = [],
  // Each movable pusher's load, as words with a bit for each part.
  loads: List<u64> = [],
  links: List<StepId> = [],
  steps: List<Step> = [Step {}],
  notes: List<Note> = [],
  tiles: List<Tile> = [],
  // The links of the shapes that have too many pushers for a table.
  wide_links: Map<(ShapeId, PusherSet), StepId> = Map(),
  // For each step that reorders pushers, their old numbers in the new order.
  orders: Map<StepId, List<u8>> = Map(),
  by_hash: ShapeIndex = ShapeIndex.new(),
}

pub inline fn Atlas.parts_of(self, id: ShapeId) -> [Part] { parts_in(@parts, @shapes[id]) }

pub inline fn Atlas.strengths_of(self, id: ShapeId) -> [Count] {
  strengths_in(@strengths, @shapes[id])
}

pub inline fn Atlas.entry_of(self, id: ShapeId) -> Entry {
  Shape { first_pusher, first_link, stuck, movable, pusher_count, .. } = @shapes[id]
  if pusher_count > max_linked_pushers { return Entry { shape: id, first_pusher } }
  Entry { shape: id, first_pusher, first_link, stuck: u8(stuck), movable: u8(movable) }
}

// Reads a cell of a structure that has this shape and corner.
pub inline fn Atlas.get(
  self,
  id: ShapeId,
  corner: Point,
  at: Position,
  timer_at: fn(Size) -> Timer,
) -> Block? {
  if not @shapes[id].bounds_at(corner).holds(Bounds.of_cell(point_of(at))) { return none }
  (index, is_found) =
    parts.search(@parts_of(id), by_axis(axis => point_of(at)[axis] - corner[axis]))
  if not is_found { return none }
  clusters.block_at(@parts_of(id), index, rank => (@strengths_of(id)[rank], timer_at(rank)))
}

// Shapes that have the same number here tend to add the same kinds of things to a report.
pub fn Atlas.likeness(self, id: ShapeId) -> u32 {
  shape = @shapes[id]
  var first_jam = 0
  if shape.stuck != 0 {
    first_jam = match @stances[shape.first_pusher + shape.stuck.trailing_zeros()].verdict {
      :overloaded => 1
      :pushes_itself => 2
      else => 3
    }
  }

  u32((Int(shape.movable == 0) * 4 + first_jam) * 64 + min(shape.part_count, 63))
}

pub fn Atlas.cluster_of(self, id: ShapeId, corner: Point, take timers: List<Timer>) -> Cluster {
  Cluster {
    bounds: @shapes[id].bounds_at(corner),
    parts: copy @parts_of(id),
    strengths: copy @strengths_of(id),
    timers,
  }
}

// Returns the id of a shape, which is added if it's new. It has to start at 0 on each axis.
pub fn Atlas.intern(edit self, all: [Part], strengths: [Count], edit bench: Workbench) -> ShapeId {
  hash = hash_of(all, strengths)
  found = @by_hash.find(hash, id => @parts_of(id) == all and @strengths_of(id) == strengths)
  if found is some(id) { return id }

  (first_pusher, first_load) = (@stances.size, @loads.size)
  bench.survey(all, strengths, edit @stances, edit @loads)
  var stuck: PusherSet = 0, movable: PusherSet = 0, has_teams = false
  for rank, note in @stances[first_pusher..] {
    match note.verdict {
      :nothing => {}
      :movable(_, leader) => {
        movable |= only(rank)
        has_teams = has_teams or leader != rank
      }
      else => stuck |= only(rank)
    }
  }

  extent = parts.bounds_of(all)
  widths = by_axis(axis => extent.width(axis))
  shape = Shape {
    first_part: u32(@parts.size),
    first_pusher: u32(first_pusher),
    first_load: u32(first_load),
    first_link: u32(@links.size),
    stuck,
    movable,
    hash,
    has_teams: has_teams and strengths.size > max_linked_pushers,
    part_count: u16(all.size),
    pusher_count: u8(strengths.size),
    widths: [u8(widths[0]), u8(widths[1]), u8(widths[2])],
    is_whole: clusters.fits(extent, all.size, strengths.size)
      and parts.find_gap(all, widths, parting_gap) is none,
  }

  id = u32(@shapes.size)
  @shapes.push(shape)
  @parts.extend(all)
  @strengths.extend(strengths)
  @links.grow_by(shape.link_count(), unknown_step)
  @by_hash.add_last(@shapes)
  id
}

// Replaces each pusher with the first that always fares as it does, so that a bank of pushers needs
// one step and not one for each subset. A table has room for every subset, so it does without.
pub inline fn Atlas.leaders_of(self, id: ShapeId, due: PusherSet) -> PusherSet {
  if not @shapes[id].has_teams { return due }
  var leaders: PusherSet = 0
  each_bit(due, rank => { leaders |= only(@leader_of(id, rank)) })
  leaders
}

pub inline fn Atlas.leader_of(self, id: ShapeId, rank: Int) -> u8 {
  if not @shapes[id].has_teams { return u8(rank) }
  :movable(_, leader) = @stances[@shapes[id].first_pusher + rank].verdict else panic("it's movable")
  leader
}

// `due` has to be some of the shape's movable pushers.
pub inline fn Atlas.find_step(self, id: ShapeId, due: PusherSet) -> StepId {
  shape = @shapes[id]
  if shape.pusher_count <= max_linked_pushers {
    @links[shape.first_link + Int(due)]
  } else {
    @wide_links.get((id, due)) else unknown_step
  }
}

// Starts to fetch what `add_step` will read.
pub inline fn Atlas.prefetch(self, id: ShapeId) {
  shape = @shapes[id]
  @parts.prefetch(shape.first_part)
  @parts.prefetch(Int(shape.first_part) + shape.part_count - 1)
  @strengths.prefetch(shape.first_pusher)
  @stances.prefetch(shape.first_pusher)
  @loads.prefetch(shape.first_load)
}

// Works out a step that isn't known yet. The shape has to fit in a cluster.
pub fn Atlas.add_step(edit self, id: ShapeId, due: PusherSet, edit bench: Workbench) -> StepId {
  shape = @shapes[id]
  (first_note, first_tile) = (@notes.size, @tiles.size)
  var directions: u64 = 0
  each_bit(due, rank => {
    direction = @direction_of(shape, rank)
    directions |= only(Int(direction))
    load = @blocks_in_load(shape, rank)
    pusher = @stances[shape.first_pusher + rank].pusher
    @notes.push(Note { pusher, verdict: :pushes(direction, u16(load)) })
  })

  // Pushes in one direction never conflict.
  winners = if directions.is_power_of_two() {
    due
  } else {
    bench.find_winners(
      parts_in(@parts, shape),
      strengths_in(@strengths, shape),
      due,
      edit @notes[first_note..],
    )
  }

  var step = Step {
    next: @entry_of(id),
    first_note: u32(first_note),
    first_tile: u32(first_tile),
    note_count: u8(@notes.size - first_note),
  }

  if winners == 0 { return @add_link(id, due, step) }

  bench.mover.start(parts_in(@parts, shape))
  each_bit(directions, way => {
    each_bit(winners, rank => {
      if Int(@direction_of(shape, rank)) == way { bench.mover.pick(@load_of(shape, rank)) }
    })

    bench.mover.move_picked(Direction.all[way], edit @tiles)
  })

  var strengths = copy strengths_in(@strengths, shape)
  if bench.mover.new_order() is some(order) {
    reorder(edit strengths, order)
    @orders[u32(@steps.size)] = order
    step.reorders_pushers = true
  }

  (after, extent) = bench.mover.finish()
  next = @intern(after, strengths, edit bench)
  bench.mover.recycle(after)
  step.next = @entry_of(next)
  step.tile_count = u16(@tiles.size - first_tile)
  step.shift = [i8(extent.low[0] - 1), i8(extent.low[1] - 1), i8(extent.low[2] - 1)]
  step.slack_change = slack_change_of(shape, step.shift, @shapes[next])
  @add_link(id, due, step)
}

inline fn Atlas.direction_of(self, shape: Shape, rank: Int) -> Direction {
  :movable(direction, _) = @stances[shape.first_pusher + rank].verdict else panic("it's movable")
  direction
}

inline fn Atlas.load_of(self, shape: Shape, rank: Bit) -> [u64] {
  start = shape.first_load + (shape.movable & (only(rank) - 1)).count_ones() * shape.load_size()
  @loads[start..start + shape.load_size()]
}

pub inline fn Atlas.blocks_in_load(self, shape: Shape, rank: Bit) -> Int {
  @load_of(shape, rank).sum(word => word.count_ones())
}

fn Atlas.add_link(edit self, id: ShapeId, due: PusherSet, step: Step) -> StepId {
  step_id = u32(@steps.size)
  @steps.push(step)
  @shapes[id].has_steps = true
  if @shapes[id].pusher_count <= max_linked_pushers {
    @links[@shapes[id].first_link + Int(due)] = step_id
  } else {
    @wide_links[(id, due)] = step_id
  }

  step_id
}

// Roughly how much memory it holds, in parts.
pub inline fn Atlas.weight(self) -> Size {
  @parts.size
    + @links.size
    + 2 * (@strengths.size + @loads.size)
    + 3 * (@stances.size + @notes.size)
    + 4 * @tiles.size
    + 20 * (@shapes.size + @steps.size)
}

// Puts something that each pusher has into the order that a step leaves the pushers in.
pub fn reorder<T: Plain>(edit items: [T], order: [u8]) {
  before = copy items
  for rank, old_rank in order { items[rank] = before[old_rank] }
}

inline fn parts_in(all: [Part], shape: Shape) -> [Part] {
  from all

  all[shape.first_part..shape.first_part + shape.part_count]
}

inline fn strengths_in(all: [Count], shape: Shape) -> [Count] {
  from all

  all[shape.first_pusher..shape.first_pusher + shape.pusher_count]
}
