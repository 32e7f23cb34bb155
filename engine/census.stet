// Divides a realm into contraptions, each of which becomes a specimen if it's small enough.
import ./atlas { Atlas, Excerpt, ShapeId, unknown_step }
import ./bounds { Point, ShortPoint, by_axis, narrow, point_of, widen }
import ./clocks { Timers }
import ./clusters { Cluster }
import ./grid { Grid }
import ./groups
import ./masks { each_cell, only }
import ./parts
import ./realm { Realm }
import ./specimens { Specimen }
import ./territories { IslandId }
import ./workbench { PusherSet, Workbench }

// Islands are at least this many cells apart, so with a gap that's less, each is divided by itself.
const island_spacing = 2

// A shape that has never run has this many steps worked out, for all its specimens to share.
const rehearsed_steps = 12

// What a World holds.
pub type Contents = specimen(Specimen) | realm(Box<Realm>)

// A specimen that's waiting for the atlas to be finished.
type Find = small(ShapeId, ShortPoint, Timers) | large(Box<Realm>)

// One contraption of a shape.
data Share { shape: ShapeId, offset: Point, pushers: PusherSet }

type Census {
  known: Atlas,
  bench: Workbench = Workbench.new(),
  finds: List<Find> = [],
  // The position of each find's first block.
  firsts: List<ShortPoint> = [],
}

// Wraps each contraption, in order of their first blocks.
pub fn contraptions_of<T>(from: Realm, gap: u8, wrap: fn(take Contents) -> T) -> List<T> {
  var census = Census { known: Atlas {} }
  if gap >= island_spacing {
    census.add_grid(from.to_grid(), gap)
  } else {
    census.add_realm(from, gap)
  }

  var order = List.filled_by(census.firsts.size, index => u32(index))
  for axis in reverse 0..3 { order.sort_by_int(index => census.firsts[index][axis]) }
  known = Frozen.of(take census.known)
  order.map(
    index => wrap(
      match replace(edit census.finds[index], :small(0, [0; 3], :short(clocks.ShortClock {}))) {
        :small(shape, corner, timers) => :specimen(Specimen { known, shape, corner, timers })
        :large(whole) => :realm(whole)
      }
    )
  )
}

fn Census.add_realm(edit self, from: Realm, gap: u8) {
  var excerpt = Excerpt.new(from.atlas), new_ids = List.filled(from.islands.list.size, u32(0))
  from.islands.each_id(id => {
    new_ids[id] = excerpt.add(from.atlas, from.islands.list[id].shape)
  })

  @known = excerpt.finish(from.atlas)

  // The sketch may touch anything, so it's divided along with the mainland and the islands near it.
  var near_sketch = List<IslandId>()
  if from.sketch.is_empty() {
    @add_grid(from.mainland, gap)
  } else {
    var loose = copy from.mainland
    from.sketch.each_block(each => loose.put(each))
    from.territories.survey(from.sketch.bounds.grown(1), edit near_sketch)
    for id in near_sketch { from.cluster_of(id).each_block(each => loose.put(each)) }
    @add_grid(loose, gap)
  }

  var shares = List<Share>(), ranges = List.filled(@known.shapes.size, (u32(0), u32(0)))
  from.islands.each_id(id => {
    if near_sketch.has(id) { return }
    island = from.islands.list[id]
    if ranges[new_ids[id]].1 == 0 {
      start = shares.size
      @divide(from, id, new_ids[id], gap, edit shares)
      ranges[new_ids[id]] = (u32(start), u32(shares.size))
    }

    (start, end) = ranges[new_ids[id]]
    for share in shares[start..end] {
      corner = by_axis(axis => island.corner.point()[axis] + share.offset[axis])
      @add_small(share.shape, corner, from.islands.copy_timers(id, share.pushers))
    }
  })
}

// Appends the contraptions of an island's shape.
fn Census.divide(
  edit self,
  from: Realm,
  id: IslandId,
  shape: ShapeId,
  gap: u8,
  edit shares: List<Share>,
) {
  all = from.atlas.parts_of(from.islands.list[id].shape)
  (count, labels) = groups.label_parts(all, gap) else {
    @rehearse(shape)
    pushers = @known.shapes[shape].all_pushers()
    return shares.push(Share { shape, offset: [0; 3], pushers })
  }

  whole = from.cluster_of(id)
  for label in 0..count {
    group = whole.select(index => labels[index] == label)
    var pushers: PusherSet = 0, rank = 0
    for index, part in all {
      if not parts.is_pusher(part) { continue }
      if labels[index] == label { pushers |= only(rank) }
      rank += 1
    }

    offset = by_axis(axis => group.bounds.low[axis] - whole.bounds.low[axis])
    shares.push(Share { shape: @intern(group), offset, pushers })
  }
}

fn Census.add_grid(edit self, from: Grid, gap: u8) {
  for group in groups.groups_of(from, gap) {
    if Cluster.of(group) is some(cluster) {
      @add_small(@intern(cluster), cluster.bounds.low, Timers.of(cluster.timers))
    } else {
      @firsts.push(narrow(point_of(group[0].at)))
      @finds.push(:large(Box.of(Realm.of_mainland(group))))
    }
  }
}

inline fn Census.add_small(edit self, shape: ShapeId, corner: Point, take timers: Timers) {
  first = @known.parts_of(shape)[0]
  @firsts.push(narrow(by_axis(axis => corner[axis] + parts.along(first, axis))))
  @finds.push(:small(shape, narrow(corner), timers))
}

fn Census.intern(edit self, cluster: Cluster) -> ShapeId {
  shape = @known.intern(cluster.parts, cluster.strengths, edit @bench)
  @rehearse(shape)
  shape
}

// If a shape has no steps yet, this adds the first few that it could take with any timers. A
// specimen can't add to the shared atlas, so otherwise each would work them out again.
fn Census.rehearse(edit self, start: ShapeId) {
  if not @known.is_untried(start) { return }
  var waiting: List<ShapeId> = [start], budget = rehearsed_steps
  while waiting.pop() is some(shape) {
    if not @known.is_untried(shape) { continue }
    leaders = @known.leaders_of(shape, @known.shapes[shape].movable)

    // This visits each subset that isn't empty.
    var due = leaders
    while due != 0 {
      if budget == 0 { return }
      budget -= 1
      if @known.find_step(shape, due) == unknown_step {
        step = @known.add_step(shape, due, edit @bench)
        next = @known.steps[step].next.shape
        if @known.shapes[next].is_whole { waiting.push(next) }
      }

      due = (due - 1) & leaders
    }
  }
}
