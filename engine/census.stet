// Divides a realm into contraptions, each of which becomes a specimen if it's small enough. So does
// each of a list of machines.
import ./atlas { Atlas }
import ./blocks { Placed }
import ./bounds { Bounds, Point, ShortPoint, by_axis, narrow, point_of, widen }
import ./clocks { Timers }
import ./clusters { Cluster }
import ./grid { Grid }
import ./groups
import ./machines { Machine }
import ./masks { only }
import ./parts
import ./realm { Realm }
import ./rehearsals { learn_first_steps }
import ./selections { Selection }
import ./shapes { ShapeId }
import ./specimens { Specimen }
import ./territories { IslandId }
import ./workbench { PusherSet, Workbench }

// At least this many cells lie between islands, so with a smaller gap each is divided by itself.
const island_spacing = 2

// What a World holds.
pub type Contents = specimen(Specimen) | realm(Box<Realm>)

// A contraption that has been found, by the position of its first block.
data Find { first: ShortPoint, source: Source }

// Either an island and an index into `shares`, or an index into `others`.
type Source = island(IslandId, u32) | other(u32)

// One contraption of a shape, and which of the shape's pushers it has.
data Share { shape: ShapeId, offset: ShortPoint, pushers: PusherSet }

// A contraption that wasn't taken from an island.
type Other = small(ShapeId, ShortPoint, Timers) | large(Box<Realm>)

type Census {
  known: Atlas = Atlas {},
  bench: Workbench = Workbench.new(),
  finds: List<Find> = [],
  shares: List<Share> = [],
  others: List<Other?> = [],
}

// Wraps each contraption, in order of their first blocks.
pub fn contraptions_of<T>(from: Realm, gap: u8, wrap: fn(take Contents) -> T) -> List<T> {
  var census = Census {}
  if gap >= island_spacing {
    census.add_grid(from.to_grid(), gap)
  } else {
    census.add_realm(from, gap)
  }

  sort_finds(edit census.finds)
  known = Frozen.of(take census.known)
  census.finds.map(find => {
    contents: Contents = match find.source {
      :island(id, index) => {
        Share { shape, offset, pushers } = census.shares[index]
        corner = narrow(by_axis(axis => from.islands.list[id].corner.point()[axis] + offset[axis]))
        :specimen(Specimen { known, shape, corner, timers: from.islands.copy_timers(id, pushers) })
      }
      :other(index) =>
        contents_of(census.others[index].take() else panic("each is found once"), known)
    }

    wrap(contents)
  })
}

// Wraps each machine, in the order that they're given.
pub fn wrap_machines<T>(machines: [Machine], wrap: fn(take Contents) -> T) -> List<T> {
  var census = Census {}, wrapped = List<T>()
  others = machines.map(machine => census.other_of(machine.blocks))
  known = Frozen.of(take census.known)
  for other in take others { wrapped.push(wrap(contents_of(other, known))) }
  wrapped
}

inline fn contents_of(take other: Other, known: Frozen<Atlas>) -> Contents {
  match take other {
    :small(shape, corner, timers) => :specimen(Specimen { known, shape, corner, timers })
    :large(whole) => :realm(whole)
  }
}

// In a world that's less than 2^21 cells across, a whole position fits in one key.
fn sort_finds(edit finds: [Find]) {
  if finds.is_empty() { return }
  var extent = Bounds.of_cell(widen(finds[0].first))
  for find in finds { extent = extent.joined(Bounds.of_cell(widen(find.first))) }
  if extent.longest_side() >= 1 << 21 {
    return finds.sort_by(find => (find.first[0], find.first[1], find.first[2]))
  }

  finds.sort_by_int(find => {
    [x, y, z] = by_axis(axis => find.first[axis] - extent.low[axis])
    (x * extent.width(1) + y) * extent.width(2) + z
  })
}

fn Census.add_realm(edit self, from: Realm, gap: u8) {
  selection = Selection.of(from.atlas, from.islands.shapes_in_use(from.atlas))
  @known = selection.excerpt(from.atlas)

  // For each shape that has been divided, the range of its shares.
  var ranges = List.filled(@known.shapes.size, (u32(0), u32(0)))
  near_sketch = @add_loose_blocks(from, gap)
  @finds.reserve(from.islands.list.size * 5 / 4)
  from.islands.each_id(id => {
    if near_sketch.has(id) { return }
    island = from.islands.list[id]
    shape = selection.new_id(island.shape)
    if ranges[shape].1 == 0 {
      start = @shares.size
      @divide(from, id, shape, gap)
      ranges[shape] = (u32(start), u32(@shares.size))
    }

    for index in ranges[shape].0..ranges[shape].1 {
      share = @shares[index]
      corner = by_axis(axis => island.corner.point()[axis] + share.offset[axis])
      @add_find(share.shape, corner, :island(id, u32(index)))
    }
  })
}

// The sketch may touch anything, so it's divided along with the mainland and the islands near it.
// This returns those islands.
fn Census.add_loose_blocks(edit self, from: Realm, gap: u8) -> Set<IslandId> {
  var near_sketch = List<IslandId>()
  if from.sketch.is_empty() {
    @add_grid(from.mainland, gap)
  } else {
    var loose = copy from.mainland
    from.sketch.each_block(each => loose.put(each))
    from.territories.survey(from.sketch.bounds.grown(1), edit near_sketch)
    for id in near_sketch { from.cluster_of(id).each_block(each => loose.put(each)) }
    @add_grid(loose, gap)
  }

  Set.of(near_sketch)
}

// Adds the shares of an island's shape, which has the given id in the new atlas.
fn Census.divide(edit self, from: Realm, id: IslandId, shape: ShapeId, gap: u8) {
  (count, labels) = groups.label_parts(@known.parts_of(shape), gap) else {
    @rehearse(shape)
    return @shares.push(Share {
      shape,
      offset: [0; 3],
      pushers: @known.shapes[shape].all_pushers(),
    })
  }

  whole = from.cluster_of(id)
  var pushers = List.filled(count, PusherSet(0)), rank = 0
  for index, part in whole.parts {
    if not parts.is_pusher(part) { continue }
    pushers[labels[index]] |= only(rank)
    rank += 1
  }

  for label in 0..count {
    group = whole.select(index => labels[index] == label)
    offset = narrow(by_axis(axis => group.bounds.low[axis] - whole.bounds.low[axis]))
    @shares.push(Share { shape: @intern(group), offset, pushers: pushers[label] })
  }
}

fn Census.add_grid(edit self, from: Grid, gap: u8) {
  for group in groups.groups_of(from, gap) {
    @finds.push(Find { first: narrow(point_of(group[0].at)), source: :other(u32(@others.size)) })
    other = @other_of(group)
    @others.push(other)
  }
}

fn Census.other_of(edit self, group: [Placed]) -> Other {
  if Cluster.of(group) is some(cluster) {
    :small(@intern(cluster), narrow(cluster.bounds.low), Timers.of(cluster.timers))
  } else {
    :large(Box.of(Realm.of_mainland(group)))
  }
}

inline fn Census.add_find(edit self, shape: ShapeId, corner: Point, source: Source) {
  first = @known.parts_of(shape)[0]
  @finds.push(Find {
    first: narrow(by_axis(axis => corner[axis] + parts.along(first, axis))),
    source,
  })
}

fn Census.intern(edit self, cluster: Cluster) -> ShapeId {
  shape = @known.intern(cluster.parts, cluster.strengths, edit @bench)
  @rehearse(shape)
  shape
}

// A specimen can't add to the shared atlas, so each would work out again the steps that it lacks.
inline fn Census.rehearse(edit self, shape: ShapeId) {
  learn_first_steps(edit @known, shape, edit @bench)
}
