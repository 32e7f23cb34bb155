// A whole world. Each of its blocks is in one of three places:
// - An island, if it's part of a small structure with at least two empty cells all round it.
// - The mainland, which is a Grid. That takes whatever is too large for an island, is too close to
//   the edge of the world, or changes too often for its steps to be worth remembering.
// - The sketch, which gathers a run of nearby edits, so that they make one new shape and not many.
//
// Blocks can only affect each other if they touch, or would both enter one cell. So each island has
// a territory, which holds its blocks and every cell next to them. Between ticks, no territory
// overlaps another, or has a cell that's in or next to a block of the mainland.
import ./atlas { Atlas, is_spent, parting_gap, slack_between, unknown_step }
import ./blocks { Block, Placed }
import ./bounds { Bounds, by_axis, point_of }
import ./clusters { Cluster }
import ./grid { Grid, Occupied }
import ./groups
import ./islands { Errands, Islands }
import ./report { Report }
import ./selections { Selection }
import ./space { Position }
import ./territories { IslandId, Territories }
import ./ticks { Workspace }
import ./workbench { PusherSet, Workbench }

// An island that leaves its territory asks for this many more cells in that direction.
const look_ahead = 64

// No territory goes outside this, so an island's pushes never meet the edge of the world.
const inland = Bounds { low: [-(1 << 31); 3], high: [(1 << 31) - 1; 3] }.grown(-256)

// The atlas is pruned when it has grown by this much more than it weighed after the last pruning.
const atlas_allowance = 1 << 17

// An island with more misses than this joins the mainland. They're halved at each cooling period.
const max_misses = 200
const cooling_period = 256

// The mainland is searched for islands once it has reported this many things for each of its
// blocks, so that searching takes a small share of its time even if it never finds any.
const work_between_searches = 32

pub type Realm {
  pub readonly islands: Islands,
  pub readonly atlas: Atlas,
  pub readonly territories: Territories,
  pub readonly mainland: Grid,
  pub readonly sketch: Cluster,
  pub readonly block_count: Size,
  pruned_weight: Size,
  ticks_since_cooling: Size,
  mainland_work: Size,
  // The rest is only kept so that its memory is used again.
  workspace: Workspace,
  bench: Workbench,
  errands: Errands,
  nearby: List<IslandId>,
  // The sizes of the last report's lists.
  last_sizes: (Size, Size, Size),
}

pub fn Realm.new() -> Realm {
  Realm {
    islands: Islands.new(),
    atlas: Atlas {},
    territories: Territories.new(),
    mainland: Grid {},
    sketch: Cluster {},
    block_count: 0,
    pruned_weight: 0,
    ticks_since_cooling: 0,
    mainland_work: 0,
    workspace: Workspace {},
    bench: Workbench.new(),
    errands: Errands {},
    nearby: [],
    last_sizes: (0, 0, 0),
  }
}

pub fn Realm.of_cluster(take cluster: Cluster) -> Realm {
  Realm { ..Realm.new(), block_count: cluster.parts.size, sketch: cluster }
}

// The blocks have to be in different cells.
pub fn Realm.of_mainland(blocks: [Placed]) -> Realm {
  var whole = Realm { ..Realm.new(), block_count: blocks.size }
  for each in blocks { whole.mainland.put(each) }
  whole.mark_mainland()
  whole
}

pub fn Realm.get(self, at: Position) -> Block? {
  @sketch.get(at) else @get_from_island(at) else @mainland.get(at)
}

fn Realm.get_from_island(self, at: Position) -> Block? {
  id = try @territories.owner_of(point_of(at))
  island = @islands.list[id]
  @atlas.get(island.shape, island.corner.point(), at, rank => @islands.timer(id, rank))
}

pub fn Realm.place(edit self, at: Position, block: Block) fails Occupied {
  if @get(at) is not none { fail Occupied { at } }
  @block_count += 1
  if @mainland.has_blocks_beside(at) {
    @mainland.put(Placed { at, block })
    return @make_way(Bounds.of_cell(point_of(at)))
  }

  is_near = @sketch.bounds.grown(parting_gap).holds(Bounds.of_cell(point_of(at)))
  if is_near and @sketch.add(at, block) { return }
  @finish_sketch()
  if not @sketch.add(at, block) { panic("one block always fits") }
}

pub fn Realm.remove(edit self, at: Position) -> Block? {
  block = try @get(at)
  @block_count -= 1
  if @sketch.remove(at) is not none or @mainland.remove(at) is not none { return block }

  // Finishing the sketch may join the block's island to another, or to the mainland.
  @finish_sketch()
  if @mainland.remove(at) is not none { return block }
  id = @territories.owner_of(point_of(at)) else panic("the block is on an island")
  @territories.release(id)
  @sketch = @take_island(id)
  @sketch.remove(at)
}

// Visits the blocks in no particular order.
pub fn Realm.each_block(self, visit: fn(Placed)) {
  @sketch.each_block(visit)
  @mainland.each_block(visit)
  @islands.each_id(id => @cluster_of(id).each_block(visit))
}

pub fn Realm.to_grid(self) -> Grid {
  var all = copy @mainland
  @sketch.each_block(each => all.put(each))
  @islands.each_id(id => @cluster_of(id).each_block(each => all.put(each)))
  all
}

pub fn Realm.tick(edit self) -> Report {
  @finish_sketch()
  if @islands.is_jumbled() { @regroup() }
  var report = ticks.run(edit @mainland, edit @workspace)
  mainland_moves = report.movements.size
  @mainland_work += report.pushes.size + report.jams.size + mainland_moves

  // A report is usually about as long as the last.
  report.pushes.reserve(@last_sizes.0 * 5 / 4)
  report.jams.reserve(@last_sizes.1 * 5 / 4)
  report.movements.reserve(@last_sizes.2 * 5 / 4)
  @islands.run(@atlas, edit report, edit @errands)
  while @errands.reordered.pop() is some((id, step)) {
    @islands.reorder_timers(id, @atlas.orders[step])
  }

  for (id, _) in @errands.unfinished { @atlas.prefetch(@islands.list[id].shape) }
  while @errands.unfinished.pop() is some((id, fired)) { @finish_tick(id, fired, edit report) }

  // The strays all leave first, so that every territory that's left does hold its island.
  for id in @errands.strays { @territories.prefetch(@territories.of(id)) }
  for id in @errands.strays { @territories.prefetch(@territory_wanted_by(id)) }
  for id in @errands.strays { @territories.release(id) }
  for movement in report.movements[..mainland_moves] {
    @make_way(Bounds.of_mask(movement.corner, movement.cells).grown(1))
  }

  while @errands.strays.pop() is some(id) { @rehome(id) }
  if @mainland_work > work_between_searches * (@mainland.block_count + @mainland.bricks.size) {
    @free_islands()
  }

  @cool()
  @tidy_atlas()
  @last_sizes = (report.pushes.size, report.jams.size, report.movements.size)
  report
}

fn Realm.finish_tick(edit self, id: IslandId, fired: PusherSet, edit report: Report) {
  shape = @islands.list[id].shape
  leaders = @atlas.leaders_of(shape, fired)
  var step = @atlas.find_step(shape, leaders)
  if step == unknown_step {
    step = @atlas.add_step(shape, leaders, edit @bench)
    @islands.misses[id] += 1
  }

  @islands.take_step(id, fired, leaders, step, @atlas, edit report)
  if is_spent(@islands.list[id].slack) or @islands.misses[id] > max_misses {
    @errands.strays.push(id)
  }
}

fn Realm.regroup(edit self) { @territories.renumber(@islands.regroup(@atlas)) }

inline fn Realm.cool(edit self) {
  @ticks_since_cooling += 1
  if @ticks_since_cooling < cooling_period { return }
  @ticks_since_cooling = 0
  for edit misses in @islands.misses { misses /= 2 }
}

// Gives each small group of the mainland another try at being an island.
fn Realm.free_islands(edit self) {
  @mainland_work = 0
  var freed = List<Cluster>()
  for group in groups.groups_of(@mainland, 1, clusters.max_blocks) {
    freed.push(Cluster.of(group) else continue)
    for each in group { _ = @mainland.remove(each.at) }
  }

  if @mainland.block_count == 0 {
    @mainland = Grid {}
    @workspace = Workspace {}
  }

  @mark_mainland()
  for cluster in take freed { @settle(cluster) }
}

// The marks are only ever added to between calls of this, so a crawler leaves a trail of them.
fn Realm.mark_mainland(edit self) {
  @territories.forget_mainland()
  for brick in @mainland.bricks {
    if brick.matter.solid == 0 { continue }
    @territories.add_mainland(Bounds.of_mask(brick.corner, brick.matter.solid).grown(1))
  }
}

// A stray asks for a territory that reaches a long way in the direction that it left by.
fn Realm.territory_wanted_by(self, id: IslandId) -> Bounds {
  core = @core_of(id)
  var wanted = @territories.of(id)
  for axis in 0..3 {
    (low, high) = (core.low[axis], core.high[axis])
    (is_below, is_above) = (low < wanted.low[axis], high > wanted.high[axis])
    wanted.low[axis] = if is_below {
      low - look_ahead
    } else {
      max(wanted.low[axis], low - if is_above { 1 } else { look_ahead })
    }

    wanted.high[axis] = if is_above {
      high + look_ahead
    } else {
      min(wanted.high[axis], high + if is_below { 1 } else { look_ahead })
    }
  }

  wanted
}

fn Realm.rehome(edit self, id: IslandId) {
  (core, wanted) = (@core_of(id), @territory_wanted_by(id))
  if @atlas.shapes[@islands.list[id].shape].is_whole
      and @islands.misses[id] <= max_misses
      and @find_site(core, wanted) is :free(territory) {
    @assign(id, territory)
  } else {
    @settle(@take_island(id))
  }
}

inline fn Realm.finish_sketch(edit self) {
  if @sketch.is_empty() { return }
  @sketch.tighten()
  @settle(replace(edit @sketch, Cluster {}))
  @tidy_atlas()
}

inline fn Realm.tidy_atlas(edit self) {
  if @atlas.weight() > @pruned_weight + @pruned_weight / 2 + atlas_allowance { @prune_atlas() }
}

// Forgets the shapes that no island has, or is known to be heading for.
fn Realm.prune_atlas(edit self) {
  selection = Selection.of(@atlas, @islands.shapes_in_use(@atlas))
  selection.prune(edit @atlas)
  @islands.change_shapes(shape => @atlas.entry_of(selection.new_id(shape)))
  @pruned_weight = @atlas.weight()
}

// Makes some loose blocks into islands, or adds them to whatever they're near.
fn Realm.settle(edit self, take cluster: Cluster) {
  var whole = cluster
  if whole.find_gap(parting_gap) is some(gap) {
    (below, above) = whole.cut(gap)
    @settle(below)
    return @settle(above)
  }

  while whole.misses <= max_misses
      and clusters.fits(whole.bounds, whole.parts.size, whole.timers.size) {
    core = whole.bounds.grown(1)
    match @find_site(core, core.grown(1)) {
      :free(territory) => {
        shape = @atlas.intern(whole.parts, whole.strengths, edit @bench)
        id = @islands.add(@atlas.entry_of(shape), whole.bounds.low, take whole.timers)
        @islands.misses[id] = u8(whole.misses + 1)
        return @assign(id, territory)
      }
      :beside(id) => {
        @territories.release(id)
        neighbor = @take_island(id)
        if not whole.can_absorb(neighbor) {
          @add_to_mainland(neighbor)
          break
        }

        whole.absorb(neighbor)
      }
      :unfit => break
    }
  }

  @add_to_mainland(whole)
}

type Site = free(Bounds) | beside(IslandId) | unfit

// Finds as much of the wanted box as is free, which has to include the core. Other islands give up
// any part of the core that they aren't using.
fn Realm.find_site(edit self, core: Bounds, wanted: Bounds) -> Site {
  if not inland.holds(wanted) { return :unfit }
  var site = wanted
  @territories.survey(wanted, edit @nearby)
  if @territories.may_have_mainland(wanted) {
    if @mainland.has_block_in(core.grown(1)) { return :unfit }
    if @mainland.has_block_in(wanted.grown(1)) { site = core }
  }

  for index in 0..@nearby.size {
    id = @nearby[index]
    if @territories.of(id).overlaps(core) {
      if @core_of(id).overlaps(core) { return :beside(id) }
      @shrink(id, core)
    }

    site = site.clear_of(@territories.of(id), core)
  }

  :free(site)
}

fn Realm.add_to_mainland(edit self, cluster: Cluster) {
  cluster.each_block(each => @mainland.put(each))
  @make_way(cluster.bounds)
}

// Clears the territories away from a box that has blocks of the mainland in it. An island that's
// too close joins the mainland. That can't crowd any other, since it's still inside its territory.
fn Realm.make_way(edit self, bounds: Bounds) {
  needed = bounds.grown(1)
  @territories.add_mainland(needed)
  @territories.survey(needed, edit @nearby)
  if @nearby.is_empty() { return }
  for id in @nearby.take() {
    if not @core_of(id).overlaps(needed) {
      @shrink(id, needed)
      continue
    }

    @territories.release(id)
    @add_to_mainland(@take_island(id))
  }
}

fn Realm.shrink(edit self, id: IslandId, obstacle: Bounds) {
  @territories.release(id)
  @assign(id, @territories.of(id).clear_of(obstacle, @core_of(id)))
}

fn Realm.assign(edit self, id: IslandId, territory: Bounds) {
  @territories.assign(id, territory)
  @islands.list[id].slack = slack_between(@core_of(id), territory)
}

// The island must have released its territory.
fn Realm.take_island(edit self, id: IslandId) -> Cluster {
  cluster = Cluster { ..@cluster_of(id), misses: @islands.misses[id] }
  @islands.remove(id)
  cluster
}

pub fn Realm.cluster_of(self, id: IslandId) -> Cluster {
  island = @islands.list[id]
  @atlas.cluster_of(island.shape, island.corner.point(), @islands.timers_of(id, @atlas))
}

inline fn Realm.bounds_of(self, id: IslandId) -> Bounds {
  island = @islands.list[id]
  @atlas.shapes[island.shape].bounds_at(island.corner.point())
}

// The least territory that an island could have.
pub inline fn Realm.core_of(self, id: IslandId) -> Bounds { @bounds_of(id).grown(1) }
