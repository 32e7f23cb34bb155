// A whole world. Each of its blocks is in one of three places:
// - An island, if it's part of a small structure with at least two empty cells all round it.
// - The mainland, which is a Grid. That takes whatever is too large for an island, is too close to
//   the edge of the world, or changes too often, or at too great a cost, for its steps to be worth
//   remembering. choosing.stet has those tests.
// - The sketch, which gathers a run of nearby edits, so that they make one new shape and not many.
//
// Blocks can only affect each other if they touch, or would both enter one cell. So each island has
// a territory, which holds its blocks and every cell next to them. Between ticks, no territory
// overlaps another, or has a cell that's in or next to a block of the mainland.
part choosing, reclaiming, zoning

import ./atlas { Atlas, parting_gap, unknown_step }
import ./blocks { Block, Placed }
import ./bounds { Bounds, by_axis, point_of }
import ./clusters { Cluster }
import ./crowds { crowd_from }
import ./grid { Brick, BrickId, Grid, Occupied }
import ./groups
import ./islands { Errands, Islands, inland }
import ./masks { each_bit }
import ./rehearsals { learn_all_steps }
import ./report { Movement, Report }
import ./selections { Selection }
import ./shapes { ShapeId }
import ./slack { is_out_of_room, slack_between, slack_fits }
import ./space { Position }
import ./territories { IslandId, Territories }
import ./ticks { Workspace }
import ./workbench { PusherSet, Workbench }

// The atlas is pruned when it has grown by half since the last time, and by this much more.
const atlas_allowance = 1 << 17

// If pruning leaves more than the allowance, and this much for each block, the steps are forgotten
// too. The islands' present shapes always weigh less than that.
const max_weight_per_block = 64

pub type Realm {
  pub readonly islands: Islands,
  pub readonly atlas: Atlas,
  pub readonly territories: Territories,
  pub readonly mainland: Grid,
  pub readonly sketch: Cluster,
  pub readonly block_count: Size,
  pruned_weight: Size,
  ticks_since_cooling: Size,
  // What the mainland has reported, less what searching it has cost.
  mainland_work: Int,
  // Where the next search starts.
  next_brick: Size,
  // The rest is only kept so that its memory is used again.
  workspace: Workspace,
  bench: Workbench,
  errands: Errands,
  nearby: List<IslandId>,
  // The sizes of the last report's lists.
  last_sizes: (Size, Size, Size),
}
  // This is all that `ticks.run` needs in order to keep the rules.
  claim @mainland.is_sound() and @workspace.is_idle()

pub fn Realm.new() -> Realm {
  Realm {
    islands: Islands.new(),
    atlas: Atlas {},
    territories: Territories.new(),
    mainland: Grid {},
    sketch: Cluster {},
    block_count: 0,
    pruned_weight: 0,
    ticks_since_cooling: 0,
    mainland_work: 0,
    next_brick: 0,
    workspace: Workspace {},
    bench: Workbench.new(),
    errands: Errands {},
    nearby: [],
    last_sizes: (0, 0, 0),
  }
}

pub fn Realm.of_cluster(take cluster: Cluster) -> Realm {
  Realm { ..Realm.new(), block_count: cluster.parts.size, sketch: cluster }
}

// The blocks have to be in different cells.
pub fn Realm.of_mainland(blocks: [Placed]) -> Realm {
  var whole = Realm { ..Realm.new(), block_count: blocks.size }
  for each in blocks { whole.mainland.put(each) }
  for id in 0..whole.mainland.bricks.size { whole.mark_brick(u32(id)) }
  whole
}

pub fn Realm.get(self, at: Position) -> Block? {
  @sketch.get(at) else @get_from_island(at) else @mainland.get(at)
}

fn Realm.get_from_island(self, at: Position) -> Block? {
  id = try @territories.owner_of(point_of(at))
  island = @islands.list[id]
  @atlas.get(island.shape, island.corner.point(), at, rank => @islands.timer(id, rank))
}

pub fn Realm.place(edit self, at: Position, block: Block) fails Occupied {
  if @get(at) is not none { fail Occupied { at } }
  @block_count += 1
  if @mainland.has_blocks_in_brick_of(at) {
    @mainland.put(Placed { at, block })
    return @make_way(Bounds.of_cell(point_of(at)))
  }

  is_near = @sketch.bounds.grown(parting_gap).holds(Bounds.of_cell(point_of(at)))
  if is_near and @sketch.add(at, block) { return }
  @finish_sketch()
  if not @sketch.add(at, block) { panic("one block always fits") }
}

pub fn Realm.remove(edit self, at: Position) -> Block? {
  block = try @get(at)
  @block_count -= 1
  if @sketch.remove(at) is not none or @mainland.remove(at) is not none { return block }

  // Finishing the sketch may join the block's island to another, or to the mainland.
  @finish_sketch()
  if @mainland.remove(at) is not none { return block }
  id = @territories.owner_of(point_of(at)) else panic("the block is on an island")
  @territories.release(id)
  @sketch = @take_island(id)
  @sketch.remove(at)
}

// Visits the blocks in no particular order.
pub fn Realm.each_block(self, visit: fn(Placed)) {
  @sketch.each_block(visit)
  @mainland.each_block(visit)
  @islands.each_id(id => @cluster_of(id).each_block(visit))
}

pub fn Realm.to_grid(self) -> Grid {
  var all = copy @mainland
  @sketch.each_block(each => all.put(each))
  @islands.each_id(id => @cluster_of(id).each_block(each => all.put(each)))
  all
}

// Territories keep the mainland and the islands apart, so each can run the whole tick by itself.
pub fn Realm.tick(edit self) -> Report {
  @finish_sketch()
  if @islands.is_jumbled() { @regroup() }

  var report = @run_mainland()
  mainland_moves = report.movements.size
  @run_islands(edit report)
  @mend_territories(report.movements[..mainland_moves])

  // The rest only keeps later ticks quick, and memory small.
  if @is_search_due() { @search_mainland() }
  @cool_misses()
  @tidy_atlas()
  report
}

inline fn Realm.run_mainland(edit self) -> Report {
  report = ticks.run(edit @mainland, edit @workspace)
  @pay_toward_search(report)
  report
}

// Adds the islands' share to the report, and lists the strays among them.
inline fn Realm.run_islands(edit self, edit report: Report) {
  @make_room_in(edit report)
  @islands.run(@atlas, edit report, edit @errands)
  while @errands.reordered.pop() is some((id, step)) {
    @islands.reorder_timers(id, @atlas.orders[step])
  }

  while @errands.unfinished.pop() is some((id, fired)) { @finish_tick(id, fired, edit report) }
  @last_sizes = (report.pushes.size, report.jams.size, report.movements.size)
}

// A report is usually about as long as the last.
inline fn Realm.make_room_in(self, edit report: Report) {
  report.pushes.reserve(@last_sizes.0 * 5 / 4)
  report.jams.reserve(@last_sizes.1 * 5 / 4)
  report.movements.reserve(@last_sizes.2 * 5 / 4)
}

// Takes an island's step that wasn't in a table of links, and works it out if it's new.
fn Realm.finish_tick(edit self, id: IslandId, fired: PusherSet, edit report: Report) {
  shape = @islands.list[id].shape
  leaders = @atlas.leaders_of(shape, fired)
  var step = @atlas.find_step(shape, leaders)
  is_miss = step == unknown_step
  if is_miss {
    step = @atlas.add_step(shape, leaders, edit @bench)
    @islands.misses[id] += 1
  }

  @islands.take_step(id, fired, leaders, step, @atlas, edit report)
  if @needs_review(id, is_miss) { @errands.strays.push(id) }
}

fn Realm.regroup(edit self) { @territories.renumber(@islands.regroup(@atlas)) }

inline fn Realm.finish_sketch(edit self) {
  if @sketch.is_empty() { return }
  @sketch.tighten()
  @settle(replace(edit @sketch, Cluster {}))
  @tidy_atlas()
}

inline fn Realm.tidy_atlas(edit self) {
  // Pruning visits every island too, so a world that has more of them waits longer.
  allowance = @pruned_weight / 2 + atlas_allowance + @islands.list.size
  if @atlas.weight() > @pruned_weight + allowance { @prune_atlas() }
}

// Forgets the shapes that no island has, or is known to be heading for.
fn Realm.prune_atlas(edit self) {
  selection = Selection.of(@atlas, @islands.shapes_in_use(@atlas))
  selection.prune(edit @atlas)
  @islands.change_shapes(shape => @atlas.entry_of(selection.new_id(shape)))
  if @atlas.weight() > atlas_allowance + max_weight_per_block * @block_count { @forget_steps() }
  @pruned_weight = @atlas.weight()
}

// A machine that keeps coming back to its shapes could reach all its old steps, so pruning would
// keep one for every set of its pushers that has ever fired together.
fn Realm.forget_steps(edit self) {
  before = replace(edit @atlas, Atlas {})
  @islands.change_shapes(shape => {
    id = @atlas.intern(before.parts_of(shape), before.strengths_of(shape), edit @bench)
    @atlas.entry_of(id)
  })
}

pub fn Realm.cluster_of(self, id: IslandId) -> Cluster {
  island = @islands.list[id]
  @atlas.cluster_of(island.shape, island.corner.point(), @islands.timers_of(id, @atlas))
}
