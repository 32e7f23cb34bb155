// Says whether a structure belongs on an island or the mainland, which only affects speed.
//
// An island has to pass `is_eligible` and then `can_afford`, and zoning.stet has to find it a site.
// The two tests are apart because only the second needs a shape, and that's costly to work out.
part of realm

// A miss is a shape or step that had to be worked out, which costs several times as much as running
// it in a Grid. An island with more than this joins the mainland. They're halved after each
// `cooling_period` of ticks.
const max_misses = 200
const cooling_period = 256

// A shape is bulky if it has more blocks than this, and this many more for each of its pushers and
// for each block of its average load.
const base_bulk = 32
const bulk_per_mover = 4

// An island fits in one cluster, doesn't change too often, and is clear of the edge of the world.
inline fn is_eligible(fits: Bool, misses: Int, territory: Bounds) -> Bool {
  fits and misses <= max_misses and inland.holds(territory)
}

// Whether loose blocks that have no parting gap are eligible.
inline fn may_become_island(cluster: Cluster) -> Bool {
  fits = clusters.fits(cluster.bounds, cluster.parts.size, cluster.timers.size)
  is_eligible(fits, cluster.misses, first_territory_of(cluster))
}

// Whether an island would still be eligible in a new territory.
inline fn Realm.may_stay_island(self, id: IslandId, territory: Bounds) -> Bool {
  is_eligible(@atlas.shapes[@islands.list[id].shape].is_whole, @islands.misses[id], territory)
}

// Every island may need a new step in the same tick, and bulky ones would then take many frames. So
// a bulky shape is only an island if all its steps can be worked out now, and this does that.
fn Realm.can_afford(edit self, shape: ShapeId) -> Bool {
  not @is_bulky(shape) or learn_all_steps(edit @atlas, shape, edit @bench)
}

// Whether an island that has just taken a step may no longer pass those tests. It still fits, and
// is clear of the edge, for as long as it has room. Its bulk only costs anything in a miss.
inline fn Realm.needs_review(self, id: IslandId, was_miss: Bool) -> Bool {
  island = @islands.list[id]
  is_out_of_room(island.slack)
    or @islands.misses[id] > max_misses
    or (was_miss and @is_bulky(island.shape))
}

// Working out a step visits every block of a shape, and a Grid only visits the pushers and their
// loads. This says whether a step could cost out of all proportion, as it does for a small machine
// on a floor.
fn Realm.is_bulky(self, id: ShapeId) -> Bool {
  shape = @atlas.shapes[id]
  excess = Int(shape.part_count) - base_bulk - bulk_per_mover * Int(shape.pusher_count)
  if excess <= 0 { return false }
  var total_load = 0
  each_bit(shape.movable, rank => { total_load += @atlas.blocks_in_load(shape, rank) })
  excess * shape.movable.count_ones() > bulk_per_mover * total_load
}

inline fn Realm.cool_misses(edit self) {
  @ticks_since_cooling += 1
  if @ticks_since_cooling < cooling_period { return }
  @ticks_since_cooling = 0
  for edit misses in @islands.misses { misses /= 2 }
}
