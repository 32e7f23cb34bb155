// Moves blocks between islands and the mainland, and keeps the islands' territories apart.
part of realm

// An island that leaves its territory asks for this many more cells in that direction.
const look_ahead = 64

// Puts the territories right after a tick, in which islands may have strayed from theirs, and the
// mainland may have moved into some.
inline fn Realm.mend_territories(edit self, mainland_moves: [Movement]) {
  @prefetch_for_strays()

  // The strays all leave first, so that every territory that's left does hold its island.
  for id in @errands.strays { @territories.release(id) }
  for movement in mainland_moves {
    @make_way(Bounds.of_mask(movement.corner, movement.cells).grown(1))
  }

  while @errands.strays.pop() is some(id) { @rehome(id) }
}

inline fn Realm.prefetch_for_strays(self) {
  for id in @errands.strays { @territories.prefetch(@territories.of(id)) }
  for id in @errands.strays { @territories.prefetch(@territory_wanted_by(id)) }
}

// Makes some loose blocks into islands, or adds them to whatever they're near.
fn Realm.settle(edit self, take cluster: Cluster) {
  var next = cluster, waiting = List<Cluster>()
  loop {
    if next.find_gap(parting_gap) is some(gap) {
      (below, above) = next.cut(gap)
      waiting.push(above)
      next = below
    } else {
      @settle_whole(next)
      next = waiting.pop() else return
    }
  }
}

// The cluster has no parting gap, and joining it to a neighbor can't make one.
fn Realm.settle_whole(edit self, take cluster: Cluster) {
  var whole = cluster
  while may_become_island(whole) {
    match @find_site(whole.bounds.grown(1), first_territory_of(whole)) {
      :free(territory) => {
        shape = @atlas.intern(whole.parts, whole.strengths, edit @bench)
        known_steps = @atlas.steps.size
        if not @can_afford(shape) { break }
        id = @islands.add(@atlas.entry_of(shape), whole.bounds.low, whole.timers)
        @islands.misses[id] = u8(whole.misses + 1 + @atlas.steps.size - known_steps)
        return @assign(id, territory)
      }
      :crowded => if not @absorb_neighbors(edit whole) { break }
      :beside_mainland => break
    }
  }

  @add_to_mainland(whole)
}

// Joins a cluster to each island that's too close to it. It stops and returns false at one that
// doesn't fit, which goes to the mainland.
fn Realm.absorb_neighbors(edit self, edit whole: Cluster) -> Bool {
  core = whole.bounds.grown(1)
  @territories.survey(core, edit @nearby)
  for id in @nearby.filter(id => @core_of(id).overlaps(core)) {
    @territories.release(id)
    neighbor = @take_island(id)
    if not whole.can_absorb(neighbor) {
      @add_to_mainland(neighbor)
      return false
    }

    whole.absorb(neighbor)
  }

  true
}

type Site = free(Bounds) | crowded | beside_mainland

// Finds as much of the wanted box as is free, which has to include the core. Other islands give up
// any part of the core that they aren't using.
fn Realm.find_site(edit self, core: Bounds, wanted: Bounds) -> Site {
  var site = wanted
  @territories.survey(wanted, edit @nearby)
  if @territories.may_have_mainland(wanted) {
    if @mainland.has_block_in(core.grown(1)) { return :beside_mainland }
    site = @mainland.clear_part_of(wanted, core)
  }

  for index in 0..@nearby.size {
    id = @nearby[index]
    if @territories.of(id).overlaps(core) {
      if @core_of(id).overlaps(core) { return :crowded }
      @shrink(id, core)
    }

    site = site.clear_of(@territories.of(id), core)
  }

  // An island's blocks aren't checked as they move, so this is what keeps them from any others.
  if not wanted.holds(site) or not @is_vacant(site, @nearby) { panic("the site is in use") }
  :free(site)
}

// Whether a box is clear of some islands' territories, and of the cells in and next to the
// mainland's blocks.
inline fn Realm.is_vacant(self, bounds: Bounds, neighbors: [IslandId]) -> Bool {
  neighbors.all(id => not @territories.of(id).overlaps(bounds))
    and not (@territories.may_have_mainland(bounds) and @mainland.has_block_in(bounds.grown(1)))
}

fn Realm.add_to_mainland(edit self, cluster: Cluster) {
  cluster.each_block(each => @mainland.put(each))
  @make_way(cluster.bounds)
}

// Clears the territories away from a box that has blocks of the mainland in it. An island that's
// too close joins the mainland. That can't crowd any other, since it's still inside its territory.
fn Realm.make_way(edit self, bounds: Bounds) {
  needed = bounds.grown(1)
  @territories.add_mainland(needed)
  @territories.survey(needed, edit @nearby)
  if @nearby.is_empty() { return }
  for id in @nearby.take() {
    if not @core_of(id).overlaps(needed) {
      @shrink(id, needed)
      continue
    }

    @territories.release(id)
    cluster = @take_island(id)
    cluster.each_block(each => @mainland.put(each))
    @territories.add_mainland(cluster.bounds.grown(1))
  }
}

fn Realm.shrink(edit self, id: IslandId, obstacle: Bounds) {
  @territories.release(id)
  @assign(id, @territories.of(id).clear_of(obstacle, @core_of(id)))
}

fn Realm.assign(edit self, id: IslandId, territory: Bounds) {
  core = @core_of(id)
  if not slack_fits(core, territory) { panic("an island doesn't fit its territory") }
  @territories.assign(id, territory)
  @islands.list[id].slack = slack_between(core, territory)
}

// The island must have released its territory.
fn Realm.take_island(edit self, id: IslandId) -> Cluster {
  cluster = Cluster { ..@cluster_of(id), misses: @islands.misses[id] }
  @islands.remove(id)
  cluster
}

// A new island asks for just a cell more than it needs on each side.
inline fn first_territory_of(cluster: Cluster) -> Bounds { cluster.bounds.grown(2) }

// A stray asks for a territory that reaches a long way in the direction that it left by.
fn Realm.territory_wanted_by(self, id: IslandId) -> Bounds {
  core = @core_of(id)
  var wanted = @territories.of(id)
  for axis in 0..3 {
    (low, high) = (core.low[axis], core.high[axis])
    (is_below, is_above) = (low < wanted.low[axis], high > wanted.high[axis])
    wanted.low[axis] = if is_below {
      low - look_ahead
    } else {
      max(wanted.low[axis], low - if is_above { 1 } else { look_ahead })
    }

    wanted.high[axis] = if is_above {
      high + look_ahead
    } else {
      min(wanted.high[axis], high + if is_below { 1 } else { look_ahead })
    }
  }

  wanted
}

// Finds a stray a new territory. If it can't stay as it is, its blocks are settled afresh.
fn Realm.rehome(edit self, id: IslandId) {
  wanted = @territory_wanted_by(id)
  if @may_stay_island(id, wanted)
      and @can_afford(@islands.list[id].shape)
      and @find_site(@core_of(id), wanted) is :free(territory) {
    @assign(id, territory)
  } else {
    @settle(@take_island(id))
  }
}

// The least territory that an island could have.
inline fn Realm.core_of(self, id: IslandId) -> Bounds {
  island = @islands.list[id]
  @atlas.shapes[island.shape].bounds_at(island.corner.point()).grown(1)
}
