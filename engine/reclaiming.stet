// Searches the mainland for blocks that can be islands again. A round of the search visits every
// brick, but is spread over many ticks, and paid for by the mainland's own work.
part of realm

// The mainland has to report this many things for each block that's searched for islands, so that
// searching takes a small share of its time even if it never finds any.
const work_per_searched_block = 32

// A search waits until it can pay for this many blocks, or for all of a smaller mainland.
const blocks_per_search = 1024

inline fn Realm.pay_toward_search(edit self, mainland_report: Report) {
  Report { pushes, jams, movements } = mainland_report
  @mainland_work += pushes.size + jams.size + movements.size
}

inline fn Realm.is_search_due(self) -> Bool {
  search_size = min(@mainland.block_count + @mainland.bricks.size, blocks_per_search)
  @mainland_work > work_per_searched_block * search_size
}

// Goes on with the round from the brick where it stopped, for as long as `mainland_work` lasts.
fn Realm.search_mainland(edit self) {
  while @mainland_work > 0 and @next_brick < @mainland.bricks.size {
    id = u32(@next_brick)
    @next_brick += 1
    looked_at = @free_crowd(id)
    @mainland_work -= work_per_searched_block * (1 + looked_at)
    @mark_brick(id)
  }

  if @mainland.block_count == 0 or @next_brick >= @mainland.bricks.size { @end_round() }
}

// The territories keep marks of where the mainland may be, and a crawler leaves a trail of stale
// ones. The end of a round is when those can be told from the rest.
fn Realm.end_round(edit self) {
  if @mainland.block_count == 0 {
    @mainland = Grid {}
    @workspace = Workspace {}
    @territories.forget_mainland()
  } else {
    // Each block has been marked during this round, by the search or as it moved or was added.
    @territories.age_mainland()
  }

  (@next_brick, @mainland_work) = (0, min(@mainland_work, 0))
}

// If a small crowd starts at this brick, it gets another try at being islands. This returns how
// many blocks it looked at.
//
// A crowd leaves all at once, or stays if it's too large. Close-packed crawlers that were half on
// the mainland would be slower than on either, since each would keep making way for the next.
fn Realm.free_crowd(edit self, first: BrickId) -> Size {
  (found, looked_at) = crowd_from(@mainland, first)
  if found is some(crowd) {
    for group in groups.groups_of(crowd, 1) { @free_group(group) }
  }

  looked_at
}

fn Realm.free_group(edit self, group: [Placed]) {
  cluster = Cluster.of(group) else return
  if not may_become_island(cluster) { return }
  if not @can_afford(@atlas.intern(cluster.parts, cluster.strengths, edit @bench)) { return }
  for each in group { _ = @mainland.remove(each.at) }
  @settle(cluster)
}

fn Realm.mark_brick(edit self, id: BrickId) {
  Brick { corner, matter, .. } = @mainland.bricks[id]
  if matter.solid != 0 {
    @territories.add_mainland(Bounds.of_mask(corner, matter.solid).grown(1))
  }
}
