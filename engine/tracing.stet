// Ties each pusher that fires to its whole load, however heavy that is and whatever jams it.
//
// A load is traced a lump at a time. A lump is some sticky blocks that are glued together, or one
// block of another kind, so a load has either all of it or none. Whichever pusher has it, it takes
// the same neighbors along. So it's tied to them when a load first reaches it, and after that a
// huge wall costs no more than one block.
part of machines

data Lump {
  // The range of the web's links that it takes along.
  start: Size,
  end: Size,
  // The last pusher whose load reached it.
  visitor: BlockId? = none,
  // Where that pusher's search put it in the web's `unfinished`.
  rank: Size = 0,
  // All that it leads to has been in a load, so no other pusher need go this way.
  is_finished: Bool = false,
}

// A lump on the path of a depth-first search, with the range of links that's left to follow.
data Visit {
  next: Size,
  end: Size,
  rank: Size,
  // The least rank of an unfinished lump that it's known to lead to, or -1 for the pusher itself.
  least_rank: Int,
}

// The lumps that have been reached by this tick's loads in one direction.
type Web {
  lumps: List<Lump> = [],
  // The cells of blocks that are taken along. None has an anchor.
  links: List<Slot> = [],
  // For each block, the serial number of its last lump. Those below `first_serial` are out of date,
  // so clearing the web needn't touch this.
  serials: List<Int>,
  first_serial: Int = 0,
  // The lumps that the present search has reached and not finished.
  unfinished: List<Size> = [],
  // The rest is only kept so that its memory is used again.
  path: List<Visit> = [],
  seeds: List<Slot> = [],
}

fn Web.new(block_count: Size) -> Web { Web { serials: List.filled(block_count, -1) } }

inline fn Web.lump_of(self, id: BlockId) -> Size? { Size.of(@serials[id] - @first_serial) }

inline fn Web.visitor_of(self, id: BlockId) -> BlockId? { @lumps[try @lump_of(id)].visitor }

inline fn Web.finish_from(edit self, rank: Size) {
  for index in @unfinished[rank..] { @lumps[index].is_finished = true }
  @unfinished.truncate(rank)
}

fn Web.clear(edit self) {
  @first_serial += @lumps.size
  @lumps.clear()
  @links.clear()
}

// Nothing beyond a pusher is in its own load, but it may be in another's. So a lump that leads back
// to the pusher is left for others to search again. Tarjan's algorithm finishes all the rest.
fn Watch.tie_load(edit self, from: Mounted) {
  pusher = @id_of(from)
  (brick, front) = front_of(@grid.bricks, from)
  start = @web.links.size
  @meet(pusher, brick, front & @grid.bricks[brick].matter.solid)
  var visit = Visit { next: start, end: @web.links.size, rank: 0, least_rank: 0 }
  loop {
    if visit.next == visit.end {
      if visit.least_rank == visit.rank { @web.finish_from(visit.rank) }
      parent = @web.path.pop() else break
      visit = Visit { ..parent, least_rank: min(parent.least_rank, visit.least_rank) }
      continue
    }

    slot = @web.links[visit.next]
    visit.next += 1
    id = @tags.at(slot)
    if id == pusher {
      visit.least_rank = -1
      continue
    }

    index = @web.lump_of(id) else { @add_lump(slot, from.pusher.facing) }
    edit lump = @web.lumps[index]
    if lump.is_finished { continue }
    if lump.visitor == pusher {
      visit.least_rank = min(visit.least_rank, lump.rank)
      continue
    }

    (lump.visitor, lump.rank) = (pusher, @web.unfinished.size)
    @web.unfinished.push(index)
    @web.path.push(visit)
    visit = Visit { next: lump.start, end: lump.end, rank: lump.rank, least_rank: lump.rank }
  }

  // If two pushers are in each other's loads, then each has searched beyond the other.
  if @web.visitor_of(pusher) is some(other) and @web.visitor_of(other) == pusher {
    @web.finish_from(0)
  }

  @web.unfinished.clear()
}

// Finds the lump of a block that's in a load, and ties it together and to all that it takes along.
fn Watch.add_lump(edit self, first: Slot, push: Direction) -> Size {
  (id, index, start) = (@tags.at(first), @web.lumps.size, @web.links.size)
  is_sticky = has(@grid.bricks[first.brick].matter.sticky, first.cell)
  @web.seeds.push(first)
  while @web.seeds.pop() is some(seed) {
    if @web.lump_of(@tags.at(seed)) is not none { continue }
    matter = @grid.bricks[seed.brick].matter
    members = if is_sticky { matter.sticky } else { only(seed.cell) }
    reached = flood(matter, only(seed.cell), ~members, push, true)
    each_cell(reached & members, cell => {
      member = @tags.at(Slot { ..seed, cell })
      @web.serials[member] = @web.first_serial + index
      @ties.tie(id, member)
    })

    @meet(id, seed.brick, reached & ~members)
    for side in Direction.all {
      brick = @grid.bricks[seed.brick].neighbor(side)
      beyond = @grid.bricks[brick].matter
      dragged = matter.dragged_across(reached & members, side, side == push, beyond)
      more = if is_sticky { dragged & beyond.sticky } else { 0 }
      each_cell(more, cell => @web.seeds.push(Slot { brick, cell }))
      @meet(id, brick, dragged & ~more)
    }
  }

  @web.lumps.push(Lump { start, end: @web.links.size })
  index
}

// Notes that a block takes along those in some cells, or is stopped by them if they're anchors.
inline fn Watch.meet(edit self, id: BlockId, brick: BrickId, cells: Mask) {
  each_cell(cells, cell => {
    if has(@grid.bricks[brick].matter.anchors(), cell) {
      @stops.add((@ties.leader_of(id), position_of(@grid.bricks[brick].corner, cell)))
    } else {
      @ties.tie(id, @tags.at(Slot { brick, cell }))
      @web.links.push(Slot { brick, cell })
    }
  })
}
