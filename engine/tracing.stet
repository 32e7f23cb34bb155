// Ties each pusher that fires to its whole load, however heavy that is and whatever jams it.
//
// A load is traced a lump at a time. A lump is some sticky blocks that are glued together, or one
// block of another kind, so a load has either all of it or none. Whichever pusher has it, it takes
// the same neighbors along. So it's tied to them when a load first reaches it, and after that a
// huge wall costs no more than one block.
part of machines

data Lump {
  // The range of the web's links that it takes along.
  start: Size,
  end: Size,
  // The last pusher whose load reached it.
  visitor: BlockId? = none,
}

// The lumps that have been reached by this tick's loads in one direction.
type Web {
  lumps: List<Lump> = [],
  // The cells of blocks that are taken along. None has an anchor.
  links: List<Slot> = [],
  // For each block, the serial number of its last lump. Those below `first_serial` are out of date,
  // so clearing the web needn't touch this.
  serials: List<Int>,
  first_serial: Int = 0,
  // The rest is only kept so that its memory is used again.
  waiting: List<Slot> = [],
  seeds: List<Slot> = [],
}

fn Web.new(block_count: Size) -> Web { Web { serials: List.filled(block_count, -1) } }

inline fn Web.lump_of(self, id: BlockId) -> Size? { Size.of(@serials[id] - @first_serial) }

fn Web.clear(edit self) {
  @first_serial += @lumps.size
  @lumps.clear()
  @links.clear()
}

fn Watch.tie_load(edit self, from: Mounted) {
  pusher = @id_of(from)
  (brick, front) = front_of(@grid.bricks, from)
  start = @web.links.size
  @meet(pusher, brick, front & @grid.bricks[brick].matter.solid)
  @web.waiting.extend(@web.links[start..])
  while @web.waiting.pop() is some(slot) {
    // Nothing beyond the pusher itself is in its load.
    id = @tags.at(slot)
    if id == pusher { continue }
    index = @web.lump_of(id) else { @add_lump(slot, from.pusher.facing) }
    edit lump = @web.lumps[index]
    if lump.visitor == pusher { continue }
    lump.visitor = pusher
    @web.waiting.extend(@web.links[lump.start..lump.end])
  }
}

// Finds the lump of a block that's in a load, and ties it together and to all that it takes along.
fn Watch.add_lump(edit self, first: Slot, push: Direction) -> Size {
  (id, index, start) = (@tags.at(first), @web.lumps.size, @web.links.size)
  is_sticky = has(@grid.bricks[first.brick].matter.sticky, first.cell)
  @web.seeds.push(first)
  while @web.seeds.pop() is some(seed) {
    if @web.lump_of(@tags.at(seed)) is not none { continue }
    matter = @grid.bricks[seed.brick].matter
    members = if is_sticky { matter.sticky } else { only(seed.cell) }
    reached = flood(matter, only(seed.cell), ~members, push, true)
    each_cell(reached & members, cell => {
      member = @tags.at(Slot { ..seed, cell })
      @web.serials[member] = @web.first_serial + index
      @ties.tie(id, member)
    })

    @meet(id, seed.brick, reached & ~members)
    for side in Direction.all {
      brick = @grid.bricks[seed.brick].neighbor(side)
      beyond = @grid.bricks[brick].matter
      dragged = matter.dragged_across(reached & members, side, side == push, beyond)
      more = if is_sticky { dragged & beyond.sticky } else { 0 }
      each_cell(more, cell => @web.seeds.push(Slot { brick, cell }))
      @meet(id, brick, dragged & ~more)
    }
  }

  @web.lumps.push(Lump { start, end: @web.links.size })
  index
}

// Notes that a block takes along those in some cells, or is stopped by them if they're anchors.
inline fn Watch.meet(edit self, id: BlockId, brick: BrickId, cells: Mask) {
  each_cell(cells, cell => {
    if has(@grid.bricks[brick].matter.anchors(), cell) {
      @stops.add((@ties.leader_of(id), position_of(@grid.bricks[brick].corner, cell)))
    } else {
      @ties.tie(id, @tags.at(Slot { brick, cell }))
      @web.links.push(Slot { brick, cell })
    }
  })
}
