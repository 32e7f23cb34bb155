// Divides a world into machines, by running a copy of it and noting which blocks work together.
//
// The copy is one plain Grid, since an island's remembered steps don't say what a jammed load was.
part tracing

import ./blocks { Count, Placed }
import ./conflicts { Attempt }
import ./grid { BrickId, Grid, Mounted }
import ./loads { flood, front_of }
import ./masks { Mask, each_cell, has, only, position_of, step_across, step_within }
import ./space { Direction, Position }
import ./tags { Slot, Tags }
import ./ticks { Workspace }
import ./ties { BlockId, Ties }

pub data Machine {
  // Its first block that isn't an anchor.
  first: Position,
  // Its blocks and its stops, in order of position.
  blocks: List<Placed>,
}

type Watch {
  grid: Grid,
  work: Workspace = Workspace {},
  tags: Tags,
  ties: Ties,
  // Each stop, with the leader that its machine had at the time. A leader seldom changes, so
  // meeting an anchor again seldom adds to this.
  stops: Set<(BlockId, Position)> = Set(),
  web: Web,
}

// Returns the machines in order of their first blocks.
pub fn machines_of(start: Grid, tick_count: Count) -> List<Machine> {
  var watch = Watch.new(start)
  for _ in 0..tick_count { watch.tick() }
  watch.machines(start)
}

fn Watch.new(start: Grid) -> Watch {
  count = start.block_count
  Watch { grid: start, tags: Tags.of(start), ties: Ties.new(count), web: Web.new(count) }
}

fn Watch.tick(edit self) {
  due = @grid.pushers.filter(mounted => mounted.pusher.delay == 0 and mounted.pusher.shots != 0)
  for push in Direction.all {
    for from in due {
      if from.pusher.facing == push { @tie_load(from) }
    }

    @web.clear()
  }

  @tie_rivals(due)
  _ = ticks.run(edit @grid, edit @work)
  @tags.follow(@grid, @work.hold.cargo)
}

// Pushes that would move the same block are tied by their loads. That leaves those that would fill
// the same empty cell, which are tied by the blocks that would enter it.
fn Watch.tie_rivals(edit self, due: [Mounted]) {
  for brick, ways in @cells_entered(due) {
    var wanted: Mask = 0, contested: Mask = 0
    for cells in ways {
      contested |= wanted & cells
      wanted |= cells
    }

    each_cell(contested & ~@grid.bricks[brick].matter.solid, cell => {
      at = position_of(@grid.bricks[brick].corner, cell)
      rivals = Direction.all.filter(push => has(ways[Int(push)], cell)).map(push => {
        @tags.at(Slot.of(@grid, at.step(push, -1) else panic("a block comes from there")))
      })

      for rival in rivals { @ties.tie(rivals[0], rival) }
    })
  }
}

// For each direction, the cells of each brick that are entered by a push that could move alone.
fn Watch.cells_entered(edit self, due: [Mounted]) -> Map<BrickId, [Mask; 6]> {
  for from in due { _ = @work.attempts.fire(edit @grid, from) }
  var entered = Map<BrickId, [Mask; 6]>()
  for Attempt { direction: push, start, end, .. } in @work.attempts.list {
    for piece in @work.attempts.pieces[start..end] {
      entered.get_or_insert(piece.brick, [0; 6])[Int(push)] |= step_within(piece.cells, push)
      entered.get_or_insert(piece.ahead, [0; 6])[Int(push)] |= step_across(piece.cells, push)
    }
  }

  @work.attempts.clear()
  entered
}

fn Watch.machines(self, start: Grid) -> List<Machine> {
  var by_leader = Map<BlockId, List<Placed>>(), id = 0
  for from in @grid.pushers { by_leader[@ties.leader_of(@id_of(from))] = [] }
  start.each_block(placed => {
    if edit by_leader.get(@ties.leader_of(u32(id))) is some(blocks) { blocks.push(placed) }
    id += 1
  })

  for (owner, at) in @stops {
    by_leader[@ties.leader_of(owner)].push(Placed { at, block: :anchor })
  }

  var found = List<Machine>()
  for (_, unsorted) in take by_leader.into_list() {
    var blocks = unsorted
    blocks.sort_by(placed => placed.at)
    blocks.dedup()
    first = blocks.first_where(placed => placed.block is not :anchor) else panic("it has a pusher")
    found.push(Machine { first: first.at, blocks })
  }

  found.sort_by(machine => machine.first)
  found
}

inline fn Watch.id_of(self, from: Mounted) -> BlockId {
  @tags.at(Slot { brick: from.brick, cell: from.cell })
}
