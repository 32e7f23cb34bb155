// Runs contraptions of timed pushers, sticky blocks, slippery blocks and anchors in a 3D world.

pub module

import ./engine/blocks
import ./engine/census { Contents }
import ./engine/fates
import ./engine/grid
import ./engine/machines { machines_of }
import ./engine/realm { Realm }
import ./engine/report
import ./engine/space

pub type Coordinate = space.Coordinate
pub type Position = space.Position
pub type Direction = space.Direction
pub type Block = blocks.Block
pub type Pusher = blocks.Pusher
pub type Period = blocks.Period
pub type Count = blocks.Count
pub type Placed = blocks.Placed
pub type Occupied = grid.Occupied
pub type Report = report.Report
pub type Push = report.Push
pub type Jammed = report.Jammed
pub type Jam = report.Jam
pub type Movement = report.Movement
pub type Fate = fates.Fate
pub type Cycle = fates.Cycle
pub type Crawl = fates.Crawl

// Any number of contraptions, which may run into each other. Empty space costs nothing.
pub type World { contents: Contents }

pub fn World.new() -> World { World { contents: :realm(Box.of(Realm.new())) } }

// Builds a world from a list such as `blocks` returns. It fails if two are in the same cell.
pub fn World.of(placed: [Placed]) -> World fails Occupied {
  var world = World.new()
  for each in placed { world.place(each.at, each.block) }
  world
}

// Fails, and changes nothing, if the cell already has a block.
pub fn World.place(edit self, at: Position, block: Block) fails Occupied {
  @realm().place(at, block)
}

// Empties a cell, and returns the block that was in it.
pub fn World.remove(edit self, at: Position) -> Block? { @realm().remove(at) }

pub fn World.get(self, at: Position) -> Block? {
  match @contents {
    :realm(whole) => whole.get(at)
    :specimen(specimen) => specimen.get(at)
  }
}

pub fn World.block_count(self) -> Size {
  match @contents {
    :realm(whole) => whole.block_count
    :specimen(specimen) => specimen.block_count()
  }
}

// Returns every block, in order of position. This is the world's whole state, with each pusher's
// timer and the shots that it has left.
pub fn World.blocks(self) -> List<Placed> {
  var found = List<Placed>()
  found.reserve(@block_count())
  match @contents {
    :realm(whole) => whole.each_block(placed => found.push(placed))
    :specimen(specimen) => specimen.to_cluster().each_block(placed => found.push(placed))
  }

  found.sort_by(placed => placed.at)
  found
}

// Fires every pusher that's due and isn't spent, all at once, and moves the loads that can move by
// one cell.
pub fn World.tick(edit self) -> Report { @realm().tick() }

// A fate is given up as :unknown after this many ticks, however many its caller allows.
const max_fate_ticks = 20_000_000

// Says what all of this world's blocks will do if they're left alone, by running a copy for up to
// max_ticks, or for 20 million if that's less. That's enough for any machine whose lead-in and
// period add up to no more.
pub fn World.fate(self, max_ticks: Count) -> Fate {
  limit = min(max_ticks, max_fate_ticks)
  match @contents {
    :realm(whole) => fates.find_fate(whole.to_grid(), limit)
    :specimen(specimen) => specimen.fate(limit)
  }
}

// Copies each contraption into a world of its own, at the same position, so that it can be asked
// its fate. Blocks belong together if at most `gap` cells lie between them along each axis. A push
// crosses a gap of 1, and a machine whose parts drift further apart between strokes needs more. The
// time that this takes grows with the cube of the gap. The worlds are in order of their first
// blocks.
pub fn World.contraptions(self, gap: u8 = 1) -> List<World> {
  match @contents {
    :realm(whole) => census.contraptions_of(whole.value, gap, contents => World { contents })
    :specimen(specimen) => census.contraptions_of(
      Realm.of_cluster(specimen.to_cluster()),
      gap,
      contents => World { contents },
    )
  }
}

// Divides the world by which blocks would work together in the next `watch` ticks, if it weren't
// edited. A pusher that fires is tied to its whole load, even if it jams, and to each pusher that
// it conflicts with. A machine is a pusher and all that's tied to it. For those ticks, it does the
// same alone as it does here, but later it may meet something that its fate knows nothing of.
pub fn World.machines(self, watch: Count) -> Machines {
  start = match @contents {
    :realm(whole) => whole.to_grid()
    :specimen(specimen) => specimen.to_grid()
  }

  found = machines_of(start, watch)
  var indexes = Map<Position, Size>()
  for index, machine in found {
    for each in machine.blocks {
      if each.block is not :anchor { indexes[each.at] = index }
    }
  }

  Machines { worlds: census.wrap_machines(found, contents => World { contents }), indexes }
}

// A world's machines, as they stood when it was asked.
pub type Machines {
  // A copy of each, with the anchors that stop it. They're in order of their first blocks that
  // aren't anchors.
  pub worlds: List<World>,
  indexes: Map<Position, Size>,
}

// Says which of `worlds` has the block that was in a cell. It's none for an empty cell, for scenery
// and for an anchor.
pub fn Machines.index_at(self, at: Position) -> Size? { @indexes.get(at) }

// A specimen can't change, so it becomes a realm when it's first edited or run.
inline fn World.realm(edit self) -> edit Realm {
  if @contents is :specimen(specimen) {
    @contents = :realm(Box.of(Realm.of_cluster(specimen.to_cluster())))
  }

  :realm(whole) = edit @contents else panic("it has just been made one")
  whole.value
}
