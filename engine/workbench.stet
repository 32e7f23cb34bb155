// Works out what a small structure's pushers do, by laying it out in bricks and firing them there.
// The answers are counted from the structure's corner, so they hold wherever it stands.
import ./attempts { Attempts }
import ./blocks { Count, Pusher }
import ./bounds { Point, by_axis, point_of, position_at }
import ./grid { BrickId, Grid, Mounted, void }
import ./masks { Cell, Mask, has, only }
import ./matter { Matter }
import ./parts { Part, along, facing_of, is_pusher, point_in }
import ./report { Jam }
import ./space { Direction }

// A cell, counted from a structure's corner.
pub type Spot = [u8; 3]

// A set of a structure's pushers. Bit 0 is the first in order of position.
pub type PusherSet = u64

pub type Verdict =
  | nothing
  // Alone, it would move its load. So would the pusher with this number, which may be itself, and
  // the two always fare alike.
  | movable(u8)
  | pushes(Direction, u16)
  | overloaded
  | pushes_itself
  | anchored(Spot)
  | overpowered(Spot)
  | deadlocked(Spot)

pub data Note { pusher: Spot, verdict: Verdict }

// A Movement, counted from a structure's corner.
pub data Tile { cells: Mask, corner: Spot, direction: Direction }

// The bricks of the first 32 cells along each axis are found without hashing.
const nearby_bricks = 8

// Bricks are kept for the next structure, until there are this many.
const max_kept_bricks = 4096

// Stands for a direction, for a block that doesn't move.
const stays: u8 = 6

pub type Workbench {
  grid: Grid,
  attempts: Attempts,
  nearby: List<BrickId>,
  // The brick of each block that's laid out, and the way that it moves.
  homes: List<BrickId>,
  headings: List<u8>,
  mounts: List<(Spot, Mounted)>,
  // The index of each pusher's attempt, or of each attempt's first pusher.
  indexes: List<Size>,
  moved: List<Part>,
}

pub fn Workbench.new() -> Workbench {
  Workbench {
    grid: Grid {},
    attempts: Attempts.new(),
    nearby: List.filled(nearby_bricks.pow(3), void),
    homes: [],
    headings: [],
    mounts: [],
    indexes: [],
    moved: [],
  }
}

// Appends a note for each pusher, of what it would do if it fired alone.
pub fn Workbench.survey(edit self, all: [Part], strengths: [Count], edit notes: List<Note>) {
  if strengths.is_empty() { return }
  @lay_out(all, strengths)
  for rank, (pusher, mounted) in @mounts {
    verdict: Verdict = match @attempts.fire(edit @grid, mounted) {
      :nothing => :nothing
      :stuck(jam) => verdict_of(jam)
      :attempt(index) => {
        if index == @indexes.size { @indexes.push(rank) }
        :movable(u8(@indexes[index]))
      }
    }

    notes.push(Note { pusher, verdict })
  }

  @tidy()
}

// Fires some movable pushers together. Appends a note for each, and the tiles that move.
pub fn Workbench.fire(
  edit self,
  all: [Part],
  strengths: [Count],
  due: PusherSet,
  edit notes: List<Note>,
  edit tiles: List<Tile>,
) {
  @lay_out(all, strengths)
  masks.each_cell(due, rank => {
    :attempt(index) = @attempts.fire(edit @grid, @mounts[rank].1) else panic("it's movable")
    @indexes.push(index)
  })

  @attempts.settle(@grid.bricks)
  var next = 0, directions: u64 = 0
  masks.each_cell(due, rank => {
    attempt = @attempts.list[@indexes[next]]
    next += 1
    verdict: Verdict = if attempt.jam is some(jam) {
      verdict_of(jam)
    } else {
      directions |= only(Int(attempt.direction))
      :pushes(attempt.direction, u16(attempt.load))
    }

    notes.push(Note { pusher: @mounts[rank].0, verdict })
  })

  @headings.clear()
  @headings.grow_to(all.size, stays)
  masks.each_cell(directions, way => {
    @find_moved(all, Direction.all[way])
    cover(@moved, Direction.all[way], edit tiles)
  })

  @tidy()
}

// Lists the blocks as the last `fire` left them, counted from one cell below the old corner on each
// axis.
pub fn Workbench.rebuild(edit self, all: [Part], edit after: List<Part>) {
  after.clear()
  var directions: u64 = 0
  for index, part in all {
    directions |= only(@headings[index])
    if @headings[index] == stays { after.push(carried(part, stays)) }
  }

  masks.each_cell(directions & ~only(stays), way => {
    @moved.clear()
    for index, part in all {
      if @headings[index] == way { @moved.push(carried(part, u8(way))) }
    }

    parts.merge(edit after, @moved)
  })
}

// If the last `fire` changed the order of the pushers, this lists their old numbers in the new one.
pub fn Workbench.new_order(edit self, all: [Part]) -> List<u8>? {
  @moved.clear()
  for index, part in all {
    if is_pusher(part) { @moved.push(carried(part, @headings[index])) }
  }

  if @moved.is_sorted() { return none }
  @moved.sorted_indexes((a, b) => a < b).map(rank => u8(rank))
}

fn Workbench.lay_out(edit self, all: [Part], strengths: [Count]) {
  @homes.clear()
  @mounts.clear()
  for part in all {
    brick = @brick_for(part)
    cell = cell_in(part)
    @grid.bricks[brick].matter.add(lone_blocks[parts.kind_of(part)].map(mask => mask << cell))
    @homes.push(brick)
    if is_pusher(part) {
      pusher = Pusher { facing: facing_of(part), strength: strengths[@mounts.size] }
      @mounts.push((spot_of(point_in(part)), Mounted { pusher, brick, cell }))
    }
  }
}

fn Workbench.tidy(edit self) {
  for brick in @homes { @grid.bricks[brick].matter = Matter {} }
  @attempts.clear()
  @indexes.clear()
  if @grid.bricks.size > max_kept_bricks {
    @grid = Grid {}
    @nearby.fill(void)
  }
}

inline fn Workbench.brick_for(edit self, part: Part) -> BrickId {
  [x, y, z] = by_axis(axis => along(part, axis) >> 2)
  if x | y | z >= nearby_bricks {
    return @grid.find_or_add_brick(position_at([4 * x, 4 * y, 4 * z]))
  }

  index = (x * nearby_bricks + y) * nearby_bricks + z
  if @nearby[index] == void {
    @nearby[index] = @grid.find_or_add_brick(position_at([4 * x, 4 * y, 4 * z]))
  }

  @nearby[index]
}

// Sets the heading of each block that moves in one direction, and lists those blocks in `moved`.
fn Workbench.find_moved(edit self, all: [Part], direction: Direction) {
  for attempt in @attempts.list {
    if attempt.direction != direction or attempt.jam is not none { continue }
    for piece in @attempts.pieces[attempt.start..attempt.end] {
      @grid.bricks[piece.brick].reached |= piece.cells
    }
  }

  @moved.clear()
  for index, part in all {
    if has(@grid.bricks[@homes[index]].reached, cell_in(part)) {
      @headings[index] = u8(Int(direction))
      @moved.push(part)
    }
  }

  for piece in @attempts.pieces { @grid.bricks[piece.brick].reached = 0 }
}

// Covers some blocks with tiles. These start at the blocks' own corner, so that few are needed.
fn cover(moved: [Part], direction: Direction, edit tiles: List<Tile>) {
  low = parts.bounds_of(moved).low
  start = tiles.size
  for part in moved {
    inside = u32(part - parts.offset(low))
    corner = spot_of(by_axis(axis => low[axis] + (along(inside, axis) & ~3)))
    if edit tiles[start..].last_where(tile => tile.corner == corner) is some(tile) {
      tile.cells |= only(cell_in(inside))
    } else {
      tiles.push(Tile { cells: only(cell_in(inside)), corner, direction })
    }
  }
}

// For each kind of part, a brick that has one in its first cell.
const lone_blocks: List<Matter> = List.filled_by(9, kind => lone_block(u32(kind)))

fn lone_block(part: Part) -> Matter {
  var matter = Matter {}
  matter.put(0, parts.bare_block(part))
  matter
}

// For each heading, what to add to a part to move it and to lower its corner by one cell.
const carries: List<Int> = Direction.all.map(way => parts.offset([
  1 + way.dx,
  1 + way.dy,
  1 + way.dz,
])) + [parts.offset([1, 1, 1])]

inline fn carried(part: Part, heading: u8) -> Part { u32(part + carries[heading]) }

inline fn cell_in(part: Part) -> Cell {
  16 * (along(part, 0) & 3) + 4 * (along(part, 1) & 3) + (along(part, 2) & 3)
}

inline fn spot_of(at: Point) -> Spot { [u8(at[0]), u8(at[1]), u8(at[2])] }

fn verdict_of(jam: Jam) -> Verdict {
  match jam {
    :overloaded => :overloaded
    :pushes_itself => :pushes_itself
    :anchored(at) => :anchored(spot_of(point_of(at)))
    :overpowered(at) => :overpowered(spot_of(point_of(at)))
    :deadlocked(at) => :deadlocked(spot_of(point_of(at)))
    :edge_of_world => panic("the workbench is in the middle of the world")
  }
}
