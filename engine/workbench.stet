// Works out what a small structure's pushers do, by laying it out in bricks and firing them there.
// The answers are counted from the structure's corner, so they hold wherever it stands.
import ./attempts { Attempts, Outcome }
import ./blocks { Count, Pusher }
import ./bounds { by_axis, point_of, position_at }
import ./conflicts { Attempt }
import ./grid { Brick, BrickId, Grid, Mounted, void }
import ./masks { each_cell, only }
import ./matter { Matter }
import ./mover { Mover }
import ./parts { Part, Spot, along, facing_of, is_pusher, point_in, spot_of }
import ./report { Jam }
import ./space { Direction }

// A set of a structure's pushers. Bit 0 is the first in order of position.
pub type PusherSet = u64

pub type Verdict =
  | nothing
  // Alone, it would move its load. So would the pusher with this number, which may be itself, and
  // the two always fare alike.
  | movable(Direction, u8)
  | pushes(Direction, u16)
  | overloaded
  | pushes_itself
  | anchored(Spot)
  | overpowered(Spot)
  | deadlocked(Spot)

pub data Note { pusher: Spot, verdict: Verdict }

// The bricks of the first 32 cells along each axis are found without hashing.
const nearby_bricks = 8

// Bricks are kept for the next structure, until there are this many.
const max_kept_bricks = 4096

pub type Workbench {
  grid: Grid,
  attempts: Attempts,
  nearby: List<BrickId>,
  // For each block that's laid out, 64 times its brick plus its cell.
  homes: List<u32>,
  // The bricks that have blocks, and the blocks that are pushers.
  used: List<BrickId>,
  pushers: List<u32>,
  // The index of each pusher's attempt, or of each attempt's first pusher.
  indexes: List<Size>,
  pub mover: Mover,
}

pub fn Workbench.new() -> Workbench {
  Workbench {
    grid: Grid {},
    attempts: Attempts.new(),
    nearby: List.filled(nearby_bricks.pow(3), void),
    homes: [],
    used: [],
    pushers: [],
    indexes: [],
    mover: Mover.new(),
  }
}

// Appends a note for each pusher, of what it would do if it fired alone. For each that's movable,
// it also appends the load, as words with a bit for each part.
pub fn Workbench.survey(
  edit self,
  all: [Part],
  strengths: [Count],
  edit notes: List<Note>,
  edit loads: List<u64>,
) {
  if strengths.is_empty() { return }
  @lay_out(all)
  for rank, strength in strengths {
    part = all[@pushers[rank]]
    verdict: Verdict = match @fire(all, rank, strength) {
      :nothing => :nothing
      :stuck(jam) => verdict_of(jam)
      :attempt(index) => {
        if index == @indexes.size { @indexes.push(rank) }
        @add_load(@attempts.list[index], edit loads)
        :movable(facing_of(part), u8(@indexes[index]))
      }
    }

    notes.push(Note { pusher: spot_of(point_in(part)), verdict })
  }

  @tidy()
}

// Fires some movable pushers together. Given a note of each one's push, it corrects those that lose
// a conflict, and returns the rest.
pub fn Workbench.find_winners(
  edit self,
  all: [Part],
  strengths: [Count],
  due: PusherSet,
  edit notes: [Note],
) -> PusherSet {
  @lay_out(all)
  each_cell(due, rank => {
    :attempt(index) = @fire(all, rank, strengths[rank]) else panic("it's movable")
    @indexes.push(index)
  })

  @attempts.settle(@grid.bricks)
  var winners = due, next = 0
  each_cell(due, rank => {
    if @attempts.list[@indexes[next]].jam is some(jam) {
      notes[next].verdict = verdict_of(jam)
      winners &= ~only(rank)
    }

    next += 1
  })

  @tidy()
  winners
}

inline fn Workbench.fire(edit self, all: [Part], rank: Size, strength: Count) -> Outcome {
  index = @pushers[rank]
  pusher = Pusher { facing: facing_of(all[index]), strength }
  @attempts.fire(edit @grid, Mounted {
    pusher,
    brick: @homes[index] >> 6,
    cell: @homes[index] & 63,
  })
}

fn Workbench.add_load(edit self, attempt: Attempt, edit loads: List<u64>) {
  edit bricks = @grid.bricks
  pieces = @attempts.pieces[attempt.start..attempt.end]
  for piece in pieces { bricks[piece.brick].reached |= piece.cells }
  for homes in @homes.chunks(64) {
    var word: u64 = 0
    for home in reverse homes {
      word = (word <<% 1) | ((bricks[home >> 6].reached >> (home & 63)) & 1)
    }

    loads.push(word)
  }

  for piece in pieces { bricks[piece.brick].reached = 0 }
}

fn Workbench.lay_out(edit self, all: [Part]) {
  @find_homes(all)
  @used.grow_to(all.size + 1, void)
  @pushers.grow_to(all.size + 1, 0)
  (brick_count, pusher_count) = fill(edit @grid.bricks, all, @homes, edit @used, edit @pushers)
  @used.truncate(brick_count)
  for id in @used { @grid.bricks[id].matter.spread_grips() }
  for index in @pushers[..pusher_count] {
    home = @homes[index]
    @grid.bricks[home >> 6].matter.free_face(home & 63, facing_of(all[index]))
  }
}

// Puts blocks in empty bricks, and lists those bricks and the pushers. Returns how many of each.
// It's written without branches, since they couldn't be predicted.
fn fill(
  edit bricks: [Brick],
  all: [Part],
  homes: [u32],
  edit used: [BrickId],
  edit pushers: [u32],
) -> (Size, Size) {
  require homes.size == all.size, all.size < 1 << 32

  var brick_count: Size = 0, pusher_count: Size = 0
  for index, part in all {
    home = homes[index]
    edit matter = bricks[home >> 6].matter
    used[brick_count] = home >> 6
    brick_count += Int(matter.solid == 0)
    matter.put_roughly(home & 63, parts.is_sticky(part), not parts.is_slippery(part))
    pushers[pusher_count] = u32(index)
    pusher_count += Int(is_pusher(part))
  }

  (brick_count, pusher_count)
}

fn Workbench.find_homes(edit self, all: [Part]) {
  @homes.grow_to(all.size, 0)
  @homes.truncate(all.size)
  if find_nearby_homes(all, @nearby, edit @homes) { return }
  for index, part in all {
    corner = by_axis(axis => along(part, axis) & ~3)
    brick = @grid.find_or_add_brick(position_at(corner))
    if part & far_bits == 0 { @nearby[nearby_index(part)] = brick }
    @homes[index] = 64 * brick + parts.cell_in(part)
  }
}

// Returns false if any block isn't in a nearby brick that has been used before.
fn find_nearby_homes(all: [Part], nearby: [BrickId], edit homes: [u32]) -> Bool {
  require homes.size == all.size

  for index, part in all {
    brick = nearby[nearby_index(part)]
    if (part & far_bits != 0) | (brick == void) { return false }
    homes[index] = 64 * brick + parts.cell_in(part)
  }

  true
}

// The bits of a part that are set if it isn't in a nearby brick.
const far_bits: Part = 0xe0e0_e000

// This takes bits 2 to 4 of each coordinate.
inline fn nearby_index(part: Part) -> u32 {
  ((part >> 20) & 0x1c0) | ((part >> 15) & 0x38) | ((part >> 10) & 7)
}

// Two nearby blocks have the same index just if they're in the same brick.
pub proof fn nearby_bricks_are_told_apart(a: Part, b: Part) {
  require a & far_bits == 0, b & far_bits == 0

  claim nearby_index(a) < nearby_bricks.power(3)
  claim (nearby_index(a) == nearby_index(b))
    == every axis in 0..3 { along(a, axis) / 4 == along(b, axis) / 4 }
}

fn Workbench.tidy(edit self) {
  for brick in @used { @grid.bricks[brick].matter = Matter {} }
  @attempts.clear()
  @indexes.clear()
  if @grid.bricks.size > max_kept_bricks {
    @grid = Grid {}
    @nearby.fill(void)
  }
}

fn verdict_of(jam: Jam) -> Verdict {
  match jam {
    :overloaded => :overloaded
    :pushes_itself => :pushes_itself
    :anchored(at) => :anchored(spot_of(point_of(at)))
    :overpowered(at) => :overpowered(spot_of(point_of(at)))
    :deadlocked(at) => :deadlocked(spot_of(point_of(at)))
    :edge_of_world => panic("the workbench is in the middle of the world")
  }
}
