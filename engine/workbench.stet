// Works out what a small structure's pushers do, by laying it out in bricks and firing them there.
// The answers are counted from the structure's corner, so they hold wherever it stands.
import ./attempts { Attempts, Outcome }
import ./blocks { Block, Count, Pusher }
import ./bounds { Point, by_axis, point_of, position_at }
import ./conflicts { Attempt }
import ./grid { Brick, BrickId, Grid, Mounted, void }
import ./masks { each_bit, has, only }
import ./matter { Matter }
import ./mover { Mover }
import ./parts { Part, Spot, along, facing_of, is_pusher, point_in, spot_of }
import ./report { Jam }
import ./space { Direction }

// A set of a structure's pushers. Bit 0 is the first in order of position.
pub type PusherSet = u64

pub type Verdict =
  | nothing
  // Alone, it would move its load. So would the pusher with this number, which may be itself, and
  // the two always fare alike.
  | movable(Direction, u8)
  | pushes(Direction, u16)
  | overloaded
  | pushes_itself
  | anchored(Spot)
  | overpowered(Spot)
  | deadlocked(Spot)

pub data Note { pusher: Spot, verdict: Verdict }

// The bricks of the first 32 cells along each axis are found without hashing.
const nearby_bricks = 8

// Bricks are kept for the next structure, until there are this many.
const max_kept_bricks = 4096

pub type Workbench {
  grid: Grid,
  attempts: Attempts,
  nearby: List<BrickId>,
  // For each block that's laid out, 64 times its brick plus its cell.
  homes: List<u32>,
  // The bricks that have blocks, and the blocks that are pushers.
  used: List<BrickId>,
  pushers: List<u32>,
  // The index of each pusher's attempt, or of each attempt's first pusher.
  indexes: List<Size>,
  pub mover: Mover,
}

pub fn Workbench.new() -> Workbench {
  Workbench {
    grid: Grid {},
    attempts: Attempts.new(),
    nearby: List.filled(nearby_bricks.pow(3), void),
    homes: [],
    used: [],
    pushers: [],
    indexes: [],
    mover: Mover.new(),
  }
}

// Appends a note for each pusher, of what it would do if it fired alone. For each that's movable,
// it also appends the load, as words with a bit for each part.
pub fn Workbench.survey(
  edit self,
  all: [Part],
  strengths: [Count],
  edit notes: List<Note>,
  edit loads: List<u64>,
) {
  if strengths.is_empty() { return }
  @lay_out(all)
  for rank, strength in strengths {
    part = all[@pushers[rank]]
    verdict: Verdict = match @fire(all, rank, strength) {
      :nothing => :nothing
      :stuck(jam) => verdict_of(jam)
      :attempt(index) => {
        if index == @indexes.size { @indexes.push(rank) }
        @add_load(@attempts.list[index], edit loads)
        :movable(facing_of(part), u8(@indexes[index]))
      }
    }

    notes.push(Note { pusher: spot_of(point_in(part)), verdict })
  }

  @tidy()
}

// Fires some movable pushers together. Given a note of each one's push, it corrects those that lose
// a conflict, and returns the rest.
pub fn Workbench.find_winners(
  edit self,
  all: [Part],
  strengths: [Count],
  due: PusherSet,
  edit notes: [Note],
) -> PusherSet {
  @lay_out(all)
  each_bit(due, rank => {
    :attempt(index) = @fire(all, rank, strengths[rank]) else panic("it's movable")
    @indexes.push(index)
  })

  @attempts.settle(@grid.bricks)
  var winners = due, next = 0
  each_bit(due, rank => {
    if @attempts.list[@indexes[next]].jam is some(jam) {
      notes[next].verdict = verdict_of(jam)
      winners &= ~only(rank)
    }

    next += 1
  })

  @tidy()
  winners
}

inline fn Workbench.fire(edit self, all: [Part], rank: Size, strength: Count) -> Outcome {
  index = @pushers[rank]
  pusher = Pusher { facing: facing_of(all[index]), strength }
  @attempts.fire(edit @grid, Mounted {
    pusher,
    brick: @homes[index] >> 6,
    cell: @homes[index] & 63,
  })
}

fn Workbench.add_load(edit self, attempt: Attempt, edit loads: List<u64>) {
  edit bricks = @grid.bricks
  pieces = @attempts.pieces[attempt.start..attempt.end]
  for piece in pieces { bricks[piece.brick].reached |= piece.cells }
  for homes in @homes.chunks(64) {
    var word: u64 = 0
    for home in reverse homes {
      word = (word <<% 1) | ((bricks[home >> 6].reached >> (home & 63)) & 1)
    }

    loads.push(word)
  }

  for piece in pieces { bricks[piece.brick].reached = 0 }
}

fn Workbench.lay_out(edit self, all: [Part]) {
  @find_homes(all)
  @used.grow_to(all.size + 1, void)
  @pushers.grow_to(all.size + 1, 0)
  @used.truncate(fill(edit @grid.bricks, all, @homes, edit @used, edit @pushers))
}

// Puts blocks in empty bricks, and lists those bricks and the pushers. Returns how many bricks.
inline fn fill(
  edit bricks: [Brick],
  all: [Part],
  homes: [u32],
  edit used: [BrickId],
  edit pushers: [u32],
) -> Size {
  spec is_fresh = are_empty(old bricks) and are_apart(homes)
  claim if is_fresh {
    every index, part in all {
      is_laid(bricks, homes[index], part, true, parts.is_pusher(part))
    }
  }

  claim if is_fresh { is_blank_elsewhere(bricks, homes) }

  (brick_count, pusher_count) = fill_roughly(edit bricks, all, homes, edit used, edit pushers)
  spec rough = bricks
  for done, id in used[..brick_count] {
    invariant every other in 0..bricks.size {
      bricks[other].matter.solid == rough[other].matter.solid
        and bricks[other].matter.sticky == rough[other].matter.sticky
        and bricks[other].matter.grips[0] == rough[other].matter.grips[0]
        and every side in 1..6 {
          bricks[other].matter.grips[side]
            == rough[other].matter.grips[if is_listed(used, done, other) { 0 } else { side }]
        }
    }

    bricks[id].matter.spread_grips()
  }

  for done, index in pushers[..pusher_count] {
    invariant if is_fresh {
      every other, part in all {
        is_laid(bricks, homes[other], part, true, is_listed(pushers, done, other))
      }
    }

    home = homes[index]
    bricks[home >> 6].matter.free_face(home & 63, facing_of(all[index]))
  }

  brick_count
}

spec fn are_empty(bricks: [Brick]) -> Bool {
  every brick in bricks { brick.matter == Matter {} }
}

spec fn is_listed(list: [u32], count: Int, item: Int) -> Bool {
  any at in 0..min(count, list.size) { list[at] == item }
}

spec fn are_apart(homes: [u32]) -> Bool {
  every later in 0..homes.size {
    every earlier in 0..later { homes[earlier] != homes[later] }
  }
}

// A part that `fill` has laid is just what `Matter.put` would have made of its block.
pub proof fn both_fillings_agree(bricks: [Brick], home: u32, at: Point, block: Block) {
  require parts.fits_in_part(at)
  require is_laid(bricks, home, parts.part_of(at, block), true, block is :pusher(_))

  claim bricks[home >> 6].matter.shows(home & 63, block)
}

// The masks have this part at this home. Its grips are on one side until they've been spread, and a
// pusher has one on its front until that's been freed.
spec fn is_laid(bricks: [Brick], home: u32, part: Part, is_spread: Bool, is_freed: Bool) -> Bool {
  if home >> 6 >= bricks.size { return false }
  matter = bricks[home >> 6].matter
  has(matter.solid, home & 63)
    and has(matter.sticky, home & 63) == parts.is_sticky(part)
    and every side in 0..6 {
      has(matter.grips[side], home & 63)
        == (not parts.is_slippery(part)
          and (is_spread or side == 0)
          and not (is_freed and parts.kind_of(part) == 3 + side))
    }
}

spec fn is_blank_elsewhere(bricks: [Brick], homes: [u32]) -> Bool {
  every id, brick in bricks {
    every cell in 0..64 {
      brick.matter.is_blank(cell) or any home in homes { home >> 6 == id and home & 63 == cell }
    }
  }
}

// It returns how many bricks and pushers it listed, and has no branches, since they couldn't be
// predicted.
fn fill_roughly(
  edit bricks: [Brick],
  all: [Part],
  homes: [u32],
  edit used: [BrickId],
  edit pushers: [u32],
) -> (Size, Size) {
  require homes.size == all.size, all.size < 1 << 32
  spec is_fresh = are_empty(old bricks) and are_apart(homes)
  claim if is_fresh {
    every index, part in all { is_laid(bricks, homes[index], part, false, false) }
  }

  claim if is_fresh { is_blank_elsewhere(bricks, homes) }
  claim result.0 <= used.size and result.1 <= pushers.size
  claim if is_fresh {
    every id, brick in bricks { brick.matter.solid == 0 or is_listed(used, result.0, id) }
  }

  claim every at in 0..result.1 { pushers[at] < all.size and is_pusher(all[pushers[at]]) }
  claim every index, part in all {
    if is_pusher(part) { is_listed(pushers, result.1, index) }
  }

  var brick_count: Size = 0, pusher_count: Size = 0
  for index, part in all {
    invariant if is_fresh {
      every done in 0..index { is_laid(bricks, homes[done], all[done], false, false) }
    }

    invariant if is_fresh { is_blank_elsewhere(bricks, homes[..index]) }

    home = homes[index]
    edit matter = bricks[home >> 6].matter
    used[brick_count] = home >> 6
    brick_count += Int(matter.solid == 0)
    matter.put_roughly(home & 63, parts.is_sticky(part), not parts.is_slippery(part))
    pushers[pusher_count] = u32(index)
    pusher_count += Int(is_pusher(part))
  }

  (brick_count, pusher_count)
}

fn Workbench.find_homes(edit self, all: [Part]) {
  @homes.grow_to(all.size, 0)
  @homes.truncate(all.size)
  if find_nearby_homes(all, @nearby, edit @homes) { return }
  for index, part in all {
    corner = by_axis(axis => along(part, axis) & ~3)
    brick = @grid.find_or_add_brick(position_at(corner))
    if part & far_bits == 0 { @nearby[nearby_index(part)] = brick }
    @homes[index] = 64 * brick + parts.cell_in(part)
  }
}

// Returns false if any block isn't in a nearby brick that has been used before.
fn find_nearby_homes(all: [Part], nearby: [BrickId], edit homes: [u32]) -> Bool {
  require homes.size == all.size

  for index, part in all {
    brick = nearby[nearby_index(part)]
    if (part & far_bits != 0) | (brick == void) { return false }
    homes[index] = 64 * brick + parts.cell_in(part)
  }

  true
}

// The bits of a part that are set if it isn't in a nearby brick.
const far_bits: Part = 0xe0e0_e000

// This takes bits 2 to 4 of each coordinate.
inline fn nearby_index(part: Part) -> u32 {
  ((part >> 20) & 0x1c0) | ((part >> 15) & 0x38) | ((part >> 10) & 7)
}

// Two nearby blocks have the same index just if they're in the same brick.
pub proof fn nearby_bricks_are_told_apart(a: Part, b: Part) {
  require a & far_bits == 0, b & far_bits == 0

  claim nearby_index(a) < nearby_bricks.power(3)
  claim (nearby_index(a) == nearby_index(b))
    == every axis in 0..3 { along(a, axis) / 4 == along(b, axis) / 4 }
}

fn Workbench.tidy(edit self) {
  for brick in @used { @grid.bricks[brick].matter = Matter {} }
  @attempts.clear()
  @indexes.clear()
  if @grid.bricks.size > max_kept_bricks {
    @grid = Grid {}
    @nearby.fill(void)
  }
}

fn verdict_of(jam: Jam) -> Verdict {
  match jam {
    :overloaded => :overloaded
    :pushes_itself => :pushes_itself
    :anchored(at) => :anchored(spot_of(point_of(at)))
    :overpowered(at) => :overpowered(spot_of(point_of(at)))
    :deadlocked(at) => :deadlocked(spot_of(point_of(at)))
    :edge_of_world => panic("the workbench is in the middle of the world")
  }
}
