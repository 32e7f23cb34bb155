// One tick: fire the pushers, settle their conflicts, and move the loads that won.
//
// No block moves until every push has been judged, so each is judged on the world as it was.
import ./blocks { Pusher }
import ./conflicts { Attempt, Referee }
import ./grid { BrickId, Grid, Mounted }
import ./loads { Piece, grow_load }
import ./masks { each_cell, only, position_of, step_across, step_within }
import ./matter { Matter }
import ./report { Jammed, Movement, Push, Report }
import ./space { Direction }

// Blocks that have been lifted out of a brick, and not yet put down.
data Cargo { matter: Matter, brick: BrickId, direction: Direction }

// Lists that are empty between ticks, and are only kept so that their memory is used again.
pub data Workspace {
  pieces: List<Piece> = [],
  attempts: List<Attempt> = [],
  referee: Referee = Referee.new(),
  cargo: List<Cargo> = [],
  // The pushers in the cargo, by their indexes in the grid.
  riders: List<(u32, Direction)> = [],
}

pub fn run(edit grid: Grid, edit work: Workspace) -> Report {
  var report = Report {}
  for index in 0..grid.pushers.size {
    edit pusher = grid.pushers[index].pusher
    if pusher.delay > 0 {
      pusher.delay -= 1
    } else {
      pusher.delay = pusher.period - 1
      fire(edit grid, index, edit work, edit report)
    }
  }

  work.referee.settle(grid.bricks, work.pieces, edit work.attempts)

  for attempt in work.attempts {
    Attempt { pusher, direction, load, start, end, jam, .. } = attempt
    if jam is some(reason) {
      report.jams.push(Jammed { pusher, reason })
    } else {
      report.pushes.push(Push { pusher, direction, load })
      for piece in work.pieces[start..end] {
        lift(edit grid, piece, direction, edit work.cargo, edit work.riders, edit report.movements)
      }
    }
  }

  for cargo in work.cargo { put_down(edit grid, cargo) }
  for (index, direction) in work.riders { remount(edit grid, index, direction) }
  grid.sweep()

  work.pieces.clear()
  work.attempts.clear()
  work.cargo.clear()
  work.riders.clear()
  report
}

// Adds an attempt if the pusher's load could move, or a jam if it couldn't.
fn fire(edit grid: Grid, index: Size, edit work: Workspace, edit report: Report) {
  mounted = grid.pushers[index]
  Pusher { facing: direction, strength, .. } = mounted.pusher
  pusher = position_of(grid.bricks[mounted.brick].corner, mounted.cell)
  start = work.pieces.size
  match grow_load(edit grid.bricks, mounted, edit work.pieces) {
    :nothing => {}
    :stuck(reason) => report.jams.push(Jammed { pusher, reason })
    :movable(load) => {
      if make_room(edit grid, edit work.pieces[start..], direction) {
        work.attempts.push(Attempt {
          pusher,
          direction,
          strength,
          load,
          start,
          end: work.pieces.size,
        })
      } else {
        report.jams.push(Jammed { pusher, reason: :edge_of_world })
      }
    }
  }
}

// Adds the bricks that a load would enter. Returns false if one would be outside the world.
fn make_room(edit grid: Grid, edit pieces: [Piece], push: Direction) -> Bool {
  for edit piece in pieces {
    if step_across(piece.cells, push) == 0 { continue }
    piece.ahead = grid.extend(piece.brick, push) else return false
  }

  true
}

fn lift(
  edit grid: Grid,
  piece: Piece,
  direction: Direction,
  edit cargo: List<Cargo>,
  edit riders: List<(u32, Direction)>,
  edit movements: List<Movement>,
) {
  edit brick = grid.bricks[piece.brick]

  // Another push in the same direction may have lifted some of these already.
  matter = brick.matter.map(mask => mask & piece.cells)
  if matter.solid == 0 { return }

  brick.matter.clear(piece.cells)
  cargo.push(Cargo { matter, brick: piece.brick, direction })
  movements.push(Movement { corner: brick.corner, cells: matter.solid, direction })
  each_cell(
    matter.pushers(),
    cell => riders.push((grid.pusher_indexes[piece.brick][cell], direction)),
  )
}

fn put_down(edit grid: Grid, cargo: Cargo) {
  Cargo { matter, brick, direction } = cargo
  grid.bricks[brick].matter.add(matter.map(mask => step_within(mask, direction)))
  if step_across(matter.solid, direction) != 0 {
    ahead = grid.bricks[brick].neighbor(direction)
    grid.bricks[ahead].matter.add(matter.map(mask => step_across(mask, direction)))
  }
}

// Brings the record of a pusher's place up to date, after its block has moved.
fn remount(edit grid: Grid, index: u32, direction: Direction) {
  edit mounted = grid.pushers[index]
  within = step_within(only(mounted.cell), direction)
  if within == 0 {
    mounted.brick = grid.bricks[mounted.brick].neighbor(direction)
  }

  mounted.cell = (within | step_across(only(mounted.cell), direction)).trailing_zeros()
  grid.pusher_indexes[mounted.brick][mounted.cell] = index
}
