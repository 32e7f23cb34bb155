// One tick: fire the pushers, settle their conflicts, and move the loads that won.
//
// No block moves until every push has been judged, so each is judged on the world as it was.
import ./attempts { Attempts }
import ./grid { BrickId, Grid }
import ./loads { Piece }
import ./masks { each_cell, only, position_of, step_across, step_within }
import ./matter { Matter }
import ./report { Jammed, Movement, Push, Report }
import ./space { Direction, Position }

// Blocks that have been lifted out of a brick, and not yet put down.
data Cargo { matter: Matter, brick: BrickId, direction: Direction }

// Lists that are empty between ticks, and are only kept so that their memory is used again.
pub data Workspace {
  attempts: Attempts = Attempts.new(),
  // Each pusher that could move its load, and the index of its attempt.
  firings: List<(Position, Size)> = [],
  cargo: List<Cargo> = [],
  // The pushers in the cargo, by their indexes in the grid.
  riders: List<(u32, Direction)> = [],
}

pub fn run(edit grid: Grid, edit work: Workspace) -> Report {
  var report = Report {}
  for index in 0..grid.pushers.size {
    edit waiting = grid.pushers[index].pusher
    if waiting.delay > 0 {
      waiting.delay -= 1
      continue
    }

    waiting.delay = waiting.period - 1
    mounted = grid.pushers[index]
    pusher = position_of(grid.bricks[mounted.brick].corner, mounted.cell)
    match work.attempts.fire(edit grid, mounted) {
      :nothing => {}
      :stuck(reason) => report.jams.push(Jammed { pusher, reason })
      :attempt(attempt) => work.firings.push((pusher, attempt))
    }
  }

  work.attempts.settle(grid.bricks)

  for (pusher, index) in work.firings {
    attempt = work.attempts.list[index]
    if attempt.jam is some(reason) {
      report.jams.push(Jammed { pusher, reason })
    } else {
      report.pushes.push(Push { pusher, direction: attempt.direction, load: attempt.load })
    }
  }

  for attempt in work.attempts.list {
    if attempt.jam is not none { continue }
    for piece in work.attempts.pieces[attempt.start..attempt.end] {
      lift(
        edit grid,
        piece,
        attempt.direction,
        edit work.cargo,
        edit work.riders,
        edit report.movements,
      )
    }
  }

  for cargo in work.cargo { put_down(edit grid, cargo) }
  for (index, direction) in work.riders { remount(edit grid, index, direction) }
  grid.sweep()

  work.attempts.clear()
  work.firings.clear()
  work.cargo.clear()
  work.riders.clear()
  report
}

fn lift(
  edit grid: Grid,
  piece: Piece,
  direction: Direction,
  edit cargo: List<Cargo>,
  edit riders: List<(u32, Direction)>,
  edit movements: List<Movement>,
) {
  edit brick = grid.bricks[piece.brick]

  // Another push in the same direction may have lifted some of these already.
  matter = brick.matter.map(mask => mask & piece.cells)
  if matter.solid == 0 { return }

  brick.matter.clear(piece.cells)
  cargo.push(Cargo { matter, brick: piece.brick, direction })
  movements.push(Movement { corner: brick.corner, cells: matter.solid, direction })
  each_cell(
    matter.pushers(),
    cell => riders.push((grid.pusher_indexes[piece.brick][cell], direction)),
  )
}

fn put_down(edit grid: Grid, cargo: Cargo) {
  Cargo { matter, brick, direction } = cargo
  grid.bricks[brick].matter.add(matter.map(mask => step_within(mask, direction)))
  if step_across(matter.solid, direction) != 0 {
    ahead = grid.bricks[brick].neighbor(direction)
    grid.bricks[ahead].matter.add(matter.map(mask => step_across(mask, direction)))
  }
}

// Brings the record of a pusher's place up to date, after its block has moved.
fn remount(edit grid: Grid, index: u32, direction: Direction) {
  edit mounted = grid.pushers[index]
  within = step_within(only(mounted.cell), direction)
  if within == 0 {
    mounted.brick = grid.bricks[mounted.brick].neighbor(direction)
  }

  mounted.cell = (within | step_across(only(mounted.cell), direction)).trailing_zeros()
  grid.pusher_indexes[mounted.brick][mounted.cell] = index
}
