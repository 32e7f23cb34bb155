// One tick: fire the pushers, settle their conflicts, and move the loads that won.
//
// No block moves until every push has been judged, so each is judged on the world as it was.
import ./attempts { Attempts }
import ./carrying { Hold }
import ./grid { Grid }
import ./masks { position_of }
import ./report { Jammed, Push, Report }
import ./space { Position }

// Lists that are empty between ticks, and are only kept so that their memory is used again.
pub data Workspace {
  attempts: Attempts = Attempts.new(),
  // Each pusher that could move its load, and the index of its attempt.
  firings: List<(Position, Size)> = [],
  hold: Hold = Hold {},
}

pub fn run(edit grid: Grid, edit work: Workspace) -> Report {
  var report = Report {}
  for index in 0..grid.pushers.size {
    edit waiting = grid.pushers[index].pusher
    if waiting.delay > 0 {
      waiting.delay -= 1
      continue
    }

    waiting.delay = waiting.period - 1
    mounted = grid.pushers[index]
    pusher = position_of(grid.bricks[mounted.brick].corner, mounted.cell)
    match work.attempts.fire(edit grid, mounted) {
      :nothing => {}
      :stuck(reason) => report.jams.push(Jammed { pusher, reason })
      :attempt(attempt) => work.firings.push((pusher, attempt))
    }
  }

  work.attempts.settle(grid.bricks)

  for (pusher, index) in work.firings {
    attempt = work.attempts.list[index]
    if attempt.jam is some(reason) {
      report.jams.push(Jammed { pusher, reason })
    } else {
      report.pushes.push(Push { pusher, direction: attempt.direction, load: attempt.load })
    }
  }

  carrying.move_winners(
    edit grid,
    work.attempts.pieces,
    work.attempts.list,
    edit work.hold,
    edit report.movements,
  )
  grid.sweep()

  work.attempts.clear()
  work.firings.clear()
  report
}
