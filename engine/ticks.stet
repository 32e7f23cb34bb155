// One tick: fire the pushers, settle their conflicts, and move the loads that won.
//
// No block moves until every push has been judged, so each is judged on the world as it was.
part tick_rules, proofs/ticks

import ./attempts { Attempts, can_go }
import ./blocks { a_tick_later, are_glued, use_shot }
import ./carrying { Hold, Trip, carries, is_carried }
import ./conflicts { Contest, clash, load_of }
import ./grid { Grid, Mounted, are_adjacent, brick_beside, is_live, void }
import ./loads { holds, takes_along }
import ./masks { Cell, beside, cell_of, corner_of, has, is_on_face, position_of }
import ./report { Jammed, Movement, Push, Report }
import ./space { Direction, Position }

// Lists that are only kept so that their memory is used again.
pub data Workspace {
  attempts: Attempts = Attempts.new(),
  // Each pusher that could move its load, and the index of its attempt.
  firings: List<(Position, Size)> = [],
  hold: Hold = Hold {},
}

pub spec fn Workspace.is_idle(self) -> Bool { @attempts.is_idle() and @firings.is_empty() }

pub fn run(edit grid: Grid, edit work: Workspace) -> Report {
  spec is_ready = (old grid).is_sound() and (old work).is_idle()
  claim if is_ready { grid.is_sound() and work.is_idle() }
  claim if is_ready { keeps_the_rules(old grid, grid, result) }

  var report = Report {}
  fire_all(edit grid, edit work.attempts, edit work.firings, edit report.jams)
  spec (fired, entered) = (grid, work.attempts)
  work.attempts.settle(grid.bricks)
  proof if is_ready { settling(fired, entered, work.attempts) }

  for (pusher, index) in work.firings {
    invariant if is_ready {
      every push in report.pushes { has_won(old grid, work.attempts, push) }
    }

    attempt = work.attempts.list[index]
    if attempt.jam is some(reason) {
      report.jams.push(Jammed { pusher, reason })
    } else {
      proof if is_ready {
        winning(old grid, fired, entered, work.attempts, pusher, index)
      }

      report.pushes.push(Push { pusher, direction: attempt.direction, load: attempt.load })
    }
  }

  carrying.move_winners(
    edit grid,
    work.attempts.pieces,
    work.attempts.list,
    edit work.hold,
    edit report.movements,
  )

  spec moved = grid
  grid.sweep()
  proof if is_ready {
    spec scene = Scene {
      tick: Tick { before: old grid, after: grid, movements: report.movements },
      trip: Trip { start: fired, cargo: work.hold.cargo },
      moved,
    }

    rules_hold(scene)
    prove every push in report.pushes { scene.tick.is_true(push) } by {
      push_is_true(scene, work.attempts, push)
    }
  }

  work.attempts.clear()
  work.firings.clear()
  report
}

// Runs every timer, and says what each pusher that fires would do if it were alone.
inline fn fire_all(
  edit grid: Grid,
  edit attempts: Attempts,
  edit firings: List<(Position, Size)>,
  edit jams: List<Jammed>,
) {
  spec is_ready = (old grid).is_sound() and (old attempts).is_idle() and (old firings).is_empty()
  claim if is_ready {
    grid.is_sound() and is_a_tick_on(old grid, grid) and attempts.are_sound(grid.bricks)
  }

  claim if is_ready {
    every firing in firings { has_fired(old grid, attempts, firing.0, firing.1) }
  }

  for index in 0..grid.pushers.size {
    invariant if is_ready { are_timed(old grid.pushers, grid.pushers, index) }
    invariant if is_ready {
      grid.is_linked()
        and grid.extends(Grid { ..old grid, pushers: grid.pushers })
        and attempts.are_sound(grid.bricks)
    }

    invariant if is_ready {
      every firing in firings { has_fired(old grid, attempts, firing.0, firing.1) }
    }

    edit waiting = grid.pushers[index].pusher
    if waiting.delay > 0 {
      waiting.delay -= 1
      continue
    }

    waiting.delay = waiting.period - 1
    if not use_shot(edit waiting.shots) { continue }
    mounted = grid.pushers[index]
    pusher = position_of(grid.bricks[mounted.brick].corner, mounted.cell)
    spec (before, earlier) = (grid, attempts)
    outcome = attempts.fire(edit grid, mounted)
    prove every firing in firings {
      if is_ready { has_fired(old grid, attempts, firing.0, firing.1) }
    } by {
      still_fired(old grid, earlier, attempts, firing.0, firing.1)
    }

    proof if is_ready and outcome is :attempt(attempt) {
      just_fired(old grid, before, attempts, index, pusher, attempt)
    }

    match outcome {
      :nothing => {}
      :stuck(reason) => jams.push(Jammed { pusher, reason })
      :attempt(attempt) => {
        firings.push((pusher, attempt))
        grid.prefetch_after(index)
      }
    }
  }

  proof if is_ready { timing_keeps_blocks(old grid, grid) }
}
