// Moves the loads that won. All of them are lifted before any is put down.
part carrying_rules, proofs/carrying

import ./attempts { can_go }
import ./conflicts { Attempt, clash, enters, load_of }
import ./grid { Brick, BrickId, Grid, Mounted, brick_beside, fetch_ahead, is_live, void }
import ./loads { Piece, holds, takes_along }
import ./masks { Cell, beside, has, is_on_face, only, step_across, step_within }
import ./matter { Matter }
import ./report { Movement }
import ./space { Direction }

// Blocks that have been lifted out of a brick, and not yet put down.
pub data Cargo { matter: Matter, brick: BrickId, direction: Direction }

// What was lifted in the last tick.
pub data Hold {
  cargo: List<Cargo> = [],
  // The pushers in the cargo, by their indexes in the grid.
  riders: List<(u32, Direction)> = [],
}

// Moves the load of each attempt that has no jam by one cell, and lists the movements.
pub inline fn move_winners(
  edit grid: Grid,
  pieces: [Piece],
  attempts: [Attempt],
  edit hold: Hold,
  edit movements: List<Movement>,
) {
  spec is_ready = (old grid).is_sound()
    and (old movements).is_empty()
    and winners_agree(old grid.bricks, pieces, attempts)
  claim if is_ready {
    grid.is_sound() and Trip { start: old grid, cargo: hold.cargo }.is_made(grid, movements)
  }

  claim if is_ready {
    are_apart(hold.cargo)
      and is_of_winners(hold.cargo, pieces, attempts)
      and has_winners(hold.cargo, pieces, attempts)
  }

  hold.cargo.clear()
  hold.riders.clear()
  for done, attempt in attempts {
    invariant if is_ready { is_lifted(old grid, grid, hold, movements) }
    invariant if is_ready {
      is_of_winners(hold.cargo, pieces, attempts)
        and has_winners(hold.cargo, pieces, attempts[..done])
    }

    if attempt.jam is not none { continue }
    for at, piece in pieces[attempt.start..attempt.end] {
      invariant if is_ready {
        is_of_winners(hold.cargo, pieces, attempts)
          and has_winners(hold.cargo, pieces, attempts[..done])
      }

      invariant if is_ready { has_load(hold.cargo, load_of(pieces, attempt)[..at]) }

      if pieces.get(attempt.start + at + fetch_ahead) is some(later) {
        grid.bricks.prefetch(later.brick)
        grid.pusher_indexes.prefetch(later.brick)
      }

      spec before = hold.cargo
      lift(edit grid, piece, attempt.direction, edit hold, edit movements, proof_only(old grid))
      proof if is_ready {
        lifting_a_piece(old grid, before, hold.cargo, pieces, attempts, done, at)
      }
    }
  }

  spec trip = Trip { start: old grid, cargo: hold.cargo }
  proof if is_ready { winners_are_routed(trip, pieces, attempts) }
  spec lifted = grid
  for done, cargo in hold.cargo {
    invariant if is_ready { trip.is_put_down(lifted, grid, done) }

    // So the test in `Matter.add`, that no two blocks are in one cell, never fails.
    prove if is_ready { is_vacant(grid.bricks, cargo) } by {
      cargo_has_room(trip, lifted, grid, done)
    }

    if hold.cargo.get(done + fetch_ahead) is some(later) { grid.bricks.prefetch(later.brick) }
    spec before = grid
    put_down(edit grid.bricks, cargo)
    proof if is_ready { putting_down(trip, lifted, before, grid, done) }
  }

  spec landed = grid
  proof if is_ready { all_are_put_down(trip, lifted, landed) }
  for done, (index, direction) in hold.riders {
    spec before = grid
    remount(edit grid, index, direction)
    proof if is_ready { remounting(trip, landed, before, grid, hold.riders, done) }
  }

  proof if is_ready { arriving(trip, landed, grid, hold.riders) }
}

fn lift(
  edit grid: Grid,
  piece: Piece,
  direction: Direction,
  edit hold: Hold,
  edit movements: List<Movement>,
  start: ProofOnly<Grid>,
) {
  spec is_ready = start.is_sound() and is_lifted(start, old grid, old hold, old movements)
  claim if is_ready { is_lifted(start, grid, hold, movements) }
  claim if is_ready {
    is_lifted_from(start, old hold.cargo, hold.cargo, piece, direction)
  }

  edit brick = grid.bricks[piece.brick]

  // Another push in the same direction may have lifted some of these already.
  matter = brick.matter.masked(piece.cells)
  if matter.solid == 0 { return }

  brick.matter.clear(piece.cells)
  hold.cargo.push(Cargo { matter, brick: piece.brick, direction })
  movements.push(Movement { corner: brick.corner, cells: matter.solid, direction })
  spec trip = Trip { start, cargo: hold.cargo }
  spec cargo = Cargo { matter, brick: piece.brick, direction }
  proof if is_ready {
    lifting_cargo(start, old grid, grid, old hold.cargo, cargo, piece.cells)
  }

  var pushers = matter.pushers()
  while pushers != 0 {
    invariant masks.is_subset(pushers, matter.pushers())
    invariant if is_ready { trip.lists_riders(hold.riders, piece.brick, pushers) }

    cell = masks.take_first(edit pushers)
    hold.riders.push((grid.pusher_indexes[piece.brick][cell], direction))
  }
}

fn put_down(edit bricks: [Brick], cargo: Cargo) {
  claim if is_vacant(old bricks, cargo) { is_added(old bricks, bricks, cargo) }

  Cargo { matter, brick, direction } = cargo
  proof masks.steps_lead_beside(matter.solid, direction)
  proof masks.every_step_can_be_undone(direction)
  bricks[brick].matter.add(matter.stepped_within(direction))
  if step_across(matter.solid, direction) != 0 {
    ahead = bricks[brick].neighbor(direction)
    bricks[ahead].matter.add(matter.stepped_across(direction))
  }
}

// Brings the record of a pusher's place up to date, after its block has moved.
fn remount(edit grid: Grid, index: u32, direction: Direction) {
  claim is_moved_on(old grid, grid, index, direction)

  edit mounted = grid.pushers[index]
  proof masks.one_cell_steps(mounted.cell, direction)
  within = step_within(only(mounted.cell), direction)
  if within == 0 {
    mounted.brick = grid.bricks[mounted.brick].neighbor(direction)
  }

  mounted.cell = (within | step_across(only(mounted.cell), direction)).trailing_zeros()
  grid.pusher_indexes[mounted.brick][mounted.cell] = index
}
