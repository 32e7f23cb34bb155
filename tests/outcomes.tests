// Puts what a tick reported into the plain model's form, so that two reports can be compared.
import pushers { Position, Report, World }
import ./model { Outcome }

pub fn sorted_tick(edit world: World) -> Outcome { outcome_of(world.tick()) }

pub fn outcome_of(report: Report) -> Outcome {
  var moves = List<(Position, Position)>()
  report.each_move((from, to) => moves.push((from, to)))
  Outcome {
    pushes: report.pushes.sorted_by(each => each.pusher),
    jams: report.jams.sorted_by(each => each.pusher),
    moves: moves.sorted(),
  }
}
