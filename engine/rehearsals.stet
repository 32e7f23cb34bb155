// Works out a shape's steps before any tick needs them, for each set of pushers that could fire.
import ./atlas { Atlas, unknown_step }
import ./shapes { ShapeId }
import ./workbench { PusherSet, Workbench }

// It's enough for a machine with two pushers and four shapes, even if both can always move.
const max_rehearsed_steps = 12

// A walk from one shape to all that it could come to while it's whole, whatever its timers.
data Walk { waiting: List<ShapeId>, steps_left: Size = max_rehearsed_steps }

// Works out every step that a shape could come to. It returns false, as soon as it can tell, if
// there are more than a few.
pub fn learn_all_steps(edit known: Atlas, start: ShapeId, edit bench: Workbench) -> Bool {
  var walk = Walk { waiting: [start] }, seen = List<ShapeId>()
  while walk.waiting.pop() is some(id) {
    if seen.has(id) { continue }
    seen.push(id)
    step_count = (i128(1) << all_leaders(known, id).count_ones()) - 1
    if step_count > walk.steps_left { return false }
    walk.take_steps(edit known, id, edit bench)
  }

  true
}

// Works out the first few steps that a shape could come to. It leaves alone any shape that has some
// already.
pub fn learn_first_steps(edit known: Atlas, start: ShapeId, edit bench: Workbench) {
  if known.shapes[start].has_steps or known.shapes[start].movable == 0 { return }
  var walk = Walk { waiting: [start] }
  while walk.waiting.pop() is some(id) {
    if not known.shapes[id].has_steps { walk.take_steps(edit known, id, edit bench) }
  }
}

// Takes as many of a shape's steps as the walk has left, and works out those that aren't known.
fn Walk.take_steps(edit self, edit known: Atlas, id: ShapeId, edit bench: Workbench) {
  leaders = all_leaders(known, id)

  // This visits each subset that isn't empty.
  var due = leaders
  while due != 0 and @steps_left > 0 {
    @steps_left -= 1
    var step = known.find_step(id, due)
    if step == unknown_step { step = known.add_step(id, due, edit bench) }
    next = known.steps[step].next.shape
    if known.shapes[next].is_whole { @waiting.push(next) }
    due = (due - 1) & leaders
  }
}

inline fn all_leaders(known: Atlas, id: ShapeId) -> PusherSet {
  known.leaders_of(id, known.shapes[id].movable)
}
