import ./clusters { Cluster }
import ../tests/scenes { drawn }

// The first step stands for those that aren't known.
fn step_count(known: Atlas) -> Size { known.steps.size - 1 }

test "a rehearsal learns all of a few steps, and of too many either the first or none" {
  // Each shuttle doubles the shapes, and adds a pusher that can move in each.
  (shuttle_count, first_count, are_few) = each((1, 2, true), (2, 12, true), (4, 12, false))
  cluster = try Cluster.of(drawn(List.filled(shuttle_count, ">o.<")))
  var known = Atlas {}, bench = Workbench.new()
  start = known.intern(cluster.parts, cluster.strengths, edit bench)

  var other = copy known
  expect learn_all_steps(edit other, start, edit bench) == are_few
  expect step_count(other) == if are_few { first_count } else { 0 }

  for _ in 0..2 {
    learn_first_steps(edit known, start, edit bench)
    expect step_count(known) == first_count
  }

  expect learn_all_steps(edit known, start, edit bench) == are_few
  expect step_count(known) == first_count
}
