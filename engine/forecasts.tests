import ../tests/generators { banked_comb }

test "a search stops remembering once its steps are too many, even if its shapes are few" {
  cluster = Cluster.of(banked_comb(2)) else panic("it fits")
  var known = Atlas {}, bench = Workbench.new()
  shape = known.intern(cluster.parts, cluster.strengths, edit bench)
  clock = LongClock.of(cluster.timers)
  expect forecast(known, shape, clock, 100) == :unknown
  expect forecast(known, shape, clock, 200_000) is none
}
