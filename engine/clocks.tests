type Delay = Int where 0 <= it <= max_short_time
type Period = Int where 1 <= it <= max_short_time

test "timers in rows fire when plain ones do" (settings: [(Delay, Period); 8], lane: Lane) {
  var timers = settings.map(((delay, period)) => Timer { delay, period })
  var rows = List.filled(timers.size, Row {})
  for rank, timer in timers { rows[rank].set(lane, timer) }
  for _ in 0..150 {
    due = advance(edit rows)
    for rank in 0..timers.size {
      expect timers[rank].advance() == ((due[lane] >> rank) & 1 == 1)
      expect rows[rank].timer(lane) == timers[rank]
    }
  }
}

test "so do those of a short clock, in any order" (settings: [(Delay, Period); 8], count: u8) {
  var long = LongClock {
    timers: settings[..count % 9].map(((delay, period)) => Timer { delay, period }),
  }

  var short = ShortClock.of(long.timers.size, rank => long.timer(rank))
  order = List.filled_by(long.timers.size, rank => u8((rank + 3) % long.timers.size))
  for _ in 0..150 {
    expect short.due() % (u64(1) << order.size) == long.due()
    short.advance()
    long.advance()
    short.reorder(order)
    long.reorder(order)
    expect short == ShortClock.of(order.size, rank => long.timer(rank))
  }
}
