type Delay = Int where 0 <= it <= max_short_time
type ShortPeriod = Int where 1 <= it <= max_short_time

// Counts one tick in the plain way, and says whether the pusher fires in it.
fn Timer.advance(edit self) -> Bool {
  if @delay > 0 {
    @delay -= 1
    return false
  }

  @delay = @period - 1
  if @shots == 0 { return false }
  @shots = @shots.map(left => left - 1)
  true
}

test "timers in rows fire when plain ones do" (settings: [(Delay, ShortPeriod); 8], lane: Lane) {
  var timers = settings.map(((delay, period)) => Timer { delay, period })
  var rows = List.filled(timers.size, Row {})
  for rank, timer in timers { rows[rank].set(lane, timer) }
  for _ in 0..150 {
    due = advance(edit rows)
    for rank in 0..timers.size {
      expect timers[rank].advance() == ((due[lane] >> rank) & 1 == 1)
      expect rows[rank].timer(lane) == timers[rank]
    }
  }
}

test "a short clock's timers fire when a long clock's do, in any order" (
  settings: [(Delay, ShortPeriod); 8],
  count: u8,
) {
  var long = LongClock.of(settings[..count % 9].map(((delay, period)) => Timer { delay, period }))

  var short = ShortClock.of(long.countdowns.size, rank => long.timer(rank))
  order = List.filled_by(long.countdowns.size, rank => u8((rank + 3) % long.countdowns.size))
  for _ in 0..150 {
    expect short.due() % (u64(1) << order.size) == long.due()
    short.advance()
    long.advance()
    short.reorder(order)
    long.reorder(order)
    expect short == ShortClock.of(order.size, rank => long.timer(rank))
  }
}

test "a long clock's timers fire when plain ones do, and keep their shots in any order" (
  timers: List<Timer>,
) {
  var plain = copy timers.first_items(64), clock = LongClock.of(plain)
  order = List.filled_by(plain.size, rank => u8((rank + 3) % plain.size))
  for _ in 0..20 {
    var fired: PusherSet = 0
    for rank, edit timer in plain { fired |= u64(timer.advance()) << rank }
    expect clock.due() == fired
    expect clock.fire() == fired
    clock.reorder(order)
    plain = order.map(rank => plain[rank])
    expect List.filled_by(plain.size, rank => clock.timer(rank)) == plain
  }
}
