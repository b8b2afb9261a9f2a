const start = Moment.from_seconds(1000)

test "a burst may use the whole limit, and then waits for a whole period" {
  var window = Window(Rate { segments: 2, period: 10s })
  window.count(start)
  expect window.has_room(start)

  window.count(start + 3s)
  expect not window.has_room(start + 10s - 1us) and window.has_room(start + 10s)
  expect [0, 1, 2, 3].map(ahead => window.wait_behind(ahead, start + 4s)) == [6s, 9s, 16s, 19s]
}

test "a segment that seems to be older than the last doesn't make room early" {
  var window = Window(Rate { segments: 1, period: 10s })
  window.count(start)
  window.count(start - 1h)
  expect window.wait_behind(0, start) == 10s
}

test "a prediction is when a sender that tries every second gets its turn" (
  limit: u8,
  gaps: List<u8>,
) {
  rate = Rate { segments: limit % 4 + 1, period: 5s }
  var window = Window(rate), now = start, sent = List<Moment>()
  for gap in gaps {
    window.count(now)
    sent.push(now)
    now += 1s * (gap % 4)
  }

  asked_at = now
  for ahead in 0..10 {
    while sent.count(at => now - at < 5s) >= rate.segments { now += 1s }
    sent.push(now)
    expect window.wait_behind(ahead, asked_at) == now - asked_at
  }
}

test "a prediction allows for the time that calls take" {
  rate = Rate { segments: each(1..5), period: 5s }
  call_time = each(1s, 2s, 7s)
  var now = start, ended = List<Moment>()
  for ahead in 0..12 {
    while ended.count(at => now - at < 5s) >= rate.segments { now += 1s }
    expect Window(rate).wait_behind(ahead, start, call_time) == now - start
    now += call_time
    ended.push(now)
  }
}

test "a prediction allows for a count that lies in the future, as a lost call's does" {
  rate = Rate { segments: each(1..5), period: 20s }
  call_time = each(0s, 1s)
  var window = Window(rate)
  window.count(start + 10s)

  // The calls that fit beside that one count from its time too, so they all make room at once.
  // The estimate leaves out that the calls which then fill that room wait for one another.
  ahead = rate.segments
  expected = if ahead == 1 { 50s + call_time } else { 30s }
  expect window.wait_behind(ahead - 1, start, call_time) == 30s
  expect window.wait_behind(ahead, start, call_time) == expected
}
