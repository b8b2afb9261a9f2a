const now = Moment.from_seconds(60)

// Has a and then b queued on number 1, and c on number 2. Each has two segments.
fn three_queued() -> State {
  numbers = ["1", "2"].map(number => pool.Sender { number, segments: 9, per_seconds: 1 })
  var known = State(Pool { numbers })
  for (id, from) in [("a", "1"), ("b", "1"), ("c", "2")] {
    queued = events.Queued {
      id,
      to: id,
      from,
      expires: now + 1h,
      predicted_start: now,
      encoding: "tiny",
      segments: ["x", "y"],
    }

    known.apply(:queued(queued), now)
  }

  known
}

fn sending(id: Str, part: Int, from: Str) -> Event { :sending(events.Sending { id, part, from }) }

test "a call can't begin out of turn, or on another number" {
  var known = three_queued()
  call =
    each(sending("b", 1, "1"), sending("a", 2, "1"), sending("a", 1, "2"), sending("a", 1, "9"))
  expect known.apply(call, now) fails Misfit {}
}

test "while a call is open, its number makes no other and its message stays put" {
  var known = three_queued()
  known.apply(sending("a", 1, "1"), now)
  event = each(
    sending("a", 1, "1"),
    sending("b", 1, "1"),
    Event.sent(events.Sent { id: "a", segments: 2 }),
    Event.moved(events.Moved { id: "a", from: "2", predicted_start: now }),
  )
  expect known.apply(event, now) fails Misfit {}
  expect known.apply(sending("c", 1, "2"), now) succeeds
}
