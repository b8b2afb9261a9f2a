// What each event does to the state, and what it leaves alone. `State.apply` is held to all of it.
part of state

spec fn follows(was: State, event: Event, now: State) -> Bool {
  joins_at_back(was, event, now)
    and adds_no_other(was, event, now)
    and keeps_messages(was, event, now)
    and tracks_calls(was, event, now)
    and keeps_other_windows(was, event, now)
    and tracks_homes(was, event, now)
    and tracks_service(was, event, now)
}

// A message joins the back of its queue, as the event describes it. No id is queued twice.
spec fn joins_at_back(was: State, event: Event, now: State) -> Bool {
  (every id, _ in was.deliveries { now.deliveries.has(id) }) and match event {
    :queued(queued) => not was.deliveries.has(queued.id)
      and now.is_last(queued.id, queued.from)
      and now.messages.get(queued.id) is some(message)
      and message.to == queued.to
      and message.expires == queued.expires
      and message.encoding == queued.encoding
      and message.segments == queued.segments
      and message.segments_sent == 0
    :moved(moved) => now.is_last(moved.id, moved.from)
    else => true
  }
}

spec fn State.is_last(self, id: Str, number: Str) -> Bool {
  @messages.get(id) is some(message)
    and message.from == number
    and every other_id, other in @messages { other_id == id or other.ticket < message.ticket }
}

// No message appears, or comes back after its outcome, without being queued.
spec fn adds_no_other(was: State, event: Event, now: State) -> Bool {
  every id, _ in now.messages {
    was.messages.has(id) or (event is :queued(queued) and queued.id == id)
  }
}

// A message stays until its outcome, and keeps its place unless it's moved. It goes on to its next
// segment when an answer or a receipt shows that the carrier accepted one, and only then.
spec fn keeps_messages(was: State, event: Event, now: State) -> Bool {
  every id, earlier in was.messages {
    if now.messages.get(id) is some(message) {
      is_accepted = match event {
        :answered(answered) => answered.id == id and answered.answer is :accepted
        :confirmed(receipt) => receipt.id == id and earlier.is_in_doubt and earlier.has_arrived
        else => false
      }

      is_moved = event is :moved(moved) and moved.id == id
      not is_outcome(event, id)
        and message.has_contents_of(earlier)
        and message.segments_sent == earlier.segments_sent + (if is_accepted { 1 } else { 0 })
        and (is_moved or (message.from == earlier.from and message.ticket == earlier.ticket))
    } else {
      is_outcome(event, id)
    }
  }
}

spec fn Message.has_contents_of(self, other: Message) -> Bool {
  @to == other.to
    and @expires == other.expires
    and @encoding == other.encoding
    and @segments == other.segments
}

spec fn is_outcome(event: Event, id: Str) -> Bool {
  match event {
    :sent(sent) => sent.id == id
    :unsent(dropped) | :unconfirmed(dropped) => dropped.id == id
    else => false
  }
}

// A call is open on its number from its `sending` until its answer.
spec fn tracks_calls(was: State, event: Event, now: State) -> Bool {
  every id, message in now.messages {
    match event {
      :sending(sending) if sending.id == id => message.is_in_call and message.from == sending.from
      :answered(answered) if answered.id == id => not message.is_in_call
      else => message.is_in_call == (was.messages.get(id) is some(earlier) and earlier.is_in_call)
    }
  }
}

// Whatever a call's answer is, it's counted once, on the number that made it.
spec fn counts_call(was: State, answered: events.Answered, at: Moment, now: State) -> Bool {
  was.messages.get(answered.id) is some(message)
    and message.is_in_call
    and was.lines.get(message.from) is some(earlier)
    and now.lines.get(message.from) is some(line)
    and line.window.has_one_more(
      earlier.window,
      if answered.answer is :lost { at + 10s } else { at },
    )
}

// Nothing else touches a number's window.
spec fn keeps_other_windows(was: State, event: Event, now: State) -> Bool {
  every number, earlier in was.lines {
    (event is :answered(answered) and was.has_call(answered.id, number))
      or (now.lines.get(number) is some(line) and identical(line.window, earlier.window))
  }
}

// A recipient's number is put on record when a message of theirs is queued or moved, and only then.
spec fn tracks_homes(was: State, event: Event, now: State) -> Bool {
  match event {
    :queued(queued) => sets_home(was, queued.to, queued.from, now)
    :moved(moved) =>
      was.messages.get(moved.id) is some(message) and sets_home(was, message.to, moved.from, now)
    else => identical(now.homes, was.homes)
  }
}

spec fn sets_home(was: State, recipient: Str, number: Str, now: State) -> Bool {
  now.homes.get(recipient) == number and every other: Text {
    other == recipient or now.homes.get(other) == was.homes.get(other)
  }
}

// A number leaves or rejoins service only when an event says so, and none adds to the pool.
spec fn tracks_service(was: State, event: Event, now: State) -> Bool {
  every number, line in now.lines {
    if was.lines.get(number) is some(earlier) {
      line.is_in_pool == earlier.is_in_pool
        and line.is_in_service == match event {
          :service(service) if service.number == number => service.in_service and line.is_in_pool
          else => earlier.is_in_service
        }
    } else {
      not line.is_in_pool
    }
  }
}
