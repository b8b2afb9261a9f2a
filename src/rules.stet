// The worker's decisions. Each one only reads the state.
import json { Json }
import ./events { Event, Obstacle }
import ./state { Line, Message, State }

const max_backoff = 30s

// Expiries follow the wall clock. Rate limits follow `steady`, which begins at the wall clock's
// time and is never set, so that correcting the clock can't release a burst.
pub data Now { wall: Moment, steady: Moment }

// Predicts how long a message that joins the back of this line waits to start.
pub fn wait_to_start(line: Line, now: Now) -> Duration { wait_behind(line, line.backlog, now) }

pub fn wait_behind(line: Line, ahead: Size, now: Now) -> Duration {
  resumes = max(line.paused_until else now.steady, now.steady)
  (resumes - now.steady) + line.window.wait_behind(ahead, resumes, line.call_time)
}

// Burden is time first, so a fast number takes more than a slow one. The rest spreads recipients
// over numbers that are idle.
pub fn burden(line: Line, now: Now) -> (Duration, Int, Int) {
  (wait_to_start(line, now), line.backlog, line.recipients)
}

pub fn is_in_service(known: State, number: Str) -> Bool {
  known.lines.get(number) is some(line) and line.is_in_service
}

// The number that a recipient's next message should come from.
pub fn number_for(known: State, to: Str, now: Now) -> Text? {
  claim if known.homes.get(to) is some(home) and is_in_service(known, home) {
    result == home
  } else {
    result == least_burdened(known.lines, now)
  }

  if known.homes.get(to) is some(home) and is_in_service(known, home) { return home }
  least_burdened(known.lines, now)
}

pub fn least_burdened(lines: Map<Text, Line>, now: Now) -> Text? {
  claim if result is some(chosen) { lines.get(chosen) is some(line) and line.is_in_service }
  claim every _, line in lines {
    if line.is_in_service {
      result is some(chosen)
        and lines.get(chosen) is some(least)
        and burden(least, now) <= burden(line, now)
    }
  }

  var best: Text? = none
  for number, line in lines {
    if not line.is_in_service { continue }
    if best is some(other) and burden(lines[other], now) <= burden(line, now) { continue }
    best = number
  }

  best
}

// Whether the message is on a number that its recipient is no longer to hear from. That number may
// be back in service, if it came back during a call.
pub fn is_stranded(known: State, message: Message) -> Bool {
  not is_in_service(known, message.from) or known.homes.get(message.to) != message.from
}

// Why the rest of a message can never be sent, if that's so.
pub fn obstacle(known: State, message: Message, now: Now) -> Obstacle? {
  is_expired = now.wall >= message.expires
  if message.is_rejected { return :rejected }
  if message.segments_sent == 0 {
    // That includes one in doubt, since trying it again might be what starts it.
    if known.opted_out.has(message.to) { return :opted_out }
    if is_expired { return :expired }
  }

  // A phone can't join segments from two numbers, and one in doubt might arrive from both.
  can_move = message.segments_sent == 0 and not message.is_in_doubt
  if is_stranded(known, message) and not can_move { return :number_out_of_service }
  if is_expired and message.can_expire() { return :carrier_unavailable }
  none
}

// One segment, as it's handed to the carrier.
pub data Call {
  id: Text,
  part: Int,
  parts: Int,
  from: Text,
  to: Text,
  encoding: Text,
  text: Text,
  expires: Moment,
}

pub Call is Json

// Whether this message's next segment is to go now. It's written apart from the functions above, so
// that a slip in one of them can't hide.
pub spec fn is_due(known: State, message: Message, now: Now) -> Bool {
  is_first = every _, other in known.messages {
    other.from != message.from or message.ticket <= other.ticket
  }

  is_number_ready = known.lines.get(message.from) is some(line)
    and line.is_in_service
    and line.window.is_under_limit(now.steady)
    and (line.paused_until else now.steady) <= now.steady
  is_wanted = if message.segments_sent == 0 {
    now.wall < message.expires and not known.opted_out.has(message.to)
  } else {
    now.wall < message.expires or message.failures < 5
  }

  is_first
    and is_number_ready
    and is_wanted
    and known.homes.get(message.to) == message.from
    and not message.is_in_call
    and not message.is_rejected
}

pub spec fn is_next_segment(known: State, call: Call) -> Bool {
  known.messages.get(call.id) is some(queued)
    and call.to == queued.to
    and call.expires == queued.expires
    and call.encoding == queued.encoding
    and call.parts == queued.segments.size
    and call.part == queued.segments_sent + 1
    and queued.segments.get(call.part - 1) == call.text
}

// The segment that a number may send now, if any. Every call to the carrier comes from here.
pub fn next_call(known: State, number: Str, now: Now) -> Call? {
  // The number is in service and under its limit, and is the one that the recipient hears from.
  claim if result is some(call) {
    call.from == number
      and known.homes.get(call.to) == call.from
      and known.lines.get(number) is some(sender)
      and sender.is_in_service
      and sender.window.is_under_limit(now.steady)
  }

  // It's the next segment of a queued message, for that message's recipient.
  claim if result is some(call) { is_next_segment(known, call) }

  // No message starts after its expiry or an opt-out.
  claim if result is some(call) and call.part == 1 {
    now.wall < call.expires and not known.opted_out.has(call.to)
  }

  // A message is chosen exactly when it's due, so none is passed over, and none jumps its queue.
  claim every id, queued in known.messages {
    (result is some(call) and call.id == id)
      == (queued.from == number and is_due(known, queued, now))
  }

  // The number has no other call open.
  claim if result is not none { not known.is_calling(number) }

  line = try known.lines.get(number)
  if line.paused_until is some(resumes) and now.steady < resumes { return none }
  if not line.window.has_room(now.steady) { return none }

  // A message stays first until it ends, so a number has one call open at most.
  id = (try line.queue.first()).value
  message = known.messages[id]
  if message.from != number { panic("a line queues only its own messages") }
  if message.is_in_call or is_stranded(known, message) { return none }
  if obstacle(known, message, now) is not none { return none }

  Message { to, encoding, expires, segments, segments_sent, .. } = message
  text = segments[segments_sent]
  Call {
    id,
    part: segments_sent + 1,
    parts: segments.size,
    from: number,
    to,
    encoding,
    text,
    expires,
  }
}

// Whether the rules let this event happen now.
pub spec fn permits(known: State, event: Event, now: Now) -> Bool {
  match event {
    // With no call open, the window that `is_due` goes by has every call that the number has made.
    :sending(sending) => known.messages.get(sending.id) is some(message)
      and message.from == sending.from
      and is_due(known, message, now)
      and not known.is_calling(sending.from)
    :queued(queued) => number_for(known, queued.to, now) == queued.from
    :moved(moved) => known.messages.get(moved.id) is some(message)
      and number_for(known, message.to, now) == moved.from
      and message.segments_sent == 0
      and not message.is_in_doubt
    else => true
  }
}

// How long a number rests after a failure: 1 s, and twice as long for each earlier one.
pub fn backoff(earlier_failures: Size) -> Duration {
  if earlier_failures < 5 { 1s * (1 << earlier_failures) } else { max_backoff }
}
