// All that the worker knows. Only `apply` changes it, so replaying the log rebuilds it.
part state_changes

import sorted { SortedMap, SortedSet }
import ./events { Event }
import ./pace { Window }
import ./pool { Pool }

// A call whose answer was lost may still be on its way to the carrier, for this long.
const time_in_transit = 10s

const max_failures = 5

pub type State {
  pub readonly lines: Map<Text, Line>,                // By sending number, in the pool's order.
  pub readonly homes: Map<Text, Text> = Map(),        // The number that each recipient hears from.
  pub readonly messages: Map<Text, Message> = Map(),  // Those that are still queued, by id.
  // Every message that was ever queued, by id.
  pub readonly deliveries: Map<Text, Delivery> = Map(),
  // The expiry and id of each message that can expire, and isn't in a call.
  pub readonly expiries: SortedSet<(Moment, Text)> = SortedSet(),
  // The ids that are queued for each recipient who has any, by ticket.
  waiting: Map<Text, SortedMap<Int, Text>> = Map(),
  pub readonly opted_out: Set<Text> = Set(),
  next_ticket: Int = 0,
}
  // A number that isn't in the pool has no limit to go by, and is never in service.
  claim every _, line in @lines { line.is_in_pool or not line.is_in_service }
  // Each message is in its number's queue, under its ticket, and the queues hold nothing else.
  claim every _, line in @lines { line.queue.is_valid() }
  claim every id, message in @messages { message.ticket < @next_ticket and @deliveries.has(id) }
  claim every id, message in @messages {
    @lines.get(message.from) is some(line) and line.queue.get(message.ticket) == id
  }
  claim every number, line in @lines {
    every entry in line.queue.entries() {
      @messages.get(entry.value) is some(message)
        and message.from == number
        and message.ticket == entry.key
    }
  }
  // Only the first in a queue can be in a call, so a number has one call open at most.
  claim every id, message in @messages {
    every other_id, other in @messages {
      if message.is_in_call and other.from == message.from and other_id != id {
        message.ticket < other.ticket and not other.is_in_call
      }
    }
  }

// A sending number, and its queue.
pub data Line {
  window: Window,
  is_in_pool: Bool = true,  // The log may name a number that the pool file no longer has.
  is_in_service: Bool = true,
  queue: SortedMap<Int, Text> = SortedMap(),  // Message ids, by ticket.
  backlog: Size = 0,                          // The segments that the queue has yet to send.
  recipients: Size = 0,
  paused_until: Moment? = none,
  call_time: pace.CallTime = 0s,  // A moving average of its accepted calls.
}

// Such a line never sends, so its rate isn't used.
fn Line.retired() -> Line {
  Line {
    window: Window(pace.Rate { segments: 1, period: 1s }),
    is_in_pool: false,
    is_in_service: false,
  }
}

pub data Message {
  to: Text,
  from: Text,
  expires: Moment,
  encoding: Text,
  segments: List<Text>,
  ticket: Int = 0,  // Its place in its line's queue.
  segments_sent: Size = 0,
  // The rest is about its next segment.
  is_in_call: Bool = false,
  is_in_doubt: Bool = false,  // An answer was lost, so the carrier may have it.
  has_arrived: Bool = false,  // A receipt says that it was delivered.
  is_rejected: Bool = false,
  failures: Size = 0,
}

pub fn Message.segments_left(self) -> Int { @segments.size - @segments_sent }

// Whether a receipt has shown that the carrier took a segment whose answer was lost.
pub fn Message.can_be_confirmed(self) -> Bool { @is_in_doubt and @has_arrived and not @is_in_call }

fn Message.go_to_next_segment(edit self) {
  @segments_sent += 1
  @failures = 0
  (@is_in_doubt, @has_arrived, @is_rejected) = (false, false, false)
}

// A message that has started outlives its expiry, unless a segment keeps failing.
pub fn Message.can_expire(self) -> Bool { @segments_sent == 0 or @failures >= max_failures }

// What the receipts have said about a message.
pub data Delivery {
  parts: Size,
  parts_offered: Int = 0,  // A receipt can overtake a call's answer, so an open call counts.
  arrived: Set<Int> = Set(),
  is_settled: Bool = false,
}

// The event can't follow the ones before it.
pub data Misfit {}

pub fn State.new(senders: Pool) -> State {
  // Each number has the limit that the pool file gives it.
  claim every number, line in result.lines {
    any sender in senders.numbers {
      sender.number == number
        and line.window.rate.segments == sender.segments
        and line.window.rate.period == 1s * sender.per_seconds
    }
  }

  State {
    lines: Map.of(
      senders.numbers,
      sender => (sender.number, Line { window: Window(sender.rate()) }),
    ),
  }
}

// A number is the same one with or without its +. This is how `lines` has it, if it does.
pub fn State.spelling_of(self, number: Str) -> Text {
  if @lines.has(number) { return number }

  other: Text = if number.strip_prefix("+") is some(digits) { digits } else { "+{number}" }
  if @lines.has(other) { other } else { number }
}

pub fn State.queued_for(self, recipient: Str) -> List<Text> {
  @waiting.get(recipient)?.values() else []
}

pub spec fn State.has_call(self, id: Str, number: Str) -> Bool {
  @messages.get(id) is some(message) and message.from == number and message.is_in_call
}

pub spec fn State.is_calling(self, number: Str) -> Bool {
  any _, message in @messages { message.from == number and message.is_in_call }
}

// `at` is a time on the clock that the rate limits follow.
pub fn State.apply(edit self, event: Event, at: Moment) {
  // An opt-out takes effect, and nothing undoes it.
  claim if event is :opted_out(reply) { @opted_out.has(reply.from) }
  claim every recipient in old @opted_out { @opted_out.has(recipient) }

  // src/state_changes.stet spells these out.
  claim if succeeds { follows(old self, event, self) }
  claim if succeeds and event is :answered(answered) { counts_call(old self, answered, at, self) }

  match event {
    :queued(queued) => @add_message(queued)
    :sending(sending) => @begin_call(sending)
    :answered(answered) => @end_call(answered, at)
    :confirmed(receipt) => @confirm(receipt)
    :sent(sent) => _ = @dequeue(sent.id)
    :unsent(dropped) | :unconfirmed(dropped) => _ = @dequeue(dropped.id)
    :opted_out(reply) => _ = @opted_out.add(reply.from)
    :part_delivered(receipt) => @add_arrival(receipt, settles: false)
    :delivered(receipt) => @add_arrival(receipt, settles: true)
    :undelivered(receipt) => @add_receipt(receipt, settles: true)
    :service(service) => if edit @lines.get(service.number) is some(line) {
      line.is_in_service = service.in_service and line.is_in_pool
    }
    :moved(moved) => @move_message(moved)
    :refused(_) | :bad_input(_) | :receipt_ignored(_) | :replied(_) | :duplicate(_) => {}
  }
}

fn State.add_message(edit self, queued: events.Queued) {
  claim if succeeds { follows(old self, :queued(queued), self) }

  if @deliveries.has(queued.id) { fail Misfit {} }

  events.Queued { id, to, from, expires, encoding, segments, .. } = queued
  @deliveries[id] = Delivery { parts: segments.size }
  @enqueue(id, Message { to, from, expires, encoding, segments })
}

fn State.move_message(edit self, moved: events.Moved) {
  claim if succeeds { follows(old self, :moved(moved), self) }

  message = @dequeue(moved.id)
  if message.segments_sent > 0 { fail Misfit {} }
  @enqueue(moved.id, Message { ..message, from: moved.from, failures: 0 })
}

// Puts the message at the back of its line, which becomes its recipient's home.
fn State.enqueue(edit self, id: Str, take message: Message) {
  proved require @deliveries.has(id) and not @messages.has(id) and not message.is_in_call

  message.ticket = @next_ticket
  @next_ticket += 1

  if @homes.get(message.to) is some(home) { @lines[home].recipients -= 1 }
  @homes[message.to] = message.from

  edit line = @lines.get_or_insert_by(message.from, () => Line.retired())
  line.recipients += 1
  line.backlog += message.segments.size
  _ = line.queue.put(message.ticket, id)
  _ = @waiting.get_or_insert(message.to, SortedMap()).put(message.ticket, id)
  _ = @expiries.add((message.expires, id))
  @messages[id] = message
}

fn State.dequeue(edit self, id: Str) -> Message {
  if @messages.get(id)?.is_in_call == true { fail Misfit {} }
  message = @messages.swap_remove(id) else fail Misfit {}

  edit line = @lines[message.from]
  line.backlog -= message.segments_left()
  _ = line.queue.remove(message.ticket)
  _ = @expiries.remove((message.expires, id))
  _ = @waiting[message.to].remove(message.ticket)
  if @waiting[message.to].is_empty() { _ = @waiting.swap_remove(message.to) }
  message
}

fn State.begin_call(edit self, sending: events.Sending) {
  claim if succeeds { follows(old self, :sending(sending), self) }

  edit message = @messages.get(sending.id) else fail Misfit {}
  is_next = sending.part == message.segments_sent + 1 and message.segments_left() > 0
  is_first = @lines.get(sending.from)?.queue.first()?.value == sending.id
  if message.is_in_call or not is_next or not is_first { fail Misfit {} }

  message.is_in_call = true
  @deliveries[sending.id].parts_offered = sending.part
  _ = @expiries.remove((message.expires, sending.id))
}

fn State.end_call(edit self, answered: events.Answered, at: Moment) {
  claim if succeeds { follows(old self, :answered(answered), self) }
  claim if succeeds { counts_call(old self, answered, at, self) }

  edit message = @messages.get(answered.id) else fail Misfit {}
  if not message.is_in_call { fail Misfit {} }
  message.is_in_call = false

  // The carrier may have counted the call at any time up to its end, whatever it answered.
  edit line = @lines[message.from]
  line.window.count(if answered.answer is :lost { at + time_in_transit } else { at })
  line.paused_until = at + Duration.from_ms(answered.pause_ms)

  if answered.answer is not :accepted { message.failures += 1 }
  match answered.answer {
    :accepted => {
      message.go_to_next_segment()
      line.backlog -= 1
      line.call_time = (line.call_time * 7 + Duration.from_ms(answered.took_ms)) / 8
    }
    :rejected => message.is_rejected = true
    :lost => message.is_in_doubt = true
    :deferred => {}
  }

  if message.can_expire() { _ = @expiries.add((message.expires, answered.id)) }
}

fn State.confirm(edit self, receipt: events.Receipt) {
  claim if succeeds { follows(old self, :confirmed(receipt), self) }

  edit message = @messages.get(receipt.id) else fail Misfit {}
  if not message.can_be_confirmed() or receipt.part != message.segments_sent + 1 { fail Misfit {} }

  message.go_to_next_segment()
  @lines[message.from].backlog -= 1
  _ = @expiries.remove((message.expires, receipt.id))
}

fn State.add_arrival(edit self, receipt: events.Receipt, settles: Bool) {
  @add_receipt(receipt, settles)
  if edit @messages.get(receipt.id) is some(message) and receipt.part == message.segments_sent + 1 {
    message.has_arrived = true
  }
}

fn State.add_receipt(edit self, receipt: events.Receipt, settles: Bool) {
  edit delivery = @deliveries.get(receipt.id) else fail Misfit {}
  if settles {
    delivery.is_settled = true
    delivery.arrived = Set()
  } else {
    _ = delivery.arrived.add(receipt.part)
  }
}
