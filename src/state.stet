// All that the worker knows. Only `apply` changes it, so replaying the log rebuilds it.
import sorted { SortedMap }
import ./events { Event }
import ./pace { Window }
import ./pool { Pool }

pub type State {
  pub readonly lines: Map<Text, Line>,                // By sending number, in the pool's order.
  pub readonly homes: Map<Text, Text> = Map(),        // The number that each recipient hears from.
  pub readonly messages: Map<Text, Message> = Map(),  // Those that are still queued, by id.
  next_ticket: Int = 0,
}

// A sending number, and its queue.
pub data Line {
  window: Window,
  is_in_service: Bool = true,
  queue: SortedMap<Int, Text> = SortedMap(),  // Message ids, by ticket.
  backlog: Size = 0,                          // The segments that the queue has yet to send.
  recipients: Size = 0,
}

pub data Message {
  to: Text,
  from: Text,
  expires: Moment,
  encoding: Text,
  segments: List<Text>,
  ticket: Int = 0,  // Its place in its line's queue.
}

// The event can't follow the ones before it.
pub data Misfit {}

pub fn State.new(senders: Pool) -> State {
  State {
    lines: Map.of(
      senders.numbers,
      sender => (sender.number, Line { window: Window(sender.rate()) }),
    ),
  }
}

pub fn State.apply(edit self, event: Event) {
  match event {
    :queued(queued) => @add_message(queued)
    :refused(_) | :duplicate(_) => {}
  }
}

fn State.add_message(edit self, queued: events.Queued) {
  if @messages.has(queued.id) { fail Misfit {} }

  events.Queued { id, to, from, expires, encoding, segments, .. } = queued
  @enqueue(id, Message { to, from, expires, encoding, segments })
}

// Puts the message at the back of its line, which becomes its recipient's home.
fn State.enqueue(edit self, id: Str, take message: Message) {
  message.ticket = @next_ticket
  @next_ticket += 1

  if @homes.get(message.to) is some(home) { @lines[home].recipients -= 1 }
  @homes[message.to] = message.from

  edit line = @lines[message.from]
  line.recipients += 1
  line.backlog += message.segments.size
  _ = line.queue.put(message.ticket, id)
  @messages[id] = message
}
