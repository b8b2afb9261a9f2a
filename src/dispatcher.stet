// Turns what happens into events, by the rules. It uses no ports: the worker tells it the time.
import json
import ./alphabet { Alphabet }
import ./events { Event, Refusal, Refused }
import ./inputs { Input, Submission }
import ./replies
import ./rules { Call, Now }
import ./state { State }

pub type Dispatcher { letters: Alphabet, known: State, unsaved: List<Event> = [] }

pub fn Dispatcher.new(take letters: Alphabet, take known: State) -> Dispatcher {
  Dispatcher { letters, known }
}

// Returns the events since the last call, for the log.
pub fn Dispatcher.take_events(edit self) -> List<Event> { replace(edit @unsaved, []) }

// Every event goes through here, so any new source of them has to prove the rules too.
fn Dispatcher.record(edit self, take event: Event, now: Now) {
  proved require rules.permits(@known, event, now)
  claim @unsaved == old @unsaved + [old event]

  // A recipient keeps their number for as long as it's in service.
  claim every recipient, home in (old @known).homes {
    if @known.lines.get(home) is some(line) and line.is_in_service {
      @known.homes.get(recipient) == home
    }
  }

  // Only its answer ends a call.
  claim old event is :answered(_) or keeps_calls(old @known, @known)

  @known.apply(event, now.steady) catch _ { panic("the dispatcher's own events fit its state") }
  @unsaved.push(event)
}

// A bad line is recorded and skipped. Returns what was wrong with it.
pub fn Dispatcher.handle_line(edit self, line: [u8], number: Int, now: Now) -> Text? {
  if line.trim().is_empty() { return none }

  @handle(inputs.parse(line), now) catch e {
    problem: Text = match e {
      json.Error(reason) => "{reason}"
      NotInPool(_) => "that number isn't in the pool"
    }

    @record(:bad_input(events.BadInput { line: number, problem }), now)
    return problem
  }

  none
}

data NotInPool {}

fn Dispatcher.handle(edit self, input: Input, now: Now) {
  @expire(now)  // What has expired mustn't count in a prediction.
  match input {
    :message(submission) => @record(@admission(submission, now), now)
    :reply(reply) => @hear(reply, now)
    :receipt(receipt) => {
      @record(@meaning_of(receipt), now)
      if @known.messages.has(receipt.id) { @review(receipt.id, now) }
    }
    :service(service) => @set_service(service, now)
  }
}

fn Dispatcher.set_service(edit self, service: inputs.Service, now: Now) {
  (number, in_service) = (@known.spelling_of(service.number), service.in_service)
  if @known.lines.get(number)?.is_in_pool != true { fail NotInPool {} }
  if rules.is_in_service(@known, number) == in_service { return }

  @record(:service(events.Service { number, in_service }), now)

  // Messages may have been waiting on other numbers too, for want of one in service.
  @review_queues(
    @known.lines.keys().filter(other => other == number or not rules.is_in_service(@known, other)),
    now,
  )
}

fn Dispatcher.hear(edit self, heard: inputs.Reply, now: Now) {
  reply = events.Reply { from: replies.respell(heard.from), text: heard.text }
  if not replies.asks_to_stop(reply.text) { return @record(:replied(reply), now) }

  @record(:opted_out(reply), now)
  for id in @known.queued_for(reply.from) { @review(id, now) }
}

// Receipts may come twice or out of order. The first for each segment stands.
fn Dispatcher.meaning_of(self, heard: inputs.Receipt) -> Event {
  receipt = events.Receipt { id: heard.id, part: heard.part }
  delivery = @known.deliveries.get(heard.id) else return :receipt_ignored(receipt)
  is_awaited = 1 <= heard.part <= delivery.parts_offered and not delivery.arrived.has(heard.part)
  if delivery.is_settled or not is_awaited { return :receipt_ignored(receipt) }

  match heard.status {
    :undelivered => :undelivered(receipt)
    :delivered if delivery.arrived.size + 1 == delivery.parts => :delivered(receipt)
    :delivered => :part_delivered(receipt)
  }
}

// Decides whether a message is queued, and where.
fn Dispatcher.admission(self, submission: Submission, now: Now) -> Event {
  // What's queued is what was submitted.
  claim if result is :queued(queued) {
    queued.id == submission.id
      and queued.to == submission.to
      and queued.expires == submission.expires
      and queued.segments.join("") == submission.text
  }

  Submission { id, to, text, expires } = submission
  if @known.deliveries.has(id) { return :duplicate(events.Duplicate { id }) }
  if @known.opted_out.has(to) { return :refused(Refused { id, reason: :opted_out }) }

  alphabet.Measured { encoding, segments, .. } = @letters.measure(text) catch e {
    return :refused(Refused { id, reason: refusal_for(e) })
  }

  from = rules.number_for(@known, to, now)
    else return :refused(Refused { id, reason: :no_number_in_service })
  predicted_start = now.wall + rules.wait_to_start(@known.lines[from], now)
  if predicted_start >= expires {
    return :refused(Refused { id, reason: :too_late, predicted_start })
  }

  :queued(events.Queued { id, to, from, expires, predicted_start, encoding, segments })
}

table refusal_for(problem: alphabet.Unsendable) -> Refusal {
  :empty_text          => :empty_text
  :unknown_character   => :unknown_character
  :character_too_large => :character_too_large
}

// Gives a message its outcome if it has reached one, or moves it if it's stranded. One that's in a
// call waits for the answer.
fn Dispatcher.review(edit self, id: Str, now: Now) {
  if @known.messages[id].can_be_confirmed() {
    part = @known.messages[id].segments_sent + 1
    @record(:confirmed(events.Receipt { id, part }), now)
  }

  message = @known.messages[id]
  if message.is_in_call { return }

  if message.segments_left() == 0 {
    @record(:sent(events.Sent { id, segments: message.segments_sent }), now)
  } else if rules.obstacle(@known, message, now) is some(reason) {
    dropped = events.Dropped { id, reason, segments_sent: message.segments_sent }
    @record(if message.is_in_doubt { :unconfirmed(dropped) } else { :unsent(dropped) }, now)
  } else if rules.is_stranded(@known, message) {
    // While no number is in service, it waits where it is.
    from = rules.number_for(@known, message.to, now) else return
    line = @known.lines[from]

    // It may be rejoining its own line, if its recipient was moved while it was in a call.
    ahead = line.backlog - if from == message.from { message.segments_left() } else { 0 }
    predicted_start = now.wall + rules.wait_behind(line, ahead, now)
    @record(:moved(events.Moved { id, from, predicted_start }), now)
  }
}

fn Dispatcher.review_queues(edit self, numbers: [Text], now: Now) {
  ids = numbers.flat_map(number => @known.lines[number].queue.values())
  queued = ids.map(id => (@known.messages[id].ticket, copy id)).sorted()
  for (_, id) in queued { @review(id, now) }
}

fn Dispatcher.expire(edit self, now: Now) {
  claim keeps_calls(old @known, @known)

  while @known.expiries.first() is some((expires, id)) and expires <= now.wall {
    invariant keeps_calls(old @known, @known)

    @review(id, now)
  }
}

spec fn keeps_calls(was: State, now: State) -> Bool {
  every id, message in was.messages { not message.is_in_call or now.has_call(id, message.from) }
}

// Returns the calls that are due. Save the events before making them, and `finish` each one.
pub fn Dispatcher.start_calls(edit self, now: Now) -> List<Call> {
  // Each call is newly on record as open, so it will be counted. It's its number's only one.
  claim every call in result { not (old @known).is_calling(call.from) }
  claim every call in result { @known.has_call(call.id, call.from) }
  claim every j in 0..result.size {
    every i in 0..j { result[i].from != result[j].from }
  }

  // Each is its message's next segment, and comes from the number that its recipient hears from.
  claim every call in result {
    rules.is_next_segment(@known, call) and @known.homes.get(call.to) == call.from
  }

  // Nothing that's due is left waiting.
  claim every _, message in @known.messages { not rules.is_due(@known, message, now) }

  @expire(now)
  numbers = @known.lines.keys()
  var calls = List<Call>()
  for done, number in numbers {
    invariant keeps_calls(old @known, @known)
    invariant every call in calls {
      rules.is_next_segment(@known, call) and @known.homes.get(call.to) == call.from
    }

    invariant every _, message in @known.messages {
      if rules.is_due(@known, message, now) { numbers[done..].has(message.from) }
    }

    invariant every call in calls { @known.has_call(call.id, call.from) }
    invariant every j in 0..calls.size {
      every i in 0..j { calls[i].from != calls[j].from }
    }

    call = rules.next_call(@known, number, now) else continue
    @record(:sending(events.Sending { id: call.id, part: call.part, from: call.from }), now)
    calls.push(call)
  }

  calls
}

// Whether a call from `start_calls` may be made, after what has been heard since.
pub fn Dispatcher.still_permits(self, call: Call, now: Now) -> Bool {
  claim if result and @known.messages.get(call.id) is some(queued) {
    rules.is_in_service(@known, queued.from)
      and @known.homes.get(queued.to) == queued.from
      and (queued.segments_sent > 0 or not @known.opted_out.has(queued.to))
  }

  message = @known.messages[call.id]
  not rules.is_stranded(@known, message) and rules.obstacle(@known, message, now) is none
}

// How a call ended.
pub data Report {
  id: Text,
  answer: events.Answer,
  detail: Text,
  took: Duration = 0s,
  retry_after: Duration = 0s,
}

pub fn Dispatcher.finish(edit self, report: Report, now: Now) {
  @expire(now)  // The message may move, and get a new prediction.
  Report { id, answer, detail, took, retry_after } = report
  message = @known.messages[id]
  pause = match answer {
    :accepted | :rejected => 0s
    :deferred | :lost => max(retry_after, rules.backoff(message.failures))
  }

  part = message.segments_sent + 1
  (took_ms, pause_ms) = (took.ms(), pause.ms())
  @record(:answered(events.Answered { id, part, answer, detail, took_ms, pause_ms }), now)
  @review(id, now)
}

// Picks up from an earlier run, which may have ended in mid-call or had another pool.
pub fn Dispatcher.resume(edit self, now: Now) {
  @expire(now)
  open = @known.messages.filter((_, message) => message.is_in_call).keys()
  for id in open {
    @finish(Report { id, answer: :lost, detail: "the worker was stopped" }, now)
  }

  @review_queues(@known.lines.keys(), now)
}

// How long it is until `start_calls` has something to do, if nothing else happens.
pub fn Dispatcher.idle_time(self, now: Now) -> Duration {
  var idle = if @known.expiries.first() is some((expires, _)) {
    expires - now.wall
  } else {
    forever
  }

  for _, line in @known.lines {
    if line.is_in_service and not line.queue.is_empty() and not @is_calling(line) {
      idle = min(idle, rules.wait_behind(line, 0, now))
    }
  }

  idle
}

// Whether any number has something to send.
pub fn Dispatcher.has_work(self) -> Bool {
  @known.lines.any((_, line) => line.is_in_service and not line.queue.is_empty())
}

pub fn Dispatcher.has_open_call(self) -> Bool { @known.lines.any((_, line) => @is_calling(line)) }

fn Dispatcher.is_calling(self, line: state.Line) -> Bool {
  line.queue.first() is some(first) and @known.messages[first.value].is_in_call
}
