import ./pool { Pool, Sender }

const start = Moment.from_seconds(1000)
const ann = "+15550001"
const bob = "+15550002"
const cat = "+15550003"

// A dispatcher with a clock of its own. An x, y or z fills one segment, and a w is too large.
type Bench { dispatcher: Dispatcher, elapsed: Duration = 0s }

fn one_letter_each() -> Alphabet {
  costs: List<alphabet.Cost> = [
    alphabet.Cost { units: 1, characters: "xyz" },
    alphabet.Cost { units: 2, characters: "w" },
  ]
  Alphabet(alphabet.Table {
    encodings: [alphabet.Encoding { name: "tiny", single: 1, multipart: 1, costs }],
  })
}

// The numbers are "1", "2" and so on, and each may send its limit in ten seconds.
fn pool_of(limits: [Int]) -> Pool {
  Pool {
    numbers: List.filled_by(limits.size, i => Sender {
      number: "{i + 1}",
      segments: limits[i],
      per_seconds: 10,
    }),
  }
}

fn Bench.new(limits: [Int]) -> Bench {
  Bench { dispatcher: Dispatcher(one_letter_each(), State(pool_of(limits))) }
}

fn Bench.now(self) -> Now { Now { wall: start + @elapsed, steady: start + @elapsed } }
fn Bench.handle(edit self, input: Input) { @dispatcher.handle(input, @now()) }

fn Bench.submit(edit self, id: Str, to: Str, text: Str = "x", lasts: Duration = 1h) {
  @handle(:message(Submission { id, to, text, expires: start + @elapsed + lasts }))
}

fn Bench.reply(edit self, from: Str, text: Str) { @handle(:reply(inputs.Reply { from, text })) }

fn Bench.receipt(edit self, id: Str, part: Int, status: inputs.Status = :delivered) {
  @handle(:receipt(inputs.Receipt { id, part, status }))
}

fn Bench.service(edit self, number: Str, in_service: Bool) {
  @handle(:service(inputs.Service { number, in_service }))
}

fn Bench.start_calls(edit self) -> List<Call> { @dispatcher.start_calls(@now()) }

fn Bench.answer(edit self, id: Str, answer: events.Answer, retry_after: Duration = 0s) {
  @dispatcher.finish(Report { id, answer, detail: "", retry_after }, @now())
}

// Waits for the next thing that's due, and gives this answer to any calls.
fn Bench.step(edit self, answer: events.Answer = :accepted) {
  @elapsed += max(@dispatcher.idle_time(@now()), 0s)
  for call in @start_calls() { @answer(call.id, answer) }
}

fn Bench.drain(edit self, answer: events.Answer = :accepted) {
  while @dispatcher.has_work() { @step(answer) }
}

// The events since the last call, in brief.
fn Bench.news(edit self) -> Text {
  @dispatcher.take_events().filter_map(event => brief(event)).join("; ")
}

fn brief(event: Event) -> Text? {
  match event {
    :queued(queued) =>
      "{queued.id} on {queued.from} at {(queued.predicted_start - start).seconds()}"
    :refused(refused) => "{refused.id} refused {refused.reason.name}"
    :duplicate(duplicate) => "{duplicate.id} duplicate"
    :sending(sending) => "{sending.id}/{sending.part} from {sending.from}"
    :answered(_) | :confirmed(_) | :service(_) | :bad_input(_) => none
    :moved(moved) =>
      "{moved.id} moved to {moved.from} at {(moved.predicted_start - start).seconds()}"
    :part_delivered(receipt) => "{receipt.id}/{receipt.part} arrived"
    :delivered(receipt) => "{receipt.id} delivered"
    :undelivered(receipt) => "{receipt.id} undelivered"
    :receipt_ignored(receipt) => "{receipt.id}/{receipt.part} ignored"
    :opted_out(reply) => "{reply.from} opted out"
    :replied(reply) => "{reply.from} replied"
    :sent(sent) => "{sent.id} sent"
    :unsent(dropped) => "{dropped.id} unsent {dropped.reason.name}"
    :unconfirmed(dropped) => "{dropped.id} unconfirmed {dropped.reason.name}"
  }
}

// ## Queueing

test "a new recipient gets the least burdened number, and keeps it however busy it gets" {
  var bench = Bench([1, 1])
  bench.submit("a", ann, "xyz")
  bench.submit("b", bob)
  bench.submit("c", cat)
  bench.submit("d", ann)
  expect bench.news() == "a on 1 at 0; b on 2 at 0; c on 2 at 10; d on 1 at 30"
}

test "a fast number with a longer queue can be the less burdened" {
  var bench = Bench([1, 5])
  bench.submit("a", ann)
  bench.submit("b", bob, "xyz")
  bench.submit("c", cat)
  expect bench.news() == "a on 1 at 0; b on 2 at 0; c on 2 at 0"
}

test "a message that can't start before its expiry is refused, and may be offered again" {
  var bench = Bench([1])
  bench.submit("a", ann)
  bench.submit("b", ann, lasts: 10s)
  bench.submit("b", ann, lasts: 10s + 1us)
  expect bench.news() == "a on 1 at 0; b refused too_late; b on 1 at 10"
}

test "a repeated id, or a text that can't be sent, isn't queued" {
  var bench = Bench([1])
  bench.submit("a", ann)
  bench.submit("a", bob)
  bench.submit("b", bob, "")
  bench.submit("c", bob, "q")
  expect bench.news()
    == "a on 1 at 0; a duplicate; b refused empty_text; c refused unknown_character"
}

// ## Sending

test "the limit counts segments, and a message starts when it was predicted to" {
  var bench = Bench([2])
  bench.submit("a", ann, "xyzx")
  bench.submit("b", bob)
  expect bench.news() == "a on 1 at 0; b on 1 at 20"

  bench.drain()
  expect bench.news()
    == "a/1 from 1; a/2 from 1; a/3 from 1; a/4 from 1; a sent; b/1 from 1; b sent"
  expect bench.elapsed == 20s

  bench.submit("a", ann)
  expect bench.news() == "a duplicate"
}

test "at their expiry, a waiting message is dropped and one that has started goes on" {
  var bench = Bench([9])
  bench.submit("a", ann, "xy", lasts: 5s)
  bench.submit("b", bob, lasts: 5s)
  _ = bench.start_calls()
  _ = bench.news()

  bench.elapsed = 5s
  expect bench.start_calls().is_empty() and bench.news() == "b unsent expired"
  bench.answer("a", :accepted)
  bench.drain()
  expect bench.news() == "a/2 from 1; a sent"
}

test "a first segment is tried again until the expiry, and no later" {
  (answer, outcome) = each((events.Answer.deferred, "unsent"), (events.Answer.lost, "unconfirmed"))
  var bench = Bench([9])
  bench.submit("a", ann, lasts: 7s)
  bench.drain(answer)  // It tries after 0, 1 and 3 seconds, and would again after 7.
  expect bench.news() == "a on 1 at 0; a/1 from 1; a/1 from 1; a/1 from 1; a {outcome} expired"
}

test "a started message doesn't hold up its number for ever" {
  var bench = Bench([9])
  bench.submit("a", ann, "xy", lasts: 1s)
  bench.step()
  _ = bench.news()
  bench.drain(:deferred)
  expect bench.news() == "a/2 from 1; ".repeat(5) + "a unsent carrier_unavailable"
}

test "a started message that has already failed too often ends at its expiry" {
  var bench = Bench([9])
  bench.submit("a", ann, "xy", lasts: 20s)
  bench.step()
  for _ in 0..5 { bench.step(:deferred) }
  _ = bench.news()
  bench.step(:deferred)
  expect bench.news() == "a unsent carrier_unavailable" and bench.elapsed == 20s
}

test "a rejected message isn't tried again" {
  var bench = Bench([9])
  bench.submit("a", ann, "xy")
  bench.drain(:rejected)
  expect bench.news() == "a on 1 at 0; a/1 from 1; a unsent rejected"
}

test "a pause that the carrier asks for is kept, and counts in predictions" {
  var bench = Bench([9])
  bench.submit("a", ann)
  _ = bench.start_calls()
  bench.answer("a", :deferred, retry_after: 1m)
  bench.submit("b", bob)
  expect bench.news() == "a on 1 at 0; a/1 from 1; b on 1 at 60"

  bench.elapsed = 59s
  expect bench.start_calls().is_empty()
}

test "a prediction allows for a lost call, which holds back those after it" {
  var bench = Bench([3])
  bench.submit("a", ann, "xyz")
  bench.step(:lost)
  _ = bench.news()
  bench.submit("b", bob, lasts: 15s)
  bench.submit("c", bob)
  expect bench.news() == "b refused too_late; c on 1 at 20"

  bench.drain()
  expect bench.elapsed == 20s
}

// ## Replies

test "an opt-out drops waiting messages and refuses new ones, but lets a started one finish" {
  var bench = Bench([1])
  bench.submit("a", ann, "xy")
  bench.submit("b", ann)
  bench.step()
  _ = bench.news()

  bench.reply("1 555 0001", "Stop")
  bench.submit("c", ann)
  bench.submit("d", bob)
  expect bench.news() == "{ann} opted out; b unsent opted_out; c refused opted_out; d on 1 at 20"

  bench.drain()
  expect bench.news() == "a/2 from 1; a sent; d/1 from 1; d sent"
}

test "an opt-out during a first call keeps it from being tried again" {
  var bench = Bench([9])
  bench.submit("a", ann)
  _ = bench.start_calls()
  bench.reply(ann, "STOP")
  _ = bench.news()
  bench.answer("a", :lost)
  expect bench.news() == "a unconfirmed opted_out"
}

test "an opt-out counts if its number is written with a (0)" {
  var bench = Bench([9])
  bench.reply("+44 (0)7700 900123", "STOP")
  bench.submit("a", "+447700900123")
  expect bench.news() == "+447700900123 opted out; a refused opted_out"
}

test "any other reply is only logged" {
  var bench = Bench([9])
  bench.reply(ann, "Thanks")
  bench.submit("a", ann)
  expect bench.news() == "{ann} replied; a on 1 at 0"
}

// ## Receipts

test "a message is delivered once every segment is, in any order" {
  var bench = Bench([9])
  bench.submit("a", ann, "xy")
  bench.drain()
  _ = bench.news()
  for part in [2, 2, 0, 3, 1, 1] { bench.receipt("a", part) }
  expect bench.news()
    == "a/2 arrived; a/2 ignored; a/0 ignored; a/3 ignored; a delivered; a/1 ignored"
}

test "one segment that's lost makes the message undelivered" {
  var bench = Bench([9])
  bench.submit("a", ann, "xy")
  bench.drain()
  _ = bench.news()
  bench.receipt("a", 1, :undelivered)
  bench.receipt("a", 2)
  expect bench.news() == "a undelivered; a/2 ignored"
}

test "a receipt may overtake the carrier's answer, but not the call" {
  var bench = Bench([9])
  bench.receipt("a", 1)
  bench.submit("a", ann)
  bench.receipt("a", 1)
  _ = bench.start_calls()
  bench.receipt("a", 1)
  bench.answer("a", :accepted)
  expect bench.news() == "a/1 ignored; a on 1 at 0; a/1 ignored; a/1 from 1; a delivered; a sent"
}

test "a message is finished if a receipt shows that its first segment arrived" {
  var bench = Bench([1])
  bench.submit("a", ann, "xy", lasts: 5s)
  bench.step(:lost)
  bench.receipt("a", 1)
  _ = bench.news()
  bench.drain()
  expect bench.news() == "a/2 from 1; a sent"
}

test "a receipt that comes during a second try counts, whatever that try's answer is" {
  var bench = Bench([9])
  bench.submit("a", ann)
  bench.step(:lost)
  bench.elapsed = 1s
  _ = bench.start_calls()
  _ = bench.news()
  bench.receipt("a", 1)
  bench.answer("a", each(events.Answer.all))
  expect bench.news() == "a delivered; a sent"
}

// ## Numbers out of service

test "a queue moves off a number that goes out of service, and doesn't move back" {
  var bench = Bench([1, 1])
  bench.submit("a", ann)
  bench.submit("b", ann)
  _ = bench.news()
  bench.service("1", false)
  bench.service("1", true)
  bench.submit("c", ann)
  expect bench.news() == "a moved to 2 at 0; b moved to 2 at 10; c on 2 at 20"
}

test "a recipient with nothing to hear during an outage keeps the number" {
  var bench = Bench([1, 1])
  bench.submit("a", ann)
  bench.drain()
  _ = bench.news()
  bench.service("1", false)
  bench.service("1", true)
  bench.submit("b", ann)
  expect bench.news() == "b on 1 at 10"
}

test "a message that may have started isn't moved" {
  (answer, outcome) = each(
    (events.Answer.accepted, "a unsent number_out_of_service"),
    (events.Answer.lost, "a unconfirmed number_out_of_service"),
    (events.Answer.deferred, "a moved to 2 at 0"),
  )
  var bench = Bench([9, 9])
  bench.submit("a", ann, "xy")
  bench.submit("b", ann)
  _ = bench.start_calls()
  bench.service("1", false)
  bench.service("1", each(true, false))
  _ = bench.news()
  bench.answer("a", answer)
  expect bench.news() == outcome
}

test "with no number in service, queued messages wait and new ones are refused" {
  var bench = Bench([1])
  bench.submit("a", ann)
  bench.service("1", false)
  bench.submit("b", bob)
  expect bench.start_calls().is_empty() and bench.dispatcher.idle_time(bench.now()) == 1h

  bench.service("1", true)
  bench.drain()
  expect bench.news() == "a on 1 at 0; b refused no_number_in_service; a/1 from 1; a sent"
  expect bench.service("7", true) fails NotInPool {}
}

test "a message that rejoins its own number isn't predicted to wait for itself" {
  var bench = Bench([2, 2])
  bench.submit("a", ann)
  bench.submit("b", ann)
  _ = bench.start_calls()
  bench.service("1", false)  // This moves b, and Ann with it.
  bench.service("2", false)
  bench.answer("a", :deferred)
  _ = bench.news()
  bench.service("1", true)
  expect bench.news() == "a moved to 1 at 1; b moved to 1 at 10"
}

test "what expired during a call doesn't count in the prediction for a move" {
  var bench = Bench([1, 1])
  bench.submit("a", ann, "xyz", lasts: 5s)
  bench.submit("b", bob)
  _ = bench.start_calls()
  bench.answer("a", :deferred)
  bench.service("2", false)
  _ = bench.news()
  bench.elapsed = 5s
  bench.answer("b", :deferred)
  expect bench.news() == "a unsent expired; b moved to 1 at 10"
}

// ## Restarts

fn Bench.restart(edit self, limits: [Int]) {
  var known = State(pool_of(limits))
  for event in @dispatcher.take_events() { known.apply(event, @now().steady) }
  @dispatcher = Dispatcher(one_letter_each(), known)
  @dispatcher.resume(@now())
}

test "a call that was open at a crash counts against the limit, and is made again" {
  var bench = Bench([1])
  bench.submit("a", ann)
  _ = bench.start_calls()
  bench.restart([1])
  bench.drain()
  expect bench.news() == "a/1 from 1; a sent" and bench.elapsed == 20s
}

test "a number that has left the pool file is out of service" {
  var bench = Bench([1, 1])
  bench.submit("a", ann)
  bench.submit("b", bob)
  bench.restart([1])
  expect bench.news() == "b moved to 1 at 10"
  expect bench.service("2", true) fails NotInPool {}
}

test "what expired between runs doesn't count in the prediction for a move" {
  var bench = Bench([1, 1])
  bench.submit("a", ann)
  bench.submit("b", bob)
  bench.submit("c", ann, lasts: 15s)
  bench.elapsed = 15s
  bench.restart([1])
  expect bench.news() == "c unsent expired; b moved to 1 at 25"
}

// ## The rules, over random stories

table Person | phone: Str {
  ann        | "+15550001"
  bob        | "+15550002"
  cat        | "+15550003"
}

table Number | digits: Str {
  one        | "1"
  two        | "2"
  three      | "3"
}

// The pool files that a run may be given. Each lists numbers, with their segments and seconds.
type Lineup = usual | tighter | reordered | shrunk | replaced | grown

fn Lineup.pool(self) -> Pool {
  rows: List<(Text, Int, Int)> = match self {
    :usual => [("1", 1, 10), ("2", 3, 10)]
    :tighter => [("1", 1, 25), ("2", 2, 10)]
    :reordered => [("2", 1, 4), ("1", 4, 10)]
    :shrunk => [("1", 1, 10)]
    :replaced => [("2", 3, 10), ("3", 2, 10)]
    :grown => [("1", 1, 10), ("2", 3, 10), ("3", 2, 10)]
  }

  Pool {
    numbers: rows.map(((number, segments, per_seconds)) => Sender {
      number,
      segments,
      per_seconds,
    }),
  }
}

table Flaw  | text: Str {
  empty     | ""
  unknown   | "xq"
  too_large | "xw"
}

type Step =
  | submit(to: Person, parts: u8, seconds: u8)
  | submit_flawed(to: Person, Flaw)
  | wait(seconds: u8)
  | answer(Number, events.Answer)
  | accept_all
  | outage(rounds: u8)  // The carrier defers every call for a while.
  | stop(Person)
  | receipt(call: u8, inputs.Status)
  | stray_receipt(message: u8, part: u8)
  | service(Number, Bool)
  | crash
  | restart(Lineup)

// A message that has been queued, and has no outcome yet.
data Pending {
  id: Text,
  from: Text,
  has_lost_number: Bool = false,       // That number has left service since the message joined it.
  failures: List<events.Answer> = [],  // The answers since a segment was last accepted.
}

// What an onlooker knows. It has its own account of the rules, and never reads the state.
type Onlooker {
  lineup: Lineup = :usual,
  down: Set<Text> = Set(),
  stopped: Set<Text> = Set(),
  heard_from: Map<Text, Text> = Map(),  // It's forgotten when that number leaves service.
  submitted: Map<Text, Submission> = Map(),
  received: Map<Text, Text> = Map(),  // What the carrier has accepted of each text.
  // Where a message came from, once the carrier may have some of it.
  origins: Map<Text, Text> = Map(),
  pending: List<Pending> = [],     // In the order that they joined their queues.
  homes: Map<Text, Text> = Map(),  // The number that each recipient was last given.
  // The number of each call that ended, and when it counts from.
  counted: List<(Text, Moment)> = [],
  rests_until: Map<Text, Moment> = Map(),
  open: Map<Text, Call> = Map(),
  calls: List<(Call, Duration)> = [],
  receipts: List<inputs.Receipt> = [],  // Those that weren't to be ignored.
  log: List<(Event, Moment)> = [],
}

fn Onlooker.sender(self, number: Str) -> Sender? {
  @lineup.pool().numbers.first_where(sender => sender.number == number)
}

fn Onlooker.in_service(self) -> List<Sender> {
  @lineup.pool().numbers.filter(sender => not @down.has(sender.number))
}

fn Onlooker.position(self, id: Str) -> Size {
  @pending.find_where(message => message.id == id) else panic("the message is pending")
}

fn Onlooker.is_in_call(self, id: Str) -> Bool { @open.any((_, call) => call.id == id) }

fn Onlooker.see(edit self, call: Call, elapsed: Duration) {
  expect @pending.first_where(message => message.from == call.from)?.id == call.id

  @calls.push((call, elapsed))
  sender = @sender(call.from) else panic("a call is from a number in the pool")
  period = 1s * sender.per_seconds
  expect @calls.count(((made, at)) => made.from == call.from and elapsed - at < period)
    <= sender.segments

  expect not @down.has(call.from) and @heard_from.get_or_insert(call.to, call.from) == call.from
  expect (@origins.get(call.id) else call.from) == call.from

  submission = @submitted[call.id]
  so_far = @received[call.id]
  expect call.to == submission.to and submission.text.starts_with(so_far + call.text)
  if so_far.is_empty() {
    expect start + elapsed < submission.expires and not @stopped.has(call.to)
  }

  expect @open.put(call.from, call) is none
}

fn Onlooker.end_call(edit self, call: Call, answer: events.Answer, now: Moment) {
  @counted.push((call.from, if answer is :lost { now + 10s } else { now }))
  if answer is :accepted | :lost { @origins[call.id] = call.from }
  at = @position(call.id)
  if answer is :accepted {
    @received[call.id].add(call.text)
    @pending[at].failures.clear()
  } else {
    @pending[at].failures.push(answer)
  }

  if answer is :deferred | :lost {
    rest = [1s, 2s, 4s, 8s, 16s].get(@pending[at].failures.size - 1) else 30s
    @rests_until[call.from] = now + rest
  }

  @settle_doubt(call.id)
}

// A segment that has arrived was accepted, even if the answer that said so was lost.
fn Onlooker.settle_doubt(edit self, id: Str) {
  at = @pending.find_where(message => message.id == id and message.failures.has(:lost)) else return
  part = @received[id].size + 1
  if not @is_in_call(id) and @receipts.has(inputs.Receipt { id, part, status: :delivered }) {
    @received[id] = @submitted[id].text[..part]
    @pending[at].failures.clear()
  }
}

fn Onlooker.answer(edit self, edit bench: Bench, number: Number, answer: events.Answer) {
  call = @open.swap_remove(number.digits) else return
  @end_call(call, answer, bench.now().wall)
  bench.answer(call.id, answer)
}

fn Onlooker.lose_number(edit self, number: Str) {
  @heard_from.retain((_, from) => from != number)
  for edit message in @pending {
    if message.from == number { message.has_lost_number = true }
  }
}

// When a number would make a call after `ahead` others, if it tried every second and each was
// accepted at once.
fn Onlooker.turn(self, sender: Sender, ahead: Int, now: Moment) -> Moment {
  var counted = List<Moment>(), turn = max(now, @rests_until.get(sender.number) else now)
  for (from, at) in @counted {
    if from == sender.number { counted.push(max(at, counted.last() else at)) }
  }

  for _ in 0..=ahead {
    while counted.count(at => turn - at < 1s * sender.per_seconds) >= sender.segments { turn += 1s }
    counted.push(max(turn, counted.last() else turn))
  }

  turn
}

// The number that a message should be given now, and when it should be predicted to start.
fn Onlooker.offer(self, to: Str, now: Moment) -> (Text, Moment)? {
  var offers = List<(Text, (Moment, Int, Int))>()
  for sender in @in_service() {
    backlog = @pending
      .filter(message => message.from == sender.number and not @is_overdue(message, now))
      .sum(message => @submitted[message.id].text.size - @received[message.id].size)
    turn = @turn(sender, backlog, now)
    if @homes.get(to) == sender.number { return (sender.number, turn) }
    offers.push((sender.number, (turn, backlog, @homes.count((_, home) => home == sender.number))))
  }

  (number, burden) = try offers.min_by(offer => offer.1)
  (number, burden.0)
}

fn Onlooker.join(edit self, id: Str, from: Str, predicted_start: Moment, now: Moment) {
  to = @submitted[id].to
  expect @offer(to, now) == (copy from, predicted_start)
  @homes[to] = from
  @pending.push(Pending { id, from })
}

fn Onlooker.is_true_refusal(self, refused: Refused, now: Moment) -> Bool {
  Submission { to, text, expires, .. } = @submitted[refused.id]
  match refused.reason {
    :too_late =>
      @offer(to, now) is some((_, turn)) and turn >= expires and refused.predicted_start == turn
    :opted_out => @stopped.has(to)
    :no_number_in_service => @in_service().is_empty()
    :empty_text => text == Flaw.empty.text
    :unknown_character => text == Flaw.unknown.text
    :character_too_large => text == Flaw.too_large.text
  }
}

fn Onlooker.is_true_obstacle(self, message: Pending, reason: events.Obstacle, now: Moment) -> Bool {
  Submission { to, expires, .. } = @submitted[message.id]
  has_started = not @received[message.id].is_empty()
  match reason {
    :expired => not has_started and now >= expires
    :opted_out => not has_started and @stopped.has(to)
    :rejected => message.failures.has(:rejected)
    :carrier_unavailable => has_started and now >= expires and message.failures.size >= 5
    :number_out_of_service =>
      message.has_lost_number and (has_started or message.failures.has(:lost))
  }
}

// Whether a message ought to have been given up by now. A number that was lost may come back.
fn Onlooker.is_overdue(self, message: Pending, now: Moment) -> Bool {
  not @is_in_call(message.id)
    and events.Obstacle.all.any(
      reason => reason != :number_out_of_service and @is_true_obstacle(message, reason, now)
    )
}

// Checks that an event in the log tells the truth.
fn Onlooker.read(edit self, event: Event, now: Moment) {
  match event {
    :queued(queued) => {
      expect not @stopped.has(queued.to) and queued.predicted_start < queued.expires
      @join(queued.id, queued.from, queued.predicted_start, now)
    }
    :refused(refused) => { expect @is_true_refusal(refused, now) }
    :moved(moved) => {
      message = @pending.remove(@position(moved.id))
      expect message.has_lost_number and not @origins.has(moved.id)
      @join(moved.id, moved.from, moved.predicted_start, now)
    }
    :sent(sent) => _ = @pending.remove(@position(sent.id))
    :unsent(dropped) | :unconfirmed(dropped) => {
      message = @pending.remove(@position(dropped.id))
      expect @is_true_obstacle(message, dropped.reason, now)
      expect message.failures.has(:lost) == (event is :unconfirmed(_))
    }
    else => {}
  }

  @log.push((event, now))
}

// What the log should say of a receipt.
fn Onlooker.verdict(edit self, heard: inputs.Receipt) -> Event {
  receipt = events.Receipt { id: heard.id, part: heard.part }
  earlier = @receipts.filter(other => other.id == heard.id)
  was_called = @calls.any(((call, _)) => call.id == heard.id and call.part == heard.part)
  if not was_called
      or earlier.any(other => other.part == heard.part or other.status is :undelivered) {
    return :receipt_ignored(receipt)
  }

  @receipts.push(heard)
  if heard.status is :undelivered { return :undelivered(receipt) }
  is_last = earlier.size + 1 == @submitted[heard.id].text.size
  if is_last { :delivered(receipt) } else { :part_delivered(receipt) }
}

fn Onlooker.receipt(edit self, edit bench: Bench, heard: inputs.Receipt) {
  bench.handle(:receipt(heard))
  verdict = @verdict(heard)
  had = @received.get(heard.id)?.size
  @settle_doubt(heard.id)
  if @received.get(heard.id)?.size == had {
    expect bench.dispatcher.unsaved == [verdict]
  } else {
    expect bench.dispatcher.unsaved[0] == verdict  // `read` checks those that follow from it.
  }
}

// Kills the worker, and starts another on its log.
fn Onlooker.restart(edit self, edit bench: Bench, lineup: Lineup) {
  for _, call in replace(edit @open, Map()) { @end_call(call, :lost, bench.now().wall) }
  @lineup = lineup
  for number in Number.all {
    if @sender(number.digits) is none { @lose_number(number.digits) }
  }

  var known = State(lineup.pool())
  for (event, at) in @log { known.apply(json.decode<Event>(json.encode(event)), at) }
  bench.dispatcher = Dispatcher(one_letter_each(), known)
  bench.dispatcher.resume(bench.now())
}

fn Onlooker.submit(edit self, edit bench: Bench, to: Person, text: Str, lasts: Duration) {
  id = "m{@submitted.size}"
  @submitted[id] = Submission { id, to: to.phone, text, expires: bench.now().wall + lasts }
  @received[id] = ""
  bench.handle(:message(@submitted[id]))
}

fn Onlooker.play(edit self, edit bench: Bench, step: Step) {
  match step {
    :submit(person, parts, seconds) =>
      @submit(edit bench, person, "xyz"[..parts % 3 + 1], 1s * seconds)
    :submit_flawed(person, flaw) => @submit(edit bench, person, flaw.text, 1h)
    :wait(seconds) => bench.elapsed += 1s * (seconds % 16)
    :answer(number, answer) => @answer(edit bench, number, answer)
    :accept_all => for number in Number.all { @answer(edit bench, number, :accepted) }
    :outage(rounds) => for _ in 0..rounds % 8 {
      for number in Number.all { @play(edit bench, :answer(number, :deferred)) }
      @play(edit bench, :wait(10))
    }
    :stop(person) => {
      _ = @stopped.add(person.phone)
      bench.reply(person.phone, "STOP")
    }
    :receipt(back, status) => if @calls.get(@calls.size - 1 - back % 4) is some((call, _)) {
      @receipt(edit bench, inputs.Receipt { id: call.id, part: call.part, status })
    }
    :stray_receipt(back, part) => {
      id = "m{@submitted.size - back % 4}"
      @receipt(edit bench, inputs.Receipt { id, part: part % 5, status: :delivered })
    }
    :service(number, in_service) if @sender(number.digits) is none => {
      expect bench.service(number.digits, in_service) fails NotInPool {}
    }
    :service(number, in_service) => {
      _ = if in_service { @down.swap_remove(number.digits) } else { @down.add(number.digits) }
      if not in_service { @lose_number(number.digits) }
      bench.service(number.digits, in_service)
    }
    :crash => @restart(edit bench, @lineup)
    :restart(lineup) => @restart(edit bench, lineup)
  }

  now = bench.now().wall
  calls = bench.start_calls()
  for event in bench.dispatcher.take_events() { @read(event, now) }
  for call in calls { @see(call, bench.elapsed) }
  expect not @pending.any(message => @is_overdue(message, now))

  // A number calls exactly when its turn comes, so the turns that predictions go by are real.
  for sender in @in_service() {
    is_turn = @turn(sender, 0, now) == now
    if calls.any(call => call.from == sender.number) {
      expect is_turn
    } else if not @open.has(sender.number) {
      expect not is_turn or not @pending.any(message => message.from == sender.number)
    }
  }

  expect bench.dispatcher.idle_time(bench.now()) > 0s  // Otherwise the worker would spin.
}

test "whatever happens, the rules hold and each message gets one true outcome" (
  rounds: List<List<Step>>,
) {
  var onlooker = Onlooker {}
  var bench = Bench { dispatcher: Dispatcher(one_letter_each(), State(onlooker.lineup.pool())) }
  for steps in rounds {
    for step in steps { onlooker.play(edit bench, step) }
  }

  onlooker.play(edit bench, :service(if onlooker.lineup is :shrunk { :one } else { :two }, true))
  while bench.dispatcher.has_work() or bench.dispatcher.has_open_call() {
    onlooker.play(edit bench, :accept_all)
    onlooker.play(edit bench, :wait(5))
  }

  var ended = List<Text>()
  for (event, _) in onlooker.log {
    (id, segments) = match event {
      :refused(refused) => (refused.id, 0)
      :sent(sent) => (sent.id, sent.segments)
      :unsent(dropped) | :unconfirmed(dropped) => (dropped.id, dropped.segments_sent)
      else => continue
    }

    expect onlooker.received[id].size == segments
    has_all_gone = segments > 0 and onlooker.received[id] == onlooker.submitted[id].text
    expect has_all_gone == (event is :sent(_))
    ended.push(id)
  }

  expect ended.sorted() == onlooker.submitted.keys().sorted()
}
