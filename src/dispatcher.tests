import ./pool { Pool, Sender }

const start = Moment.from_seconds(1000)
const ann = "+15550001"
const bob = "+15550002"
const cat = "+15550003"

// A dispatcher with a clock of its own. Each letter of a text is one segment.
type Bench { dispatcher: Dispatcher, elapsed: Duration = 0s }

fn one_letter_each() -> Alphabet {
  costs: List<alphabet.Cost> = [alphabet.Cost { units: 1, characters: "xyz" }]
  Alphabet(alphabet.Table {
    encodings: [alphabet.Encoding { name: "tiny", single: 1, multipart: 1, costs }],
  })
}

// The numbers are "1", "2" and so on, and each may send its limit in ten seconds.
fn pool_of(limits: [Int]) -> Pool {
  Pool {
    numbers: List.filled_by(limits.size, i => Sender {
      number: "{i + 1}",
      segments: limits[i],
      per_seconds: 10,
    }),
  }
}

fn Bench.new(limits: [Int]) -> Bench {
  Bench { dispatcher: Dispatcher(one_letter_each(), State(pool_of(limits))) }
}

fn Bench.now(self) -> Now { Now { wall: start + @elapsed, steady: start + @elapsed } }
fn Bench.handle(edit self, input: Input) { @dispatcher.handle(input, @now()) }

fn Bench.submit(edit self, id: Str, to: Str, text: Str = "x", lasts: Duration = 1h) {
  @handle(:message(Submission { id, to, text, expires: start + @elapsed + lasts }))
}

// The events since the last call, in brief.
fn Bench.news(edit self) -> Text {
  @dispatcher.take_events().filter_map(event => brief(event)).join("; ")
}

fn brief(event: Event) -> Text? {
  match event {
    :queued(queued) =>
      "{queued.id} on {queued.from} at {(queued.predicted_start - start).seconds()}"
    :refused(refused) => "{refused.id} refused {refused.reason.name}"
    :duplicate(duplicate) => "{duplicate.id} duplicate"
  }
}

// ## Queueing

test "a new recipient gets the least burdened number, and keeps it however busy it gets" {
  var bench = Bench([1, 1])
  bench.submit("a", ann, "xyz")
  bench.submit("b", bob)
  bench.submit("c", cat)
  bench.submit("d", ann)
  expect bench.news() == "a on 1 at 0; b on 2 at 0; c on 2 at 10; d on 1 at 30"
}

test "a fast number with a longer queue can be the less burdened" {
  var bench = Bench([1, 5])
  bench.submit("a", ann)
  bench.submit("b", bob, "xyz")
  bench.submit("c", cat)
  expect bench.news() == "a on 1 at 0; b on 2 at 0; c on 2 at 0"
}

test "a message that can't start before its expiry is refused, and may be offered again" {
  var bench = Bench([1])
  bench.submit("a", ann)
  bench.submit("b", ann, lasts: 10s)
  bench.submit("b", ann, lasts: 10s + 1us)
  expect bench.news() == "a on 1 at 0; b refused too_late; b on 1 at 10"
}

test "a repeated id, or a text that can't be sent, isn't queued" {
  var bench = Bench([1])
  bench.submit("a", ann)
  bench.submit("a", bob)
  bench.submit("b", bob, "")
  bench.submit("c", bob, "q")
  expect bench.news()
    == "a on 1 at 0; a duplicate; b refused empty_text; c refused unknown_character"
}
