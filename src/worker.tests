// These tests run the real main against a fake carrier, on a simulated disk, network and clock.
import json
import server/scenarios {
  Behavior, CommandResult, FakeResponse, PeerRequest, Peers, checkpoint, move_clock, peer_address,
  read_file, run_command, set_disk_fault, set_peer, set_peer_behavior, start_command, wait,
  write_file,
}
import ./inputs
import ./main

with scenarios

const demo_table: Str = embed "../demo/alphabet.json"
const command = "run --alphabet alphabet.json --pool pool.json --log log"
const ann = "+15550001"
const bob = "+15550002"

// Like a real carrier, it takes a segment once for each key.
shared type FakeCarrier {
  taken: Map<Text, Call> = Map(),
  last_call: Map<Text, MonotonicTime> = Map(),
  arrivals: Map<Text, List<Moment>> = Map(),  // When each call came, by its message's id.
}

FakeCarrier is Peers {
  fn respond(edit self, request: PeerRequest) -> FakeResponse {
    expect request.header("authorization") == "Bearer placeholder"
    call = json.try_decode<Call>(request.body) else panic("the body is a segment")

    // Each number may send one segment in ten seconds.
    now = Clock.monotonic()
    if @last_call.put(call.from.trim_prefix("+"), now) is some(before) {
      expect now - before >= 10s
    }

    @arrivals.get_or_insert(call.id, []).push(request.at)
    @taken[request.header("idempotency-key") else panic("a call has a key")] = call
    FakeResponse { status: 202 }
  }
}

with Peers = FakeCarrier {}

fn pool_file(numbers: [Str]) -> Text {
  json.encode(Pool {
    numbers: numbers.map(number => pool.Sender { number, segments: 1, per_seconds: 10 }),
  })
}

fn with_carrier(scene: fn()) {
  senders = pool_file(["1", "2"])
  variables: [Str] = ["CARRIER_URL={peer_address("carrier")}", "CARRIER_TOKEN=placeholder"]
  files: [(Str, [u8])] = [("alphabet.json", demo_table), ("pool.json", senders)]
  scenarios.run(main.main, autostart: false, settings: variables, files: files, scene)
}

fn line(input: inputs.Input) -> Text { json.encode(input) + "\n" }

fn message(id: Str, to: Str, text: Str = "hi", lasts: Duration = 1h) -> Text {
  expires = Moment.from_ms(checkpoint().at) + lasts
  line(:message(inputs.Submission { id, to, text, expires }))
}

fn stop(from: Str) -> Text { line(:reply(inputs.Reply { from, text: "STOP" })) }

fn out_of_service(number: Str) -> Text {
  line(:service(inputs.Service { number, in_service: false }))
}

// What the carrier has, in brief.
fn taken() -> Text {
  Peers.taken.map((_, call) => "{call.id}/{call.part} from {call.from}").sorted().join("; ")
}

fn log_text() -> Text { read_file("log/outcomes.jsonl") else panic("there's a log") }

// The log's events about a message, in brief.
fn story(id: Str) -> Text {
  var words = List<Text>()
  for entry in log_text().lines() {
    fields = json.parse(entry)
    if fields.at("id").as_text() != id { continue }
    words.push(fields.at("answer").as_text() else fields.at("event").text())
    if fields.at("reason").as_text() is some(reason) { words.push("({reason})") }
  }

  words.join(" ")
}

test "it sends its input at the pool's pace, and then ends" {
  with_carrier(() => {
    input = message("a", ann, "€".repeat(81)) + message("b ø", bob) + message("c", ann, lasts: 15s)
    expect run_command(command, input: input.trim()) == CommandResult {}
    expect taken() == "a/1 from 1; a/2 from 1; b ø/1 from 2"
    second = Peers.taken["ca978112ca1bbdcafac231b39a23dc4da786eff8147c4e72b9807785afee48bb-2"]
    expect second.text == "€".repeat(5) and second.to == ann
    expect story("a") == "queued sending accepted sending accepted sent"
    expect story("c") == "refused (too_late)"
  })
}

test "numbers call at the same time, and replies and receipts are heard meanwhile" {
  with_carrier(() => {
    set_peer("carrier", :slow(5s))
    process = start_command(command)
    process.type_text(message("a", ann) + message("b", bob) + message("c", ann))
    wait(1s)
    process.type_text(
      stop(ann) + `{"type":"receipt","id":"b","part":1,"status":"delivered"}` + "\n"
    )
    wait(1s)
    expect story("a") == "queued sending" and story("b") == "queued sending delivered"
    expect story("c") == "queued unsent (opted_out)"

    process.close_input()
    expect process.wait_for_exit(4s) == 0 and taken() == "a/1 from 1; b/1 from 2"
  })
}

test "predictions learn how slow the carrier is" {
  with_carrier(() => {
    set_peer("carrier", :slow(5s))
    expect run_command(command, input: message("a", ann, "x".repeat(153 * 10))).exit_code == 0

    // By the limit alone c would start in 50 s, but with these calls it takes 70.
    input = message("b", ann, "x".repeat(153 * 4))
      + message("c", ann, lasts: 60s)
      + message("d", ann, lasts: 75s)
    expect run_command(command, input: input).exit_code == 0
    expect story("c") == "refused (too_late)" and story("d") == "queued sending accepted sent"
  })
}

test "each of the carrier's failures is told apart" {
  failures: List<(scenarios.PeerResponse, Text)> = [
    (:status(400), "rejected unsent (rejected)"),
    (:status(413), "rejected unsent (rejected)"),
    (:status(422), "rejected unsent (rejected)"),
    (:status(401), "deferred unsent (expired)"),
    (:status(429), "deferred unsent (expired)"),
    (:down, "deferred unsent (expired)"),
    (:status(500), "lost unconfirmed (expired)"),
    (:stall, "lost unconfirmed (expired)"),
  ]
  (failure, ending) = failures[each(0..8)]
  with_carrier(() => {
    set_peer("carrier", failure)
    expect run_command(command, input: message("a", ann, lasts: 5s)).exit_code == 0
    expect story("a") == "queued sending {ending}"
  })
}

test "a number rests for as long as the carrier's Retry-After says" {
  with_carrier(() => {
    set_peer_behavior("carrier", Behavior {
      response: :status(429),
      headers: [("retry-after", "60")],
    })

    process = start_command(command, piped_input: message("a", ann))
    wait(1s)
    set_peer("carrier", :ok)
    wait(58s)
    expect story("a") == "queued sending deferred"
    expect process.wait_for_exit(2s) == 0 and taken() == "a/1 from 1"
  })
}

test "a message that has started is finished after its expiry" {
  with_carrier(() => {
    expect run_command(command, input: message("a", ann, "x".repeat(161), lasts: 5s)).exit_code == 0
    expect story("a") == "queued sending accepted sending accepted sent"
  })
}

test "an id that's too long for a header is sent like any other" {
  with_carrier(() => {
    expect run_command(command, input: message("é".repeat(20_000), ann)) == CommandResult {}
    expect Peers.taken.keys().map(key => key.size) == [66]
  })
}

test "a bad line is reported, and the rest are handled" {
  with_carrier(() => {
    input =
      "\n" + `{"type":"service","number":"9","in_service":true}` + "\nwhat\n" + message("a", ann)
    result = run_command(command, input: input)
    expect result.exit_code == 1 and taken() == "a/1 from 1"
    expect result.stderr.starts_with(
      "textpace: line 2: that number isn't in the pool\ntextpace: line 3: "
    )
  })
}

test "a pool with a number twice, or with no room, is refused" {
  with_carrier(() => {
    one = `{"number":"1","segments":1,"per_seconds":1}`
    numbers = each("", "{one},{one}", one.replace(`"segments":1`, `"segments":0`))
    write_file("pool.json", "\{\"numbers\":[{numbers}]\}")
    expect run_command(command).exit_code == 2
  })
}

// ## Stopping and starting

test "a signal waits for the open call, and the next run carries on at the same pace" {
  with_carrier(() => {
    set_peer("carrier", :slow(2s))
    process = start_command(command)
    process.type_text(message("a", ann) + message("b", ann))
    if each(true, false) { process.close_input() }
    wait(1s)
    process.signal(each(:term, :int))
    expect process.wait_for_exit(2s) == 0
    expect story("a") == "queued sending accepted sent" and story("b") == "queued"

    set_peer("carrier", :ok)
    expect run_command(command) == CommandResult {} and taken() == "a/1 from 1; b/1 from 1"
  })
}

test "an opt-out that's half read at a signal isn't lost" {
  with_carrier(() => {
    process = start_command(command)
    reply = stop(ann)
    process.type_text(reply[..20])
    wait(1s)
    process.signal(:term)
    wait(100ms)
    process.type_text(reply[20..])
    expect process.wait_for_exit(1s) == 0

    expect run_command(command, input: message("a", ann)).exit_code == 0
    expect story("a") == "refused (opted_out)"
  })
}

test "wherever a signal cuts the input, each line that was begun is handled or reported" {
  people = [ann, bob]
  input = people.map(person => stop(person)).join("")
  (cut, does_rest_come) = (each(0..input.size), each(true, false))
  with_carrier(() => {
    process = start_command(command)
    process.type_text(input[..cut])
    wait(1s)
    process.signal(:term)
    wait(100ms)
    if does_rest_come { process.type_text(input[cut..]) }

    // Later lines are left unread, for whoever reads this input next.
    expected = input[..cut].lines()
      .map(begun => if does_rest_come or begun.ends_with("}") { "opted_out" } else { "bad_input" })
    expect process.wait_for_exit(2s) == if expected.has("bad_input") { 1 } else { 0 }
    expect log_text().lines().map(entry => json.parse(entry).at("event").text()).join(" ")
      == expected.join(" ")
  })
}

test "an opt-out that's waiting behind other input is heard before anything is sent" {
  with_carrier(() => {
    process = start_command(command)
    process.type_text(message("a", ann) + message("b", ann))
    wait(1s)
    process.signal(:kill)
    wait(1m)

    expect run_command(command, input: " ".repeat(each(0, 100_000)) + stop(ann)).exit_code == 0
    expect run_command(command, input: message("c", ann)).exit_code == 0
    expect story("b") == "queued unsent (opted_out)" and story("c") == "refused (opted_out)"
  })
}

test "between runs the pace goes by the log's times, even if the clock was set back" {
  (setback, left) = each((0s, 4s), (30m, 10s))
  with_carrier(() => {
    expect run_command(command, input: message("a", ann)).exit_code == 0
    wait(6s)
    move_clock(-setback)
    process = start_command(command, piped_input: message("b", ann))
    wait(left - 1s)
    expect story("b") == "queued"
    expect process.wait_for_exit(2s) == 0 and taken() == "a/1 from 1; b/1 from 1"
  })
}

test "a number that gains a + between runs keeps its limit and its recipients" {
  with_carrier(() => {
    expect run_command(command, input: message("a", ann) + message("b", bob)).exit_code == 0
    write_file("pool.json", pool_file(["+1", "+2"]))
    expect run_command(command, input: message("c", bob)).exit_code == 0
    expect taken() == "a/1 from 1; b/1 from 2; c/1 from +2"
  })
}

test "a + never changes which number is meant, in any run's pool file or input" {
  with_carrier(() => {
    runs = [
      message("a", ann) + message("b", bob),
      message("c", bob),
      out_of_service(each("1", "+1")),
      message("d", ann),
    ]
    for input in runs {
      write_file("pool.json", pool_file(each(["1", "+2"], ["+1", "2"])))
      expect run_command(command, input: input) == CommandResult {}
    }

    expect taken().replace("+", "") == "a/1 from 1; b/1 from 2; c/1 from 2; d/1 from 2"
  })
}

test "a log that has both spellings of a number is read after that number has left the pool" {
  with_carrier(() => {
    process = start_command(command, piped_input: message("a", ann, "x".repeat(161)))
    wait(1s)
    process.signal(:term)
    expect process.wait_for_exit(1s) == 0
    for number in ["+1", "2"] {
      write_file("pool.json", pool_file([number]))
      expect run_command(command) == CommandResult {}
    }

    expect taken() == "a/1 from 1; a/2 from +1"
  })
}

test "a second worker can't use the same log" {
  with_carrier(() => {
    first = start_command(command)
    wait(1s)
    expect run_command(command, input: message("a", ann))
      == CommandResult { exit_code: 3, stderr: "textpace: another worker is using the log\n" }
    first.close_input()
    expect first.wait_for_exit(1s) == 0
  })
}

// ## Faults

test "a disk that's slow doesn't make a message start late" {
  with_carrier(() => {
    process = start_command(command)
    wait(1s)
    set_disk_fault(:slow(3s))
    process.type_text(message("a", ann, lasts: each(2s, 3s)))
    process.close_input()
    expect process.wait_for_exit(1m) == 0 and taken() == ""
    expect story("a") == "queued sending deferred unsent (expired)"
  })
}

test "a disk that's slow doesn't make a message start after an opt-out" {
  with_carrier(() => {
    process = start_command(command)
    wait(1s)
    set_disk_fault(:slow(3s))
    process.type_text(message("a", ann))
    wait(1s)
    process.type_text(stop(ann))
    process.close_input()
    expect process.wait_for_exit(1m) == 0 and taken() == ""
    expect story("a") == "queued sending deferred unsent (opted_out)"
  })
}

// Something after which number 1 mustn't start a message to Ann.
type Veto = opt_out | out_of_service | signal

test "however slow the disk is, nothing starts once the worker has been told that it mustn't" (
  veto: Veto,
  disk_delay: u8,
  veto_delay: u8,
  is_behind_other_input: Bool,
) {
  with_carrier(() => {
    process = start_command(command)
    wait(1s)
    set_disk_fault(:slow(1s * (disk_delay % 4 + 1)))
    process.type_text(message("a", ann) + message("b", ann))
    wait(500ms + 1s * (veto_delay % 24))

    vetoed_at = Moment.from_ms(checkpoint().at)
    if is_behind_other_input { process.type_text(" ".repeat(40_000) + "\n") }
    match veto {
      :opt_out => process.type_text(stop(ann))
      :out_of_service => process.type_text(out_of_service("1"))
      :signal => process.signal(:term)
    }

    process.close_input()
    expect process.wait_for_exit(2m) == 0
    for _, call in Peers.taken {
      expect call.from != "1" or Peers.arrivals[call.id][0] <= vetoed_at
    }

    if veto is :out_of_service { expect Peers.taken.size == 2 }
  })
}

test "nothing is sent that can't be logged" {
  with_carrier(() => {
    process = start_command(command)
    wait(1s)
    set_disk_fault(each(:full, :error))
    process.type_text(message("a", ann) + "\n".repeat(each(0, 600_000)))
    expect process.wait_for_exit(1m) == 3 and taken() == ""
  })
}

test "setting the clock doesn't change the pace" {
  with_carrier(() => {
    process = start_command(command, piped_input: message("a", ann) + message("b", ann))
    wait(1s)
    move_clock(each(30m, -30m))
    expect process.wait_for_exit(10s) == 0 and taken() == "a/1 from 1; b/1 from 1"
  })
}

// Gives the scene the input for a run that it will disturb.
fn with_recovery(scene: fn(Str)) {
  with_carrier(() => {
    // README.md asks this of the carrier.
    scenarios.set_peer_deadline("carrier", 10s)
    scene(message("a", ann, "x".repeat(161)) + message("b", bob) + message("c", ann))
  })
}

// Runs the worker once more. Whoever wrote the input can't tell how much was read, and so gives all
// of it again.
fn check_recovery(input: Str) {
  expect run_command(command, input: input).exit_code == 0
  scenarios.power_loss()
  expect taken() == "a/1 from 1; a/2 from 1; b/1 from 2; c/1 from 1"
  for (id, parts) in [("a", 2), ("b", 1), ("c", 1)] {
    expect story(id).count("accepted") == parts and story(id).count("sent") == 1
  }
}

test "whatever fails, each message is sent once, from one number, within the limit" {
  set_time_limit(120s)
  with_recovery(input => {
    _ = simulate(() => run_command(command, input: input))
    check_recovery(input)
  })
}

// The next two replay faults by call number, which any edit may shift. So each also checks that its
// faults did what they're there for. If that fails, find the new numbers, and keep the check.

test "a run doesn't build on lines that a failed sync left behind" {
  faults = "error(Disk.sync_yielding, 4, failed(other)), error(Disk.truncate_and_reopen, 1, failed(other)), late_power_loss(after_failed_sync, 1)"
  with_recovery(input => {
    stopped = simulate(replay: faults, () => run_command(command, input: input))

    // The faults landed: the first batch reads back, but isn't on the disk.
    expect stopped.exit_code == 3 and taken() == ""
    expect story("a") == "queued sending" and story("c") == "queued"
    expect scenarios.main_host().edit_disk(disk => disk.has_lost_writes())

    check_recovery(input)
  })
}

test "a call that arrives after the worker was killed is within the limit too" {
  faults = "crash(Net.connect, 2), slow(carrier_request, 1), order(2)"
  with_recovery(input => {
    killed = simulate(replay: faults, () => run_command(command, input: input))

    // The kill landed: a call is open, and the carrier doesn't have it yet.
    expect killed.exit_code == 137 and story("a") == "queued sending" and taken() == ""

    check_recovery(input)

    // The delay landed: that call came, and only after the next run had taken it for lost.
    expect story("a") == "queued sending lost duplicate sending accepted sending accepted sent"
    expect Peers.arrivals["a"].size == 3 and Peers.arrivals["a"][0] > first_answer_time("a")
  })
}

fn first_answer_time(id: Str) -> Moment {
  for logged in log_text().lines() {
    entry = json.decode<outcome_log.Entry>(logged)
    if entry.event.value is :answered(answered) and answered.id == id { return entry.at }
  }

  panic("the message has an answer")
}
