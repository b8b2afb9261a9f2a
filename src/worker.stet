// The tasks. One reads the input, one for each number calls the carrier, and they all report to one
// that owns the dispatcher and the log.
import queue
import sockets
import streams
import system
import tasks
import ./alphabet { Alphabet }
import ./carrier { Carrier }
import ./dispatcher { Dispatcher, Report }
import ./outcome_log { OutcomeLog }
import ./pool { Pool }
import ./rules { Call, Now }
import ./state { State }

const chunk_bytes = 16_384

// Input that's already waiting may hold an opt-out. So at startup, and after a read that filled its
// chunk, calls are held back until the next read, or for this long if there is none.
const catch_up_time = 50ms

// How long the reader is given to pass on input that came while the worker was busy.
const glance_time = 1ms

// After news that took longer than this to handle, the worker looks for more before it calls.
const max_blind_time = 10ms

// After a signal, how long the rest of a half-read line is waited for.
const line_grace_time = 1s

type News = input(List<u8>) | input_ended | input_failed(Text) | answer(Report) | stop

shared port Inbox = queue.Queue<News> { handle }
fn inbox(take request: queue.Request<News>) -> queue.Response<News> { Inbox.handle(request) }

shared port Outbox = queue.Queue<Call> { handle }
fn outbox(take request: queue.Request<Call>) -> queue.Response<Call> { Outbox.handle(request) }

type Worker {
  dispatcher: Dispatcher,
  log: OutcomeLog,
  began: Moment,
  began_monotonic: MonotonicTime,
  lines: streams.LineReader,
  held_until: MonotonicTime,
  chosen: List<Call> = [],  // Calls that are open in the log, and haven't been made yet.
  is_stopping: Bool = false,
  is_input_open: Bool = true,
  is_input_sound: Bool = true,
}

// Works until the input has ended and nothing more can be sent, or until a signal. Returns whether
// all of the input could be read and understood.
pub fn run(take letters: Alphabet, senders: Pool, api: Carrier, log_folder: Path) -> Bool {
  (began, began_monotonic) = (Clock.now(), Clock.monotonic())
  var known = State(senders)
  log = outcome_log.open(log_folder, edit known, began)
  var worker = Worker {
    dispatcher: Dispatcher(letters, known),
    log,
    began,
    began_monotonic,
    lines: streams.LineReader.new(system.no_limit),
    held_until: Clock.monotonic() + catch_up_time,
  }

  callers = senders.numbers.size
  with Inbox = queue.Queue<News>.new(callers + 16), Outbox = queue.Queue<Call>.new(callers) {
    sockets.receive_signals(
      [:int, :term],
      signals => tasks.cancel_when(
        () => worker.work() catch e {
          queue.close(inbox)  // The reader may be waiting for room.
          fail e
        },
        () => {
          _ = tasks.all(
            () => read_until_signal(signals),
            () => tasks.each_index(callers, _ => make_calls(api)),
          )
        },
      ),
    )
  }

  worker.is_input_sound
}

fn read_until_signal(signals: sockets.SignalQueue) {
  tasks.cancel_when(
    () => if signals.next() is not none { _ = queue.put(inbox, :stop) },
    () => {
      read_input()
      _ = tasks.sleep(forever)
    },
  )
}

fn read_input() {
  var is_mid_line = false
  loop {
    news: News = match Stdin.read(chunk_bytes) {
      :ok(chunk) => :input(chunk)
      :closed => :input_ended
      :failed(e) => :input_failed("{e}")
      :malformed => :input_failed("the read broke")
      :timed_out | :canceled => break
    }

    is_last = news is not :input(_)
    is_mid_line = news is :input(chunk) and not chunk.ends_with("\n")
    if not hand_over(news) or is_last { return }
  }

  if is_mid_line {
    _ = hand_over(:input(tasks.uncanceled(line_grace_time, read_rest_of_line)))
  }

  _ = hand_over(:input_ended)
}

// It goes a byte at a time, so that the next line is left whole for the next run.
fn read_rest_of_line() -> List<u8> {
  var rest = List<u8>()
  while not rest.ends_with("\n") and Stdin.read(1) is :ok(byte) { rest.extend(byte) }
  rest
}

// What has been read is handed over even after a signal, since it can't be read again.
fn hand_over(take news: News) -> Bool { tasks.uncanceled(forever, () => queue.put(inbox, news)) }

fn make_calls(api: Carrier) {
  while queue.pop(outbox) is :ok(call) {
    if not queue.put(inbox, :answer(api.send(call))) { return }
  }
}

fn Worker.now(self) -> Now {
  Now { wall: Clock.now(), steady: @began + (Clock.monotonic() - @began_monotonic) }
}

// A call is chosen in one round, and made at the start of the next. So it's in the log first, where
// a crash can't hide it, and what came while the log was synced can still stop it.
fn Worker.work(edit self) {
  @dispatcher.resume(@now())
  loop {
    hold = if @is_stopping { forever } else { @held_until - Clock.monotonic() }
    if hold <= 0s or @is_stopping { @make_or_withdraw_calls() }

    now = @now()
    if hold <= 0s { @chosen = @dispatcher.start_calls(now) }
    @log.save(@dispatcher.take_events(), now.wall)
    if @is_done() { return }

    @wait_for_news(hold)
    @hear_all()
  }
}

fn Worker.is_done(self) -> Bool {
  has_more = @is_input_open or (not @is_stopping and @dispatcher.has_work())
  not has_more and not @dispatcher.has_open_call()
}

fn Worker.make_or_withdraw_calls(edit self) {
  for call in take replace(edit @chosen, []) {
    if @is_stopping or not @dispatcher.still_permits(call, @now()) {
      report = Report { id: call.id, answer: :deferred, detail: "it was withdrawn before the call" }
      @dispatcher.finish(report, @now())
    } else if not queue.try_put(outbox, call) {
      panic("a number has one call open at most")
    }
  }
}

fn Worker.wait_for_news(self, hold: Duration) {
  if hold <= 0s and not @chosen.is_empty() {
    _ = tasks.sleep(glance_time)
  } else {
    idle = if hold > 0s { hold } else { @dispatcher.idle_time(@now()) }
    _ = tasks.limit_waits(idle, () => queue.wait_for_item(inbox))
  }
}

fn Worker.hear_all(edit self) {
  began = Clock.monotonic()
  for news in take queue.drain(inbox) { @hear(news) }

  ended = Clock.monotonic()
  if ended - began > max_blind_time { @held_until = max(@held_until, ended + glance_time) }
}

fn Worker.hear(edit self, take news: News) {
  match take news {
    :input(chunk) => {
      is_more_waiting = chunk.size == chunk_bytes
      @read_lines(chunk)
      @held_until = Clock.monotonic() + if is_more_waiting { catch_up_time } else { 0s }
    }
    :input_ended => {
      @is_input_open = false
      @read_lines([])
    }
    :input_failed(reason) => {
      Log.line("textpace: can't read the input: {reason}")
      (@is_input_open, @is_input_sound) = (false, false)
      @read_lines([])
    }
    :answer(report) => @dispatcher.finish(report, @now())
    :stop => @is_stopping = true
  }
}

fn Worker.read_lines(edit self, take chunk: List<u8>) {
  loop {
    has_line = @lines.next_from_buffer(edit chunk, ended: not @is_input_open) catch _ {
      panic("a line's length has no limit")
    }

    if not has_line { return }
    if @dispatcher.handle_line(@lines.line(), @lines.number, @now()) is some(problem) {
      Log.line("textpace: line {@lines.number}: {system.unquoted_line(problem)}")
      @is_input_sound = false
    }
  }
}
