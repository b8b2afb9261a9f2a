// The tasks. One reads the input, one for each number calls the carrier, and they all report to one
// that owns the dispatcher and the log.
import queue
import streams
import system
import tasks
import ./alphabet { Alphabet }
import ./carrier { Carrier }
import ./dispatcher { Dispatcher, Report }
import ./outcome_log { OutcomeLog }
import ./pool { Pool }
import ./rules { Call, Now }
import ./state { State }

const chunk_bytes = 16_384

type News = input(List<u8>) | input_ended | input_failed(Text) | answer(Report)

shared port Inbox = queue.Queue<News> { handle }
fn inbox(take request: queue.Request<News>) -> queue.Response<News> { Inbox.handle(request) }

shared port Outbox = queue.Queue<Call> { handle }
fn outbox(take request: queue.Request<Call>) -> queue.Response<Call> { Outbox.handle(request) }

type Worker {
  dispatcher: Dispatcher,
  log: OutcomeLog,
  began: Moment,
  began_monotonic: MonotonicTime,
  lines: streams.LineReader,
  is_input_open: Bool = true,
  is_input_sound: Bool = true,
}

// Works until the input has ended and nothing more can be sent. Returns whether all of the input
// could be read and understood.
pub fn run(take letters: Alphabet, senders: Pool, api: Carrier, log_file: Path) -> Bool {
  (began, began_monotonic) = (Clock.now(), Clock.monotonic())
  var known = State(senders)
  log = outcome_log.open(log_file, edit known, began)
  var worker = Worker {
    dispatcher: Dispatcher(letters, known),
    log,
    began,
    began_monotonic,
    lines: streams.LineReader.new(system.no_limit),
  }

  callers = senders.numbers.size
  with Inbox = queue.Queue<News>.new(callers + 16), Outbox = queue.Queue<Call>.new(callers) {
    tasks.cancel_when(
      () => worker.work(),
      () => {
        _ = tasks.all(() => read_input(), () => tasks.each_index(callers, _ => make_calls(api)))
      },
    )
  }

  worker.is_input_sound
}

fn read_input() {
  loop {
    news: News = match Stdin.read(chunk_bytes) {
      :ok(chunk) => :input(chunk)
      :closed => :input_ended
      :failed(e) => :input_failed("{e}")
      :malformed => :input_failed("the read broke")
      :timed_out | :canceled => return
    }

    is_last = news is not :input(_)
    if not queue.put(inbox, news) or is_last { return }
  }
}

fn make_calls(api: Carrier) {
  while queue.pop(outbox) is :ok(call) {
    if not queue.put(inbox, :answer(api.send(call))) { return }
  }
}

fn Worker.now(self) -> Now {
  Now { wall: Clock.now(), steady: @began + (Clock.monotonic() - @began_monotonic) }
}

fn Worker.work(edit self) {
  @dispatcher.resume(@now())
  loop {
    @save_and_send()
    if not @is_input_open and not @dispatcher.has_work() { return }

    _ = tasks.limit_waits(@dispatcher.idle_time(@now()), () => queue.wait_for_item(inbox))
    for news in take queue.drain(inbox) { @hear(news) }
  }
}

// A call is in the log before it's made, so that a crash can't hide it from the next run.
fn Worker.save_and_send(edit self) {
  now = @now()
  calls = @dispatcher.start_calls(now)
  @log.save(@dispatcher.take_events(), now.wall)
  for call in take calls {
    if not queue.try_put(outbox, call) { panic("a number has one call open at most") }
  }
}

fn Worker.hear(edit self, take news: News) {
  match take news {
    :input(chunk) => @read_lines(chunk)
    :input_ended => {
      @is_input_open = false
      @read_lines([])
    }
    :input_failed(reason) => {
      Log.line("textpace: can't read the input: {reason}")
      (@is_input_open, @is_input_sound) = (false, false)
    }
    :answer(report) => @dispatcher.finish(report, @now())
  }
}

fn Worker.read_lines(edit self, take chunk: List<u8>) {
  loop {
    has_line = @lines.next_from_buffer(edit chunk, ended: not @is_input_open) catch _ {
      panic("a line's length has no limit")
    }

    if not has_line { return }
    if @dispatcher.handle_line(@lines.line(), @lines.number, @now()) is some(problem) {
      Log.line("textpace: line {@lines.number}: {system.unquoted_line(problem)}")
      @is_input_sound = false
    }
  }
}
