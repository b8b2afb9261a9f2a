// The outcome log: a line of JSON for each event. It's also all that one run leaves for the next.
import format { Flat }
import io
import json { Json }
import streams
import system
import ./events { Event }
import ./state { State }

// Lines are written and synced in batches, and `batch` is the offset at which this line's began.
pub data Entry { at: Moment, batch: Size, event: Flat<Event> }
pub Entry is Json { is_saved = true }

// It holds its folder's lock, since two workers would each use a number's whole limit.
pub type OutcomeLog { file: io.Appender, _lock: io.Lock }

pub data Damaged { line: Int }

// Opens or creates the log in this folder, and applies its events to `known`.
pub fn open(folder: Path, edit known: State, now: Moment) -> OutcomeLog {
  io.make_folders(folder)
  lock = io.lock("{folder}/", 0s)
  path: Path = "{folder}/outcomes.jsonl"
  if io.exists(path) {
    restore(path, edit known, now)
  } else {
    io.save_private(path, [])  // The texts may hold codes.
  }

  OutcomeLog { file: io.open_appender(path, wait: 0s), _lock: lock }
}

// The intact part is saved afresh even if that's all of it. If the last run ended at a failed sync,
// its last lines may read back without being on the disk, and no later sync would save them.
fn restore(path: Path, edit known: State, now: Moment) {
  file = io.open(path)
  intact = replay(file, edit known, now)
  torn = file.size() - intact
  io.save_with(path, add => file.read_with(max_bytes: intact, chunk => add(chunk)))
  if torn > 0 {
    Log.line("textpace: dropped {torn} damaged bytes from the end of the log")
  }
}

// Returns the size of the part that's intact. A crash can only spoil the last batch, which nobody
// has acted on. Damage anywhere else could hide an opt-out, so it's a failure.
fn replay(file: io.File, edit known: State, now: Moment) -> Size {
  var lines = streams.LineReader.new(system.no_limit), intact: Size = 0, spoiled: Damaged? = none
  while file.next_line(edit lines) {
    line = lines.line_with_ending()
    damaged = spoiled else Damaged { line: lines.number }
    entry = read_whole<Entry>(line) else {
      if spoiled is none and not may_be_torn(line, lines.number) { fail damaged }
      spoiled = damaged
      continue
    }

    if spoiled is none {
      event = respelled(entry.event.value, known)

      // An entry seems to be from the future if the clock has been set back since.
      known.apply(event, min(entry.at, now)) catch _ { fail damaged }
      intact = lines.at
    } else if entry.batch > intact {
      fail damaged
    }
  }

  intact
}

// An earlier run's pool file may have spelled the sending number another way.
fn respelled(take event: Event, known: State) -> Event {
  match edit event {
    :queued(queued) => queued.from = known.spelling_of(queued.from)
    :sending(sending) => sending.from = known.spelling_of(sending.from)
    :moved(moved) => moved.from = known.spelling_of(moved.from)
    :service(service) => service.number = known.spelling_of(service.number)
    else => {}
  }

  event
}

fn read_whole<T: Json + Owned>(line: [u8]) -> T? {
  json.try_decode<T>(try (try line.strip_suffix("\n")).utf8())
}

// Whether a crash could have left this line. If not, the file may be something else altogether.
fn may_be_torn(line: [u8], number: Int) -> Bool {
  opening = `{"event":"`
  if read_whole<json.Tree>(line) is not none { return false }
  number > 1 or line.starts_with(opening) or opening.bytes.starts_with(line.cut(0).0)
}

// The events are on the disk when this returns.
pub fn OutcomeLog.save(edit self, batch: [Event], at: Moment) {
  claim if succeeds and batch.size > 0 { io.Appender.sync returned _ }

  if batch.is_empty() { return }

  var lines = ""
  for event in batch {
    lines.add(json.encode(Entry { at, event: Flat(event), batch: @file.size }))
    lines.push('\n')
  }

  @file.add(lines)
  @file.sync()
}
