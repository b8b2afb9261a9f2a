import system { FakeDisk }
import ./pool { Pool, Sender }

with Fs, Disk, FileInfo, FileControl = FakeDisk.new()

const path = "log/outcomes.jsonl"
const now = Moment.from_seconds(60)

fn opt_out(from: Str) -> Event { :opted_out(events.Reply { from, text: "STOP" }) }

// Opens the log, saves one batch of opt-outs, and returns who had opted out before that.
fn session(recipients: [Str]) -> Text {
  var known = State(Pool { numbers: [Sender { number: "1", segments: 1, per_seconds: 1 }] })
  var log = open("log", edit known, now)
  log.save(recipients.map(from => opt_out(from)), now)
  known.opted_out.keys().join(" ")
}

test "each event is a line, which the next run reads" {
  _ = session(["a"])
  expect io.read_text(path)
    == `{"event":"opted_out","at":"1970-01-01T00:01:00.000Z","batch":0,"from":"a","text":"STOP"}`
      + "\n"
  expect session(["b"]) == "a" and session([]) == "a b"
}

test "a line that was cut short is dropped" {
  _ = session(["a", "b"])
  kept = each(1, 20, 88, 89, 90, 177)  // Each line has 89 bytes.
  Fs.files[path].truncate(kept)
  _ = session(["c"])
  expect session([]) == if kept < 89 { "c" } else { "a c" }
}

test "damage is dropped from the last batch, but not from an earlier one" {
  _ = session(["a"])
  _ = session(["b", "c"])
  Fs.files[path][100] = 0
  expect session(["d"]) == "a"

  Fs.files[path][20] = 0
  expect session([]) fails Damaged { line: 1 }
}

test "a file that isn't a log, or doesn't add up, is left as it is" {
  contents = each(
    "notes",
    "\{\n  \"numbers\": []\n\}\n",
    `{"at":"1970-01-01T00:01:00Z","event":"from_a_later_version","batch":0}` + "\n",
    `{"at":"1970-01-01T00:01:00Z","event":"sent","id":"never queued","segments":1,"batch":0}`
      + "\n",
  )
  io.make_folders("log")
  io.save(path, contents)
  expect session(["a"]) fails Damaged { line: 1 }
  expect io.read_text(path) == contents
}
