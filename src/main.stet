// The command line. README.md describes each command.
import cli
import io
import json
import settings
import system
import ./alphabet { Alphabet }
import ./carrier
import ./dispatcher
import ./outcome_log
import ./pool { Pool }
import ./state
import ./worker

// The rules are proved where an event is recorded, so there must be no way around that.
claim never uses state.State.apply except [dispatcher.Dispatcher.record, outcome_log.replay]
claim never uses network except [carrier.Carrier.send, carrier.from_settings]

// Splits texts into segments, and paces them through a pool of sending numbers.
type Command =
  | run(Run)                      // send the messages on standard input, through CARRIER_URL
  | measure(text: Text, Measure)  // show how a text would be split

data Run {
  alphabet: cli.File,  // the alphabet table
  pool: cli.File,      // the sending numbers and their limits
  log: cli.File,       // where to keep the outcome log
}

data Measure {
  alphabet: cli.File,  // the alphabet table
}

Command is cli.Cli
Run is cli.Cli { log as "--log FOLDER" }
Measure is cli.Cli

fn read_alphabet(file: cli.File) -> Alphabet {
  Alphabet(settings.json_file<alphabet.Table>(file.path()))
}

fn run(options: Run) -> u8 {
  letters = read_alphabet(options.alphabet) catch e { return io.report(2, "textpace: {e}") }
  senders = settings.json_file<Pool>(options.pool.path()) catch e {
    return io.report(2, "textpace: {e}")
  }

  api = carrier.from_settings() catch e { return io.report(2, "textpace: {e}") }

  is_input_sound = worker.run(letters, senders, api, options.log.path()) catch e {
    return match e {
      io.Error(problem) if problem.reason is :busy =>
        io.report(3, "textpace: another worker is using the log")
      io.Error(problem) => io.report(3, "textpace: {problem}")
      outcome_log.Damaged(damage) =>
        io.report(3, "textpace: the log is damaged at line {damage.line}")
    }
  }

  if is_input_sound { 0 } else { 1 }
}

fn measure(text: Str, options: Measure) -> u8 {
  letters = read_alphabet(options.alphabet) catch e { return io.report(2, "textpace: {e}") }
  measured = letters.measure(text) catch e {
    return io.report(1, "textpace: {system.unquoted_line(e.message)}")
  }

  Console.print(json.encode(measured))
  0
}

fn main() -> u8 {
  command = cli.read<Command>("textpace") catch e { return cli.report(e) }
  match command {
    :run(options) => run(options)
    :measure(text, options) => measure(text, options)
  }
}
