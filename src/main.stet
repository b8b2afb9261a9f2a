// The command line. README.md describes each command.
import cli
import io
import json
import settings
import system
import ./alphabet { Alphabet }

// Splits texts into segments, and paces them through a pool of sending numbers.
type Command =
  | measure(text: Text, Measure)  // show how a text would be split

data Measure {
  alphabet: cli.File,  // the alphabet table
}

Command is cli.Cli
Measure is cli.Cli

fn read_alphabet(file: cli.File) -> Alphabet {
  Alphabet(settings.json_file<alphabet.Table>(file.path()))
}

fn measure(text: Str, options: Measure) -> u8 {
  letters = read_alphabet(options.alphabet) catch e { return io.report(2, "textpace: {e}") }
  measured = letters.measure(text) catch e {
    return io.report(1, "textpace: {system.unquoted_line(e.message)}")
  }

  Console.print(json.encode(measured))
  0
}

fn main() -> u8 {
  command = cli.read<Command>("textpace") catch e { return cli.report(e) }
  match command {
    :measure(text, options) => measure(text, options)
  }
}
