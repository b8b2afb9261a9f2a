// The lines that the worker reads.
import json { Json }
import ./pool
import ./replies

pub type Input = message(Submission) | reply(Reply) | receipt(Receipt) | service(Service)
pub Input is Json { tag = :member("type") }

// A recipient has one spelling, or a second one could get around an opt-out.
pub type Phone = Text where is_phone(it), "must be a + and 7 to 15 digits, the first not 0"

fn is_phone(text: Str) -> Bool {
  digits = text.strip_prefix("+") else return false
  pool.is_digits(digits) and 7 <= digits.size <= 15 and digits[0] != '0'
}

pub type Id = Text where not it.is_empty(), "can't be empty"

pub data Submission { id: Id, to: Phone, text: Text, expires: Moment }

pub data Reply { from: Text, text: Text }
  where is_phone(replies.respell(from)), "from must be a phone number"

pub data Receipt { id: Id, part: Int, status: Status }
pub type Status = delivered | undelivered

pub data Service { number: Text, in_service: Bool }

// A carrier may add fields of its own, so unknown ones are skipped.
pub fn parse(line: [u8]) -> Input {
  json.decode_strict<Input>(line, ignores_unknown_names: true) catch e {
    // A reply may ask to stop, so it's heard even with a broken character, which reads as U+FFFD.
    if e.cause is :duplicate_name { fail e }
    some(:reply(reply)) = json.try_decode<Input>(line.utf8_lossy()) else fail e
    :reply(reply)
  }
}
