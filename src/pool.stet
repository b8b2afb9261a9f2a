// The pool file, which lists the sending numbers and their limits.
import json { Json }
import ./pace { Rate }

pub data Pool { numbers: List<Sender> }
  where numbers.size > 0, "needs at least one number",
    Set.of(numbers.map(sender => sender.number.trim_prefix("+"))).size == numbers.size,
    "lists a number twice"

pub data Sender { number: Number, segments: pace.Count, per_seconds: pace.Count }
pub Pool is Json

// A short code has no plus sign.
pub type Number = Text where is_digits(it.trim_prefix("+")), "must be digits, after an optional +"

pub fn is_digits(text: Str) -> Bool { text.size > 0 and text.bytes.all(byte => byte.is_digit()) }

pub fn Sender.rate(self) -> Rate { Rate { segments: @segments, period: 1s * @per_seconds } }
