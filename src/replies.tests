test "these ask to stop" {
  expect asks_to_stop(
    each(
      "STOP",
      " stop!\n",
      "“Stop”",
      "🛑STOP",
      "Stop it",
      "Opt-out",
      "Quit.",
      "Wrong number, please stop",
      "Wrong number. STOP",
      "I want to unsubscribe",
    )
  )
}

// The next four spell their words out, so that one that's lost from the code's lists is missed.
fn in_any_style(words: Str) -> Text {
  each(copy words, unicode.upper(words), " {words}!\n", words.replace(" ", " - "))
}

test "each opener asks to stop, alone or with more after it" {
  opener = each("Stop", "StopAll", "Unsubscribe", "OptOut", "Opt out", "Revoke")
  expect asks_to_stop(in_any_style(opener + each("", " now, thanks")))
  expect not asks_to_stop("{opener}s are rare")
}

test "an opener that stands by itself asks to stop, whatever is said around it" (
  earlier: Text,
  later: Text,
) {
  opener = each("STOP", "stopall", "OptOut", "Revoke")
  pause = each(". ", ", ", "!", "? ", "; ", ": ", " - ", "\n")
  rest = each("", pause + later)
  expect asks_to_stop(earlier + pause + opener + rest) or is_in_reaction(earlier, rest)
}

// Whether what stands between these two is inside a reaction's quotes.
fn is_in_reaction(earlier: Str, later: Str) -> Bool {
  quotes = [`"`, "“", "”"]
  quotes.any(quote => later.contains(quote))
    and quotes.any(quote => earlier.cut_text(quote) is (lead, some(_)) and is_reaction(lead))
}

expect not asks_to_stop(`liked". STOP. "`) and asks_to_stop(`liked". STOP.`)

test "each keyword asks to stop, but only alone" {
  keyword = each("Cancel", "End", "Quit")
  expect asks_to_stop(in_any_style(keyword))
  expect not asks_to_stop("{keyword} my booking") and not asks_to_stop("I may {keyword}")
}

// It's tried after other words too, or an opener would hide the loss of a phrase that begins with
// one.
test "each phrase asks to stop, wherever it stands" {
  phrase = each(
    "please stop",
    "pls stop",
    "stop texting",
    "stop sending",
    "stop messaging",
    "unsubscribe",
    "opt out",
    "opt me out",
  )
  expect asks_to_stop(in_any_style(each("", "Wrong number, ") + phrase + each("", " thanks")))
}

test "these don't" {
  expect not asks_to_stop(
    each(
      "",
      "YES",
      "I'm at the bus stop",
      "Cancel my 3pm",
      "Stopping by",
      "End of the road",
      "Main St, stop 5",
    )
  )
}

expect not asks_to_stop("Cancel 10:30")
expect not asks_to_stop("Liked “See you tomorrow at 9:30. Reply STOP to opt out.”")

test "a keyword with a number is about something else" (first: u8, second: u8) {
  keyword = each("Cancel", "End", "Quit")
  number = "{first}{each("", ":", "/", ".")}{second}"
  expect not asks_to_stop("{keyword} {number}") and not asks_to_stop("{number} {keyword}")
}

test "what a reaction quotes is never a request, though what's added to it may be" (ours: Text) {
  reaction = each(
    "Liked",
    "Loved",
    "Disliked",
    "Laughed at",
    "Emphasized",
    "Emphasised",
    "Questioned",
    "Reacted 👍 to",
    "👍 to",
    "Removed a like from",
  )
  quoted = ours + each(". Reply STOP to opt out.", ". To unsubscribe, text: STOP")
  reply = reaction + each(" “{quoted}”", " \"{quoted}\"")
  expect not asks_to_stop(reply) and asks_to_stop("{reply} STOP")
}

test "a request in the sender's own quotes still counts" {
  expect asks_to_stop(each(`I want to "opt out"`, `To "unsubscribe"`, "I said “please stop”"))
}

test "a number is recognized however it's written" {
  expect respell(each("+15550001", "15550001", "+1 (555) 000-1", "0015550001")) == "+15550001"
}

test "digits that aren't the number's own never turn it into another" {
  (country, national) = each(("1", "2025550141"), ("44", "7700900123"), ("39", "0612345678"))
  prefix = each("+", "", "00", "011 ", "0011 ", "tel:+", "sip:+")
  middle = each("", " ", "-", " (0)")
  suffix = each("", ";ext=2", " x12", "@192.0.2.1:5060")
  expect respell("{prefix}{country}{middle}{national}{suffix}") == "+{country}{national}"
}
