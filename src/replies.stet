// Makes sense of a reply. It errs toward stopping, as a missed opt-out is the worse mistake.
import unicode

// These ask to stop when a reply begins with them, as in "Stop texting me", or when they stand by
// themselves, as in "Wrong number. STOP".
const openers: List<Text> = ["stop", "stopall", "unsubscribe", "optout", "opt out", "revoke"]

// These only do when they're the whole reply, since "Cancel my 3pm" is about something else.
const keywords: List<Text> = ["cancel", "end", "quit"]

// These do wherever they stand. "Stop" doesn't, because of "I'm at the bus stop".
const phrases: List<Text> = [
  "please stop", "pls stop", "stop texting", "stop sending", "stop messaging", "unsubscribe",
  "opt out", "opt me out",
]

// A phone sends a reaction as one of these and then our own text, which may say "opt out", in
// quotes.
const reactions: List<Text> = [
  "liked", "loved", "disliked", "laughed at", "emphasized", "emphasised", "questioned",
  "reacted to",
]

pub fn asks_to_stop(received: Str) -> Bool {
  text = own_words(received)
  reply = spaced_words(text)
  openers.any(opener => reply.starts_with(" {opener} "))
    or clauses(text).any(clause => is_just(clause, openers))
    or is_just(text, keywords)
    or phrases.any(phrase => reply.contains(" {phrase} "))
}

// The reply, less any reaction that it begins with.
fn own_words(received: Str) -> Text {
  text = received.replace("“", `"`).replace("”", `"`)
  (lead, some(rest)) = text.cut('"') else return text
  (_, some(added)) = rest.cut_last('"') else return text
  if is_reaction(lead) { added } else { text }
}

fn is_reaction(lead: Str) -> Bool {
  words = spaced_words(lead)
  reactions.has(words.trim())
    or (words == " to " and not lead.is_ascii())  // It's an emoji, and then "to".
    or (words.starts_with(" removed ") and words.ends_with(" from "))
}

const pauses = ascii_set(".,;:!?\n")

fn clauses(text: Str) -> List<Str> {
  text.split_text(" - ").list().flat_map(piece => piece.split_in(pauses).list())
}

// Whether the text is one of the choices, with no other word or number.
fn is_just(text: Str, choices: [Text]) -> Bool {
  choices.has(spaced_words(text).trim()) and not text.bytes.any(byte => byte.is_digit())
}

// The words in lower case, each with one space on either side, and nothing else.
fn spaced_words(text: Str) -> Text {
  var spaced = " "
  for letter in unicode.lower(text + " ").chars {
    if unicode.is_letter(letter) {
      spaced.push_char(letter)
    } else if not spaced.ends_with(" ") {
      spaced.push(' ')
    }
  }

  spaced
}

// What's dialed in place of a +, with any that begins with another first.
const exit_codes: List<Text> = ["0011", "011", "00"]

// Spells a number as a message's recipient is spelled, however the carrier wrote it.
pub fn respell(number: Str) -> Text {
  var digits = ""
  for sign in number.replace("(0)", "").chars {  // That zero is only dialed inside the country.
    if sign is '0'..='9' {
      digits.push_char(sign)
    } else if not digits.is_empty() and (sign == '@' or unicode.is_letter(sign)) {
      break  // A host or an extension follows.
    }
  }

  for code in exit_codes {
    if digits.strip_prefix(code) is some(rest) { return "+{rest}" }
  }

  "+{digits}"
}
