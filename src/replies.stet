// Makes sense of a reply. It errs toward stopping, as a missed opt-out is the worse mistake.
import unicode

// These ask to stop when a reply begins with them, as in "Stop texting me".
const openers: List<Text> = ["stop", "stopall", "unsubscribe", "optout", "opt out", "revoke"]

// These only do when they're the whole reply, since "Cancel my 3pm" is about something else.
const keywords: List<Text> = ["cancel", "end", "quit"]

// These do wherever they stand. "Stop" doesn't, because of "I'm at the bus stop".
const phrases: List<Text> = [
  "please stop", "pls stop", "stop texting", "stop sending", "stop messaging", "unsubscribe",
  "opt out", "opt me out",
]

pub fn asks_to_stop(text: Str) -> Bool {
  reply = spaced_words(text)
  openers.any(opener => reply.starts_with(" {opener} "))
    or keywords.any(keyword => reply == " {keyword} ")
    or phrases.any(phrase => reply.contains(" {phrase} "))
}

// The words in lower case, each with one space on either side, and nothing else.
fn spaced_words(text: Str) -> Text {
  var spaced = " "
  for letter in unicode.lower(text + " ").chars {
    if unicode.is_letter(letter) {
      spaced.push_char(letter)
    } else if not spaced.ends_with(" ") {
      spaced.push(' ')
    }
  }

  spaced
}

// Spells a number as a message's recipient is spelled, however the carrier wrote it.
pub fn respell(number: Str) -> Text {
  var phone = "+"
  for digit in number.chars {
    // No country code begins with 0, so zeros at the start are a dialing prefix.
    if digit is '1'..='9' or (digit == '0' and phone != "+") { phone.push_char(digit) }
  }

  phone
}
