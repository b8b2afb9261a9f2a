fn message(to: Str, expires: Str) -> Input {
  parse(`{"type":"message","id":"a","text":"hi",` + "\"to\":\"{to}\",\"expires\":\"{expires}\"\}")
}

test "an expiry may have an offset or a long fraction" {
  expires =
    each("1970-01-01T00:01:00Z", "1970-01-01T01:01:00+01:00", "1970-01-01T00:01:00.000000001Z")
  expect message("+15550001", expires) == :message(Submission {
    id: "a",
    to: "+15550001",
    text: "hi",
    expires: Moment.from_seconds(60),
  })
}

test "a recipient has only one spelling" {
  to = each("15550001", "+1 5550001", "+015550001", "+", "", "+1234567890123456")
  expect message(to, "2027-01-01T00:00:00Z") fails json.Error { path: "to", .. }
}

fn reply(text: [u8]) -> Input {
  parse(concat([`{"type":"reply","from":"+15550001","text":"`, text, `"}`]))
}

test "a reply that was cut inside an emoji is still heard" {
  expect reply(`STOP \ud83d`) == :reply(Reply { from: "+15550001", text: "STOP \u{fffd}" })
}

type Noise = escape(u16) | half_a_pair(u8) | byte(u8)

fn Noise.written(self) -> List<u8> {
  match self {
    :escape(unit) => "\\u{unit.hex(4)}".into_bytes()
    :half_a_pair(step) => Noise.escape(0xd800 + u16(step) * 8).written()
    :byte(byte) => [byte | 0x80]
  }
}

test "no broken character hides a request to stop" (noise: List<Noise>) {
  text = concat(["STOP ", noise.flat_map(piece => piece.written())])
  expect reply(text) is :reply(heard) and replies.asks_to_stop(heard.text)
}

test "a message with a broken character is refused, since it can't be sent as it was written" {
  start = `{"type":"message","id":"a","to":"+15550001","expires":"2027-01-01T00:00:00Z","text":"`
  noise = each(Noise.half_a_pair(0), Noise.byte(0xe9))
  expect parse(concat([start, noise.written(), `"}`])) fails json.Error { .. }
}

test "a reply whose number plainly can't be read is reported, and isn't put down to another" {
  from = each("07700 900123", "%2B12025550141", "anonymous")
  expect parse(`{"type":"reply","text":"STOP","from":"` + from + `"}`) fails json.Error { .. }
}
