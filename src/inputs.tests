fn message(to: Str, expires: Str) -> Input {
  parse(`{"type":"message","id":"a","text":"hi",` + "\"to\":\"{to}\",\"expires\":\"{expires}\"\}")
}

test "an expiry may have an offset or a long fraction" {
  expires =
    each("1970-01-01T00:01:00Z", "1970-01-01T01:01:00+01:00", "1970-01-01T00:01:00.000000001Z")
  expect message("+15550001", expires) == :message(Submission {
    id: "a",
    to: "+15550001",
    text: "hi",
    expires: Moment.from_seconds(60),
  })
}

test "a recipient has only one spelling" {
  to = each("15550001", "+1 5550001", "+015550001", "+", "", "+1234567890123456")
  expect message(to, "2027-01-01T00:00:00Z") fails json.Error { path: "to", .. }
}

fn reply(text: [u8]) -> Input {
  parse(concat([`{"type":"reply","from":"+15550001","text":"`, text, `"}`]))
}

test "a reply that was cut inside an emoji is still heard" {
  expect reply(`STOP \ud83d`) == :reply(Reply { from: "+15550001", text: "STOP \u{fffd}" })
}
