const demo_table: [u8] = embed "../demo/alphabet.json"

fn measure(text: Str) -> Measured {
  Alphabet(json.decode_strict<Table>(demo_table)).measure(text)
}

test "160 plain characters are one segment, and 161 are two" {
  expect measure("a".repeat(160)).segments.size == 1
  expect measure("a".repeat(161))
    == Measured { encoding: "gsm7", units: 161, segments: ["a".repeat(153), "a".repeat(8)] }
}

test "a character that costs two moves whole to the next segment" {
  expect measure("€".repeat(80)).segments.size == 1
  expect measure("€".repeat(81)).segments == ["€".repeat(76), "€".repeat(5)]
}

test "one character outside the first encoding moves the whole text to the next" {
  expect measure("ж" + "a".repeat(70))
    == Measured { encoding: "ucs2", units: 71, segments: ["ж" + "a".repeat(66), "aaaa"] }
}

test "what a person sees as one character stays in one segment" {
  character = each("😀", "🇳🇴", "e\u{301}", "👩\u{200d}🚀")
  expect measure("a".repeat(66) + character + "bcd").segments == ["a".repeat(66), character + "bcd"]
}

test "a text that can't be sent says why" {
  expect measure("") fails :empty_text
  expect measure("e" + "\u{301}".repeat(70)) fails :character_too_large
  expect small().measure("az") fails :unknown_character
}

// Here a costs 1, b costs 2 and c costs 3, since the first row that has a character counts.
fn small() -> Alphabet {
  costs: List<Cost> = [
    Cost { units: 1, characters: "a" },
    Cost { units: 2, range: CodePoints { first: 97, last: 98 } },
    Cost { units: 3, characters: "abc" },
  ]
  Alphabet(Table { encodings: [Encoding { name: "small", single: 6, multipart: 4, costs }] })
}

expect small().measure("abc").units == 6 and small().measure("abca").segments == ["ab", "ca"]

table Character | text: Str | gsm7: Int? | ucs2: Int {
  letter        | "a"       | 1          | 1
  euro          | "€"       | 2          | 1
  emoji         | "😀"      | none       | 2
  flag          | "🇳🇴"      | none       | 4
}

test "segments match a plain model" (first: Character, runs: List<(Character, u8)>) {
  var characters: List<Character> = [first]
  for (character, count) in runs { characters.grow_by(count % 90, character) }

  is_gsm7 = characters.all(character => character.gsm7 is not none)
  (single, multipart) = if is_gsm7 { (160, 153) } else { (70, 67) }
  costs = characters.map(c => if is_gsm7 and c.gsm7 is some(cost) { cost } else { c.ucs2 })
  room = if costs.sum() <= single { single } else { multipart }

  var expected: List<Text> = [""], left = room
  for at, character in characters {
    if costs[at] > left {
      expected.push("")
      left = room
    }

    expected[expected.size - 1].add(character.text)
    left -= costs[at]
  }

  expect measure(expected.join("")).segments == expected
}

test "the segments join up to the text" (text: Text) {
  whole = "{text} ".repeat(20)
  expect measure(whole).segments.join("") == whole
}
