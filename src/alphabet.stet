// The supplied alphabet table, and how a text is measured and split by it.
import json { Json }
import unicode
import ./packing { Span, Units }

// A text is sent in the first encoding that has all of its characters.
pub data Table { encodings: List<Encoding> } where encodings.size > 0, "needs at least one encoding"

pub data Encoding {
  name: Text,
  single: Units,     // The room in a message of one segment.
  multipart: Units,  // The room in each segment of a longer one.
  costs: List<Cost>,
} where multipart <= single, "multipart can't be more than single"

// The cost of some code points. If several rows have one, the first counts.
pub data Cost { units: Units, characters: Text = "", range: CodePoints? = none }
pub data CodePoints { first: u32, last: u32 } where first <= last, "first can't be more than last"

pub Table is Json

pub data Measured { encoding: Text, units: Int, segments: List<Text> }
pub Measured is Json

pub table Unsendable  | message: Str {
  empty_text          | "the text is empty"
  unknown_character   | "no encoding has all of the text's characters"
  character_too_large | "a character is larger than a segment"
}

// What a table means, read straight from its rows. The claims below hold the code to this.

spec fn points_in(text: Str) -> [Char] { text.chars.remaining() }

spec fn Cost.lists(self, point: Char) -> Bool { points_in(@characters).has(point) }

spec fn Cost.has(self, point: Char) -> Bool {
  @lists(point) or (@range is some(range) and range.first <= Int(point) <= range.last)
}

spec fn Encoding.point_cost(self, point: Char) -> Units? {
  @costs.first_where(row => row.has(point))?.units
}

spec fn Encoding.cost(self, character: Str) -> Int {
  points_in(character).sum(point => Int(@point_cost(point) else 0))
}

spec fn Encoding.has_all(self, characters: [Str]) -> Bool {
  every character in characters {
    every point in points_in(character) { @point_cost(point) is not none }
  }
}

spec fn Encoding.total(self, characters: [Str]) -> Int {
  characters.sum(character => @cost(character))
}

spec fn Encoding.can_fit(self, characters: [Str]) -> Bool {
  @total(characters) <= @single or every character in characters { @cost(character) <= @multipart }
}

// Whether each segment is a run of whole characters, in order and with none left out, and holds as
// many as fit.
spec fn Encoding.splits(self, characters: [Str], segments: [Text]) -> Bool {
  costs = characters.map(character => @cost(character))
  room = if costs.sum() <= @single { @single } else { @multipart }
  any spans: List<Span> {
    packing.covers(spans, characters.size)
      and segments.size == spans.size
      and every at, span in spans {
        segments[at] == characters[span.start..span.end].join("")
          and packing.is_full(costs, span, room)
      }
  }
}

// A table, with each encoding's listed characters indexed.
pub type Alphabet { encodings: List<Indexed> }

type Indexed { encoding: Encoding, listed: Map<Char, Units> }
  claim every point, units in @listed { @encoding.point_cost(point) == units }
  claim every row in @encoding.costs {
    every point in points_in(row.characters) { @listed.has(point) }
  }

pub fn Alphabet.new(supplied: Table) -> Alphabet {
  claim result.encodings.size == supplied.encodings.size
  claim every at, indexed in result.encodings { indexed.encoding == supplied.encodings[at] }

  Alphabet { encodings: supplied.encodings.map(encoding => Indexed.new(encoding)) }
}

fn Indexed.new(encoding: Encoding) -> Indexed {
  claim result.encoding == encoding

  var listed = Map<Char, Units>()
  for at, row in encoding.costs {
    invariant every point, units in listed { encoding.point_cost(point) == units }
    invariant every i in 0..at {
      every point in points_in(encoding.costs[i].characters) { listed.has(point) }
    }

    points = row.characters.char_list()
    for done, point in points {
      invariant every other, units in listed { encoding.point_cost(other) == units }
      invariant every i in 0..at {
        every other in points_in(encoding.costs[i].characters) { listed.has(other) }
      }

      invariant every i in 0..done { listed.has(points[i]) }

      if not listed.has(point) {
        prove every i in 0..at { not encoding.costs[i].lists(point) }
        prove row.has(point)
        listed[point] = cost_by_range(encoding.costs[..at], point) else row.units
      }
    }
  }

  Indexed { encoding, listed }
}

fn cost_by_range(rows: [Cost], point: Char) -> Units? {
  rows.first_where(
    row => row.range is some(range) and range.first <= Int(point) <= range.last
  )?.units
}

fn Indexed.point_cost(self, point: Char) -> Units? {
  claim result == @encoding.point_cost(point)

  @listed.get(point) else cost_by_range(@encoding.costs, point)
}

fn Indexed.cost(self, character: Str) -> Size? {
  claim (result is not none)
    == every point in points_in(character) { @encoding.point_cost(point) is not none }
  claim if result is some(units) { units == @encoding.cost(character) }

  var cost: Size = 0
  spec var done: List<Char> = []
  for point in character.chars {
    invariant points_in(character) == done + points_in(_rest)
    invariant every other in done { @encoding.point_cost(other) is not none }
    invariant cost == done.sum(other => Int(@encoding.point_cost(other) else 0))

    cost += try @point_cost(point)
    spec done += [point]
  }

  cost
}

// Returns the cost of each character, or none if this encoding lacks one.
fn Indexed.costs(self, characters: [Str]) -> List<Size>? {
  claim (result is not none) == @encoding.has_all(characters)
  claim if result is some(found) {
    found.size == characters.size
      and every at, character in characters { found[at] == @encoding.cost(character) }
  }

  var costs = List<Size>()
  for character in characters { costs.push(try @cost(character)) }
  costs
}

// The characters that a person sees. Where one ends is for the unicode library to say.
fn characters_in(text: Str) -> List<Str> {
  claim result.join("") == text
  claim result.is_empty() == text.is_empty()

  var characters = List<Str>(), graphemes = unicode.graphemes(text)
  while not graphemes.rest.is_empty() {
    invariant characters.join("") + graphemes.rest == text

    characters.push(graphemes.next() else panic("a text that isn't empty has a first character"))
  }

  characters
}

pub fn Alphabet.measure(self, text: Str) -> Measured {
  // The text arrives as it was written.
  claim if succeeds { result.segments.join("") == text }

  // It goes in the first encoding that has every character, and is only refused for a true reason.
  spec whole = characters_in(text)
  claim if text.is_empty() {
    fails :empty_text
  } else if @encodings.first_where(each => each.encoding.has_all(whole)) is some(first) {
    if first.encoding.can_fit(whole) {
      succeeds
        and result.encoding == first.encoding.name
        and result.units == first.encoding.total(whole)
        and first.encoding.splits(whole, result.segments)
    } else {
      fails :character_too_large
    }
  } else {
    fails :unknown_character
  }

  characters = characters_in(text)
  if characters.is_empty() { fail Unsendable.empty_text }

  for indexed in @encodings {
    costs = indexed.costs(characters) else continue
    return indexed.encoding.split(characters, costs) else fail Unsendable.character_too_large
  }

  fail Unsendable.unknown_character
}

fn Encoding.split(self, characters: [Str], costs: [Size]) -> Measured? {
  require costs.size > 0
  proved require costs.size == characters.size
    and every at, character in characters { costs[at] == @cost(character) }
  claim (result is not none) == @can_fit(characters)
  claim if result is some(measured) {
    measured.encoding == @name and measured.units == @total(characters)
  }

  claim if result is some(measured) { @splits(characters, measured.segments) }
  claim if result is some(measured) { measured.segments.join("") == characters.join("") }

  spans = try packing.pack(costs, @single, @multipart)
  Measured { encoding: @name, units: costs.sum(), segments: cut(characters, spans) }
}

fn cut(characters: [Str], spans: [Span]) -> List<Text> {
  proved require packing.covers(spans, characters.size)
  claim result.size == spans.size
  claim every at, span in spans { result[at] == characters[span.start..span.end].join("") }
  claim result.join("") == characters.join("")

  var segments = List<Text>()
  for at, span in spans {
    invariant segments.size == at
    invariant segments.join("")
      == characters[..if at == 0 { 0 } else { spans[at - 1].end }].join("")

    proof pieces_join(characters, span.start, span.end)
    segments.push(characters[span.start..span.end].join(""))
  }

  segments
}

proof fn pieces_join(parts: [Str], middle: Int, end: Int) {
  require 0 <= middle <= end <= parts.size
  claim parts[..middle].join("") + parts[middle..end].join("") == parts[..end].join("")
  decreases end

  if middle < end { pieces_join(parts, middle, end - 1) }
}
