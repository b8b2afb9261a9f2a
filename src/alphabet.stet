// The supplied alphabet table, and how a text is measured and split by it.
import json { Json }
import unicode
import ./packing { Units }

// A text is sent in the first encoding that has all of its characters.
pub data Table { encodings: List<Encoding> } where encodings.size > 0, "needs at least one encoding"

pub data Encoding {
  name: Text,
  single: Units,     // The room in a message of one segment.
  multipart: Units,  // The room in each segment of a longer one.
  costs: List<Cost>,
} where multipart <= single, "multipart can't be more than single"

// The cost of some code points. If several rows have one, the first counts.
pub data Cost { units: Units, characters: Text = "", range: CodePoints? = none }
pub data CodePoints { first: u32, last: u32 } where first <= last, "first can't be more than last"

pub Table is Json

pub data Measured { encoding: Text, units: Int, segments: List<Text> }
pub Measured is Json

pub table Unsendable  | message: Str {
  empty_text          | "the text is empty"
  unknown_character   | "no encoding has all of the text's characters"
  character_too_large | "a character is larger than a segment"
}

// A table, with each encoding's listed characters indexed.
pub type Alphabet { encodings: List<Indexed> }
type Indexed { encoding: Encoding, listed: Map<Char, Units> }

pub fn Alphabet.new(supplied: Table) -> Alphabet {
  Alphabet { encodings: supplied.encodings.map(encoding => Indexed.new(encoding)) }
}

fn Indexed.new(encoding: Encoding) -> Indexed {
  var listed = Map<Char, Units>()
  for at, row in encoding.costs {
    for point in row.characters.chars {
      if not listed.has(point) {
        listed[point] = cost_by_range(encoding.costs[..at], point) else row.units
      }
    }
  }

  Indexed { encoding, listed }
}

fn cost_by_range(rows: [Cost], point: Char) -> Units? {
  rows.first_where(
    row => row.range is some(range) and range.first <= Int(point) <= range.last
  )?.units
}

// Returns the cost of each character, or none if this encoding lacks one.
fn Indexed.costs(self, characters: [Str]) -> List<Size>? {
  var costs = List<Size>()
  for character in characters {
    var cost: Size = 0
    for point in character.chars {
      cost += try (@listed.get(point) else cost_by_range(@encoding.costs, point))
    }

    costs.push(cost)
  }

  costs
}

pub fn Alphabet.measure(self, text: Str) -> Measured {
  characters = unicode.graphemes(text).list()
  if characters.is_empty() { fail Unsendable.empty_text }

  for indexed in @encodings {
    costs = indexed.costs(characters) else continue
    spans = packing.pack(costs, indexed.encoding.single, indexed.encoding.multipart)
      else fail Unsendable.character_too_large
    segments = spans.map(span => characters[span.start..span.end].join(""))
    return Measured { encoding: indexed.encoding.name, units: costs.sum(), segments }
  }

  fail Unsendable.unknown_character
}
