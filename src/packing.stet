// Decides where a text is cut. It sees only what each character costs, so it can't cut inside one.

// An amount of space in a segment, in the alphabet table's units.
pub type Units = Int where 1 <= it <= 1_000_000

// The characters of one segment, from `start` up to but not including `end`.
pub data Span { start: Size, end: Size }

// Whether the spans follow one another, with no gap or overlap, from 0 to `end`.
pub spec fn covers(spans: [Span], end: Int) -> Bool {
  (every span in spans { span.start < span.end <= end })
    and (every i in 1..spans.size { spans[i - 1].end == spans[i].start })
    and if spans.size == 0 {
      end == 0
    } else {
      spans[0].start == 0 and spans[spans.size - 1].end == end
    }
}

// A text that fits in `single` is one segment. Otherwise each segment has room for `multipart`.
// Returns none if a character is too large for that.
pub fn pack(costs: [Size], single: Units, multipart: Units) -> List<Span>? {
  require costs.size > 0
  claim (result is none) == (costs.sum() > single and costs.any(cost => cost > multipart))
  claim if result is some(spans) { covers(spans, costs.size) }
  claim if result is some(spans) and costs.sum() <= single { spans.size == 1 }
  claim if result is some(spans) and costs.sum() > single {
    every span in spans { is_full(costs, span, multipart) }
  }

  if costs.sum() <= single { return [Span { start: 0, end: costs.size }] }
  if costs.any(cost => cost > multipart) { return none }
  fill(costs, multipart)
}

// Whether the span fits in `room`, and the character after it wouldn't.
pub spec fn is_full(costs: [Int], span: Span, room: Int) -> Bool {
  span.start < span.end <= costs.size
    and costs[span.start..span.end].sum() <= room
    and (span.end == costs.size or costs[span.start..span.end].sum() + costs[span.end] > room)
}

fn fill(costs: [Size], room: Units) -> List<Span> {
  require costs.size > 0
  proved require every cost in costs { cost <= room }
  claim covers(result, costs.size)
  claim every span in result { is_full(costs, span, room) }

  var spans = List<Span>(), start: Size = 0, used = 0
  for at, cost in costs {
    invariant used == costs[start..at].sum() and used <= room

    if used + cost > room {
      spans.push(Span { start, end: at })
      (start, used) = (at, 0)
    }

    used += cost
  }

  spans.push(Span { start, end: costs.size })
  spans
}
