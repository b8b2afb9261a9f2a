// The worker's decisions. Each one only reads the state.
import ./state { Line, State }

// Expiries follow the wall clock. Rate limits follow `steady`, which begins at the wall clock's
// time and is never set, so that correcting the clock can't release a burst.
pub data Now { wall: Moment, steady: Moment }

// Predicts how long a message that joins the back of this line waits to start.
pub fn wait_to_start(line: Line, now: Now) -> Duration {
  line.window.wait_behind(line.backlog, now.steady)
}

// Burden is time first, so a fast number takes more than a slow one. The rest spreads recipients
// over numbers that are idle.
pub fn burden(line: Line, now: Now) -> (Duration, Int, Int) {
  (wait_to_start(line, now), line.backlog, line.recipients)
}

pub fn is_in_service(known: State, number: Str) -> Bool {
  known.lines.get(number) is some(line) and line.is_in_service
}

// The number that a recipient's next message should come from.
pub fn number_for(known: State, to: Str, now: Now) -> Text? {
  claim if known.homes.get(to) is some(home) and is_in_service(known, home) {
    result == home
  } else {
    result == least_burdened(known.lines, now)
  }

  if known.homes.get(to) is some(home) and is_in_service(known, home) { return home }
  least_burdened(known.lines, now)
}

pub fn least_burdened(lines: Map<Text, Line>, now: Now) -> Text? {
  var best: Text? = none
  for number, line in lines {
    if not line.is_in_service { continue }
    if best is some(other) and burden(lines[other], now) <= burden(line, now) { continue }
    best = number
  }

  best
}
