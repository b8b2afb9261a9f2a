// One sending number's rate limit, as a sliding window over the segments that it has sent.

pub type Count = Int where 1 <= it <= 1_000_000_000
pub type CallTime = Duration where it >= 0s

// At most `segments` in any stretch of time that's shorter than `period`.
pub data Rate { segments: Count, period: Duration } where period > 0s

pub type Window {
  pub readonly rate: Rate,
  // When each segment was counted, oldest first. Only the last `rate.segments` matter.
  pub readonly history: ProofOnly<List<Moment>> = proof_only([]),
  recent: Deque<Moment> = Deque(),
}
  claim @recent.size == min(@history.size, @rate.segments)
  claim every i in 0..@recent.size { @recent[i] == @history[@history.size - @recent.size + i] }
  claim every j in 0..@history.size {
    every i in 0..j { @history[i] <= @history[j] }
  }

pub fn Window.new(rate: Rate) -> Window { Window { rate } }

// Counts a segment. A log can go back in time if the clock was set, and such a segment counts from
// the time of the one before it, which errs on the slow side.
pub fn Window.count(edit self, at: Moment) {
  claim @rate == old @rate
  claim @history == old @history + [max(at, (old @history).last() else at)]

  counted = max(at, @recent.last() else at)
  if @recent.size == @rate.segments { @recent.pop_front() }
  @recent.push_back(counted)
  @history = proof_only(@history + [counted])
}

// Whether this is `before` with one more segment, which counts from `at` or later.
pub spec fn Window.has_one_more(self, before: Window, at: Moment) -> Bool {
  @rate == before.rate and @history == before.history + [max(at, before.history.last() else at)]
}

// Whether all but the last `rate.segments - 1` segments are at least a period old.
pub spec fn Window.is_under_limit(self, now: Moment) -> Bool {
  every i in 0..@history.size - @rate.segments + 1 { @history[i] + @rate.period <= now }
}

pub fn Window.has_room(self, now: Moment) -> Bool {
  claim result == @is_under_limit(now)

  @recent.size < @rate.segments or @recent[0] + @rate.period <= now
}

// Predicts how long a segment waits behind `ahead` others, if each call takes `call_time`.
pub fn Window.wait_behind(self, ahead: Size, now: Moment, call_time: CallTime = 0s) -> Duration {
  claim result >= 0s
  claim if ahead == 0 { (result == 0s) == @has_room(now) }

  // Think of the limit as that many slots, which are used in turn and then rest for a period.
  slot = ahead % @rate.segments
  never_used = @rate.segments - @recent.size
  rest = if slot < never_used {
    0s
  } else {
    max(@recent[slot - never_used] + @rate.period - now, 0s)
  }

  // Calls are made one at a time, and each is counted when it ends.
  first_turn = max(rest, call_time * slot)
  if ahead < @rate.segments { return first_turn }

  // None counts from before the last, which may be in the future if that call was lost.
  held_back = (@recent.last() else now) - now - call_time
  round = max(@rate.period + call_time, call_time * @rate.segments)
  max(first_turn, held_back) + round * (ahead / @rate.segments)
}
