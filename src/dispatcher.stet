// Turns what happens into events, by the rules. It uses no ports: the worker tells it the time.
import ./alphabet { Alphabet }
import ./events { Event, Refusal, Refused }
import ./inputs { Input, Submission }
import ./rules { Now }
import ./state { State }

pub type Dispatcher { letters: Alphabet, known: State, unsaved: List<Event> = [] }

pub fn Dispatcher.new(take letters: Alphabet, take known: State) -> Dispatcher {
  Dispatcher { letters, known }
}

// Returns the events since the last call, for the log.
pub fn Dispatcher.take_events(edit self) -> List<Event> { replace(edit @unsaved, []) }

fn Dispatcher.record(edit self, take event: Event) {
  @known.apply(event) catch _ { panic("the dispatcher's own events fit its state") }
  @unsaved.push(event)
}

pub fn Dispatcher.handle(edit self, input: Input, now: Now) {
  match input {
    :message(submission) => @record(@admission(submission, now))
  }
}

// Decides whether a message is queued, and where.
fn Dispatcher.admission(self, submission: Submission, now: Now) -> Event {
  Submission { id, to, text, expires } = submission
  if @known.messages.has(id) { return :duplicate(events.Duplicate { id }) }

  alphabet.Measured { encoding, segments, .. } = @letters.measure(text) catch e {
    return :refused(Refused { id, reason: refusal_for(e) })
  }

  from = rules.number_for(@known, to, now)
    else return :refused(Refused { id, reason: :no_number_in_service })
  predicted_start = now.wall + rules.wait_to_start(@known.lines[from], now)
  if predicted_start >= expires {
    return :refused(Refused { id, reason: :too_late, predicted_start })
  }

  :queued(events.Queued { id, to, from, expires, predicted_start, encoding, segments })
}

table refusal_for(problem: alphabet.Unsendable) -> Refusal {
  :empty_text          => :empty_text
  :unknown_character   => :unknown_character
  :character_too_large => :character_too_large
}
