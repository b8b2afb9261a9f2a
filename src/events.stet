// What the outcome log records. The worker's state is worked out from these events alone.
import json { Json }

pub type Event =
  | queued(Queued)
  | refused(Refused)
  | duplicate(Duplicate)
  | sending(Sending)
  | answered(Answered)
  | confirmed(Receipt)  // A receipt stands in for a segment's lost answer.
  | sent(Sent)
  | unsent(Dropped)
  | unconfirmed(Dropped)
  | opted_out(Reply)
  | replied(Reply)
  | part_delivered(Receipt)
  | delivered(Receipt)
  | undelivered(Receipt)
  | receipt_ignored(Receipt)
  | service(Service)
  | moved(Moved)
  | bad_input(BadInput)

pub Event is Json { tag = :member("event") }

pub data Queued {
  id: Text,
  to: Text,
  from: Text,
  expires: Moment,
  predicted_start: Moment,
  encoding: Text,
  segments: List<Text>,
} where segments.size > 0

pub data Refused { id: Text, reason: Refusal, predicted_start: Moment? = none }

pub type Refusal =
  | too_late
  | opted_out
  | no_number_in_service
  | empty_text
  | unknown_character
  | character_too_large

pub data Duplicate { id: Text }

// A call to the carrier is about to be made. Parts count from 1.
pub data Sending { id: Text, part: Int, from: Text }

// That call has ended, and its number rests for `pause_ms`.
pub data Answered {
  id: Text,
  part: Int,
  answer: Answer,
  detail: Text,
  took_ms: Size,
  pause_ms: Size,
}

pub type Answer =
  | accepted
  | rejected  // The carrier will never take this segment.
  | deferred  // It didn't take it, but may later.
  | lost      // There's no telling whether it took it.

pub data Sent { id: Text, segments: Int }

// A message was given up. If it's unconfirmed, the carrier may have taken one segment more.
pub data Dropped { id: Text, reason: Obstacle, segments_sent: Int }

pub type Obstacle = expired | opted_out | rejected | carrier_unavailable | number_out_of_service

pub data Reply { from: Text, text: Text }
pub data Receipt { id: Text, part: Int }
pub data Service { number: Text, in_service: Bool }
pub data Moved { id: Text, from: Text, predicted_start: Moment }
pub data BadInput { line: Int, problem: Text }
