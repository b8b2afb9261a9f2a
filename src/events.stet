// What the outcome log records. The worker's state is worked out from these events alone.

pub type Event = queued(Queued) | refused(Refused) | duplicate(Duplicate)

pub data Queued {
  id: Text,
  to: Text,
  from: Text,
  expires: Moment,
  predicted_start: Moment,
  encoding: Text,
  segments: List<Text>,
} where segments.size > 0

pub data Refused { id: Text, reason: Refusal, predicted_start: Moment? = none }

pub type Refusal =
  | too_late
  | no_number_in_service
  | empty_text
  | unknown_character
  | character_too_large

pub data Duplicate { id: Text }
