// Stretches of the broadcast's own time, in whole milliseconds.
import json { Json }
import time

// Milliseconds since 1970, by the dates in the servers' lists and never by this machine's clock.
pub type Millis = Int where time.min_millis <= it <= time.max_millis

// It includes `start` and not `end`, so two spans that meet share no moment.
pub data Span is Json { start: Millis, end: Millis } where start < end

pub fn Span.between(start: Millis, end: Millis) -> Span? {
  if start < end { Span { start, end } } else { none }
}

pub fn Span.length(self) -> Int { @end - @start }

pub fn date_text(moment: Millis) -> Text { time.format_ms(Moment.from_ms(moment)) }

expect date_text(1_799_366_400_250) == "2027-01-08T00:00:00.250Z"
