// Stretches of time.
import time

// A stretch of time that includes its start but not its end, so a step that ends at noon doesn't
// overlap one that starts then.
pub data Span { start: Moment, end: Moment } where start < end

// The shortest span that includes `at`.
pub fn Span.instant(at: Moment) -> Span { Span { start: at, end: at + 1us } }

// A record that starts and ends at the same time still covers that instant.
pub fn Span.between(start: Moment, end: Moment) -> Span {
  require start <= end

  if start == end { Span.instant(start) } else { Span { start, end } }
}

pub spec fn Span.overlaps(self, other: Span) -> Bool { @start < other.end and other.start < @end }

// Writes a time in UTC, with a fraction of a second only if it has one.
pub fn stamp(at: Moment) -> Text { time.Timestamp.of(at).text() }

expect stamp(Moment.from_seconds(90)) == "1970-01-01T00:01:30Z"
