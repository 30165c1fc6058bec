fn hour(n: Int) -> Moment { Moment.from_seconds(n * 3600) }
fn grant(from: Int, until: Int) -> Entry { Entry { at: hour(from), until: hour(until) } }
fn withdrawal(at: Int) -> Entry { Entry.withdrawal(hour(at)) }

// The hour of the first lapse in a use from 10 to 14.
fn lapse(entries: [Entry]) -> Int? {
  History.of(entries)
    .first_lapse(Span { start: hour(10), end: hour(14) })
    .map(found => found.at.seconds() / 3600)
}

test "a grant has to cover the whole use" {
  expect lapse([grant(10, 14)]) is none
  expect lapse([]) == 10
  expect lapse([grant(11, 20)]) == 10
  expect lapse([grant(0, 13)]) == 13
}

test "a renewal during the use counts only if it leaves no gap" {
  expect lapse([grant(12, 20), grant(0, 12)]) is none
  expect lapse([grant(13, 20), grant(0, 12)]) == 12
}

test "a withdrawal lasts until the next grant, and doesn't reach back" {
  expect lapse([grant(0, 20), withdrawal(5)]) == 10
  expect lapse([grant(0, 20), withdrawal(5), grant(6, 20)]) is none
  expect lapse([grant(0, 20), withdrawal(11), grant(12, 20)]) == 11
  expect lapse([grant(0, 20), withdrawal(14)]) is none
}

test "a newer grant replaces an older one that would have lasted longer" {
  expect lapse([grant(0, 99), grant(1, 12)]) == 12
}

test "in a tie, the less generous entry decides" {
  expect lapse([grant(5, 20), withdrawal(5)]) == 10 and lapse([withdrawal(5), grant(5, 20)]) == 10
  expect lapse([grant(5, 12), grant(5, 20)]) == 12
}

test "an open-ended grant lasts from the first year to the last" {
  (first, last) = (Moment.from_seconds(-62_167_219_200), Moment.from_seconds(253_402_300_799))
  expect History.of([Entry.open_ended(first)]).first_lapse(Span.instant(last)) is none
}

// A sum of times stops at the last moment that there is.
expect end_of_time + 1us == end_of_time
