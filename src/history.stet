// The standing of one thing over time: a lot's approval or retest, an instrument's calibration or a
// person's qualification. The latest entry so far decides, so a later one can't change the past.
import ./span { Span }

// From `at`, the thing is good until just before `until`. For a withdrawal, the two are equal.
pub data Entry { at: Moment, until: Moment } where at <= until

pub fn Entry.withdrawal(at: Moment) -> Entry { Entry { at, until: at } }

pub fn Entry.is_withdrawal(self) -> Bool { @until == @at }

// The last moment that there is. No span includes it, since a span stops short of its end.
pub const end_of_time = Moment.checked_from_micros(1 << 59) else panic("that's a Moment's limit")

// A grant that lasts until another entry replaces it.
pub fn Entry.open_ended(at: Moment) -> Entry { Entry { at, until: end_of_time } }

// Whether the thing was good at that moment, going by entries in any order. If the latest entries
// were made at the same time, they all have to agree that it was.
pub spec fn is_good(entries: [Entry], moment: Moment) -> Bool {
  (any entry in entries { entry.at <= moment }) and every entry in entries {
    if entry.at <= moment and entry.until <= moment {
      any later in entries { entry.at < later.at <= moment }
    }
  }
}

pub proof fn later_entries_excuse_nothing(entries: [Entry], later: [Entry], moment: Moment) {
  require every entry in later { entry.at > moment }
  claim is_good(entries + later, moment) == is_good(entries, moment)
}

// Entries are in order of time, and among those of the same time the least generous is last.
pub type History { pub readonly entries: List<Entry> }
  claim every i in 0..@entries.size {
    every j in i..@entries.size { is_in_order(@entries[i], @entries[j]) }
  }

spec fn is_in_order(first: Entry, second: Entry) -> Bool {
  first.at < second.at or (first.at == second.at and first.until >= second.until)
}

pub fn History.of(entries: [Entry]) -> History {
  claim every moment: Moment { is_good(result.entries, moment) == is_good(entries, moment) }

  History { entries: entries.sorted_by(entry => (entry.at, -entry.until.micros())) }
}

// The entry that decides the thing's standing at that moment, if there was one yet.
pub fn History.latest_by(self, moment: Moment) -> Entry? {
  claim (result is not none) == any entry in @entries { entry.at <= moment }
  claim if result is some(latest) { is_good(@entries, moment) == (moment < latest.until) }

  known = @entries.partition_point(entry => entry.at <= moment)
  @entries[..known].last()
}

// A moment at which the thing wasn't good, and the entry that decided so, if there was one yet.
pub data Lapse { at: Moment, cause: Entry? }

pub fn History.first_lapse(self, during: Span) -> Lapse? {
  // A use passes only if the thing was good at every moment of it.
  claim every moment: Moment {
    if during.start <= moment < during.end and not is_good(@entries, moment) {
      result is some(lapse) and lapse.at <= moment
    }
  }

  claim if result is some(lapse) {
    during.start <= lapse.at < during.end and not is_good(@entries, lapse.at)
  }

  var at = during.start
  while at < during.end {
    // The standing can only change at an entry or an expiry, so the loop jumps from one to the
    // next.
    invariant every moment: Moment {
      if during.start <= moment < at { is_good(@entries, moment) }
    }

    known = @entries.partition_point(entry => entry.at <= at)
    if known == 0 { return Lapse { at, cause: none } }
    latest = @entries[known - 1]
    if latest.until <= at { return Lapse { at, cause: latest } }
    at = if @entries.get(known) is some(next) { min(next.at, latest.until) } else { latest.until }
  }

  none
}
