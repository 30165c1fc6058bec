// Answers two questions about one piece of equipment: when was it last cleaned, and has another lot
// been in it since? Both take a binary search, since a machine may have years of history.
import ./records { LotId, StepId }
import ./span { Span }

pub type Cleanings { pub readonly times: List<Moment> }
  claim every i in 0..@times.size {
    every j in i..@times.size { @times[i] <= @times[j] }
  }

pub fn Cleanings.of(times: [Moment]) -> Cleanings {
  claim is_permutation(result.times, times)

  Cleanings { times: times.sorted() }
}

pub fn Cleanings.last_by(self, at: Moment) -> Moment? {
  claim (result is none) == @times.all(time => time > at)
  claim if result is some(last) {
    @times.has(last) and last <= at and not @times.any(time => last < time <= at)
  }

  @times[..@times.partition_point(time => time <= at)].last()
}

// A time when the equipment was in use for making `lot`.
pub data Use { step: StepId, lot: LotId, during: Span }

// Of some uses, the one that ended last, and the one that ended last among those for other lots.
// Whichever lot is asked about, one of the two is the last use for a different lot.
data LastUses { last: Use, runner_up: Use? }

spec fn LastUses.summarizes(self, uses: [Use]) -> Bool {
  uses.has(@last)
    and (if @runner_up is some(other) { uses.has(other) and other.lot != @last.lot })
    and every use in uses {
      use.during.end <= @last.during.end
        and (use.lot == @last.lot
          or (@runner_up is some(other) and use.during.end <= other.during.end))
    }
}

fn LastUses.including(self, use: Use) -> LastUses {
  if use.during.end > @last.during.end {
    return LastUses { last: use, runner_up: if use.lot == @last.lot { @runner_up } else { @last } }
  }

  if use.lot == @last.lot or (@runner_up is some(other) and use.during.end <= other.during.end) {
    return self
  }

  LastUses { last: @last, runner_up: use }
}

// `uses` are in order of their starts, and `so_far[i]` covers them up to and including `uses[i]`.
pub type UseLog { pub readonly uses: List<Use>, so_far: List<LastUses> }
  claim @so_far.size == @uses.size
  claim every i in 0..@uses.size {
    every j in i..@uses.size { @uses[i].during.start <= @uses[j].during.start }
  }
  claim every i in 0..@uses.size { @so_far[i].summarizes(@uses[..i + 1]) }

pub fn UseLog.of(unsorted: [Use]) -> UseLog {
  claim is_permutation(result.uses, unsorted)

  uses = unsorted.sorted_by(use => use.during.start)
  var so_far = List<LastUses>()
  for use in uses {
    so_far.push(so_far.last()?.including(use) else LastUses { last: use, runner_up: none })
  }

  UseLog { uses, so_far }
}

// Returns a use for some other lot that overlaps `window`, if there is one.
pub fn UseLog.use_for_other_lot(self, lot: LotId, window: Span) -> Use? {
  claim (result is not none) == @uses.any(use => use.lot != lot and use.during.overlaps(window))
  claim if result is some(use) {
    @uses.has(use) and use.lot != lot and use.during.overlaps(window)
  }

  started = @uses.partition_point(use => use.during.start < window.end)
  latest = try @so_far[..started].last()
  other = if latest.last.lot != lot { latest.last } else { try latest.runner_up }
  if other.during.end > window.start { other } else { none }
}
