// Adds up draws, and finds those that took more from a lot than it ever held.
import ./records { Draw, Milligrams }

// `total` is all that had been drawn from the lot by then. It may not fit in an Int.
pub data Overdraft { draw: Draw, total: i128 }

pub spec fn drawn_by(draws: [Draw], at: Moment) -> Int {
  draws.sum(draw => if draw.at <= at { draw.amount } else { 0 })
}

pub fn total_drawn(draws: [Draw]) -> i128 {
  claim result == draws.sum(draw => draw.amount)

  draws.sum(draw => i128(draw.amount))
}

// `draws` are all the draws from one lot, in any order. Those made at the same moment count
// together, so that the order of a file's rows can't decide which batch takes the blame.
pub fn overdrafts(received: Milligrams, draws: [Draw]) -> List<Overdraft> {
  // A draw is flagged as soon as the total exceeds what was received, and no sooner.
  claim every draw in draws {
    if drawn_by(draws, draw.at) > received { result.any(flagged => flagged.draw == draw) }
  }

  claim every flagged in result {
    draws.has(flagged.draw)
      and flagged.total == drawn_by(draws, flagged.draw.at)
      and flagged.total > received
  }

  // Material never comes from nowhere unnoticed.
  claim if result.is_empty() { draws.sum(draw => draw.amount) <= received }

  ordered = draws.sorted_by(draw => draw.at)
  var found = List<Overdraft>(), total: i128 = 0, counted = 0
  for index, draw in ordered {
    invariant total == ordered[..counted].sum(earlier => earlier.amount)
    invariant every i in index..counted { index > 0 and ordered[i].at <= ordered[index - 1].at }
    invariant every earlier in ordered[..index] {
      if drawn_by(ordered, earlier.at) > received { found.any(flagged => flagged.draw == earlier) }
    }

    while counted < ordered.size and ordered[counted].at <= draw.at {
      invariant total == ordered[..counted].sum(earlier => earlier.amount)

      total += ordered[counted].amount
      counted += 1
    }

    proof drawn_by_is_a_prefix(ordered, counted, draw.at)
    if total > received { found.push(Overdraft { draw, total }) }
  }

  found
}

proof fn drawn_by_is_a_prefix(draws: [Draw], count: Int, at: Moment) {
  require 0 <= count <= draws.size
  require every i in 0..draws.size { (draws[i].at <= at) == (i < count) }
  claim drawn_by(draws, at) == draws[..count].sum(draw => draw.amount)

  if draws.size > 0 {
    drawn_by_is_a_prefix(draws[..draws.size - 1], min(count, draws.size - 1), at)
  }
}
