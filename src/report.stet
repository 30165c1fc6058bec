// Lists each fault with the finished batches that inherit it, and then each batch with its faults.
import ./faults { Fault }
import ./lineage { Lineage, inherits_from }
import ./records { LotId, Records }
import ./span { stamp }

// A fault, and the finished batches that inherit it. The report numbers these from 1.
pub data Listing { fault: Fault, heirs: List<LotId> }

pub data Verdict { batch: LotId, fault_numbers: List<Int> }

pub data Report { listings: List<Listing>, verdicts: List<Verdict>, text: Text }

// Whether a report on the `chosen` batches, or on all if there are none, is about this lot.
pub spec fn is_reviewed(records: Records, chosen: Set<LotId>, id: LotId) -> Bool {
  records.lots.get(Int(id)) is some(lot)
    and lot.kind is :finished
    and (chosen.size == 0 or chosen.has(id))
}

// Whether such a report has to list the faults in this lot.
pub spec fn is_wanted(records: Records, chosen: Set<LotId>, lot: LotId) -> Bool {
  chosen.size == 0 or any batch: LotId { chosen.has(batch) and inherits_from(records, batch, lot) }
}

// Whether these are just the faults that are wanted, each with all of its heirs and no others.
pub spec fn lists_faults(
  listings: [Listing],
  records: Records,
  faults: [Fault],
  chosen: Set<LotId>,
) -> Bool {
  (every fault in faults {
    if is_wanted(records, chosen, fault.lot) {
      any listing in listings { listing.fault == fault }
    }
  })
    and every listing in listings {
      faults.has(listing.fault)
        and is_wanted(records, chosen, listing.fault.lot)
        and are_heirs(listing.heirs, records, listing.fault.lot)
    }
}

spec fn are_heirs(heirs: [LotId], records: Records, lot: LotId) -> Bool {
  every batch: LotId { heirs.has(batch) == inherits_from(records, batch, lot) }
}

// Whether these are the numbers of just those listings that name `batch`.
pub spec fn are_numbers_for(numbers: [Int], listings: [Listing], batch: LotId) -> Bool {
  (every index, listing in listings {
    if listing.heirs.has(batch) { numbers.has(index + 1) }
  })
    and every number in numbers {
      1 <= number <= listings.size and listings[number - 1].heirs.has(batch)
    }
}

// Whether just the batches under review have verdicts, each with its own faults.
pub spec fn judges_batches(
  verdicts: [Verdict],
  listings: [Listing],
  records: Records,
  chosen: Set<LotId>,
) -> Bool {
  (every batch: LotId {
    is_reviewed(records, chosen, batch) == any verdict in verdicts { verdict.batch == batch }
  })
    and every verdict in verdicts {
      are_numbers_for(verdict.fault_numbers, listings, verdict.batch)
    }
}

// Whether, between the faults and the totals, the text has one line for each verdict and no more.
pub spec fn Report.shows_verdicts(self, records: Records) -> Bool {
  @text
    == describe_listings(records, @listings)
      + @verdicts.flat_map(verdict => verdict_line(records, verdict))
      + describe_totals(records, @listings, @verdicts)
}

// What a reviewer reads about a batch.
spec fn verdict_line(records: Records, verdict: Verdict) -> [u8] {
  lot = records.lots.get(Int(verdict.batch)) else return []
  if verdict.fault_numbers.size == 0 { return lot.name.bytes + ": no faults\n".bytes }
  lot.name.bytes + ": HOLD for ".bytes + describe_numbers(verdict.fault_numbers).bytes + "\n".bytes
}

// If `chosen` isn't empty, the report covers only those batches and the faults that they inherit.
pub fn write_report(records: Records, take faults: List<Fault>, chosen: Set<LotId>) -> Report {
  claim lists_faults(result.listings, records, old faults, chosen)
  claim judges_batches(result.verdicts, result.listings, records, chosen)
  claim result.shows_verdicts(records)

  listings = list_faults(records, faults, chosen)
  verdicts = judge_batches(records, listings, chosen)
  text = describe_listings(records, listings)
    + describe_verdicts(records, verdicts)
    + describe_totals(records, listings, verdicts)
  Report { listings, verdicts, text }
}

fn list_faults(records: Records, take faults: List<Fault>, chosen: Set<LotId>) -> List<Listing> {
  claim lists_faults(result, records, old faults, chosen)

  // A lot's heirs may be most of the site, so they're only looked for if they'll be printed.
  claim before Lineage.heirs(_, _, lot) { is_wanted(records, chosen, lot) }

  lineage = Lineage.of(records)
  batches = chosen.keys().filter(lot => records.lots[lot].kind is :finished)
  in_chosen = lineage.parts_of(records, batches)
  var heirs_by_lot = Map<LotId, List<LotId>>(), listings = List<Listing>()
  for done, fault in take faults {
    invariant every lot, heirs in heirs_by_lot { are_heirs(heirs, records, lot) }
    invariant lists_faults(listings, records, (old faults)[..done], chosen)

    if not chosen.is_empty() and not in_chosen.has(fault.lot) { continue }
    heirs = heirs_by_lot.get_or_insert_by(fault.lot, () => {
      by_name(records, lineage.heirs(records, fault.lot))
    })

    prove are_heirs(heirs, records, fault.lot)
    listings.push(Listing { fault, heirs })
  }

  listings
}

fn judge_batches(records: Records, listings: [Listing], chosen: Set<LotId>) -> List<Verdict> {
  claim judges_batches(result, listings, records, chosen)

  var fault_numbers = Map<LotId, List<Int>>()
  for id: LotId, lot in records.lots {
    invariant every batch: LotId {
      fault_numbers.has(batch) == (Int(batch) < id and is_reviewed(records, chosen, batch))
    }

    invariant every _, numbers in fault_numbers { numbers.size == 0 }

    if lot.kind is :finished and (chosen.is_empty() or chosen.has(id)) { fault_numbers[id] = [] }
  }

  for index, listing in listings {
    invariant every batch: LotId {
      fault_numbers.has(batch) == is_reviewed(records, chosen, batch)
    }

    invariant every batch, numbers in fault_numbers {
      are_numbers_for(numbers, listings[..index], batch)
    }

    for done, heir in listing.heirs {
      invariant every batch: LotId {
        fault_numbers.has(batch) == is_reviewed(records, chosen, batch)
      }

      invariant every batch, numbers in fault_numbers {
        are_numbers_for(
          numbers,
          if listing.heirs[..done].has(batch) { listings[..index + 1] } else { listings[..index] },
          batch,
        )
      }

      if edit fault_numbers.get(heir) is some(numbers) { numbers.push(index + 1) }
    }
  }

  by_name(records, fault_numbers.keys())
    .map(batch => Verdict { batch, fault_numbers: fault_numbers[batch] })
}

fn by_name(records: Records, lots: [LotId]) -> List<LotId> {
  claim every lot: LotId { result.has(lot) == lots.has(lot) }

  lots.sorted_by(lot => records.lots[lot].name[..])
}

fn describe_listings(records: Records, listings: [Listing]) -> Text {
  var text = ""
  for index, listing in listings {
    text.add("{index + 1}. {describe_fault(records, listing.fault, listing.heirs)}\n")
  }

  text
}

fn describe_fault(records: Records, fault: Fault, heirs: [LotId]) -> Text {
  var place = copy records.lots[fault.lot].name
  if fault.occasion is some(occasion) {
    place.add(", step {records.steps[occasion.step].name}, at {stamp(occasion.at)}")
  }

  names = heirs.map(heir => records.lots[heir].name[..]).join(", ")
  inheritance = if heirs.is_empty() { "in no finished batch yet" } else { "inherited by {names}" }
  "{fault.breach.code()} in {place}\n   {fault.detail}\n   {inheritance}\n"
}

fn describe_verdicts(records: Records, verdicts: [Verdict]) -> Text {
  claim result == verdicts.flat_map(verdict => verdict_line(records, verdict))

  var text = ""
  for verdict in verdicts {
    name = records.lots[verdict.batch].name
    if verdict.fault_numbers.is_empty() {
      text.add("{name}: no faults\n")
    } else {
      text.add("{name}: HOLD for {describe_numbers(verdict.fault_numbers)}\n")
    }
  }

  text
}

fn describe_numbers(fault_numbers: [Int]) -> Text {
  match fault_numbers {
    [number] => "fault {number}"
    else => "faults {fault_numbers.map(number => "{number}").join(", ")}"
  }
}

fn describe_totals(records: Records, listings: [Listing], verdicts: [Verdict]) -> Text {
  faulty = verdicts.count(verdict => not verdict.fault_numbers.is_empty())
  recipes_note = if records.recipes is none { "" } else { "; recipes checked" }
  "{listings.size.with_noun("fault", "faults")}, affecting {faulty.with_commas()} of "
    + "{verdicts.size.with_noun("finished batch", "finished batches")}{recipes_note}\n"
}
