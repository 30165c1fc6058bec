// Lists each fault with the finished batches that inherit it, and then each batch with its faults.
import ./faults { Fault }
import ./lineage { Lineage }
import ./records { LotId, Records }
import ./span { stamp }

pub data Report { text: Text, fault_count: Int }

// If `chosen` isn't empty, the report covers only those batches and the faults that they inherit.
pub fn write_report(records: Records, faults: [Fault], chosen: Set<LotId>) -> Report {
  lineage = Lineage.of(records)
  var heirs_by_lot = Map<LotId, List<LotId>>(), fault_numbers = Map<LotId, List<Int>>()
  for id: LotId, lot in records.lots {
    if lot.kind is :finished and (chosen.is_empty() or chosen.has(id)) { fault_numbers[id] = [] }
  }

  var text = "", fault_count = 0
  for fault in faults {
    heirs = heirs_by_lot.get_or_insert_by(fault.lot, () => {
      by_name(records, lineage.heirs(records, fault.lot))
    })

    if not chosen.is_empty() and not heirs.any(heir => chosen.has(heir)) { continue }

    fault_count += 1
    text.add("{fault_count}. {describe_fault(records, fault, heirs)}\n")
    for heir in heirs {
      if edit fault_numbers.get(heir) is some(numbers) { numbers.push(fault_count) }
    }
  }

  for batch in by_name(records, fault_numbers.keys()) {
    text.add("{records.lots[batch].name}: {describe_verdict(fault_numbers[batch])}\n")
  }

  faulty = fault_numbers.count((_, numbers) => not numbers.is_empty())
  text.add("{fault_count.with_noun("fault", "faults")}, affecting {faulty.with_commas()} of ")
  text.add("{fault_numbers.size.with_noun("finished batch", "finished batches")}\n")
  Report { text, fault_count }
}

fn by_name(records: Records, lots: [LotId]) -> List<LotId> {
  lots.sorted_by(lot => records.lots[lot].name[..])
}

fn describe_fault(records: Records, fault: Fault, heirs: [LotId]) -> Text {
  var place = copy records.lots[fault.lot].name
  if fault.occasion is some(occasion) {
    place.add(", step {records.steps[occasion.step].name}, at {stamp(occasion.at)}")
  }

  names = heirs.map(heir => records.lots[heir].name[..]).join(", ")
  inheritance = if heirs.is_empty() { "in no finished batch yet" } else { "inherited by {names}" }
  "{fault.breach.code()} in {place}\n   {fault.detail}\n   {inheritance}\n"
}

fn describe_verdict(fault_numbers: [Int]) -> Text {
  match fault_numbers {
    [] => "no faults"
    [number] => "HOLD for fault {number}"
    else => "HOLD for faults {fault_numbers.map(number => "{number}").join(", ")}"
  }
}
