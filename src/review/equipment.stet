// Checks that equipment was calibrated and clean whenever it was used.
part of review

fn Review.check_equipment(edit self) {
  claim every id: EquipmentId, piece in @records.equipment {
    @covers_uses(id, piece.used_by, Breach.all)
  }

  for id: EquipmentId, equipment in @records.equipment {
    invariant every earlier: EquipmentId, piece in @records.equipment {
      if Int(earlier) < id { @covers_uses(earlier, piece.used_by, Breach.all) }
    }

    if equipment.needs_calibration { @check_calibration(id) }
    if equipment.needs_cleaning { @check_cleaning(id) }
  }
}

fn Review.check_calibration(edit self, id: EquipmentId) {
  proved require Int(id) < @records.equipment.size and @records.equipment[id].needs_calibration
  claim @covers_uses(id, @records.equipment[id].used_by, [:not_calibrated])

  equipment = @records.equipment[id]
  calibrations = History.of(equipment.calibrations)
  for done, step in equipment.used_by {
    invariant @covers_uses(id, equipment.used_by[..done], [:not_calibrated])

    lapse = calibrations.first_lapse(@records.steps[step].span()) else continue
    @flag(:not_calibrated, step, lapse.at, match lapse.cause {
      none => "{equipment.name} hadn't been calibrated"
      some(entry) if entry.is_withdrawal() =>
        "{equipment.name} failed its calibration at {stamp(entry.at)}"
      some(entry) => "{equipment.name}'s calibration lapsed at {stamp(entry.until)}"
    })
  }
}

fn Review.check_cleaning(edit self, id: EquipmentId) {
  proved require Int(id) < @records.equipment.size and @records.equipment[id].needs_cleaning
  claim @covers_uses(id, @records.equipment[id].used_by, [:not_cleaned, :cleaning_expired])

  equipment = @records.equipment[id]
  cleanings = Cleanings.of(equipment.cleanings)
  log = @use_log(id)
  for done, use in log.uses {
    invariant every earlier in log.uses[..done] {
      @covers_uses(id, [earlier.step], [:not_cleaned, :cleaning_expired])
    }

    spec step = @records.steps[use.step]
    prove step.equipment.has(id) and use.during.start == step.started_at
    start = use.during.start
    cleaned_at = cleanings.last_by(start) else {
      prove use_breaks(@records, step, id, :not_cleaned)
      @flag(:not_cleaned, use.step, start, "{equipment.name} hadn't been cleaned")
      continue
    }

    since_cleaning = Span { start: cleaned_at, end: use.during.end }
    if log.use_for_other_lot(use.lot, since_cleaning) is some(other) {
      prove is_soiled(@records, step, id, cleaned_at)
      prove use_breaks(@records, step, id, :not_cleaned)
      detail = "{equipment.name} was used for {@records.lots[other.lot].name} "
        + "after its cleaning at {stamp(cleaned_at)}"
      @flag(:not_cleaned, use.step, start, detail)
    }

    if @records.rule_for(@records.steps[use.step]) is some(rule)
        and start - cleaned_at > rule.clean_hold {
      prove use_breaks(@records, step, id, :cleaning_expired)
      detail =
        "{equipment.name}'s cleaning was only good until {stamp(cleaned_at + rule.clean_hold)}"
      @flag(:cleaning_expired, use.step, start, detail)
    }
  }
}

fn Review.use_log(self, id: EquipmentId) -> UseLog {
  claim every step in @records.equipment[id].used_by {
    any use in result.uses { use.step == step }
  }

  claim every use in result.uses {
    @records.equipment[id].used_by.has(use.step)
      and use.lot == @records.steps[use.step].lot
      and use.during == @records.steps[use.step].span()
  }

  claim every use in result.uses {
    every cleaned_at: Moment {
      is_soiled(@records, @records.steps[use.step], id, cleaned_at) == any other in result.uses {
        other.lot != use.lot
          and other.during.start < use.during.end
          and cleaned_at < other.during.end
      }
    }
  }

  UseLog.of(@records.equipment[id].used_by.map(step => {
    Use { step, lot: @records.steps[step].lot, during: @records.steps[step].span() }
  }))
}
