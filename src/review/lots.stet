// Checks each lot as a whole.
part of review

fn Review.check_lots(edit self) {
  claim every id: LotId, _ in @records.lots {
    @covers_lot(id, [:no_steps, :no_ingredients, :batch_rejected])
  }

  for id: LotId, lot in @records.lots {
    invariant every earlier: LotId, _ in @records.lots {
      if Int(earlier) < id {
        @covers_lot(earlier, [:no_steps, :no_ingredients, :batch_rejected])
      }
    }

    // Every trail has to lead back to raw materials. One that stops short would look clean.
    if lot.kind is :raw(_) { continue }
    if lot.made_by.is_empty() {
      @flag_lot(:no_steps, id, "no step is recorded as making it")
    } else if @records.source_lots(id).is_empty() {
      @flag_lot(:no_ingredients, id, "its steps have no draws")
    } else if lot.made_by.all(step => @records.steps[step].draws.all(draw => draw.amount == 0)) {
      @flag_lot(:no_ingredients, id, "its steps drew only 0 mg")
    }

    if lot.kind is :finished and standing_rejection(@decisions_that_count(id)) is some(at) {
      @flag_lot(:batch_rejected, id, "it was rejected at {stamp(at)}")
    }
  }

  for id in circular_lots(@records) { @flag_lot(:circular, id, "it's among its own ingredients") }
}
