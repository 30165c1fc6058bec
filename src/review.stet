// Tests each step against the rules, as things stood when it was done.
import ./approvals {
  Decision, approval_history, retest_history, soonest_expiry, standing_rejection,
}
import ./breaches {
  draws_into, material_into, of_material, recipe_of, total_into, counted_decisions, draw_breaks,
  draws_from, flags_draw, flags_every_draw, flags_every_lot, flags_every_step, flags_every_use,
  flags_everything, flags_lot, flags_step, is_breached, is_founded, is_qualified, is_soiled,
  lot_breaks, needs_verifier, step_breaks, use_breaks,
}
import ./cleaning { Cleanings, Use, UseLog }
import ./faults { Breach, Fault, Occasion }
import ./history { History, Lapse, is_good }
import ./lineage { circular_lots }
import ./people { Person }
import ./percent { Limits, Percent }
import ./recipes { Recipe }
import ./records { Draw, EquipmentId, LotId, Records, Skill, Step, StepId }
import ./signatures { second_signature_flaw }
import ./span { Span, stamp }
import ./stock

type Review { records: read Records, qualifications: Map<Skill, History>, faults: List<Fault> = [] }
  claim @records.is_linked()
  claim every fault in @faults { is_founded(@records, fault) }
  claim every skill: Skill, moment: Moment {
    (@qualifications.get(skill) is some(history) and is_good(history.entries, moment))
      == (@records.qualifications.get(skill) is some(entries) and is_good(entries, moment))
  }
  claim every method {
    identical(@records, old @records)
      and identical(@qualifications, old @qualifications)
      and every fault in old @faults { @faults.has(fault) }
  }

// Whether each of these draws has been flagged for each of these reasons that applies to it.
spec fn Review.covers_draws(self, draws: [Draw], breaches: [Breach]) -> Bool {
  every draw in draws {
    every breach in breaches {
      if draw_breaks(@records, draw, breach) { flags_draw(@faults, @records, draw, breach) }
    }
  }
}

// The same for these steps' uses of one piece of equipment.
spec fn Review.covers_uses(self, used: EquipmentId, steps: [StepId], breaches: [Breach]) -> Bool {
  every id in steps {
    every breach in breaches {
      if @records.steps.get(Int(id)) is some(step) and use_breaks(@records, step, used, breach) {
        flags_step(@faults, @records, id, breach)
      }
    }
  }
}

// The same for one step's own record.
spec fn Review.covers_step(self, id: StepId, breaches: [Breach]) -> Bool {
  every breach in breaches {
    if @records.steps.get(Int(id)) is some(step) and step_breaks(@records, step, breach) {
      flags_step(@faults, @records, id, breach)
    }
  }
}

// The same for one lot as a whole.
spec fn Review.covers_lot(self, id: LotId, breaches: [Breach]) -> Bool {
  every breach in breaches {
    if lot_breaks(@records, id, breach) { flags_lot(@faults, id, breach) }
  }
}

// Returns the faults in whole lots, and then the others in the order in which they happened.
pub fn find_faults(records: Records) -> List<Fault> {
  proved require records.is_linked()

  // No breach goes unreported, and none is made up.
  claim flags_everything(result, records)
  claim every fault in result { is_founded(records, fault) }

  qualifications =
    Map.of_pairs(records.qualifications.map((skill, entries) => (skill, History.of(entries))))
  var review = Review { records, qualifications }
  review.check_lots()
  review.check_steps()
  review.check_sources()
  review.check_equipment()
  review.check_recipes()
  prove every id: EquipmentId, piece in records.equipment {
    review.covers_uses(id, piece.used_by, Breach.all)
  }

  prove flags_every_lot(review.faults, records)
  prove flags_every_step(review.faults, records)
  prove flags_every_draw(review.faults, records)
  prove flags_every_use(review.faults, records)
  in_order(records, review.faults)
}

fn in_order(records: Records, take faults: List<Fault>) -> List<Fault> {
  claim every fault in old faults { result.has(fault) }
  claim every fault in result { (old faults).has(fault) }

  faults.sort_by(fault => {
    when = match fault.occasion {
      none => (Int.min_value(), records.lots[fault.lot].name[..])
      some(occasion) => (occasion.at.micros(), records.steps[occasion.step].name[..])
    }

    // A lot's wrong amounts were found in order of name. By their details, "starch 1500 is" would
    // come before "starch is".
    (when, Int(fault.breach), if fault.breach is :wrong_amount { "" } else { fault.detail[..] })
  })

  faults
}

fn Review.check_steps(edit self) {
  claim every id: StepId, step in @records.steps {
    @covers_step(id, Breach.all) and @covers_draws(step.draws, [:draw_outside_step])
  }

  for id: StepId, _ in @records.steps {
    invariant every earlier: StepId, step in @records.steps {
      if Int(earlier) < id {
        @covers_step(earlier, Breach.all) and @covers_draws(step.draws, [:draw_outside_step])
      }
    }

    @check_step_record(id)
    @check_signatures(id)
    @check_qualifications(id)
  }
}

// The breaches that depend on the lot that was drawn from.
const breaches_of_source: [Breach; 6] = [
  :not_received,
  :expired_material,
  :not_approved,
  :overdrawn,
  :not_ready,
  :verified_late,
]

fn Review.check_sources(edit self) {
  claim every step in @records.steps { @covers_draws(step.draws, breaches_of_source) }

  draws_by_lot = @records.steps.flat_map(step => step.draws).group_by(draw => draw.lot)
  for source, draws in draws_by_lot {
    invariant every lot, drawn in draws_by_lot {
      _rest.has(lot) or @covers_draws(drawn, breaches_of_source)
    }

    @check_draws(source, draws)
    @check_made_before_use(source, draws)
    @check_approved_before_use(source, draws)
    @check_used_before_expiry(source, draws)
    @check_signed_before_use(source, draws)
  }
}

fn Review.check_equipment(edit self) {
  claim every id: EquipmentId, piece in @records.equipment {
    @covers_uses(id, piece.used_by, Breach.all)
  }

  for id: EquipmentId, equipment in @records.equipment {
    invariant every earlier: EquipmentId, piece in @records.equipment {
      if Int(earlier) < id { @covers_uses(earlier, piece.used_by, Breach.all) }
    }

    if equipment.needs_calibration { @check_calibration(id) }
    if equipment.needs_cleaning { @check_cleaning(id) }
  }
}

fn Review.flag(edit self, breach: Breach, step: StepId, at: Moment, take detail: Text) {
  proved require Int(step) < @records.steps.size
    and is_breached(@records, @records.steps[step], at, breach)
  claim flags_step(@faults, @records, step, breach)
  claim every draw: Draw {
    if draw.step == step and draw.at == at { flags_draw(@faults, @records, draw, breach) }
  }

  @faults.push(Fault {
    breach,
    lot: @records.steps[step].lot,
    occasion: Occasion { step, at },
    detail,
  })
}

fn Review.flag_draw(edit self, breach: Breach, draw: Draw, take detail: Text) {
  proved require @records.has_draw(draw) and draw_breaks(@records, draw, breach)
  claim flags_draw(@faults, @records, draw, breach)

  @flag(breach, draw.step, draw.at, detail)
}

fn Review.flag_lot(edit self, breach: Breach, lot: LotId, take detail: Text) {
  proved require breach is :circular or lot_breaks(@records, lot, breach)
  claim flags_lot(@faults, lot, breach)

  @faults.push(Fault { breach, lot, occasion: none, detail })
}

// Looks at each lot as a whole.
fn Review.check_lots(edit self) {
  claim every id: LotId, _ in @records.lots {
    @covers_lot(id, [:no_steps, :no_ingredients, :batch_rejected])
  }

  for id: LotId, lot in @records.lots {
    invariant every earlier: LotId, _ in @records.lots {
      if Int(earlier) < id {
        @covers_lot(earlier, [:no_steps, :no_ingredients, :batch_rejected])
      }
    }

    // Every trail has to lead back to raw materials. One that stops short would look clean.
    if lot.kind is :raw(_) { continue }
    if lot.made_by.is_empty() {
      @flag_lot(:no_steps, id, "no step is recorded as making it")
    } else if @records.ingredients(id).is_empty() {
      @flag_lot(:no_ingredients, id, "its steps have no draws")
    } else if lot.made_by.all(step => @records.steps[step].draws.all(draw => draw.amount == 0)) {
      @flag_lot(:no_ingredients, id, "its steps drew only 0 mg")
    }

    if lot.kind is :finished and standing_rejection(@decisions_that_count(id)) is some(at) {
      @flag_lot(:batch_rejected, id, "it was rejected at {stamp(at)}")
    }
  }

  for id in circular_lots(@records) { @flag_lot(:circular, id, "it's among its own ingredients") }
}

fn Review.check_step_record(edit self, id: StepId) {
  claim @covers_step(id, [:no_rule, :no_equipment])
  claim @covers_draws(@records.steps[id].draws, [:draw_outside_step])

  step = @records.steps[id]
  match @records.rule_for(step) {
    none => @flag(:no_rule, id, step.started_at, "no rule for {step.operation} was in force")
    some(rule) => if rule.needs_equipment and step.equipment.is_empty() {
      @flag(:no_equipment, id, step.started_at, "no equipment is recorded for it")
    }
  }

  for draw in step.draws {
    if not step.started_at <= draw.at <= step.ended_at {
      detail = "{@records.lots[draw.lot].name} was drawn while the step wasn't under way"
      @flag_draw(:draw_outside_step, draw, detail)
    }
  }
}

// Checks all the draws from one lot.
fn Review.check_draws(edit self, lot: LotId, draws: [Draw]) {
  proved require draws == draws_from(@records, lot)
  proved require every draw in draws { draw.lot == lot and @records.has_draw(draw) }
  claim @covers_draws(draws, [:not_received, :overdrawn])

  source = @records.lots[lot]
  for done, draw in draws {
    invariant @covers_draws(draws[..done], [:not_received])

    if source.kind is :raw(received_at) and draw.at < received_at {
      @flag_draw(:not_received, draw, "{source.name} wasn't received until {stamp(received_at)}")
    }
  }

  overdrafts = stock.overdrafts(source.amount, draws)
  for done, overdraft in overdrafts {
    invariant every earlier in overdrafts[..done] {
      flags_draw(@faults, @records, earlier.draw, :overdrawn)
    }

    detail = "{overdraft.total.text().with_commas()} mg of {source.name} had been drawn, "
      + "but only {source.amount.with_commas()} mg was received"
    @flag_draw(:overdrawn, overdraft.draw, detail)
  }
}

// When the last of a lot's steps ended.
fn Review.ready_at(self, lot: LotId) -> Moment? {
  claim every draw: Draw {
    if draw.lot == lot {
      draw_breaks(@records, draw, :not_ready) == (result is some(at) and draw.at < at)
    }
  }

  @records.lots[lot].made_by.map(step => @records.steps[step].ended_at).max()
}

fn Review.check_made_before_use(edit self, lot: LotId, draws: [Draw]) {
  proved require every draw in draws { draw.lot == lot and @records.has_draw(draw) }
  claim @covers_draws(draws, [:not_ready])

  ready_at = @ready_at(lot) else return
  for draw in draws {
    if draw.at < ready_at {
      @flag_draw(
        :not_ready,
        draw,
        "{@records.lots[lot].name} was still being made until {stamp(ready_at)}",
      )
    }
  }
}

// Leaves out the approvals that are dated before the lot was received, or its last step ended.
fn Review.decisions_that_count(self, id: LotId) -> List<Decision> {
  claim result == counted_decisions(@records, id)

  lot = @records.lots[id]
  there_from: Moment? = if lot.kind is :raw(received_at) { received_at } else { @ready_at(id) }
  lot.decisions.filter(decision => {
    not (decision.status is :approved and there_from is some(at) and decision.at < at)
  })
}

fn Review.check_approved_before_use(edit self, lot: LotId, draws: [Draw]) {
  proved require every draw in draws { draw.lot == lot and @records.has_draw(draw) }
  claim @covers_draws(draws, [:not_approved])

  source = @records.lots[lot]
  approvals = approval_history(@decisions_that_count(lot))
  first_dated = source.decisions.map(decision => decision.at).min()
  for draw in draws {
    lapse = approvals.first_lapse(Span.instant(draw.at)) else continue
    @flag_draw(:not_approved, draw, match lapse.cause {
      some(entry) => "{source.name} was quarantined or rejected at {stamp(entry.at)}"

      // Nothing that counts is dated by the draw, so any row by then is an early approval.
      none if first_dated is some(at) and at <= draw.at => {
        event = if source.kind is :raw(_) { "received" } else { "made" }
        "{source.name}'s approval is dated before it was {event}"
      }
      none => "{source.name} hadn't been approved"
    })
  }
}

// A draw goes by the expiry that its lot had then, so a later retest doesn't excuse it.
fn Review.check_used_before_expiry(edit self, lot: LotId, draws: [Draw]) {
  proved require every draw in draws { draw.lot == lot and @records.has_draw(draw) }
  claim @covers_draws(draws, [:expired_material])

  source = @records.lots[lot]
  retests = retest_history(@decisions_that_count(lot))
  soonest = soonest_expiry(source.decisions, source.expires_at)
  for draw in draws {
    expiry = retests.latest_by(draw.at)?.until else soonest
    if draw.at >= expiry {
      @flag_draw(:expired_material, draw, "{source.name} expired at {stamp(expiry)}")
    }
  }
}

fn Review.check_calibration(edit self, id: EquipmentId) {
  proved require Int(id) < @records.equipment.size and @records.equipment[id].needs_calibration
  claim @covers_uses(id, @records.equipment[id].used_by, [:not_calibrated])

  equipment = @records.equipment[id]
  calibrations = History.of(equipment.calibrations)
  for done, step in equipment.used_by {
    invariant @covers_uses(id, equipment.used_by[..done], [:not_calibrated])

    lapse = calibrations.first_lapse(@records.steps[step].span()) else continue
    @flag(:not_calibrated, step, lapse.at, match lapse.cause {
      none => "{equipment.name} hadn't been calibrated"
      some(entry) if entry.is_withdrawal() =>
        "{equipment.name} failed its calibration at {stamp(entry.at)}"
      some(entry) => "{equipment.name}'s calibration lapsed at {stamp(entry.until)}"
    })
  }
}

fn Review.use_log(self, id: EquipmentId) -> UseLog {
  claim every step in @records.equipment[id].used_by {
    any use in result.uses { use.step == step }
  }

  claim every use in result.uses {
    @records.equipment[id].used_by.has(use.step)
      and use.lot == @records.steps[use.step].lot
      and use.during == @records.steps[use.step].span()
  }

  claim every use in result.uses {
    every cleaned_at: Moment {
      is_soiled(@records, @records.steps[use.step], id, cleaned_at) == any other in result.uses {
        other.lot != use.lot
          and other.during.start < use.during.end
          and cleaned_at < other.during.end
      }
    }
  }

  UseLog.of(@records.equipment[id].used_by.map(step => {
    Use { step, lot: @records.steps[step].lot, during: @records.steps[step].span() }
  }))
}

fn Review.check_cleaning(edit self, id: EquipmentId) {
  proved require Int(id) < @records.equipment.size and @records.equipment[id].needs_cleaning
  claim @covers_uses(id, @records.equipment[id].used_by, [:not_cleaned, :cleaning_expired])

  equipment = @records.equipment[id]
  cleanings = Cleanings.of(equipment.cleanings)
  log = @use_log(id)
  for done, use in log.uses {
    invariant every earlier in log.uses[..done] {
      @covers_uses(id, [earlier.step], [:not_cleaned, :cleaning_expired])
    }

    spec step = @records.steps[use.step]
    prove step.equipment.has(id) and use.during.start == step.started_at
    start = use.during.start
    cleaned_at = cleanings.last_by(start) else {
      prove use_breaks(@records, step, id, :not_cleaned)
      @flag(:not_cleaned, use.step, start, "{equipment.name} hadn't been cleaned")
      continue
    }

    since_cleaning = Span { start: cleaned_at, end: use.during.end }
    if log.use_for_other_lot(use.lot, since_cleaning) is some(other) {
      prove is_soiled(@records, step, id, cleaned_at)
      prove use_breaks(@records, step, id, :not_cleaned)
      detail = "{equipment.name} was used for {@records.lots[other.lot].name} "
        + "after its cleaning at {stamp(cleaned_at)}"
      @flag(:not_cleaned, use.step, start, detail)
    }

    if @records.rule_for(@records.steps[use.step]) is some(rule)
        and start - cleaned_at > rule.clean_hold {
      prove use_breaks(@records, step, id, :cleaning_expired)
      detail =
        "{equipment.name}'s cleaning was only good until {stamp(cleaned_at + rule.clean_hold)}"
      @flag(:cleaning_expired, use.step, start, detail)
    }
  }
}

// With no rule to waive it, a second signature is needed.
fn Review.needs_second_signature(self, step: Step) -> Bool {
  claim result == needs_verifier(@records, step)

  @records.rule_for(step)?.needs_second_signature else true
}

fn Review.check_signatures(edit self, id: StepId) {
  claim @covers_step(id, [:unsigned, :not_verified, :self_verified])

  step = @records.steps[id]
  at = step.ended_at
  if step.performed_by is none { @flag(:unsigned, id, at, "nobody signed as the performer") }
  match second_signature_flaw(step, @needs_second_signature(step)) {
    none => {}
    some(:missing) => @flag(:not_verified, id, at, "the second signature is missing")
    some(:undated) => @flag(:not_verified, id, at, "the second signature has no time")
    some(:before_the_end) => @flag(:not_verified, id, at, "it was verified before it ended")
    some(:own_work) => @flag(:self_verified, id, at, "the same person performed and verified it")
  }
}

// When the last of the second signatures that a lot's steps needed was given, and for which step.
fn Review.last_signing(self, lot: LotId) -> (Moment, Text)? {
  claim every draw: Draw {
    if draw.lot == lot {
      draw_breaks(@records, draw, :verified_late) == (result is some((at, _)) and draw.at < at)
    }
  }

  signings = @records.lots[lot].made_by.filter_map(id => {
    step = @records.steps[id]
    if @needs_second_signature(step) { step.verified_at.map(at => (at, step.name)) } else { none }
  })

  signings.max()
}

// A signature that was added after a mixture was drawn doesn't excuse that draw. One that was never
// added is a fault in the mixture itself, which its products inherit.
fn Review.check_signed_before_use(edit self, lot: LotId, draws: [Draw]) {
  proved require every draw in draws { draw.lot == lot and @records.has_draw(draw) }
  claim @covers_draws(draws, [:verified_late])

  (signed_at, last_signed) = @last_signing(lot) else return
  for draw in draws {
    if draw.at < signed_at {
      detail =
        "{@records.lots[lot].name}'s step {last_signed} wasn't verified until {stamp(signed_at)}"
      @flag_draw(:verified_late, draw, detail)
    }
  }
}

fn Review.check_qualifications(edit self, id: StepId) {
  claim @covers_step(id, [:not_qualified])

  step = @records.steps[id]
  if step.performed_by is some(person) { @check_qualified(id, "performer", person, step.span()) }
  if step.verified_by is some(person) and step.verified_at is some(at) {
    @check_qualified(id, "verifier", person, Span.instant(at))
  }
}

fn Review.check_qualified(edit self, id: StepId, role: Str, person: Person, during: Span) {
  proved require Int(id) < @records.steps.size and every moment: Moment {
    if during.start <= moment < during.end
        and not is_qualified(@records, person, @records.steps[id], moment) {
      step_breaks(@records, @records.steps[id], :not_qualified)
    }
  }

  claim every moment: Moment {
    if during.start <= moment < during.end
        and not is_qualified(@records, person, @records.steps[id], moment) {
      flags_step(@faults, @records, id, :not_qualified)
    }
  }

  operation = @records.steps[id].operation
  lapse = match @qualifications.get(Skill { person: person.key, operation }) {
    some(history) => history.first_lapse(during) else return
    none => Lapse { at: during.start, cause: none }
  }

  who = "the {role}, {person.name},"
  @flag(:not_qualified, id, lapse.at, match lapse.cause {
    none => "{who} hadn't qualified for {operation}"
    some(entry) if entry.is_withdrawal() =>
      "{who} was withdrawn from {operation} at {stamp(entry.at)}"
    some(entry) => "{who} was only qualified for {operation} until {stamp(entry.until)}"
  })
}

// The breaches of a recipe that are in a lot as a whole.
const breaches_of_recipe: [Breach; 3] = [:no_recipe, :wrong_amount, :wrong_yield]

fn Review.check_recipes(edit self) {
  claim every id: LotId, _ in @records.lots { @covers_lot(id, breaches_of_recipe) }
  claim every step in @records.steps { @covers_draws(step.draws, [:wrong_ingredient]) }

  if @records.recipes is none { return }
  draws_by_product = group_by_product(@records)
  for product, draws in draws_by_product {
    invariant every lot, drawn in draws_by_product {
      _rest.has(lot)
        or (@covers_lot(lot, breaches_of_recipe) and @covers_draws(drawn, [:wrong_ingredient]))
    }

    @check_recipe(product, draws)
  }
}

// Each lot that has draws into it, with those draws.
fn group_by_product(records: Records) -> Map<LotId, List<Draw>> {
  proved require records.is_linked()
  claim every lot: LotId { (result.get(lot) else []) == draws_into(records, lot) }

  draws = records.steps.flat_map(step => step.draws)
  prove every draw in draws { Int(draw.step) < records.steps.size }

  draws.group_by(draw => records.steps[draw.step].lot)
}

// Whether the lot drew something, and this is its recipe.
spec fn is_held_to(records: Records, id: LotId, recipe: Recipe) -> Bool {
  total_into(records, id) > 0 and recipe_of(records, id) is some(own) and identical(own, recipe)
}

// Checks all the draws that were taken to make one lot.
fn Review.check_recipe(edit self, id: LotId, draws: [Draw]) {
  proved require @records.recipes is not none and draws == draws_into(@records, id)
  proved require every draw in draws {
    @records.has_draw(draw) and @records.steps[draw.step].lot == id
  }

  claim @covers_lot(id, breaches_of_recipe) and @covers_draws(draws, [:wrong_ingredient])

  total = stock.total_drawn(draws)
  if total == 0 { return }  // The lot has no-ingredients instead.

  lot = @records.lots[id]
  recipe = @records.recipe_for(id) else {
    at = @records.started_at(id) else panic("a lot that drew something has a step")
    @flag_lot(:no_recipe, id, "no recipe for {lot.material} was in force at {stamp(at)}")
    return
  }

  @check_shares(id, recipe, draws, total)
  if recipe.yield_limits.outlier(lot.amount, total) is some(percent) {
    @flag_lot(:wrong_yield, id, describe_outlier("the yield", percent, recipe, recipe.yield_limits))
  }

  @check_ingredients(recipe, draws)
}

fn Review.check_shares(edit self, id: LotId, recipe: Recipe, draws: [Draw], total: i128) {
  proved require Int(id) < @records.lots.size and is_held_to(@records, id, recipe)
  proved require draws == draws_into(@records, id) and total == total_into(@records, id)
  claim @covers_lot(id, [:wrong_amount])

  draws_by_material = group_by_material(@records, draws)
  ingredients = recipe.ingredients.keys().sorted()
  for done, ingredient in ingredients {
    invariant flags_lot(@faults, id, :wrong_amount) or every earlier in ingredients[..done] {
      recipe.ingredients[earlier].allows(material_into(@records, id, earlier), total)
    }

    limits = recipe.ingredients[ingredient]
    drawn = stock.total_drawn(draws_by_material.get(ingredient) else [])
    prove drawn == material_into(@records, id, ingredient)
    if limits.outlier(drawn, total) is some(share) {
      @flag_lot(:wrong_amount, id, describe_outlier(ingredient, share, recipe, limits))
    }
  }
}

fn group_by_material(records: Records, draws: [Draw]) -> Map<Text, List<Draw>> {
  proved require every draw in draws { Int(draw.lot) < records.lots.size }
  claim every material: Text {
    (result.get(material) else []) == of_material(records, draws, material)
  }

  draws.group_by(draw => records.lots[draw.lot].material)
}

fn describe_outlier(subject: Str, percent: Percent, recipe: Recipe, limits: Limits) -> Text {
  "{subject} is {percent} of what was drawn, but {recipe.name} allows {limits}"
}

fn Review.check_ingredients(edit self, recipe: Recipe, draws: [Draw]) {
  proved require every draw in draws {
    @records.has_draw(draw) and is_held_to(@records, @records.steps[draw.step].lot, recipe)
  }

  claim @covers_draws(draws, [:wrong_ingredient])

  for done, draw in draws {
    invariant @covers_draws(draws[..done], [:wrong_ingredient])

    source = @records.lots[draw.lot]
    if not recipe.ingredients.has(source.material) {
      detail = "{source.name} is {source.material}, which isn't in {recipe.name}"
      @flag_draw(:wrong_ingredient, draw, detail)
    }
  }
}
