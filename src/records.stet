// A site's records, with every name resolved to what it refers to.
import ./approvals { Decision }
import ./breaches { recipe_of }
import ./history { Entry }
import ./people { Person }
import ./recipes { Recipe, Versions }
import ./rules { Rule, rule_in_force }
import ./span { Span }

pub type LotId = index of Records.lots
pub type StepId = index of Records.steps
pub type EquipmentId = index of Records.equipment
pub type Milligrams = Int where it >= 0

pub data Records {
  lots: List<Lot> = [],
  lots_by_name: Map<Text, LotId> = Map(),
  steps: List<Step> = [],
  equipment: List<Equipment> = [],
  rules: Map<Text, List<Rule>> = Map(),  // Every version of each operation's rule.
  qualifications: Map<Skill, List<Entry>> = Map(),
  // Every version of each material's recipe, or none if the folder has no recipe files.
  recipes: Map<Text, Versions>? = none,
}

pub type Kind = raw(received_at: Moment) | intermediate | finished

// A quantity of one material, which was either delivered or made on the site.
pub data Lot {
  name: Text,
  material: Text,
  kind: Kind,
  amount: Milligrams,  // What was received into stock, from the supplier or from production.
  expires_at: Moment,  // As in lots.csv. A retest among its decisions may replace it.
  made_by: List<StepId> = [],  // Earliest first.
  decisions: List<Decision> = [],
}

// One piece of work toward making `lot`.
pub data Step {
  name: Text,
  lot: LotId,
  operation: Text,
  started_at: Moment,
  ended_at: Moment,
  performed_by: Person?,
  verified_by: Person?,
  verified_at: Moment?,
  draws: List<Draw> = [],
  equipment: List<EquipmentId> = [],
} where started_at <= ended_at

// An amount that a step took from a lot.
pub data Draw { step: StepId, lot: LotId, amount: Milligrams, at: Moment }

pub data Equipment {
  name: Text,
  needs_calibration: Bool,
  needs_cleaning: Bool,
  calibrations: List<Entry> = [],
  cleanings: List<Moment> = [],
  used_by: List<StepId> = [],
}

// What a qualification is for: one person, by their key, and one operation.
pub data Skill { person: Text, operation: Text }

// An id has 32 bits, so a claim about every id covers a list only if it's no longer than this.
const id_count = 1 << 32

// Some links are kept at both ends. The review follows one end, and the report or the trace the
// other, so a fault could fall between them if they disagreed.
pub spec fn Records.is_linked(self) -> Bool {
  @lots.size <= id_count
    and @steps.size <= id_count
    and @equipment.size <= id_count
    and @lots_match_steps()
    and @equipment_matches_steps()
    and @draws_match_steps()
}

spec fn Records.lots_match_steps(self) -> Bool {
  (every id: StepId, step in @steps {
    Int(step.lot) < @lots.size and @lots[step.lot].made_by.has(id)
  })
    and every id: LotId, lot in @lots {
      every step in lot.made_by { Int(step) < @steps.size and @steps[step].lot == id }
    }
}

spec fn Records.equipment_matches_steps(self) -> Bool {
  (every id: StepId, step in @steps {
    every used in step.equipment {
      Int(used) < @equipment.size and @equipment[used].used_by.has(id)
    }
  })
    and every id: EquipmentId, piece in @equipment {
      every step in piece.used_by { Int(step) < @steps.size and @steps[step].equipment.has(id) }
    }
}

spec fn Records.draws_match_steps(self) -> Bool {
  every id: StepId, step in @steps {
    every draw in step.draws { draw.step == id and Int(draw.lot) < @lots.size }
  }
}

pub spec fn Records.has_draw(self, draw: Draw) -> Bool {
  @steps.get(Int(draw.step)) is some(step) and step.draws.has(draw)
}

pub fn Step.span(self) -> Span { Span.between(@started_at, @ended_at) }

pub fn Records.rule_for(self, step: Step) -> Rule? {
  // It's the latest version of the operation's rule that had taken effect when the step started.
  spec versions = @rules.get(step.operation) else []
  claim (result is none) == versions.all(rule => rule.effective_from > step.started_at)
  claim if result is some(chosen) {
    versions.has(chosen)
      and chosen.effective_from <= step.started_at
      and not versions.any(rule => chosen.effective_from < rule.effective_from <= step.started_at)
  }

  rule_in_force(try @rules.get(step.operation), step.started_at)
}

// When the first of a lot's steps started.
pub fn Records.started_at(self, lot: LotId) -> Moment? {
  claim if @is_linked() {
    (result is none) == (not @steps.any(step => step.lot == lot)) and every moment: Moment {
      (result is some(at) and at < moment)
        == @steps.any(step => step.lot == lot and step.started_at < moment)
    }
  }

  @lots[lot].made_by.map(step => @steps[step].started_at).min()
}

// The recipe that a lot is held to: its material's latest to have taken effect when it was started.
pub fn Records.recipe_for(self, lot: LotId) -> read Recipe? {
  claim if @is_linked() and @steps.any(step => step.lot == lot) {
    identical(result, recipe_of(self, lot))
  }

  versions = try @recipes?.get(@lots[lot].material)
  versions.in_force(try @started_at(lot))
}

pub fn Records.find_lot(self, name: Str) -> LotId? { @lots_by_name.get(name) }

// The lots that were drawn from to make `lot`, once for each draw.
pub fn Records.source_lots(self, lot: LotId) -> List<LotId> {
  claim result.is_empty() == every step in @lots[lot].made_by { @steps[step].draws.is_empty() }

  @lots[lot].made_by.flat_map(step => @steps[step].draws.map(draw => draw.lot))
}
