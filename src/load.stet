// Turns a folder's CSV files into Records. It refuses any row that names something unknown, since
// skipping a mistyped row could hide a fault.
import io
import ./approvals { Decision, Status }
import ./doubts { Doubts, refuse_first }
import ./history { Entry }
import ./people { Person }
import ./percent { Limits, Percent }
import ./recipes { Recipe, Versions }
import ./records { Draw, Equipment, EquipmentId, Kind, Lot, LotId, Records, Skill, Step, StepId }
import ./rules { Rule }
import ./sheet { OptionalColumn, Row, each_row }
import ./spelling { spelling_key }

// The ids of the things that one file defines, by name.
type Names<Id> { file: Text, ids: Map<Text, Id> = Map() }

fn Names.define(edit self, row: Row, column: Str, take id: Id) {
  name = row.name(column)
  if @ids.has(name) { fail row.refusal("{column} {name} is listed twice") }
  @ids[name] = id
}

fn Names.find(self, row: Row, column: Str) -> read Id {
  name = row.name(column)
  @ids.get(name) else fail row.refusal("{column} {name} isn't in {@file}")
}

// No file lists the operations. A rule or a qualification that spelled one another way would apply
// to no step, and would leave the one that it should have replaced in force.
type Operations { first_spellings: Map<Text, Spelling> = Map() }  // By their keys.
type Spelling { name: Text, place: Text }

fn Operations.read_name(edit self, row: Row) -> Text {
  name = row.name("operation")
  first = @first_spellings.get_or_insert(spelling_key(name), Spelling { name, place: row.place() })
  if first.name != name {
    fail row.refusal("operation {name} is spelled {first.name} in {first.place}")
  }

  name
}

type Loader {
  records: Records = Records {},
  lots: Names<LotId> = Names { file: "lots.csv" },
  steps: Names<StepId> = Names { file: "steps.csv" },
  equipment: Names<EquipmentId> = Names { file: "equipment.csv" },
  operations: Operations = Operations {},
  stray_rules: Doubts<Text> = Doubts(),         // Operations that no step or qualification has.
  stray_withdrawals: Doubts<Skill> = Doubts(),  // Skills that no row grants.
}
  claim @records.is_linked()
  claim every _, lot in @lots.ids { Int(lot) < @records.lots.size }

const new_expires_at = OptionalColumn { name: "new_expires_at", stem: "expir" }

// The files, in an order in which each refers only to those before it.
pub table File   | columns: Str    | optional_columns: [OptionalColumn] = [] {
  lots           | "lot material kind amount_mg received_at expires_at"
  steps          | "step lot operation started_at ended_at performed_by verified_by verified_at"
  draws          | "step lot amount_mg drawn_at"
  approvals      | "lot status at" | [new_expires_at]
  equipment      | "equipment needs_calibration needs_cleaning"
  uses           | "step equipment"
  calibrations   | "equipment status at expires_at"
  cleanings      | "equipment at"
  rules          | "operation effective_from second_signature clean_hold_hours needs_equipment"
  qualifications | "person operation status at expires_at"
  recipes        | "recipe material effective_from min_yield_percent max_yield_percent"
  ingredients    | "recipe ingredient min_percent max_percent"
}

pub fn File.file_name(self) -> Text { "{@name}.csv" }

pub fn File.is_for_recipes(self) -> Bool { self is :recipes | :ingredients }

// The files that a folder has to have, given those that are `found` in it. It needs both recipe
// files if it has either.
fn files_needed(found: [File]) -> List<File> {
  has_recipes = found.any(file => file.is_for_recipes())
  File.all.filter(file => has_recipes or not file.is_for_recipes())
}

pub fn load(found: [File], read_file: fn(File) -> Text fails io.Error) -> Records {
  claim if succeeds { result.is_linked() }

  files = files_needed(found)
  var loader = Loader {}, recipes = RecipeLoader {}
  for file in files {
    columns = file.columns.words().list()
    each_row(file.file_name(), read_file(file), columns, file.optional_columns, row => match file {
      :lots => loader.add_lot(row)
      :steps => loader.add_step(row)
      :draws => loader.add_draw(row)
      :approvals => loader.add_approval(row)
      :equipment => loader.add_equipment(row)
      :uses => loader.add_use(row)
      :calibrations => loader.add_calibration(row)
      :cleanings => loader.add_cleaning(row)
      :rules => loader.add_rule(row)
      :qualifications => loader.add_qualification(row)
      :recipes => recipes.add_recipe(row)
      :ingredients => recipes.add_ingredient(row)
    })
  }

  var records = loader.finish()
  if files.has(:recipes) { records.recipes = recipes.finish(records.lots) }
  records
}

fn Loader.add_lot(edit self, row: Row) {
  kind: Kind = match row.choice("kind", ["raw", "intermediate", "finished"]) {
    "raw" => :raw(row.time("received_at"))
    "intermediate" => :intermediate
    else => :finished
  }

  if kind is not :raw(_) and row.has("received_at") {
    fail row.refusal("received_at must be blank for a lot that's made on the site")
  }

  @records.lots.push(Lot {
    name: row.name("lot"),
    material: row.name("material"),
    kind,
    amount: row.whole_number("amount_mg"),
    expires_at: row.time("expires_at"),
  })

  @lots.define(row, "lot", LotId.at(@records.lots, @records.lots.size - 1))
}

fn Loader.add_step(edit self, row: Row) {
  lot = @lots.find(row, "lot")
  if @records.lots[lot].kind is :raw(_) { fail row.refusal("a step can't make a raw lot") }
  (started_at, ended_at) = (row.time("started_at"), row.time("ended_at"))
  if ended_at < started_at { fail row.refusal("ended_at is before started_at") }

  @records.steps.push(Step {
    name: row.name("step"),
    lot,
    operation: row.name("operation"),
    started_at,
    ended_at,
    performed_by: read_signer(row, "performed_by"),
    verified_by: read_signer(row, "verified_by"),
    verified_at: if row.has("verified_at") { row.time("verified_at") } else { none },
  })

  step = StepId.at(@records.steps, @records.steps.size - 1)
  @records.lots[lot].made_by.push(step)
  @steps.define(row, "step", step)
}

// A blank isn't refused, since a missing signature is a fault for the review to report.
fn read_signer(row: Row, column: Str) -> Person? {
  if row.has(column) { Person.named(row.name(column)) } else { none }
}

fn Loader.add_draw(edit self, row: Row) {
  step = @steps.find(row, "step")
  @records.steps[step].draws.push(Draw {
    step,
    lot: @lots.find(row, "lot"),
    amount: row.whole_number("amount_mg"),
    at: row.time("drawn_at"),
  })
}

fn Loader.add_approval(edit self, row: Row) {
  at = row.time("at")
  status: Status = match row.choice("status", ["approved", "quarantined", "rejected"]) {
    "approved" => :approved
    "quarantined" => :quarantined
    else => :rejected
  }

  decision = Decision { status, at, new_expires_at: read_new_expiry(row, status, at) }
  @records.lots[@lots.find(row, "lot")].decisions.push(decision)
}

fn read_new_expiry(row: Row, status: Status, at: Moment) -> Moment? {
  if not row.has_optional("new_expires_at") { return none }
  if status is not :approved {
    fail row.refusal("new_expires_at must be blank unless status is approved")
  }

  expiry = row.time("new_expires_at")
  if expiry <= at { fail row.refusal("new_expires_at must be later than at") }
  expiry
}

fn Loader.add_equipment(edit self, row: Row) {
  @records.equipment.push(Equipment {
    name: row.name("equipment"),
    needs_calibration: row.is_yes("needs_calibration"),
    needs_cleaning: row.is_yes("needs_cleaning"),
  })

  id = EquipmentId.at(@records.equipment, @records.equipment.size - 1)
  @equipment.define(row, "equipment", id)
}

fn Loader.add_use(edit self, row: Row) {
  (step, equipment) = (@steps.find(row, "step"), @equipment.find(row, "equipment"))
  if @records.steps[step].equipment.has(equipment) { return }
  @records.steps[step].equipment.push(equipment)
  @records.equipment[equipment].used_by.push(step)
}

fn Loader.add_calibration(edit self, row: Row) {
  edit equipment = @records.equipment[@equipment.find(row, "equipment")]
  if not equipment.needs_calibration {
    fail row.refusal("equipment.csv says that {equipment.name} needs no calibration")
  }

  equipment.calibrations.push(read_expiring_entry(row, granted: "passed", withdrawn: "failed"))
}

fn read_expiring_entry(row: Row, granted: Str, withdrawn: Str) -> Entry {
  at = row.time("at")
  if row.choice("status", [granted, withdrawn]) == withdrawn { return Entry.withdrawal(at) }
  until = row.time("expires_at")
  if until <= at { fail row.refusal("expires_at must be later than at") }
  Entry { at, until }
}

fn Loader.add_cleaning(edit self, row: Row) {
  @records.equipment[@equipment.find(row, "equipment")].cleanings.push(row.time("at"))
}

fn Loader.add_rule(edit self, row: Row) {
  operation = @operations.read_name(row)
  rule = Rule {
    effective_from: row.time("effective_from"),
    needs_second_signature: row.is_yes("second_signature"),
    needs_equipment: row.is_yes("needs_equipment"),
    clean_hold: 1h * row.whole_number("clean_hold_hours"),
  }

  @stray_rules.raise(operation, () => {
    row.refusal("operation {operation} isn't in steps.csv or qualifications.csv")
  })

  edit versions = @records.rules.get_or_insert(operation, [])
  if versions.any(other => other.effective_from == rule.effective_from) {
    fail row.refusal("{operation} already has a rule from that time")
  }

  versions.push(rule)
}

// No file lists the staff, so a withdrawal with no grant is the only sign of a mistyped name.
fn Loader.add_qualification(edit self, row: Row) {
  person = Person.named(row.name("person"))
  skill = Skill { person: person.key, operation: @operations.read_name(row) }
  entry = read_expiring_entry(row, granted: "qualified", withdrawn: "withdrawn")
  if not entry.is_withdrawal() {
    @stray_withdrawals.settle(skill)
  } else if not @records.qualifications.has(skill) {
    @stray_withdrawals.raise(skill, () => {
      row.refusal("no row qualifies {person.name} for {skill.operation}")
    })
  }

  @records.qualifications.get_or_insert(skill, []).push(entry)
}

// Refuses the rows that no other row bears out, and puts in order what the files may have
// listed in any order.
fn Loader.finish(take self) -> Records {
  claim if succeeds { result.is_linked() }

  refuse_first(@stray_withdrawals.unsettled())

  // A rule for an operation that no other file names is likely mistyped, and would replace nothing.
  for step in @records.steps { @stray_rules.settle(step.operation) }
  for skill, _ in @records.qualifications { @stray_rules.settle(skill.operation) }
  refuse_first(@stray_rules.unsettled())

  var records = take @records
  records.lots_by_name = take @lots.ids
  for edit lot in records.lots { lot.made_by.sort_by(step => records.steps[step].started_at) }

  for edit step in records.steps { step.draws.sort_by(draw => draw.at) }

  records
}

type RecipeLoader {
  recipes: List<Recipe> = [],
  positions: Names<Int> = Names { file: "recipes.csv" },
  starts: Set<(Text, Moment)> = Set(),       // Each recipe's material and effective_from.
  stray_materials: Doubts<Text> = Doubts(),  // Materials that no lot has.
  empty_recipes: Doubts<Text> = Doubts(),    // Recipes that have no ingredient.
}

fn RecipeLoader.add_recipe(edit self, row: Row) {
  (name, material) = (row.name("recipe"), row.name("material"))
  effective_from = row.time("effective_from")
  yield_limits = read_limits(row, "min_yield_percent", "max_yield_percent")
  @positions.define(row, "recipe", @recipes.size)
  if not @starts.add((material, effective_from)) {
    fail row.refusal("{material} already has a recipe from that time")
  }

  @stray_materials.raise(material, () => row.refusal("material {material} isn't in lots.csv"))
  @empty_recipes.raise(name, () => {
    row.refusal("recipe {name} has no ingredients in ingredients.csv")
  })

  @recipes.push(Recipe { name, material, effective_from, yield_limits })
}

fn RecipeLoader.add_ingredient(edit self, row: Row) {
  edit recipe = @recipes[@positions.find(row, "recipe")]
  ingredient = row.name("ingredient")
  limits = read_limits(row, "min_percent", "max_percent")
  if limits.max.is_above(Percent.hundred()) { fail row.refusal("max_percent is above 100") }
  if recipe.ingredients.has(ingredient) {
    fail row.refusal("ingredient {ingredient} is listed twice for {recipe.name}")
  }

  recipe.ingredients[ingredient] = limits
  @empty_recipes.settle(recipe.name)
}

fn read_limits(row: Row, min_column: Str, max_column: Str) -> Limits {
  limits = Limits { min: row.percent(min_column), max: row.percent(max_column) }
  if limits.min.is_above(limits.max) { fail row.refusal("{min_column} is above {max_column}") }
  limits
}

// Refuses the recipes that no other row bears out, and returns each material's recipes.
fn RecipeLoader.finish(edit self, lots: [Lot]) -> Map<Text, Versions> {
  // A recipe for a material that no lot has is likely mistyped, and would replace nothing.
  for lot in lots { @stray_materials.settle(lot.material) }
  refuse_first(@stray_materials.unsettled() + @empty_recipes.unsettled())

  by_material = @recipes.group_by(recipe => recipe.material)
  Map.of_pairs(by_material.map((material, recipes) => (material, Versions.of(recipes))))
}
