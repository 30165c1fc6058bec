// Compares the checker with a slow model of README.md's rules, on small generated sites. The model
// goes through the day an hour at a time, and calls nothing of the checker's.
import ./release { review_batches }
import ./sites { Site, shortened }

type Hour = Int where 0 <= it <= 9
type Few = Int where 0 <= it <= 4
type Staff = ann | bo
type Operation = mix | press
type Status = approved | quarantined | rejected
type Material = powder | blend | tablets

table Machine | needs_calibration: Bool | needs_cleaning: Bool {
  mill        | true                    | true
  balance     | true                    | false
  mixer       | false                   | true
  scoop       | false                   | false
}

// R is raw, M and N are intermediates, and A and B are finished batches.
const lot_names: [Str; 5] = ["R", "M", "N", "A", "B"]
type AnyLot = Int where 0 <= it <= 4
type MadeLot = Int where 1 <= it <= 4

pub table Batch | lot: Int {
  a             | 3
  b             | 4
}

pub fn Batch.label(self) -> Text { lot_names[@lot] }

data Taking { lot: AnyLot, amount: Few, at: Hour }

data Work {
  lot: MadeLot,
  operation: Operation,
  start: Hour,
  hours: Few,
  performer: Staff?,
  verifier: Staff?,
  verified: Hour?,
  machines: [Machine?; 3],
  takings: [Taking?; 2],
}

// A grant for `hours`, or a withdrawal if that's 0.
data Ruling { at: Hour, hours: Hour }
data Policy { operation: Operation, from: Few, countersigned: Bool, hold: Few, equipped: Bool }

// An approval that gives its lot a new expiry, which is at least an hour later.
data Retest { lot: AnyLot, at: Hour, extra: Few }

// A range of percentages, in quarters of the whole.
data Band { low: Few, extra: Few }

// A recipe. `shares` has a place for each material.
data Formula { material: Material, from: Few, output: Band, shares: [Band?; 3] }

pub type World {
  received: Few,
  amounts: [Hour; 5],
  expiries: [Hour; 5],
  works: List<Work>,
  approvals: List<(AnyLot, Hour, Status)>,
  retests: List<Retest>?,  // None if approvals.csv has no column for them.
  calibrations: List<(Machine, Ruling)>,
  cleanings: List<(Machine, Hour)>,
  qualifications: List<(Staff, Operation, Ruling)>,
  policies: List<Policy>,
  materials: [Material; 5],
  formulas: List<Formula>?,
}

fn Work.end(self) -> Int { @start + @hours }
fn Work.busy_hours(self) -> List<Int> { List.filled_by(max(@hours, 1), i => @start + i) }
fn Work.draws(self) -> List<Taking> { @takings.filter_map(taking => taking) }
fn Work.equipment(self) -> List<Machine> { Machine.all.filter(machine => @machines.has(machine)) }

fn Retest.expiry(self) -> Int { @at + 1 + @extra }
fn Retest.approval(self) -> (AnyLot, Hour, Status) { (@lot, @at, :approved) }
fn Retest.row(self) -> Text { "{lot_names[@lot]},approved,@{@at},@{@expiry()}" }

// The same site, with each retest as a plain approval, and no column for new expiries.
fn World.without_new_expiries(self) -> World {
  approvals = @approvals + (@retests else []).map(retest => retest.approval())
  World { ..self, approvals, retests: none }
}

// The loader refuses two policies from the same time, so only the first of them is written.
fn World.distinct_policies(self) -> List<Policy> {
  @policies.group_by(policy => (policy.operation, policy.from)).map((_, same) => same[0])
}

fn Band.high(self) -> Int { @low + @extra }
fn Band.cells(self) -> Text { "{25 * @low},{25 * @high()}" }
fn Band.holds(self, part: Int, whole: Int) -> Bool { @low * whole <= 4 * part <= @high() * whole }

// The loader refuses a share above 100%, so a band stops there.
fn Formula.share(self, material: Material) -> Band? {
  @shares[Int(material)].map(band => Band { ..band, extra: min(band.extra, 4 - band.low) })
}

// Leaves out what the loader refuses: a recipe with no ingredients, one for a material that no lot
// has, and a second one from the same time.
fn World.valid_formulas(self) -> List<Formula> {
  (@formulas else [])
    .filter(f => @materials.has(f.material) and f.shares.any(share => share is not none))
    .group_by(f => (f.material, f.from))
    .map((_, same) => same[0])
}

// A site with no faults. R goes into M and N, M into both batches, and N into B alone.
pub fn World.sound() -> World {
  all_day = Ruling { at: 0, hours: 9 }
  World {
    received: 0,
    amounts: [8, 4, 2, 2, 4],
    expiries: [9; 5],
    works: [
      sound_work(1, :mix, 1, [:mixer, :balance, :scoop], [taking(0, 4, 1), none]),
      sound_work(2, :mix, 3, [:scoop, :balance, :mixer], [taking(0, 2, 3), taking(0, 2, 4)]),
      sound_work(3, :press, 4, [:mill, none, none], [taking(1, 2, 4), none]),
      sound_work(4, :press, 6, [:balance, :mill, none], [taking(2, 2, 6), taking(1, 2, 7)]),
    ],
    approvals: [(0, 0, :approved), (1, 3, :approved), (2, 5, :approved)],
    retests: none,
    calibrations: [(:mill, all_day), (:balance, all_day)],
    cleanings: [(:mixer, 0), (:mixer, 2), (:mill, 2), (:mill, 5)],
    qualifications: Staff.all.flat_map(person => Operation.all.map(job => (person, job, all_day))),
    policies: Operation.all.map(operation => {
      Policy { operation, from: 0, countersigned: true, hold: 2, equipped: true }
    }),
    materials: [:powder, :blend, :blend, :tablets, :tablets],
    formulas: none,
  }
}

// The same site, with recipes that its lots follow. Each share and yield is at one of its limits.
pub fn World.sound_with_recipes() -> World {
  (most, trace) = (Band { low: 2, extra: 2 }, Band { low: 0, extra: 1 })
  World {
    ..World.sound(),
    formulas: [
      Formula { material: :blend, from: 1, output: most, shares: [most, none, none] },
      Formula { material: :tablets, from: 0, output: most, shares: [trace, most, none] },
    ],
  }
}

fn taking(lot: AnyLot, amount: Few, at: Hour) -> Taking { Taking { lot, amount, at } }

fn sound_work(
  lot: MadeLot,
  operation: Operation,
  start: Hour,
  machines: [Machine?; 3],
  takings: [Taking?; 2],
) -> Work {
  Work {
    lot,
    operation,
    start,
    hours: 1,
    performer: :ann,
    verifier: :bo,
    verified: start + 1,
    machines,
    takings,
  }
}

type SoundWork = Int where 0 <= it <= 3

// One change to the sound site's records, which may or may not cause a fault.
pub type Slip =
  | receipt(Few)
  | amount(AnyLot, Hour)
  | expiry(AnyLot, Hour)
  | timing(SoundWork, start: Hour, hours: Few)
  | signers(SoundWork, performer: Staff?, verifier: Staff?)
  | signing(SoundWork, Hour?)
  | machines(SoundWork, [Machine?; 3])
  | draw(SoundWork, is_second: Bool, Taking?)
  | approval(AnyLot, Hour, Status)
  | retest(Retest)
  | calibration(Machine, Ruling)
  | cleaning(Machine, Hour)
  | qualification(Staff, Operation, Ruling)
  | policy(Policy)
  | material(AnyLot, Material)
  | formula(Formula)

pub fn World.with_slips(take self, slips: [Slip]) -> World {
  for slip in slips {
    match slip {
      :receipt(hour) => @received = hour
      :amount(lot, amount) => @amounts[lot] = amount
      :expiry(lot, hour) => @expiries[lot] = hour
      :timing(n, start, hours) => @works[n] = Work { ..@works[n], start, hours }
      :signers(n, performer, verifier) => @works[n] = Work { ..@works[n], performer, verifier }
      :signing(n, hour) => @works[n].verified = hour
      :machines(n, machines) => @works[n].machines = machines
      :draw(n, is_second, draw) => @works[n].takings[if is_second { 1 } else { 0 }] = draw
      :approval(lot, hour, status) => @approvals.push((lot, hour, status))
      :retest(retest) => @retests = [retest] + (@retests else [])
      :calibration(machine, ruling) => @calibrations.push((machine, ruling))
      :cleaning(machine, hour) => @cleanings.push((machine, hour))
      :qualification(person, operation, ruling) => @qualifications.push((person, operation, ruling))
      :policy(policy) => @policies.insert(0, policy)
      :material(lot, material) => @materials[lot] = material
      :formula(formula) => @formulas = [formula] + (@formulas else [])
    }
  }

  self
}

fn yes_or_no(is_so: Bool) -> Str {
  if is_so { "yes" } else { "no" }
}

fn Ruling.cells(self, granted: Str, withdrawn: Str) -> Text {
  if @hours == 0 { "{withdrawn},@{@at}," } else { "{granted},@{@at},@{@at + @hours}" }
}

pub fn World.site(self) -> Site {
  var site = Site.empty()
  for machine in Machine.all {
    needs = "{yes_or_no(machine.needs_calibration)},{yes_or_no(machine.needs_cleaning)}"
    site.add(:equipment, "{machine.name},{needs}")
  }

  for lot, name in lot_names {
    kind = if lot == 0 { "raw" } else if lot < 3 { "intermediate" } else { "finished" }
    received = if lot == 0 { "@{@received}" } else { "" }
    material = @materials[lot].name
    site.add(:lots, "{name},{material},{kind},{@amounts[lot]},{received},@{@expiries[lot]}")
  }

  for n, work in @works {
    verified = work.verified.map(hour => "@{hour}") else ""
    signed = "{work.performer?.name else ""},{work.verifier?.name else ""},{verified}"
    times = "@{work.start},@{work.end()}"
    site.add(:steps, "S{n},{lot_names[work.lot]},{work.operation.name},{times},{signed}")
    for machine in work.machines.filter_map(used => used) { site.add(:uses, "S{n},{machine.name}") }
    for draw in work.draws() {
      site.add(:draws, "S{n},{lot_names[draw.lot]},{draw.amount},@{draw.at}")
    }
  }

  for (lot, at, status) in @approvals {
    site.add(:approvals, "{lot_names[lot]},{status.name},@{at}")
  }

  if @retests is some(retests) {
    site = site.with_retests([])
    for retest in retests { site.add(:approvals, retest.row()) }
  }

  for (machine, ruling) in @calibrations {
    if not machine.needs_calibration { continue }  // The loader would refuse the row.
    site.add(:calibrations, "{machine.name},{ruling.cells("passed", "failed")}")
  }

  for (machine, at) in @cleanings { site.add(:cleanings, "{machine.name},@{at}") }
  for (person, operation, ruling) in @qualifications {
    skill = "{person.name},{operation.name}"
    site.add(:qualifications, "{skill},{ruling.cells("qualified", "withdrawn")}")

    // The loader refuses a withdrawal that has no grant. This one is too late to change anything.
    site.add(:qualifications, "{skill},qualified,@22,@23")
  }

  for policy in @distinct_policies() {
    needs = "{yes_or_no(policy.countersigned)},{policy.hold},{yes_or_no(policy.equipped)}"
    site.add(:rules, "{policy.operation.name},@{policy.from},{needs}")

    // The loader refuses a rule for an operation that no other file names. cy signs nothing.
    site.add(:qualifications, "cy,{policy.operation.name},qualified,@0,@23")
  }

  for n, formula in @valid_formulas() {
    site.add(:recipes, "F{n},{formula.material.name},@{formula.from},{formula.output.cells()}")
    for material in Material.all {
      band = formula.share(material) else continue
      site.add(:ingredients, "F{n},{material.name},{band.cells()}")
    }
  }

  if @formulas is none { site } else { site.with_recipe_files() }
}

fn holds(rulings: [Ruling], hour: Int) -> Bool {
  for at in reverse 0..=hour {
    latest = rulings.filter(ruling => ruling.at == at)
    if not latest.is_empty() { return latest.all(ruling => hour < at + ruling.hours) }
  }

  false
}

fn World.policy(self, work: Work) -> Policy? {
  @distinct_policies()
    .filter(p => p.operation == work.operation and p.from <= work.start)
    .max_by(p => p.from)
}

fn World.is_countersigned(self, work: Work) -> Bool { @policy(work)?.countersigned else true }

fn World.draws_into(self, lot: Int) -> List<Taking> {
  @works.filter(work => work.lot == lot).flat_map(work => work.draws())
}

// The recipe that a lot is tested against. One that drew nothing isn't tested.
fn World.formula(self, lot: Int) -> Formula? {
  if @draws_into(lot).all(draw => draw.amount == 0) { return none }
  @valid_formulas()
    .filter(f => f.material == @materials[lot] and @is_unstarted_before(lot, f.from))
    .max_by(f => f.from)
}

fn World.is_unstarted_before(self, lot: Int, hour: Int) -> Bool {
  @works.all(work => work.lot != lot or work.start >= hour)
}

fn World.first_unqualified(self, person: Staff, work: Work, hours: [Int]) -> Int? {
  rulings = @qualifications.filter(q => q.0 == person and q.1 == work.operation).map(q => q.2)
  hours.first_where(hour => not holds(rulings, hour))
}

// Whether `source` went into `lot` through at most `depth` draws.
fn World.went_into(self, source: Int, lot: Int, depth: Int = 5) -> Bool {
  depth > 0 and [0, 1, 2, 3, 4].any(direct => {
    @works.any(work => work.lot == lot and work.draws().any(draw => draw.lot == direct))
      and (direct == source or @went_into(source, direct, depth - 1))
  })
}

// A kind of fault, and the hour at which it happened, if it did.
type Outcome = (Text, Int?)

fn only_if(is_breached: Bool, hour: Int) -> Int? {
  if is_breached { hour } else { none }
}

// Whether the lot had been received by that hour, or all its steps had ended.
fn World.is_there(self, lot: Int, hour: Int) -> Bool {
  if lot == 0 { return @received <= hour }
  @works.all(work => work.lot != lot or work.end() <= hour)
}

// A lot's rows in approvals.csv, without the approvals that don't count.
fn World.decisions(self, lot: Int) -> List<(AnyLot, Hour, Status)> {
  rows = @approvals + (@retests else []).map(retest => retest.approval())
  rows.filter(a => a.0 == lot and (a.2 != :approved or @is_there(lot, a.1)))
}

// The expiry that a lot had at that hour.
fn World.expiry(self, lot: Int, hour: Int) -> Int {
  var expiry: Int = @expiries[lot]
  for at in 0..=hour {
    retests = (@retests else []).filter(r => r.lot == lot and r.at == at)
    soonest = retests.map(retest => retest.expiry()).min() else continue
    expiry = if @is_there(lot, at) { soonest } else { min(expiry, soonest) }
  }

  expiry
}

fn World.draw_breaches(self, work: Work, draw: Taking) -> List<Outcome> {
  makers = @works.filter(maker => maker.lot == draw.lot)
  so_far =
    @works.flat_map(other => other.draws()).filter(d => d.lot == draw.lot and d.at <= draw.at)
  decisions = @decisions(draw.lot).filter(a => a.1 <= draw.at)
  is_approved = not decisions.is_empty()
    and decisions.all(a => a.2 == :approved or decisions.any(b => b.1 > a.1))
  is_signed_late = makers.any(m => @is_countersigned(m) and m.verified is some(at) and at > draw.at)
  is_unlisted = @formula(work.lot) is some(formula) and formula.share(@materials[draw.lot]) is none
  [
    ("not-received", only_if(draw.lot == 0 and draw.at < @received, draw.at)),
    ("expired-material", only_if(draw.at >= @expiry(draw.lot, draw.at), draw.at)),
    ("not-approved", only_if(not is_approved, draw.at)),
    ("overdrawn", only_if(so_far.sum(d => d.amount) > @amounts[draw.lot], draw.at)),
    ("draw-outside-step", only_if(draw.at < work.start or draw.at > work.end(), draw.at)),
    ("not-ready", only_if(makers.any(maker => maker.end() > draw.at), draw.at)),
    ("verified-late", only_if(is_signed_late, draw.at)),
    ("wrong-ingredient", only_if(is_unlisted, draw.at)),
  ]
}

fn World.machine_breaches(self, work: Work, machine: Machine) -> List<Outcome> {
  rulings = @calibrations.filter(c => c.0 == machine).map(c => c.1)
  lapse =
    work.busy_hours().first_where(hour => machine.needs_calibration and not holds(rulings, hour))
  cleanings = @cleanings.filter(c => c.0 == machine and c.1 <= work.start).map(c => c.1)
  others = @works.filter(other => other.equipment().has(machine) and other.lot != work.lot)
  soiled = others
    .flat_map(other => other.busy_hours())
    .filter(hour => work.busy_hours().any(own => hour <= own))
  is_clean = cleanings.any(at => soiled.all(hour => hour < at))
  is_stale = not cleanings.is_empty()
    and @policy(work) is some(policy)
    and cleanings.all(at => at + policy.hold < work.start)
  [
    ("not-calibrated", lapse),
    ("not-cleaned", only_if(machine.needs_cleaning and not is_clean, work.start)),
    ("cleaning-expired", only_if(machine.needs_cleaning and is_stale, work.start)),
  ]
}

fn World.work_breaches(self, work: Work) -> List<Outcome> {
  is_own = work.performer is not none and work.performer == work.verifier
  is_asked = @is_countersigned(work) or work.verifier is not none or work.verified is not none
  is_signed = work.verifier is not none and work.verified is some(at) and at >= work.end()
  is_bare = @policy(work) is some(policy) and policy.equipped and work.equipment().is_empty()
  var breaches: List<Outcome> = [
    ("no-rule", only_if(@policy(work) is none, work.start)),
    ("no-equipment", only_if(is_bare, work.start)),
    ("unsigned", only_if(work.performer is none, work.end())),
    ("self-verified", only_if(is_own, work.end())),
    ("not-verified", only_if(is_asked and not is_signed and not is_own, work.end())),
  ]
  if work.performer is some(person) {
    breaches.push(("not-qualified", @first_unqualified(person, work, work.busy_hours())))
  }

  if work.verifier is some(person) and work.verified is some(hour) {
    breaches.push(("not-qualified", @first_unqualified(person, work, [hour])))
  }

  for machine in work.equipment() { breaches += @machine_breaches(work, machine) }
  breaches + work.draws().flat_map(draw => @draw_breaches(work, draw))
}

fn World.lot_breaches(self, lot: Int) -> List<(Text, Bool)> {
  makers = @works.filter(work => work.lot == lot)
  drawn = makers.flat_map(work => work.draws()).sum(draw => draw.amount)
  decisions = @decisions(lot)
  is_rejected =
    decisions.any(a => a.2 == :rejected and not decisions.any(b => b.2 == :approved and b.1 > a.1))
  [
    ("no-steps", makers.is_empty()),
    ("no-ingredients", not makers.is_empty() and drawn == 0),
    ("circular", @went_into(lot, lot)),
    ("batch-rejected", Batch.all.any(batch => batch.lot == lot) and is_rejected),
  ]
}

fn World.recipe_breaches(self, lot: Int) -> List<(Text, Bool)> {
  draws = @draws_into(lot)
  total = draws.sum(draw => draw.amount)
  formula = @formula(lot) else return [("no-recipe", @formulas is not none and total > 0)]
  var breaches: List<(Text, Bool)> = [
    ("wrong-yield", not formula.output.holds(@amounts[lot], total)),
  ]
  for material in Material.all {
    band = formula.share(material) else continue
    drawn = draws.filter(draw => @materials[draw.lot] == material).sum(draw => draw.amount)
    breaches.push(("wrong-amount", not band.holds(drawn, total)))
  }

  breaches
}

// The order of one step's faults at one time, or of one lot's.
const code_order = "not-received expired-material not-approved overdrawn not-calibrated "
  + "not-cleaned cleaning-expired no-rule unsigned not-verified self-verified verified-late "
  + "not-qualified no-equipment draw-outside-step not-ready no-steps no-ingredients circular "
  + "no-recipe wrong-amount wrong-yield wrong-ingredient batch-rejected"

// `place` is a step, or else the lot as a whole, and then `hour` is -1.
data Finding { code: Text, lot: Int, place: Text, hour: Int }

fn World.findings(self) -> List<Finding> {
  var found = List<Finding>()
  for lot in 1..5 {
    for (code, is_breached) in @lot_breaches(lot) + @recipe_breaches(lot) {
      if is_breached {
        found.push(Finding { code, lot, place: lot_names[lot], hour: -1 })
      }
    }
  }

  for n, work in @works {
    for (code, when) in @work_breaches(work) {
      if when is some(hour) {
        found.push(Finding { code, lot: work.lot, place: "S{n}", hour })
      }
    }
  }

  codes = code_order.words().list()
  found.sorted_by(finding => {
    rank = codes.find(finding.code) else panic("code_order has every code")
    (finding.hour, finding.place[..], rank)
  })
}

fn World.heirs(self, lot: Int) -> List<Batch> {
  Batch.all.filter(batch => batch.lot == lot or @went_into(lot, batch.lot))
}

// The whole report, as `outline` leaves it.
pub fn World.expected_report(self, named: [Batch]) -> Text {
  listed = @findings().filter(finding => {
    named.is_empty() or @heirs(finding.lot).any(heir => named.has(heir))
  })

  var text = ""
  for index, finding in listed {
    step = if finding.hour < 0 { "" } else { ", step {finding.place}, at @{finding.hour}" }
    heirs = @heirs(finding.lot).map(heir => heir.label()).join(", ")
    text.add("{index + 1}. {finding.code} in {lot_names[finding.lot]}{step}\n")
    text.add(
      if heirs == "" { "   in no finished batch yet\n\n" } else { "   inherited by {heirs}\n\n" }
    )
  }

  var held = 0
  batches = Batch.all.filter(batch => named.is_empty() or named.has(batch))
  for batch in batches {
    numbers = List
      .filled_by(listed.size, index => index + 1)
      .filter(number => @heirs(listed[number - 1].lot).has(batch))
      .map(number => "{number}")
    if not numbers.is_empty() { held += 1 }
    text.add(
      "{batch.label()}: " + match numbers.size {
        0 => "no faults\n"
        1 => "HOLD for fault {numbers[0]}\n"
        else => "HOLD for faults {numbers.join(", ")}\n"
      }
    )
  }

  faults = if listed.size == 1 { "1 fault" } else { "{listed.size.with_commas()} faults" }
  total = if batches.size == 1 { "1 finished batch" } else { "2 finished batches" }
  ending = if @formulas is none { "" } else { "; recipes checked" }
  text + "{faults}, affecting {held} of {total}{ending}\n"
}

// A report with its times shortened, and without each fault's second line, which explains it.
pub fn outline(report: Str) -> Text {
  shortened(report)
    .split_text("\n\n")
    .map(paragraph => match paragraph.lines() {
      [heading, detail, inheritance] if detail.starts_with("   ") => "{heading}\n{inheritance}"
      else => "{paragraph}"
    })
    .join("\n\n")
}

fn outlined_report(site: Site, named: [Batch]) -> Text {
  records = site.records()
  chosen = named.map(batch => records.find_lot(batch.label()) else panic("a site has each batch"))
  outline(review_batches(records, Set.of(chosen)).text)
}

expect World.sound().expected_report([])
  == "A: no faults\nB: no faults\n0 faults, affecting 0 of 2 finished batches\n"

expect World.sound_with_recipes().expected_report([])
  == "A: no faults\nB: no faults\n0 faults, affecting 0 of 2 finished batches; recipes checked\n"

test "the report is the model's, whichever batches are named" (world: World, named: List<Batch>) {
  expect outlined_report(world.site(), []) == world.expected_report([])
  expect outlined_report(world.site(), named) == world.expected_report(named)
}

test "the order of the rows doesn't change the report" (world: World) {
  expect outlined_report(world.site().reversed(), []) == outlined_report(world.site(), [])
}

test "nothing that's recorded after all the work changes a step's faults" (world: World) {
  late = world.site()
    .with_retests(["R,approved,@14,", "M,approved,@14,", "N,rejected,@14,"])
    .with_retests(["R,approved,@15,@23", "M,approved,@15,@16"])
    .plus(:calibrations, ["mill,passed,@14,@23", "balance,failed,@14,"])
    .plus(:cleanings, ["mill,@14", "mixer,@14"])
    .plus(:qualifications, ["ann,mix,qualified,@14,@23", "bo,press,qualified,@14,@23"])
    .plus(:rules, ["mix,@14,no,99,no", "press,@14,yes,0,yes"])
  expect late.faults() == world.site().faults()
}

// Each fault's three lines in the report, without its number.
fn World.listings(self) -> List<Text> {
  paragraphs = review_batches(@site().records(), Set()).text.split_text("\n\n").map(p => "{p}")
  paragraphs[..paragraphs.size - 1].map(paragraph => "{paragraph.cut(' ').1 else ""}")
}

test "recipes only add faults" (world: World, formulas: List<Formula>) {
  others = World { ..world, formulas }.listings().filter(listing => {
    not listing.starts_with("no-recipe ") and not listing.starts_with("wrong-")
  })

  expect others == World { ..world, formulas: none }.listings()
}

test "a recipe that takes effect after a lot was started neither excuses nor faults it" (
  slips: [Slip?; 3],
  late: Formula,
) {
  world = World.sound_with_recipes().with_slips(slips.filter_map(slip => slip))
  revised = World { ..world, formulas: (world.formulas else []) + [late] }
  (before, after) = (world.listings(), revised.listings())
  for lot, name in lot_names {
    if world.is_unstarted_before(lot, late.from) { continue }
    expect listings_in(after, name) == listings_in(before, name)
  }
}

fn listings_in(listings: [Text], lot: Str) -> List<Text> {
  listings.filter(listing => listing.words().get(2) is some(place) and place.starts_with(lot))
}

test "an expired draw's explanation has the model's expiry" (world: World, retests: List<Retest>) {
  retested = World { ..world, retests }
  var expected = List<Text>()
  for n, work in retested.works {
    for draw in work.draws() {
      expiry = retested.expiry(draw.lot, draw.at)
      if draw.at >= expiry {
        expected.push("S{n} expired-material: {lot_names[draw.lot]} expired at @{expiry}")
      }
    }
  }

  faults = retested.site().faults()
  found: List<Text> = faults.lines().filter(line => line.contains(" expired at ")).map(f => "{f}")
  expect found.sorted() == expected.sorted()
}

// Each fault's first line in the report, without its number, and the batches that inherit it.
fn World.outlines(self) -> List<Text> { @listings().map(listing => outline(listing)) }

test "no further step makes an expired draw pass" (
  world: World,
  retests: List<Retest>,
  further: Work,
) {
  before = World { ..world, retests }
  after = World { ..before, works: before.works + [Work { ..further, takings: [none, none] }] }
  remaining = after.outlines()
  for fault in before.outlines() {
    if fault.starts_with("expired-material ") { expect remaining.has(fault) }
  }
}

test "a column of blank new expiries changes nothing" (world: World) {
  bare = world.without_new_expiries()
  expect World { ..bare, retests: [] }.listings() == bare.listings()
}

test "filling in a new expiry changes no fault but its own lot's expired-material" (
  world: World,
  retest: Retest,
) {
  blank = world.with_slips([:approval(retest.lot, retest.at, :approved)])
  filled = world.with_slips([:retest(retest)])
  own = "\n   {lot_names[retest.lot]} expired at "
  expect filled.listings().filter(listing => not listing.contains(own))
    == blank.listings().filter(listing => not listing.contains(own))
}
