// Compares the checker with a slow model of README.md's rules, on small generated sites. The model
// goes through the day an hour at a time, and calls nothing of the checker's.
import ./report { write_report }
import ./review { find_faults }
import ./sites { Site }

type Hour = Int where 0 <= it <= 9
type Few = Int where 0 <= it <= 4
type Staff = ann | bo
type Operation = mix | press

table Machine | needs_calibration: Bool | needs_cleaning: Bool {
  mill        | true                    | true
  balance     | true                    | false
  mixer       | false                   | true
  scoop       | false                   | false
}

// R is raw, M and N are intermediates, and A and B are finished batches.
const lot_names: [Str; 5] = ["R", "M", "N", "A", "B"]
type AnyLot = Int where 0 <= it <= 4
type MadeLot = Int where 1 <= it <= 4

data Taking { lot: AnyLot, amount: Few, at: Hour }

data Work {
  lot: MadeLot,
  operation: Operation,
  start: Hour,
  hours: Few,
  performer: Staff?,
  verifier: Staff?,
  verified: Hour?,
  machines: [Machine?; 3],
  takings: [Taking?; 2],
}

// A grant for `hours`, or a withdrawal if that's 0.
data Ruling { at: Hour, hours: Hour }
data Policy { operation: Operation, from: Few, countersigned: Bool, hold: Few, equipped: Bool }

data World {
  received: Few,
  amounts: [Hour; 5],
  expiries: [Hour; 5],
  works: List<Work>,
  approvals: List<(AnyLot, Hour, Bool)>,
  calibrations: List<(Machine, Ruling)>,
  cleanings: List<(Machine, Hour)>,
  qualifications: List<(Staff, Operation, Ruling)>,
  policies: List<Policy>,
}

fn Work.end(self) -> Int { @start + @hours }
fn Work.busy_hours(self) -> List<Int> { List.filled_by(max(@hours, 1), i => @start + i) }
fn Work.draws(self) -> List<Taking> { @takings.filter_map(taking => taking) }
fn Work.equipment(self) -> List<Machine> { Machine.all.filter(machine => @machines.has(machine)) }

// The loader refuses two policies from the same time, so only the first of them is written.
fn World.distinct_policies(self) -> List<Policy> {
  @policies.group_by(policy => (policy.operation, policy.from)).map((_, same) => same[0])
}

fn yes_or_no(is_so: Bool) -> Str {
  if is_so { "yes" } else { "no" }
}

fn Ruling.cells(self, granted: Str, withdrawn: Str) -> Text {
  if @hours == 0 { "{withdrawn},@{@at}," } else { "{granted},@{@at},@{@at + @hours}" }
}

fn World.site(self) -> Site {
  var site = Site.empty()
  for machine in Machine.all {
    needs = "{yes_or_no(machine.needs_calibration)},{yes_or_no(machine.needs_cleaning)}"
    site.add(:equipment, "{machine.name},{needs}")
  }

  for lot, name in lot_names {
    kind = if lot == 0 { "raw" } else if lot < 3 { "intermediate" } else { "finished" }
    received = if lot == 0 { "@{@received}" } else { "" }
    site.add(:lots, "{name},stuff,{kind},{@amounts[lot]},{received},@{@expiries[lot]}")
  }

  for n, work in @works {
    verified = work.verified.map(hour => "@{hour}") else ""
    signed = "{work.performer?.name else ""},{work.verifier?.name else ""},{verified}"
    times = "@{work.start},@{work.end()}"
    site.add(:steps, "S{n},{lot_names[work.lot]},{work.operation.name},{times},{signed}")
    for machine in work.machines.filter_map(used => used) { site.add(:uses, "S{n},{machine.name}") }
    for draw in work.draws() {
      site.add(:draws, "S{n},{lot_names[draw.lot]},{draw.amount},@{draw.at}")
    }
  }

  for (lot, at, is_approved) in @approvals {
    site.add(
      :approvals,
      "{lot_names[lot]},{if is_approved { "approved" } else { "rejected" }},@{at}",
    )
  }

  for (machine, ruling) in @calibrations {
    if not machine.needs_calibration { continue }  // The loader would refuse the row.
    site.add(:calibrations, "{machine.name},{ruling.cells("passed", "failed")}")
  }

  for (machine, at) in @cleanings { site.add(:cleanings, "{machine.name},@{at}") }
  for (person, operation, ruling) in @qualifications {
    skill = "{person.name},{operation.name}"
    site.add(:qualifications, "{skill},{ruling.cells("qualified", "withdrawn")}")

    // The loader refuses a withdrawal that has no grant. This one is too late to change anything.
    site.add(:qualifications, "{skill},qualified,@22,@23")
  }

  for policy in @distinct_policies() {
    needs = "{yes_or_no(policy.countersigned)},{policy.hold},{yes_or_no(policy.equipped)}"
    site.add(:rules, "{policy.operation.name},@{policy.from},{needs}")
  }

  site
}

fn holds(rulings: [Ruling], hour: Int) -> Bool {
  for at in reverse 0..=hour {
    latest = rulings.filter(ruling => ruling.at == at)
    if not latest.is_empty() { return latest.all(ruling => hour < at + ruling.hours) }
  }

  false
}

fn World.policy(self, work: Work) -> Policy? {
  @distinct_policies()
    .filter(p => p.operation == work.operation and p.from <= work.start)
    .max_by(p => p.from)
}

fn World.is_countersigned(self, work: Work) -> Bool { @policy(work)?.countersigned else true }

fn World.is_qualified(self, person: Staff, work: Work, hours: [Int]) -> Bool {
  rulings = @qualifications.filter(q => q.0 == person and q.1 == work.operation).map(q => q.2)
  hours.all(hour => holds(rulings, hour))
}

// Whether `source` went into `lot` through at most `depth` draws.
fn World.went_into(self, source: Int, lot: Int, depth: Int = 5) -> Bool {
  depth > 0 and [0, 1, 2, 3, 4].any(direct => {
    @works.any(work => work.lot == lot and work.draws().any(draw => draw.lot == direct))
      and (direct == source or @went_into(source, direct, depth - 1))
  })
}

fn World.draw_breaches(self, work: Work, draw: Taking) -> List<(Text, Bool)> {
  makers = @works.filter(maker => maker.lot == draw.lot)
  so_far =
    @works.flat_map(other => other.draws()).filter(d => d.lot == draw.lot and d.at <= draw.at)
  decisions = @approvals.filter(a => a.0 == draw.lot and a.1 <= draw.at)
  is_approved =
    not decisions.is_empty() and decisions.all(a => a.2 or decisions.any(b => b.1 > a.1))
  [
    ("not-received", draw.lot == 0 and draw.at < @received),
    ("expired-material", draw.at >= @expiries[draw.lot]),
    ("not-approved", not is_approved),
    ("overdrawn", so_far.sum(d => d.amount) > @amounts[draw.lot]),
    ("draw-outside-step", draw.at < work.start or draw.at > work.end()),
    ("not-ready", makers.any(maker => maker.end() > draw.at)),
    (
      "verified-late",
      makers.any(m => @is_countersigned(m) and m.verified is some(at) and at > draw.at),
    ),
  ]
}

fn World.machine_breaches(self, work: Work, machine: Machine) -> List<(Text, Bool)> {
  rulings = @calibrations.filter(c => c.0 == machine).map(c => c.1)
  cleanings = @cleanings.filter(c => c.0 == machine and c.1 <= work.start).map(c => c.1)
  others = @works.filter(other => other.equipment().has(machine) and other.lot != work.lot)
  soiled = others
    .flat_map(other => other.busy_hours())
    .filter(hour => work.busy_hours().any(own => hour <= own))
  is_stale = @policy(work) is some(policy) and cleanings.all(at => at + policy.hold < work.start)
  is_calibrated = work.busy_hours().all(hour => holds(rulings, hour))
  is_clean = cleanings.any(at => soiled.all(hour => hour < at))
  [
    ("not-calibrated", machine.needs_calibration and not is_calibrated),
    ("not-cleaned", machine.needs_cleaning and not is_clean),
    ("cleaning-expired", machine.needs_cleaning and not cleanings.is_empty() and is_stale),
  ]
}

fn World.work_breaches(self, work: Work) -> List<(Text, Bool)> {
  is_own = work.performer is not none and work.performer == work.verifier
  is_asked = @is_countersigned(work) or work.verifier is not none or work.verified is not none
  is_signed = work.verifier is not none and work.verified is some(at) and at >= work.end()
  var breaches: List<(Text, Bool)> = [
    ("no-rule", @policy(work) is none),
    (
      "no-equipment",
      @policy(work) is some(policy) and policy.equipped and work.equipment().is_empty(),
    ),
    ("unsigned", work.performer is none),
    ("self-verified", is_own),
    ("not-verified", is_asked and not is_signed and not is_own),
    ("not-qualified", work.performer is some(p) and not @is_qualified(p, work, work.busy_hours())),
    (
      "not-qualified",
      work.verifier is some(v) and work.verified is some(t) and not @is_qualified(v, work, [t]),
    ),
  ]
  for machine in work.equipment() { breaches += @machine_breaches(work, machine) }
  breaches + work.draws().flat_map(draw => @draw_breaches(work, draw))
}

fn World.lot_breaches(self, lot: Int) -> List<(Text, Bool)> {
  makers = @works.filter(work => work.lot == lot)
  [
    ("no-steps", makers.is_empty()),
    ("no-ingredients", not makers.is_empty() and makers.all(work => work.draws().is_empty())),
    ("circular", @went_into(lot, lot)),
  ]
}

// Each fault as "CODE in PLACE: INHERITANCE", sorted.
fn World.expected_faults(self) -> List<Text> {
  var lines = List<Text>()
  for lot in 1..5 {
    heirs =
      [3, 4].filter(batch => batch == lot or @went_into(lot, batch)).map(batch => lot_names[batch])
    inheritance = if heirs.is_empty() {
      "in no finished batch yet"
    } else {
      "inherited by {heirs.join(", ")}"
    }

    var places: List<(Text, List<(Text, Bool)>)> = [("", @lot_breaches(lot))]
    for n, work in @works {
      if work.lot == lot { places.push((", step S{n}", @work_breaches(work))) }
    }

    for (step, breaches) in places {
      for (code, is_breached) in breaches {
        if is_breached {
          lines.push("{code} in {lot_names[lot]}{step}: {inheritance}")
        }
      }
    }
  }

  lines.sorted()
}

// The same, read back from the checker's report.
fn reported_faults(site: Site) -> List<Text> {
  records = site.records()
  report = write_report(records, find_faults(records), Set()).text
  paragraphs = report.split_text("\n\n").list()
  paragraphs[..paragraphs.size - 1]
    .map(paragraph => {
      [heading, _, inheritance] = paragraph.lines() else panic("a fault takes three lines")
      title = heading.cut(' ').1 else panic("a fault has a number")
      "{title.cut_text(", at ").0}: {inheritance.trim()}"
    })
    .sorted()
}

test "the report has the model's faults, each with the model's batches" (world: World) {
  expect reported_faults(world.site()) == world.expected_faults()
}

test "the order of the rows doesn't change the faults" (world: World) {
  expect reported_faults(world.site().reversed()) == reported_faults(world.site())
}

test "nothing that's recorded after all the work changes a fault" (world: World) {
  late = world.site()
    .plus(:approvals, ["R,approved,@14", "M,approved,@14", "N,rejected,@14"])
    .plus(:calibrations, ["mill,passed,@14,@23", "balance,failed,@14,"])
    .plus(:cleanings, ["mill,@14", "mixer,@14"])
    .plus(:qualifications, ["ann,mix,qualified,@14,@23", "bo,press,qualified,@14,@23"])
    .plus(:rules, ["mix,@14,no,99,no", "press,@14,yes,0,yes"])
  expect late.faults() == world.site().faults()
}
