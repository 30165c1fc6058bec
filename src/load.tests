import unicode
import ./sheet { BadRecord }
import ./sites { Site }

fn refusal(site: Site) -> Text {
  _ = site.records() catch BadRecord(e) { return "{e.file}:{e.line}: {e.problem}" }
  "accepted"
}

fn refusal_of_row(file: File, row: Str) -> Text { refusal(Site.sound().plus(file, [row])) }

// The cells in which any name will do.
const free_text = [
  "lots.lot", "lots.material", "steps.step", "steps.operation", "steps.performed_by",
  "steps.verified_by", "equipment.equipment", "rules.operation", "qualifications.person",
  "qualifications.operation", "recipes.recipe", "ingredients.ingredient",
]

// A blank in one of these is a fault for the review to report.
const signatures = ["steps.performed_by", "steps.verified_by", "steps.verified_at"]

test "no cell that can't be read is skipped, or given a default" {
  site = each(Site.sound(), Site.sound_with_recipes())
  for file in site.files() {
    for column in file.columns.words() {
      cell = "{file.name}.{column}"
      place = "{file.file_name()}:2: {column} "
      if not free_text.has(cell) {
        expect refusal(site.with_cell(file, column, "what")).starts_with(place)
      }

      if not signatures.has(cell) {
        expect refusal(site.with_cell(file, column, "")).starts_with(place)
      }
    }
  }
}

test "a name is defined once" {
  expect refusal_of_row(:equipment, "PRESS,no,no")
    == "equipment.csv:4: equipment PRESS is listed twice"
  expect refusal_of_row(:lots, "RAW,powder,raw,5,@0,@9") == "lots.csv:6: lot RAW is listed twice"
  expect refusal_of_row(:steps, "M1,MIX,mix,@2,@4,,,") == "steps.csv:5: step M1 is listed twice"
}

test "a row that names something unknown is refused" {
  expect refusal_of_row(:steps, "X1,X,mix,@2,@4,,,") == "steps.csv:5: lot X isn't in lots.csv"
  expect refusal_of_row(:draws, "M1,raw,1,@3") == "draws.csv:5: lot raw isn't in lots.csv"
  expect refusal_of_row(:draws, "M2,RAW,1,@3") == "draws.csv:5: step M2 isn't in steps.csv"
  expect refusal_of_row(:approvals, "RAV,rejected,@2")
    == "approvals.csv:4: lot RAV isn't in lots.csv"
}

test "a lot is either received or made" {
  expect refusal_of_row(:steps, "R1,RAW,mix,@2,@4,,,") == "steps.csv:5: a step can't make a raw lot"
  expect refusal_of_row(:lots, "X,blend,intermediate,5,@0,@9")
    == "lots.csv:6: received_at must be blank for a lot that's made on the site"
  expect refusal_of_row(:lots, "X,powder,raw,5,,@9").starts_with("lots.csv:6: received_at must be")
}

test "a step may take no time, but can't end before it starts" {
  expect refusal_of_row(:steps, "M2,MIX,mix,@4,@4,,,") == "accepted"
  expect refusal_of_row(:steps, "M2,MIX,mix,@4,@3,,,")
    == "steps.csv:5: ended_at is before started_at"
}

test "a calibration has to make sense" {
  expect refusal_of_row(:calibrations, "PRES,failed,@2,")
    == "calibrations.csv:3: equipment PRES isn't in equipment.csv"
  expect refusal_of_row(:calibrations, "PRESS,passed,@2,{each("@2", "@1")}")
    == "calibrations.csv:3: expires_at must be later than at"
  expect refusal_of_row(:calibrations, "PRESS,passed,@2,")
    .starts_with("calibrations.csv:3: expires_at must be a time")
  expect refusal_of_row(:calibrations, "SCOOP,failed,@2,")
    == "calibrations.csv:3: equipment.csv says that SCOOP needs no calibration"
}

fn refusal_of_retest(row: Str) -> Text { refusal(Site.sound().with_retests([row])) }

test "a new expiry is a time, on an approval, and later than that approval" {
  expect refusal_of_retest("RAW,Approved,@2,2027-01-04T02:00:00.000001Z") == "accepted"
  expect refusal_of_retest("RAW,approved,@2,{each("what", "2027-07-03", "2027-07-03T00:00:00")}")
    == "approvals.csv:4: new_expires_at must be a time with its zone, such as 2027-01-04T08:00:00Z"
  expect refusal_of_retest("RAW,{each("quarantined", "rejected")},@2,@9")
    == "approvals.csv:4: new_expires_at must be blank unless status is approved"

  // MIX was still being made at 2, so this approval wouldn't count.
  expect refusal_of_retest("MIX,approved,@2,{each("@1", "@2", "2027-01-04T03:00:00+01:00")}")
    == "approvals.csv:4: new_expires_at must be later than at"
}

test "a row of any status may leave new_expires_at blank" {
  expect refusal_of_retest("RAW,{each(Status.all).name},@2,{each("", " ")}") == "accepted"
}

// What someone might put together to head a column.
table Word  | typed: Str     | is_about_expiry: Bool {
  new       | "new"          | false
  at        | "_at"          | false
  space     | "\u{a0}"       | false
  expert    | "expert"       | false
  expires   | " expires"     | true
  expiry    | "Expiry"       | true
  capitals  | "EXPIRATION"   | true
  turkish   | "EXPİRY"       | true
  invisible | "ex\u{ad}piry" | true
}

test "a column is refused just when it's repeated, or may hold new expiries that would be lost" (
  words: List<Word>,
  has_retests: Bool,
) {
  file = each(File.all)
  var site = Site.sound_with_recipes()
  if has_retests { site = site.with_retests([]) }
  heading = words.map(word => word.typed).join("")
  site = site.with_column(file, heading)
  if file is :approvals and not has_retests and words.any(word => word.is_about_expiry) {
    expect refusal(site).starts_with("approvals.csv:1: the header has a column named ")
  } else if file.columns.words().has(unicode.trim(heading)) {
    expect refusal(site)
      == "{file.file_name()}:1: the header has more than one column named expires_at"
  } else {
    expect site.faults() == ""
  }
}

expect refusal(Site.sound().with_column(:lots, "\u{a0}expires_at"))
  == "lots.csv:1: the header has more than one column named expires_at"

test "two versions of a rule can't start together" {
  expect refusal_of_row(:rules, "mix,@0,no,5,yes")
    == "rules.csv:4: mix already has a rule from that time"
}

test "a stricter rule isn't passed over because its operation has a capital letter" {
  expect refusal_of_row(:rules, "Press,@1,yes,0,yes")
    == "rules.csv:4: operation Press is spelled press in rules.csv, line 3"
}

test "an operation that's spelled with another mark is refused, and one with no gap is another" {
  site = Site.sound().plus(:rules, ["dry-mix,@0,yes,0,yes"])
  spelling = each("dry mix", "dry_mix", "dry\u{2212}mix", "(dry-mix)")
  expect refusal(site.plus(:qualifications, ["cy,{spelling},qualified,@0,@9"]))
    == "qualifications.csv:6: operation {spelling} is spelled dry-mix in rules.csv, line 4"
  both = ["cy,dry-mix,qualified,@0,@9", "cy,drymix,qualified,@0,@9"]
  expect refusal(site.plus(:qualifications, both)) == "accepted"
}

// Names of up to two letters, out of two, so that the files often agree and often nearly do.
type OperationName = a | b | aa | ab | ba | bb

test "rules are accepted just when each is for an operation that a step or a qualification names" (
  performed: List<OperationName>,
  qualified: List<OperationName>,
  ruled: List<OperationName>,
) {
  var site = Site.sound()
  for n, operation in performed { site.add(:steps, "S{n},A,{operation.name},@2,@4,,,") }
  for operation in qualified {
    site.add(:qualifications, "cy,{operation.name},qualified,@0,@9")
  }

  for n, operation in ruled {
    site.add(:rules, "{operation.name},{n.zero_pad(4)}-01-01T00:00:00Z,yes,5,no")
  }

  first_stray = ruled.find_where(name => not performed.has(name) and not qualified.has(name))
  expect refusal(site) == match first_stray {
    none => "accepted"
    some(n) =>
      "rules.csv:{n + 4}: operation {ruled[n].name} isn't in steps.csv or qualifications.csv"
  }
}

// Each of these rows gives the sound site a fault.
const bad_news: List<(File, Text)> = [
  (:steps, "M2,MIX,mix,@2,@4,ann,ann,@4"),
  (:draws, "M1,RAW,1,@3"),
  (:approvals, "RAW,rejected,@2"),
  (:uses, "M1,PRESS"),
  (:calibrations, "PRESS,failed,@2,"),
  (:rules, "press,@1,yes,0,yes"),
  (:qualifications, "bo,press,withdrawn,@1,"),
  (:qualifications, "bo,press,qualified,@1,@2"),
]

test "bad news is never lost to the way that a cell was typed: it's a fault, or it's refused" {
  (file, row) = each(bad_news)
  cells: List<Text> = row.split(',').map(cell => "{cell}")
  for position, cell in cells {
    for retyped in [cell.upper_ascii(), cell.lower_ascii(), "{cell}\u{200b}", "\u{a0}{cell}"] {
      var changed = copy cells
      changed[position] = retyped
      site = Site.sound().plus(file, [changed.join(",")])
      expect refusal(site) != "accepted" or site.faults() != ""
    }
  }
}

test "a withdrawal needs a grant somewhere in the file, in case the name is mistyped" {
  expect refusal_of_row(:qualifications, "ANN,mix,withdrawn,@2,") == "accepted"
  expect refusal_of_row(:qualifications, "an,mix,withdrawn,@2,")
    == "qualifications.csv:6: no row qualifies an for mix"
  expect refusal(Site.sound()
      .plus(:qualifications, ["cy,mix,withdrawn,@2,", "cy,mix,qualified,@1,@9"]))
    == "accepted"
}

test "a grant to someone else doesn't settle a stray withdrawal, and the first is the one reported" {
  rows = [
    "cy,mix,withdrawn,@2,", "di,mix,withdrawn,@2,", "ed,mix,qualified,@1,@9",
    "cy,press,qualified,@1,@9",
  ]
  expect refusal(Site.sound().plus(:qualifications, rows))
    == "qualifications.csv:6: no row qualifies cy for mix"
}

// The refusal of the sound site's recipes, with one more that has these ingredients.
fn refusal_of_recipe(recipe: Str, ingredients: [Str] = ["X,blend,0,100"]) -> Text {
  refusal(Site.sound_with_recipes().plus(:recipes, [recipe]).plus(:ingredients, ingredients))
}

test "a recipe's limits have to make sense, and only a yield may be above 100" {
  expect refusal_of_recipe("X,tablets,@1,250,250", ["X,blend,100.0000,100"]) == "accepted"
  expect refusal_of_recipe("X,tablets,@1,98%,100")
    == "recipes.csv:4: min_yield_percent must be a percentage in digits, with up to four decimals"
  expect refusal_of_recipe("X,tablets,@1,98.0001,98")
    == "recipes.csv:4: min_yield_percent is above max_yield_percent"
  expect refusal_of_recipe("X,tablets,@1,0,100", ["X,blend,{each("10", "101")},9.9999"])
    == "ingredients.csv:4: min_percent is above max_percent"
  expect refusal_of_recipe("X,tablets,@1,0,100", ["X,blend,0,100.0001"])
    == "ingredients.csv:4: max_percent is above 100"
}

test "a recipe has a name of its own, and a time of its own among its material's" {
  expect refusal_of_recipe("M,tablets,@1,0,100") == "recipes.csv:4: recipe M is listed twice"
  expect refusal_of_recipe("X,tablets,{each("@0", "2027-01-04T01:00:00+01:00")},0,100")
    == "recipes.csv:4: tablets already has a recipe from that time"
}

test "a recipe has ingredients, each listed once, which needn't have lots" {
  recipe = "X,tablets,@1,0,100"
  expect refusal_of_recipe(recipe, ["X,talc,0,1"]) == "accepted"
  expect refusal_of_recipe(recipe, [])
    == "recipes.csv:4: recipe X has no ingredients in ingredients.csv"
  expect refusal_of_recipe(recipe, ["X,talc,0,1", "X,blend,0,100", "X,talc,0,1"])
    == "ingredients.csv:6: ingredient talc is listed twice for X"
  expect refusal_of_recipe(recipe, ["x,talc,0,1"])
    == "ingredients.csv:4: recipe x isn't in recipes.csv"
}

test "a recipe's material is some lot's, spelled exactly so" {
  expect refusal_of_recipe("X,powder,@0,0,100") == "accepted"
  material = each("tablts", "Tablets")
  expect refusal_of_recipe("X,{material},@1,0,100")
    == "recipes.csv:4: material {material} isn't in lots.csv"
}

// Each of these rows is refused, but only if none above it is there too.
const refused_in_turn: List<(File, Text, Text)> = [
  (:ingredients, "M,talc,2,1", "ingredients.csv:4: min_percent is above max_percent"),
  (:qualifications, "cy,mix,withdrawn,@2,", "qualifications.csv:6: no row qualifies cy for mix"),
  (:rules, "mx,@1,yes,5,no", "rules.csv:4: operation mx isn't in steps.csv or qualifications.csv"),
  (:recipes, "X,tablts,@1,0,100", "recipes.csv:4: material tablts isn't in lots.csv"),
]

test "a bad row is refused first, and then a stray withdrawal, a stray rule and a stray recipe" {
  first = each(0..refused_in_turn.size)
  var site = Site.sound_with_recipes()
  for (file, row, _) in refused_in_turn[first..] { site.add(file, row) }
  expect refusal(site) == refused_in_turn[first].2
}

test "the first recipe that's empty or stray is refused, and one that's both for its material" {
  (empty, stray) = ("X,tablets,@1,0,100", "Y,tablts,@1,0,100")
  site = Site.sound_with_recipes()
  expect refusal(site.plus(:recipes, [empty, stray]).plus(:ingredients, ["Y,blend,0,100"]))
    == "recipes.csv:4: recipe X has no ingredients in ingredients.csv"
  expect refusal(site.plus(:recipes, [stray, empty, "Z,tablts,@2,0,100"]))
    == "recipes.csv:4: material tablts isn't in lots.csv"
}
