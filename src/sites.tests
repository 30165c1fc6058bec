// Small sites, for tests to spoil. Only the example's records have faults to begin with.
import ./load { File }
import ./records { Records }
import ./review { find_faults }

// Each file's header and rows. In a row, @8 stands for 08:00 on 4 January 2027.
pub type Site {
  headers: List<Text> = File.all.map(file => file.columns.replace(" ", ",")),
  rows: List<(File, Text)> = [],
  has_recipes: Bool = false,
}

pub fn Site.empty() -> Site { Site {} }

// RAW goes into MIX, and MIX into the finished batches A and B.
pub fn Site.sound() -> Site {
  Site.empty()
    .plus(:lots, [
      "RAW,powder,raw,100,@0,@23",
      "MIX,blend,intermediate,100,,@23",
      "A,tablets,finished,40,,@23",
      "B,tablets,finished,40,,@23",
    ])
    .plus(:steps, [
      "M1,MIX,mix,@2,@4,ann,bo,@4", "A1,A,press,@6,@8,bo,ann,@9", "B1,B,press,@10,@12,bo,ann,@13",
    ])
    .plus(:draws, ["M1,RAW,100,@3", "A1,MIX,50,@6", "B1,MIX,50,@10"])
    .plus(:approvals, ["RAW,approved,@1", "MIX,approved,@5"])
    .plus(:equipment, ["PRESS,yes,yes", "SCOOP,no,no"])
    .plus(:uses, ["M1,SCOOP", "A1,PRESS", "B1,PRESS"])
    .plus(:calibrations, ["PRESS,passed,@1,@12"])
    .plus(:cleanings, ["PRESS,@1", "PRESS,@8"])
    .plus(:rules, ["mix,@0,yes,5,yes", "press,@0,yes,5,yes"])
    .plus(:qualifications, [
      "ann,mix,qualified,@0,@23",
      "ann,press,qualified,@0,@23",
      "bo,mix,qualified,@0,@23",
      "bo,press,qualified,@0,@23",
    ])
}

// The sound site, with recipes that all of its lots follow.
pub fn Site.sound_with_recipes() -> Site {
  Site.sound()
    .plus(:recipes, ["M,blend,@0,95,100", "T,tablets,@0,75,85"])
    .plus(:ingredients, ["M,powder,90,100", "T,blend,100,100"])
}

// API goes into GRAN, and GRAN into TAB-1 and TAB-2, over several days and with no equipment.
pub fn Site.tablets() -> Site {
  (start, expiry) = ("2027-01-01T00:00:00Z", "2028-01-04T00:00:00Z")
  Site.empty()
    .plus(:lots, [
      "API,paracetamol,raw,1000,2027-01-01T09:00:00Z,{expiry}",
      "GRAN,granules,intermediate,800,,{expiry}",
      "TAB-1,tablets,finished,400,,{expiry}",
      "TAB-2,tablets,finished,400,,{expiry}",
    ])
    .plus(:steps, [
      "S1,GRAN,granulate,2027-01-04T08:00:00Z,2027-01-04T10:00:00Z,ann,bo,2027-01-04T10:00:00Z",
      "S2,TAB-1,compress,2027-01-05T08:00:00Z,2027-01-05T10:00:00Z,ann,bo,2027-01-05T10:00:00Z",
      "S3,TAB-2,compress,2027-01-06T08:00:00Z,2027-01-06T10:00:00Z,ann,bo,2027-01-06T10:00:00Z",
    ])
    .plus(:draws, [
      "S1,API,800,2027-01-04T08:10:00Z",
      "S2,GRAN,400,2027-01-05T08:10:00Z",
      "S3,GRAN,400,2027-01-06T08:10:00Z",
    ])
    .plus(:approvals, ["API,approved,2027-01-02T09:00:00Z", "GRAN,approved,2027-01-04T12:00:00Z"])
    .plus(:rules, ["granulate,{start},yes,72,no", "compress,{start},yes,72,no"])
    .plus(:qualifications, [
      "ann,granulate,qualified,{start},{expiry}",
      "bo,granulate,qualified,{start},{expiry}",
      "ann,compress,qualified,{start},{expiry}",
      "bo,compress,qualified,{start},{expiry}",
    ])
}

// The same, with starch in GRAN, a lot of lactose in stock, and recipes that all the lots follow.
pub fn Site.tablets_with_recipes() -> Site {
  (start, delivery) = ("2027-01-01T00:00:00Z", "raw,1000,2027-01-01T09:00:00Z,2028-01-04T00:00:00Z")
  Site.tablets()
    .plus(:lots, ["STARCH,maize starch,{delivery}", "LAC,lactose,{delivery}"])
    .changed(:draws, "API,800", "API,680")
    .plus(:draws, ["S1,STARCH,120,2027-01-04T08:20:00Z"])
    .plus(:approvals, ["STARCH,approved,2027-01-02T09:00:00Z", "LAC,approved,2027-01-02T09:00:00Z"])
    .plus(:recipes, ["G1,granules,{start},97,100", "T1,tablets,{start},98,100"])
    .plus(:ingredients, [
      "G1,paracetamol,83,85",
      "G1,maize starch,15,17.50",
      "T1,granules,99.5,100",
      "T1,magnesium stearate,0,0.5",
    ])
}

const example_files = embed "../example/"

// The records in example/.
pub fn Site.example() -> Site {
  var site = Site.empty()
  for (name, bytes) in example_files {
    file = File.from_name(name.trim_suffix(".csv")) else panic("the example has only records")
    text = bytes.utf8_lossy()
    site = site.plus(file, text.lines()[1..])
    expect site.text(file) == text
  }

  site
}

// The same, with recipes that all of its lots follow.
pub fn Site.example_with_recipes() -> Site {
  start = "2026-01-01T00:00:00Z"
  Site.example()
    .plus(:recipes, ["G1,granules,{start},97,100", "T1,500 mg tablets,{start},97,100"])
    .plus(:ingredients, [
      "G1,paracetamol,83,85",
      "G1,maize starch,15,17",
      "T1,granules,99,99.5",
      "T1,magnesium stearate,0.5,1",
    ])
}

pub fn Site.add(edit self, file: File, row: Str) {
  @rows.push((file, row))
  if file.is_for_recipes() { @has_recipes = true }
}

// Gives the site recipes.csv and ingredients.csv, even if they have no rows.
pub fn Site.with_recipe_files(take self) -> Site { Site { ..self, has_recipes: true } }

// Gives approvals.csv the column new_expires_at, which is blank in its rows so far, and adds
// `rows`.
pub fn Site.with_retests(take self, rows: [Str]) -> Site {
  if @headers[Int(File.approvals)].contains(",new_expires_at") { return @plus(:approvals, rows) }
  @with_column(:approvals, "new_expires_at").plus(:approvals, rows)
}

// Gives `file` one more column, which is blank in its rows so far.
pub fn Site.with_column(take self, file: File, heading: Str) -> Site {
  for edit row in @rows {
    if row.0 == file { row.1.add(",") }
  }

  @headers[Int(file)].add(",{heading}")
  self
}

// Puts `heading` over one of the file's columns, in place of its name.
pub fn Site.with_heading(take self, file: File, column: Str, heading: Str) -> Site {
  edit header = @headers[Int(file)]
  expect header.count(column) == 1
  header = header.replace(column, heading)
  self
}

pub fn Site.files(self) -> List<File> {
  File.all.filter(file => @has_recipes or not file.is_for_recipes())
}

pub fn Site.reversed(self) -> Site { Site { ..self, rows: @rows.reversed() } }

pub fn Site.plus(take self, file: File, rows: [Str]) -> Site {
  for row in rows { @add(file, row) }
  self
}

// Replaces `before` in the one row of `file` that has it.
pub fn Site.changed(take self, file: File, before: Str, after: Str) -> Site {
  expect @rows.count(row => row.0 == file and row.1.contains(before)) == 1
  for edit row in @rows {
    if row.0 == file { row.1 = row.1.replace(before, after) }
  }

  self
}

// Removes the one row of `file` that has `text`.
pub fn Site.minus(take self, file: File, text: Str) -> Site {
  expect @rows.count(row => row.0 == file and row.1.contains(text)) == 1
  @rows.retain(row => row.0 != file or not row.1.contains(text))
  self
}

// Replaces one cell in the first row of `file`.
pub fn Site.with_cell(take self, file: File, column: Str, cell: Str) -> Site {
  position = file.columns.words().list().find(column) else panic("the file has that column")
  edit row = @rows.first_where(row => row.0 == file) else panic("the file has a row")
  var cells: List<Text> = row.1.split(',').map(each_cell => "{each_cell}")
  cells[position] = cell
  row.1 = cells.join(",")
  self
}

pub fn Site.text(self, file: File) -> Text {
  var text = "{@headers[Int(file)]}\n"
  for (row_file, row) in @rows {
    if row_file == file {
      text.add(row.split(',').map(cell => in_full(cell)).join(",") + "\n")
    }
  }

  text
}

fn in_full(cell: Str) -> Text {
  if cell.strip_prefix("@") is some(hour) {
    "2027-01-04T{hour.pad_start(2, '0')}:00:00Z"
  } else {
    cell
  }
}

pub fn Site.records(self) -> Records { load.load(@files(), file => @text(file)) }

// Each fault on a line, as "STEP-OR-LOT breach: detail", with its times shortened as in a row.
pub fn Site.faults(self) -> Text {
  records = @records()
  lines = find_faults(records).map(fault => {
    place = if fault.occasion is some(occasion) {
      records.steps[occasion.step].name
    } else {
      records.lots[fault.lot].name
    }

    "{place} {fault.breach.code()}: {fault.detail}"
  })

  shortened(lines.join("\n"))
}

pub fn shortened(text: Str) -> Text {
  text.replace("2027-01-04T0", "@").replace("2027-01-04T", "@").replace(":00:00Z", "")
}
