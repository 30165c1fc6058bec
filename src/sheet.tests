import unicode

// Reads each row's cell in the column "a", and returns the results or else the refusal.
fn read_all(text: Str, read_cell: fn(Row) -> Text fails BadRecord) -> Text {
  var cells = List<Text>()
  extra = OptionalColumn { name: "extra", stem: "xtr" }
  each_row("f.csv", text, ["a"], [extra], row => cells.push(read_cell(row))) catch e {
    return "{e.file}:{e.line}: {e.problem}"
  }

  cells.join("|")
}

fn names(text: Str) -> Text { read_all(text, row => row.name("a")) }
fn number(cell: Str) -> Text { read_all("a\n{cell}", row => "{row.whole_number("a")}") }
fn moment(cell: Str) -> Text { read_all("a\n{cell}", row => "{row.time("a")}") }

fn extras(text: Str) -> Text {
  read_all(text, row => if row.has_optional("extra") { row.name("extra") } else { "-" })
}

test "a file as a spreadsheet saves it is read" {
  expect names("\u{feff}note, A \r\nx, one \r\n,\r\ny,\"two, three\"\r\n") == "one|two, three"
}

test "columns that aren't read may share a name" {
  expect names("initials,a,initials\nbo,one,cy\n") == "one"
}

test "an optional column may be left out or blank, but not repeated" {
  expect extras("a\n1\n") == "-"
  expect extras(" Extra ,a\nx,1\n ,2\n") == "x|-"
  expect extras("extra,a,EXTRA\n") == "f.csv:1: the header has more than one column named extra"
}

test "a header is refused for a hidden row, then for each column in turn, then for a near miss" {
  expect names("\"xtra\n,\",b\n") == "f.csv:1: a quote runs on into what looks like another row"
  expect names("extra,extra\n") == "f.csv:1: the header has no column named a"
  expect names("extra,extra,a,a\n") == "f.csv:1: the header has more than one column named a"
  expect names("xtra\n") == "f.csv:1: the header has no column named a"
  expect names("a, Xtra\n") == "f.csv:1: the header has a column named Xtra, but none named extra"
}

test "no space or invisible character in all of Unicode hides a column" {
  for code in 0..=0x10ffff {
    char = Char.of(u32(code)) else continue
    if char.is_space() { expect extras("a,\"{char}extra{char}\"\n1,x\n") == "x" }

    if unicode.is_default_ignorable(char) {
      expect extras("{char} a,{char}ex{char}tra {char}\n1,x\n") == "x"
    }
  }
}

table Heading | typed: Str {
  blank       | ""
  space       | " "
  note        | "note"
  capitals    | "NOTE"
  similar     | "a a"
}

test "other columns change nothing, whatever they're called and wherever they are" (
  before: List<Heading>,
  after: List<Heading>,
) {
  header = before.map(heading => "{heading.typed},") + ["a"] + after.map(other => ",{other.typed}")
  row = "x,".repeat(before.size) + "one" + ",x".repeat(after.size)
  expect names("{header.join("")}\n{row}\n") == "one"

  // But a row has to fill just the header's columns, and there's no choosing between two a's.
  expect names("{header.join("")}\n{row},x\n").starts_with("f.csv:2: ")
  expect names("{header.join("")},b\n{row}\n").starts_with("f.csv:2: ")
  expect names("{header.join("")}, A\n{row},two\n").starts_with("f.csv:1: ")
}

test "a malformed file is refused at its line" {
  expect names("") == "f.csv:1: the header has no column named a"
  expect names("b\n1\n") == "f.csv:1: the header has no column named a"
  expect names("a\n1\n\"2\n") == "f.csv:3: a quote isn't closed"
  expect names("a,b\n1,2\n3\n").starts_with("f.csv:3: ")
  expect names("a,A\n1,2\n").starts_with("f.csv:1: ")
}

// What someone might type in a column of notes, without knowing how CSV treats quotes.
table Note  | typed: Str                      | is_sound: Bool {
  blank     | ""                              | true
  words     | "as above"                      | true
  quoted    | `"red, ""5 mm"""`               | true
  two_lines | "\"washed, rinsed\nand dried\"" | true
  ditto     | `"`                             | false
  unclosed  | `"red, round`                   | false
  inches    | `12"`                           | false
}

type NotePosition = Int where 0 <= it <= 2

test "whatever is typed in the notes, no row is lost: all are read, or the file is refused" (
  notes: [Note; 5],  // The first is the column's heading.
  position: NotePosition,
  is_crlf: Bool,
) {
  var text = ""
  for index, note in notes {
    var cells: List<Text> = [if index == 0 { "a" } else { "{index}" }, "b"]
    cells.insert(position, note.typed)
    text.add(cells.join(",") + if is_crlf { "\r\n" } else { "\n" })
  }

  // In the first column, a note's last line is followed by all the commas of a row.
  is_sound = notes.all(note => note.is_sound) and not (position == 0 and notes.has(:two_lines))
  outcome = names(text)
  expect outcome == "1|2|3|4" or (not is_sound and outcome.starts_with("f.csv:"))
}

// Every way to fill this many cells with these notes.
fn every_filling(notes: [Str], count: Int) -> List<List<Text>> {
  if count == 0 { return [[]] }
  every_filling(notes, count - 1).flat_map(rest => notes.map(note => rest + ["{note}"]))
}

test "no pattern of stray quotes in three rows loses one, wherever the spare columns are" {
  spare = each(1..=3)
  position = each(0..=spare)
  notes: List<Str> = if spare == 3 { ["", `"`] } else { ["", `"`, `"red, round`, `drum, 12"`] }
  for filling in every_filling(notes, 3 * spare) {
    var text = ",".repeat(position) + "a" + ",".repeat(spare - position)
    for row in 0..3 {
      var cells = copy filling[row * spare..(row + 1) * spare]
      cells.insert(position, "{row + 1}")
      text.add("\n{cells.join(",")}")
    }

    // A quote that's opened and closed in one row swallows no line, though it may swallow a cell.
    outcome = read_all(text, row => row.place())
    expect outcome == "f.csv, line 2|f.csv, line 3|f.csv, line 4" or outcome.starts_with("f.csv:")
  }
}

type Commas = Int where 0 <= it <= 4

table LineBreak | typed: Str {
  lf            | "\n"
  crlf          | "\r\n"
  cr            | "\r"
}

// Each of `notes` is a well-quoted cell, given by the number of commas on each of its lines.
test "a row or a header that runs on is refused just when a later line could be a row" (
  notes: [[Commas?; 3]; 2],
  position: NotePosition,
  line_break: LineBreak,
  is_header: Bool,
) {
  var cells = notes.map(note => {
    lines = note.filter_map(commas => "x" + ",".repeat(try commas))
    "\"{lines.join(line_break.typed)}\""
  })

  cells.insert(position, "a")
  running_on = cells.join(",")
  plain = ",".repeat(position) + "a" + ",".repeat(2 - position)
  (text, line) = if is_header { ("{running_on}\n{plain}", 1) } else { ("{plain}\n{running_on}", 2) }
  later_lines = running_on.split_text(line_break.typed).list()[1..].map(later => later.count(","))
  expect names(text)
    == if later_lines.any(commas => commas >= 2) {
      "f.csv:{line}: a quote runs on into what looks like another row"
    } else {
      "a"
    }
}

test "a name can't be blank, or break a line of the report" {
  expect names("a,b\n ,1\n") == "f.csv:2: a is blank"
  expect names("a\n\"x\ny\"\n") == "f.csv:2: a has a control character in it"
}

test "a choice ignores case" {
  expect read_all("a\nYes\nno", row => row.choice("a", ["yes", "no"])) == "yes|no"
  expect read_all("a\ny", row => row.choice("a", ["yes", "no"]))
    == "f.csv:2: a must be one of: yes, no"
}

test "a whole number is only digits" {
  expect number("0") == "0" and number("9223372036854775807") == "9223372036854775807"
  expect number(each("-1", "1.5", "1.000", "1e3", "5 mg", "9223372036854775808"))
    == "f.csv:2: a must be a whole number in digits, from 0 to 9223372036854775807"
}

test "a time has to name one exact moment" {
  expect moment("2027-01-04T09:00:00+01:00") == "2027-01-04T08:00:00.000Z"
  expect moment("2027-01-04 08:00:00.000001Z") == "2027-01-04T08:00:00.000001Z"
  expect moment("2027-01-04T08:00:00.0000001Z") == "f.csv:2: a is finer than a microsecond"
  expect moment(each("2027-01-04", "2027-01-04T08:00:00", "2027-02-29T08:00:00Z"))
    == "f.csv:2: a must be a time with its zone, such as 2027-01-04T08:00:00Z"
}

test "a time isn't refused for a reason that's untrue" {
  expect moment("2027-01-04T08:00:00.0000000Z") == "2027-01-04T08:00:00.000Z"
  expect moment("9999-12-31T23:59:59-05:00") == "f.csv:2: a is outside the years 0 to 9999 in UTC"
}

type Micros = Int where 0 <= it <= 999_999
type Padding = Int where 0 <= it <= 12

test "a time is read exactly, however it's padded, unless a digit would be lost" (
  micros: Micros,
  zeros: Padding,
) {
  written = "2027-01-04T09:00:00.{micros.zero_pad(6)}{"0".repeat(zeros)}"
  eight = time.parse("2027-01-04T08:00:00Z") else panic("that's a time")
  expect moment("{written}+01:00") == "{eight + 1us * micros}"
  expect moment("{written}{each(1, 9)}0+01:00") == "f.csv:2: a is finer than a microsecond"
}
