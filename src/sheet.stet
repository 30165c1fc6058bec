// Reads the cells of one CSV file strictly. A cell that could be misread is refused, along with the
// place where it can be found.
import csv
import time
import unicode
import ./percent { Percent }
import ./spelling { spelling_key, without_invisibles }

// Records that can't be read, or that don't fit together.
pub data BadRecord { file: Text, line: Int, problem: Text }

// The current row of a file, whose cells are found by the names of their columns.
pub type Row { file: Str, reader: csv.Reader, headings: List<Text> = [] }

// A column that a file may leave out. If it does, a heading that contains `stem` is taken for a
// misspelling, since ignoring it would lose all its cells without a word.
pub data OptionalColumn { name: Str, stem: Str }

// Calls `handle` with each row after the header, which has to name each of `columns` once. It may
// name each of `optional_columns` once too.
pub fn each_row(
  file: Str,
  text: Str,
  columns: [Str],
  optional_columns: [OptionalColumn],
  handle: fn(Row) fails BadRecord,
) {
  {
    // csv.named_reader would refuse a repeated heading even on columns that aren't read.
    var row = Row { file, reader: csv.reader(text, ',') }
    row.read_header(columns, optional_columns)
    while row.reader.next() {
      if row.reader.row.size != row.headings.size {
        fail row.refusal("a row has a different number of cells than the header")
      }

      // Spreadsheets save a blank row as a line of commas.
      if not row.reader.row.all(cell => cell.is_blank()) { handle(row) }
      row.refuse_hidden_rows()
    }
  } catch csv.ParseError(e) {
    fail BadRecord { file, line: e.line, problem: "{e.kind.message()}" }
  }
}

fn Row.read_header(edit self, columns: [Str], optional_columns: [OptionalColumn]) {
  var seen = List<Text>()
  if @reader.next() { seen = @reader.row.map(heading => as_seen(heading)) }
  @headings = seen.map(heading => heading.lower_ascii())

  @refuse_hidden_rows()
  for column in columns {
    @refuse_missing(column)
    @refuse_repeated(column)
  }

  for column in optional_columns { @refuse_repeated(column.name) }
  for column in optional_columns { @refuse_misspelled(column, seen) }
}

// A heading as it looks in a spreadsheet.
fn as_seen(heading: Str) -> Text { "{unicode.trim(without_invisibles(heading))}" }

fn Row.has_column(self, column: Str) -> Bool { @headings.any(heading => heading == column) }

fn Row.refuse_missing(self, column: Str) {
  if not @has_column(column) { fail @refusal("the header has no column named {column}") }
}

fn Row.refuse_repeated(self, column: Str) {
  if @headings.count(heading => heading == column) > 1 {
    fail @refusal("the header has more than one column named {column}")
  }
}

// `seen` are the headings in their own case, for the refusal to quote.
fn Row.refuse_misspelled(self, column: OptionalColumn, seen: [Text]) {
  if @has_column(column.name) { return }
  if seen.first_where(heading => spelling_key(heading).contains(column.stem)) is some(near) {
    fail @refusal("the header has a column named {near}, but none named {column.name}")
  }
}

// Two stray quotes, such as ditto marks, make a single cell of all that's between them. So a line
// with enough commas to be a row, quoted or not, is never read as part of the one above.
fn Row.refuse_hidden_rows(self) {
  if not @reader.row.any(cell => cell.find_in(line_breaks) is not none) { return }
  unquoted = @reader.row.join(",")
  for index, line in unquoted.split_in(line_breaks).list() {
    if index > 0 and line.count(",") >= @headings.size - 1 {
      fail @refusal("a quote runs on into what looks like another row")
    }
  }
}

const line_breaks = ascii_set("\r\n")

pub fn Row.refusal(self, problem: Str) -> BadRecord {
  BadRecord { file: @file, line: @reader.line, problem }
}

pub fn Row.place(self) -> Text { "{@file}, line {@reader.line}" }

fn Row.cell(self, column: Str) -> Str {
  position = @headings.find_where(heading => heading == column)
    else panic("each_row was told of every column that's read")
  unicode.trim(@reader.row[position])
}

pub fn Row.has(self, column: Str) -> Bool { not @cell(column).is_empty() }

// The same for a column that the file may leave out.
pub fn Row.has_optional(self, column: Str) -> Bool { @has_column(column) and @has(column) }

// Names go into the report, where a line break or an escape could forge a verdict.
pub fn Row.name(self, column: Str) -> Text {
  name = @cell(column)
  if name.is_empty() { fail @refusal("{column} is blank") }
  if name.chars.any(char => char.is_unsafe_to_print()) {
    fail @refusal("{column} has a control character in it")
  }

  name
}

// Returns the cell in lower case, which is one of `choices`.
pub fn Row.choice(self, column: Str, choices: [Str]) -> Text {
  word = @cell(column).lower_ascii()
  if not choices.any(choice => choice == word) {
    fail @refusal("{column} must be one of: {choices.join(", ")}")
  }

  word
}

pub fn Row.is_yes(self, column: Str) -> Bool { @choice(column, ["yes", "no"]) == "yes" }

// Only digits are accepted, since 1.000 is one in some countries and a thousand in others.
pub fn Row.whole_number(self, column: Str) -> Int {
  claim if succeeds { result >= 0 }

  @cell(column).parse_digits(10)
    else fail @refusal("{column} must be a whole number in digits, from 0 to {Int.max_value()}")
}

pub fn Row.percent(self, column: Str) -> Percent {
  Percent.parse(@cell(column))
    else fail @refusal("{column} must be a percentage in digits, with up to four decimals")
}

pub fn Row.time(self, column: Str) -> Moment {
  text = @cell(column)
  at = time.Timestamp.parse(text) catch problem {
    fail @refusal(match problem {
      :malformed => "{column} must be a time with its zone, such as 2027-01-04T08:00:00Z"
      :too_large => "{column} is outside the years 0 to 9999 in UTC"
    })
  }

  // A Moment would drop the finer digits, and a later record could then tie with an earlier one.
  if text.cut('.') is (_, some(rest)) {
    fraction = rest.bytes[..rest.skip(0, digits)]
    if fraction.find_last_where(digit => digit != '0') is some(place) and place >= 6 {
      fail @refusal("{column} is finer than a microsecond")
    }
  }

  at.moment()
}

const digits = ascii_set("0123456789")
