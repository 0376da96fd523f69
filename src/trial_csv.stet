// Reads trials from the text of a CSV file.
import csv
import unicode
import ./trial { Amount, Named, Rate, Refused, Strip, TooFewRates, Trial, max_amount }

const max_trials = 20

pub type ReadError =
  | missing_column(Text)
  | no_block(line: Int)
  | bad_number(line: Int, column: Text)
  | swallowed_row(line: Int)
  | missing_name_column(Text)
  | no_name(line: Int, column: Text)
  | too_many_trials(line: Int, column: Text)

ReadError is Shown {
  fn text(self) -> Text {
    match self {
      :missing_column(name) => "no {name} column: the first line must name block, rate and yield"
      :no_block(line) => "line {line}: the block is blank"
      :bad_number(line, column) =>
        "line {line}: the {column} must be a number from 0 to {max_amount.with_commas()}"
      :swallowed_row(line) =>
        "line {line}: a lone quote, such as a ditto mark, may have swallowed a row"
      :missing_name_column(name) => "no {name} column: --by must name a column of the first line"
      :no_name(line, column) => "line {line}: the {column} is blank"
      :too_many_trials(line, column) =>
        "line {line}: this {column} makes more than {max_trials} trials"
    }
  }
}

// The file is one trial, unless there's a column to split it by.
pub fn read_all(text: Str, column: Text?) -> List<Named> {
  if column is some(name) { read_by(text, name) } else { [Named { name: none, trial: read(text) }] }
}

// Reads one strip from each row. A row that can't be used is refused and never skipped, so that no
// strip goes missing from the chart.
pub fn read(text: Str) -> Trial {
  var rows = csv.reader(text, ',')
  columns = read_header(edit rows)
  var gathered = Gathered {}
  while next_filled(edit rows) {
    gathered.add(read_strip(read_cells(rows, columns), rows.line, columns))
  }

  Trial(take gathered.strips)
}

// Splits the rows into trials by a column of names. They're in the order of their first rows.
fn read_by(text: Str, column: Str) -> List<Named> {
  var rows = csv.reader(text, ',')
  columns = read_header(edit rows)
  heading = column_key(column)
  at = find_column(rows, heading) catch ReadError(_) { fail ReadError.missing_name_column(heading) }

  var groups = Map<Text, Gathered>()
  while next_filled(edit rows) {
    (cells, line) = (read_cells(rows, columns), rows.line)
    name = cells[at]
    if name.is_empty() { fail ReadError.no_name(line, heading) }
    edit group = groups.get_or_insert_by(name.lower_ascii(), () => Gathered { name })
    strip = read_strip(cells, line, columns) catch e {
      fail Refused { name: group.name, reason: "{e}" }
    }

    group.add(strip)
    if groups.size > max_trials { fail ReadError.too_many_trials(line, heading) }
  }

  if groups.is_empty() { fail TooFewRates { found: 0 } }
  groups.map((_, group) => {
    trial = Trial(group.strips) catch e { fail Refused { name: group.name, reason: "{e}" } }
    Named { name: group.name, trial }
  })
}

// The strips of one trial that have been read so far.
type Gathered {
  name: Text? = none,
  strips: List<Strip> = [],
  first_spellings: Map<Text, Text> = Map(),
}

// Names that differ only in the case of A to Z are one block.
fn Gathered.add(edit self, strip: Strip) {
  block = @first_spellings.get_or_insert(strip.block.lower_ascii(), strip.block)
  @strips.push(Strip { ..strip, block })
}

// Moves to the next row that has something in it. Spreadsheets often add rows of empty cells.
fn next_filled(edit rows: csv.Reader) -> Bool {
  while rows.next() {
    if not rows.row.all(cell => cell.is_blank()) { return true }
  }

  false
}

// How many cells a row has, and where a strip's values are among them.
data Columns { count: Int, block: Int, rate: Int, yield: Int }

fn read_header(edit rows: csv.Reader) -> Columns {
  if not next_filled(edit rows) { fail ReadError.missing_column("block") }
  check_for_swallowed_row(rows, rows.row.size)
  Columns {
    count: rows.row.size,
    block: find_column(rows, "block"),
    rate: find_column(rows, "rate"),
    yield: find_column(rows, "yield"),
  }
}

fn column_key(heading: Str) -> Text { unicode.trim(heading).lower_ascii() }

fn find_column(header: csv.Reader, name: Str) -> Int {
  names = header.row.map(cell => column_key(cell))
  if names.count(each => each == name) > 1 {
    fail csv.ParseError { line: header.line, kind: :duplicate_column }
  }

  names.find(name) else fail ReadError.missing_column(name)
}

fn read_cells(rows: csv.Reader, columns: Columns) -> List<Str> {
  check_for_swallowed_row(rows, columns.count)
  if rows.row.size != columns.count {
    fail csv.ParseError { line: rows.line, kind: :wrong_cell_count }
  }

  rows.row.map(cell => unicode.trim(cell))
}

// To CSV, two ditto marks enclose one cell, with the end of one row in it and the start of the
// next.
fn check_for_swallowed_row(rows: csv.Reader, column_count: Int) {
  if not rows.row.any(cell => has_line_break(cell)) { return }

  // Marks in several columns split that among several cells, each of which starts at a separator.
  after_marks = rows.row.filter(cell => cell.trim_chars(spaces).get(0) is some(',' | '\n' | '\r'))
  if (rows.row + [after_marks.join("")]).any(cell => could_hold_row(cell, column_count)) {
    fail ReadError.swallowed_row(rows.line)
  }
}

fn could_hold_row(text: Str, column_count: Int) -> Bool {
  has_line_break(text) and text.count(",") >= column_count - 1
}

fn has_line_break(text: Str) -> Bool { text.has('\n') or text.has('\r') }

const spaces = ascii_set(" \t")

fn read_strip(cells: [Str], line: Int, columns: Columns) -> Strip {
  block = cells[columns.block]
  if block.is_empty() { fail ReadError.no_block(line) }
  rate = read_rate(cells[columns.rate]) else fail ReadError.bad_number(line, "rate")
  yield = read_number(cells[columns.yield]) else fail ReadError.bad_number(line, "yield")
  Strip { line, block, rate, yield }
}

pub fn read_rate(text: Str) -> Rate? {
  Amount.from_float(try read_number(text), :half_even) else panic("its range was checked")
}

fn read_number(text: Str) -> F64? {
  value = try text.to_float()
  if 0.0 <= value <= F64(max_amount) { value } else { none }
}
