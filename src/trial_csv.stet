// Reads trials from the text of a CSV file.
import csv
import unicode
import ./trial { Amount, Named, Rate, Refused, Strip, TooFewRates, Trial, max_amount }

const max_trials = 20

pub type ReadError =
  | missing_column(Text)
  | no_block(line: Int)
  | bad_number(line: Int, column: Text)
  | swallowed_row(line: Int)
  | missing_name_column(Text)
  | no_name(line: Int, column: Text)
  | too_many_trials(line: Int, column: Text)

ReadError is Shown {
  fn text(self) -> Text {
    match self {
      :missing_column(name) => "no {name} column: the first line must name block, rate and yield"
      :no_block(line) => "line {line}: the block is blank"
      :bad_number(line, column) =>
        "line {line}: the {column} must be a number from 0 to {max_amount.with_commas()}"
      :swallowed_row(line) =>
        "line {line}: a lone quote, such as a ditto mark, may have swallowed a row"
      :missing_name_column(name) => "no {name} column: --by must name a column of the first line"
      :no_name(line, column) => "line {line}: the {column} is blank"
      :too_many_trials(line, column) =>
        "line {line}: this {column} makes more than {max_trials} trials"
    }
  }
}

// Reads one strip from each row. A row that can't be used is refused and never skipped, so that no
// strip goes missing from the chart.
//
// The file is one trial with no name, unless there's a column of names to split it by. Then the
// trials are in the order of their first rows.
pub fn read_all(text: Str, split_by: Text?) -> List<Named> {
  var rows = csv.reader(text, ',')
  columns = read_header(edit rows, split_by)
  var trials = Map<Text, Gathered>()
  while next_filled(edit rows) {
    (cells, line) = (read_cells(rows, columns), rows.line)
    name = read_name(cells, line, columns)
    edit gathered = trials.get_or_insert_by((name else "").lower_ascii(), () => Gathered { name })
    strip = read_strip(cells, line, columns) catch e {
      fail Refused { name: gathered.name, reason: "{e}" }
    }

    gathered.add(strip)
    if columns.name is some(column) and trials.size > max_trials {
      fail ReadError.too_many_trials(line, column.heading)
    }
  }

  if trials.is_empty() { fail TooFewRates { found: 0 } }
  var finished = List<Named>()
  for _, Gathered { name, strips, .. } in take trials {
    trial = Trial(strips) catch e { fail Refused { name, reason: "{e}" } }
    finished.push(Named { name, trial })
  }

  finished
}

// The strips of one trial that have been read so far.
type Gathered { name: Text?, strips: List<Strip> = [], first_spellings: Map<Text, Text> = Map() }

// Names that differ only in the case of A to Z are one block.
fn Gathered.add(edit self, strip: Strip) {
  block = @first_spellings.get_or_insert(strip.block.lower_ascii(), strip.block)
  @strips.push(Strip { ..strip, block })
}

// Moves to the next row that has something in it. Spreadsheets often add rows of empty cells.
fn next_filled(edit rows: csv.Reader) -> Bool {
  while rows.next() {
    if not rows.row.all(cell => cell.is_blank()) { return true }
  }

  false
}

// How many cells a row has, and where a strip's values are among them.
data Columns { count: Int, block: Int, rate: Int, yield: Int, name: NameColumn? }

// The column that splits the file into trials.
data NameColumn { at: Int, heading: Text }

fn read_header(edit rows: csv.Reader, split_by: Text?) -> Columns {
  if not next_filled(edit rows) { fail ReadError.missing_column("block") }
  check_for_swallowed_row(rows, rows.row.size)
  Columns {
    count: rows.row.size,
    block: find_column(rows, "block"),
    rate: find_column(rows, "rate"),
    yield: find_column(rows, "yield"),
    name: split_by.map(heading => find_name_column(rows, column_key(heading))),
  }
}

fn column_key(heading: Str) -> Text { unicode.trim(heading).lower_ascii() }

fn find_column(header: csv.Reader, name: Str) -> Int {
  names = header.row.map(cell => column_key(cell))
  if names.count(each => each == name) > 1 {
    fail csv.ParseError { line: header.line, kind: :duplicate_column }
  }

  names.find(name) else fail ReadError.missing_column(name)
}

fn find_name_column(header: csv.Reader, heading: Str) -> NameColumn {
  at = find_column(header, heading) catch ReadError(_) {
    fail ReadError.missing_name_column(heading)
  }

  NameColumn { at, heading }
}

fn read_cells(rows: csv.Reader, columns: Columns) -> List<Str> {
  check_for_swallowed_row(rows, columns.count)
  if rows.row.size != columns.count {
    fail csv.ParseError { line: rows.line, kind: :wrong_cell_count }
  }

  rows.row.map(cell => unicode.trim(cell))
}

fn check_for_swallowed_row(rows: csv.Reader, column_count: Int) {
  if not rows.row.any(cell => has_line_break(cell)) { return }
  if one_cell_could_hold_row(rows.row, column_count)
      or split_cells_could_hold_row(rows.row, column_count) {
    fail ReadError.swallowed_row(rows.line)
  }
}

// To CSV, two ditto marks enclose one cell, with the end of one row in it and the start of the
// next.
fn one_cell_could_hold_row(cells: [Str], column_count: Int) -> Bool {
  cells.any(cell => could_hold_row(cell, column_count))
}

// Marks in several columns split a row among several cells, each of which starts at a separator.
// Real notes don't start that way, so their commas aren't added up.
fn split_cells_could_hold_row(cells: [Str], column_count: Int) -> Bool {
  pieces = cells.filter(cell => cell.trim_chars(spaces).get(0) is some(',' | '\n' | '\r'))
  could_hold_row(pieces.join(""), column_count)
}

fn could_hold_row(text: Str, column_count: Int) -> Bool {
  has_line_break(text) and text.count(",") >= column_count - 1
}

fn has_line_break(text: Str) -> Bool { text.has('\n') or text.has('\r') }

const spaces = ascii_set(" \t")

// The name of the row's trial, if the file is split.
fn read_name(cells: [Str], line: Int, columns: Columns) -> Str? {
  from cells

  column = try columns.name
  if cells[column.at].is_empty() { fail ReadError.no_name(line, column.heading) }
  cells[column.at]
}

fn read_strip(cells: [Str], line: Int, columns: Columns) -> Strip {
  block = cells[columns.block]
  if block.is_empty() { fail ReadError.no_block(line) }
  rate = read_rate(cells[columns.rate]) else fail ReadError.bad_number(line, "rate")
  yield = read_number(cells[columns.yield]) else fail ReadError.bad_number(line, "yield")
  Strip { line, block, rate, yield }
}

pub fn read_rate(text: Str) -> Rate? {
  Amount.from_float(try read_number(text), :half_even) else panic("its range was checked")
}

fn read_number(text: Str) -> F64? {
  value = try text.to_float()
  if 0.0 <= value <= F64(max_amount) { value } else { none }
}
