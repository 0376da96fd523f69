// A strip trial, and how it's read from CSV.
import csv
import printf
import unicode
import ./groups { Groups }

// Generous enough for any unit that fertilizer or grain is measured in.
const max_amount = 1_000_000

// Each shape has three parameters, so fewer rates can't determine it.
const min_rates = 3

const max_trials = 20

// Fertilizer per unit of area.
pub type Amount = Decimal(4)
pub type Rate = Amount where 0 <= it <= 1_000_000

pub data Strip {
  line: Int,  // where it is in the file
  block: Text,
  rate: Rate,
  yield: F64,
}

pub type Trial {
  pub readonly strips: List<Strip>,
  pub readonly rates: List<Rate>,  // each rate that was tested, in rising order
  pub readonly blocks: Groups,     // numbered in the order of their first strips
  pub readonly block_names: List<Text>,
}
  claim @rates.size >= min_rates
  claim every i in 1..@rates.size { @rates[i - 1] < @rates[i] }
  claim every strip in @strips { @rates.has(strip.rate) }
  claim every rate in @rates { @strips.any(strip => strip.rate == rate) }

// A trial has a name only if its file was split into trials.
pub data Named { name: Text?, trial: Trial }

// Why a trial can't be used, and which one it is.
pub data Refused { name: Text?, reason: Text }

Refused is Shown {
  fn text(self) -> Text {
    name = @name else return @reason
    "trial {printf.replace_control_chars(name)}: {@reason}"
  }
}

// The lowest and highest rates of a trial.
pub data Tested { lowest: Rate, highest: Rate } where lowest < highest

pub type TrialError =
  | missing_column(Text)
  | no_block(line: Int)
  | bad_number(line: Int, column: Text)
  | swallowed_row(line: Int)
  | too_few_rates(found: Int)
  | missing_name_column(Text)
  | no_name(line: Int, column: Text)
  | too_many_trials(line: Int, column: Text)

TrialError is Shown {
  fn text(self) -> Text {
    match self {
      :missing_column(name) => "no {name} column: the first line must name block, rate and yield"
      :no_block(line) => "line {line}: the block is blank"
      :bad_number(line, column) =>
        "line {line}: the {column} must be a number from 0 to {max_amount.with_commas()}"
      :swallowed_row(line) =>
        "line {line}: a lone quote, such as a ditto mark, may have swallowed a row"
      :too_few_rates(found) =>
        "a curve needs at least {min_rates} different rates, and this trial has {found}"
      :missing_name_column(name) => "no {name} column: --by must name a column of the first line"
      :no_name(line, column) => "line {line}: the {column} is blank"
      :too_many_trials(line, column) =>
        "line {line}: this {column} makes more than {max_trials} trials"
    }
  }
}

pub fn Trial.new(take strips: List<Strip>) -> Trial {
  claim if succeeds { identical(result.strips, old strips) }
  claim if fails {
    every a in old strips {
      every b in old strips {
        every c in old strips { not (a.rate < b.rate < c.rate) }
      }
    }
  }

  var rates = strips.map(strip => strip.rate).sorted()
  rates.dedup()
  if rates.size < min_rates { fail TrialError.too_few_rates(rates.size) }
  (blocks, block_names) = number_blocks(strips)
  Trial { strips, rates, blocks, block_names }
}

fn number_blocks(strips: [Strip]) -> (Groups, List<Text>) {
  var numbers = Map<Text, Int>()
  blocks = Groups(strips.map(strip => numbers.get_or_insert(strip.block, numbers.size)))
  (blocks, numbers.keys())
}

pub fn Trial.tested(self) -> Tested {
  claim never panics
  claim every strip in @strips { result.lowest <= strip.rate <= result.highest }
  claim any strip in @strips { strip.rate == result.lowest }
  claim any strip in @strips { strip.rate == result.highest }

  lowest = @strips.min_by(strip => strip.rate) else panic("a trial has strips")
  highest = @strips.max_by(strip => strip.rate) else panic("a trial has strips")
  Tested { lowest: lowest.rate, highest: highest.rate }
}

// How far the second rate is above the first. That's the lowest rate that's more than a twentieth
// of the range above it. Any below that are taken for the first as measured at the applicator.
pub fn Trial.second_dose(self) -> F64 {
  range = @rates[@rates.size - 1].units - @rates[0].units
  second = @rates.first_where(rate => 20 * (rate.units - @rates[0].units) > range)
    else panic("the highest rate is the whole range above the first")
  F64(second - @rates[0])
}

// The file is one trial, unless there's a column to split it by.
pub fn read_all(text: Str, column: Text?) -> List<Named> {
  if column is some(name) { read_by(text, name) } else { [Named { name: none, trial: read(text) }] }
}

// Reads one strip from each row. A row that can't be used is refused and never skipped, so that no
// strip goes missing from the chart.
pub fn read(text: Str) -> Trial {
  var rows = csv.reader(text, ',')
  columns = read_header(edit rows)
  var gathered = Gathered {}
  while next_filled(edit rows) {
    gathered.add(read_strip(read_cells(rows, columns), rows.line, columns))
  }

  Trial(take gathered.strips)
}

// Splits the rows into trials by a column of names. They're in the order of their first rows.
fn read_by(text: Str, column: Str) -> List<Named> {
  var rows = csv.reader(text, ',')
  columns = read_header(edit rows)
  heading = column_key(column)
  at = find_column(rows, heading) catch TrialError(_) {
    fail TrialError.missing_name_column(heading)
  }

  var groups = Map<Text, Gathered>()
  while next_filled(edit rows) {
    (cells, line) = (read_cells(rows, columns), rows.line)
    name = cells[at]
    if name.is_empty() { fail TrialError.no_name(line, heading) }
    edit group = groups.get_or_insert_by(name.lower_ascii(), () => Gathered { name })
    strip = read_strip(cells, line, columns) catch e {
      fail Refused { name: group.name, reason: "{e}" }
    }

    group.add(strip)
    if groups.size > max_trials { fail TrialError.too_many_trials(line, heading) }
  }

  if groups.is_empty() { fail TrialError.too_few_rates(0) }
  groups.map((_, group) => {
    trial = Trial(group.strips) catch e { fail Refused { name: group.name, reason: "{e}" } }
    Named { name: group.name, trial }
  })
}

// The strips of one trial that have been read so far.
type Gathered {
  name: Text? = none,
  strips: List<Strip> = [],
  first_spellings: Map<Text, Text> = Map(),
}

// Names that differ only in the case of A to Z are one block.
fn Gathered.add(edit self, strip: Strip) {
  block = @first_spellings.get_or_insert(strip.block.lower_ascii(), strip.block)
  @strips.push(Strip { ..strip, block })
}

// Moves to the next row that has something in it. Spreadsheets often add rows of empty cells.
fn next_filled(edit rows: csv.Reader) -> Bool {
  while rows.next() {
    if not rows.row.all(cell => cell.is_blank()) { return true }
  }

  false
}

// How many cells a row has, and where a strip's values are among them.
data Columns { count: Int, block: Int, rate: Int, yield: Int }

fn read_header(edit rows: csv.Reader) -> Columns {
  if not next_filled(edit rows) { fail TrialError.missing_column("block") }
  check_for_swallowed_row(rows, rows.row.size)
  Columns {
    count: rows.row.size,
    block: find_column(rows, "block"),
    rate: find_column(rows, "rate"),
    yield: find_column(rows, "yield"),
  }
}

fn column_key(heading: Str) -> Text { unicode.trim(heading).lower_ascii() }

fn find_column(header: csv.Reader, name: Str) -> Int {
  names = header.row.map(cell => column_key(cell))
  if names.count(each => each == name) > 1 {
    fail csv.ParseError { line: header.line, kind: :duplicate_column }
  }

  names.find(name) else fail TrialError.missing_column(name)
}

fn read_cells(rows: csv.Reader, columns: Columns) -> List<Str> {
  check_for_swallowed_row(rows, columns.count)
  if rows.row.size != columns.count {
    fail csv.ParseError { line: rows.line, kind: :wrong_cell_count }
  }

  rows.row.map(cell => unicode.trim(cell))
}

// To CSV, two ditto marks enclose one cell, with the end of one row in it and the start of the
// next.
fn check_for_swallowed_row(rows: csv.Reader, column_count: Int) {
  if not rows.row.any(cell => has_line_break(cell)) { return }

  // Marks in several columns split that among several cells, each of which starts at a separator.
  after_marks = rows.row.filter(cell => cell.trim_chars(spaces).get(0) is some(',' | '\n' | '\r'))
  if (rows.row + [after_marks.join("")]).any(cell => could_hold_row(cell, column_count)) {
    fail TrialError.swallowed_row(rows.line)
  }
}

fn could_hold_row(text: Str, column_count: Int) -> Bool {
  has_line_break(text) and text.count(",") >= column_count - 1
}

fn has_line_break(text: Str) -> Bool { text.has('\n') or text.has('\r') }

const spaces = ascii_set(" \t")

fn read_strip(cells: [Str], line: Int, columns: Columns) -> Strip {
  block = cells[columns.block]
  if block.is_empty() { fail TrialError.no_block(line) }
  rate = read_rate(cells[columns.rate]) else fail TrialError.bad_number(line, "rate")
  yield = read_number(cells[columns.yield]) else fail TrialError.bad_number(line, "yield")
  Strip { line, block, rate, yield }
}

pub fn read_rate(text: Str) -> Rate? {
  Amount.from_float(try read_number(text), :half_even) else panic("its range was checked")
}

fn read_number(text: Str) -> F64? {
  value = try text.to_float()
  if 0.0 <= value <= F64(max_amount) { value } else { none }
}
