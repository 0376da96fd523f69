import ./trial { Tested }

// The one trial in a file that isn't split. Other modules' tests read theirs with this too.
pub fn read(text: Str) -> Trial {
  [Named { name: none, trial }] = read_all(text, none) else panic("it's one trial, with no name")
  trial
}

// A trial with no name is refused in just the words of the reason.
fn expect_refused<R: Shown>(text: Str, reason: R) {
  expect read(text) fails Refused { name: none, reason: found } and found == "{reason}"
}

const three_strips = "block,rate,yield\nA,100,180.5\nA,0,120\nB,50,160\n"

test "each row is a strip, and the rates are put in order" {
  trial = read(three_strips + "B,0,125\n")
  expect trial.strips.size == 4
  expect trial.strips[0] == Strip { line: 2, block: "A", rate: 100, yield: 180.5 }
  expect trial.rates == [0, 50, 100]
  expect trial.tested() == Tested { lowest: 0, highest: 100 }
}

test "a spreadsheet's export is read" {
  trial = read(
    "\u{FEFF}Note, Yield ,RATE,Block\r\nwet,1,0,\"N, top\"\r\n,2, 33.333333 ,S\r\n,3,9,S\r\n,,,\r\n"
  )
  expect trial.strips.map(strip => strip.block) == ["N, top", "S", "S"]
  expect trial.rates == [0, 9, 33.3333]
}

test "a bad number is refused with its line" {
  bad = each("", "n/a", "-1", "NaN", "inf", "1e999", "1000001")
  expect_refused(three_strips + "B,0,{bad}\n", ReadError.bad_number(5, "yield"))
  expect_refused(three_strips + "B,{bad},1\n", ReadError.bad_number(5, "rate"))
}

test "a trial with a blank block, or with only two rates, is refused" {
  expect_refused(three_strips + " ,0,1\n", ReadError.no_block(5))
  expect_refused("block,rate,yield\nA,0,1\nA,5,1\nB,5.0,1\n", TooFewRates { found: 2 })
}

expect read("block,yield\nA,1\n") fails ReadError.missing_column("rate")
expect read("block,rate,yield\n") fails TooFewRates { found: 0 }

type Few = Int where 0 <= it <= 2

// With so few values, many rows are exactly alike.
test "each row becomes one strip, with its own values and line" (
  rows: List<(Few, Few, Few, Bool)>,
) {
  var text: Text = three_strips, expected = copy read(three_strips).strips
  for (block, rate, yield, is_after_gap) in rows {
    if is_after_gap { text.add(",,\n\n") }
    text.add("{block},{rate},{yield}\n")
    line = text.count("\n")
    expected.push(Strip { line, block: "{block}", rate: Amount(rate), yield: F64(yield) })
  }

  expect read(text).strips == expected
}

test "a row with too few or too many cells is refused, and not read in part" {
  // The second has a decimal comma.
  row = each("B,50", "B,50,131,2")
  expect read(three_strips + "{row}\n") fails csv.ParseError { line: 5, kind: :wrong_cell_count }
}

test "other columns may have the same name" {
  expect read("block,rate,unit,yield,unit\nA,0,lb,1,bu\nA,5,lb,2,bu\nA,9,lb,3,bu\n").rates
    == [0, 5, 9]
}

test "a row with nothing in it is ignored, however many cells it has" {
  blank = each(" ", ",", ",,,,")
  expect read(three_strips + "{blank}\n").strips.size == 3
  expect read("{blank}\n" + three_strips).strips.size == 3
}

test "a no-break space after its name doesn't make a new block" {
  expect read(three_strips + "B\u{A0},0,125\n").strips[3].block == "B"
}

type Blank = Int where 0 <= it <= 3

const blanks: List<Text> = ["", " ", "\t", "\u{A0}"]
const other_names: List<Text> = ["", "note", "Note"]

// Columns to put before and after the trial's own, and rows of blank cells to put above each line.
data Clutter { before: List<Few>, after: List<Few>, rows: [List<Blank>; 4], padding: Blank }

test "nothing but the block, rate and yield of each row decides what's read" (clutter: Clutter) {
  var text = ""
  pad = blanks[clutter.padding]
  for i, line in three_strips.lines() {
    text.add(clutter.rows[i].map(blank => "{blanks[blank]}").join(",") + "\n")
    own = line.split(',').map(cell => "{pad}{cell}{pad}")
    before = clutter.before.map(name => "{other_names[name]}")
    after = clutter.after.map(name => "{other_names[name]}")
    text.add((before + own + after).join(",") + "\n")
  }

  expect read(text).strips
    == read(three_strips).strips.map(strip => Strip { ..strip, line: 2 * strip.line })
}

test "two columns of yields are refused, since either could be meant" {
  expect read("block,rate,yield, Yield\nA,0,1,4\nA,5,2,5\nA,9,3,6\n") fails csv.ParseError {
    line: 1,
    kind: :duplicate_column,
  }
}

const two_fields = """
  block,rate,yield, Field
  North,0,1,Home
  north,0,4,Creek
  NORTH,5,5, creek
  north,5,2,HOME
  north,9,6,Creek
  North,9,3,Home

  """

test "rows are split into trials, and names are shown as first spelled in each" {
  trials = read_all(two_fields, each("field", " FIELD "))
  expect trials.map(named => named.name) == ["Home", "Creek"]
  expect trials[0].trial.strips.map(strip => (strip.line, strip.block))
    == [(2, "North"), (5, "North"), (7, "North")]
  expect trials[1].trial.strips.map(strip => (strip.line, strip.block))
    == [(3, "north"), (4, "north"), (6, "north")]
}

expect read_all(two_fields, "year") fails ReadError.missing_name_column("year")
expect read_all(two_fields + "A,0,1,\u{A0}\n", "field") fails ReadError.no_name(8, "field")
expect read_all(two_fields + "A,0,1\n", "field") fails csv.ParseError { line: 8, .. }
expect read_all("block,rate,yield,year\n", "year") fails TooFewRates { found: 0 }

expect read_all("year,block,rate,yield,Year\n", "year") fails csv.ParseError {
  kind: :duplicate_column,
  ..,
}

test "a trial that would be refused alone is named" {
  (row, message) = each(
    ("A,0,x,creek", "trial Creek: line 8: the yield must be a number from 0 to 1,000,000"),
    (",0,1,home", "trial Home: line 8: the block is blank"),
    (
      "A,0,1,\"a\nb\"",
      "trial a\u{FFFD}b: a curve needs at least 3 different rates, and this trial has 1",
    ),
  )
  _ = read_all(two_fields + "{row}\n", "field") catch e {
    expect "{e}" == message
    return
  }

  expect false
}

test "there may be 20 trials, and no more" {
  rows = List.filled_by(60, i => "A,{i / 20},1,{i % 20}\n")
  text = "block,rate,yield,year\n" + rows.join("")
  expect read_all(text, "year").size == 20
  expect read_all(text + "A,0,1,20\n", "year") fails ReadError.too_many_trials(62, "year")
}

// The first two are one name, and the others aren't.
const spellings: List<Text> = ["Été b", "Été B", "été b"]

test "each trial is read as if the other trials' rows were blank" (
  rows: List<(Few, Few, Few, Few)>,
) {
  all = rows + List.filled_by<(Few, Few, Few, Few)>(9, i => (i % 3, 0, i / 3, 1))
  lines = all.map(((name, block, rate, yield)) => {
    "{spellings[block]},{rate},{yield},{spellings[name]}\n"
  })

  header = "block,rate,yield,field\n"
  trials = read_all(header + lines.join(""), "field")
  expect trials.size == 2 and trials[0].name == spellings[all[0].0]
  for named in trials {
    is_third = named.name == spellings[2]
    own = List.filled_by(all.size, i => if (all[i].0 == 2) == is_third { lines[i] } else { "\n" })
    expect named.trial == read(header + own.join(""))
  }
}

// Five strips, with `before` columns of notes ahead of their own and `after` columns behind. Row 0
// is the header.
fn with_notes(before: Int, after: Int, note_at: fn(Int, Int) -> Text) -> Text {
  var text = ""
  for row, line in (three_strips + "B,0,125\nB,100,175\n").lines() {
    notes = List.filled_by(before + after, column => note_at(row, column))
    text.add((notes[..before] + ["{line}"] + notes[before..]).join(",") + "\n")
  }

  text
}

fn expect_no_strip_lost(text: Str) {
  trial = read(text) catch _ { return }
  expect trial.strips.map(strip => strip.yield) == [180.5, 120.0, 160.0, 125.0, 175.0]
}

test "wherever ditto marks are put, every strip is read or the file is refused" {
  (count, first_row) = (each(1..=4), each(0, 1, 3))
  before = each(0..=count)
  for marks in 0..1 << (3 * count) {
    expect_no_strip_lost(with_notes(before, count - before, (row, column) => {
      is_near = first_row <= row < first_row + 3
      if is_near and (marks >> ((row - first_row) * count + column)) & 1 == 1 { "\"" } else { "" }
    }))
  }
}

const any_notes: List<Text> = ["", "wet", "\"", "\" ", " \"", "2\"", "\"a, b\"", "\"a\nb\""]

test "nor do they lose a strip among other notes" (before: Few, after: Few, picks: [u8; 8]) {
  text = with_notes(before, after, (row, column) => {
    if row is 2 | 3 { any_notes[picks[4 * (row - 2) + column] % any_notes.size] } else { "" }
  })

  expect_no_strip_lost(text.replace("\n", each("\n", "\r\n")))
}

test "a cell of several lines is refused just when it has as many commas as the header" {
  (after, commas, line_break) = (each(1..=3), each(0..=6), each("\n", "\r\n", "\r", " "))
  at = each(0, 2)
  note = "\"a{line_break}b{",".repeat(commas)}\""
  text = with_notes(0, after, (row, column) => if row == at and column == 0 { note } else { "" })
  if line_break != " " and commas >= 2 + after {
    expect read(text) fails ReadError.swallowed_row(at + 1)
  } else {
    expect read(text).strips.size == 5
  }
}

test "the commas in a row's real notes aren't added up" {
  text = with_notes(1, 1, (row, _) => if row == 2 { "\"wet, cold\nlate, thin, pale\"" } else { "" })
  expect read(text).strips.size == 5
}

test "ditto marks in three columns are refused, though no one cell has a row's commas" {
  text = with_notes(0, 3, (row, _) => if row is 2 | 3 { "\"" } else { "" })
  expect read(text) fails ReadError.swallowed_row(3)
}

test "ditto marks for a block's or a trial's name are refused too" {
  rows = each("\",0,1,Home\n\",5,2,Home\n", "North,0,1,\"\nNorth,5,2,\"\n")
  expect read_all(two_fields + rows, "field") fails ReadError.swallowed_row(8)
}
