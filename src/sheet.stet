// Splits a semicolon-delimited file into sections, tables and cells. A row is always one line. A
// cell with line breaks can't be told from a stray quote, so a file that has either is refused.
import csv
import unicode
import ./money { Amount }

// A mistake in an input file, and its line if it has just one.
pub data Mistake { line: Size? = none, message: Text }

pub data Line { number: Size, text: Str }

// U+001A is the mark that DOS puts at the end of a file. It's the only one of these in ASCII.
fn is_invisible(character: Char) -> Bool {
  character == '\u{1a}' or unicode.is_default_ignorable(character)
}

// What a spreadsheet may put around a heading, or on a row that looks blank.
fn is_padding(character: Char) -> Bool {
  character is ';' | '"' or character.is_space() or is_invisible(character)
}

spec fn is_blank(text: Str) -> Bool {
  every character in text.chars {
    character is ';' | '"' | '\u{1a}'
      or character.is_space()
      or unicode.is_default_ignorable(character)
  }
}

// Drops characters such as zero-width spaces, which would tell apart text that looks the same.
fn visible(text: Str) -> Text {
  if text.is_ascii() and not text.has('\u{1a}') { return text }
  unicode.split_where(text, is_invisible).join("")
}

// How far a cell has been read. Only a quote at its start, after any blanks, opens it.
type CellState = at_start | unquoted | quoted | after_quote

table advance(state: CellState, character: Char) -> CellState {
  :quoted      | '"'         => :after_quote
  :quoted      | _           => :quoted
  :at_start    | '"'         => :quoted
  :after_quote | '"'         => :quoted
  :at_start    | ' ' or '\t' => :at_start
  _            | ';'         => :at_start
  _            | _           => :unquoted
}

// The csv reader can't answer this, since it gives up at a row's first fault.
pub fn leaves_quote_open(text: Str) -> Bool {
  if not text.has('"') { return false }
  var state = CellState.at_start
  for character in text.chars {
    if not is_invisible(character) { state = advance(state, character) }
  }

  state is :quoted
}

// Whether each line is a whole row, so that none is within a quoted cell.
pub spec fn has_whole_rows(file: [u8]) -> Bool {
  file.utf8() is some(whole) and every text in whole.lines() { not leaves_quote_open(text) }
}

// Returns the lines that aren't blank.
pub fn lines(file: [u8]) -> List<Line> {
  claim succeeds == has_whole_rows(file)
  claim if succeeds and file.utf8() is some(whole) {
    every line in result {
      whole.lines().get(line.number - 1) == line.text and not is_blank(line.text)
    }
  }

  // No row is lost, repeated or moved.
  claim if succeeds and file.utf8() is some(whole) {
    every at, text in whole.lines() { is_blank(text) or result.any(line => line.number == at + 1) }
  }

  claim if succeeds {
    every at in 1..result.size { result[at - 1].number < result[at].number }
  }

  contents = file.utf8() else fail Mistake { message: "it isn't UTF-8, so save it as CSV UTF-8" }
  var filled = List<Line>()
  for at, text in contents.lines() {
    // Even a row that looks blank, or is a heading, can open a quote.
    if leaves_quote_open(text) {
      message = "a quote isn't closed, so close the quote or put the cell on one line"
      fail Mistake { line: at + 1, message }
    }

    if not text.chars.all(is_padding) { filled.push(Line { number: at + 1, text }) }
  }

  filled
}

pub fn Line.mistake(self, message: Str) -> Mistake { Mistake { line: @number, message } }

fn Line.is_heading(self, name: Str) -> Bool {
  visible(unicode.trim_where(@text, is_padding)).equals_no_case_ascii(name)
}

// Returns the trimmed cells, without any empty ones at the end. Invisible characters are dropped
// and accents are put in one form, so cells can be compared as they are.
pub fn Line.cells(self) -> List<Text> {
  leniency = csv.Leniency { quotes: :allow_stray, trim_around_quotes: true }
  repaired = csv.repair(visible(@text).trim_end(), ';', leniency)
  var reader = csv.reader(repaired, ';')
  _ = reader.next() catch e { fail @mistake("{e.kind.message()}") }

  var cells = reader.row.map(cell => unicode.nfc(unicode.trim(cell)))
  while cells.last() is some(cell) and cell.is_empty() { _ = cells.pop() }
  cells
}

spec fn Line.is_any_heading(self, headings: [Str]) -> Bool {
  headings.any(heading => @is_heading(heading))
}

// Whether `rows` is all that lies between the line at `start` and the next heading or the end.
spec fn is_all_below(rows: [Line], start: Int, all: [Line], headings: [Str]) -> Bool {
  end = start + 1 + rows.size
  0 <= start
    and end <= all.size
    and rows == all[start + 1..end]
    and (every at in start + 1..end { not all[at].is_any_heading(headings) })
    and (end == all.size or all[end].is_any_heading(headings))
}

// Whether the heading appears just once, and `rows` is all that's below it.
pub spec fn is_section(rows: [Line], heading: Str, all: [Line], headings: [Str]) -> Bool {
  any start in 0..all.size {
    is_all_below(rows, start, all, headings)
      and every at, line in all { line.is_heading(heading) == (at == start) }
  }
}

// Returns the lines below each of these headings, which must all appear once, in any order.
pub fn sections(all: [Line], headings: [Str]) -> List<[Line]> {
  from all
  claim if succeeds {
    result.size == headings.size
      and every at, rows in result { is_section(rows, headings[at], all, headings) }
  }

  // No row is left outside the sections.
  claim if succeeds and headings.size > 0 {
    every line in all {
      line.is_any_heading(headings) or result.any(rows => rows.has(line))
    }
  }

  var starts = List<Size>()
  for at, line in all {
    invariant every start in starts { start < at and all[start].is_any_heading(headings) }
    invariant every done in 0..at {
      if all[done].is_any_heading(headings) { starts.has(done) }
    }

    invariant every later in 0..starts.size {
      every earlier in 0..later { starts[earlier] < starts[later] }
    }

    if headings.any(heading => line.is_heading(heading)) { starts.push(at) }
  }

  var found = List<[Line]>()
  for done, heading in headings {
    invariant found.size == done

    own = starts.filter(at => all[at].is_heading(heading))
    start = own.first() else fail Mistake { message: "there's no {heading} section" }
    if own.size > 1 {
      fail all[own[1]].mistake("this is a second {heading} section")
    }

    end = starts.first_where(at => at > start) else all.size

    prove every at, line in all { line.is_heading(heading) == (at == start) }
    found.push(all[start + 1..end])
  }

  if starts.first() is some(start) and start > 0 { fail all[0].mistake("this isn't in a section") }
  prove every at, line in all {
    if headings.size > 0 {
      line.is_any_heading(headings) or found.any(rows => rows.has(line))
    }
  } by {
    is_in_a_section(at, at, all, headings, found)
  }

  found
}

// Looks upward from `above` for the heading that the line at `at` is under.
proof fn is_in_a_section(at: Int, above: Int, all: [Line], headings: [Str], found: [[Line]]) {
  require 0 <= above <= at < all.size and all[0].is_any_heading(headings)
  require every between in above + 1..=at { not all[between].is_any_heading(headings) }
  require found.size == headings.size
  require every which, rows in found { is_section(rows, headings[which], all, headings) }
  decreases above
  claim all[at].is_any_heading(headings) or found.any(rows => rows.has(all[at]))

  if headings.find_where(heading => all[above].is_heading(heading)) is some(which) {
    // This heading's section goes on to the next heading, so it reaches the line.
    prove is_all_below(found[which], above, all, headings)
  } else {
    is_in_a_section(at, above - 1, all, headings, found)
  }
}

// The column names are in lower case.
pub type Table { pub readonly columns: List<Text>, pub readonly lines: [Line] }

// Takes the first line as the header, which must name the required columns.
pub fn Table.new(section: [Line], required: [Str]) -> Table {
  from section
  claim if succeeds { section.size > 0 and result.lines == section[1..] }

  expected = "expected a header with the columns {required.join(";")}"
  header = section.first() else fail Mistake { message: expected }
  columns = header.cells().map(name => name.lower_ascii())
  if not required.all(name => columns.has(name)) { fail header.mistake(expected) }

  var seen = Set<Text>()
  for name in columns {
    if name != "" and not seen.add(name) { fail header.mistake("two columns are named {name}") }
  }

  Table { columns, lines: section[1..] }
}

// Whether a row with these cells is a heading in capitals, or is the header again.
pub fn Table.is_ended_by(self, cells: [Text]) -> Bool {
  if cells is [only] and is_in_capitals(only) { return true }
  cells.size == @columns.size
    and every at, cell in cells { unicode.equals_no_case(cell, @columns[at]) }
}

// A digit makes it an id, such as A17.
fn is_in_capitals(cell: Str) -> Bool {
  cell.chars.any(unicode.is_letter)
    and not cell.chars.any(character => unicode.is_digit(character) or unicode.is_lower(character))
}

pub type Row { columns: [Text], cells: List<Text> }

const separators = ascii_set(",;\t")

pub fn Table.row(self, line: Line) -> Row {
  from self

  @row_of(line.cells(), line)
}

// A row may leave off cells at its end. But one with too many, or with one between the named
// columns, was probably split in the wrong place. A lone cell with a separator wasn't split at all.
pub fn Table.row_of(self, take cells: List<Text>, line: Line) -> Row {
  from self

  // No filled cell is out of reach, except before the first named column, as a row number is.
  claim if succeeds {
    result.cells == old cells and result.columns == @columns and every at, cell in result.cells {
      at < @columns.size
        and (cell == "" or @columns[at] != "" or every earlier in 0..at { @columns[earlier] == "" })
    }
  }

  if cells.size > @columns.size { fail line.mistake("it has more cells than the header") }
  if @columns.size > 1 and cells is [only] and only.find_in(separators) is not none {
    fail line.mistake("it's all in one cell")
  }

  var is_past_a_name = false
  for at, cell in cells {
    if @columns[at] != "" {
      is_past_a_name = true
    } else if is_past_a_name and cell != "" {
      fail line.mistake("it has a cell under a column with no name")
    }
  }

  Row { columns: @columns, cells }
}

// Returns the cell in this column, which is empty if the row or the table leaves it out.
pub fn Row.cell(self, column: Str) -> Str {
  from self

  if @columns.find_where(name => name == column) is some(at) and at < @cells.size {
    @cells[at]
  } else {
    ""
  }
}

// A setting or a cell that plays no part in the count, but is carried into the merged file.
pub data Detail { name: Text, value: Text }

// Returns the cells that aren't empty, in the named columns other than these.
pub fn Row.details(self, except: [Str]) -> List<Detail> {
  var details = List<Detail>()
  for at, value in @cells {
    name = @columns[at]
    if value != "" and name != "" and not except.has(name) { details.push(Detail { name, value }) }
  }

  details
}

pub fn amount(cell: Str, line: Size) -> Amount {
  money.parse(cell) else fail Mistake { line, message: "\"{cell}\" isn't an amount in reais" }
}
