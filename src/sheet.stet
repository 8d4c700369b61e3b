// Splits a semicolon-delimited file into sections, tables and cells. A row is always one line, so
// that a stray quote can't swallow the ballots after it.
import csv
import unicode
import ./money { Amount }

// A mistake in an input file, and its line if it has just one.
pub data Mistake { line: Size? = none, message: Text }

pub data Line { number: Size, text: Str }

// What a spreadsheet may put around a heading, or on a row that looks blank.
const padding = ascii_set("; \t\r")

// Returns the lines that aren't blank.
pub fn lines(file: [u8]) -> List<Line> {
  contents = file.utf8() else fail Mistake { message: "it isn't UTF-8, so save it as CSV UTF-8" }
  var filled = List<Line>()
  for at, text in contents.lines() {
    if not text.trim_chars(padding).is_empty() { filled.push(Line { number: at + 1, text }) }
  }

  filled
}

pub fn Line.mistake(self, message: Str) -> Mistake { Mistake { line: @number, message } }

fn Line.is_heading(self, name: Str) -> Bool {
  @text.trim_chars(padding).trim_chars("\"").equals_no_case_ascii(name)
}

// Returns the trimmed cells, without any empty ones at the end.
fn Line.cells(self) -> List<Text> {
  repaired = csv.repair(@text, ';', csv.Leniency { quotes: :allow_stray, trim_around_quotes: true })
  var reader = csv.reader(repaired, ';')
  _ = reader.next() catch e { fail @mistake("{e.kind.message()}") }

  var cells = reader.row.map(cell => Text(unicode.trim(cell)))
  while cells.last() is some(cell) and cell.is_empty() { _ = cells.pop() }
  cells
}

// Returns the lines below each of these headings, which must all appear once, in any order.
pub fn sections(all: [Line], headings: [Str]) -> List<[Line]> {
  from all

  var starts = List<Size>()
  for at, line in all {
    if headings.any(heading => line.is_heading(heading)) { starts.push(at) }
  }

  var found = List<[Line]>()
  for heading in headings {
    own = starts.filter(at => all[at].is_heading(heading))
    start = own.first() else fail Mistake { message: "there's no {heading} section" }
    if own.size > 1 {
      fail all[own[1]].mistake("this is a second {heading} section")
    }

    end = starts.first_where(at => at > start) else all.size
    found.push(all[start + 1..end])
  }

  if starts.first() is some(start) and start > 0 { fail all[0].mistake("this isn't in a section") }
  found
}

// The column names are in lower case.
pub type Table { pub readonly columns: List<Text>, pub readonly lines: [Line] }

// Takes the first line as the header, which must name the required columns.
pub fn Table.new(section: [Line], required: [Str]) -> Table {
  from section

  expected = "expected a header with the columns {required.join(";")}"
  header = section.first() else fail Mistake { message: expected }
  columns = header.cells().map(name => name.lower_ascii())
  if not required.all(name => columns.has(name)) { fail header.mistake(expected) }

  var seen = Set<Text>()
  for name in columns {
    if name != "" and not seen.add(name) { fail header.mistake("two columns are named {name}") }
  }

  Table { columns, lines: section[1..] }
}

pub type Row { columns: [Text], cells: List<Text> }

// A row may leave off cells at its end. But one with too many was probably split in the wrong
// place.
pub fn Table.row(self, line: Line) -> Row {
  from self

  cells = line.cells()
  if cells.size > @columns.size { fail line.mistake("it has more cells than the header") }
  Row { columns: @columns, cells }
}

// Returns the cell in this column, which is empty if the row or the table leaves it out.
pub fn Row.cell(self, column: Str) -> Str {
  from self

  if @columns.find_where(name => name == column) is some(at) and at < @cells.size {
    @cells[at]
  } else {
    ""
  }
}

// A setting or a cell that plays no part in the count, but is carried into the merged file.
pub data Detail { name: Text, value: Text }

// Returns the cells that aren't empty, in the named columns other than these.
pub fn Row.details(self, except: [Str]) -> List<Detail> {
  var details = List<Detail>()
  for at, value in @cells {
    name = @columns[at]
    if value != "" and name != "" and not except.has(name) { details.push(Detail { name, value }) }
  }

  details
}

pub fn amount(cell: Str, line: Size) -> Amount {
  money.parse(cell) else fail Mistake { line, message: "\"{cell}\" isn't an amount in reais" }
}
