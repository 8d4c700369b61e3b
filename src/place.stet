// Reads the file that one polling place sends.
import unicode
import ./ballots { Damage }
import ./listing { Listing }
import ./meta { Meta }
import ./money { Amount }
import ./names { name_key }
import ./sheet { Detail, Line, Mistake, Table }

pub data Place { meta: Meta, listings: List<Listing>, slips: List<Slip> }

// One row of VOTES, with its line's number and text.
pub data Slip {
  line: Size,
  text: Text,
  voter_id: Text = "",
  marks: Marks,
  details: List<Detail> = [],
}

// The choices are positions in the place's listings.
pub type Marks = choices(List<Size>) | spoiled(Damage)

// Whether listing one name twice is a mistake in the file. A catalog may tell the two apart.
pub type Names = distinct | may_repeat

const headings: [Str] = ["META", "PROJECTS", "VOTES"]
const project_columns: [Str] = ["project_id", "name", "cost"]
const vote_columns: [Str] = ["voter_id", "vote"]

// A place's own results, which the citywide ones replace.
const result_columns: [Str] = ["votes", "score", "selected"]

pub fn parse(file: [u8], names: Names = :distinct) -> Place {
  // No line within a quoted cell is taken for a row.
  claim if succeeds { sheet.has_whole_rows(file) }

  // Each row below the header of PROJECTS is one listing, with a number of its own.
  claim if succeeds {
    sheet.lines(file) returns all
      and sheet.sections(all, headings) returns parts
      and sheet.is_section(parts[1], "PROJECTS", all, headings)
      and are_read_from(result.listings, parts[1], names)
  }

  // Each row below the header of VOTES is one slip.
  claim if succeeds {
    sheet.lines(file) returns all
      and sheet.sections(all, headings) returns parts
      and sheet.is_section(parts[2], "VOTES", all, headings)
      and result.slips.size == parts[2].size - 1
      and every at, slip in result.slips {
        slip.is_read_from(parts[2][at + 1], Table(parts[2], vote_columns), result.listings)
      }
  }

  // None of those rows starts another section, whose ballots might have been annulled.
  claim if succeeds {
    sheet.lines(file) returns all
      and sheet.sections(all, headings) returns parts
      and Table(parts[2], vote_columns) returns rows
      and every line in rows.lines { not starts_other_section(line, rows) }
  }

  lines = sheet.lines(file)
  sections = sheet.sections(lines, headings)
  settings = meta.parse(sections[0])
  listings = parse_listings(sections[1], names)
  slips = parse_slips(Table(sections[2], vote_columns), listings)

  check_count("num_projects", settings.project_count, listings.size)
  check_count("num_votes", settings.ballot_count, slips.size)
  Place { meta: settings, listings, slips }
}

// A count that doesn't match may be the only sign that a file was cut short.
fn check_count(key: Str, declared: Size?, found: Size) {
  if declared is some(count) and count != found {
    fail Mistake { message: "{key} is {count}, but the file has {found}" }
  }
}

spec fn is_listed_on(listing: Listing, line: Line, rows: Table) -> Bool {
  rows.row(line) returns row
    and listing.number == row.cell("project_id")
    and listing.name == row.cell("name")
    and money.parse(row.cell("cost")) == listing.cost
}

spec fn are_read_from(listings: [Listing], section: [Line], names: Names) -> Bool {
  Table(section, project_columns) returns rows
    and listings.size == section.size - 1
    and (every at, listing in listings { is_listed_on(listing, section[at + 1], rows) })
    and listings.all_distinct(listing => listing.number)
    and (names is :may_repeat or listings.all_distinct(listing => name_key(listing.name)))
}

fn parse_listings(section: [Line], names: Names) -> List<Listing> {
  claim if succeeds { are_read_from(result, section, names) }

  rows = Table(section, project_columns)
  var listings = List<Listing>(), numbers = Set<Text>(), keys = Set<Text>()
  for done, line in rows.lines {
    invariant listings.size == done
    invariant every at, listing in listings { is_listed_on(listing, section[at + 1], rows) }
    invariant every listing in listings {
      numbers.has(listing.number) and keys.has(name_key(listing.name))
    }

    invariant listings.all_distinct(listing => listing.number)
    invariant names is :may_repeat or listings.all_distinct(listing => name_key(listing.name))

    row = rows.row(line)
    (number, name) = (row.cell("project_id"), row.cell("name"))
    if number == "" or name == "" { fail line.mistake("a project needs a project_id and a name") }
    if number.has(',') { fail line.mistake("a project_id can't have a comma") }
    if not numbers.add(number) { fail line.mistake("two projects have the number {number}") }
    if not keys.add(name_key(name)) and names is :distinct {
      fail line.mistake("two projects are named \"{name}\"")
    }

    cost = sheet.amount(row.cell("cost"), line.number)
    details = row.details(except: project_columns + result_columns)
    listings.push(Listing { number, name, cost, details })
  }

  listings
}

// Whether this is the ballot on that line, with its voter and its choices, or its true damage.
spec fn Slip.is_read_from(self, line: Line, rows: Table, listings: [Listing]) -> Bool {
  if @line != line.number or @text != line.text { return false }
  if line.cells() returns cells and rows.row_of(cells, line) returns row {
    @voter_id == row.cell("voter_id")
      and if @voter_id == "" {
        @marks is :spoiled(:no_voter_id)
      } else {
        @marks.is_read_from(row.cell("vote"), listings)
      }
  } else {
    @marks is :spoiled(:unreadable(_))
  }
}

spec fn Marks.is_read_from(self, vote: Str, listings: [Listing]) -> Bool {
  numbers = numbers_in(vote.parts(','))
  match self {
    :choices(choices) => choices.size == numbers.size and every at, choice in choices {
      choice < listings.size and listings[choice].number == numbers[at]
    }
    :spoiled(:unknown_project(number)) =>
      numbers.has(number.bytes) and not listings.any(listing => listing.number == number)
    :spoiled(_) => false
  }
}

spec fn numbers_in(parts: [List<u8>]) -> List<List<u8>> {
  parts.map(part => trimmed(part)).filter(number => number.size > 0)
}

spec fn trimmed(part: [u8]) -> List<u8> {
  if part.utf8() is some(text) { unicode.trim(text).bytes } else { part }
}

// Whether `positions` finds each of the listings by its number, and has no other keys.
spec fn is_index_of(positions: Map<Text, Size>, listings: [Listing]) -> Bool {
  (every listing in listings { positions.has(listing.number) })
    and every number, at in positions { at < listings.size and listings[at].number == number }
}

spec fn starts_other_section(line: Line, rows: Table) -> Bool {
  line.cells() returns cells and rows.is_ended_by(cells)
}

fn parse_slips(rows: Table, listings: [Listing]) -> List<Slip> {
  // A bad ballot mustn't hold up the others, so nothing else stops the run.
  claim fails == any line in rows.lines { starts_other_section(line, rows) }
  claim if succeeds { result.size == rows.lines.size }
  claim if succeeds {
    every at, slip in result { slip.is_read_from(rows.lines[at], rows, listings) }
  }

  var positions = Map<Text, Size>()
  for at, listing in listings {
    invariant every done in 0..at { positions.has(listings[done].number) }
    invariant every number, position in positions {
      position < at and listings[position].number == number
    }

    positions[listing.number] = at
  }

  rows.lines.map(line => parse_slip(rows, line, positions))
}

fn parse_slip(rows: Table, line: Line, positions: Map<Text, Size>) -> Slip {
  claim fails == starts_other_section(line, rows)
  claim every listings: List<Listing> {
    if succeeds and is_index_of(positions, listings) { result.is_read_from(line, rows, listings) }
  }

  cells = line.cells() catch mistake { return unreadable(line, mistake) }
  if rows.is_ended_by(cells) {
    fail line.mistake("this seems to start another section, whose rows can't be counted")
  }

  row = rows.row_of(cells, line) catch mistake { return unreadable(line, mistake) }
  voter_id = row.cell("voter_id")
  marks: Marks = if voter_id == "" {
    :spoiled(:no_voter_id)
  } else {
    parse_vote(row.cell("vote"), positions)
  }

  details = row.details(except: vote_columns)
  Slip { line: line.number, text: line.text, voter_id, marks, details }
}

fn unreadable(line: Line, mistake: Mistake) -> Slip {
  Slip { line: line.number, text: line.text, marks: :spoiled(:unreadable(mistake.message)) }
}

fn parse_vote(vote: Str, positions: Map<Text, Size>) -> Marks {
  claim every listings: List<Listing> {
    if is_index_of(positions, listings) { result.is_read_from(vote, listings) }
  }

  spec numbers = numbers_in(vote.parts(','))
  var choices = List<Size>()
  for part in vote.split(',') {
    invariant choices.size <= numbers.size
      and numbers[choices.size..] == numbers_in(_rest.remaining())
    invariant every at, choice in choices {
      any number, position in positions { number == numbers[at] and position == choice }
    }

    number = unicode.trim(part)
    if number == "" { continue }
    choices.push(positions.get(number) else return :spoiled(:unknown_project(number)))
  }

  :choices(choices)
}
