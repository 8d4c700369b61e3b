// Reads the file that one polling place sends.
import unicode
import ./ballots { Damage }
import ./meta { Meta }
import ./money { Amount }
import ./sheet { Detail, Line, Mistake, Table }

pub data Place { meta: Meta, listings: List<Listing>, slips: List<Slip> }

// A project as this place lists it, under its own number.
pub data Listing { number: Text, name: Text, cost: Amount, details: List<Detail> = [] }

// One row of VOTES, with its line's number and text.
pub data Slip {
  line: Size,
  text: Text,
  voter_id: Text = "",
  marks: Marks,
  details: List<Detail> = [],
}

// The choices are positions in the place's listings.
pub type Marks = choices(List<Size>) | spoiled(Damage)

const project_columns: [Str] = ["project_id", "name", "cost"]
const vote_columns: [Str] = ["voter_id", "vote"]

// A place's own results, which the citywide ones replace.
const result_columns: [Str] = ["votes", "score", "selected"]

pub fn parse(file: [u8]) -> Place {
  lines = sheet.lines(file)
  sections = sheet.sections(lines, ["META", "PROJECTS", "VOTES"])
  settings = meta.parse(sections[0])
  listings = parse_listings(sections[1])
  slips = parse_slips(Table(sections[2], vote_columns), listings)

  check_count("num_projects", settings.project_count, listings.size)
  check_count("num_votes", settings.ballot_count, slips.size)
  Place { meta: settings, listings, slips }
}

// A count that doesn't match may be the only sign that a file was cut short.
fn check_count(key: Str, declared: Size?, found: Size) {
  if declared is some(count) and count != found {
    fail Mistake { message: "{key} is {count}, but the file has {found}" }
  }
}

fn parse_listings(section: [Line]) -> List<Listing> {
  rows = Table(section, project_columns)
  var listings = List<Listing>(), numbers = Set<Text>(), names = Set<Text>()
  for line in rows.lines {
    row = rows.row(line)
    (number, name) = (row.cell("project_id"), row.cell("name"))
    if number == "" or name == "" { fail line.mistake("a project needs a project_id and a name") }
    if number.has(',') { fail line.mistake("a project_id can't have a comma") }
    if not numbers.add(number) { fail line.mistake("two projects have the number {number}") }
    if not names.add(name_key(name)) { fail line.mistake("two projects are named \"{name}\"") }

    cost = sheet.amount(row.cell("cost"), line.number)
    details = row.details(except: project_columns + result_columns)
    listings.push(Listing { number, name, cost, details })
  }

  listings
}

// Names that differ only in case or spacing have the same key.
pub fn name_key(name: Str) -> Text {
  unicode.name_key(name.replace("\u{a0}", " ").words().list().join(" "))
}

// This can't fail, since a bad ballot mustn't hold up the others.
fn parse_slips(rows: Table, listings: [Listing]) -> List<Slip> {
  claim result.size == rows.lines.size
  claim every at, slip in result { slip.line == rows.lines[at].number }

  var positions = Map<Text, Size>()
  for at, listing in listings { positions[listing.number] = at }
  rows.lines.map(line => parse_slip(rows, line, positions))
}

fn parse_slip(rows: Table, line: Line, positions: Map<Text, Size>) -> Slip {
  row = rows.row(line) catch mistake {
    return Slip {
      line: line.number,
      text: line.text,
      marks: :spoiled(:unreadable(mistake.message)),
    }
  }

  voter_id = row.cell("voter_id")
  marks: Marks = if voter_id == "" {
    :spoiled(:no_voter_id)
  } else {
    parse_vote(row.cell("vote"), positions)
  }

  details = row.details(except: vote_columns)
  Slip { line: line.number, text: line.text, voter_id, marks, details }
}

fn parse_vote(vote: Str, positions: Map<Text, Size>) -> Marks {
  var choices = List<Size>()
  for part in vote.split(',') {
    number = unicode.trim(part)
    if number == "" { continue }
    choices.push(positions.get(number) else return :spoiled(:unknown_project(number)))
  }

  :choices(choices)
}
