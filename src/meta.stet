// Reads the META section of a polling place's file, which has its settings.
import ./limits { Limits }
import ./money { Amount }
import ./sheet { Detail, Line, Mistake, Table }

pub data Meta {
  place_name: Text,
  budget: Amount,
  limits: Limits,
  // How many rows the other sections should have, if the file says.
  project_count: Size?,
  ballot_count: Size?,
  // The other settings and the notes. Two may have the same name, but then their values differ.
  details: List<Detail>,
}

pub fn parse(section: [Line]) -> Meta {
  var unread = Unread(section)
  place_name = unread.text("subunit")
    else fail Mistake { message: "META needs a subunit, which is the polling place's name" }
  budget = unread.amount("budget") else fail Mistake { message: "META needs a budget" }
  limits = unread.limits()
  project_count = unread.count("num_projects")
  ballot_count = unread.count("num_votes")

  if unread.text("vote_type") is some(kind) and not kind.equals_no_case_ascii("approval") {
    fail Mistake { message: "vote_type is {kind}, but only approval ballots can be counted" }
  }

  // Ignoring a misspelled limit would count the ballots that break it.
  for key, setting in unread.settings {
    if key.starts_with("min_") or key.starts_with("max_") {
      fail Mistake { line: setting.line, message: "{key} isn't a limit that can be checked" }
    }
  }

  others = unread.settings.map((name, setting) => Detail { name, value: setting.value })
  details = Set.of(others + unread.notes).keys()
  Meta { place_name, budget, limits, project_count, ballot_count, details }
}

// Nothing else would notice that one of these was missing.
const optional_checks: [Str] = [
  "min_length", "max_length", "min_sum_cost", "max_sum_cost", "num_projects", "num_votes",
  "vote_type",
]

// Whether a row has the check's key with other punctuation, or with the value in the same cell.
fn is_mistyped(check: Str, key: Str, value: Str) -> Bool {
  (meant, typed) = (letters_and_digits(check), letters_and_digits(key))
  key != check and if value.is_empty() { typed.starts_with(meant) } else { typed == meant }
}

fn letters_and_digits(key: Str) -> List<u8> {
  key.bytes.filter(byte => byte.is_letter() or byte.is_digit())
}

data Setting { line: Size, value: Text }

// Reading a setting removes it, so those that are left have no meaning to this program.
// The notes are the cells in further columns. They're kept apart, so none is taken for a limit.
type Unread { settings: Map<Text, Setting>, notes: List<Detail> }

const columns: [Str] = ["key", "value"]

fn Unread.new(section: [Line]) -> Unread {
  rows = Table(section, columns)
  var settings = Map<Text, Setting>(), notes = List<Detail>()
  for line in rows.lines {
    row = rows.row(line)
    (key, value) = (row.cell("key").lower_ascii(), row.cell("value"))
    if optional_checks.first_where(check => is_mistyped(check, key, value)) is some(meant) {
      fail line.mistake("write this setting as {meant};VALUE")
    }

    for note in row.details(except: columns) {
      notes.push(Detail { name: "{key} ({note.name})", value: note.value })
    }

    if value.is_empty() { continue }
    if settings.has(key) { fail line.mistake("{key} is set twice") }
    settings[key] = Setting { line: line.number, value }
  }

  Unread { settings, notes }
}

fn Unread.text(edit self, key: Str) -> Text? { (try @settings.swap_remove(key)).value }

fn Unread.amount(edit self, key: Str) -> Amount? {
  Setting { line, value } = try @settings.swap_remove(key)
  sheet.amount(value, line)
}

fn Unread.count(edit self, key: Str) -> Size? {
  Setting { line, value } = try @settings.swap_remove(key)
  if value.to_int() is some(number) and Size.of(number) is some(count) { return count }
  fail Mistake { line, message: "\"{value}\" isn't a count" }
}

fn Unread.limits(edit self) -> Limits {
  defaults = Limits {}
  min_length = @count("min_length") else defaults.min_length
  max_length = @count("max_length")
  if max_length is some(most) and min_length > most {
    fail Mistake { message: "min_length is above max_length" }
  }

  min_sum_cost = @amount("min_sum_cost") else defaults.min_sum_cost
  max_sum_cost = @amount("max_sum_cost")
  if max_sum_cost is some(most) and min_sum_cost > most {
    fail Mistake { message: "min_sum_cost is above max_sum_cost" }
  }

  Limits { min_length, max_length, min_sum_cost, max_sum_cost }
}
