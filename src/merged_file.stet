// Writes the whole election and its outcome as one file.
import csv
import ./ballots { Refusal, Verdict }
import ./city { City }
import ./election { Outcome }
import ./funding { Award }
import ./slate { Slate }

type Rows = List<List<Text>>

const project_columns: List<Text> = ["project_id", "name", "cost", "votes", "selected", "listed_as"]
const change_columns: List<Text> = ["project_id", "name", "cost", "action", "into", "listed_as"]
const vote_columns: List<Text> = ["polling_place", "line", "voter_id", "vote"]
const refusal_columns: List<Text> = ["polling_place", "line", "voter_id", "reason", "as_sent"]

pub fn render(city: City, slate: Slate, outcome: Outcome) -> Text {
  BallotRows { counted, refused } = take ballot_rows(city, outcome.verdicts)

  var file = ""
  add_section(edit file, "META", ["key", "value"], meta_rows(city, outcome))
  add_section(edit file, "PROJECTS", project_columns, project_rows(city, outcome.awards))
  add_section(edit file, "CHANGES", change_columns, change_rows(city, slate))
  add_section(edit file, "VOTES", vote_columns, counted)
  add_section(edit file, "REFUSED", refusal_columns, refused)
  file
}

fn add_section(edit file: Text, heading: Str, columns: [Text], rows: Rows) {
  add_row(edit file, [heading])
  add_row(edit file, columns)
  for row in rows { add_row(edit file, row) }
}

const formula_signs = ascii_set("=+-@")

// A spreadsheet mustn't run a ballot's text as a formula. The writer that prevents that also quotes
// all of a row that has a comma, as most ballots do, so it only gets the rows that may need it.
fn add_row(edit file: Text, row: [Text]) {
  if row.any(cell => cell.find_in(formula_signs) is not none) {
    var writer = csv.Writer.for_people(';', line_ending: :lf)
    writer.write_row(row)
    file.add(writer.take_text())
  } else {
    csv.add_exact_row(edit file, row, ';', line_ending: :lf)
  }
}

// A project's number in the merged file.
pub fn project_id(project: Size) -> Text { "{project + 1}" }

fn meta_rows(city: City, outcome: Outcome) -> Rows {
  var rows: Rows = [
    ["polling_places", city.place_names.join(",")],
    ["vote_type", "approval"],
    ["rule", "greedy"],
    ["budget", "{city.budget}"],
    ["funded_cost", "{outcome.funded_cost()}"],
    ["num_projects", "{outcome.awards.size}"],
    ["num_votes", "{outcome.counted()}"],
    ["num_refused", "{outcome.refused()}"],
  ]

  // These have new keys, since a ballot that has been rewritten needn't meet them.
  limits = city.limits
  rows.push(["min_length_as_cast", "{limits.min_length}"])
  if limits.max_length is some(most) { rows.push(["max_length_as_cast", "{most}"]) }
  if limits.min_sum_cost > 0 { rows.push(["min_sum_cost_as_cast", "{limits.min_sum_cost}"]) }
  if limits.max_sum_cost is some(most) { rows.push(["max_sum_cost_as_cast", "{most}"]) }
  rows
}

fn project_rows(city: City, awards: [Award]) -> Rows {
  awards.map(award => {
    funding.Candidate { project, votes, cost } = award.candidate
    name = city.projects[project].name
    [
      project_id(project),
      name,
      "{cost}",
      "{votes}",
      "{Int(award.is_funded)}",
      listed_as(city, project),
    ]
  })
}

fn change_rows(city: City, slate: Slate) -> Rows {
  var rows: Rows = []
  for project, heir in slate.heirs {
    if slate.is_standing(project) { continue }
    action = if heir is none { "withdrawn" } else { "merged" }
    into = heir.map(project_id) else ""
    listed = city.projects[project]
    rows.push([
      project_id(project),
      listed.name,
      "{listed.cost}",
      action,
      into,
      listed_as(city, project),
    ])
  }

  rows
}

fn listed_as(city: City, project: Size) -> Text {
  city.projects[project].sources.map(source => "{source.place_name}:{source.number}").join(",")
}

data BallotRows { counted: Rows = [], refused: Rows = [] }

fn ballot_rows(city: City, verdicts: [Verdict]) -> BallotRows {
  require verdicts.size == city.entries.size
  claim result.counted.size + result.refused.size == city.entries.size
  claim result.counted.size == verdicts.count(verdict => verdict is :counted(_))

  var rows = BallotRows {}
  for at, verdict in verdicts {
    entry = city.entries[at]
    (place_name, line, voter_id) =
      (city.place_names[entry.place], "{entry.slip.line}", entry.slip.voter_id)
    match verdict {
      :counted(projects) =>
        rows.counted.push([place_name, line, voter_id, projects.sorted().map(project_id).join(",")])
      :refused(refusal) =>
        rows.refused.push([place_name, line, voter_id, reason(refusal), entry.slip.text])
    }
  }

  rows
}

fn reason(refusal: Refusal) -> Text {
  match refusal {
    :spoiled(:unreadable(why)) => "its row can't be read: {why}"
    :spoiled(:no_voter_id) => "it has no voter_id"
    :spoiled(:unknown_project(number)) => "its polling place has no project {number}"
    :outside_limits(breach) => breach.message
    :already_voted => "its voter had already voted"
    :all_withdrawn => "all of its projects were withdrawn"
  }
}
