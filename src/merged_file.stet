// Writes the whole election and its outcome as one file.
import ./ballots { Refusal, Verdict }
import ./city { City }
import ./corrections { Correction }
import ./election { Outcome }
import ./entries { Entry }
import ./funding { Award, Candidate }
import ./layout { FirstKey, Section }
import ./listing { PlacedListing }
import ./meta { Meta }
import ./row_writer { add_row }
import ./sheet { Detail }
import ./slate { Slate }

// The cells are for the section's own columns, and the details go in further ones.
data Row { cells: List<Text>, details: List<Detail> = [] }

pub fn render(city: City, slate: Slate, outcome: Outcome) -> Text {
  BallotRows { counted, refused } = take ballot_rows(city, outcome.verdicts)
  own_settings = meta_rows(city, outcome)
  settings = own_settings + carried_settings(city.places, own_settings.map(row => row[0]))

  var file = ""
  for section in layout.sections(city.has_catalog) {
    match section {
      :meta => add_section(edit file, section, settings.map(cells => Row { cells }))
      :projects => add_section(edit file, section, project_rows(city, outcome.awards))
      :changes => add_section(edit file, section, change_rows(city, slate))
      :catalog => add_section(edit file, section, catalog_rows(city.corrections))
      :votes => add_section(edit file, section, counted)
      :refused => add_section(edit file, section, refused)
    }
  }

  file
}

fn add_section(edit file: Text, section: Section, rows: [Row]) {
  var carried = Set<Text>()
  for row in rows {
    for detail in row.details { carried.add(detail.name) }
  }

  add_row(edit file, [section.heading])
  add_row(edit file, header(section.columns(), carried.keys()))
  for row in rows { add_row(edit file, row.cells + row.carried_cells(carried)) }
}

fn header(columns: [Text], carried: [Text]) -> List<Text> { columns + free_names(carried, columns) }

// Returns the names, each changed if need be to differ from the taken ones and the earlier ones.
fn free_names(wanted: [Text], taken: [Text]) -> List<Text> {
  var used = Set.of(taken), names = List<Text>()

  // Many notes may want one name, so each search goes on from where the last one ended.
  var last_tried = Map<Text, Text>()
  for original in wanted {
    edit name = last_tried.get_or_insert(original, original)
    while not used.add(name) { name = "local_{name}" }
    names.push(name)
  }

  names
}

// A project has several values if its polling places describe it differently.
fn Row.carried_cells(self, names: Set<Text>) -> List<Text> {
  var values = Map<Text, List<Text>>()
  for detail in @details { values.get_or_insert(detail.name, []).push(detail.value) }
  names.map(name => values.get(name)?.join(" | ") else "")
}

// A project's number in the merged file.
fn project_id(project: Size) -> Text { "{project + 1}" }

fn first_value(key: FirstKey, city: City, outcome: Outcome) -> Text {
  match key {
    :polling_places => city.places.map(place => place.place_name).join(",")
    :vote_type => "approval"
    :rule => "greedy"
    :budget => "{city.budget}"
    :funded_cost => "{outcome.funded_cost()}"
    :num_projects => "{outcome.awards.size}"
    :num_votes => "{outcome.counted()}"
    :num_refused => "{outcome.refused()}"
    :min_length_as_cast => "{city.limits.min_length}"
  }
}

fn meta_rows(city: City, outcome: Outcome) -> List<List<Text>> {
  var rows = List<List<Text>>()
  for key in FirstKey.all { rows.push([key.name, first_value(key, city, outcome)]) }

  // The limits have new keys, since a ballot that has been rewritten needn't meet them.
  limits = city.limits
  if limits.max_length is some(most) { rows.push(["max_length_as_cast", "{most}"]) }
  if limits.min_sum_cost > 0 { rows.push(["min_sum_cost_as_cast", "{limits.min_sum_cost}"]) }
  if limits.max_sum_cost is some(most) { rows.push(["max_sum_cost_as_cast", "{most}"]) }

  committed = outcome.awards.map(award => award.candidate).filter(entry => entry.is_committed)
  if not committed.is_empty() {
    rows.push(["committed", ids_cell(committed.map(entry => entry.project))])
  }

  rows
}

// A setting that every place shares is written once. Any other is written under its place's name.
fn carried_settings(places: [Meta], taken_keys: [Text]) -> List<List<Text>> {
  // No place has the same detail twice, so this counts places.
  var times_set = Map<Detail, Int>()
  for place in places {
    for detail in place.details { times_set.increment(detail) }
  }

  var rows = Set<(Text, Text)>()
  for place in places {
    for detail in place.details {
      is_shared = times_set.get(detail) == places.size and not taken_keys.has(detail.name)
      key = if is_shared { detail.name } else { "{place.place_name}:{detail.name}" }
      rows.add((key, detail.value))
    }
  }

  sorted = rows.keys().sorted()
  keys = free_names(sorted.map(row => row.0), taken_keys)
  List.filled_by(sorted.size, at => [keys[at], sorted[at].1])
}

// Whether the row starts with the project's number and name.
spec fn Row.is_for_project(self, project: Size, city: City) -> Bool {
  project < city.projects.size
    and @cells.size == 6
    and @cells[0] == signed_decimal(project + 1)
    and @cells[1] == city.projects[project].name
}

fn project_rows(city: City, awards: [Award]) -> List<Row> {
  claim result.size == awards.size
  claim every at, row in result {
    candidate = awards[at].candidate
    row.is_for_project(candidate.project, city)
      and row.cells[2] == "{candidate.cost}"
      and row.cells[3] == "{candidate.votes}"
      and row.cells[4] == if awards[at].is_funded { "1" } else { "0" }
  }

  awards.map(award => {
    Candidate { project, votes, cost, .. } = award.candidate
    project_row(city, project, ["{cost}", "{votes}", "{Int(award.is_funded)}"])
  })
}

fn change_rows(city: City, slate: Slate) -> List<Row> {
  var rows = List<Row>()
  for project, heir in slate.heirs {
    if slate.is_standing(project) { continue }
    action = if heir is none { "withdrawn" } else { "merged" }
    into = heir.map(project_id) else ""
    rows.push(project_row(city, project, ["{city.projects[project].cost}", action, into]))
  }

  rows
}

fn project_row(city: City, project: Size, results: [Text]) -> Row {
  listed = city.projects[project]
  listed_as = listed.sources.map(source => "{source.place_name}:{source.number}").join(",")
  Row {
    cells: [project_id(project), listed.name] + results + [listed_as],
    details: listed.details.keys(),
  }
}

fn catalog_rows(corrections: [Correction]) -> List<Row> {
  claim result.size == corrections.size
  claim every at, row in result {
    Correction { sent: PlacedListing { place_name, listing }, project } = corrections[at]
    row.cells
      == [place_name, listing.number, listing.name, "{listing.cost}", signed_decimal(project + 1)]
  }

  corrections.map(correction => {
    Correction { sent: PlacedListing { place_name, listing }, project } = correction
    Row { cells: [place_name, listing.number, listing.name, "{listing.cost}", project_id(project)] }
  })
}

data BallotRows { counted: List<Row> = [], refused: List<Row> = [] }

// Whether the row says where the entry's ballot came from, and gives this verdict on it.
spec fn Row.is_for_ballot(self, entry: Entry, verdict: Verdict, city: City) -> Bool {
  entry.place < city.places.size
    and @cells.size >= 4
    and @cells[0] == city.places[entry.place].place_name
    and @cells[1] == "{entry.slip.line}"
    and @cells[2] == entry.slip.voter_id
    and match verdict {
      :counted(projects) => @cells[3..] == [ids_cell(projects)] and @details == entry.slip.details
      :refused(refusal) => @cells[3..] == [reason(refusal), entry.slip.text]
    }
}

spec fn counted_in(verdicts: [Verdict]) -> Int { verdicts.count(verdict => verdict is :counted(_)) }

// Whether the ballot at this position is in its section, just after the earlier ones there.
spec fn BallotRows.lists(self, at: Int, verdicts: [Verdict], city: City) -> Bool {
  if not (0 <= at < verdicts.size and at < city.entries.size) { return false }
  earlier = counted_in(verdicts[..at])
  found = if verdicts[at] is :counted(_) {
    @counted.get(earlier)
  } else {
    @refused.get(at - earlier)
  }

  found is some(row) and row.is_for_ballot(city.entries[at], verdicts[at], city)
}

fn ballot_rows(city: City, verdicts: [Verdict]) -> BallotRows {
  require verdicts.size == city.entries.size
  claim result.counted.size + result.refused.size == city.entries.size
  claim result.counted.size == verdicts.count(verdict => verdict is :counted(_))
  claim every at in 0..verdicts.size { result.lists(at, verdicts, city) }

  var rows = BallotRows {}
  for at, verdict in verdicts {
    invariant rows.counted.size == counted_in(verdicts[..at])
      and rows.counted.size + rows.refused.size == at
    invariant every done in 0..at { rows.lists(done, verdicts, city) }

    Entry { place, slip } = city.entries[at]
    origin: List<Text> = [city.places[place].place_name, "{slip.line}", slip.voter_id]
    match verdict {
      :counted(projects) => {
        rows.counted.push(Row { cells: origin + [ids_cell(projects)], details: slip.details })
      }
      :refused(refusal) => rows.refused.push(Row { cells: origin + [reason(refusal), slip.text] })
    }
  }

  rows
}

fn ids_cell(projects: [Size]) -> Text { projects.sorted().map(project_id).join(",") }

fn reason(refusal: Refusal) -> Text {
  match refusal {
    :spoiled(:unreadable(why)) => "its row can't be read: {why}"
    :spoiled(:no_voter_id) => "it has no voter_id"
    :spoiled(:unknown_project(number)) => "its polling place has no project {number}"
    :outside_limits(breach) => breach.message
    :already_voted => "its voter had already voted"
    :all_withdrawn => "all of its projects were withdrawn"
  }
}
