// Sums up the outcome for the person who runs the count.
import unicode
import ./city { City }
import ./election { Outcome }
import ./funding { Award, Candidate }
import ./money
import ./place { name_key }

pub fn render(city: City, outcome: Outcome) -> Text {
  // A project that fewer places list than expected may be spelled in two ways.
  var rows: List<List<Text>> = [["Project", "Places", "Votes", "Cost", "Result"]]
  for award in outcome.awards {
    Candidate { project, votes, cost, .. } = award.candidate
    listed = city.projects[project]
    places = "{listed.sources.size} of {city.places.size}"
    rows.push([listed.name, places, "{votes}", money.show(cost), describe(award)])
  }

  spent = outcome.funded_cost()
  left = city.budget - spent
  warnings = unchecked_totals(city) + similar_names(city, outcome.awards)
  """
    {warnings}{unicode.format_table(rows, [:left, :right, :right, :right])}
    Ballots: {outcome.counted()} counted, {outcome.refused()} refused
    Funded: {money.show(spent)} of {money.show(city.budget)}, leaving {money.show(left)}
    """
}

// Without num_votes, only a person can tell whether a place's file was cut short.
fn unchecked_totals(city: City) -> Text {
  var ballots_read = List.filled(city.places.size, 0), lines = ""
  for entry in city.entries { ballots_read[entry.place] += 1 }
  for at, place in city.places {
    if place.ballot_count is none {
      lines.add("{place.place_name} has no num_votes. Ballots read: {ballots_read[at]}\n")
    }
  }

  lines
}

// Standing projects whose names differ only in accents may be one project, with its votes split.
fn similar_names(city: City, awards: [Award]) -> Text {
  standing = awards.map(award => award.candidate.project).sorted()
  names = standing.map(project => city.projects[project].name)
  var lines = ""
  for _, group in names.group_by(name => without_accents(name_key(name))) {
    if group.size > 1 { lines.add("Same project? {group.join(" / ")}\n") }
  }

  lines
}

fn without_accents(name: Str) -> Text {
  apart = unicode.nfd(name)
  unicode.split_where(apart, character => unicode.category(character) is :nonspacing_mark).join("")
}

fn describe(award: Award) -> Str {
  if award.candidate.is_committed { return "committed" }
  if award.is_funded { return "funded" }
  if award.candidate.votes == 0 { "no votes" } else { "too little money left" }
}
