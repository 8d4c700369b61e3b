// Sums up the outcome for the person who runs the count.
import unicode
import ./city { City }
import ./election { Outcome }
import ./funding { Award, Candidate }
import ./money
import ./names { unaccented_key }
import ./slate { Slate }

pub fn render(city: City, slate: Slate, outcome: Outcome) -> Text {
  // A project that fewer places list than expected may be spelled in two ways.
  var rows: List<List<Text>> = [["Project", "Places", "Votes", "Cost", "Result"]]
  for award in outcome.awards {
    Candidate { project, votes, cost, .. } = award.candidate
    listed = city.projects[project]
    places = "{listed.sources.size} of {city.places.size}"
    rows.push([listed.name, places, "{votes}", money.show(cost), describe(award)])
  }

  spent = outcome.funded_cost()
  left = city.budget - spent
  warnings = unchecked_totals(city) + similar_names(city, slate)
  """
    {warnings}{unicode.format_table(rows, [:left, :right, :right, :right])}
    Ballots: {outcome.counted()} counted, {outcome.refused()} refused
    Funded: {money.show(spent)} of {money.show(city.budget)}, leaving {money.show(left)}
    """
}

// Without num_votes, only a person can tell whether a place's file was cut short.
fn unchecked_totals(city: City) -> Text {
  var ballots_read = List.filled(city.places.size, 0), lines = ""
  for entry in city.entries { ballots_read[entry.place] += 1 }
  for at, place in city.places {
    if place.ballot_count is none {
      lines.add("{place.place_name} has no num_votes. Ballots read: {ballots_read[at]}\n")
    }
  }

  lines
}

// Projects whose names differ only in accents may be one project. Unless their votes all go the
// same way, those may be split, or one spelling may have escaped the delegates' list.
fn similar_names(city: City, slate: Slate) -> Text {
  projects = List<Size>.filled_by(city.projects.size, project => project)
  var lines = ""
  for _, group in projects.group_by(at => unaccented_key(city.projects[at].name)) {
    if group.all(at => slate.heirs[at] == slate.heirs[group[0]]) { continue }
    lines.add("Same project? {group.map(at => city.projects[at].name).join(" / ")}\n")
  }

  lines
}

fn describe(award: Award) -> Str {
  if award.candidate.is_committed { return "committed" }
  if award.is_funded { return "funded" }
  if award.candidate.votes == 0 { "no votes" } else { "too little money left" }
}
