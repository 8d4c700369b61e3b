// Sums up the outcome for the person who runs the count.
import unicode
import ./city { City }
import ./election { Outcome }
import ./funding { Award, Candidate }
import ./money

pub fn render(city: City, outcome: Outcome) -> Text {
  // A project that fewer places list than expected may be spelled in two ways.
  var rows: List<List<Text>> = [["Project", "Places", "Votes", "Cost", "Result"]]
  for award in outcome.awards {
    Candidate { project, votes, cost } = award.candidate
    listed = city.projects[project]
    places = "{listed.sources.size} of {city.places.size}"
    rows.push([listed.name, places, "{votes}", money.show(cost), describe(award)])
  }

  spent = outcome.funded_cost()
  left = city.budget - spent
  """
    {unicode.format_table(rows, [:left, :right, :right, :right])}
    Ballots: {outcome.counted()} counted, {outcome.refused()} refused
    Funded: {money.show(spent)} of {money.show(city.budget)}, leaving {money.show(left)}
    """
}

fn describe(award: Award) -> Str {
  if award.is_funded { return "funded" }
  if award.candidate.votes == 0 { "no votes" } else { "too little money left" }
}
