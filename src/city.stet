// Puts the polling places together, with one list of projects for them all.
import text_search
import ./ballots { Ballot, Paper, Voter }
import ./election { Election }
import ./limits { Limits }
import ./meta { Meta }
import ./money { Amount }
import ./place { Place, Slip, name_key }
import ./sheet { Detail }
import ./slate { Slate }

// Two files disagree, and only a person can say which is right.
pub data Conflict { message: Text }

pub data Project {
  name: Text,
  cost: Amount,
  sources: List<Source> = [],
  details: List<Detail> = [],
}

pub data Source { place_name: Text, number: Text }

// `place` is a position in the city's places.
pub data Entry { place: Size, slip: Slip }

// Whether the same voter id at two places is the same person.
pub type VoterIds = local | citywide

// Places and projects are sorted by name, so that the order of the files can't change the result.
pub type City {
  pub readonly budget: Amount,
  pub readonly limits: Limits,
  pub readonly places: List<Meta>,
  pub readonly projects: List<Project>,
  pub readonly entries: List<Entry>,
  positions_by_name: Map<Text, Size>,
  // For each place, the citywide position of each project that it lists.
  positions_by_place: List<List<Size>>,
  // What each place sent, for claims to compare the rest with.
  pub readonly sent: ProofOnly<List<Place>>,
}
  claim @places == @sent.map(place => place.meta)
  claim every place in @places { place.budget == @budget and place.limits == @limits }
  claim are_in_order(@sent) and all_agree(@sent)
  // Each ballot is kept just as it was sent, under its own place.
  claim @entries == entries_of(@sent)

// Names are in order of their letters, and accents only break ties.
spec fn rank_of(name: Str) -> (Text, Text) { (text_search.fold(name_key(name)), name_key(name)) }

spec fn are_in_order(places: [Place]) -> Bool {
  every later in 0..places.size {
    every earlier in 0..later {
      rank_of(places[earlier].meta.place_name) <= rank_of(places[later].meta.place_name)
    }
  }
}

// Whether these are two different places in the same election.
spec fn agree(first: Meta, second: Meta) -> Bool {
  name_key(first.place_name) != name_key(second.place_name)
    and first.budget == second.budget
    and first.limits == second.limits
}

spec fn all_agree(places: [Place]) -> Bool {
  every later in 0..places.size {
    every earlier in 0..later { agree(places[earlier].meta, places[later].meta) }
  }
}

spec fn entries_of(places: [Place]) -> List<Entry> {
  last = places.last() else return []
  at = Size.of(places.size - 1) else return []
  entries_of(places[..at]) + last.slips.map(slip => Entry { place: at, slip })
}

pub fn City.new(take places: List<Place>) -> City {
  require places.size > 0
  claim if succeeds {
    result.entries.size == (old places).sum(place => place.slips.size)
  }

  claim if succeeds { is_permutation(result.sent, old places) }

  sort_and_check(edit places)
  (budget, limits) = (places[0].meta.budget, places[0].meta.limits)
  metas = places.map(place => place.meta)

  projects = match_projects(places)
  var positions_by_name = Map<Text, Size>()
  for at, project in projects { positions_by_name[name_key(project.name)] = at }
  positions_by_place = places.map(place => place.listings.map(listing => {
    positions_by_name.get(name_key(listing.name)) else panic("every listing became a project")
  }))

  spec sent = places
  entries = gather_slips(places)
  City {
    budget,
    limits,
    places: metas,
    projects,
    entries,
    positions_by_name,
    positions_by_place,
    sent: proof_only(sent),
  }
}

// Once they're sorted, two files from one place are side by side, so comparing neighbors is enough.
fn sort_and_check(edit places: List<Place>) {
  claim is_permutation(places, old places) and are_in_order(places)
  claim succeeds == all_agree(places)

  places.sort_by(place => alphabetical(place.meta.place_name))
  prove are_in_order(places)
  for at in 1..places.size {
    invariant every later in 0..min(at, places.size) {
      every earlier in 0..later { agree(places[earlier].meta, places[later].meta) }
    }

    check_agreement(places[at - 1].meta, places[at].meta)
  }
}

// Sorts Área before Zona. Accents only decide between names that are otherwise the same.
fn alphabetical(name: Str) -> (Text, Text) {
  claim result == rank_of(name)

  key = name_key(name)
  (text_search.fold(key), key)
}

fn check_agreement(first: Meta, second: Meta) {
  claim succeeds == agree(first, second)

  if name_key(first.place_name) == name_key(second.place_name) {
    fail Conflict { message: "two files are from the polling place {first.place_name}" }
  }

  both = "{first.place_name} and {second.place_name}"
  if first.budget != second.budget { fail Conflict { message: "{both} have different budgets" } }
  if first.limits != second.limits {
    fail Conflict { message: "{both} have different voting limits" }
  }
}

fn match_projects(places: [Place]) -> List<Project> {
  var by_name = Map<Text, Project>()
  for place in places {
    place_name = place.meta.place_name
    for listing in place.listings {
      edit project = by_name.get_or_insert(name_key(listing.name), Project {
        name: listing.name,
        cost: listing.cost,
      })

      if project.cost != listing.cost {
        first = "{money.show(project.cost)} in {project.sources[0].place_name}"
        second = "{money.show(listing.cost)} in {place_name}"
        fail Conflict { message: "\"{project.name}\" costs {first}, but {second}" }
      }

      project.sources.push(Source { place_name, number: listing.number })
      for detail in listing.details { project.details.push_unique(detail) }
    }
  }

  by_name.values().sorted_by(project => alphabetical(project.name))
}

fn gather_slips(take places: List<Place>) -> List<Entry> {
  claim result.size == (old places).sum(place => place.slips.size)
  claim result == entries_of(old places)

  var entries = List<Entry>()
  for at, place in take places {
    for slip in take place.slips { entries.push(Entry { place: at, slip }) }
  }

  entries
}

pub fn City.find_project(self, name: Str) -> Size? { @positions_by_name.get(name_key(name)) }

pub fn City.listed_costs(self) -> List<Amount> { @projects.map(project => project.cost) }

// The election has a ballot for each entry, in the same order.
pub fn City.election(self, take slate: Slate, voter_ids: VoterIds) -> Election {
  claim result.ballots.size == @entries.size and result.budget == @budget

  Election {
    budget: @budget,
    paper: Paper { limits: @limits, costs: @listed_costs() },
    slate,
    ballots: @entries.map(entry => @ballot(entry, voter_ids)),
  }
}

fn City.ballot(self, entry: Entry, voter_ids: VoterIds) -> Ballot {
  match entry.slip.marks {
    :spoiled(damage) => :spoiled(damage)
    :choices(listings) => {
      roll = match voter_ids {
        :local => entry.place
        :citywide => 0
      }

      positions = @positions_by_place[entry.place]
      :marked(Voter { roll, id: entry.slip.voter_id }, listings.map(listing => positions[listing]))
    }
  }
}
