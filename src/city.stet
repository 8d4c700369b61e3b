// Puts the polling places together, with one list of projects for them all.
import ./agreement { all_agree, are_in_order, sort_and_check }
import ./ballots { Ballot }
import ./catalog { Catalog }
import ./corrections { Correction, are_all_recorded, find_corrections }
import ./election { Election }
import ./entries { Entry, VoterIds, entries_of, gather_slips }
import ./limits { Limits }
import ./listing { Listing }
import ./matching {
  Link, Project, are_links_of, are_projects_of, check_names, costs_agree, index_by_name,
  is_index_of, link_listings, match_projects, names_differ,
}
import ./meta { Meta }
import ./money { Amount }
import ./names { name_key }
import ./place { Place }
import ./slate { Slate }

// Places and projects are sorted by name, so that the order of the files can't change the result.
pub type City {
  pub readonly budget: Amount,
  pub readonly limits: Limits,
  pub readonly places: List<Meta>,
  pub readonly projects: List<Project>,
  pub readonly entries: List<Entry>,
  pub readonly has_catalog: Bool,
  pub readonly corrections: List<Correction>,
  positions_by_name: Map<Text, Size>,
  // For each place, a link for each of its listings.
  links_by_place: List<List<Link>>,
  // What each place sent and what the catalog said, for claims to compare the rest with.
  pub readonly sent: ProofOnly<List<Place>>,
  pub readonly catalog: ProofOnly<Catalog>,
}
  claim @places == @sent.map(place => place.meta)
  claim every place in @places { place.budget == @budget and place.limits == @limits }
  claim are_in_order(@sent) and all_agree(@sent)
  claim if @has_catalog { names_differ(@sent, @catalog) } else { @corrections.is_empty() }
  // Each ballot is kept just as it was sent, under its own place.
  claim @entries == entries_of(@sent)
  claim are_projects_of(@projects, @sent, @catalog) and is_index_of(@positions_by_name, @projects)
  claim @links_by_place.size == @sent.size and every at, place in @sent {
    are_links_of(@links_by_place[at], place, @projects, @catalog)
  }
  // No listing is counted under another name or cost without a record of it.
  claim are_all_recorded(@corrections, @sent, @links_by_place, @projects)

pub fn City.new(take places: List<Place>, given: Catalog? = none) -> City {
  require places.size > 0
  claim if succeeds { is_permutation(result.sent, old places) }
  spec rules = given else Catalog()
  claim if succeeds { identical(result.catalog, rules) }
  claim if succeeds { result.has_catalog == (given is not none) }
  claim succeeds
    == (all_agree(old places)
      and (given is none or names_differ(old places, rules))
      and costs_agree(old places, rules))

  has_catalog = given is not none
  catalog = given else Catalog()
  sort_and_check(edit places)

  // With no catalog, a name that's listed twice was refused when its file was read.
  if has_catalog {
    for place in places { check_names(place, catalog) }
  }

  (budget, limits) = (places[0].meta.budget, places[0].meta.limits)
  metas = places.map(place => place.meta)

  projects = match_projects(places, catalog)
  positions_by_name = index_by_name(projects)
  links_by_place = places.map(place => link_listings(place, catalog, positions_by_name))
  corrections: List<Correction> = if has_catalog {
    find_corrections(places, links_by_place, projects)
  } else {
    []
  }

  spec sent = places
  entries = gather_slips(places)
  City {
    budget,
    limits,
    places: metas,
    projects,
    entries,
    has_catalog,
    corrections,
    positions_by_name,
    links_by_place,
    sent: proof_only(sent),
    catalog: proof_only(catalog),
  }
}

pub fn City.find_project(self, name: Str) -> Size? {
  claim every at, project in @projects {
    (result == at) == (name_key(project.name) == name_key(name))
  }

  claim if result is some(at) { at < @projects.size }

  @positions_by_name.get(name_key(name))
}

pub fn City.listed_costs(self) -> List<Amount> { @projects.map(project => project.cost) }

spec fn cents_of(choices: [Size], listings: [Listing]) -> Int {
  choices.sum(choice => if choice < listings.size { listings[choice].cost.units } else { 0 })
}

// Whether the ballot has the entry's voter, its choices in citywide positions and their cost at its
// own place, or else its damage.
pub spec fn City.is_same_ballot(self, ballot: Ballot, entry: Entry, voter_ids: VoterIds) -> Bool {
  match entry.slip.marks {
    :spoiled(damage) => ballot is :spoiled(kept) and kept == damage
    :choices(local) => ballot is :marked(voter, citywide, cents)
      and voter.id == entry.slip.voter_id
      and voter.roll == (if voter_ids is :local { entry.place } else { 0 })
      and entry.place < @sent.size
      and cents == cents_of(local, @sent[entry.place].listings)
      and citywide.size == local.size
      and every at, project in citywide {
        place = @sent[entry.place]
        project < @projects.size
          and local[at] < place.listings.size
          and @projects[project].matches(place.listings[local[at]], place, @catalog)
      }
  }
}

// The election has a ballot for each entry, in the same order.
pub fn City.election(self, take slate: Slate, voter_ids: VoterIds) -> Election {
  claim result.ballots.size == @entries.size and result.budget == @budget
  claim every at, ballot in result.ballots { @is_same_ballot(ballot, @entries[at], voter_ids) }
  claim result.limits == @limits and result.slate == old slate

  // Whatever the catalog says, a ballot is within the limits just if it was in its own place's
  // file.
  claim every at, ballot in result.ballots {
    entry = @entries[at]
    if names_differ(@sent, @catalog)
        and entry.slip.marks is :choices(local)
        and ballot is :marked(_, choices, cents) {
      @limits.allows(choices, cents)
        == @limits.allows(local, cents_of(local, @sent[entry.place].listings))
    }
  }

  Election {
    budget: @budget,
    limits: @limits,
    slate,
    ballots: @entries.map(entry => @ballot(entry, voter_ids)),
  }
}

fn City.ballot(self, entry: Entry, voter_ids: VoterIds) -> Ballot {
  claim @is_same_ballot(result, entry, voter_ids)

  entry.ballot(@links_by_place[entry.place], voter_ids)
}
