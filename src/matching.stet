// Matches the places' listings by name, after the catalog's renaming, into citywide projects.
import ./agreement { Conflict }
import ./catalog { Catalog }
import ./listing { Listing, ListingId }
import ./money { Amount }
import ./names { alphabetical, name_key, rank_of }
import ./place { Place }
import ./sheet { Detail }

pub data Project {
  name: Text,
  cost: Amount,
  sources: List<ListingId> = [],
  details: Set<Detail> = Set(),
}

// The key of the name that a place's listing is counted under.
spec fn key_of(listing: Listing, place: Place, catalog: Catalog) -> Text {
  name_key(catalog.name_of(place.meta.place_name, listing))
}

// The cost that a place's listing is counted at.
spec fn cost_of(listing: Listing, place: Place, catalog: Catalog) -> Amount {
  catalog.settled_cost(key_of(listing, place, catalog)) else listing.cost
}

spec fn has_no_name_twice(place: Place, catalog: Catalog) -> Bool {
  place.listings.all_distinct(listing => key_of(listing, place, catalog))
}

pub spec fn names_differ(places: [Place], catalog: Catalog) -> Bool {
  every place in places { has_no_name_twice(place, catalog) }
}

pub fn check_names(place: Place, catalog: Catalog) {
  claim succeeds == has_no_name_twice(place, catalog)

  place_name = place.meta.place_name
  var positions = Map<Text, Size>()
  for at, listing in place.listings {
    invariant every done in 0..at {
      positions.get(key_of(place.listings[done], place, catalog)) == done
    }

    invariant every key, done in positions {
      done < at and key == key_of(place.listings[done], place, catalog)
    }

    name = catalog.name_of(place_name, listing)
    key = name_key(name)
    if positions.get(key) is some(first) {
      both = "projects {place.listings[first].number} and {listing.number} of {place_name}"
      fail Conflict { message: "{both} are both named \"{name}\"" }
    }

    positions[key] = at
  }
}

pub spec fn Project.matches(self, listing: Listing, place: Place, catalog: Catalog) -> Bool {
  name_key(@name) == key_of(listing, place, catalog) and @cost == cost_of(listing, place, catalog)
}

spec fn Project.is_listed_in(self, places: [Place], catalog: Catalog) -> Bool {
  any place in places {
    any listing in place.listings {
      @name == catalog.name_of(place.meta.place_name, listing)
        and @cost == cost_of(listing, place, catalog)
    }
  }
}

// Whether there's one project for each resulting name, with its cost, in alphabetical order.
pub spec fn are_projects_of(projects: [Project], places: [Place], catalog: Catalog) -> Bool {
  projects.all_distinct(project => name_key(project.name))
    and (every project in projects { project.is_listed_in(places, catalog) })
    and (every place in places {
      every listing in place.listings {
        any project in projects { project.matches(listing, place, catalog) }
      }
    })
    and every later in 0..projects.size {
      every earlier in 0..later {
        rank_of(projects[earlier].name) <= rank_of(projects[later].name)
      }
    }
}

pub spec fn costs_agree(places: [Place], catalog: Catalog) -> Bool {
  every here in places {
    every there in places {
      every first in here.listings {
        every second in there.listings {
          if key_of(first, here, catalog) == key_of(second, there, catalog) {
            cost_of(first, here, catalog) == cost_of(second, there, catalog)
          }
        }
      }
    }
  }
}

spec fn has_match(
  by_name: Map<Text, Project>,
  listing: Listing,
  place: Place,
  catalog: Catalog,
) -> Bool {
  by_name.get(key_of(listing, place, catalog)) is some(project)
    and project.matches(listing, place, catalog)
}

pub fn match_projects(places: [Place], catalog: Catalog) -> List<Project> {
  claim succeeds == costs_agree(places, catalog)
  claim if succeeds { are_projects_of(result, places, catalog) }

  var by_name = Map<Text, Project>()
  for places_done, place in places {
    invariant every key, project in by_name {
      key == name_key(project.name) and project.is_listed_in(places, catalog)
    }

    invariant every at in 0..places_done {
      every listing in places[at].listings { has_match(by_name, listing, places[at], catalog) }
    }

    place_name = place.meta.place_name
    for listings_done, listing in place.listings {
      invariant every key, project in by_name {
        key == name_key(project.name) and project.is_listed_in(places, catalog)
      }

      invariant every at in 0..places_done {
        every done in places[at].listings { has_match(by_name, done, places[at], catalog) }
      }

      invariant every at in 0..listings_done {
        has_match(by_name, place.listings[at], place, catalog)
      }

      name = catalog.name_of(place_name, listing)
      key = name_key(name)
      cost = catalog.settled_cost(key) else listing.cost
      edit project = by_name.get_or_insert(key, Project { name, cost })
      if project.cost != cost {
        first = "{money.show(project.cost)} in {project.sources[0].place_name}"
        second = "{money.show(cost)} in {place_name}"
        fail Conflict { message: "\"{project.name}\" costs {first}, but {second}" }
      }

      project.sources.push(ListingId { place_name, number: listing.number })
      project.details.extend(listing.details)
    }
  }

  by_name.values().sorted_by(project => alphabetical(project.name))
}

pub spec fn is_index_of(positions: Map<Text, Size>, projects: [Project]) -> Bool {
  (every project in projects { positions.has(name_key(project.name)) })
    and every key, at in positions { at < projects.size and name_key(projects[at].name) == key }
}

pub fn index_by_name(projects: [Project]) -> Map<Text, Size> {
  claim is_index_of(result, projects)

  var positions = Map<Text, Size>()
  for at, project in projects { positions[name_key(project.name)] = at }

  positions
}

// What choosing a listing means: a citywide project's position, and the cost that the voter saw.
pub data Link { project: Size, listed_cost: Amount }

// Whether each listing's link has the listing's own cost, and leads to the project with its
// resulting name and cost.
pub spec fn are_links_of(
  links: [Link],
  place: Place,
  projects: [Project],
  catalog: Catalog,
) -> Bool {
  links.size == place.listings.size and every at, link in links {
    link.listed_cost == place.listings[at].cost
      and link.project < projects.size
      and projects[link.project].matches(place.listings[at], place, catalog)
  }
}

pub fn link_listings(place: Place, catalog: Catalog, positions: Map<Text, Size>) -> List<Link> {
  place.listings.map(listing => {
    name = catalog.name_of(place.meta.place_name, listing)
    project = positions.get(name_key(name)) else panic("every listing became a project")
    Link { project, listed_cost: listing.cost }
  })
}
