// Finds the listings that the catalog has counted under another name or cost than they were sent
// with.
import ./listing { Listing, PlacedListing }
import ./matching { Link, Project }
import ./names { name_key }
import ./place { Place }

// A listing, as it was sent, whose project has another name or cost.
pub data Correction { sent: PlacedListing, project: Size }

// Whether the project has the name and cost that the listing was sent with, or there's a record.
spec fn is_recorded(
  corrections: [Correction],
  listing: Listing,
  place: Place,
  project: Size,
  projects: [Project],
) -> Bool {
  sent = PlacedListing { place_name: place.meta.place_name, listing }
  projects.get(project) is some(counted)
    and ((name_key(counted.name) == name_key(listing.name) and counted.cost == listing.cost)
      or corrections.has(Correction { sent, project }))
}

pub spec fn are_all_recorded(
  corrections: [Correction],
  places: [Place],
  links: [List<Link>],
  projects: [Project],
) -> Bool {
  every at, place in places {
    every row, listing in place.listings {
      at < links.size
        and row < links[at].size
        and is_recorded(corrections, listing, place, links[at][row].project, projects)
    }
  }
}

pub fn find_corrections(
  places: [Place],
  links: [List<Link>],
  projects: [Project],
) -> List<Correction> {
  claim are_all_recorded(result, places, links, projects)

  var corrections = List<Correction>()
  for at, place in places {
    for row, listing in place.listings {
      project = links[at][row].project
      counted = projects[project]
      if counted.cost != listing.cost or name_key(counted.name) != name_key(listing.name) {
        sent = PlacedListing { place_name: place.meta.place_name, listing }
        corrections.push(Correction { sent, project })
      }
    }
  }

  corrections
}
