// Writes what --listings prints, which is a catalog to start from, with a row for each listing.
import ./agreement
import ./listing { PlacedListing }
import ./names { alphabetical }
import ./place { Place }
import ./row_writer { add_row }

const columns: List<Text> = [
  "polling_place", "project_id", "name", "cost", "name_as_sent", "cost_as_sent",
]

// The places must agree as they must for a count, apart from their projects.
pub fn render(take places: List<Place>) -> Text {
  agreement.sort_and_check(edit places)
  var rows = List<PlacedListing>()
  for place in places {
    for listing in place.listings {
      rows.push(PlacedListing { place_name: place.meta.place_name, listing })
    }
  }

  // The sort is stable, so listings of one name stay in order of place and row.
  rows.sort_by(row => alphabetical(row.listing.name))

  var file = ""
  add_row(edit file, columns)
  for PlacedListing { place_name, listing } in rows {
    add_row(edit file, [place_name, listing.number, "", "", listing.name, "{listing.cost}"])
  }

  file
}
