// Writes a catalog to start from, with a row for each project that each polling place lists.
import ./city
import ./names { alphabetical }
import ./place { Listing, Place }
import ./row_writer { add_row }

const columns: List<Text> = [
  "polling_place", "project_id", "name", "cost", "name_as_sent", "cost_as_sent",
]

// The places must agree as they must for a count, apart from their projects.
pub fn render(take places: List<Place>) -> Text {
  city.sort_and_check(edit places)
  var rows = List<(Text, Listing)>()
  for place in places {
    for listing in place.listings { rows.push((place.meta.place_name, listing)) }
  }

  // The sort is stable, so listings of one name stay in order of place and row.
  rows.sort_by(((_, listing)) => alphabetical(listing.name))

  var file = ""
  add_row(edit file, columns)
  for (place_name, listing) in rows {
    add_row(edit file, [place_name, listing.number, "", "", listing.name, "{listing.cost}"])
  }

  file
}
