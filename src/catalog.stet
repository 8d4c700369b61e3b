// Reads the catalog, which gives listings other names and settles projects' costs.
import csv
import ./listing { Listing, ListingId, PlacedListing }
import ./money { Amount }
import ./names { name_key }
import ./place { Place }
import ./sheet { Line, Row, Table }

pub type Catalog {
  // The names that replace listings' own.
  names: Map<ListingId, Text>,
  // The settled costs, by the key of the project's name.
  costs: Map<Text, Amount>,
}

// An empty catalog changes nothing.
pub fn Catalog.new() -> Catalog { Catalog { names: Map(), costs: Map() } }

// The name that the listing is counted under. `place_name` is spelled as in the place's own file.
pub fn Catalog.name_of(self, place_name: Str, listing: Listing) -> Str {
  if @names.is_empty() { return listing.name }  // This saves building a key.
  @names.get(ListingId { place_name, number: listing.number }) else listing.name
}

// `key` is the `name_key` of the project's name.
pub fn Catalog.settled_cost(self, key: Str) -> Amount? { @costs.get(key) }

// How a row refers to a listing. A row may change the case or spacing of the place's name, so this
// has its `name_key`.
data Reference { place_key: Text, number: Text }

type Index = Map<Reference, PlacedListing>

// A listing has at most one row, so that row alone says which project its cost is for. That's why
// one pass is enough, in any order.
pub fn parse(file: [u8], places: [Place]) -> Catalog {
  lines = sheet.lines(file)
  rows = Table(lines, ["polling_place", "project_id", "name", "cost"])
  index = index_listings(places)

  var catalog = Catalog(), seen = Set<ListingId>()
  for line in rows.lines {
    row = rows.row(line)
    placed = find_listing(row, line, index)
    if not seen.add(placed.id()) {
      fail line.mistake("an earlier row is also about {placed.label()}")
    }

    catalog.apply_row(row, line, placed)
  }

  catalog
}

fn index_listings(places: [Place]) -> Index {
  var index = Index()
  for place in places {
    place_name = place.meta.place_name
    place_key = name_key(place_name)
    for listing in place.listings {
      index[Reference { place_key, number: listing.number }] = PlacedListing { place_name, listing }
    }
  }

  index
}

fn find_listing(row: Row, line: Line, index: Index) -> PlacedListing {
  (place_name, number) = (row.cell("polling_place"), row.cell("project_id"))
  if index.get(Reference { place_key: name_key(place_name), number }) is some(found) {
    return found
  }

  // --listings puts a ' before a cell that a spreadsheet would run.
  place_key = name_key(csv.unescape_formula(place_name))
  index.get(Reference { place_key, number: csv.unescape_formula(number) })
    else fail line.mistake("no polling place named \"{place_name}\" lists a project \"{number}\"")
}

// Whether the row was written for a listing of another name. It may have kept --listings' ' or not.
spec fn is_for_another(row: Row, listing: Listing) -> Bool {
  sent = row.cell("name_as_sent")
  sent != ""
    and name_key(sent) != name_key(listing.name)
    and name_key(csv.unescape_formula(sent)) != name_key(listing.name)
}

fn Catalog.apply_row(edit self, row: Row, line: Line, placed: PlacedListing) {
  // A row that was written for another listing changes nothing.
  claim if is_for_another(row, placed.listing) { identical(self, old self) }

  // A filled name replaces that listing's, and no other.
  claim if succeeds {
    every other_place: Text {
      every other: Listing {
        is_named = other_place == placed.place_name and other.number == placed.listing.number
        @name_of(other_place, other)
          == if is_named and row.cell("name") != "" {
            row.cell("name")
          } else {
            (old self).name_of(other_place, other)
          }
      }
    }
  }

  // A filled cost settles the project that the listing ends up in, and no other.
  claim if succeeds {
    every key: Text {
      if key == name_key(@name_of(placed.place_name, placed.listing)) and row.cell("cost") != "" {
        money.parse(row.cell("cost")) is some(cost) and @settled_cost(key) == cost
      } else {
        @settled_cost(key) == (old self).settled_cost(key)
      }
    }
  }

  // A cost that's settled stays so.
  claim every key: Text {
    if (old self).settled_cost(key) is some(cost) { @settled_cost(key) == cost }
  }

  if row.cell("name") == "" and row.cell("cost") == "" { return }
  check_name_as_sent(row, line, placed)

  if row.cell("name") != "" { @names[placed.id()] = row.cell("name") }
  if row.cell("cost") == "" { return }

  cost = sheet.amount(row.cell("cost"), line.number)
  name = @name_of(placed.place_name, placed.listing)
  key = name_key(name)
  if @costs.get(key) is some(settled) and settled != cost {
    fail line.mistake("an earlier row settled the cost of \"{name}\" at {money.show(settled)}")
  }

  @costs[key] = cost
}

// A place may have sent its file again, with other numbers, since the catalog was made.
fn check_name_as_sent(row: Row, line: Line, placed: PlacedListing) {
  sent = row.cell("name_as_sent")
  if sent == "" { return }

  key = name_key(placed.listing.name)
  if name_key(sent) != key and name_key(csv.unescape_formula(sent)) != key {
    listed = "{placed.label()} is \"{placed.listing.name}\""
    fail line.mistake("name_as_sent is \"{sent}\", but {listed}")
  }
}
