// Reads the catalog, which gives listings other names and settles projects' costs.
import csv
import ./money { Amount }
import ./names { name_key }
import ./place { Listing, Place }
import ./sheet { Line, Row, Table }

pub type Catalog {
  // The names that replace listings' own, by the place's name and the listing's number.
  names: Map<(Text, Text), Text>,
  // The settled costs, by the key of the project's name.
  costs: Map<Text, Amount>,
}

// An empty catalog changes nothing.
pub fn Catalog.new() -> Catalog { Catalog { names: Map(), costs: Map() } }

// The name that the listing is counted under. `place_name` is spelled as in the place's own file.
pub fn Catalog.name_of(self, place_name: Str, listing: Listing) -> Str {
  if @names.is_empty() { return listing.name }  // This saves building a key.
  @names.get((place_name, listing.number)) else listing.name
}

// `key` is the `name_key` of the project's name.
pub fn Catalog.settled_cost(self, key: Str) -> Amount? { @costs.get(key) }

// Each listing and its place's name, by the key of that name and the listing's number.
type Index = Map<(Text, Text), (Text, Listing)>

// A listing has at most one row, so that row alone says which project its cost is for. That's why
// one pass is enough, in any order.
pub fn parse(file: [u8], places: [Place]) -> Catalog {
  lines = sheet.lines(file)
  rows = Table(lines, ["polling_place", "project_id", "name", "cost"])
  index = index_listings(places)

  var catalog = Catalog(), seen = Set<(Text, Text)>()
  for line in rows.lines {
    row = rows.row(line)
    (place_name, listing) = find_listing(row, line, index)
    if not seen.add((place_name, listing.number)) {
      fail line.mistake("an earlier row is also about project {listing.number} of {place_name}")
    }

    catalog.apply_row(row, line, place_name, listing)
  }

  catalog
}

fn index_listings(places: [Place]) -> Index {
  var index = Index()
  for place in places {
    key = name_key(place.meta.place_name)
    for listing in place.listings {
      index[(key, listing.number)] = (place.meta.place_name, listing)
    }
  }

  index
}

fn find_listing(row: Row, line: Line, index: Index) -> (Text, Listing) {
  (place_name, number) = (row.cell("polling_place"), row.cell("project_id"))
  if index.get((name_key(place_name), number)) is some(found) { return found }

  // --listings puts a ' before a cell that a spreadsheet would run.
  index.get((name_key(csv.unescape_formula(place_name)), csv.unescape_formula(number)))
    else fail line.mistake("no polling place named \"{place_name}\" lists a project \"{number}\"")
}

// Whether the row was written for a listing of another name. It may have kept --listings' ' or not.
spec fn is_for_another(row: Row, listing: Listing) -> Bool {
  sent = row.cell("name_as_sent")
  sent != ""
    and name_key(sent) != name_key(listing.name)
    and name_key(csv.unescape_formula(sent)) != name_key(listing.name)
}

fn Catalog.apply_row(edit self, row: Row, line: Line, place_name: Str, listing: Listing) {
  // A row that was written for another listing changes nothing.
  claim if is_for_another(row, listing) { identical(self, old self) }

  // A filled name replaces that listing's, and no other.
  claim if succeeds {
    every other_place: Text {
      every other: Listing {
        is_named = other_place == place_name and other.number == listing.number
        @name_of(other_place, other)
          == if is_named and row.cell("name") != "" {
            row.cell("name")
          } else {
            (old self).name_of(other_place, other)
          }
      }
    }
  }

  // A filled cost settles the project that the listing ends up in, and no other.
  claim if succeeds {
    every key: Text {
      if key == name_key(@name_of(place_name, listing)) and row.cell("cost") != "" {
        money.parse(row.cell("cost")) is some(cost) and @settled_cost(key) == cost
      } else {
        @settled_cost(key) == (old self).settled_cost(key)
      }
    }
  }

  // A cost that's settled stays so.
  claim every key: Text {
    if (old self).settled_cost(key) is some(cost) { @settled_cost(key) == cost }
  }

  if row.cell("name") == "" and row.cell("cost") == "" { return }
  check_name_as_sent(row, line, place_name, listing)

  if row.cell("name") != "" { @names[(place_name, listing.number)] = row.cell("name") }
  if row.cell("cost") == "" { return }

  cost = sheet.amount(row.cell("cost"), line.number)
  name = @name_of(place_name, listing)
  key = name_key(name)
  if @costs.get(key) is some(settled) and settled != cost {
    fail line.mistake("an earlier row settled the cost of \"{name}\" at {money.show(settled)}")
  }

  @costs[key] = cost
}

// A place may have sent its file again, with other numbers, since the catalog was made.
fn check_name_as_sent(row: Row, line: Line, place_name: Str, listing: Listing) {
  sent = row.cell("name_as_sent")
  if sent == "" { return }

  key = name_key(listing.name)
  if name_key(sent) != key and name_key(csv.unescape_formula(sent)) != key {
    listed = "project {listing.number} of {place_name} is \"{listing.name}\""
    fail line.mistake("name_as_sent is \"{sent}\", but {listed}")
  }
}
