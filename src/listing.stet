// A listing is a project as one polling place lists it. A place's name here is always spelled as in
// that place's own file.
import ./money { Amount }
import ./sheet { Detail }

// The number is the place's own.
pub data Listing { number: Text, name: Text, cost: Amount, details: List<Detail> = [] }

pub data PlacedListing { place_name: Text, listing: Listing }

// Tells a listing from every other in the city.
pub data ListingId { place_name: Text, number: Text }

pub fn PlacedListing.id(self) -> ListingId {
  ListingId { place_name: @place_name, number: @listing.number }
}

// Names the listing in a message.
pub fn PlacedListing.label(self) -> Text { "project {@listing.number} of {@place_name}" }
