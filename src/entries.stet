// Gathers the places' slips into one list, and turns each into a ballot for the citywide count.
import ./ballots { Ballot, Voter }
import ./matching { Link }
import ./place { Place, Slip }

// `place` is a position in the city's places.
pub data Entry { place: Size, slip: Slip }

// Whether the same voter id at two places is the same person.
pub type VoterIds = local | citywide

pub spec fn entries_of(places: [Place]) -> List<Entry> {
  last = places.last() else return []
  at = Size.of(places.size - 1) else return []
  entries_of(places[..at]) + last.slips.map(slip => Entry { place: at, slip })
}

pub fn gather_slips(take places: List<Place>) -> List<Entry> {
  claim result == entries_of(old places)

  var entries = List<Entry>()
  for at, place in take places {
    for slip in take place.slips { entries.push(Entry { place: at, slip }) }
  }

  entries
}

// `links` are those of the entry's own place.
pub fn Entry.ballot(self, links: [Link], voter_ids: VoterIds) -> Ballot {
  match @slip.marks {
    :spoiled(damage) => :spoiled(damage)
    :choices(listings) => {
      roll = match voter_ids {
        :local => @place
        :citywide => 0
      }

      :marked(
        Voter { roll, id: @slip.voter_id },
        listings.map(listing => links[listing].project),
        listings.sum(listing => i128(links[listing].listed_cost.units)),
      )
    }
  }
}
