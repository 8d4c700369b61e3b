// Puts the polling places in order, and checks that they're different places in one election.
import ./meta { Meta }
import ./names { alphabetical, rank_of, unaccented_key }
import ./place { Place }

// The files disagree, and only a person can say which is right.
pub data Conflict { message: Text }

pub spec fn are_in_order(places: [Place]) -> Bool {
  every later in 0..places.size {
    every earlier in 0..later {
      rank_of(places[earlier].meta.place_name) <= rank_of(places[later].meta.place_name)
    }
  }
}

// Whether these are two different places in the same election.
spec fn agree(first: Meta, second: Meta) -> Bool {
  unaccented_key(first.place_name) != unaccented_key(second.place_name)
    and first.budget == second.budget
    and first.limits == second.limits
}

pub spec fn all_agree(places: [Place]) -> Bool {
  every later in 0..places.size {
    every earlier in 0..later { agree(places[earlier].meta, places[later].meta) }
  }
}

// Sorting ignores more than accents, so two files from one place needn't end up side by side.
pub fn sort_and_check(edit places: List<Place>) {
  claim is_permutation(places, old places) and are_in_order(places)
  claim succeeds == all_agree(places)

  places.sort_by(place => alphabetical(place.meta.place_name))
  prove are_in_order(places)
  var positions = Map<Text, Size>()
  for at, place in places {
    invariant every later in 0..at {
      every earlier in 0..later { agree(places[earlier].meta, places[later].meta) }
    }

    invariant every done in 0..at { positions.has(unaccented_key(places[done].meta.place_name)) }
    invariant every key, done in positions {
      done < at and key == unaccented_key(places[done].meta.place_name)
    }

    key = unaccented_key(place.meta.place_name)
    if positions.get(key) is some(first) { fail sent_twice(places[first].meta, place.meta) }
    positions[key] = at
    if at > 0 { check_same_election(places[at - 1].meta, place.meta) }
  }
}

fn sent_twice(first: Meta, second: Meta) -> Conflict {
  var message = "two files are from the polling place {first.place_name}"
  if second.place_name != first.place_name { message += ", also spelled {second.place_name}" }
  Conflict { message }
}

fn check_same_election(first: Meta, second: Meta) {
  claim succeeds == (first.budget == second.budget and first.limits == second.limits)

  both = "{first.place_name} and {second.place_name}"
  if first.budget != second.budget { fail Conflict { message: "{both} have different budgets" } }
  if first.limits != second.limits {
    fail Conflict { message: "{both} have different voting limits" }
  }
}
