// Funds the committed projects, and then the others in order of votes, while the money lasts.
import ./money { Amount }

pub data Candidate { project: Size, votes: Size, cost: Amount, is_committed: Bool = false }
pub data Award { candidate: Candidate, is_funded: Bool }

pub spec fn cents_spent(awards: [Award]) -> Int {
  awards.sum(award => if award.is_funded { award.candidate.cost.units } else { 0 })
}

pub spec fn cents_committed(candidates: [Candidate]) -> Int {
  candidates.sum(candidate => if candidate.is_committed { candidate.cost.units } else { 0 })
}

// A committed project wins, then more votes, then the lower cost, and then the lower number.
pub spec fn outranks(a: Candidate, b: Candidate) -> Bool {
  if a.is_committed != b.is_committed { return a.is_committed }
  if a.votes != b.votes { return a.votes > b.votes }
  if a.cost != b.cost { a.cost < b.cost } else { a.project < b.project }
}

pub spec fn is_ranked(awards: [Award]) -> Bool {
  every later in 0..awards.size {
    every earlier in 0..later {
      not outranks(awards[later].candidate, awards[earlier].candidate)
    }
  }
}

// A project is funded just if it's committed or has a vote, and fits in what those ahead of it
// left.
pub spec fn is_funded_in_turn(awards: [Award], budget: Amount) -> Bool {
  every at, award in awards {
    award.is_funded
      == ((award.candidate.is_committed or award.candidate.votes > 0)
        and cents_spent(awards[..at]) + award.candidate.cost.units <= budget.units)
  }
}

// Returns an award for each candidate, from first place to last.
pub fn fund(candidates: [Candidate], budget: Amount) -> List<Award> {
  claim is_permutation(result.map(award => award.candidate), candidates)
  claim is_ranked(result)
  claim is_funded_in_turn(result, budget)

  // The city never overspends, and never keeps money that would pay for a project with votes.
  claim cents_spent(result) <= budget.units
  claim every award in result {
    if award.candidate.votes > 0 and not award.is_funded {
      cents_spent(result) + award.candidate.cost.units > budget.units
    }
  }

  // If the budget can pay for the committed projects, no vote can take their money.
  claim if cents_committed(candidates) <= budget.units {
    every award in result {
      if award.candidate.is_committed { award.is_funded }
    }
  }

  ranked = candidates.sorted_by(entry => {
    (not entry.is_committed, -entry.votes, entry.cost.units, entry.project)
  })

  var awards = List<Award>(), left = budget
  for at, candidate in ranked {
    invariant awards.map(award => award.candidate) == ranked[..at]

    // Only committed projects are paid for ahead of a committed one.
    invariant if at < ranked.size and ranked[at].is_committed {
      cents_spent(awards) <= cents_committed(ranked[..at])
    }

    is_funded = (candidate.is_committed or candidate.votes > 0) and candidate.cost <= left
    if is_funded { left -= candidate.cost }
    awards.push(Award { candidate, is_funded })
  }

  awards
}
