// The whole count, from ballots to funded projects.
import ./ballots { Ballot, Verdict, is_entitled, judge_all }
import ./funding { Award, Candidate }
import ./limits { Limits }
import ./money { Amount, Reais }
import ./slate { Slate }

pub data Election { budget: Amount, limits: Limits, slate: Slate, ballots: List<Ballot> }
  where every ballot in ballots { ballot.fits(slate.costs.size) }

// The verdicts are in the order of the ballots, and the awards are from first place to last.
pub data Outcome { verdicts: List<Verdict>, awards: List<Award> }

pub fn Outcome.counted(self) -> Size { @verdicts.count(verdict => verdict is :counted(_)) }
pub fn Outcome.refused(self) -> Size { @verdicts.count(verdict => verdict is :refused(_)) }

pub fn Outcome.funded_cost(self) -> Reais {
  claim result.units == funding.cents_spent(@awards)

  @awards.filter(award => award.is_funded).sum(award => award.candidate.cost)
}

pub spec fn Outcome.funds_all_committed(self, slate: Slate) -> Bool {
  every project, is_committed in slate.is_committed {
    if is_committed {
      @awards.any(award => award.candidate.project == project and award.is_funded)
    }
  }
}

// The number of voters whose ballot chose this project or any of its parts.
pub spec fn Election.supporters(self, project: Size) -> Int {
  range_list(0, @ballots.size).sum(at => {
    Int(is_entitled(@ballots, at, @limits) and @ballots[at].supports(project, @slate))
  })
}

pub fn Election.count(self) -> Outcome {
  claim result.verdicts.size == @ballots.size
  claim every at, verdict in result.verdicts {
    is_entitled(@ballots, at, @limits) == (verdict is :counted(_) | :refused(:all_withdrawn))
  }

  claim every at, verdict in result.verdicts {
    if verdict is :refused(reason) {
      reason.is_true_of(@ballots[at], is_entitled(@ballots, at, @limits), @limits, @slate)
    }
  }

  claim every at, verdict in result.verdicts {
    if verdict is :counted(_) and @ballots[at] is :marked(_, choices, _) {
      not @slate.has_withdrawn_all(choices)
    }
  }

  // The votes that are listed for a ballot are the ones that it gave.
  claim every at, verdict in result.verdicts {
    every project: Size {
      verdict.votes_for(project)
        == Int(is_entitled(@ballots, at, @limits) and @ballots[at].supports(project, @slate))
    }
  }

  claim funding.cents_spent(result.awards) <= @budget.units
  claim funding.is_ranked(result.awards) and funding.is_funded_in_turn(result.awards, @budget)

  // Every project that stands is in the running just once, and no other is.
  claim every project: Size {
    @slate.is_standing(project) == result.awards.any(award => award.candidate.project == project)
  }

  claim result.awards.all_distinct(award => award.candidate.project)
  claim every award in result.awards {
    @slate.costs.get(award.candidate.project) == award.candidate.cost
      and @slate.is_committed.get(award.candidate.project) == award.candidate.is_committed
      and award.candidate.votes == @supporters(award.candidate.project)
  }

  claim if @slate.cents_committed() <= @budget.units { result.funds_all_committed(@slate) }

  verdicts = judge_all(@ballots, @limits, @slate)
  votes = tally(verdicts, @slate.costs.size)
  awards = funding.fund(candidates(@slate, votes), @budget)
  Outcome { verdicts, awards }
}

// Committing projects changes neither which ballots are counted nor any project's votes.
pub proof fn commitments_change_no_vote(first: Election, second: Election) {
  require first.ballots == second.ballots and first.limits == second.limits
  require first.slate.heirs == second.slate.heirs
  claim if first.count() returns one and second.count() returns other {
    have_same_votes(one, other)
  }
}

spec fn have_same_votes(first: Outcome, second: Outcome) -> Bool {
  first.verdicts.size == second.verdicts.size
    and (every at, verdict in first.verdicts {
      (verdict is :counted(_)) == (second.verdicts[at] is :counted(_))
    })
    and every one in first.awards {
      every other in second.awards {
        if one.candidate.project == other.candidate.project {
          one.candidate.votes == other.candidate.votes
        }
      }
    }
}

fn tally(verdicts: [Verdict], project_count: Size) -> List<Size> {
  claim result.size == project_count
  claim every project, votes in result {
    votes == verdicts.sum(verdict => verdict.votes_for(project))
  }

  var totals = List<Size>.filled(project_count, 0)
  for verdict in verdicts {
    :counted(projects) = verdict else continue
    for project in projects { totals[project] += 1 }
  }

  totals
}

fn candidates(slate: Slate, votes: [Size]) -> List<Candidate> {
  require votes.size == slate.costs.size
  claim every project: Size {
    slate.is_standing(project) == result.any(entry => entry.project == project)
  }

  claim result.all_distinct(entry => entry.project)
  claim every entry in result {
    votes.get(entry.project) == entry.votes
      and slate.costs.get(entry.project) == entry.cost
      and slate.is_committed.get(entry.project) == entry.is_committed
  }

  claim funding.cents_committed(result) == slate.cents_committed()

  var standing = List<Candidate>()
  for project, cost in slate.costs {
    if slate.is_standing(project) {
      is_committed = slate.is_committed[project]
      standing.push(Candidate { project, votes: votes[project], cost, is_committed })
    }
  }

  standing
}
