// Decides whether each ballot counts, and for which projects.
import ./limits { Breach, Limits }
import ./slate { Slate }

// `roll` numbers the list of voters that the id belongs to.
pub data Voter { roll: Size, id: Text }

// `cents` is what the choices cost as the voter saw them. The limits go by that, so that no later
// decision about a project can put a ballot outside them.
pub type Ballot = marked(voter: Voter, choices: List<Size>, cents: i128) | spoiled(Damage)
pub type Damage = unreadable(why: Text) | no_voter_id | unknown_project(number: Text)

pub type Verdict = counted(projects: List<Size>) | refused(Refusal)
pub type Refusal = spoiled(Damage) | outside_limits(Breach) | already_voted | all_withdrawn

pub fn Ballot.fits(self, project_count: Size) -> Bool {
  if self is :marked(_, choices, _) { choices.all(choice => choice < project_count) } else { true }
}

// Whether this is the voter's ballot, and is within the limits.
pub spec fn Ballot.is_valid_for(self, voter: Voter, limits: Limits) -> Bool {
  self is :marked(owner, choices, cents) and owner == voter and limits.allows(choices, cents)
}

// Whether the ballot at this position is the first valid one from its voter.
pub spec fn is_entitled(ballots: [Ballot], at: Int, limits: Limits) -> Bool {
  0 <= at < ballots.size
    and ballots[at] is :marked(voter, _, _)
    and ballots[at].is_valid_for(voter, limits)
    and every earlier in 0..at { not ballots[earlier].is_valid_for(voter, limits) }
}

// Whether the ballot chose this project, or one that was merged into it.
pub spec fn Ballot.supports(self, project: Size, slate: Slate) -> Bool {
  self is :marked(_, choices, _)
    and choices.any(choice => choice < slate.heirs.size and slate.heirs[choice] == project)
}

pub spec fn Verdict.votes_for(self, project: Size) -> Int {
  if self is :counted(projects) { projects.count_of(project) } else { 0 }
}

// `is_first_valid` says whether this is the first valid ballot from its voter.
pub spec fn Refusal.is_true_of(
  self,
  ballot: Ballot,
  is_first_valid: Bool,
  limits: Limits,
  slate: Slate,
) -> Bool {
  match ballot {
    :spoiled(damage) => self is :spoiled(given) and given == damage
    :marked(voter, choices, cents) => match self {
      :spoiled(_) => false
      :outside_limits(breach) => breach.is_true_of(choices, cents, limits)
      :already_voted => ballot.is_valid_for(voter, limits) and not is_first_valid
      :all_withdrawn => slate.has_withdrawn_all(choices)
    }
  }
}

// Returns the verdict on each ballot, in the same order.
pub fn judge_all(ballots: [Ballot], limits: Limits, slate: Slate) -> List<Verdict> {
  require every ballot in ballots { ballot.fits(slate.costs.size) }
  claim result.size == ballots.size
  claim every at, verdict in result {
    every project: Size {
      verdict.votes_for(project)
        == Int(is_entitled(ballots, at, limits) and ballots[at].supports(project, slate))
    }
  }

  claim every at, verdict in result {
    is_entitled(ballots, at, limits) == (verdict is :counted(_) | :refused(:all_withdrawn))
  }

  // Nobody is given a false reason.
  claim every at, verdict in result {
    if verdict is :refused(reason) {
      reason.is_true_of(ballots[at], is_entitled(ballots, at, limits), limits, slate)
    }
  }

  // A voter whose projects were all withdrawn is told so.
  claim every at, verdict in result {
    if verdict is :counted(_) and ballots[at] is :marked(_, choices, _) {
      not slate.has_withdrawn_all(choices)
    }
  }

  // Nobody is counted twice.
  claim every later in 0..ballots.size {
    every earlier in 0..later {
      if result[earlier] is :counted(_) and result[later] is :counted(_) {
        ballots[earlier] is :marked(first, _, _)
          and ballots[later] is :marked(second, _, _)
          and first != second
      }
    }
  }

  var verdicts = List<Verdict>(), have_voted = Set<Voter>()
  for at, ballot in ballots {
    invariant every voter: Voter {
      have_voted.has(voter) == any earlier in 0..at { ballots[earlier].is_valid_for(voter, limits) }
    }

    verdicts.push(judge(ballot, limits, slate, edit have_voted))
  }

  verdicts
}

fn judge(ballot: Ballot, limits: Limits, slate: Slate, edit have_voted: Set<Voter>) -> Verdict {
  require ballot.fits(slate.costs.size)
  spec is_first_valid = ballot is :marked(owner, _, _)
    and ballot.is_valid_for(owner, limits)
    and not (old have_voted).has(owner)
  claim is_first_valid == (result is :counted(_) | :refused(:all_withdrawn))
  claim every project: Size {
    result.votes_for(project) == Int(is_first_valid and ballot.supports(project, slate))
  }

  claim if result is :refused(reason) { reason.is_true_of(ballot, is_first_valid, limits, slate) }
  claim every voter: Voter {
    have_voted.has(voter) == ((old have_voted).has(voter) or ballot.is_valid_for(voter, limits))
  }

  match ballot {
    :spoiled(damage) => :refused(:spoiled(damage))
    :marked(voter, choices, cents) => {
      if limits.breach(choices, cents) is some(breach) { return :refused(:outside_limits(breach)) }

      if not have_voted.add(voter) { return :refused(:already_voted) }

      projects = slate.carry(choices)
      if projects.is_empty() and not choices.is_empty() { return :refused(:all_withdrawn) }
      :counted(projects)
    }
  }
}
