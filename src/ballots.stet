// Decides whether each ballot counts, and for which projects.
import ./limits { Breach, Limits }
import ./money { Amount }
import ./slate { Slate }

// `roll` numbers the list of voters that the id belongs to.
pub data Voter { roll: Size, id: Text }

pub type Ballot = marked(voter: Voter, choices: List<Size>) | spoiled(Damage)
pub type Damage = unreadable(why: Text) | no_voter_id | unknown_project(number: Text)

pub type Verdict = counted(projects: List<Size>) | refused(Refusal)
pub type Refusal = spoiled(Damage) | outside_limits(Breach) | already_voted | all_withdrawn

// What a voter saw. Ballots are checked against this, so that the delegates' later decisions can't
// put a ballot outside the limits.
pub data Paper { limits: Limits, costs: List<Amount> }

pub fn Ballot.fits(self, project_count: Size) -> Bool {
  if self is :marked(_, choices) { choices.all(choice => choice < project_count) } else { true }
}

// Whether this is the voter's ballot, and is within the limits.
pub spec fn Ballot.is_valid_for(self, voter: Voter, paper: Paper) -> Bool {
  self is :marked(owner, choices) and owner == voter and paper.limits.allows(choices, paper.costs)
}

// Whether the ballot at this position is the first valid one from its voter.
pub spec fn is_entitled(ballots: [Ballot], at: Int, paper: Paper) -> Bool {
  0 <= at < ballots.size
    and ballots[at] is :marked(voter, _)
    and ballots[at].is_valid_for(voter, paper)
    and every earlier in 0..at { not ballots[earlier].is_valid_for(voter, paper) }
}

// Whether the ballot chose this project, or one that was merged into it.
pub spec fn Ballot.supports(self, project: Size, slate: Slate) -> Bool {
  self is :marked(_, choices)
    and choices.any(choice => choice < slate.heirs.size and slate.heirs[choice] == project)
}

pub spec fn Verdict.votes_for(self, project: Size) -> Int {
  if self is :counted(projects) { projects.count_of(project) } else { 0 }
}

// `is_first_valid` says whether this is the first valid ballot from its voter.
pub spec fn Refusal.is_true_of(
  self,
  ballot: Ballot,
  is_first_valid: Bool,
  paper: Paper,
  slate: Slate,
) -> Bool {
  match ballot {
    :spoiled(damage) => self is :spoiled(given) and given == damage
    :marked(voter, choices) => match self {
      :spoiled(_) => false
      :outside_limits(breach) => breach.is_true_of(choices, paper.costs, paper.limits)
      :already_voted => ballot.is_valid_for(voter, paper) and not is_first_valid
      :all_withdrawn => slate.has_withdrawn_all(choices)
    }
  }
}

// Returns the verdict on each ballot, in the same order.
pub fn judge_all(ballots: [Ballot], paper: Paper, slate: Slate) -> List<Verdict> {
  require paper.costs.size == slate.costs.size
  require every ballot in ballots { ballot.fits(paper.costs.size) }
  claim result.size == ballots.size
  claim every at, verdict in result {
    every project: Size {
      verdict.votes_for(project)
        == Int(is_entitled(ballots, at, paper) and ballots[at].supports(project, slate))
    }
  }

  claim every at, verdict in result {
    is_entitled(ballots, at, paper) == (verdict is :counted(_) | :refused(:all_withdrawn))
  }

  // Nobody is given a false reason.
  claim every at, verdict in result {
    if verdict is :refused(reason) {
      reason.is_true_of(ballots[at], is_entitled(ballots, at, paper), paper, slate)
    }
  }

  // A voter whose projects were all withdrawn is told so.
  claim every at, verdict in result {
    if verdict is :counted(_) and ballots[at] is :marked(_, choices) {
      not slate.has_withdrawn_all(choices)
    }
  }

  // Nobody is counted twice.
  claim every later in 0..ballots.size {
    every earlier in 0..later {
      if result[earlier] is :counted(_) and result[later] is :counted(_) {
        ballots[earlier] is :marked(first, _)
          and ballots[later] is :marked(second, _)
          and first != second
      }
    }
  }

  var verdicts = List<Verdict>(), have_voted = Set<Voter>()
  for at, ballot in ballots {
    invariant every voter: Voter {
      have_voted.has(voter) == any earlier in 0..at { ballots[earlier].is_valid_for(voter, paper) }
    }

    verdicts.push(judge(ballot, paper, slate, edit have_voted))
  }

  verdicts
}

fn judge(ballot: Ballot, paper: Paper, slate: Slate, edit have_voted: Set<Voter>) -> Verdict {
  require paper.costs.size == slate.costs.size, ballot.fits(paper.costs.size)
  spec is_first_valid = ballot is :marked(owner, _)
    and ballot.is_valid_for(owner, paper)
    and not (old have_voted).has(owner)
  claim is_first_valid == (result is :counted(_) | :refused(:all_withdrawn))
  claim every project: Size {
    result.votes_for(project) == Int(is_first_valid and ballot.supports(project, slate))
  }

  claim if result is :refused(reason) { reason.is_true_of(ballot, is_first_valid, paper, slate) }
  claim every voter: Voter {
    have_voted.has(voter) == ((old have_voted).has(voter) or ballot.is_valid_for(voter, paper))
  }

  match ballot {
    :spoiled(damage) => :refused(:spoiled(damage))
    :marked(voter, choices) => {
      if paper.limits.breach(choices, paper.costs) is some(breach) {
        return :refused(:outside_limits(breach))
      }

      if not have_voted.add(voter) { return :refused(:already_voted) }

      projects = slate.carry(choices)
      if projects.is_empty() and not choices.is_empty() { return :refused(:all_withdrawn) }
      :counted(projects)
    }
  }
}
