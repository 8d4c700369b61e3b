import ./money { Amount }

const costs: List<Amount> = [10, 20, 30, 40]

fn ballot(id: Str, choices: [Size], roll: Size = 0) -> Ballot {
  :marked(Voter { roll, id }, choices, choices.sum(choice => costs[choice].units))
}

// Project 0 is merged into 1 at a much higher cost, and 3 is withdrawn.
fn verdicts(limits: Limits, ballots: [Ballot]) -> List<Verdict> {
  var slate = Slate(costs)
  slate.merge(0, into: 1, cost: 500)
  slate.withdraw(3)
  judge_all(ballots, limits, slate)
}

test "a merge can't put a ballot outside the limits" {
  limits = Limits { min_length: 2, max_sum_cost: 30 }
  expect verdicts(limits, [ballot("ana", [0, 1])]) == [:counted([1])]
}

test "neither a merge nor a withdrawal rescues a ballot with too many choices" {
  expect verdicts(Limits { max_length: 1 }, [ballot("ana", [1, each(0, 3)])])
    == [:refused(:outside_limits(:too_many_projects))]
}

test "a withdrawal only refuses a ballot that has no choice left" {
  expect verdicts(Limits { min_length: 2 }, [ballot("ana", [3, 2])]) == [:counted([2])]
  expect verdicts(Limits {}, [ballot("ana", [3])]) == [:refused(:all_withdrawn)]
}

test "a blank ballot counts if the limits allow it" {
  expect verdicts(Limits { min_length: 0 }, [ballot("ana", [])]) == [:counted([])]
}

test "a voter's first ballot within the limits is the one that counts" {
  expect verdicts(Limits {}, [ballot("ana", []), ballot("ana", [2]), ballot("ana", [1])])
    == [:refused(:outside_limits(:too_few_projects)), :counted([2]), :refused(:already_voted)]
  expect verdicts(Limits {}, [ballot("ana", [3]), ballot("ana", [2])])
    == [:refused(:all_withdrawn), :refused(:already_voted)]
}

test "the same id on another roll is another voter" {
  expect verdicts(Limits {}, [ballot("1", [2]), ballot("1", [2], roll: 1)])
    == [:counted([2]), :counted([2])]
}

test "a spoiled ballot keeps its reason" {
  expect verdicts(Limits {}, [:spoiled(:no_voter_id)]) == [:refused(:spoiled(:no_voter_id))]
}
