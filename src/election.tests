test "a merged project overtakes a rival, and a withdrawn favorite gets nothing" {
  costs: List<Amount> = [30, 30, 50, 10]
  var slate = Slate(costs), cast = List<Ballot>()
  slate.merge(0, into: 1, cost: 55)
  slate.withdraw(3)

  marks: List<List<Size>> = [[0, 1], [0, 3], [1, 3], [2, 3], [2, 3], [0, 1, 2]]
  for at, choices in marks {
    cents = choices.sum(choice => costs[choice].units)
    cast.push(:marked(ballots.Voter { roll: 0, id: "{at}" }, choices, cents))
  }

  limits = Limits { max_length: 2 }
  outcome = Election { budget: 100, limits, slate, ballots: cast }.count()
  expect outcome.awards == [
    Award { candidate: Candidate { project: 1, votes: 3, cost: 55 }, is_funded: true },
    Award { candidate: Candidate { project: 2, votes: 2, cost: 50 }, is_funded: false },
  ]
  expect outcome.verdicts[5] == :refused(:outside_limits(:too_many_projects))
}

test "a committed project keeps its votes, and takes the favorite's money" {
  var slate = Slate([60, 50]), cast = List<Ballot>()
  slate.commit(1)
  for at, choice in [0, 0, 1] {
    cast.push(:marked(ballots.Voter { roll: 0, id: "{at}" }, [choice], slate.costs[choice].units))
  }

  outcome = Election { budget: 100, limits: Limits {}, slate, ballots: cast }.count()
  committed = Candidate { project: 1, votes: 1, cost: 50, is_committed: true }
  expect outcome.counted() == 3
  expect outcome.awards == [
    Award { candidate: committed, is_funded: true },
    Award { candidate: Candidate { project: 0, votes: 2, cost: 60 }, is_funded: false },
  ]
}
