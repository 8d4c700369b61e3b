// Takes each project's votes and cost, and returns the funded projects from first to last.
fn winners(projects: [(Size, Amount)], budget: Amount, committed: [Size] = []) -> List<Size> {
  var candidates = List<Candidate>()
  for project, (votes, cost) in projects {
    candidates.push(Candidate { project, votes, cost, is_committed: committed.has(project) })
  }

  fund(candidates, budget).filter(award => award.is_funded).map(award => award.candidate.project)
}

test "the budget can be spent to the last cent, and no further" {
  expect winners([(1, 0.20), (2, 0.10)], 0.30) == [1, 0]
  expect winners([(1, 0.21), (2, 0.10)], 0.30) == [1]
}

test "a project that doesn't fit is passed over" {
  expect winners([(9, 60), (8, 50), (7, 40)], 100) == [0, 2]
}

test "a tie goes to the cheaper project, and then to the lower number" {
  expect winners([(5, 70), (5, 60), (5, 60)], 100) == [1]
}

test "a project that nobody chose isn't funded, even if it's free" {
  expect winners([(0, 10), (0, 0), (1, 0)], 100) == [2]
}

test "a committed project is paid for first, even with no votes, and the others share what's left" {
  expect winners([(9, 60), (8, 50), (0, 50)], 100, committed: [2]) == [2, 1]
  expect winners([(9, 0.01), (0, 100), (1, 0)], 100, committed: [1]) == [1, 2]
}

test "committed projects are in the usual order among themselves" {
  expect winners([(9, 1), (0, 2), (0, 1), (0, 1), (1, 5)], 10, committed: [1, 2, 3, 4])
    == [4, 2, 3, 1, 0]
}

test "huge costs don't overflow" {
  most = Amount.of(money.Reais.units(Int.max_value())) else panic("it's positive")
  expect winners([(2, most), (1, most)], most) == [0]
}

expect winners([], 100).is_empty()
