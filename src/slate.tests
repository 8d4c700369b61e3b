fn four_projects() -> Slate { Slate([10, 20, 30, 40]) }

test "two choices that were merged become one vote" {
  var slate = four_projects()
  slate.merge(0, into: 2, cost: 35)
  expect slate.carry([0, 1, 2]) == [2, 1]
  expect slate.carry([0]) == [2]
  expect slate.costs[2] == 35
}

test "votes follow a chain of merges" {
  var slate = four_projects()
  slate.merge(0, into: 1, cost: 30)
  slate.merge(1, into: 3, cost: 70)
  expect slate.carry([0]) == [3]
  expect slate.carry([0, 1, 3]) == [3]
}

test "a withdrawn project takes its parts with it, and leaves the other choices" {
  var slate = four_projects()
  slate.merge(0, into: 1, cost: 30)
  slate.withdraw(1)
  expect slate.carry([0, 1, 2]) == [2]
  expect slate.carry([0]).is_empty()
}

test "a committed project stays committed, at its new cost, when another is merged into it" {
  var slate = four_projects()
  slate.commit(1)
  slate.merge(0, into: 1, cost: 25)
  expect slate.is_committed == [false, true, false, false] and slate.costs[1] == 25
  expect slate.carry([0, 1]) == [1]
}
