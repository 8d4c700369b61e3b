test "the limits on length include their ends" {
  limits = Limits { min_length: 2, max_length: 3 }
  expect limits.breach([0], cents: 1000) == :too_few_projects
  expect limits.breach([0, 1], cents: 3000) is none
  expect limits.breach([0, 1, 2], cents: 5001) is none
  expect limits.breach([0, 1, 2, 3], cents: 6000) == :too_many_projects
}

test "the limits on cost hold to the cent" {
  limits = Limits { min_sum_cost: 10, max_sum_cost: 30 }
  expect limits.breach([3], cents: 999) == :cost_too_low
  expect limits.breach([0], cents: 1000) is none
  expect limits.breach([0, 1], cents: 3000) is none
  expect limits.breach([0, 2], cents: 3001) == :cost_too_high
}

test "with no settings, a ballot needs a choice and can't repeat one" {
  expect Limits {}.breach([], cents: 0) == :too_few_projects
  expect Limits {}.breach([1, 0, 1], cents: 5000) == :repeated_project
  expect Limits {}.breach([3, 2, 1, 0], cents: 6000) is none
}
