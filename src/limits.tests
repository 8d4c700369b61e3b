const costs: List<Amount> = [10, 20, 20.01, 9.99]

test "the limits on length include their ends" {
  limits = Limits { min_length: 2, max_length: 3 }
  expect limits.breach([0], costs) == :too_few_projects
  expect limits.breach([0, 1], costs) is none
  expect limits.breach([0, 1, 2], costs) is none
  expect limits.breach([0, 1, 2, 3], costs) == :too_many_projects
}

test "the limits on cost hold to the cent" {
  limits = Limits { min_sum_cost: 10, max_sum_cost: 30 }
  expect limits.breach([3], costs) == :cost_too_low
  expect limits.breach([0], costs) is none
  expect limits.breach([0, 1], costs) is none
  expect limits.breach([0, 2], costs) == :cost_too_high
}

test "with no settings, a ballot needs a choice and can't repeat one" {
  expect Limits {}.breach([], costs) == :too_few_projects
  expect Limits {}.breach([1, 0, 1], costs) == :repeated_project
  expect Limits {}.breach([3, 2, 1, 0], costs) is none
}

test "huge costs don't overflow" {
  most = money.parse("92233720368547758.07") else panic("it's the largest amount")
  expect Limits { max_sum_cost: most }.breach([0, 1], [most, most]) == :cost_too_high
}
