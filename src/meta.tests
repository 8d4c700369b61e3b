fn parsed(text: Str) -> Meta { parse(sheet.lines("key;value\n{text}")) }

// Adds to the required settings, from line 4.
fn with_more(text: Str) -> Meta { parsed("subunit;Centro\nbudget;1.000,50\n{text}") }

test "the settings are read" {
  meta = with_more("MIN_LENGTH;2\nmax_length;3\nmin_sum_cost;4\nmax_sum_cost;5,5\nnum_votes;7")
  expect meta.place_name == "Centro" and meta.budget == 1000.50
  expect meta.limits == Limits { min_length: 2, max_length: 3, min_sum_cost: 4, max_sum_cost: 5.50 }
  expect meta.ballot_count == 7 and meta.project_count is none
}

test "an empty setting is one that isn't set" {
  expect with_more("max_length;\nvote_type;approval").limits == Limits {}
}

test "the place's name and the budget are required" {
  expect parsed("subunit;Centro") fails Mistake { message: "META needs a budget", .. }
  expect parsed("budget;1") fails Mistake { .. }
}

test "a setting that's repeated, malformed or an unknown limit is a mistake" {
  setting = each("budget;5", "max_length;-1", "num_votes;many", "max_sum_cost;1e3", "max_lenght;3")
  expect with_more(setting) fails Mistake { line: some(4), .. }
}

test "a misspelled minimum is a mistake too" {
  expect with_more("min_lenght;2") fails Mistake { line: some(4), .. }
}

test "only approval ballots are accepted" {
  expect with_more("vote_type;Approval") succeeds
  expect with_more(
    "vote_type;{each("cumulative", "scoring", "choose-1", "approvals")}"
  ) fails Mistake { .. }
}

test "settings under which no ballot could be counted are a mistake" {
  setting = each("max_length;0", "min_sum_cost;2\nmax_sum_cost;1", "vote_type;ordinal")
  expect with_more(setting) fails Mistake { line: none, .. }
}

test "an invisible character doesn't hide a limit" {
  expect with_more("\u{200b}max_length;3").limits.max_length == 3
}

test "a limit that's typed without its semicolon or its underscore is a mistake" {
  expect with_more(each("max_length,3", "max_length: 3", "max length;3")) fails Mistake {
    line: some(4),
    ..,
  }
}

test "however a check is punctuated, it's either obeyed or a mistake" {
  right = each(
    "min_length;2",
    "max_length;3",
    "min_sum_cost;4,50",
    "max_sum_cost;R$ 5",
    "num_projects;6",
    "num_votes;7",
    "vote_type;ordinal",
  )
  typed = right
    .replace("_", each("_", " ", "-", ".", "", "__"))
    .replace(";", each(";", ",", "\t", " ", ": ", "=", "|", ":;", ""))
  meta = with_more(each(typed, "{typed};", "\"{typed}\"")) catch _ { return }
  expect meta == with_more(right)
}

test "other settings and remarks aren't taken for mistyped checks" {
  meta = with_more("num_votes_online;5\nminutes;x\nmax_sum_points;\nnome do mesário;\nConferido")
  expect meta.details.map(detail => detail.name).sorted() == ["minutes", "num_votes_online"]
}

test "half of a setting can't vanish under a column with no name" {
  expect parse(sheet.lines("key;value;;note\nsubunit;Sul\nbudget;100;50")) fails Mistake {
    line: some(3),
    ..,
  }
}
