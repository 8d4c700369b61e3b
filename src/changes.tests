import ./samples { sample_place }
import ./sheet { Mistake }

fn after(rows: Str, projects: Str = "1;A;10\n2;B;20\n3;C;30") -> Slate {
  city = City([sample_place("Centro", projects)])
  var slate = Slate(city.listed_costs())
  apply("action;project;into;cost\n{rows}", city, edit slate)
  slate
}

fn complaint(rows: Str) -> Text? {
  _ = after(rows) catch Mistake(mistake) { return mistake.message }
  none
}

test "a merged project costs what the delegates say, or else the sum of its parts" {
  expect after("merged;a;b;25,50").costs[1] == 25.50
  expect after("merged;A;C\nmerged;B;C").costs[2] == 60
  expect after("merged;A;B;25\nMerged;B;C").costs[2] == 55
}

test "later rows build on earlier ones" {
  expect after("").heirs == [0, 1, 2]
  expect after("merged;A;B\nmerged;B;C").heirs == [2, 2, 2]
  expect after("merged;A;B\nwithdrawn;B").heirs == [none, none, 2]
}

test "cycles and contradictions are mistakes" {
  expect complaint("merged;A;a") == "a project can't be merged into itself"
  expect complaint("merged;A;B\n{each("merged;B;A", "merged;A;C", "withdrawn;A")}")
    == "\"A\" was already merged into \"B\""
  expect complaint("withdrawn;A\nmerged;B;A") == "\"A\" was already withdrawn"
}

test "a row that can't be understood is a mistake" {
  expect complaint("dropped;A") == "the action must be merged or withdrawn"
  expect complaint("withdrawn;D") == "no polling place lists \"D\""
  expect complaint("merged;A") == "a project's name is missing"
  expect complaint("withdrawn;A;B") == "a withdrawal must leave into and cost empty"
  expect complaint("withdrawn;A;;5") == "a withdrawal must leave into and cost empty"
  expect complaint("merged;A;B;lots") == "\"lots\" isn't an amount in reais"
  expect after("merged;A;B", "1;A;92233720368547758\n2;B;1") fails Mistake { line: some(2), .. }
}

test "half of a merged cost can't vanish under a column with no name" {
  city = City([sample_place("Centro", "1;A;10\n2;B;20")])
  var slate = Slate(city.listed_costs())
  expect apply("action;project;into;cost;;note\nmerged;A;B;25;50", city, edit slate) fails Mistake {
    line: some(2),
    ..,
  }
}
