import ./samples { sample_place, slate_of }
import ./sheet { Mistake }

fn after(rows: Str, projects: Str = "1;A;10\n2;B;20\n3;C;30") -> Slate {
  city = City([sample_place("Centro", projects)])
  var slate = slate_of(city)
  apply("action;project;into;cost\n{rows}", city, edit slate)
  slate
}

fn complaint(rows: Str) -> Text? {
  _ = after(rows) catch Mistake(mistake) { return mistake.message }
  none
}

test "a merged project costs what the delegates say, or else the sum of its parts" {
  expect after("merged;a;b;25,50").costs[1] == 25.50
  expect after("merged;A;C\nmerged;B;C").costs[2] == 60
  expect after("merged;A;B;25\nMerged;B;C").costs[2] == 55
}

test "later rows build on earlier ones" {
  expect after("").heirs == [0, 1, 2]
  expect after("merged;A;B\nmerged;B;C").heirs == [2, 2, 2]
  expect after("merged;A;B\nwithdrawn;B").heirs == [none, none, 2]
}

test "cycles and contradictions are mistakes" {
  expect complaint("merged;A;a") == "a project can't be merged into itself"
  expect complaint("merged;A;B\n{each("merged;B;A", "merged;A;C", "withdrawn;A")}")
    == "\"A\" was already merged into \"B\""
  expect complaint("withdrawn;A\nmerged;B;A") == "\"A\" was already withdrawn"
}

test "a row that can't be understood is a mistake" {
  expect complaint("dropped;A") == "the action must be merged, withdrawn or committed"
  expect complaint("withdrawn;D") == "no polling place lists \"D\""
  expect complaint("merged;A") == "a project's name is missing"
  expect complaint("withdrawn;A;B") == "a withdrawal must leave into and cost empty"
  expect complaint("withdrawn;A;;5") == "a withdrawal must leave into and cost empty"
  expect complaint("merged;A;B;lots") == "\"lots\" isn't an amount in reais"
  expect after("merged;A;B", "1;A;92233720368547758\n2;B;1") fails Mistake { line: some(2), .. }
}

test "half of a merged cost can't vanish under a column with no name" {
  city = City([sample_place("Centro", "1;A;10\n2;B;20")])
  var slate = slate_of(city)
  expect apply("action;project;into;cost;;note\nmerged;A;B;25;50", city, edit slate) fails Mistake {
    line: some(2),
    ..,
  }
}

test "a project is committed in any case, with the parts that it has or gets" {
  expect after("{each("committed", "COMMITTED", "Committed")};b{each("", ";;")}").is_committed
    == [false, true, false]

  slate = after(each("committed;B\nmerged;A;B;25", "merged;A;B;25\ncommitted;B"))
  expect slate.is_committed == [false, true, false]
  expect slate.heirs == [1, 1, 2] and slate.costs[1] == 25
}

test "a committed project can't be committed again, withdrawn or merged into another" {
  row = each("committed;A", "withdrawn;A", "merged;A;B", "merged;A;C")
  expect complaint("committed;A\ncommitted;C\n{row}") == "\"A\" was already committed"
}

test "a commitment names a project that stands, and nothing else" {
  expect complaint("committed;D") == "no polling place lists \"D\""
  expect complaint("committed") == "a project's name is missing"
  expect complaint("withdrawn;A\ncommitted;A") == "\"A\" was already withdrawn"
  expect complaint("merged;A;B\ncommitted;A") == "\"A\" was already merged into \"B\""
  expect complaint("committed;A;{each("B", ";10")}")
    == "a commitment must leave into and cost empty"
}

test "the committed projects can take the whole budget, and not a cent more" {
  expect complaint("committed;C\ncommitted;B\nmerged;A;B;70") is none
  expect complaint("committed;C\ncommitted;B\nmerged;A;B;70,01")
    == "the committed projects cost R$ 100,01, but the budget is R$ 100,00"
}

test "a later merge can bring the committed projects back within the budget" {
  projects = "1;A;10\n2;B;120"
  expect after("committed;B", projects) fails Mistake { line: none, .. }
  expect after("committed;B\nmerged;A;B;100", projects).committed_cost() == 100
}

test "huge committed costs don't overflow" {
  expect after("committed;A\ncommitted;B", "1;A;92233720368547758\n2;B;1") fails Mistake {
    message: "the committed projects' costs are too large to add",
    ..,
  }
}
