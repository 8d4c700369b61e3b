// Reads the delegates' list of merged, withdrawn and committed projects.
import ./city { City }
import ./money { Amount }
import ./sheet { Line, Mistake, Row, Table }
import ./slate { Slate }

type Action = merged | withdrawn | committed

// Applies the rows from top to bottom. Each may only name projects that still stand, which rules
// out cycles and contradictions.
pub fn apply(file: [u8], city: City, edit slate: Slate) {
  claim if succeeds { slate.cents_committed() <= city.budget.units }

  lines = sheet.lines(file)
  rows = Table(lines, ["action", "project", "into", "cost"])
  for line in rows.lines { apply_row(rows.row(line), line, city, edit slate) }

  // This waits for the last row, since a merge may lower a committed project's cost.
  check_commitments(slate, city.budget)
}

// Committed projects that cost more than the budget can't all be funded, and only the delegates can
// say what gives way.
fn check_commitments(slate: Slate, budget: Amount) {
  claim succeeds == (slate.cents_committed() <= budget.units)

  cost = slate.committed_cost()
    else fail Mistake { message: "the committed projects' costs are too large to add" }
  if cost > budget {
    excess = "{money.show(cost)}, but the budget is {money.show(budget)}"
    fail Mistake { message: "the committed projects cost {excess}" }
  }
}

spec fn is_merged_cost(cost: Amount, cell: Str, first: Amount, second: Amount) -> Bool {
  if cell == "" { cost.units == first.units + second.units } else { money.parse(cell) == cost }
}

// Whether the slate has changed just as the row says, for the projects that it names.
spec fn follows_row(after: Slate, row: Row, earlier: Slate, city: City) -> Bool {
  project = city.find_project(row.cell("project")) else return false
  if not earlier.is_standing(project) or earlier.is_committed[project] { return false }
  action = row.cell("action").lower_ascii()
  if action == "committed" {
    return row.cell("into") == ""
      and row.cell("cost") == ""
      and after.costs == earlier.costs
      and after.heirs == earlier.heirs
      and after.is_committed == earlier.is_committed.with_item_at(project, true)
  }

  if after.is_committed != earlier.is_committed { return false }
  if action == "withdrawn" {
    return after.costs == earlier.costs
      and after.heirs == earlier.heirs.map(heir => if heir == project { none } else { heir })
  }

  into = city.find_project(row.cell("into")) else return false
  action == "merged"
    and earlier.is_standing(into)
    and after.heirs == earlier.heirs.map(heir => if heir == project { into } else { heir })
    and after.costs.get(into) is some(cost)
    and after.costs == earlier.costs.with_item_at(into, cost)
    and is_merged_cost(cost, row.cell("cost"), earlier.costs[project], earlier.costs[into])
}

fn apply_row(row: Row, line: Line, city: City, edit slate: Slate) {
  claim if succeeds { follows_row(slate, row, old slate, city) }

  action = Action.from_name(row.cell("action").lower_ascii())
    else fail line.mistake("the action must be merged, withdrawn or committed")
  name = row.cell("project")
  project = find_standing(name, line, city, slate)
  if slate.is_committed[project] { fail line.mistake("\"{name}\" was already committed") }

  match action {
    :merged => {
      into = find_standing(row.cell("into"), line, city, slate)
      if into == project { fail line.mistake("a project can't be merged into itself") }
      cost = merged_cost(row.cell("cost"), line, slate.costs[project], slate.costs[into])
      slate.merge(project, into, cost)
    }
    :withdrawn => {
      check_no_into_or_cost(row, line, "a withdrawal")
      slate.withdraw(project)
    }
    :committed => {
      check_no_into_or_cost(row, line, "a commitment")
      slate.commit(project)
    }
  }
}

fn check_no_into_or_cost(row: Row, line: Line, what: Str) {
  if row.cell("into") != "" or row.cell("cost") != "" {
    fail line.mistake("{what} must leave into and cost empty")
  }
}

fn find_standing(name: Str, line: Line, city: City, slate: Slate) -> Size {
  if name == "" { fail line.mistake("a project's name is missing") }
  project = city.find_project(name) else fail line.mistake("no polling place lists \"{name}\"")
  heir = slate.heirs[project] else fail line.mistake("\"{name}\" was already withdrawn")
  if heir != project {
    fail line.mistake("\"{name}\" was already merged into \"{city.projects[heir].name}\"")
  }

  project
}

fn merged_cost(cell: Str, line: Line, first: Amount, second: Amount) -> Amount {
  if cell != "" { return sheet.amount(cell, line.number) }
  first.checked_add(second) else fail line.mistake("the two costs are too large to add")
}
