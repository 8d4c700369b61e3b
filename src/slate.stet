// The projects as the delegates leave them: which still stand, what they cost, which are committed,
// and where the votes for each go. A project is known by its position in the citywide list.
import ./money { Amount }

pub type Slate {
  pub readonly costs: List<Amount>,
  // The project that gets each one's votes. That's itself if it stands, and none if it's withdrawn.
  pub readonly heirs: List<Size?>,
  // Whether each one has to be funded however the vote goes.
  pub readonly is_committed: List<Bool>,
}
  claim @costs.size == @heirs.size and @is_committed.size == @heirs.size
  // Votes only ever go to a project that stands.
  claim every heir in @heirs {
    if heir is some(project) { @is_standing(project) }
  }
  // A committed project is never withdrawn or merged into another.
  claim every project, is_committed in @is_committed {
    if is_committed { @is_standing(project) }
  }

pub fn Slate.new(take costs: List<Amount>) -> Slate {
  claim result.costs == old costs
  claim every project in 0..result.costs.size { result.is_standing(project) }
  claim not result.is_committed.has(true)

  heirs = List<Size?>.filled_by(costs.size, project => project)
  is_committed = List.filled(costs.size, false)
  Slate { costs, heirs, is_committed }
}

pub fn Slate.is_standing(self, project: Size) -> Bool {
  project < @heirs.size and @heirs[project] == project
}

pub spec fn Slate.has_withdrawn_all(self, choices: [Size]) -> Bool {
  choices.size > 0 and every choice in choices { choice < @heirs.size and @heirs[choice] is none }
}

// Gives `into` the votes of `project`, and of all that was merged into that before. `cost` is what
// they cost together.
pub fn Slate.merge(edit self, project: Size, into: Size, cost: Amount) {
  require @is_standing(project), @is_standing(into), project != into, not @is_committed[project]
  claim @heirs == (old @heirs).map(heir => if heir == project { into } else { heir })
  claim @costs == (old @costs).with_item_at(into, cost)
  claim @is_committed == old @is_committed
  claim @is_standing(into) and not @is_standing(project)

  @heirs = @heirs.map(heir => if heir == project { into } else { heir })
  @costs[into] = cost
}

// Withdraws a project, along with all that was merged into it.
pub fn Slate.withdraw(edit self, project: Size) {
  require @is_standing(project), not @is_committed[project]
  claim @heirs == (old @heirs).map(heir => if heir == project { none } else { heir })
  claim @costs == old @costs and @is_committed == old @is_committed
  claim not @is_standing(project)

  @heirs = @heirs.map(heir => if heir == project { none } else { heir })
}

pub fn Slate.commit(edit self, project: Size) {
  require @is_standing(project)
  claim @is_committed == (old @is_committed).with_item_at(project, true)
  claim @heirs == old @heirs and @costs == old @costs

  @is_committed[project] = true
}

pub spec fn Slate.cents_committed(self) -> Int {
  range_list(0, @costs.size).sum(at => if @is_committed[at] { @costs[at].units } else { 0 })
}

// Returns what the committed projects cost together, or none if that's too large for an amount.
pub fn Slate.committed_cost(self) -> Amount? {
  claim match result {
    some(cost) => cost.units == @cents_committed()
    none => @cents_committed() > Int.max_value()
  }

  var total: Amount = 0
  for project, cost in @costs {
    if @is_committed[project] { total = try total.checked_add(cost) }
  }

  total
}

// Returns the projects that get a vote from a ballot with these choices.
pub fn Slate.carry(self, choices: [Size]) -> List<Size> {
  require every choice in choices { choice < @heirs.size }
  claim every project: Size {
    result.has(project) == choices.any(choice => @heirs[choice] == project)
  }

  claim result.all_distinct(project => project)
  claim every project in result { @is_standing(project) }

  Set.of(choices.filter_map(choice => @heirs[choice])).keys()
}
