// The voting limits, which say what one ballot may choose.
import ./money { Amount }

// The fields are named as the settings in a polling place's file are.
pub data Limits {
  min_length: Size = 1,
  max_length: Size? = none,
  min_sum_cost: Amount = 0,
  max_sum_cost: Amount? = none,
}

pub table Breach    | message: Str {
  repeated_project  | "it chooses a project more than once"
  too_few_projects  | "it chooses fewer projects than min_length"
  too_many_projects | "it chooses more projects than max_length"
  cost_too_low      | "its projects cost less than min_sum_cost"
  cost_too_high     | "its projects cost more than max_sum_cost"
}

pub spec fn Limits.allows(self, choices: [Size], cents: Int) -> Bool {
  choices.all_distinct(choice => choice)
    and choices.size >= @min_length
    and (if @max_length is some(most) { choices.size <= most } else { true })
    and cents >= @min_sum_cost.units
    and (if @max_sum_cost is some(most) { cents <= most.units } else { true })
}

pub spec fn Breach.is_true_of(self, choices: [Size], cents: Int, limits: Limits) -> Bool {
  match self {
    :repeated_project => not choices.all_distinct(choice => choice)
    :too_few_projects => choices.size < limits.min_length
    :too_many_projects => limits.max_length is some(most) and choices.size > most
    :cost_too_low => cents < limits.min_sum_cost.units
    :cost_too_high => limits.max_sum_cost is some(most) and cents > most.units
  }
}

// Returns the first limit that these choices break. `cents` is what they cost together.
pub fn Limits.breach(self, choices: [Size], cents: i128) -> Breach? {
  claim (result is none) == @allows(choices, cents)
  claim if result is some(broken) { broken.is_true_of(choices, cents, self) }

  if Set.of(choices).size != choices.size { return :repeated_project }
  if choices.size < @min_length { return :too_few_projects }
  if @max_length is some(most) and choices.size > most { return :too_many_projects }
  if cents < @min_sum_cost.units { return :cost_too_low }
  if @max_sum_cost is some(most) and cents > most.units { return :cost_too_high }
  none
}
