// A slow, plain count of a small election, written from SPEC.md and NOTES.md. It calls none of the
// program's code. main.tests compares the two on generated elections.

type Work = Int where 0 <= it <= 4
type Cents = Int where 0 <= it <= 9
type Few = Int where 0 <= it <= 3

// Work 4 isn't listed anywhere.
const names: List<Text> = ["A", "B", "C", "D"]

type Site = centro | sul
type Decision = merge(Work, Work, Cents?) | withdraw(Work)
data Vote { site: Site, voter: Few, marks: (Work?, Work?, Work?) }

pub data Poll {
  costs: [Cents; 4],
  half_budget: Cents,
  min_length: Few,
  spare_length: Few,
  half_max_cost: Cents,
  citywide_ids: Bool,
  decisions: List<Decision>,
  votes: List<Vote>,
}

// A project that stands, and the listed ones that it's made of.
data Group { leader: Work, parts: List<Work>, cost: Int, votes: Int = 0 }

fn reais(cents: Int) -> Text { "0.{cents.zero_pad(2)}" }

fn number_at(site: Site, work: Int) -> Int {
  if site is :centro { work } else { 4 - work }
}

fn Vote.works(self) -> List<Work> { [@marks.0, @marks.1, @marks.2].filter_map(mark => mark) }

pub fn Poll.place_files(self) -> List<(Text, Text)> {
  Site.all.map(site => (Text(site.name), @place_file(site)))
}

fn Poll.place_file(self, site: Site) -> Text {
  var file = "META\nkey;value\nsubunit;{site.name}\nbudget;{reais(2 * @half_budget)}\n"
  file += "min_length;{@min_length}\nmax_length;{@min_length + @spare_length}\n"
  file += "max_sum_cost;{reais(2 * @half_max_cost)}\nPROJECTS\nproject_id;cost;name\n"
  for work in if site is :centro { [0, 1, 2, 3] } else { [2, 0, 3, 1] } {
    file += "{number_at(site, work)};{reais(@costs[work])};{names[work]}\n"
  }

  file += "VOTES\nvoter_id;vote\n"
  for vote in @votes.filter(vote => vote.site == site) {
    file += "{vote.voter};{vote.works().map(work => "{number_at(site, work)}").join(",")}\n"
  }

  file
}

// Returns the delegates' list, without the decisions that make no sense, and what it leaves.
fn Poll.decide(self) -> (Text, List<Group>) {
  var list = "action;project;into;cost\n", groups = List<Group>()
  for work in 0..4 {
    groups.push(Group { leader: work, parts: [work], cost: @costs[work] })
  }

  for decision in @decisions {
    match decision {
      :withdraw(work) => {
        _ = groups.remove(groups.find_where(group => group.leader == work) else continue)
        list += "withdrawn;{names[work]}\n"
      }
      :merge(work, into, cost) => {
        first = groups.first_where(group => group.leader == work) else continue
        second = groups.first_where(group => group.leader == into and into != work) else continue
        both = Group {
          leader: into,
          parts: first.parts + second.parts,
          cost: cost else (first.cost + second.cost),
        }

        groups = groups.filter(group => group.leader != work and group.leader != into) + [both]
        list += "merged;{names[work]};{names[into]};{cost.map(cents => reais(cents)) else ""}\n"
      }
    }
  }

  (list, groups)
}

pub fn Poll.changes_file(self) -> Text { @decide().0 }

fn Poll.fault_in(self, site: Site, works: [Work]) -> Text? {
  if works.has(4) {
    return "its polling place has no project {number_at(site, 4)}"
  }

  if works.any(work => works.count(other => other == work) > 1) {
    return "it chooses a project more than once"
  }

  if works.size < @min_length { return "it chooses fewer projects than min_length" }
  if works.size > @min_length + @spare_length { return "it chooses more projects than max_length" }
  if works.sum(work => @costs[work]) > 2 * @half_max_cost {
    return "its projects cost more than max_sum_cost"
  }

  none
}

// The leading cells of each row in three sections of the merged file.
pub data Expected { projects: List<Text> = [], votes: List<Text> = [], refused: List<Text> = [] }

const first_ballot_line = 16

pub fn Poll.expected(self) -> Expected {
  var groups = @decide().1, expected = Expected {}, have_voted = List<Text>()
  for site in Site.all {
    for at, vote in @votes.filter(vote => vote.site == site) {
      works = vote.works()
      origin = "{site.name};{first_ballot_line + at};{vote.voter}"
      person = if @citywide_ids { "{vote.voter}" } else { "{site.name} {vote.voter}" }
      var fault = @fault_in(site, works)
      if fault is none and have_voted.has(person) { fault = "its voter had already voted" }
      if fault is some(reason) {
        expected.refused.push("{origin};{reason}")
        continue
      }

      have_voted.push(person)
      var ids = List<Text>()
      for edit group in groups {
        if group.parts.any(part => works.has(part)) {
          group.votes += 1
          ids.push("{group.leader + 1}")
        }
      }

      if ids.is_empty() and not works.is_empty() {
        expected.refused.push("{origin};all of its projects were withdrawn")
      } else {
        expected.votes.push("{origin};{ids.sorted().join(",")}")
      }
    }
  }

  Expected { ..expected, projects: ranking(groups, 2 * @half_budget) }
}

fn ranking(take groups: List<Group>, budget: Int) -> List<Text> {
  // Sorts are stable, so the last one matters most.
  groups.sort_by(group => names[group.leader])
  groups.sort_by(group => group.cost)
  groups.sort_by(group => -group.votes)

  var rows = List<Text>(), spent = 0
  for group in groups {
    is_funded = group.votes > 0 and spent + group.cost <= budget
    if is_funded { spent += group.cost }
    project = "{group.leader + 1};{names[group.leader]};{reais(group.cost)}"
    rows.push("{project};{group.votes};{Int(is_funded)}")
  }

  rows
}
