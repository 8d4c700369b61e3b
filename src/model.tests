// A slow, plain count of a small election, written from SPEC.md and NOTES.md. It calls none of the
// program's code. main.tests compares the two on generated elections.
import random
import unicode
import ./polls { Poll, Site, Station, Vote, Work, name_of, quoted }

type Rows = List<List<Text>>

// A project that stands, and the listed ones that it's made of.
data Group {
  leader: Work,
  parts: List<Work>,
  cost: Int,
  is_committed: Bool = false,
  votes: Int = 0,
  is_funded: Bool = false,
}

// Whether a row of the delegates' list can have this group as its project.
fn Group.is_open_as(self, work: Work) -> Bool { @leader == work and not @is_committed }

// The groups are from first place to last.
data Count { groups: List<Group>, counted: Rows, refused: Rows }

fn sites_listing(poll: Poll, work: Work) -> List<Site> {
  poll.sites().filter(site => poll.station(site).lists(work))
}

fn listed_works(poll: Poll) -> List<Work> {
  works: List<Work> = [0, 1, 2, 3, 4]
  works.filter(work => not sites_listing(poll, work).is_empty())
}

// Returns the delegates' list, without the decisions that make no sense, and what it leaves.
fn decide(poll: Poll) -> (Text, List<Group>) {
  var list = "action;project;into;cost\n", groups = List<Group>()
  for work in listed_works(poll) {
    groups.push(Group { leader: work, parts: [work], cost: poll.costs[work] })
  }

  for decision in poll.decisions {
    match decision {
      :withdraw(work) => {
        _ = groups.remove(groups.find_where(group => group.is_open_as(work)) else continue)
        list += "withdrawn;{quoted(name_of(work, false))}\n"
      }
      :commit(work) => {
        at = groups.find_where(group => group.is_open_as(work)) else continue
        groups[at].is_committed = true
        list += "committed;{quoted(name_of(work, true))}\n"
      }
      :merge(work, into, cost) => {
        first = groups.first_where(group => group.is_open_as(work)) else continue
        second = groups.first_where(group => group.leader == into and into != work) else continue
        both = Group {
          leader: into,
          parts: first.parts + second.parts,
          cost: cost else (first.cost + second.cost),
          is_committed: second.is_committed,
        }

        groups = groups.filter(group => group.leader != work and group.leader != into) + [both]
        names = "{quoted(name_of(work, true))};{quoted(name_of(into, false))}"
        list += "merged;{names};{cost.map(amount => poll.reais(amount, :grouped)) else ""}\n"
      }
    }
  }

  (list, groups)
}

pub fn changes_file(poll: Poll) -> Text { decide(poll).0 }

fn committed_cost(groups: [Group]) -> Int {
  groups.filter(group => group.is_committed).sum(group => group.cost)
}

// Returns why there's no count, if the committed projects cost more than the budget.
pub fn overcommitment(poll: Poll) -> Text? {
  cost = committed_cost(decide(poll).1)
  if cost <= poll.budget() { return none }
  budget = poll.reais(poll.budget(), :grouped)
  "the committed projects cost {poll.reais(cost, :grouped)}, but the budget is {budget}"
}

// Takes back the latest commitments until the rest can be paid for.
pub fn within_budget(take poll: Poll) -> Poll {
  while overcommitment(poll) is not none {
    last = poll.decisions.find_last_where(decision => decision is :commit(_))
    _ = poll.decisions.remove(last else panic("something is committed"))
  }

  poll
}

// Returns a catalog that gives each work its true name and cost, with its rows in a random order.
pub fn catalog_file(poll: Poll, edit rng: random.Rng) -> Text {
  var rows = List<Text>()
  for work in listed_works(poll) {
    sites = sites_listing(poll, work)
    is_disputed = sites.any(site => poll.sent_cost(poll.station(site), work) != poll.costs[work])
    settler = rng.below(sites.size)
    for at, site in sites {
      station = poll.station(site)
      has_name = station.is_fully_cataloged or poll.sent_as(station, work) != work
      has_cost = station.is_fully_cataloged or (is_disputed and at == settler)
      if not has_name and not has_cost and rng.chance(0.5) { continue }

      place = quoted(if rng.chance(0.5) { site.title } else { unicode.upper(site.title) })
      name = if has_name { quoted(name_of(work, station.is_respelled)) } else { "" }
      cost = if has_cost { poll.reais(poll.costs[work], station.notation) } else { "" }

      // A row that changes nothing may have any name_as_sent.
      sent = if has_name or has_cost { poll.sent_as(station, work) } else { rng.below(6) }
      as_sent = if rng.chance(0.5) { quoted(name_of(sent, rng.chance(0.5))) } else { "" }
      rows.push("{place};{station.number_of(work)};{name};{cost};{as_sent}\n")
    }
  }

  rng.shuffle(edit rows)
  "polling_place;project_id;name;cost;name_as_sent\n{rows.join("")}"
}

// A listing's name and cost, as its place sent them.
fn sent_cells(poll: Poll, station: Station, work: Work) -> List<Text> {
  name = unicode.nfc(name_of(poll.sent_as(station, work), station.is_respelled))
  [name, poll.reais(poll.sent_cost(station, work))]
}

// Returns every cell that --listings prints.
pub fn listing_rows(poll: Poll) -> List<List<Text>> {
  var rows: Rows = [["polling_place", "project_id", "name", "cost", "name_as_sent", "cost_as_sent"]]
  for name in 0..=5 {
    for site in poll.sites() {
      station = poll.station(site)
      for work in station.works() {
        if poll.sent_as(station, work) != name { continue }
        origin: List<Text> = [site.title, station.number_of(work), "", ""]
        rows.push(origin + sent_cells(poll, station, work))
      }
    }
  }

  rows
}

fn fault_in(poll: Poll, station: Station, vote: Vote) -> Text? {
  match vote.mishap() {
    some(:text_after_quote) =>
      return "its row can't be read: there's text after a cell's closing quote"
    some(:extra_cell) => return "its row can't be read: it has more cells than the header"
    some(:no_voter_id) => return "it has no voter_id"
    else => {}
  }

  works = vote.works()
  if works.first_where(work => not station.lists(work)) is some(work) {
    return "its polling place has no project {station.number_of(work)}"
  }

  if works.any(work => works.count(other => other == work) > 1) {
    return "it chooses a project more than once"
  }

  if works.size < (poll.min_length else 1) { return "it chooses fewer projects than min_length" }
  if poll.max_length() is some(most) and works.size > most {
    return "it chooses more projects than max_length"
  }

  cost = works.sum(work => poll.sent_cost(station, work))
  if cost < (poll.min_cost else 0) { return "its projects cost less than min_sum_cost" }
  if poll.max_cost() is some(most) and cost > most {
    return "its projects cost more than max_sum_cost"
  }

  none
}

fn count(poll: Poll) -> Count {
  var groups = decide(poll).1, have_voted = List<Text>()
  var counted: Rows = [], refused: Rows = []
  for site in poll.sites() {
    station = poll.station(site)
    for at, vote in station.votes {
      if vote.mishap() == :blank_row { continue }
      works = vote.works()
      person = if poll.citywide_ids { "{vote.voter}" } else { "{site.name} {vote.voter}" }
      var fault = fault_in(poll, station, vote), ids = List<Text>()
      if fault is none and have_voted.has(person) { fault = "its voter had already voted" }
      if fault is none {
        have_voted.push(person)
        for edit group in groups {
          if group.parts.any(part => works.has(part)) {
            group.votes += 1
            ids.push(id_of(poll, group.leader))
          }
        }

        if ids.is_empty() and not works.is_empty() { fault = "all of its projects were withdrawn" }
      }

      voter_id = if vote.mishap() is none { vote.voter_id() } else { "" }
      origin: List<Text> = [site.title, "{poll.first_ballot_line(site) + at}", voter_id]
      if fault is some(reason) {
        refused.push(origin + [reason, station.row_of(vote) + station.padding()])
      } else {
        counted.push(origin + [ids.sorted().join(",")])
      }
    }
  }

  Count { groups: ranked_and_funded(groups, poll.budget()), counted, refused }
}

fn ranked_and_funded(take groups: List<Group>, budget: Int) -> List<Group> {
  // Sorts are stable, so the last one matters most. The works are in alphabetical order.
  groups.sort_by(group => group.leader)
  groups.sort_by(group => group.cost)
  groups.sort_by(group => -group.votes)

  var committed = groups.filter(group => group.is_committed)
  for edit group in committed { group.is_funded = true }

  var others = groups.filter(group => not group.is_committed), spent = committed_cost(groups)
  for edit group in others {
    group.is_funded = group.votes > 0 and spent + group.cost <= budget
    if group.is_funded { spent += group.cost }
  }

  committed + others
}

fn Count.spent(self) -> Int {
  @groups.filter(group => group.is_funded).sum(group => group.cost)
}

fn id_of(poll: Poll, work: Work) -> Text { "{listed_works(poll).count(other => other <= work)}" }

// A project is spelled as the first place to list it spells it, with its accents composed.
fn title_of(poll: Poll, work: Work) -> Text {
  unicode.nfc(name_of(work, poll.station(sites_listing(poll, work)[0]).is_respelled))
}

fn project_row(poll: Poll, work: Work, results: [Text]) -> List<Text> {
  sites = sites_listing(poll, work)
  listed_as = sites.map(site => "{site.title}:{poll.station(site).number_of(work)}").join(",")
  [id_of(poll, work), title_of(poll, work)] + results + [listed_as]
}

fn meta_section(poll: Poll, outcome: Count) -> Rows {
  var rows: Rows = [
    ["META"],
    ["key", "value"],
    ["polling_places", poll.sites().map(site => site.title).join(",")],
    ["vote_type", "approval"],
    ["rule", "greedy"],
    ["budget", poll.reais(poll.budget())],
    ["funded_cost", poll.reais(outcome.spent())],
    ["num_projects", "{outcome.groups.size}"],
    ["num_votes", "{outcome.counted.size}"],
    ["num_refused", "{outcome.refused.size}"],
    ["min_length_as_cast", "{poll.min_length else 1}"],
  ]
  if poll.max_length() is some(most) { rows.push(["max_length_as_cast", "{most}"]) }
  if poll.min_cost is some(least) and least > 0 {
    rows.push(["min_sum_cost_as_cast", poll.reais(least)])
  }

  if poll.max_cost() is some(most) { rows.push(["max_sum_cost_as_cast", poll.reais(most)]) }

  committed = outcome.groups.filter(group => group.is_committed)
  ids = committed.map(group => id_of(poll, group.leader)).sorted()
  if not ids.is_empty() { rows.push(["committed", ids.join(",")]) }
  rows
}

fn catalog_section(poll: Poll) -> Rows {
  var rows: Rows = [
    ["CATALOG"],
    ["polling_place", "project_id", "name_as_sent", "cost_as_sent", "counted_as"],
  ]
  for site in poll.sites() {
    station = poll.station(site)
    for work in station.works() {
      if poll.sent_as(station, work) != work or poll.sent_cost(station, work) != poll.costs[work] {
        origin: List<Text> = [site.title, station.number_of(work)]
        rows.push(origin + sent_cells(poll, station, work) + [id_of(poll, work)])
      }
    }
  }

  rows
}

// Returns every cell of the merged file.
pub fn merged_rows(poll: Poll) -> List<List<Text>> {
  outcome = count(poll)
  var rows = meta_section(poll, outcome)

  rows.append([["PROJECTS"], ["project_id", "name", "cost", "votes", "selected", "listed_as"]])
  for group in outcome.groups {
    results = [poll.reais(group.cost), "{group.votes}", "{Int(group.is_funded)}"]
    rows.push(project_row(poll, group.leader, results))
  }

  rows.append([["CHANGES"], ["project_id", "name", "cost", "action", "into", "listed_as"]])
  for work in listed_works(poll) {
    cost = poll.reais(poll.costs[work])
    match outcome.groups.first_where(group => group.parts.has(work)) {
      none => rows.push(project_row(poll, work, [cost, "withdrawn", ""]))
      some(group) => if group.leader != work {
        rows.push(project_row(poll, work, [cost, "merged", id_of(poll, group.leader)]))
      }
    }
  }

  if poll.has_catalog { rows.append(catalog_section(poll)) }
  rows.append([["VOTES"], ["polling_place", "line", "voter_id", "vote"]])
  rows.extend(outcome.counted)
  rows.append([["REFUSED"], ["polling_place", "line", "voter_id", "reason", "as_sent"]])
  rows + outcome.refused
}

// Returns the lines that come before the summary's table.
pub fn warnings(poll: Poll) -> Text {
  var lines = ""
  for site in poll.sites() {
    station = poll.station(site)
    if station.has_num_votes { continue }
    lines += "{site.title} has no num_votes. Ballots read: {station.ballot_count()}\n"
  }

  // Only works 3 and 4 differ just in an accent. If the list withdraws both, or leaves them in one
  // project, no project has one without the other.
  are_apart = decide(poll).1.any(group => group.parts.has(3) != group.parts.has(4))
  if are_apart and listed_works(poll).has(3) and listed_works(poll).has(4) {
    lines += "Same project? {title_of(poll, 3)} / {title_of(poll, 4)}\n"
  }

  lines
}

// Returns the lines that end the summary.
pub fn totals(poll: Poll) -> Text {
  outcome = count(poll)
  (spent, budget) = (poll.reais(outcome.spent(), :grouped), poll.reais(poll.budget(), :grouped))
  """
    Ballots: {outcome.counted.size} counted, {outcome.refused.size} refused
    Funded: {spent} of {budget}, leaving {poll.reais(poll.budget() - outcome.spent(), :grouped)}

    """
}
