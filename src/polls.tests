// Small elections to generate, and the files that their polling places send. model.tests counts
// them. Neither calls any of the program's code.
import random

pub type Work = Int where 0 <= it <= 5
pub type Digit = Int where 0 <= it <= 9
type Few = Int where 0 <= it <= 3

// Two spellings of each work's name, in alphabetical order. No place lists work 5, except
// by sending another work under its name.
const spellings: List<(Text, Text)> = [
  ("Área de Lazer", "ÁREA\u{a0} DE  LAZER"),
  ("Asfalto; Rua \"B\"", "asfalto; rua \"b\""),
  ("creche", "Creche"),
  ("Praca", "PRACA"),
  ("Praça", "prac\u{327}a"),
  ("Zoológico", "ZOOLÓGICO"),
]

pub fn name_of(work: Work, is_respelled: Bool) -> Text {
  if is_respelled { spellings[work].1 } else { spellings[work].0 }
}

// These are in alphabetical order too.
pub table Site | title: Str {
  agua         | "Água Branca"
  bairro       | "bairro; Novo"
  centro       | "Centro"
  erico        | "Érico Veríssimo"
}

// Every amount in a poll is a few times its scale, so that sums often meet a limit exactly.
pub table Scale | cents: Int {
  centavos      | 1
  reais         | 150
  thousands     | 100_000
  millions      | 123_456_789
}

pub type Notation = point | comma | grouped
pub type Decision = merge(Work, Work, Digit?) | withdraw(Work) | commit(Work)
pub type Mishap = blank_row | text_after_quote | extra_cell | no_voter_id

// `luck` decides whether its row has a mishap.
pub data Vote { voter: Few, marks: (Work?, Work?, Work?), luck: Digit }

// What one place lists and receives, and how it writes its file.
pub data Station {
  omitted: (Work?, Work?),
  shift: Work,
  is_respelled: Bool,
  notation: Notation,
  has_votes_first: Bool,
  has_num_votes: Bool,
  is_from_spreadsheet: Bool,
  votes: List<Vote>,
  // If there's a catalog to put them right, the name and the cost that each work is sent with.
  wrong_names: [Work?; 5],
  wrong_costs: [Digit?; 5],
  // Whether the catalog fills in this place's names and costs even where it needn't.
  is_fully_cataloged: Bool,
}

pub data Poll {
  stations: [Station; 4],
  closed: (Site?, Site?, Site?),
  scale: Scale,
  costs: [Digit; 5],
  half_budget: Digit,
  min_length: Few?,
  spare_length: Few?,
  min_cost: Few?,
  half_spare_cost: Digit?,
  citywide_ids: Bool,
  decisions: List<Decision>,
  has_catalog: Bool,
}

// Generated polls tend to be quiet. This adds so many ballots that projects compete for the money.
pub fn Poll.with_crowd(self, edit rng: random.Rng) -> Poll {
  var busy = copy self
  for edit station in busy.stations {
    for _ in 0..rng.below(12) {
      marks = (draw_mark(edit rng), draw_mark(edit rng), draw_mark(edit rng))
      station.votes.push(Vote { voter: rng.below(4), marks, luck: 0 })
    }
  }

  busy
}

fn draw_mark(edit rng: random.Rng) -> Work? {
  if rng.chance(0.6) { rng.below(5) } else { none }
}

pub fn Vote.works(self) -> List<Work> { [@marks.0, @marks.1, @marks.2].filter_map(mark => mark) }

// Ids are compared as they're written, so these are four voters.
pub fn Vote.voter_id(self) -> Str { ["7", "07", "joão", "João"][@voter] }

// Six of the ten digits leave a row whole. Those include 0 and 9, since generated numbers lean
// toward the ends of their range, and most ballots should be readable.
table mishap_for(luck: Digit) -> Mishap? {
  4    => :blank_row
  5    => :text_after_quote
  6    => :extra_cell
  7    => :no_voter_id
  else => none
}

pub fn Vote.mishap(self) -> Mishap? { mishap_for(@luck) }

pub fn Station.lists(self, work: Work) -> Bool {
  work != 5 and @omitted.0 != work and @omitted.1 != work
}

// The works that it lists, in the order of its file.
pub fn Station.works(self) -> List<Work> {
  List<Work>.filled_by(6, at => (5 * at + @shift) % 6).filter(work => @lists(work))
}

pub fn Station.ballot_count(self) -> Int { @votes.count(vote => vote.mishap() != :blank_row) }

pub fn Station.number_of(self, work: Work) -> Str {
  ["0", "1", "01", "2", "10", "2b"][(work + @shift) % 6]
}

pub fn Station.row_of(self, vote: Vote) -> Text {
  numbers = vote.works().map(work => Text(@number_of(work))).join(",")
  match vote.mishap() {
    none => "{vote.voter_id()};{numbers}"
    some(:blank_row) => " ;"
    some(:text_after_quote) => "{vote.voter_id()};\"\"\"\"x{numbers}"
    some(:extra_cell) => "{vote.voter_id()};{numbers};1"
    some(:no_voter_id) => ";{numbers},"
  }
}

// What follows each row of the file.
pub fn Station.padding(self) -> Str {
  if @is_from_spreadsheet { ";;" } else { "" }
}

pub fn Poll.sites(self) -> List<Site> {
  Site.all.filter(site => @closed.0 != site and @closed.1 != site and @closed.2 != site)
}

pub fn Poll.station(self, site: Site) -> Station { @stations[Int(site)] }
pub fn Poll.budget(self) -> Int { 2 * @half_budget }
pub fn Poll.max_length(self) -> Int? { (@min_length else 1) + (try @spare_length) }
pub fn Poll.max_cost(self) -> Int? { (@min_cost else 0) + 2 * (try @half_spare_cost) }

// The work whose name this one is sent under.
pub fn Poll.sent_as(self, station: Station, work: Work) -> Work {
  if @has_catalog { station.wrong_names[work] else work } else { work }
}

pub fn Poll.sent_cost(self, station: Station, work: Work) -> Digit {
  if @has_catalog { station.wrong_costs[work] else @costs[work] } else { @costs[work] }
}

pub fn Poll.reais(self, amount: Int, notation: Notation = :point) -> Text {
  total = amount * @scale.cents
  (whole, cents) = (total / 100, (total % 100).zero_pad(2))
  match notation {
    :point => "{whole}.{cents}"
    :comma => "{whole},{cents}"
    :grouped => "R$ {whole.with_commas().replace(",", ".")},{cents}"
  }
}

pub fn quoted(cell: Str) -> Text {
  if cell.has(';') { "\"{cell.replace("\"", "\"\"")}\"" } else { cell }
}

fn Poll.meta_and_projects(self, site: Site) -> List<Text> {
  station = @station(site)
  var rows: List<Text> = [
    "META",
    "key;value",
    "subunit;{quoted(site.title)}",
    "budget;{@reais(@budget(), station.notation).trim_suffix(",00")}",
    "min_length;{@min_length.map(length => "{length}") else ""}",
    "max_length;{@max_length().map(length => "{length}") else ""}",
  ]
  if @min_cost is some(least) { rows.push("min_sum_cost;{@reais(least, station.notation)}") }
  if @max_cost() is some(most) { rows.push("max_sum_cost;{@reais(most, station.notation)}") }
  if station.has_num_votes { rows.push("num_votes;{station.ballot_count()}") }

  rows.append(["PROJECTS", "project_id;cost;name"])
  for work in station.works() {
    name = quoted(name_of(@sent_as(station, work), station.is_respelled))
    cost = @reais(@sent_cost(station, work), station.notation)
    rows.push("{station.number_of(work)};{cost};{name}")
  }

  rows
}

pub fn Poll.first_ballot_line(self, site: Site) -> Int {
  if @station(site).has_votes_first { 3 } else { @meta_and_projects(site).size + 3 }
}

pub fn Poll.place_file(self, site: Site) -> Text {
  station = @station(site)
  var votes: List<Text> = ["VOTES", "voter_id;vote"]
  for vote in station.votes { votes.push(station.row_of(vote)) }

  others = @meta_and_projects(site)
  rows = if station.has_votes_first { votes + others } else { others + votes }
  padded = rows.map(row => row + station.padding())
  if station.is_from_spreadsheet { "\u{feff}{padded.join("\r\n")}\r\n" } else { padded.join("\n") }
}
