import csv
import ./layout { is_merged }
import ./place { Place }
import ./samples { Headers, city_with_catalog, outcome_of, sample_place, slate_of }

// Without a slate, the delegates have changed nothing.
fn file_of(city: City, slate: Slate? = none) -> Text {
  render(city, slate else slate_of(city), outcome_of(city, slate))
}

// A is merged into B, and C is withdrawn.
fn rendered(votes: Str) -> Text {
  projects = "9;A;10\n8;B;20\n7;C;30\n6;\"D;E\";80"
  city = City([sample_place("Sul", projects, votes, "budget;100\nmax_length;2")])
  var slate = slate_of(city)
  slate.merge(0, into: 1, cost: 25.50)
  slate.withdraw(2)
  file_of(city, slate)
}

test "the file has every project and every ballot" {
  expect rendered("ana;9,8\nbia;6,9\ncai;7\ndeo;9,8,6\nana;6\neva;5\n;6\ngil;6;8") == """
    META
    key;value
    polling_places;Sul
    vote_type;approval
    rule;greedy
    budget;100.00
    funded_cost;25.50
    num_projects;2
    num_votes;2
    num_refused;6
    min_length_as_cast;1
    max_length_as_cast;2
    PROJECTS
    project_id;name;cost;votes;selected;listed_as
    2;B;25.50;2;1;Sul:8
    4;"D;E";80.00;1;0;Sul:6
    CHANGES
    project_id;name;cost;action;into;listed_as
    1;A;10.00;merged;2;Sul:9
    3;C;30.00;withdrawn;;Sul:7
    VOTES
    polling_place;line;voter_id;vote
    Sul;14;ana;2
    Sul;15;bia;2,4
    REFUSED
    polling_place;line;voter_id;reason;as_sent
    Sul;16;cai;all of its projects were withdrawn;"cai;7"
    Sul;17;deo;it chooses more projects than max_length;"deo;9,8,6"
    Sul;18;ana;its voter had already voted;"ana;6"
    Sul;19;eva;its polling place has no project 5;"eva;5"
    Sul;20;;it has no voter_id;";6"
    Sul;21;;its row can't be read: it has more cells than the header;"gil;6;8"

    """
}

test "each limit is written under its own key" {
  settings = "budget;100\nmin_length;2\nmax_length;3\nmin_sum_cost;0,01\nmax_sum_cost;50"
  city = City([sample_place("Sul", "", settings: settings)])
  expect file_of(city).contains("""
    min_length_as_cast;2
    max_length_as_cast;3
    min_sum_cost_as_cast;0.01
    max_sum_cost_as_cast;50.00
    PROJECTS
    """)
}

// Returns the end of META, for a place with twelve projects and a setting named committed.
fn settings_after_committing(projects: [Size]) -> Text {
  listed = List.filled_by(12, at => "{at};Obra {at.zero_pad(2)};{20 - at}").join("\n")
  settings = "budget;100\nmax_sum_cost;50\ncommitted;no\narea;3"
  city = City([sample_place("Sul", listed, settings: settings)])
  var slate = slate_of(city)
  for project in projects { slate.commit(project) }
  file = file_of(city, slate)
  expect is_merged(file)
  file.cut_text("\nPROJECTS\n").0.cut_text("min_length_as_cast;1\n").1 else panic("it's always set")
}

test "the committed projects' numbers come after the limits, from lowest to highest" {
  expect settings_after_committing([9, 1, 11])
    == "max_sum_cost_as_cast;50.00\ncommitted;2,10,12\nSul:committed;no\narea;3"
}

test "with nothing committed, a place's own setting keeps that key" {
  expect settings_after_committing([]) == "max_sum_cost_as_cast;50.00\narea;3\ncommitted;no"
}

test "a ballot's projects are written in the order of their numbers" {
  expect ids_cell([9, 1, 99]) == "2,10,100"
}

test "a spreadsheet won't run a ballot's text" {
  expect csv.rows(rendered("=1+1;6"), ';').has(["Sul", "14", "'=1+1", "4"])
}

test "no kind of formula runs, in a counted ballot or a refused one" {
  formula = "{each("=", "+", "-", "@")}SUM(A1)"
  rows = csv.rows(rendered("{formula};6\n{formula};5\nana,{formula};6"), ';')
  expect rows.has(["Sul", "14", "'{formula}", "4"])
  expect rows.has(["Sul", "15", "'{formula}", "its polling place has no project 5", "'{formula};5"])

  // A spreadsheet that splits at commas would start a cell here.
  expect rows.has(["Sul", "16", "ana,'{formula}", "4"])
}

test "a formula that starts with a full-width sign doesn't run" {
  expect csv.rows(rendered("\u{ff1d}SUM(A1);6"), ';').has(["Sul", "14", "'\u{ff1d}SUM(A1)", "4"])
}

fn detailed_place(name: Str, category: Str, extra_column: Str) -> Place {
  settings = "budget;100\ncountry;Brazil\nclerk;Clerk of {name}\nrule;unknown"
  headers = Headers {
    projects: "project_id;name;cost;votes;category",
    votes: "voter_id;{extra_column};vote",
  }

  sample_place(name, "1;Praça;10;99;{category}", "ana;34;1", settings, headers)
}

test "other settings and columns are carried over, and never clash with the file's own" {
  city = City([
    detailed_place("Centro", "parks", "age"),
    detailed_place("Norte", "parks", "line"),
    detailed_place("Sul", "leisure", "age"),
  ])
  expect file_of(city).ends_with("""
    min_length_as_cast;1
    Centro:clerk;Clerk of Centro
    Centro:rule;unknown
    Norte:clerk;Clerk of Norte
    Norte:rule;unknown
    Sul:clerk;Clerk of Sul
    Sul:rule;unknown
    country;Brazil
    PROJECTS
    project_id;name;cost;votes;selected;listed_as;category
    1;Praça;10.00;3;1;Centro:1,Norte:1,Sul:1;parks | leisure
    CHANGES
    project_id;name;cost;action;into;listed_as
    VOTES
    polling_place;line;voter_id;vote;age;local_line
    Centro;13;ana;1;34;
    Norte;13;ana;1;;34
    Sul;13;ana;1;34;
    REFUSED
    polling_place;line;voter_id;reason;as_sent

    """)
}

test "a setting isn't the city's if any one place lacks it or differs" {
  odd_name = each("A", "B", "C")
  odd_value = each("", "2026")
  names: [Str] = ["A", "B", "C"]
  var places = List<Meta>(), expected = List<List<Text>>()
  for name in names {
    year = if name == odd_name { odd_value } else { "2027" }
    places.push(sample_place(name, "", settings: "budget;1\nyear;{year}").meta)
    if year != "" { expected.push(["{name}:year", year]) }
  }

  expect carried_settings(places, []) == expected
}

test "a renamed column doesn't clash with another carried one" {
  expect header(["line"], ["local_line", "line"]) == ["line", "local_line", "local_local_line"]
}

// Returns the rows below the header of the merged file's META.
fn written_settings(places: [Place]) -> List<List<Text>> {
  csv.rows(file_of(City(places)).cut_text("\nPROJECTS\n").0, ';')[2..]
}

test "a setting that's put under its place's name doesn't take another's key" {
  rows = written_settings([sample_place("sul", "", settings: "budget;1\nrule;x\nsul:rule;y")])
  expect rows.count(row => row[0] == "sul:rule") == 1
}

fn noted_place(name: Str, rows: Str) -> Place {
  sample_place(name, "", settings: "budget;1\n{rows}", headers: Headers { meta: "key;value;obs" })
}

test "a note that one place repeats isn't taken for one that all places share" {
  again = each("urna;;x", "urna (obs);x")
  rows = written_settings([noted_place("A", "urna;;x\n{again}"), noted_place("B", "")])
  expect rows[FirstKey.all.size..] == [["A:urna (obs)", "x"]]
}

test "two notes under one key are both kept" {
  rows = written_settings([noted_place("A", "urna;;y\nurna;;x")])
  expect rows[FirstKey.all.size..] == [["urna (obs)", "x"], ["local_urna (obs)", "y"]]
}

test "every setting is kept under a key of its own, whatever the names" {
  keys: [Str] = ["rule", "a:rule", "b:rule", "a:b:rule", "local_a:rule"]
  first = each(0..keys.size)
  second = (first + each(1..keys.size)) % keys.size
  other_value = each("y", "z")
  settings = "budget;1\n{keys[first]};x\n{keys[second]}"
  rows = written_settings([
    sample_place("a", "", settings: "{settings};y"),
    sample_place(each("a:b", "b"), "", settings: "{settings};{other_value}"),
  ])
  expect Set.of(rows.map(row => row[0])).size == rows.size
  for value in ["x", "y", other_value] { expect rows.any(row => row[1] == value) }
}

test "a merged file is recognized, whatever the places sent" (odd: Text) {
  text = each(odd.replace("\n", ""), ",=1-1", "a\rb", "\"", ";", "\u{0}", "REFUSED")

  // An open quote would stop the run.
  closing = if sheet.leaves_quote_open("ana;{text}") { "\"" } else { "" }

  // The x at each end keeps it from being empty, or a key or a column that has a meaning.
  cell = "\"x{text.replace("\"", "\"\"")}x\""
  sent = sample_place(
    cell,
    projects: "1;{cell};10;{cell}",
    votes: "{cell};1;{cell}\nana;{text}{closing}",
    settings: "budget;100\n{cell};{cell}",
    headers: Headers { projects: "project_id;name;cost;{cell}", votes: "voter_id;vote;{cell}" },
  )
  expect is_merged(file_of(City([sent])))
}

test "a merged file that was cut anywhere isn't recognized" {
  whole = rendered("ana;9,8\nbia;5")
  expect is_merged(whole)
  for end in 0..whole.size { expect not is_merged(whole.bytes[..end]) }
}

test "a merged file isn't recognized with a part lost, added or changed" {
  (part, edited) = each(
    ("rule;greedy\n", ""),
    ("4;\"D;E\";80.00;0;0;Sul:6\n", ""),
    ("Sul;14;ana;2\n", ""),
    ("PROJECTS\n", "subunit;Sul\nPROJECTS\n"),
    ("PROJECTS\n", "Subunit;Sul\nPROJECTS\n"),
    ("CHANGES\n", "\nCHANGES\n"),
    ("CHANGES", "ANULADOS"),
    ("line;voter_id;vote", "line;voter;vote"),
    ("ana;2", "ana;2;3"),
    ("ana;2", "ana;\"2"),
    ("\n", "\r\n"),
  )
  expect not is_merged(rendered("ana;9,8\nbia;5").replace(part, edited))
}

// B is merged into C at another cost, and D is withdrawn.
fn rendered_with_catalog(rows: Str) -> Text {
  sul = sample_place("Sul", "9;D;4\n8;b;2\n7;=X;1\n6;C;3", "ana;9,8")
  city = city_with_catalog([sul, sample_place("Norte", "1;B;2\n2;A;1")], rows)
  var slate = slate_of(city)
  position = (city.find_project("B"), city.find_project("C"), city.find_project("D"))
  (some(b), some(c), some(d)) = position else panic("the catalog keeps these names")
  slate.merge(b, into: c, cost: 50)
  slate.withdraw(d)
  file_of(city, slate)
}

fn catalog_section(rows: Str) -> List<List<Text>> {
  all = csv.rows(rendered_with_catalog(rows), ';')
  start = all.find(["CATALOG"]) else panic("there's a catalog")
  all[start + 2..all.find(["VOTES"]) else panic("there's always VOTES")]
}

test "CATALOG has each listing that isn't counted as sent, as it was before the delegates' list" {
  expect catalog_section("Sul;7;A\nSul;8;;2,50\nSul;9;;5") == [
    ["Norte", "1", "B", "2.00", "2"],
    ["Sul", "9", "D", "4.00", "4"],
    ["Sul", "8", "b", "2.00", "2"],
    ["Sul", "7", "'=X", "1.00", "1"],
  ]
}

test "CATALOG is there but empty if the catalog's names match and its costs are the same" {
  expect catalog_section(each("", "Sul;8", "Norte;1;b;2\nSul;6;c;3,00")) == []
}

test "a merged file with CATALOG is recognized, unless it's cut or that section is wrong" {
  whole = rendered_with_catalog(each("", "Sul;8;;9"))
  expect is_merged(whole)
  for end in 0..whole.size { expect not is_merged(whole.bytes[..end]) }

  section = "CATALOG\n{Section.catalog.header}\n"
  for heading in ["CHANGES\n", "VOTES\n", "REFUSED\n"] {
    expect not is_merged(whole.replace(heading, section + heading))
    expect is_merged(rendered("ana;9").replace(heading, section + heading))
      == (heading == "VOTES\n")
  }

  expect not is_merged(whole + section)
  expect not is_merged(whole.replace("counted_as", "into"))
  expect not is_merged(whole.replace("counted_as\n", "counted_as\nSul;8\n"))
}
