import unicode
import ./samples { sample_place }
import ./sheet { Mistake }
import ./starter_catalog

fn places() -> List<Place> {
  [
    sample_place("Água Branca", "1;Praça;40\n2;Ponte;60"),
    sample_place("Sul", "1;Praca;40\n02;PONTE;65"),
  ]
}

fn read(rows: Str) -> Catalog {
  parse("polling_place;project_id;name;cost\n{rows}", places())
}

fn names_after(rows: Str) -> List<Text> {
  catalog = read(rows)
  places().flat_map(place => {
    place.listings.map(listing => Text(catalog.name_of(place.meta.place_name, listing)))
  })
}

test "a name replaces just its own listing's, and the place is matched like any name" {
  expect names_after("Sul;1;Praça") == ["Praça", "Ponte", "Praça", "PONTE"]
  expect names_after("A\u{301}GUA  branca;1;Largo;\nsul;02;;")
    == ["Largo", "Ponte", "Praca", "PONTE"]
}

test "a cost is for the project that the listing ends up in, in either order of the rows" {
  rows: List<Text> = ["Sul;02;Passarela;R$ 1.000,50", "Água Branca;2;;61"]
  catalog = read(each(rows, rows.reversed()).join("\n"))
  expect catalog.costs == Map.of_pairs([("passarela", Amount(1000.50)), ("ponte", Amount(61))])
}

test "two rows may settle a project at the same cost, which may be nothing" {
  expect read("Sul;02;;0\nÁgua Branca;2;;0,00").settled_cost("ponte") == 0
}

test "the first row with a mistake is named" {
  (row, message) = each(
    ("Norte;1;A", "no polling place named \"Norte\" lists a project \"1\""),
    ("Agua Branca;1", "no polling place named \"Agua Branca\" lists a project \"1\""),
    ("Sul;2", "no polling place named \"Sul\" lists a project \"2\""),
    (";;A;1", "no polling place named \"\" lists a project \"\""),
    ("Sul;1;;-1", "\"-1\" isn't an amount in reais"),
    ("SUL;02", "an earlier row is also about project 02 of Sul"),
    ("Sul;02;;60", "an earlier row is also about project 02 of Sul"),
    ("Água Branca;2;;65", "an earlier row settled the cost of \"Ponte\" at R$ 60,00"),
    ("Água Branca;1;ponte;65", "an earlier row settled the cost of \"ponte\" at R$ 60,00"),
    ("Sul;1;;40;50", "it has more cells than the header"),
  )
  expect read("Sul;02;;60\n{row}\nLeste;1") fails Mistake { line: some(3), message }
}

test "a row that changes nothing still takes its listing" {
  expect read("Sul;1\nSul;1;Praça") fails Mistake { line: some(3), .. }
}

test "the four columns are needed, in any order, and further ones are ignored" {
  expect parse("Cost;note;name;project_id;polling_place\n5;x;A;1;Sul", places())
    == read("Sul;1;A;5")
  expect parse(each("", "polling_place;project_id;name"), places()) fails Mistake { .. }
}

test "what --listings prints is a catalog that changes nothing, whatever the places sent" (
  odd: Text,
) {
  text = each(odd.replace("\n", "").replace(",", ""), "=1", "'=1", "@", "-a", "+1", "a;=b", "\"")
  cell = "\"{text.replace("\"", "\"\"")}x\""
  sent = [sample_place(cell, "{cell};{cell};1\n1;Outro;2")]
  expect parse(starter_catalog.render(sent), sent) == Catalog()

  // Once it's filled in, each name_as_sent is found to be its listing's.
  var filled = ""
  for at, row in csv.rows(starter_catalog.render(sent), ';') {
    csv.add_exact_row(edit filled, if at == 0 { row } else { row[..3] + ["7"] + row[4..] }, ';')
  }

  expect parse(filled, sent).costs.size == 2
}

// These differ in a letter, an accent, a space or a sign, and --listings escapes some of them.
const sent_names: [Str] = [
  "Crece", "Creche", "Praca", "Praça", "Rua 12", "Rua 1 2", "Ponte", "'Ponte", "+Ponte", "a,=b",
]

test "a row that was filled in from --listings is taken just if its listing still has that name" {
  (first, second) = (each(sent_names), each(sent_names))
  printed = starter_catalog.render([sample_place("Sul", "1;{first};5")])
  var rows = csv.rows(printed, ';')
  rows[1][each(2, 3)] = "7"
  rows[1][4] = each(rows[1][4], first, unicode.upper(rows[1][4]).replace(" ", "\u{a0} "))
  file = rows.map(row => row.join(";")).join("\n")

  sent_again = [sample_place("Sul", "1;{second};5")]
  if first == second {
    expect parse(file, sent_again) != Catalog()
  } else {
    expect parse(file, sent_again) fails Mistake { line: some(2), .. }
  }
}
