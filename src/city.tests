import random
import ./agreement { Conflict }
import ./ballots { Voter }
import ./listing { ListingId }
import ./samples { city_with_catalog, outcome_of, sample_place, slate_of }

fn centro() -> Place { sample_place("Centro", "1;Praça;20\n2;Creche;10", "ana;1") }

fn sul() -> Place {
  sample_place("Sul", "1;CRECHE;10\n2;Escola;30", "ana;1,2\nbia;3")
}

test "projects are matched by name, whatever their numbers and the order of the files" {
  city = City(if each(true, false) { [centro(), sul()] } else { [sul(), centro()] })
  expect city.projects.map(project => project.name) == ["Creche", "Escola", "Praça"]
  expect city.projects[0].sources == [
    ListingId { place_name: "Centro", number: "2" },
    ListingId { place_name: "Sul", number: "1" },
  ]
  expect city.election(slate_of(city), :local).ballots == [
    :marked(Voter { roll: 0, id: "ana" }, [2], cents: 2000),
    :marked(Voter { roll: 1, id: "ana" }, [0, 1], cents: 4000),
    :spoiled(:unknown_project("3")),
  ]
}

test "with citywide ids, a voter can't vote at two places" {
  city = City([centro(), sul()])
  outcome = outcome_of(city, voter_ids: :citywide)
  expect outcome.verdicts[..2] == [:counted([2]), :refused(:already_voted)]
}

test "a place can't be counted twice" {
  expect City([centro(), sul(), sample_place("CENTRO", "")]) fails Conflict {
    message: "two files are from the polling place Centro, also spelled CENTRO",
  }
}

test "places must agree on the budget, the limits and each cost" {
  expect City([centro(), sample_place("Sul", "", settings: "budget;100,01")]) fails Conflict {
    message: "Centro and Sul have different budgets",
  }

  expect City([
    centro(),
    sample_place("Sul", "", settings: "budget;100\nmax_length;2"),
  ]) fails Conflict { message: "Centro and Sul have different voting limits" }
  expect City([centro(), sample_place("Sul", "1;Creche;11")]) fails Conflict {
    message: "\"Creche\" costs R$ 10,00 in Centro, but R$ 11,00 in Sul",
  }
}

test "accents don't send a name to the end of the alphabet, where it would lose ties" {
  city = City([sample_place("Sul", "1;Zona;1\n2;Área;1\n3;Asfalto;1\n4;area;1")])
  expect city.projects.map(project => project.name) == ["area", "Área", "Asfalto", "Zona"]
}

const four_names: [Str] = ["Água Branca", "Centro", "Norte", "Sul"]

test "any one of several places is caught if its budget or a limit differs" {
  odd_name = each(four_names)
  odd_settings = each(
    "budget;99,99",
    "budget;100\nmin_length;0",
    "budget;100\nmax_length;9",
    "budget;100\nmin_sum_cost;0,01",
    "budget;100\nmax_sum_cost;100",
  )
  places = four_names.map(name => {
    sample_place(name, "", settings: if name == odd_name { odd_settings } else { "budget;100" })
  })

  expect City(places) fails Conflict { .. }
}

test "any one of several places is caught if it's sent again, however it's spelled" {
  again = each("ÁGUA BRANCA", "Agua Branca", "A\u{301}gua\u{a0} branca", "Centro", "norte", "Sul")
  var places = (four_names + ["Aguas Brancas"]).map(name => sample_place(name, ""))
  expect City(places).places.size == 5
  places.insert(each(0..=5), sample_place(again, ""))
  expect City(places) fails Conflict { .. }
}

// Ways to write each letter of a name, and a space.
const letter_forms: List<List<Text>> = [
  ["a", "A", "á", "Ã", "à", "â", "a\u{303}"],
  ["c", "C", "ç", "Ç", "c\u{327}"],
  ["u", "Ú", "ü", "ǘ"],
  ["и", "й"],
  [" a", "  Á", "\u{a0}ã"],
  ["'a", "'Á"],
  ["’a", "’Á"],
]

type Letter = Int where 0 <= it <= 6

fn spelled(letters: [Letter], edit rng: random.Rng) -> Text {
  "S" + letters.map(at => letter_forms[at][rng.below(letter_forms[at].size)]).join("")
}

test "places are refused just if two have the same letters, however those are accented" (
  drawn: List<(Letter, Letter)>,
  seed: u32,
) {
  var rng = random.new(seed)
  names = Set.of(drawn + [(5, 0), (6, 0)]).keys()
  places = names.map(name => sample_place(spelled([name.0, name.1], edit rng), ""))
  expect City(places).places.size == names.size

  for at, name in names {
    var with_twin = copy places
    twin = sample_place(spelled([name.0, name.1], edit rng), "")
    with_twin.insert(rng.below(places.size + 1), twin)
    expect City(with_twin) fails Conflict { message }
      and message.contains(places[at].meta.place_name)
      and message.contains(twin.meta.place_name)
  }
}

test "with citywide ids, a voter's ballot at Água Branca comes before the one at Centro" {
  agua = sample_place("Água Branca", "1;Creche;10", "ana;1")
  city = City(if each(true, false) { [centro(), agua] } else { [agua, centro()] })
  expect city.places.map(place => place.place_name) == ["Água Branca", "Centro"]
  expect outcome_of(city, voter_ids: :citywide).verdicts
    == [:counted([0]), :refused(:already_voted)]
}

test "an invisible character doesn't let a place be counted twice" {
  expect City([centro(), sample_place("Centro\u{200b}", "")]) fails Conflict { .. }
}

test "a soft hyphen doesn't make a second project" {
  city = City([centro(), sample_place("Sul", "1;Cre\u{ad}che;10")])
  expect city.projects.map(project => project.name) == ["Creche", "Praça"]
}

test "an id that looks exactly like an earlier one doesn't get a second vote" {
  again = each("\u{202a}joão\u{202c}", "joa\u{303}o")
  city = City([sample_place("Sul", "1;Creche;10", "joão;1\n{again};1")])
  expect outcome_of(city).verdicts == [:counted([0]), :refused(:already_voted)]
}

test "huge costs don't overflow" {
  most = "92233720368547758.07"
  city = City([
    sample_place("Sul", "1;A;{most}\n2;B;{most}", "ana;1,2", "budget;1\nmax_sum_cost;{most}"),
  ])
  expect outcome_of(city).verdicts == [:refused(:outside_limits(:cost_too_high))]
}

fn names_and_costs(city: City) -> List<Text> {
  city.projects.map(project => "{project.name} {project.cost}")
}

test "a catalog joins two spellings and parts two namesakes" {
  norte = sample_place("Norte", "1;Praca;20\n2;Creche;15")
  city = city_with_catalog([norte, centro()], "Centro;1;PRACA\nNorte;2;Berçário")
  expect names_and_costs(city) == ["Berçário 15.00", "Creche 10.00", "PRACA 20.00"]
  expect city.find_project("praca") == 2 and city.find_project("Praça") is none
}

test "a cost is settled for the whole project, and any other must still agree" {
  places = [centro(), sample_place("Norte", "1;Praca;21\n2;Creche;15")]
  settled = "{each("Centro", "Norte")};2;;12"
  expect names_and_costs(city_with_catalog(places, settled))
    == ["Creche 12.00", "Praca 21.00", "Praça 20.00"]
  expect city_with_catalog(places, "{settled}\nNorte;1;Praça") fails Conflict {
    message: "\"Praça\" costs R$ 20,00 in Centro, but R$ 21,00 in Norte",
  }
}

test "it's the resulting names that must differ at a place" {
  twice = [sample_place("Sul", "1;Creche;10\n2;CRECHE;10\n3;Ponte;5", names: :may_repeat)]
  expect city_with_catalog(twice, "Sul;2;Ponte\nSul;3;Quadra").projects.size == 3
  expect city_with_catalog(twice, "") fails Conflict {
    message: "projects 1 and 2 of Sul are both named \"CRECHE\"",
  }

  expect city_with_catalog(twice, "Sul;2;ponte{each("", ";5")}") fails Conflict {
    message: "projects 2 and 3 of Sul are both named \"Ponte\"",
  }
}

test "a ballot is checked at its own place's costs, whatever cost is settled" {
  settings = "budget;100\nmin_sum_cost;10\nmax_sum_cost;20"
  places = [
    sample_place("A", "1;Ponte;9,99", "ana;1", settings),
    sample_place("B", "1;Ponte;20", "ana;1", settings),
    sample_place("C", "1;Ponte;20,01", "ana;1", settings),
  ]
  city = city_with_catalog(places, "A;1;;{each(0, 15, 99)}")
  expect outcome_of(city).verdicts == [
    :refused(:outside_limits(:cost_too_low)),
    :counted([0]),
    :refused(:outside_limits(:cost_too_high)),
  ]
}
