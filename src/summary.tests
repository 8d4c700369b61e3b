import ./samples { outcome_of, sample_place, slate_of }

fn summary_of(city: City, slate: Slate) -> Text { render(city, slate, outcome_of(city, slate)) }

test "the summary says why each project was or wasn't funded" {
  city = City([
    sample_place("Centro", "1;Praça;60\n2;Creche;50", "a;1,2\nb;1\nc;9"),
    sample_place("Sul", "1;Ponte;1\n2;Praça;60"),
  ])
  expect summary_of(city, slate_of(city)) == """
    Centro has no num_votes. Ballots read: 3
    Sul has no num_votes. Ballots read: 0
    Project  Places  Votes      Cost  Result
    Praça    2 of 2      2  R$ 60,00  funded
    Creche   1 of 2      1  R$ 50,00  too little money left
    Ponte    1 of 2      0   R$ 1,00  no votes

    Ballots: 2 counted, 1 refused
    Funded: R$ 60,00 of R$ 100,00, leaving R$ 40,00
    """
}

test "the summary shows a project that one of several places spells differently" {
  names: [Str] = ["Centro", "Leste", "Norte", "Sul"]
  city = City(names.map(name => {
    projects = if name == "Sul" { "1;Praca;1" } else { "1;Praça;1" }
    sample_place(name, projects, settings: "budget;100\nnum_votes;0")
  }))

  expect summary_of(city, slate_of(city)).starts_with("""
    Same project? Praca / Praça
    Project  Places  Votes     Cost  Result
    Praca    1 of 4      0  R$ 1,00  no votes
    Praça    3 of 4      0  R$ 1,00  no votes
    """)
}

fn warnings_of(city: City, slate: Slate) -> Text { summary_of(city, slate).cut_text("Project ").0 }

test "each group of names that differ only in accents gets a line, in order of names and not votes" {
  city = City([
    sample_place("Sul", "1;Sé;1\n2;PRAÇA  Um;1\n3;Área;1\n4;Ponte;1", "a;1,2"),
    sample_place("Centro", "1;Sê;1\n2;Praca um;1\n3;se;1\n4;PONTE;1", "a;1"),
  ])
  expect warnings_of(city, slate_of(city)) == """
    Centro has no num_votes. Ballots read: 1
    Sul has no num_votes. Ballots read: 1
    Same project? Praca um / PRAÇA  Um
    Same project? se / Sé / Sê

    """
}

type Project = Int where 0 <= it <= 5

test "whatever the list does, a whole group is named unless its votes all go the same way" (
  steps: List<(Project, Project?)>,
) {
  projects = "1;Ponte;1\n2;Praca;1\n3;Praça;1\n4;Se;1\n5;Sé;1\n6;Sê;1"
  city = City([sample_place("Sul", projects, settings: "budget;100\nnum_votes;0")])
  var slate = slate_of(city)
  for (project, into) in steps {
    if not slate.is_standing(project) { continue }
    match into {
      none => slate.withdraw(project)
      some(other) => if other != project and slate.is_standing(other) {
        slate.merge(project, other, cost: 1)
      }
    }

    var expected = ""
    if slate.carry([1]) != slate.carry([2]) { expected += "Same project? Praca / Praça\n" }
    if slate.carry([3]) != slate.carry([4]) or slate.carry([4]) != slate.carry([5]) {
      expected += "Same project? Se / Sé / Sê\n"
    }

    expect warnings_of(city, slate) == expected
  }
}

test "names that differ in more than accents get no warning" {
  other = each("Olho d’Agua", "Olho dAgua", "Olhod'Agua", "Olho d'Aguas")
  projects = "1;Olho d'Água;1\n2;{other};1"
  city = City([sample_place("Sul", projects, settings: "budget;100\nnum_votes;0")])
  expect warnings_of(city, slate_of(city)) == ""
}
