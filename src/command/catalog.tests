// Making a catalog with --listings, and counting with one.
import server/scenarios { CommandResult, read_file, run_command, write_file }
import ../main { earlier, failed, with_tool }
import ./inputs { Sent, listings_header, write_catalog, write_list, write_place, write_places }
import ./merged { Merged }

// These differ on a spelling and a cost, and each has a Creche of its own.
const disputed_centro = Sent {
  projects: "1;Creche;100\n2;Praça;40\n3;Ponte;60",
  votes: "1;2,3\n2;1\n3;2",
  settings: "budget;170\nmax_sum_cost;100",
}

const disputed_sul = Sent {
  projects: "1;Praca;40\n2;Creche;70\n3;PONTE;65",
  votes: "1;1,3\n2;2\n3;2\n4;1\n5;3",
  settings: disputed_centro.settings,
}

test "--listings prints a catalog to start from, though the costs disagree" with scenarios {
  stdout = """
    polling_place;project_id;name;cost;name_as_sent;cost_as_sent
    Centro;1;;;Creche;100.00
    Sul;2;;;Creche;70.00
    Centro;3;;;Ponte;60.00
    Sul;3;;;PONTE;65.00
    Sul;1;;;Praca;40.00
    Centro;2;;;Praça;40.00

    """
  with_tool(() => {
    write_places(disputed_centro, disputed_sul)
    expect run_command("sul.pb centro.pb --listings") == CommandResult { stdout }
  })
}

test "a name that's listed twice stops a count but not --listings, unlike other mistakes"
    with scenarios {
  with_tool(() => {
    write_place("twice", "Sul", Sent { projects: "1;Creche;1\n2;CRECHE;2", votes: "" })
    expect run_command("twice") == failed(1, "twice, line 8: two projects are named \"CRECHE\"")
    expect run_command("twice --listings").exit_code == 0
    expect run_command("twice twice --listings")
      == failed(1, "two files are from the polling place Sul")

    write_place("twice", "Sul", Sent { projects: "1;Creche;1\n1;Ponte;2", votes: "" })
    expect run_command("twice --listings")
      == failed(1, "twice, line 8: two projects have the number 1")
  })
}

test "--listings takes none of a count's options" with scenarios {
  with_tool(() => {
    option = each("--catalog list", "--changes list", "--out out", "--citywide-ids")
    expect run_command("centro --listings {option}")
      == failed(2, "--listings can't be used with any other option (see --help)")
    expect read_file("out") == earlier
  })
}

const counted_by_catalog = Merged {
  budget: "170.00",
  funded_cost: "170.00",
  settings: """
    min_length_as_cast;1
    max_sum_cost_as_cast;100.00
    """,
  projects: """
    4;Praça;40.00;3;1;Centro:2,Sul:1
    3;Ponte;60.00;2;1;Centro:3,Sul:3
    2;Creche do Sul;70.00;2;1;Sul:2
    1;Creche;100.00;1;0;Centro:1
    """,
  catalog: """
    Sul;1;Praca;40.00;4
    Sul;2;Creche;70.00;2
    Sul;3;PONTE;65.00;3
    """,
  votes: """
    Centro;13;1;3,4
    Centro;14;2;1
    Centro;15;3;4
    Sul;14;2;2
    Sul;15;3;2
    Sul;16;4;4
    Sul;17;5;3
    """,
  refused: `Sul;13;1;its projects cost more than max_sum_cost;"1;1,3"`,
}.file()

test "a catalog that was filled in from --listings is applied and recorded" with scenarios {
  filled = """
    polling_place;project_id;name;cost;name_as_sent;cost_as_sent
    Centro;1;;;Creche;100.00
    Sul;2;Creche do Sul;;Creche;70.00
    Centro;3;;;Ponte;60.00
    Sul;3;;60,00;PONTE;65.00
    Sul;1;Praça;;Praca;40.00
    Centro;2;;;Praça;40.00

    """
  with_tool(() => {
    write_places(disputed_centro, disputed_sul)
    write_file("catalog.csv", filled)
    result = run_command("centro.pb sul.pb --catalog catalog.csv")
    expect result.exit_code == 0 and result.stdout == counted_by_catalog
    expect result.stderr.contains("\nPonte          2 of 2      2   R$ 60,00  funded\n")
    expect not result.stderr.contains("Same project?")
  })
}

test "the delegates' list goes by the catalog's names and costs" with scenarios {
  merged = Merged {
    budget: "170.00",
    funded_cost: "102.00",
    settings: """
      min_length_as_cast;1
      max_sum_cost_as_cast;100.00
      """,
    projects: """
      4;Praça;102.00;4;1;Centro:2,Sul:1
      1;Creche;100.00;1;0;Centro:1
      """,
    changes: """
      2;Creche do Sul;70.00;withdrawn;;Sul:2
      3;Ponte;62.00;merged;4;Centro:3,Sul:3
      """,
    catalog: """
      Centro;3;Ponte;60.00;3
      Sul;1;Praca;40.00;4
      Sul;2;Creche;70.00;2
      Sul;3;PONTE;65.00;3
      """,
    votes: """
      Centro;13;1;4
      Centro;14;2;1
      Centro;15;3;4
      Sul;16;4;4
      Sul;17;5;4
      """,
    refused: """
      Sul;13;1;its projects cost more than max_sum_cost;"1;1,3"
      Sul;14;2;all of its projects were withdrawn;"2;2"
      Sul;15;3;all of its projects were withdrawn;"3;2"
      """,
  }.file()

  with_tool(() => {
    write_places(disputed_centro, disputed_sul)
    write_catalog("SUL;3;;62\nsul;2;Creche do Sul\nSul;1;PRAÇA;\n")
    write_list("merged;Ponte;Praça\nwithdrawn;Creche do Sul")
    write_file("merged.csv", each(counted_by_catalog, earlier))
    command = "sul.pb centro.pb --changes list.csv --catalog catalog.csv"
    printed = run_command(command)
    expect printed.exit_code == 0 and printed.stdout == merged
    expect run_command("{command} --out merged.csv") == CommandResult { stderr: printed.stderr }
    expect read_file("merged.csv") == merged
  })
}

test "a catalog can tell apart a place's two namesakes, and swap two names" with scenarios {
  merged = Merged {
    places: "Norte",
    projects: """
      2;Creche do Morro;30.00;2;1;Norte:2
      4;Quadra;20.00;1;1;Norte:3
      1;Creche;50.00;1;1;Norte:1
      3;Ponte;10.00;0;0;Norte:4
      """,
    catalog: """
      Norte;2;Creche;30.00;2
      Norte;3;Ponte;20.00;4
      Norte;4;Quadra;10.00;3
      """,
    votes: "Norte;13;1;1,2\nNorte;14;2;2,4",
  }.file()

  with_tool(() => {
    projects = "1;Creche;50\n2;Creche;30\n3;Ponte;20\n4;Quadra;10"
    write_place("norte.pb", "Norte", Sent { projects, votes: "1;1,2\n2;2,3" })
    write_catalog("Norte;2;Creche do Morro;\nNorte;3;Quadra;\nNorte;4;Ponte;\n")
    result = run_command("norte.pb --catalog catalog.csv")
    expect result.exit_code == 0 and result.stdout == merged
  })
}

test "a catalog that's mistaken, or leaves a disagreement, stops the run" with scenarios {
  (rows, message) = each(
    (
      "Centro;3;;60\nSul;2;Creche do Sul;\nSul;3;;65\n",
      "catalog.csv, line 4: an earlier row settled the cost of \"PONTE\" at R$ 60,00",
    ),
    (
      "Centro;1;;100\nCentro;3;;60\nSul;1;Ponte;\n",
      "projects 1 and 3 of Sul are both named \"PONTE\"",
    ),
    ("Centro;1;;100\n", "\"Ponte\" costs R$ 60,00 in Centro, but R$ 65,00 in Sul"),
  )
  with_tool(() => {
    write_places(disputed_centro, disputed_sul)
    write_catalog(rows)
    expect run_command("centro.pb sul.pb --catalog catalog.csv") == failed(1, message)
    expect run_command("centro.pb sul.pb --catalog catalog.csv --out out") == failed(1, message)
    expect read_file("out") == earlier
  })
}

test "a catalog that was made before a place renumbered its projects stops the run" with scenarios {
  rows = "Centro;1;;;Creche;100.00\nSul;1;Creche;;Crece;100.00\n"
  with_tool(() => {
    write_places(Sent {}, Sent { projects: "1;Quadra;100\n2;Crece;100", votes: "1;1\n2;1" })
    write_catalog(rows, listings_header)
    expect run_command("centro.pb sul.pb --catalog catalog.csv") == failed(
      1,
      "catalog.csv, line 3: name_as_sent is \"Crece\", but project 1 of Sul is \"Quadra\"",
    )
  })
}

test "name_as_sent may be respaced, escaped or empty, or on a row that changes nothing"
    with scenarios {
  rows = """
    Centro;1;;;Quadra;100.00
    Centro;2;;100;;
    Sul;1;Creche;;CRECE  NOVA;70.00
    Sul;2;Ponte;;'+Ponte;100.00
    """
  with_tool(() => {
    write_places(Sent {}, Sent { projects: "1;Crece Nova;100\n2;+Ponte;100", votes: "1;1\n2;2" })
    write_catalog(rows, listings_header)
    result = run_command("centro.pb sul.pb --catalog catalog.csv")
    expect result.exit_code == 0 and result.stdout.contains("""
      1;Creche;100.00;2;1;Centro:1,Sul:1
      2;Ponte;100.00;1;0;Centro:2,Sul:2
      CHANGES
      project_id;name;cost;action;into;listed_as
      CATALOG
      polling_place;project_id;name_as_sent;cost_as_sent;counted_as
      Sul;1;Crece Nova;100.00;1
      "Sul";"2";"'+Ponte";"100.00";"2"
      VOTES
      """)
  })
}
