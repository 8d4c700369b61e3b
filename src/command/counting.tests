// Which ballots are counted, where their votes go, and what's funded.
import server/scenarios { CommandResult, run_command }
import ../main { failed, with_tool }
import ./inputs { Sent, write_list, write_place, write_places }
import ./merged { Merged }

// The two places number their projects differently, and ana votes at both.
fn count_two_anas(options: Str) -> CommandResult {
  write_place("centro.pb", "Centro", Sent { votes: "ana;1\nbia;1" })
  write_place("agua.pb", "Água Branca", Sent {
    projects: "1;Ponte;100\n2;Creche;100",
    votes: "ana;1\ncaio;1",
  })

  run_command("centro.pb agua.pb{options}")
}

test "an id is another voter at each place, and a tie at one cost goes by name" with scenarios {
  merged = Merged {
    places: "Água Branca,Centro",
    projects: """
      1;Creche;100.00;2;1;Água Branca:2,Centro:1
      2;Ponte;100.00;2;0;Água Branca:1,Centro:2
      """,
    votes: """
      Água Branca;11;ana;2
      Água Branca;12;caio;2
      Centro;11;ana;1
      Centro;12;bia;1
      """,
  }.file()

  with_tool(() => {
    result = count_two_anas("")
    expect result.exit_code == 0 and result.stdout == merged
    expect result.stderr.contains("Ballots: 4 counted, 0 refused")
  })
}

test "with --citywide-ids, an id counts only at the place whose name sorts first" with scenarios {
  merged = Merged {
    places: "Água Branca,Centro",
    projects: """
      2;Ponte;100.00;2;1;Água Branca:1,Centro:2
      1;Creche;100.00;1;0;Água Branca:2,Centro:1
      """,
    votes: """
      Água Branca;11;ana;2
      Água Branca;12;caio;2
      Centro;12;bia;1
      """,
    refused: `Centro;11;ana;its voter had already voted;"ana;1"`,
  }.file()

  with_tool(() => {
    result = count_two_anas(" --citywide-ids")
    expect result.exit_code == 0 and result.stdout == merged
    expect result.stderr.contains("Ballots: 3 counted, 1 refused")
  })
}

test "each limit is kept to the cent, and each refused ballot gets its reason" with scenarios {
  sent = Sent {
    projects: "1;Creche;10\n2;Horta;9,99\n3;Muro;20\n4;Ponte;40,01",
    votes: "a;1\na;1,3\na;1,4\nb;1,1\nc;2,3\nd;3,4\ne;2,3,1,4\n;1,3\nf;1,2,4",
    settings: "budget;100\nmin_length;2\nmax_length;3\nmin_sum_cost;30\nmax_sum_cost;60",
  }

  merged = Merged {
    places: "Centro",
    funded_cost: "80.00",
    settings: """
      min_length_as_cast;2
      max_length_as_cast;3
      min_sum_cost_as_cast;30.00
      max_sum_cost_as_cast;60.00
      """,
    projects: """
      1;Creche;10.00;2;1;Centro:1
      2;Horta;9.99;1;1;Centro:2
      3;Muro;20.00;1;1;Centro:3
      4;Ponte;40.01;1;1;Centro:4
      """,
    votes: "Centro;18;a;1,3\nCentro;25;f;1,2,4",
    refused: """
      Centro;17;a;it chooses fewer projects than min_length;"a;1"
      Centro;19;a;its voter had already voted;"a;1,4"
      Centro;20;b;it chooses a project more than once;"b;1,1"
      Centro;21;c;its projects cost less than min_sum_cost;"c;2,3"
      Centro;22;d;its projects cost more than max_sum_cost;"d;3,4"
      Centro;23;e;it chooses more projects than max_length;"e;2,3,1,4"
      Centro;24;;it has no voter_id;";1,3"
      """,
  }.file()

  with_tool(() => {
    write_place("centro.pb", "Centro", sent)
    result = run_command("centro.pb")
    expect result.exit_code == 0 and result.stdout == merged
    expect result.stderr.contains("Funded: R$ 80,00 of R$ 100,00, leaving R$ 20,00")
  })
}

test "votes follow a chain of merges, and a project that's a cent too dear is passed over"
    with scenarios {
  sent = Sent {
    projects: """
      1;Asfalto;30
      2;Bueiro;20
      3;Calçada;15
      4;Escola;40,01
      5;Horta;40
      6;Muro;5
      7;Ponte;5
      """,
    votes: "a;1,2,3\nb;1,4\nc;2,4,6\nd;5\ne;6,7",
  }

  merged = Merged {
    places: "Centro",
    projects: """
      3;Calçada;60.00;3;1;Centro:3
      4;Escola;40.01;2;0;Centro:4
      5;Horta;40.00;1;1;Centro:5
      """,
    changes: """
      1;Asfalto;30.00;merged;3;Centro:1
      2;Bueiro;20.00;merged;3;Centro:2
      6;Muro;5.00;withdrawn;;Centro:6
      7;Ponte;5.00;withdrawn;;Centro:7
      """,
    votes: """
      Centro;16;a;3
      Centro;17;b;3,4
      Centro;18;c;3,4
      Centro;19;d;5
      """,
    refused: `Centro;20;e;all of its projects were withdrawn;"e;6,7"`,
  }.file()

  with_tool(() => {
    write_place("centro.pb", "Centro", sent)
    write_list(
      "merged;Asfalto;Bueiro;45\nmerged;Bueiro;Calçada\nmerged;Muro;Ponte\nwithdrawn;Ponte"
    )
    result = run_command("centro.pb --changes list.csv")
    expect result.exit_code == 0 and result.stdout == merged
    expect result.stderr.contains("too little money left")
  })
}

test "places whose budgets differ by a cent aren't counted" with scenarios {
  sent = Sent { projects: "1;Creche;50" }
  with_tool(() => {
    write_places(sent, Sent { ..sent, settings: "budget;100,01" })
    expect run_command("sul.pb centro.pb") == failed(1, "Centro and Sul have different budgets")
  })
}

test "a place that's sent again without its accents stops the run" with scenarios {
  with_tool(() => {
    write_place("a.pb", "São José")
    write_place("b.pb", "Sao Jose Alto")
    write_place("c.pb", "Sao Jose")
    expect run_command("a.pb b.pb c.pb{each("", " --listings")}")
      == failed(1, "two files are from the polling place Sao Jose, also spelled São José")
  })
}
