// Counting with a delegates' list that commits projects.
import csv
import random
import server/scenarios { CommandResult, read_file, run_command }
import ../main { earlier, failed, with_tool }
import ../polls { Poll }
import ./generated { count_rewritten }
import ./inputs { Sent, write_catalog, write_list, write_places }
import ./merged { Merged }

// Counts two places with a budget of 100, where the Creche is behind in votes.
fn count_with_list(rows: Str, options: Str = "") -> CommandResult {
  settings = "budget;100\nmax_length;2\nunit;Aurora\nnum_votes"
  write_places(
    Sent {
      projects: "1;Praça;40\n2;Creche;50\n3;Ponte;30\n4;Horta;10",
      votes: "1;1,3\n2;1,3\n3;2\n4;1,2,4",
      settings: "{settings};4",
    },
    Sent {
      projects: "1;Ponte;30\n2;Praça;40\n3;Muro;20",
      votes: "1;2\n2;1,3\n3;2",
      settings: "{settings};3",
    },
  )
  write_list(rows)
  run_command("centro.pb sul.pb --changes list.csv{options}")
}

const limits = "min_length_as_cast;1\nmax_length_as_cast;2"

// The merged file of those places, if the list is empty.
const uncommitted = Merged {
  funded_cost: "90.00",
  settings: "{limits}\nunit;Aurora",
  projects: """
    5;Praça;40.00;4;1;Centro:1,Sul:2
    4;Ponte;30.00;3;1;Centro:3,Sul:1
    3;Muro;20.00;1;1;Sul:3
    1;Creche;50.00;1;0;Centro:2
    2;Horta;10.00;0;0;Centro:4
    """,
  votes: """
    Centro;16;1;4,5
    Centro;17;2;4,5
    Centro;18;3;1
    Sul;15;1;5
    Sul;16;2;3,4
    Sul;17;3;5
    """,
  refused: `Centro;19;4;it chooses more projects than max_length;"4;1,2,4"`,
}

// That file, with these projects' numbers under `committed` in META.
fn committing(ids: Str) -> Merged {
  Merged { ..uncommitted, settings: "{limits}\ncommitted;{ids}\nunit;Aurora" }
}

test "with nothing committed, the money runs out before the Creche" with scenarios {
  with_tool(() => {
    result = count_with_list("")
    expect result.exit_code == 0 and result.stdout == uncommitted.file()
  })
}

test "a committed project is paid for ahead of those with more votes" with scenarios {
  merged = Merged {
    ..committing("1"),
    funded_cost: "90.00",
    projects: """
      1;Creche;50.00;1;1;Centro:2
      5;Praça;40.00;4;1;Centro:1,Sul:2
      4;Ponte;30.00;3;0;Centro:3,Sul:1
      3;Muro;20.00;1;0;Sul:3
      2;Horta;10.00;0;0;Centro:4
      """,
  }.file()

  with_tool(() => {
    result = count_with_list("committed;Creche")
    expect result.exit_code == 0 and result.stdout == merged
    expect result.stderr.lines()[1].ends_with("R$ 50,00  committed")
  })
}

test "committed projects are ranked among themselves, and funded even with no votes"
    with scenarios {
  merged = Merged {
    ..committing("2,3"),
    funded_cost: "100.00",
    projects: """
      3;Muro;20.00;1;1;Sul:3
      2;Horta;10.00;0;1;Centro:4
      5;Praça;40.00;4;1;Centro:1,Sul:2
      4;Ponte;30.00;3;1;Centro:3,Sul:1
      1;Creche;50.00;1;0;Centro:2
      """,
  }.file()

  report = """
    Project  Places  Votes      Cost  Result
    Muro     1 of 2      1  R$ 20,00  committed
    Horta    1 of 2      0  R$ 10,00  committed
    Praça    2 of 2      4  R$ 40,00  funded
    Ponte    2 of 2      3  R$ 30,00  funded
    Creche   1 of 2      1  R$ 50,00  too little money left

    Ballots: 6 counted, 1 refused
    Funded: R$ 100,00 of R$ 100,00, leaving R$ 0,00

    """
  with_tool(() => {
    expect count_with_list("committed;horta\nCOMMITTED;Muro;;")
      == CommandResult { stdout: merged, stderr: report }
  })
}

test "a committed project is paid for at the cost that a later merge gives it" with scenarios {
  merged = Merged {
    ..committing("2"),
    funded_cost: "95.00",
    projects: """
      2;Horta;25.00;1;1;Centro:4
      5;Praça;40.00;4;1;Centro:1,Sul:2
      4;Ponte;30.00;3;1;Centro:3,Sul:1
      1;Creche;50.00;1;0;Centro:2
      """,
    changes: "3;Muro;20.00;merged;2;Sul:3",
    votes: uncommitted.votes.replace("Sul;16;2;3,4", "Sul;16;2;2,4"),
  }.file()

  with_tool(() => {
    result = count_with_list("committed;Horta\nmerged;Muro;Horta;25")
    expect result.exit_code == 0 and result.stdout == merged
    expect result.stderr.lines()[1].ends_with("R$ 25,00  committed")
  })
}

test "a project is committed by the catalog's name, at its settled cost" with scenarios {
  merged = Merged {
    ..committing("1"),
    funded_cost: "100.00",
    projects: """
      1;Creche do Centro;40.00;1;1;Centro:2
      5;Praça;40.00;4;1;Centro:1,Sul:2
      4;Ponte;30.00;3;0;Centro:3,Sul:1
      3;Muro;20.00;1;1;Sul:3
      2;Horta;10.00;0;0;Centro:4
      """,
    catalog: "Centro;2;Creche;50.00;1",
  }.file()

  with_tool(() => {
    write_catalog("Centro;2;Creche do Centro;40\n")
    result = count_with_list("committed;Creche do Centro", " --catalog catalog.csv")
    expect result.exit_code == 0 and result.stdout == merged
    expect result.stderr.lines()[1].ends_with("R$ 40,00  committed")
  })
}

test "a row that breaks the rules on committing stops the run at its line" with scenarios {
  (rows, message) = each(
    ("committed;Creche\nwithdrawn;Creche", "line 3: \"Creche\" was already committed"),
    (
      "committed;Muro\ncommitted;Horta\nmerged;Muro;Ponte",
      "line 4: \"Muro\" was already committed",
    ),
    (
      "committed;Horta\nmerged;Muro;Ponte\ncommitted;Muro",
      "line 4: \"Muro\" was already merged into \"Ponte\"",
    ),
    (
      "committed;Horta\ncommitted;Creche;;45",
      "line 3: a commitment must leave into and cost empty",
    ),
  )
  with_tool(() => {
    expect count_with_list(rows) == failed(1, "list.csv, {message}")
  })
}

test "no count is made if the committed projects cost more than the budget" with scenarios {
  with_tool(() => {
    expect count_with_list(
      "committed;Creche\ncommitted;Praça\ncommitted;Muro",
      each("", " --out out"),
    ) == failed(1, "list.csv: the committed projects cost R$ 110,00, but the budget is R$ 100,00")
    expect read_file("out") == earlier
  })
}

fn without_commitments(file: Str) -> Text {
  file.split('\n').filter(line => not line.starts_with("committed;")).join("\n")
}

// Each standing project's number and votes, and then every row from CHANGES on.
fn votes_and_ballots(result: CommandResult) -> List<List<Text>> {
  rows = csv.rows(result.stdout, ';')
  (some(start), some(end)) =
    (rows.find(["PROJECTS"]), rows.find(["CHANGES"])) else panic("a count was made")
  rows[start + 2..end].map(row => row[..1] + row[3..4]).sorted() + rows[end..]
}

test "committing never changes a ballot's verdict or a project's votes" (poll: Poll, seed: u32)
    with scenarios {
  var rng = random.new(seed)
  busy = poll.with_crowd(edit rng)
  with_tool(() => {
    expect votes_and_ballots(count_rewritten(busy, file => file))
      == votes_and_ballots(count_rewritten(busy, without_commitments))
  })
}
