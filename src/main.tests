// These tests run the real main on a simulated machine.
import random
import server/scenarios { CommandResult, read_file, run_command, write_file }
import ./command/inputs { Sent, two_projects, write_list, write_place, write_places }
import ./command/merged { Merged }
import ./samples { Headers, place_file }

pub const centro: Str = embed "../example/centro.pb"
pub const ribeira: Str = embed "../example/ribeira.pb"
pub const list: Str = embed "../example/changes.csv"
pub const expected: Str = embed "../example/merged.csv"
const expected_summary = """
  Project                    Places  Votes           Cost  Result
  Asfalto da Rua das Flores  1 of 2      5  R$ 270.000,00  funded
  Creche do Morro Alto       2 of 2      3  R$ 260.000,00  too little money left
  Iluminação da Praça        2 of 2      2   R$ 45.000,50  funded
  Ponte do Córrego           1 of 2      1  R$ 184.999,50  funded

  Ballots: 7 counted, 4 refused
  Funded: R$ 500.000,00 of R$ 500.000,00, leaving R$ 0,00

  """

// What an earlier count saved.
pub const earlier = Merged {
  places: "Sul",
  projects: """
    2;Ponte;100.00;1;1;Sul:2
    1;Creche;100.00;0;0;Sul:1
    """,
  votes: "Sul;12;1;2",
}.file()

// The machine starts with the example's files, and with `earlier` in the file named out.
pub fn with_tool(scene: fn()) {
  files: [(Str, [u8])] = [
    ("centro", centro),
    ("ribeira", ribeira),
    ("list", list),
    ("out", earlier),
  ]
  scenarios.run(main, autostart: false, files: files, scene)
}

pub fn failed(exit_code: u8, message: Str) -> CommandResult {
  CommandResult { exit_code, stderr: "ballot-merge: {message}\n" }
}

test "the example gives the same file in either order" with scenarios {
  with_tool(() => {
    expect run_command("centro ribeira --changes list")
      == CommandResult { stdout: expected, stderr: expected_summary }
    expect run_command("ribeira centro --changes list --out out")
      == CommandResult { stderr: expected_summary }
    expect read_file("out") == expected
  })
}

test "a file that was cut short and has no num_votes is pointed out" with scenarios {
  with_tool(() => {
    write_file("cut", centro.replace("num_votes;6\n", "").replace("106;2\n", ""))
    result = run_command("ribeira cut")
    expect result.exit_code == 0
    expect result.stderr.starts_with("Centro has no num_votes. Ballots read: 5\nProject ")
  })
}

test "a mistake is named, and nothing is written" with scenarios {
  with_tool(() => {
    write_file("typo", centro.replace("45000.50", "45000.505"))
    expect run_command("typo --out out")
      == failed(1, "typo, line 13: \"45000.505\" isn't an amount in reais")
    expect run_command("centro centro --out out")
      == failed(1, "two files are from the polling place Centro")
    expect run_command("ribeira --changes list --out out")
      == failed(1, "list, line 2: no polling place lists \"Asfalto da Rua das Flores\"")
    expect run_command("centro sul --out out") == failed(2, "sul: no such file or folder")
    expect run_command("--out out").exit_code == 2
    expect read_file("out") == earlier
  })
}

test "a merged file isn't taken for a polling place's" with scenarios {
  with_tool(() => {
    write_file("merged", expected)
    expect run_command("centro merged")
      == failed(1, "merged: META needs a subunit, which is the polling place's name")
  })
}

test "a second list of changes can't quietly replace the first" with scenarios {
  with_tool(() => {
    write_file("later", "action;project;into;cost\nwithdrawn;Ponte do Córrego")
    expect run_command("centro ribeira --changes list --changes later --out {each("out", "list")}")
      == failed(2, "--changes was given twice (see --help)")
    expect read_file("out") == earlier and read_file("list") == list
  })
}

test "two spellings stay two projects, with a warning" with scenarios {
  with_tool(() => {
    write_places(Sent { projects: "1;Praça;40" }, Sent { projects: "1;Praca;40" })
    result = run_command("centro.pb sul.pb")
    expect result.exit_code == 0
      and result.stderr.contains("\nSame project? Praca / Praça\nProject ")
    expect result.stdout
      == Merged {
        funded_cost: "80.00",
        projects: """
          1;Praca;40.00;1;1;Sul:1
          2;Praça;40.00;1;1;Centro:1
          """,
        votes: "Centro;10;1;2\nSul;10;1;1",
      }.file()
  })
}

test "a project's other spelling is pointed out when the list withdraws one" with scenarios {
  (rows, funded) = each(
    ("withdrawn;Praça", "2;Praca;100.00;2;1;Sul:1"),
    ("merged;Praça;Ponte;100\nwithdrawn;Praca", "1;Ponte;100.00;2;1;Centro:2,Sul:2"),
  )
  with_tool(() => {
    write_places(
      Sent { projects: "1;Praça;100\n2;Ponte;100", votes: "1;1\n2;2" },
      Sent { projects: "1;Praca;100\n2;Ponte;100", votes: "1;1\n2;1" },
    )
    write_list(rows)
    result = run_command("centro.pb sul.pb --changes list.csv")
    expect result.exit_code == 0 and result.stdout.contains("\n{funded}\n")
    expect result.stderr.contains("\nSame project? Praca / Praça\nProject ")
  })
}

test "a place that's sent again without its accents stops the run" with scenarios {
  with_tool(() => {
    write_place("a.pb", "São José")
    write_place("b.pb", "Sao Jose Alto")
    write_place("c.pb", "Sao Jose")
    expect run_command("a.pb b.pb c.pb{each("", " --listings")}")
      == failed(1, "two files are from the polling place Sao Jose, also spelled São José")
  })
}

test "a note in META is carried as a setting of its own" with scenarios {
  shared_rows = "budget;100\nmax_length;2;por eleitor\nunit;Vila Aurora"
  first = Sent {
    settings: "{shared_rows};urna reaberta\ncomment;;lacre rompido",
    headers: Headers { meta: "key;value;obs" },
  }

  second = Sent {
    votes: "1;1,2",
    settings: shared_rows,
    headers: Headers { meta: "key;value;Obs" },
  }

  with_tool(() => {
    write_places(first, second)
    result = run_command("centro.pb sul.pb")
    expect result.exit_code == 0 and result.stdout.contains("""
      max_length_as_cast;2
      Centro:comment (obs);lacre rompido
      Centro:unit (obs);urna reaberta
      max_length (obs);por eleitor
      unit;Vila Aurora
      PROJECTS
      """)
  })
}

const note_keys: [Str] = ["comment", "Comment", "comment (obs)", "", "rule", "max_points"]

// Adds two named columns to every section, and fills some of their cells, each with its own text.
fn with_notes(file: Str, edit notes: List<Text>, edit rng: random.Rng) -> Text {
  var rows = List<Text>()
  for line in file.lines() {
    if line is "META" | "PROJECTS" | "VOTES" {
      rows.push(line)
    } else if line is "key;value" | "project_id;name;cost" | "voter_id;vote" {
      rows.push("{line};obs;Fonte")
    } else {
      var row = Text(line)
      for _ in 0..2 {
        note = if rng.chance(0.5) { "nota {notes.size}." } else { "" }
        if note != "" { notes.push(note) }
        row += ";{note}"
      }

      rows.push(row)
    }
  }

  rows.join("\n")
}

test "each filled cell under a named column is in the merged file, and changes no result" (
  seed: u32,
) with scenarios {
  var rng = random.new(seed), notes = List<Text>()
  with_tool(() => {
    for name in ["Centro", "Sul"] {
      unset =
        List.filled_by(rng.below(5), _ => "\n{note_keys[rng.below(note_keys.size)]};").join("")
      settings = "budget;100\nmin_length;\nmax_length;2\nnum_votes;2\ncomment (obs);x{unset}"
      file = place_file(name, two_projects, "1;1\n2;1,2", settings)
      write_file(name, file)
      write_file("noted_{name}", with_notes(file, edit notes, edit rng))
    }

    noted = run_command("noted_Centro noted_Sul --out out")
    expect noted == CommandResult { stderr: run_command("Centro Sul").stderr }
    merged = read_file("out") else panic("it was saved")
    for note in notes { expect merged.count(note) == 1 }
    expect run_command("Centro --out out").exit_code == 0
  })
}
