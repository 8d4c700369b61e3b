// Runs the real main on a simulated machine. The example and the command line are tested here, and
// the rest of the command in command/, with a file for each subject.
import server/scenarios { CommandResult, read_file, run_command, write_file }
import ./command/merged { Merged }

pub const centro: Str = embed "../example/centro.pb"
pub const ribeira: Str = embed "../example/ribeira.pb"
pub const list: Str = embed "../example/changes.csv"
pub const expected: Str = embed "../example/merged.csv"
const expected_summary = """
  Project                    Places  Votes           Cost  Result
  Asfalto da Rua das Flores  1 of 2      5  R$ 270.000,00  funded
  Creche do Morro Alto       2 of 2      3  R$ 260.000,00  too little money left
  Iluminação da Praça        2 of 2      2   R$ 45.000,50  funded
  Ponte do Córrego           1 of 2      1  R$ 184.999,50  funded

  Ballots: 7 counted, 4 refused
  Funded: R$ 500.000,00 of R$ 500.000,00, leaving R$ 0,00

  """

// What an earlier count saved.
pub const earlier = Merged {
  places: "Sul",
  projects: """
    2;Ponte;100.00;1;1;Sul:2
    1;Creche;100.00;0;0;Sul:1
    """,
  votes: "Sul;12;1;2",
}.file()

// The machine starts with the example's files, and with `earlier` in the file named out.
pub fn with_tool(scene: fn()) {
  files: [(Str, [u8])] = [
    ("centro", centro),
    ("ribeira", ribeira),
    ("list", list),
    ("out", earlier),
  ]
  scenarios.run(main, autostart: false, files: files, scene)
}

pub fn failed(exit_code: u8, message: Str) -> CommandResult {
  CommandResult { exit_code, stderr: "ballot-merge: {message}\n" }
}

test "the example gives the same file in either order" with scenarios {
  with_tool(() => {
    expect run_command("centro ribeira --changes list")
      == CommandResult { stdout: expected, stderr: expected_summary }
    expect run_command("ribeira centro --changes list --out out")
      == CommandResult { stderr: expected_summary }
    expect read_file("out") == expected
  })
}

test "a mistake is named, and nothing is written" with scenarios {
  with_tool(() => {
    write_file("typo", centro.replace("45000.50", "45000.505"))
    expect run_command("typo --out out")
      == failed(1, "typo, line 13: \"45000.505\" isn't an amount in reais")
    expect run_command("centro centro --out out")
      == failed(1, "two files are from the polling place Centro")
    expect run_command("ribeira --changes list --out out")
      == failed(1, "list, line 2: no polling place lists \"Asfalto da Rua das Flores\"")
    expect run_command("centro sul --out out") == failed(2, "sul: no such file or folder")
    expect run_command("--out out").exit_code == 2
    expect read_file("out") == earlier
  })
}

test "a merged file isn't taken for a polling place's" with scenarios {
  with_tool(() => {
    write_file("merged", expected)
    expect run_command("centro merged")
      == failed(1, "merged: META needs a subunit, which is the polling place's name")
  })
}

test "a second list of changes can't quietly replace the first" with scenarios {
  with_tool(() => {
    write_file("later", "action;project;into;cost\nwithdrawn;Ponte do Córrego")
    expect run_command("centro ribeira --changes list --changes later --out {each("out", "list")}")
      == failed(2, "--changes was given twice (see --help)")
    expect read_file("out") == earlier and read_file("list") == list
  })
}
