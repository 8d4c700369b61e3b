// Cells that play no part in the count, but are carried into the merged file.
import random
import server/scenarios { CommandResult, read_file, run_command, write_file }
import ../main { with_tool }
import ../samples { Headers, place_file }
import ./inputs { Sent, two_projects, write_place, write_places }
import ./merged { Merged }

test "settings and columns are carried from a spreadsheet's file, in any order" with scenarios {
  first = Sent {
    projects: "1;Praça;150000;parques",
    votes: "ana;1;34",
    settings: "budget;200000.00\ncountry;Brazil",
    headers: Headers { projects: "project_id;name;cost;category", votes: "voter_id;vote;age" },
  }

  second = """
    \u{feff}VOTES;;;;
    voter_id;vote;line;;
    =1+1;7;B;;
    ;;;;
    PROJECTS;;;;
    cost;name;project_id;votes;category
    "R$ 150.000,00";PRAÇA;7;99;lazer
    META;;;;
    key;value;;;
    subunit;Sul;;;
    budget;200.000;;;
    rule;maioria;;;
    country;Brazil;;;

    """
  merged = Merged {
    budget: "200000.00",
    funded_cost: "150000.00",
    settings: """
      min_length_as_cast;1
      Sul:rule;maioria
      country;Brazil
      """,
    project_columns: ";category",
    vote_columns: ";age;local_line",
    projects: "1;Praça;150000.00;2;1;Centro:1,Sul:7;parques | lazer",
    votes: """
      Centro;11;ana;1;34;
      "Sul";"3";"'=1+1";"1";"";"B"
      """,
  }.file()

  with_tool(() => {
    write_place("centro.pb", "Centro", first)
    write_file("sul.pb", second.replace("\n", "\r\n"))
    result = run_command("sul.pb centro.pb")
    expect result.exit_code == 0 and result.stdout == merged
    expect result.stderr.contains("Funded: R$ 150.000,00 of R$ 200.000,00, leaving R$ 50.000,00")
  })
}

test "a note in META is carried as a setting of its own" with scenarios {
  shared_rows = "budget;100\nmax_length;2;por eleitor\nunit;Vila Aurora"
  first = Sent {
    settings: "{shared_rows};urna reaberta\ncomment;;lacre rompido",
    headers: Headers { meta: "key;value;obs" },
  }

  second = Sent {
    votes: "1;1,2",
    settings: shared_rows,
    headers: Headers { meta: "key;value;Obs" },
  }

  with_tool(() => {
    write_places(first, second)
    result = run_command("centro.pb sul.pb")
    expect result.exit_code == 0 and result.stdout.contains("""
      max_length_as_cast;2
      Centro:comment (obs);lacre rompido
      Centro:unit (obs);urna reaberta
      max_length (obs);por eleitor
      unit;Vila Aurora
      PROJECTS
      """)
  })
}

const note_keys: [Str] = ["comment", "Comment", "comment (obs)", "", "rule", "max_points"]

// Adds two named columns to every section, and fills some of their cells, each with its own text.
fn with_notes(file: Str, edit notes: List<Text>, edit rng: random.Rng) -> Text {
  var rows = List<Text>()
  for line in file.lines() {
    if line is "META" | "PROJECTS" | "VOTES" {
      rows.push(line)
    } else if line is "key;value" | "project_id;name;cost" | "voter_id;vote" {
      rows.push("{line};obs;Fonte")
    } else {
      var row = Text(line)
      for _ in 0..2 {
        note = if rng.chance(0.5) { "nota {notes.size}." } else { "" }
        if note != "" { notes.push(note) }
        row += ";{note}"
      }

      rows.push(row)
    }
  }

  rows.join("\n")
}

test "each filled cell under a named column is in the merged file, and changes no result" (
  seed: u32,
) with scenarios {
  var rng = random.new(seed), notes = List<Text>()
  with_tool(() => {
    for name in ["Centro", "Sul"] {
      unset =
        List.filled_by(rng.below(5), _ => "\n{note_keys[rng.below(note_keys.size)]};").join("")
      settings = "budget;100\nmin_length;\nmax_length;2\nnum_votes;2\ncomment (obs);x{unset}"
      file = place_file(name, two_projects, "1;1\n2;1,2", settings)
      write_file(name, file)
      write_file("noted_{name}", with_notes(file, edit notes, edit rng))
    }

    noted = run_command("noted_Centro noted_Sul --out out")
    expect noted == CommandResult { stderr: run_command("Centro Sul").stderr }
    merged = read_file("out") else panic("it was saved")
    for note in notes { expect merged.count(note) == 1 }
    expect run_command("Centro --out out").exit_code == 0
  })
}
