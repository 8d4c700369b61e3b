// Odd rows in an input: which are read, which are refused, and which stop the run.
import random
import unicode
import server/scenarios { read_file, run_command, write_file }
import ../disguises
import ../main { earlier, failed, with_tool }
import ../polls { Poll }
import ../samples { Headers }
import ./generated { catalog_option }
import ./inputs { Sent, catalog_header, write_place, write_places }
import ./merged { Merged }

test "unnamed columns, blank ballots and end-of-file marks in one count" with scenarios {
  settings = "budget;100\nmin_length;0"
  first = Sent {
    votes: "1;1;2\n2;2;;F\nana;\nA17;\n107\n\u{1a}",
    settings: "{settings}\nnum_votes;5",
    headers: Headers { votes: "voter_id;vote;;sex" },
  }

  second = Sent {
    votes: "0;1;1\n1;ANA;2\u{1a}",
    settings,
    headers: Headers { votes: ";voter_id;vote" },
  }

  merged = Merged {
    settings: "min_length_as_cast;0",
    vote_columns: ";sex",
    projects: """
      2;Ponte;100.00;2;1;Centro:2,Sul:2
      1;Creche;100.00;1;0;Centro:1,Sul:1
      """,
    votes: """
      Centro;14;2;2;F
      Centro;15;ana;;
      Centro;16;A17;;
      Centro;17;107;;
      Sul;12;1;1;
      Sul;13;ANA;2;
      """,
    refused: `Centro;13;;its row can't be read: it has a cell under a column with no name;"1;1;2"`,
  }.file()

  with_tool(() => {
    write_places(first, second)
    result = run_command("centro.pb sul.pb")
    expect result.exit_code == 0 and result.stdout == merged
    expect result.stderr.starts_with("Sul has no num_votes. Ballots read: 2\nProject ")
  })
}

test "a stray section or a split cost stops the run at its line" with scenarios {
  stray = "this seems to start another section, whose rows can't be counted"
  (sent, message) = each(
    (Sent { votes: "1;1\nVOTOS NÃO VÁLIDOS;\n2;2\n3;2" }, "line 12: {stray}"),
    (Sent { votes: "1;1\nAnulados\nVoter_ID;Vote\n2;2\n3;2" }, "line 13: {stray}"),
    (
      Sent { projects: "1;100;50;Creche", headers: Headers { projects: "project_id;cost;;name" } },
      "line 7: it has a cell under a column with no name",
    ),
  )
  with_tool(() => {
    write_place("centro.pb", "Centro", sent)
    expect run_command("centro.pb") == failed(1, "centro.pb, {message}")
  })
}

test "a file with too few ballots, or with one name twice, stops the run" with scenarios {
  (sent, message) = each(
    (
      Sent { projects: "1;Creche;100", votes: "1;1\n2;1", settings: "budget;100\nnum_votes;3" },
      "centro.pb: num_votes is 3, but the file has 2",
    ),
    (
      Sent { projects: "1;Creche;50\n2;CRECHE;50" },
      "centro.pb, line 8: two projects are named \"CRECHE\"",
    ),
  )
  with_tool(() => {
    write_place("centro.pb", "Centro", sent)
    expect run_command("centro.pb") == failed(1, message)
  })
}

const heading_words: [Str] = ["ANULADOS", "NÃO", "VÁLIDOS,", "É", "(EM BRANCO)", "-- X --"]

// Returns a heading in capitals, or the header of VOTES in any case, as a spreadsheet may save it.
fn start_of_section(edit rng: random.Rng) -> Text {
  header: [Str] = ["voter_id", "vote"]
  cells: List<Text> = if rng.chance(0.5) {
    [List.filled_by(1 + rng.below(3), _ => heading_words[rng.below(heading_words.size)]).join(" ")]
  } else {
    header.map(
      name => name.chars
        .map(letter => if rng.chance(0.5) { "{letter}" } else { unicode.upper("{letter}") })
        .join("")
    )
  }

  cells.map(cell => if rng.chance(0.5) { "\"{cell}\"" } else { " {cell} " }).join(";")
    + ";".repeat(rng.below(3))
}

test "wherever a stray section starts among the ballots, the run stops there" (
  poll: Poll,
  seed: u32,
) with scenarios {
  var rng = random.new(seed)
  busy = poll.with_crowd(edit rng)
  site = busy.sites()[0]
  line = busy.first_ballot_line(site) + rng.below(busy.station(site).votes.size + 1)
  var rows = busy.place_file(site).lines().map(row => Text(row))
  rows.insert(line - 1, "{start_of_section(edit rng)}\n7;1\n{start_of_section(edit rng)}")
  with_tool(() => {
    write_file("sent", disguises.with_unseen(rows.join("\n"), edit rng))
    write_file("catalog", "{catalog_header}\n")
    result = run_command("sent --out out{catalog_option(poll)}")
    expect result.exit_code == 1 and result.stderr.starts_with("ballot-merge: sent, line {line}: ")
    expect read_file("out") == earlier
  })
}

const with_obs = Headers { votes: "voter_id;vote;obs" }

const open_quote = "a quote isn't closed, so close the quote or put the cell on one line"

test "a ballot's note that runs over several lines stops the run" with scenarios {
  with_tool(() => {
    write_place("centro.pb", "Centro", Sent {
      votes: "1;1\n2;1;\"veja:\n901;2\n902;2\nfim\"\n",
      headers: with_obs,
    })

    expect run_command("centro.pb{each("", " --out out", " --listings")}")
      == failed(1, "centro.pb, line 12: {open_quote}")
    expect read_file("out") == earlier
  })
}

test "a quote that opens no cell, or is closed on its line, doesn't stop the run" with scenarios {
  with_tool(() => {
    write_place("centro.pb", "Centro", Sent {
      votes: "1;1;tubo de 2\"\n2;1;\"veja: 901;2\"\n3;2;a;b\n",
      headers: with_obs,
    })

    result = run_command("centro.pb")
    expect result.exit_code == 0 and result.stdout.ends_with("""
      VOTES
      polling_place;line;voter_id;vote;obs
      Centro;11;1;1;"tubo de 2\"""
      Centro;12;2;1;"veja: 901;2"
      REFUSED
      polling_place;line;voter_id;reason;as_sent
      Centro;13;;its row can't be read: it has more cells than the header;"3;2;a;b"

      """)
  })
}

// Cells that end on their own line, though some make their row unreadable.
const whole_cells: [Str] = ["", " ", "7", "2\"", "\"\"", " \"a;b\" ", "\"a\" b", "\"a;\"b", "a\rb"]

// What a line of a note may say. Some look like a blank row, a ballot, a heading or a header.
const note_lines: [Str] = ["", ";", "veja:", "diz \"sim\"", "901;1", "meta", "FIM", "voter_id;vote"]

// Returns a cell with line breaks, as a spreadsheet saves it.
fn long_note(edit rng: random.Rng) -> Text {
  lines = List.filled_by(2 + rng.below(3), _ => note_lines[rng.below(note_lines.size)])
  "\"{lines.join("\n").replace("\"", "\"\"")}\""
}

test "wherever a cell with line breaks starts, in any input, the run stops there" (
  poll: Poll,
  seed: u32,
) with scenarios {
  var rng = random.new(seed)
  inputs: List<(Text, Text)> = [
    ("sent", Poll { ..poll, has_catalog: false }.place_file(poll.sites()[0])),
    ("list", "action;project;into;cost;obs\n"),
    ("catalog", "polling_place;project_id;name;cost;obs\n"),
  ]
  with_tool(() => {
    for (name, file) in inputs { write_file(name, file) }
    for (name, file) in inputs {
      var rows = file.lines().map(row => Text(row))
      at = rng.below(rows.size)
      cells = List.filled_by(rng.below(3), _ => "{whole_cells[rng.below(whole_cells.size)]};")
      row = "{cells.join("")}{long_note(edit rng)}"
      if rng.chance(0.5) { rows.insert(at, row) } else { rows[at] += ";{row}" }

      write_file(name, disguises.with_unseen(rows.join("\n"), edit rng))
      expect run_command("sent --changes list --catalog catalog --out out")
        == failed(1, "{name}, line {at + 1}: {open_quote}")
      write_file(name, file)
    }

    expect read_file("out") == earlier
  })
}
