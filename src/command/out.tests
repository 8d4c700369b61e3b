// What --out replaces, and what it never does.
import random
import server/scenarios {
  CommandResult, check_all_or_nothing, check_concurrent, main_host, read_file, read_file_bytes,
  run_command, write_file,
}
import ../main { centro, earlier, expected, failed, list, ribeira, with_tool }
import ../model
import ../polls { Poll }
import ./generated { count_rewritten }
import ./inputs { Sent, catalog_header, write_places }
import ./merged { Merged }

fn not_replaced(file: Str) -> CommandResult {
  failed(2, "--out would overwrite {file}, which isn't a merged file")
}

test "an input is never overwritten" with scenarios {
  with_tool(() => {
    input = each("centro", "ribeira", "list")
    expect run_command("centro ribeira --changes list --out ./{input}")
      == failed(2, "--out would overwrite the input {input}")
    expect read_file("centro") == centro and read_file("list") == list
    expect read_file("ribeira") == ribeira
  })
}

test "a forgotten name after --out doesn't destroy a place's file or the list" with scenarios {
  with_tool(() => {
    victim = each("centro", "list")
    expect run_command("--out {victim} ribeira") == not_replaced(victim)
    expect read_file("centro") == centro and read_file("list") == list
  })
}

test "--out is refused before any mistake that its slip caused" with scenarios {
  with_tool(() => {
    expect run_command("--out centro ribeira --changes list") == not_replaced("centro")
  })
}

test "--out doesn't replace a file that it can't read" with scenarios {
  with_tool(() => {
    main_host().edit_disk(disk => disk.denied = ["out"])
    expect run_command("centro --out out") == failed(2, "out: access is denied")
    main_host().edit_disk(disk => disk.denied = [])
    expect read_file("out") == earlier
  })
}

test "--out never replaces the catalog, whatever it holds" with scenarios {
  contents = each("{catalog_header}\n", "", earlier)
  with_tool(() => {
    write_file("catalog", contents)
    expect run_command("centro --catalog catalog --out ./catalog")
      == failed(2, "--out would overwrite the input catalog")
    expect read_file("catalog") == contents

    write_file("catalog", "{catalog_header}\n")
    expect run_command("centro --out catalog") == not_replaced("catalog")
  })
}

test "whatever fails, the merged file is the old one or the new one" with scenarios {
  with_tool(() => check_all_or_nothing("centro ribeira --changes list --out out"))
}

test "two runs at once act as if one ran after the other" with scenarios {
  with_tool(() => check_concurrent("centro --out out", "ribeira --out out"))
}

// What's left of a file that was cut short.
fn first_part(file: Str, edit rng: random.Rng) -> List<u8> {
  file.bytes[..1 + rng.below(file.size - 1)]
}

test "--out replaces any merged file, and nothing else that has contents" (poll: Poll, seed: u32)
    with scenarios {
  var rng = random.new(seed)
  with_tool(() => {
    merged = count_rewritten(poll, file => file).stdout
    sent = poll.place_file(poll.sites()[0])
    others: List<List<u8>> = [
      sent.bytes,
      model.changes_file(poll).bytes,
      model.catalog_file(poll, edit rng).bytes,
      first_part(sent, edit rng),
      first_part(merged, edit rng),
      concat([merged, sent, "\n"]),
      concat([sent, "\n", merged]),
      concat([merged, [0xe3, '\n']]),
    ]
    for contents in others {
      write_file("out", contents)
      expect run_command("centro --out out") == not_replaced("out")
      expect read_file_bytes("out") == contents
    }

    // The poll's files took these names.
    write_file("centro", centro)
    write_file("list", list)
    for contents in [merged, ""] {
      write_file("out", contents)
      expect run_command("centro ribeira --changes list --out out").exit_code == 0
      expect read_file("out") == expected
    }
  })
}

test "a count that's printed or saved names the place without num_votes" with scenarios {
  merged = Merged {
    projects: """
      1;Creche;100.00;2;1;Centro:1,Sul:1
      2;Ponte;100.00;1;0;Centro:2,Sul:2
      """,
    votes: """
      Centro;11;1;1
      Centro;12;2;1
      Sul;12;1;2
      """,
    refused: `Centro;13;3;its polling place has no project 9;"3;9"`,
  }.file()

  with_tool(() => {
    write_places(
      Sent { votes: "1;1\n2;1\n3;9" },
      Sent { votes: "1;2", settings: "budget;100\nnum_votes;1" },
    )
    expect run_command("--out centro.pb sul.pb") == not_replaced("centro.pb")

    printed = run_command("centro.pb sul.pb")
    expect printed.exit_code == 0 and printed.stdout == merged
    expect printed.stderr.starts_with("Centro has no num_votes. Ballots read: 3\nProject ")
    expect run_command("centro.pb sul.pb --out out") == CommandResult { stderr: printed.stderr }
    expect read_file("out") == merged
  })
}
