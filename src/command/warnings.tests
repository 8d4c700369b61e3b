// The lines above the summary's table.
import server/scenarios { run_command, write_file }
import ../main { centro, with_tool }
import ./inputs { Sent, write_list, write_places }
import ./merged { Merged }

test "a file that was cut short and has no num_votes is pointed out" with scenarios {
  with_tool(() => {
    write_file("cut", centro.replace("num_votes;6\n", "").replace("106;2\n", ""))
    result = run_command("ribeira cut")
    expect result.exit_code == 0
    expect result.stderr.starts_with("Centro has no num_votes. Ballots read: 5\nProject ")
  })
}

test "two spellings stay two projects, with a warning" with scenarios {
  with_tool(() => {
    write_places(Sent { projects: "1;Praça;40" }, Sent { projects: "1;Praca;40" })
    result = run_command("centro.pb sul.pb")
    expect result.exit_code == 0
      and result.stderr.contains("\nSame project? Praca / Praça\nProject ")
    expect result.stdout
      == Merged {
        funded_cost: "80.00",
        projects: """
          1;Praca;40.00;1;1;Sul:1
          2;Praça;40.00;1;1;Centro:1
          """,
        votes: "Centro;10;1;2\nSul;10;1;1",
      }.file()
  })
}

test "a project's other spelling is pointed out when the list withdraws one" with scenarios {
  (rows, funded) = each(
    ("withdrawn;Praça", "2;Praca;100.00;2;1;Sul:1"),
    ("merged;Praça;Ponte;100\nwithdrawn;Praca", "1;Ponte;100.00;2;1;Centro:2,Sul:2"),
  )
  with_tool(() => {
    write_places(
      Sent { projects: "1;Praça;100\n2;Ponte;100", votes: "1;1\n2;2" },
      Sent { projects: "1;Praca;100\n2;Ponte;100", votes: "1;1\n2;1" },
    )
    write_list(rows)
    result = run_command("centro.pb sul.pb --changes list.csv")
    expect result.exit_code == 0 and result.stdout.contains("\n{funded}\n")
    expect result.stderr.contains("\nSame project? Praca / Praça\nProject ")
  })
}
