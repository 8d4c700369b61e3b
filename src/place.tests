import ./samples { Headers, place_file, sample_place }

// The projects start on line 8.
fn place_with(
  setting: Str = "",
  projects: Str = "7;Creche;10\n3;Praça;20",
  votes: Str = "",
) -> Place {
  sample_place("Centro", projects, votes, "budget;100\n{setting}")
}

fn marks_of(votes: Str) -> List<Marks> { place_with(votes: votes).slips.map(slip => slip.marks) }

test "a ballot's numbers are those of its own place" {
  place = place_with(votes: "ana;3,7")
  expect place.listings[1] == Listing { number: "3", name: "Praça", cost: 20 }
  expect place.slips
    == [Slip { line: 12, text: "ana;3,7", voter_id: "ana", marks: :choices([1, 0]) }]
}

test "spaces and spare commas in a vote don't matter" {
  expect marks_of("a; 7 , 3,\nb;") == [:choices([0, 1]), :choices([])]
}

test "a damaged row spoils only its own ballot" {
  expect marks_of("a;\"7;\"3\nb;7;3\n;7\nd;7,1\ne;\"3\"") == [
    :spoiled(:unreadable("there's text after a cell's closing quote")),
    :spoiled(:unreadable("it has more cells than the header")),
    :spoiled(:no_voter_id),
    :spoiled(:unknown_project("1")),
    :choices([1]),
  ]
}

test "a row that leaves a quote open stops the run, even if it's damaged or looks blank" {
  row = each("b;\"7", "b;\"7\"\"", "b;7;3; \"x", "b;\"7;\"3;\"x", "b\r;\"x", ";;\"", "\"")
  expect marks_of("a;7\n{row}\n901;3{each("", "\n\"")}") fails Mistake { line: some(13), .. }
}

test "a project that can't be told apart or priced is a mistake" {
  second = each("1;Praça;5", "2; CRECHE  nova;5", ";Praça;5", "2;;5", "2,3;Praça;5", "2;Praça;-5")
  expect place_with(projects: "1;Creche Nova;10\n{second}") fails Mistake { line: some(9), .. }
}

test "a file must have as many rows as it says" {
  expect place_with("num_votes;2\nnum_projects;2", votes: "a;7\n;3").slips.size == 2
  expect place_with("num_votes;2", votes: "a;7") fails Mistake {
    message: "num_votes is 2, but the file has 1",
    ..,
  }

  expect place_with("num_projects;1") fails Mistake { .. }
}

test "a place's own results aren't carried over" {
  section = sheet.lines("project_id;name;cost;votes;score;selected;area\n1;A;1;9;9;1;Sul")
  expect parse_listings(section, :distinct)[0].details == [Detail { name: "area", value: "Sul" }]
}

test "a row that looks blank isn't a ballot, so it can't stand in for a lost one" {
  blank = each("\"\";\"\"", "\u{a0};")
  expect marks_of("a;7\n{blank}") == [:choices([0])]
  expect place_with("num_votes;2", votes: "a;7\n{blank}") fails Mistake { .. }
}

test "a ballot that's typed without its semicolon isn't taken for a blank one" {
  expect marks_of("ana,7,3") is [:spoiled(:unreadable(_))]
}

test "a ballot whose cells have run together is refused, however it's saved" {
  together = "ana{each(",", ", ", "\t")}{each("7", "7,3")}"
  row = each(together, "\"{together}\"", "\"{together.replace(",", ";")}\"")
  expect marks_of(row + each("", ";", ";;")) is [:spoiled(:unreadable(_))]
}

test "a blank ballot may leave off its vote, and a voter's name may have a comma" {
  expect marks_of("Ana Silva\n123.456.789-00;\nSilva, Bia;7")
    == [:choices([]), :choices([]), :choices([0])]
}

test "ballots under a stray heading or a second header aren't counted" {
  expect marks_of(
    "1;7\n{each("ANULADOS", "VOTOS NÃO VÁLIDOS;", "\"NULOS\";\"\"")}\n2;3\n3;3"
  ) fails Mistake { line: some(13), .. }
  expect marks_of("1;7\nAnulados\nVoter_ID;Vote\n2;3\n3;3") fails Mistake { line: some(14), .. }
}

test "a row that only resembles a heading or the header is still a ballot" {
  blank = each("ana;", "A17;", "107", "Anulados", "JOÃO DA SÉ\u{662}", "JOãO", "---", "voter_id")
  expect marks_of(blank) == [:choices([])]
  expect marks_of("ANA;7\n;NULOS\nVOTER_ID;3\nANA,7\nvoter_id;vote;x")
    is [:choices([0]), :spoiled(:no_voter_id), :choices([1]), :spoiled(_), :spoiled(_)]
}

test "a header is found again with its accents in another case, and its unnamed columns" {
  headers = Headers { votes: ";voter_id;vote;;seção" }
  votes = "1;ana;7\n;VOTER_ID;VOTE;;SEÇÃO;"
  expect sample_place("Sul", "7;Creche;10", votes, headers: headers) fails Mistake {
    line: some(11),
    ..,
  }
}

test "half of a vote or of a cost can't vanish under a column with no name" {
  headers = Headers { votes: "voter_id;vote;;sex" }
  expect sample_place("Sul", "1;Creche;100\n2;Ponte;5", "1;1;2", headers: headers).slips[0].marks
    == :spoiled(:unreadable("it has a cell under a column with no name"))
  expect parse_listings(
    sheet.lines("project_id;cost;;name\n1;100;50;Creche"),
    :distinct,
  ) fails Mistake { line: some(2), .. }
}

test "a DOS end-of-file mark is neither a voter nor part of a vote" {
  expect marks_of("2;7{each("\n", "\r\n", "")}\u{1a}") == [:choices([0])]
}

test "a DOS end-of-file mark changes nothing, wherever it is in a file of plain ASCII" {
  file = place_file("Sul", "7;\"Creche\";10", "ana;7\r\n;;\nbia\n", "budget;100\nnum_votes;2")
  plain = parse(file)
  for at in 0..=file.size {
    var marked = parse("{file[..at]}\u{1a}{file[at..]}")

    // A row's text is kept as it was sent.
    for edit slip in marked.slips { slip.text = slip.text.replace("\u{1a}", "").trim_end() }
    expect marked == plain
  }
}
