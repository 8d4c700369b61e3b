fn numbers_by_section(file: Str) -> List<List<Size>> {
  all = lines(file)
  sections(all, ["A", "B"]).map(section => section.map(line => line.number))
}

// Returns the column b of a table.
fn column_b(file: Str) -> List<Text> {
  all = lines(file)
  rows = Table(all, ["b"])
  rows.lines.map(line => Text(rows.row(line).cell("b")))
}

test "sections come in any order, padded as a spreadsheet saves them" {
  expect numbers_by_section("\u{feff}\"B\";;\r\nx\r\n;;\r\n\r\na\r\ny\r\nA;z") == [[6, 7], [2]]
}

test "a heading is found when every cell is quoted" {
  expect numbers_by_section("\"A\";\"\"\n\"x\";\"y\"\n\"B\";\"\"") == [[2], []]
}

test "each section appears once, and nothing is outside them" {
  expect numbers_by_section("A\nx") fails Mistake { line: none, message: "there's no B section" }
  expect numbers_by_section("A\nB\nA") fails Mistake { line: some(3), .. }
  expect numbers_by_section("x\nA\nB") fails Mistake { line: some(1), .. }
}

test "cells are found by name, and may be quoted, padded or left off" {
  expect column_b("a; B ;;\n1; \"x;y\" ;;\n2;12\" pipe\n3") == ["x;y", "12\" pipe", ""]
}

test "a no-break space around a cell is trimmed, so it can't make a second voter" {
  expect column_b("b\n\u{a0}ana\u{a0}") == ["ana"]
}

test "a detail needs both a column's name and a value" {
  all = lines(";a;;b;c;d\n0;1;;3;;6")
  rows = Table(all, ["b"])
  expect rows.row(rows.lines[0]).details(except: ["b"])
    == [Detail { name: "a", value: "1" }, Detail { name: "d", value: "6" }]
}

test "a bad header or row is a mistake on its own line" {
  expect column_b("") fails Mistake { line: none, .. }
  expect column_b(each("a", "a,b", "b;B")) fails Mistake { line: some(1), .. }
  expect column_b(each("b\n1;2", "b\n\"1\n2\"", "b\n1\r2")) fails Mistake { line: some(2), .. }
}

test "another encoding is refused, and not guessed at" {
  expect lines(['S', 0xe3, 'o']) fails Mistake { line: none, .. }
}

test "a row is read just if each filled cell has a name, or comes before all of the names" {
  names: [Str] = [each("", "a"), each("", "b"), each("", "c"), each("", "d"), "e"]
  cells: [Str] = [each("", "1"), each("", "2"), each("", "3"), each("", "4"), each("", "5")]
  all = lines("{names.join(";")}\n{cells.join(";")}")
  rows = Table(all, ["e"])
  line = rows.lines.first() else return

  first_named = names.find_where(name => name != "") else 0
  to_keep = cells[first_named..].filter(cell => cell != "")
  if (every at in first_named..5 { names[at] != "" or cells[at] == "" }) {
    expect rows.row(line).details(except: []).map(detail => detail.value).join(";")
      == to_keep.join(";")
  } else {
    expect rows.row(line) fails Mistake {
      line: some(2),
      message: "it has a cell under a column with no name",
    }
  }
}

type Piece = Int where 0 <= it <= 8

const pieces: [Str] = ["\"", "\"", ";", "a", " ", "\t", "\u{a0}", "\u{200b}", "\r"]

test "the search for an open quote agrees with the reading of cells" (drawn: List<Piece>) {
  for size in 0..=drawn.size {
    text = drawn[..size].map(piece => pieces[piece]).join("")
    _ = Line { number: 1, text }.cells() catch mistake {
      if mistake.message == "a quote isn't closed" { expect leaves_quote_open(text) }
      continue
    }

    expect not leaves_quote_open(text)
  }
}
