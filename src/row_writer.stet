// Writes semicolon-delimited rows that are safe to open in a spreadsheet.
import csv

// The last four are the full-width forms of the others.
fn is_formula_sign(character: Char) -> Bool {
  character is '=' | '+' | '-' | '@' | '\u{ff1d}' | '\u{ff0b}' | '\u{ff0d}' | '\u{ff20}'
}

// A spreadsheet mustn't run what a place sent as a formula. The writer that prevents that also
// quotes all of a row that has a comma, as most ballots do, so it only gets the rows that may need
// it.
pub fn add_row(edit file: Text, row: [Text]) {
  if row.any(cell => cell.chars.any(is_formula_sign)) {
    var writer = csv.Writer.for_people(';', line_ending: :lf)
    writer.write_row(row)
    file.add(writer.take_text())
  } else {
    csv.add_exact_row(edit file, row, ';', line_ending: :lf)
  }
}
