// Rewrites a file in ways that don't change what it says to a person.
import random
import unicode

const invisibles: [Str] = [
  "\u{1a}",
  "\u{ad}",
  "\u{34f}",
  "\u{200b}",
  "\u{200d}",
  "\u{200e}",
  "\u{202a}",
  "\u{202c}",
  "\u{2060}",
  "\u{3164}",
  "\u{fe0f}",
  "\u{feff}",
  "\u{e0001}",
]

// Scatters invisible characters through the file, and stores some accents apart from their letters.
pub fn with_unseen(file: Str, edit rng: random.Rng) -> Text {
  var disguised = ""
  for character in file.chars {
    if rng.chance(0.05) { disguised.add(invisibles[rng.below(invisibles.size)]) }
    if character == '\n' and rng.chance(0.1) { disguised.add("\r") }
    disguised.add(if rng.chance(0.5) { unicode.nfd("{character}") } else { "{character}" })
  }

  disguised
}

const empty_cells: [Str] = ["", " ", "\t", "\u{a0}", "\u{3000}", "\"\"", "\" \"", " \"\" "]

fn padding(edit rng: random.Rng) -> Text {
  List.filled_by(rng.below(3), _ => ";{empty_cells[rng.below(empty_cells.size)]}").join("")
}

// Adds empty cells of every kind to the ends of rows, and rows of them in between.
pub fn with_empty_cells(file: Str, edit rng: random.Rng) -> Text {
  file.lines().map(line => "{line}{padding(edit rng)}\n{padding(edit rng)}\n").join("")
}
