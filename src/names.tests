test "case and spacing don't tell names apart, but accents do" {
  expect name_key("PRAÇA\u{a0} da Sé ") == name_key("praça da Se\u{301}")
  expect name_key("Praça") != name_key("Praca")
}

test "every word of a name counts, and so do the breaks between them" {
  expect name_key("Quadra 1 2") != name_key("Quadra 12")
  street = "Pavimentação e drenagem da Rua Nossa Senhora dos Navegantes, no Morro Alto, trecho"
  expect name_key("{street} 1") != name_key("{street} 2")
}

test "any kind of space between words is just a space" {
  space = each("\t", "\u{a0}", "\u{2002}", "\u{2009}", "\u{202f}", "\u{3000}")
  expect name_key("Rua{space}7") == name_key("Rua 7")
  expect name_key("Rua {space}7") == name_key("Rua 7")
}
