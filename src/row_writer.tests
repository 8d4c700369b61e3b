test "no character gets a formula past the writer for people" {
  for code in 0..=0xffff {
    sign = Char.of(u32(code)) else continue
    if sign.is_space() { continue }  // A space isn't a formula unless a sign follows it.
    row: List<Text> = ["{sign}NOW()", "a,{sign}NOW()"]
    var file = "", writer = csv.Writer.for_people(';')
    add_row(edit file, row)
    writer.write_row(row)
    expect csv.rows(file, ';') == csv.rows(writer.take_text(), ';')
  }
}
