import csv
import ./samples { sample_place }

test "listings are in order of names, then of places, and then as in the place's file" {
  sul = sample_place("Sul", "9;CRECHE;1\n1;Zona;2\n5;creche;3\n2;Área;4", names: :may_repeat)
  agua = sample_place("Água", "3;Creche;5,5\n4;area;6")
  expect render(if each(true, false) { [sul, agua] } else { [agua, sul] }) == """
    polling_place;project_id;name;cost;name_as_sent;cost_as_sent
    Água;4;;;area;6.00
    Sul;2;;;Área;4.00
    Água;3;;;Creche;5.50
    Sul;9;;;CRECHE;1.00
    Sul;5;;;creche;3.00
    Sul;1;;;Zona;2.00

    """
}

test "cells are quoted, and a spreadsheet won't run them" {
  expect csv.rows(render([sample_place("@Sul", "1;\"A;B\";1\n2;=1+1;1")]), ';')[1..]
    == [["'@Sul", "2", "", "", "'=1+1", "1.00"], ["'@Sul", "1", "", "", "A;B", "1.00"]]
}

test "places that disagree on anything but their projects aren't listed" {
  (name, settings) =
    each(("SUL", "budget;100"), ("Norte", "budget;99"), ("Norte", "budget;100\nmax_length;1"))
  expect render([
    sample_place("Sul", ""),
    sample_place(name, "", settings: settings),
  ]) fails agreement.Conflict { .. }
}
