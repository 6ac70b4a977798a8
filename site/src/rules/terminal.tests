test "a terminal is the same however it's spelled" {
  expect parse(each("B7", "b7", " b 07 ", "B-7", "b/7")) == Terminal { row: "B", number: 7 }
  expect parse("tb2.14") == Terminal { row: "TB2", number: 14 }
}

test "a bare number is on the usual row" {
  expect parse("7", usual_row: "C") == Terminal { row: "C", number: 7 }
  expect parse("B7", usual_row: "C") == Terminal { row: "B", number: 7 }
}

test "other text isn't a terminal" {
  expect parse(each("", "B", "7B", "-7", "B10000", "É7", "B 1 2", "B99999999999999999999")) is none
}

test "a terminal's name reads back" (terminal: Terminal) {
  expect parse(terminal.name()) == terminal
}

test "any text can be tried" (typed: Text) { _ = parse(typed) }

test "terminals are ordered by row and then by number" {
  terminals = ["C1", "B10", "B2", "B10"].filter_map(name => parse(name))
  expect in_order(terminals).map(terminal => terminal.name()) == ["B2", "B10", "C1"]
}
