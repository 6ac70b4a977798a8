import ./helpers { at }

fn wires(text: Str) -> List<Wire> { parse(text).wires }

test "cells may be separated by tabs or commas, under a heading or not" {
  text = each(
    "1a\tA1\tB1\tRed, upper\n1b\ta2\tb2\n",
    "Wire,From,To,Circuit\r\n1a, A1, B1,\"Red, upper\"\r\n\r\n1b,A2,B2,\r\n,,,\r\n",
    "1a,A1,B1,Red,upper\n1b,A2,B2",
  )
  expect wires(text) == [
    Wire { label: "1a", near: at("A1"), far: at("B1"), circuit: "Red, upper" },
    Wire { label: "1b", near: at("A2"), far: at("B2") },
  ]
}

test "a line with a slip is reported by its number, even the first" {
  expect wires("1,A1,B\n2,A2,B2") fails BadLine { number: 1 }
  expect wires("1,A1,B1\n\n2,A2") fails BadLine { number: 3 }
  expect wires("1,A1,B1\nspare,,") fails BadLine { number: 2 }
  expect wires("1,A1,B1\n,A2,B2") fails BadLine { number: 2 }
  expect wires("1,A1,B1\n2,A2,\"B2") fails BadLine { number: 2 }
}

test "a ditto mark or an inch mark is part of its circuit, and hides no wire" {
  (circuit, separator) = (each("Lamp", `12" lamp`), each(",", "\t"))
  text = "1,A1,B1,{circuit}\n2,A2,B2,\"\n3,A3,B3,\"\n4,A4,B4,Spare".replace(",", separator)
  expect wires(text).map(wire => "{wire.label} {wire.circuit}")
    == ["1 {circuit}", `2 "`, `3 "`, "4 Spare"]
}

test "a row that's no wire isn't swallowed by the ditto marks around it" {
  row = each("Earth,E,E", "2,A2,oops")
  expect wires("1,A1,B1,\"\n{row},\"\n3,A3,B3") fails BadLine { number: 2 }
}

test "a heading or a circuit may still take two lines, with more columns after it" {
  found = parse("\"Wire\nname\"\tFrom\tTo\t\n1\tA1\tB1\t\"Red\nupper\"\tCase\tTop\n2\tA2\tB2")
  expect found.heading == "Wire\nname, From, To"
  expect found.wires.map(wire => wire.circuit) == ["Red\nupper, Case, Top", ""]
}

table Circuit | cell: Str {
  plain       | "Red"
  ditto       | `"`
  inches      | `12" lamp`
  opening     | `"A lamp`
  closing     | `lamp 8"`
  quoted      | `"Red, upper"`
  two_lines   | "\"Red\nupper\""
}

test "a paste that's accepted has a wire for each row, whatever quotes its circuits have" (
  circuits: List<Circuit>,
) {
  separator = each(",", "\t")
  var text = "", labels = List<Text>()
  for row, circuit in circuits {
    text.add(["{row}", "A{row}", "B{row}", "{circuit.cell}\n"].join(separator))
    labels.push("{row}")
  }

  // A cell on two lines needs its quotes, so stray ones beside it may get the paste refused.
  is_mixed =
    circuits.has(:two_lines) and circuits.any(it => it is :ditto | :inches | :opening | :closing)
  found = wires(text) catch _ {
    expect is_mixed
    return
  }

  expect found.map(wire => wire.label) == labels
}

table Ends   | cells: Str {
  sound      | "A1,B1"
  lettered   | "E,E"
  slip       | "A1,oops"
  same_above | `",E`
}

type Few = List<(Ends, Circuit)?> where it.size <= 5

test "every row that isn't blank becomes a wire, is refused, or is quoted" (drawn: Few) {
  separator = each(",", "\t")
  var text = "", labels = List<Text>()
  for row in drawn {
    (ends, circuit) = row else {
      text.add("\n")
      continue
    }

    label = "<{"x".repeat(labels.size + 1)}>"
    text.add([label, ends.cells.replace(",", separator), "{circuit.cell}\n"].join(separator))
    labels.push(label)
  }

  found = parse(text) catch _ { return }
  for label in labels {
    expect found.wires.any(wire => wire.label == label) or (found.heading else "").contains(label)
  }
}

test "any text can be pasted" (text: Text) {
  _ = wires(text) catch _ { return }
}
