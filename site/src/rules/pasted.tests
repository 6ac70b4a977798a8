import ./helpers { at }

test "cells may be separated by tabs or commas, under a heading or not" {
  text = each(
    "1a\tA1\tB1\tRed, upper\n1b\ta2\tb2\n",
    "Wire,From,To,Circuit\r\n1a, A1, B1,\"Red, upper\"\r\n\r\n1b,A2,B2,\r\n,,,\r\n",
    "1a,A1,B1,Red,upper\n1b,A2,B2",
  )
  expect wires(text) == [
    Wire { label: "1a", near: at("A1"), far: at("B1"), circuit: "Red, upper" },
    Wire { label: "1b", near: at("A2"), far: at("B2") },
  ]
}

test "a line with a slip is reported by its number, even the first" {
  expect wires("1,A1,B\n2,A2,B2") fails BadLine { number: 1 }
  expect wires("1,A1,B1\n\n2,A2") fails BadLine { number: 3 }
  expect wires("1,A1,B1\nspare,,") fails BadLine { number: 2 }
  expect wires("1,A1,B1\n,A2,B2") fails BadLine { number: 2 }
  expect wires("1,A1,B1\n2,A2,\"B2") fails BadLine { number: 2 }
}

test "a ditto mark or an inch mark is part of its circuit, and hides no wire" {
  (circuit, separator) = (each("Lamp", `12" lamp`), each(",", "\t"))
  text = "1,A1,B1,{circuit}\n2,A2,B2,\"\n3,A3,B3,\"\n4,A4,B4,Spare".replace(",", separator)
  expect wires(text).map(wire => "{wire.label} {wire.circuit}")
    == ["1 {circuit}", `2 "`, `3 "`, "4 Spare"]
}

test "any text can be pasted" (text: Text) {
  _ = wires(text) catch _ { return }
}
