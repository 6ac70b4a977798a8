import ./diagnosis
import ./explain
import ./helpers { by, word_of }

fn titles(it: Cable) -> List<Text> {
  diagnosis.findings(it.survey()).map(finding => explain.title(it.survey(), finding))
}

test "the diagnosis names each hidden defect, and following it leads to a complete cable" {
  var it = started(Clock.now())
  expect titles(it).has("Wire 1 is on the wrong terminal")

  test_due_wires(edit it, by("Ana"), word_of("Ana", it))
  expect titles(it) == [
    "Wires 1 and 3 are swapped",
    "Row C is shifted by one terminal",
    "Wires 5 and 6 are touching",
    "Wire 7 is broken",
    "Wire 8 has too much resistance",
  ]

  for finding in diagnosis.findings(it.survey()) {
    it.record_repair(finding.wires, by("Ben"), explain.remedy(finding.cause))
  }

  test_due_wires(edit it, by("Ana"), word_of("Ana", it))
  expect it.survey().is_complete()
}
