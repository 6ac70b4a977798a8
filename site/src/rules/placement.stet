// Finds the pattern in wires that come out at one terminal, but the wrong one.
import ./diagnosis { Finding, involves }
import ./diagnosis_terms {
  are_borne_out, are_swapped, are_wires, has_row_moved, has_taken, is_borne_out, is_in, is_named,
  is_row, names_each_shift, names_each_swap,
}
import ./placement_lemmas {
  are_shifts, have_been_paired, have_moved, is_far_row, is_run, leaves_moved_rows,
  moved_rows_are_left,
}
import ./survey { Survey }
import ./terminal { Terminal }
import ./terms

// Each pattern takes its wires in turn, and those that are left over are simply misplaced.
pub fn findings(now: Survey, touches: [Finding]) -> List<Finding> {
  claim are_borne_out(now, result)
  claim names_each_swap(now, result)
  claim names_each_shift(now, result, 1) and names_each_shift(now, result, -1)
  claim every wire in 0..now.evidence.size {
    if terms.is_stray(now, wire) { is_in(result, wire) }
  }

  claim every wire in 0..now.evidence.size {
    if terms.is_held(now, wire) { is_in(touches, wire) or is_in(result, wire) }
  }

  var found = swaps_and_pairs(now)
  proof moved_rows_are_left(now, found, 1)
  diagnosis.add(edit found, shifts(now, 1, found))
  proof moved_rows_are_left(now, found, -1)
  diagnosis.add(edit found, shifts(now, -1, found))
  diagnosis.add(edit found, doubled_terminals(now, touches))
  strays =
    now.schedule.positions().filter(wire => is_stray(now, wire) and not involves(found, wire))
  diagnosis.add(edit found, diagnosis.one_for_each(strays, :misplaced))
  found
}

// Returns where a wire came out, if that was at just one terminal.
pub fn landing(now: Survey, wire: Size) -> Terminal? {
  if (try now.continuity(wire)).found is [only] { only } else { none }
}

fn is_stray(now: Survey, wire: Size) -> Bool {
  landing(now, wire) is some(far) and far != now.intended(wire)
}

fn takes_place_of(now: Survey, wire: Size, other: Size) -> Bool {
  require wire < now.evidence.size and other < now.evidence.size
  claim result == has_taken(now, wire, other)

  is_stray(now, wire) and landing(now, wire) == now.intended(other)
}

fn swaps(now: Survey) -> List<Finding> {
  claim every swap in result { swap.cause == :swapped and is_borne_out(now, swap) }
  claim every a in 0..now.evidence.size {
    every b in 0..now.evidence.size {
      if are_swapped(now, a, b) { is_in(result, a) or is_in(result, b) }
    }
  }

  strays = now.schedule.positions().filter(wire => is_stray(now, wire))
  var found = List<Finding>()
  for done, a in strays {
    invariant have_been_paired(now, found, strays[..done], strays)
    invariant every swap in found { swap.cause == :swapped and is_borne_out(now, swap) }

    for tried, b in strays {
      invariant have_been_paired(now, found, [a], strays[..tried])

      if not takes_place_of(now, a, b) or not takes_place_of(now, b, a) { continue }
      if involves(found, a) or involves(found, b) { continue }
      diagnosis.add(edit found, [Finding { cause: :swapped, wires: [a, b] }])
    }
  }

  found
}

// A schedule lists each twisted pair together, so its first two wires are a pair, and so on. Two
// swaps side by side are then one mistake, where two whole pairs have changed places.
fn swaps_and_pairs(now: Survey) -> List<Finding> {
  claim are_borne_out(now, result)
  claim every finding in result { finding.cause is :swapped | :crossed_pairs }
  claim names_each_swap(now, result)

  swapped = swaps(now)
  var found = List<Finding>()
  for done, swap in swapped {
    invariant every finding in found { finding.cause is :swapped | :crossed_pairs }
    invariant every earlier in swapped[..done] { is_in(found, earlier.wires[0]) }
    invariant are_borne_out(now, found)

    (a, b) = (swap.wires[0], swap.wires[1])
    if involves(found, a) { continue }
    is_crossed = a % 2 == 0 and b % 2 == 0 and swapped.any(next => next.wires == [a + 1, b + 1])
    found.push(
      if is_crossed {
        Finding { cause: :crossed_pairs, wires: [a, a + 1, b, b + 1] }
      } else {
        swap
      }
    )
  }

  prove every swap in swapped { is_in(found, swap.wires[0]) }
  prove every a in 0..now.evidence.size {
    every b in 0..now.evidence.size {
      if diagnosis_terms.is_plain_swap(now, a, b) { is_in(found, a) or is_in(found, b) }
    }
  }

  prove every a in 0..now.evidence.size {
    every b in 0..now.evidence.size {
      if diagnosis_terms.is_plain_swap(now, a, b) { is_in(found, a) }
    }
  }

  found
}

fn shifts(now: Survey, steps: Int, explained: [Finding]) -> List<Finding> {
  proved require (steps == 1 or steps == -1) and leaves_moved_rows(now, explained, steps)
  claim are_shifts(now, result, steps)
  claim names_each_shift(now, result, steps)

  var found = List<Finding>()
  far_rows = rows(now)
  for done, row in far_rows {
    invariant are_shifts(now, found, steps)
    invariant every earlier in far_rows[..done] {
      every wire in earlier {
        if has_row_moved(now, wire, steps) { is_named(found, wire, :shifted(steps, true)) }
      }
    }

    // The wires are taken in the direction of the shift, so each lands on the next one's terminal.
    in_turn = if steps > 0 { row } else { row.reversed() }
    diagnosis.add(edit found, shifts_in(now, in_turn, steps, explained))
  }

  found
}

fn shifts_in(now: Survey, row: [Size], steps: Int, explained: [Finding]) -> List<Finding> {
  proved require (steps == 1 or steps == -1)
    and is_far_row(now, row)
    and leaves_moved_rows(now, explained, steps)
  claim are_shifts(now, result, steps)
  claim every wire in row {
    if has_row_moved(now, wire, steps) { is_named(result, wire, :shifted(steps, true)) }
  }

  prove every wire in row {
    if has_row_moved(now, wire, steps) {
      every other in row { has_row_moved(now, other, steps) }
    }
  }

  shifted_runs(now, row, steps, explained).map(run => shift_of(now, row, run, steps, explained))
}

fn shift_of(now: Survey, row: [Size], run: [Size], steps: Int, explained: [Finding]) -> Finding {
  proved require (steps == 1 or steps == -1)
    and is_far_row(now, row)
    and is_run(now, row, run, steps)
  claim is_borne_out(now, result) and result.cause is :shifted(same, _) and same == steps
  claim if run == row {
    result.cause == :shifted(steps, true) and every wire in row { result.wires.has(wire) }
  }

  var wires: List<Size> = run
  if wrapped_round(now, run) is some(last) and not involves(explained, last) { wires.push(last) }
  spec unsorted = wires
  prove every wire in wires { row.has(wire) }
  wires.sort()
  prove every wire: Size { wires.has(wire) == unsorted.has(wire) }
  prove diagnosis_terms.is_shift(now, wires, steps)
  is_whole_row = row.all(wire => wires.has(wire))
  prove every wire in wires { row.has(wire) }
  prove if is_whole_row {
    every wire in row { wires.has(wire) }
  }

  prove every wire in wires {
    every other in 0..now.evidence.size {
      diagnosis_terms.are_in_same_row(now, wire, other) == row.has(other)
    }
  }

  prove is_whole_row == is_row(now, wires)
  Finding { cause: :shifted(steps, is_whole_row), wires }
}

// Returns the wires of each far row, in the order of their terminals.
fn rows(now: Survey) -> List<List<Size>> {
  claim every row in result { is_far_row(now, row) }
  claim every wire in 0..now.evidence.size {
    any row in result { row.has(wire) }
  }

  var by_row = Map<Text, List<Size>>()
  in_order = now.schedule.positions().sorted_by(wire => now.intended(wire).number)
  prove every wire in 0..now.evidence.size { in_order.has(wire) }
  for done, wire in in_order {
    invariant every name, row in by_row {
      every other in row {
        other < now.evidence.size and now.schedule.wires[other].far.row == name
      }
    }

    invariant every other in in_order[..done] {
      by_row.get(now.schedule.wires[other].far.row) is some(row) and row.has(other)
    }

    by_row.get_or_insert(now.intended(wire).row, []).push(wire)
  }

  by_row.values()
}

// A wire that has no single landing, such as one that's untested or broken, doesn't end a run.
fn shifted_runs(now: Survey, row: [Size], steps: Int, explained: [Finding]) -> List<List<Size>> {
  proved require are_wires(now, row)
  claim every run in result { is_run(now, row, run, steps) }
  spec is_one_run = is_run(now, row, row, steps)
    and every wire in row { not is_in(explained, wire) }
  claim if is_one_run { result.size == 1 and result[0] == row }

  var runs = List<List<Size>>(), run = List<Size>()
  for done, wire in row {
    invariant if is_one_run { runs.is_empty() and run == row[..done] }
    invariant have_moved(now, row, run, steps)
      and every earlier in runs { have_moved(now, row, earlier, steps) }

    far = landing(now, wire) else continue
    if now.intended(wire).along(steps) == far and not involves(explained, wire) {
      run.push(wire)
    } else {
      runs.push(replace(edit run, []))
    }
  }

  runs.push(run)
  runs.filter(wires => wires.any(wire => now.intended(wire) != now.intended(wires[0])))
}

// The wire that a run has pushed off its terminal is often put on the one that was left empty.
fn wrapped_round(now: Survey, run: [Size]) -> Size? {
  proved require are_wires(now, run)
  claim if result is some(wire) {
    wire < now.evidence.size
      and run.size > 0
      and has_taken(now, run[run.size - 1], wire)
      and has_taken(now, wire, run[0])
  }

  (first, last) = (try run.first(), try run.last())
  now.schedule.positions()
    .first_where(wire => takes_place_of(now, last, wire) and takes_place_of(now, wire, first))
}

fn doubled_terminals(now: Survey, touches: [Finding]) -> List<Finding> {
  claim are_borne_out(now, result)
  claim every wire in 0..now.evidence.size {
    if terms.is_held(now, wire) { is_in(touches, wire) or is_in(result, wire) }
  }

  var found = List<Finding>()
  for wire in 0..now.evidence.size {
    invariant are_borne_out(now, found)
    invariant every earlier in 0..wire {
      if terms.is_held(now, earlier) { is_in(touches, earlier) or is_in(found, earlier) }
    }

    if not now.is_held(wire) or involves(touches, wire) { continue }
    var wires: List<Size> = [wire]
    wires += now.schedule.positions().filter(other => now.intrudes(other, wire))
    found.push(Finding { cause: :doubled, wires })
  }

  found
}
