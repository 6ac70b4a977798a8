// Finds the pattern in wires that come out at one terminal, but the wrong one.
import ./diagnosis { Finding, involves }
import ./diagnosis_terms {
  are_borne_out, are_in_one_row, are_wires, has_moved, has_taken, is_borne_out, is_in, is_row,
  is_named, has_row_moved, names_each_shift, names_each_swap, are_swapped, is_called_swapped,
}
import ./survey { Survey }
import ./terminal { Terminal }
import ./terms

// Each pattern takes its wires in turn, and those that are left over are simply misplaced.
pub fn findings(now: Survey, touches: [Finding]) -> List<Finding> {
  claim are_borne_out(now, result)
  claim names_each_swap(now, result)
  claim names_each_shift(now, result, 1) and names_each_shift(now, result, -1)
  claim every wire in 0..now.evidence.size {
    if terms.is_stray(now, wire) { is_in(result, wire) }
  }

  claim every wire in 0..now.evidence.size {
    if now.standing(wire) == :on_hold { is_in(touches, wire) or is_in(result, wire) }
  }

  var found = swaps_and_pairs(now)
  proof moved_rows_are_left(now, found, 1)
  diagnosis.add(edit found, shifts(now, 1, found))
  proof moved_rows_are_left(now, found, -1)
  diagnosis.add(edit found, shifts(now, -1, found))
  diagnosis.add(edit found, doubled_terminals(now, touches))
  strays =
    now.schedule.positions().filter(wire => is_stray(now, wire) and not involves(found, wire))
  diagnosis.add(edit found, diagnosis.one_for_each(strays, :misplaced))
  found
}

// A row that has moved one way has no wire in a swap, or in a shift the other way.
proof fn moved_rows_are_left(now: Survey, found: [Finding], steps: Int) {
  require (steps == 1 or steps == -1) and are_borne_out(now, found)
  require every finding in found {
    finding.cause is :swapped | :crossed_pairs
      or (finding.cause is :shifted(other, _) and other != steps)
  }

  claim leaves_moved_rows(now, found, steps)
}

spec fn leaves_moved_rows(now: Survey, found: [Finding], steps: Int) -> Bool {
  every wire in 0..now.evidence.size {
    if has_row_moved(now, wire, steps) { not is_in(found, wire) }
  }
}

// Returns where a wire came out, if that was at just one terminal.
pub fn landing(now: Survey, wire: Size) -> Terminal? {
  if (try now.reading(wire)).found is [only] { only } else { none }
}

fn is_stray(now: Survey, wire: Size) -> Bool {
  landing(now, wire) is some(far) and far != now.intended(wire)
}

fn takes_place_of(now: Survey, wire: Size, other: Size) -> Bool {
  require wire < now.evidence.size and other < now.evidence.size
  claim result == has_taken(now, wire, other)

  is_stray(now, wire) and landing(now, wire) == now.intended(other)
}

fn swaps(now: Survey) -> List<Finding> {
  claim every swap in result { swap.cause == :swapped and is_borne_out(now, swap) }
  claim every a in 0..now.evidence.size {
    every b in 0..now.evidence.size {
      if are_swapped(now, a, b) { is_in(result, a) or is_in(result, b) }
    }
  }

  strays = now.schedule.positions().filter(wire => is_stray(now, wire))
  var found = List<Finding>()
  for done, a in strays {
    invariant have_been_paired(now, found, strays[..done], strays)
    invariant every swap in found { swap.cause == :swapped and is_borne_out(now, swap) }

    for tried, b in strays {
      invariant have_been_paired(now, found, strays[..done], strays)
      invariant have_been_paired(now, found, [a], strays[..tried])
      invariant every swap in found { swap.cause == :swapped and is_borne_out(now, swap) }

      if not takes_place_of(now, a, b) or not takes_place_of(now, b, a) { continue }
      if involves(found, a) or involves(found, b) { continue }
      diagnosis.add(edit found, [Finding { cause: :swapped, wires: [a, b] }])
    }
  }

  found
}

spec fn have_been_paired(now: Survey, found: [Finding], these: [Size], those: [Size]) -> Bool {
  every a in these {
    every b in those {
      if a < now.evidence.size and b < now.evidence.size and are_swapped(now, a, b) {
        is_in(found, a) or is_in(found, b)
      }
    }
  }
}

// A schedule lists each twisted pair together, so its first two wires are a pair, and so on. Two
// swaps side by side are then one mistake, where two whole pairs have changed places.
fn swaps_and_pairs(now: Survey) -> List<Finding> {
  claim are_borne_out(now, result)
  claim every finding in result { finding.cause is :swapped | :crossed_pairs }
  claim names_each_swap(now, result)

  swapped = swaps(now)
  var found = List<Finding>()
  for done, swap in swapped {
    invariant every finding in found { finding.cause is :swapped | :crossed_pairs }
    invariant every earlier in swapped[..done] { is_in(found, earlier.wires[0]) }
    invariant are_borne_out(now, found)

    (a, b) = (swap.wires[0], swap.wires[1])
    if involves(found, a) { continue }
    is_crossed = a % 2 == 0 and b % 2 == 0 and swapped.any(next => next.wires == [a + 1, b + 1])
    found.push(
      if is_crossed {
        Finding { cause: :crossed_pairs, wires: [a, a + 1, b, b + 1] }
      } else {
        swap
      }
    )
  }

  found
}

fn shifts(now: Survey, steps: Int, explained: [Finding]) -> List<Finding> {
  require steps == 1 or steps == -1
  proved require leaves_moved_rows(now, explained, steps)
  claim are_borne_out(now, result)
  claim every finding in result { finding.cause is :shifted(same, _) and same == steps }
  claim names_each_shift(now, result, steps)

  var found = List<Finding>()
  far_rows = rows(now)
  for done, row in far_rows {
    invariant are_shifts(now, found, steps)
    invariant every earlier in far_rows[..done] {
      every wire in earlier {
        if has_row_moved(now, wire, steps) { is_named(found, wire, :shifted(steps, true)) }
      }
    }

    // The wires are taken in the direction of the shift, so each lands on the next one's terminal.
    diagnosis.add(
      edit found,
      shifts_in(now, if steps > 0 { row } else { row.reversed() }, steps, explained),
    )
  }

  found
}

spec fn are_shifts(now: Survey, found: [Finding], steps: Int) -> Bool {
  every finding in found {
    is_borne_out(now, finding) and finding.cause is :shifted(same, _) and same == steps
  }
}

fn shifts_in(now: Survey, row: [Size], steps: Int, explained: [Finding]) -> List<Finding> {
  proved require (steps == 1 or steps == -1)
    and is_far_row(now, row)
    and leaves_moved_rows(now, explained, steps)
  claim are_shifts(now, result, steps)
  claim every wire in row {
    if has_row_moved(now, wire, steps) { is_named(result, wire, :shifted(steps, true)) }
  }

  prove every wire in row {
    if has_row_moved(now, wire, steps) {
      every other in row { has_row_moved(now, other, steps) }
    }
  }

  prove every wire in row {
    if has_row_moved(now, wire, steps) { is_run(now, row, row, steps) }
  }

  runs = shifted_runs(now, row, steps, explained)
  prove every wire in row {
    if has_row_moved(now, wire, steps) { runs.size == 1 and runs[0] == row }
  }

  runs.map(run => shift_of(now, row, run, steps, explained))
}

fn shift_of(now: Survey, row: [Size], run: [Size], steps: Int, explained: [Finding]) -> Finding {
  proved require (steps == 1 or steps == -1)
    and is_far_row(now, row)
    and is_run(now, row, run, steps)
  claim is_borne_out(now, result) and result.cause is :shifted(same, _) and same == steps
  claim if run == row {
    result.cause == :shifted(steps, true) and every wire in row { result.wires.has(wire) }
  }

  var wires: List<Size> = run
  if wrapped_round(now, run) is some(last) and not involves(explained, last) { wires.push(last) }
  spec unsorted = wires
  prove every wire in wires { row.has(wire) }
  prove diagnosis_terms.is_shift(now, wires, steps)
  wires.sort()
  prove every wire: Size { wires.has(wire) == unsorted.has(wire) }
  prove diagnosis_terms.is_shift(now, wires, steps)
  is_whole_row = row.all(wire => wires.has(wire))
  prove every wire in wires { row.has(wire) }
  prove if is_whole_row {
    every wire in row { wires.has(wire) }
  }

  prove every wire in wires {
    every other in 0..now.evidence.size {
      diagnosis_terms.are_in_same_row(now, wire, other) == row.has(other)
    }
  }

  prove is_whole_row == is_row(now, wires)
  Finding { cause: :shifted(steps, is_whole_row), wires }
}

spec fn is_far_row(now: Survey, row: [Size]) -> Bool {
  are_wires(now, row) and are_in_one_row(now, row) and is_row(now, row)
}

spec fn have_moved(now: Survey, row: [Size], run: [Size], steps: Int) -> Bool {
  every wire in run {
    wire < now.evidence.size and row.has(wire) and has_moved(now, wire, steps)
  }
}

spec fn is_run(now: Survey, row: [Size], run: [Size], steps: Int) -> Bool {
  have_moved(now, row, run, steps) and any wire in run {
    now.schedule.wires[wire].far != now.schedule.wires[run[0]].far
  }
}

// Returns the wires of each far row, in the order of their terminals.
fn rows(now: Survey) -> List<List<Size>> {
  claim every row in result { is_far_row(now, row) }
  claim every wire in 0..now.evidence.size {
    any row in result { row.has(wire) }
  }

  var by_row = Map<Text, List<Size>>()
  in_order = now.schedule.positions().sorted_by(wire => now.intended(wire).number)
  prove every wire in 0..now.evidence.size { in_order.has(wire) }
  for done, wire in in_order {
    invariant every name, row in by_row {
      every other in row {
        other < now.evidence.size and now.schedule.wires[other].far.row == name
      }
    }

    invariant every other in in_order[..done] {
      by_row.get(now.schedule.wires[other].far.row) is some(row) and row.has(other)
    }

    by_row.get_or_insert(now.intended(wire).row, []).push(wire)
  }

  by_row.values()
}

// A wire that has no single landing, such as one that's untested or broken, doesn't end a run.
fn shifted_runs(now: Survey, row: [Size], steps: Int, explained: [Finding]) -> List<List<Size>> {
  proved require are_wires(now, row)
  claim every run in result { is_run(now, row, run, steps) }
  spec is_one_run = is_run(now, row, row, steps)
    and every wire in row { not is_in(explained, wire) }
  claim if is_one_run { result.size == 1 and result[0] == row }

  var runs = List<List<Size>>(), run = List<Size>()
  for done, wire in row {
    invariant if is_one_run { runs.is_empty() and run == row[..done] }
    invariant have_moved(now, row, run, steps)
      and every earlier in runs { have_moved(now, row, earlier, steps) }

    far = landing(now, wire) else continue
    if now.intended(wire).along(steps) == far and not involves(explained, wire) {
      run.push(wire)
    } else {
      runs.push(replace(edit run, []))
    }
  }

  runs.push(run)
  runs.filter(wires => wires.any(wire => now.intended(wire) != now.intended(wires[0])))
}

// The wire that a run has pushed off its terminal is often put on the one that was left empty.
fn wrapped_round(now: Survey, run: [Size]) -> Size? {
  proved require are_wires(now, run)
  claim if result is some(wire) {
    wire < now.evidence.size
      and run.size > 0
      and has_taken(now, run[run.size - 1], wire)
      and has_taken(now, wire, run[0])
  }

  (first, last) = (try run.first(), try run.last())
  now.schedule.positions()
    .first_where(wire => takes_place_of(now, last, wire) and takes_place_of(now, wire, first))
}

fn doubled_terminals(now: Survey, touches: [Finding]) -> List<Finding> {
  claim are_borne_out(now, result)
  claim every wire in 0..now.evidence.size {
    if now.standing(wire) == :on_hold { is_in(touches, wire) or is_in(result, wire) }
  }

  var found = List<Finding>()
  for wire, standing in now.standings() {
    invariant are_borne_out(now, found)
    invariant every earlier in 0..wire {
      if now.standing(earlier) == :on_hold { is_in(touches, earlier) or is_in(found, earlier) }
    }

    if standing != :on_hold or involves(touches, wire) { continue }
    var wires: List<Size> = [wire]
    wires += now.schedule.positions().filter(other => now.intrudes(other, wire))
    found.push(Finding { cause: :doubled, wires })
  }

  found
}
