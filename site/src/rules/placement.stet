// Finds the pattern in wires that come out at one terminal, but the wrong one.
import ./diagnosis { Finding, involves, is_in }
import ./survey { Survey }
import ./terminal { Terminal }
import ./terms

// Each pattern takes its wires in turn, and those that are left over are simply misplaced.
pub fn findings(now: Survey, touches: [Finding]) -> List<Finding> {
  claim every wire in 0..now.evidence.size {
    if terms.is_stray(now, wire) { is_in(result, wire) }
  }

  claim every wire in 0..now.evidence.size {
    if now.standing(wire) == :on_hold { is_in(touches, wire) or is_in(result, wire) }
  }

  var found = join_pairs(swaps(now))
  found += shifts(now, 1, found)
  found += shifts(now, -1, found)
  found += doubled_terminals(now, touches)
  strays =
    now.schedule.positions().filter(wire => is_stray(now, wire) and not involves(found, wire))
  found + diagnosis.one_for_each(strays, :misplaced)
}

// Returns where a wire came out, if that was at just one terminal.
pub fn landing(now: Survey, wire: Size) -> Terminal? {
  if (try now.reading(wire)).found is [only] { only } else { none }
}

fn is_stray(now: Survey, wire: Size) -> Bool {
  landing(now, wire) is some(far) and far != now.intended(wire)
}

fn takes_place_of(now: Survey, wire: Size, other: Size) -> Bool {
  is_stray(now, wire) and landing(now, wire) == now.intended(other)
}

fn swaps(now: Survey) -> List<Finding> {
  strays = now.schedule.positions().filter(wire => is_stray(now, wire))
  var found = List<Finding>()
  for a in strays {
    for b in strays {
      if not takes_place_of(now, a, b) or not takes_place_of(now, b, a) { continue }
      if involves(found, a) or involves(found, b) { continue }
      found.push(Finding { cause: :swapped, wires: [a, b] })
    }
  }

  found
}

// A schedule lists each twisted pair together, so its first two wires are a pair, and so on. Two
// swaps side by side are then one mistake, where two whole pairs have changed places.
fn join_pairs(swapped: [Finding]) -> List<Finding> {
  var found = List<Finding>()
  for swap in swapped {
    (a, b) = (swap.wires[0], swap.wires[1])
    if involves(found, a) { continue }
    is_crossed = a % 2 == 0 and b % 2 == 0 and swapped.any(next => next.wires == [a + 1, b + 1])
    found.push(
      if is_crossed {
        Finding { cause: :crossed_pairs, wires: [a, a + 1, b, b + 1] }
      } else {
        swap
      }
    )
  }

  found
}

fn shifts(now: Survey, steps: Int, explained: [Finding]) -> List<Finding> {
  var found = List<Finding>()
  for row in rows(now) {
    // The wires are taken in the direction of the shift, so each lands on the next one's terminal.
    for run in shifted_runs(now, if steps > 0 { row } else { row.reversed() }, steps, explained) {
      var wires = run
      if wrapped_round(now, run) is some(last) and not involves(explained, last) {
        wires.push(last)
      }

      wires.sort()
      found.push(Finding { cause: :shifted(steps, wires.size == row.size), wires })
    }
  }

  found
}

// Returns the wires of each far row, in the order of their terminals.
fn rows(now: Survey) -> List<List<Size>> {
  var by_row = Map<Text, List<Size>>()
  for wire in now.schedule.positions().sorted_by(wire => now.intended(wire).number) {
    by_row.get_or_insert(now.intended(wire).row, []).push(wire)
  }

  by_row.values()
}

// A wire that has no single landing, such as one that's untested or broken, doesn't end a run.
fn shifted_runs(now: Survey, row: [Size], steps: Int, explained: [Finding]) -> List<List<Size>> {
  var runs = List<List<Size>>(), run = List<Size>()
  for wire in row {
    far = landing(now, wire) else continue
    if now.intended(wire).along(steps) == far and not involves(explained, wire) {
      run.push(wire)
    } else {
      runs.push(replace(edit run, []))
    }
  }

  runs.push(run)
  runs.filter(wires => wires.any(wire => now.intended(wire) != now.intended(wires[0])))
}

// The wire that a run has pushed off its terminal is often put on the one that was left empty.
fn wrapped_round(now: Survey, run: [Size]) -> Size? {
  (first, last) = (try run.first(), try run.last())
  now.schedule.positions()
    .first_where(wire => takes_place_of(now, last, wire) and takes_place_of(now, wire, first))
}

fn doubled_terminals(now: Survey, touches: [Finding]) -> List<Finding> {
  claim every wire in 0..now.evidence.size {
    if now.standing(wire) == :on_hold { is_in(touches, wire) or is_in(result, wire) }
  }

  var found = List<Finding>()
  for wire, standing in now.standings() {
    invariant every earlier in 0..wire {
      if now.standing(earlier) == :on_hold { is_in(touches, earlier) or is_in(found, earlier) }
    }

    if standing != :on_hold or involves(touches, wire) { continue }
    var wires: List<Size> = [wire]
    wires += now.schedule.positions().filter(other => now.intrudes(other, wire))
    found.push(Finding { cause: :doubled, wires })
  }

  found
}
