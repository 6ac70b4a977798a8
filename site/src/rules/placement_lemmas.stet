// The lemma behind the claims in placement.stet, and what its loops keep true.
import ./diagnosis { Finding }
import ./diagnosis_terms {
  are_borne_out, are_in_one_row, are_swapped, are_wires, has_moved, has_row_moved, is_borne_out,
  is_in, is_row,
}
import ./survey { Survey }

// A row that has moved one way has no wire in a swap, or in a shift the other way.
pub proof fn moved_rows_are_left(now: Survey, found: [Finding], steps: Int) {
  require (steps == 1 or steps == -1) and are_borne_out(now, found)
  require every finding in found {
    finding.cause is :swapped | :crossed_pairs
      or (finding.cause is :shifted(other, _) and other != steps)
  }

  claim leaves_moved_rows(now, found, steps)
}

pub spec fn leaves_moved_rows(now: Survey, found: [Finding], steps: Int) -> Bool {
  every wire in 0..now.evidence.size {
    if has_row_moved(now, wire, steps) { not is_in(found, wire) }
  }
}

pub spec fn have_been_paired(now: Survey, found: [Finding], these: [Size], those: [Size]) -> Bool {
  every a in these {
    every b in those {
      if a < now.evidence.size and b < now.evidence.size and are_swapped(now, a, b) {
        is_in(found, a) or is_in(found, b)
      }
    }
  }
}

pub spec fn are_shifts(now: Survey, found: [Finding], steps: Int) -> Bool {
  every finding in found {
    is_borne_out(now, finding) and finding.cause is :shifted(same, _) and same == steps
  }
}

pub spec fn is_far_row(now: Survey, row: [Size]) -> Bool {
  are_wires(now, row) and are_in_one_row(now, row) and is_row(now, row)
}

pub spec fn have_moved(now: Survey, row: [Size], run: [Size], steps: Int) -> Bool {
  every wire in run {
    wire < now.evidence.size and row.has(wire) and has_moved(now, wire, steps)
  }
}

pub spec fn is_run(now: Survey, row: [Size], run: [Size], steps: Int) -> Bool {
  have_moved(now, row, run, steps) and any wire in run {
    now.schedule.wires[wire].far != now.schedule.wires[run[0]].far
  }
}
