// The diagnosis, with a card for each thing that seems to be wrong.
import icons { Icon }
import ../rules/diagnosis { Finding }
import ../rules/explain
import ../rules/survey { Survey }
import ../rules/wording
import ./repair_dialog { Proposal }

// `on.point` gets the finding that the pointer is on.
pub view Findings(
  now: Survey,
  found: [Finding],
  on.point: Finding?,
  on.repair: Proposal,
  on.done,
  on.check_limits,
) {
  live reopened = now.retests_for_repairs()
  live outdated = now.retests_for_voltage()

  <section aria-label="Diagnosis">
    <header>
      <h2>"Diagnosis"</h2>
      <button class="ghost small" on.click={on.repair(Proposal {})}>
        <Icon name={icons.plus}/>"Other repair"
      </button>
    </header>
    for finding in found key explain.title(now, finding) + "{finding.wires[0]}" {
      <FindingCard
        now={now}
        finding={finding}
        on.point={on.point(value)}
        on.repair={on.repair(value)}
        on.check_limits={on.check_limits()}
      />
    }
    if not @outdated.is_empty() {
      <article class="retests is-reopened">
        <h3>"Retest {wording.wires_named(now.schedule, @outdated)}"</h3>
        <p>{explain.outdated}</p>
      </article>
    }
    if not @reopened.is_empty() {
      <article class="retests is-reopened">
        <h3>"Retest {wording.wires_named(now.schedule, @reopened)}"</h3>
        <p>"A repair has to be verified by someone who didn’t make it."</p>
      </article>
    } else if now.is_complete() {
      <article class="is-accepted">
        <h3>"Every wire has passed"</h3>
        <p><button class="link" on.click={on.done()}>"Go to the certificate"</button></p>
      </article>
    } else if found.is_empty() and @outdated.is_empty() {
      <p class="calm">"No faults so far. When a wire fails, the likely cause appears here."</p>
    }
  </section>
}

view FindingCard(
  now: Survey,
  finding: Finding,
  on.point: Finding?,
  on.repair: Proposal,
  on.check_limits,
) {
  live title = explain.title(now, finding)
  live proposal = Proposal { wires: finding.wires, work: explain.remedy(finding.cause) }

  <article
    class="finding is-failed"
    on.pointerenter={on.point(finding)}
    on.pointerleave={on.point(none)}
  >
    <h3>{@title}</h3>
    if finding.cause is :wrong_length(_) {
      <button class="small" on.click={on.check_limits()}><Icon name={icons.ruler}/>"Check"</button>
    } else if finding.cause != :out_of_range {
      <button class="small" aria-label="Repair: {@title}" on.click={on.repair(@proposal)}>
        <Icon name={icons.wrench}/>"Repair"
      </button>
    }
    <p>{explain.detail(now, finding)}</p>
  </article>
}
