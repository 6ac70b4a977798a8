// The diagnosis, with a card for each thing that seems to be wrong.
import ../rules/diagnosis { Finding }
import ../rules/explain
import ../rules/survey { Survey }

// `on.point` gets the finding that the pointer or the focus is on.
pub view Findings(now: Survey, found: [Finding], on.point: Finding?) {
  <section aria-label="Diagnosis" tabindex="-1">
    <header><h2>"Diagnosis"</h2></header>
    if found.is_empty() {
      <p class="calm">"No faults so far. When a wire fails, the likely cause appears here."</p>
    }
    for finding in found key explain.title(now, finding) + "{finding.wires[0]}" {
      <article
        class="finding is-failed"
        on.pointerenter={on.point(finding)}
        on.pointerleave={on.point(none)}
        on.focusin={on.point(finding)}
        on.focusout={on.point(none)}
      >
        <h3>{explain.title(now, finding)}</h3>
        <p>{explain.detail(now, finding)}</p>
      </article>
    }
  </section>
}
