// The certificate itself, as it's shown and printed.
import locale
import ../rules/cable { Cable }
import ../rules/certificate
import ../rules/explain
import ../rules/history { Kind, Line }
import ../rules/survey { Survey }
import ../rules/wording
import ./facts { DetailsList, LimitsList }
import ./log_table { LogTable }
import ./results_table { ResultsTable }

pub view Paper(it: Cable, now: Survey) {
  live story = certificate.story(it).map(at => history.line(it, at))
  live outdated = now.retests_for_voltage()

  <article class="paper light" aria-label="Certificate">
    <header>
      <div>
        <p class="kicker">"Signal cable test certificate"</p>
        <h2>{it.details.name}</h2>
        <p class="summary">{summary(now, @story)}</p>
      </div>
      <Seal it={it} now={now}/>
    </header>
    if it.is_practice {
      <p class="alert warning">"This is a practice cable, and its readings are made up."</p>
    }
    <div class="particulars">
      <DetailsList details={it.details}/>
      <LimitsList limits={now.limits}/>
    </div>
    <h3>"Results"</h3>
    <ResultsTable it={it} now={now}/>
    if not @outdated.is_empty() {
      <p class="remark">
        "Retest {wording.wires_named(it.schedule, @outdated)}. {explain.outdated}"
      </p>
    }
    for post in it.schedule.shared key wording.post_name(post) {
      <p class="remark">
        "The schedule allows {wording.wires_named(it.schedule, it.schedule.wires_on(post))} to share {wording.post_name(post)}."
      </p>
    }
    <h3>"Faults, repairs and retests"</h3>
    if @story.is_empty() {
      <p class="remark">"None have been recorded."</p>
    } else {
      <LogTable label="Faults, repairs and retests" lines={@story}/>
    }
    <Signature it={it}/>
  </article>
}

fn summary(now: Survey, story: [Line]) -> Text {
  passed = now.standings().count(standing => standing == :accepted)
  faults = count_of(story, :fault).with_noun("failed test", "failed tests")
  repairs = count_of(story, :repair).with_noun("repair", "repairs")
  "{passed} of {now.evidence.size.with_noun("wire", "wires")} passed, with {faults} and {repairs} on record."
}

fn count_of(story: [Line], kind: Kind) -> Int { story.count(line => line.kind == kind) }

view Seal(it: Cable, now: Survey) {
  if it.signer() is not none {
    <p class="seal is-accepted">"Certified"</p>
  } else if now.is_complete() {
    <p class="seal is-reopened">"Unsigned"</p>
  } else {
    <p class="seal is-failed">"Not certified"</p>
  }
}

view Signature(it: Cable) {
  <footer>
    if it.signer() is some(stamp) {
      <p class="remark">
        "Every wire in the schedule has its own passing continuity and insulation, each recorded after "
        "the last repair that touched it, by someone who didn’t repair it."
      </p>
      <p class="signature">
        <b>{stamp.by.name}</b>
        <small>"Signed {locale.date_time(stamp.at)}"</small>
      </p>
    } else {
      <p class="remark">"This is a draft. It certifies nothing until it’s signed."</p>
    }
  </footer>
}
