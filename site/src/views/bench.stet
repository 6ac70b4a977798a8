// Where the testing is done: the diagram, and what the readings suggest.
import ../rules/cable { Cable }
import ../rules/diagnosis { Finding }
import ../rules/survey { Survey }
import ./diagram { Diagram }
import ./findings { Findings }

pub view Bench(id: Text, it: Cable, now: Survey) {
  var pointed_at: Finding? = none
  live found = diagnosis.findings(now)
  live in_focus = @found.first_where(finding => finding == @pointed_at)?.wires else []

  <div class="bench" data-cable={id}>
    <div class="picture">
      <Diagram now={now} details={it.details} in_focus={@in_focus}/>
      <p class="key">
        "A solid line is what was measured. A dotted line is what the schedule intends."
      </p>
    </div>
    <div class="advice">
      <Findings now={now} found={@found} on.point={@pointed_at = value}/>
    </div>
  </div>
}
