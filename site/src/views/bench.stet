// Where the testing is done: the form for a wire, the diagram, and what the readings suggest.
import widgets/toasts
import ../drafts
import ../rules/cable { Cable }
import ../rules/diagnosis { Finding }
import ../rules/history
import ../rules/log
import ../rules/survey { Survey }
import ../rules/wording
import ../store
import ./badges
import ./diagram { Diagram }
import ./findings { Findings }
import ./practice_bar { PracticeBar }
import ./repair_dialog { Proposal, RepairDialog }
import ./test_form { TestForm }

pub view Bench(id: Text, it: Cable, now: Survey, on.done, on.check_limits) {
  var chosen: Size = now.next_to_test(0, store.choice(id).parts) else 0
  var pointed_at: Finding? = none

  var repairing: Proposal? = none

  // Until testing begins, another tab can shorten the schedule.
  live wire: Size = if @chosen < now.evidence.size { @chosen } else { 0 }
  live draft = drafts.key_for(id, it, @wire)
  live found = diagnosis.findings(now).sorted_by(finding => finding.wires[0])
  live in_focus = @found.first_where(finding => finding == @pointed_at)?.wires else []

  fn choose(next: Size) {
    @chosen = next
    Window.focus(store.choice(id).first_field.name)
  }

  fn move_on() {
    after = (store.cables.get(id) else return).survey()
    name = wording.capitalized(wording.wires_named(after.schedule, [@wire]))
    toasts.show("{name} recorded: {after.standing(@wire).counted_as}", duration: 2s)
    choose(after.next_to_test(@wire, store.choice(id).parts) else @wire)
  }

  fn start_retests(reopened: [Size]) {
    (@repairing, @pointed_at) = (none, none)
    @chosen = reopened.first() else @wire
    toasts.show("Repair recorded", duration: 2s)
  }

  if it.is_practice { <PracticeBar id={id} it={it} now={now}/> }
  <div class="bench">
    <section class="entry card" aria-label="Test a wire">
      <WireHeading it={it} now={now} wire={@wire} on.choose={@chosen = value}/>
      <TestForm
        key={@draft}
        id={id}
        it={it}
        now={now}
        wire={@wire}
        draft={@draft}
        on.record={move_on()}
      />
    </section>
    <div class="picture">
      <Diagram
        now={now}
        details={it.details}
        selected={@wire}
        in_focus={@in_focus}
        can_pick={true}
        on.pick={choose(value)}
      />
      <p class="key">
        "A solid line is what was measured. A dotted line is what the schedule intends."
      </p>
    </div>
    <div class="advice">
      <Findings
        now={now}
        found={@found}
        on.point={@pointed_at = value}
        on.repair={@repairing = value}
        on.done={on.done()}
        on.check_limits={on.check_limits()}
      />
    </div>
  </div>
  if @repairing is some(proposal) {
    <RepairDialog
      id={id}
      it={it}
      now={now}
      proposal={proposal}
      on.record={start_retests(value)}
      on.close={@repairing = none}
    />
  }
}

view WireHeading(it: Cable, now: Survey, wire: Size, on.choose: Size) {
  live due = now.due(wire)

  <header>
    <select aria-label="Wire" value={wire} on.change={on.choose(value)}>
      for position, other in now.schedule.wires key position {
        <option value={position}>{wording.wire_title(other)}</option>
      }
    </select>
    <p class="route">
      "Feed "
      <b>{now.schedule.wires[wire].near.name()}</b>
      ", expect "
      <b>{now.intended(wire).name()}</b>
    </p>
    <badges.StandingBadge standing={now.standing(wire)}/>
    if not @due.is_empty() {
      <p class="wire-due">
        "Still due: " <b>{wording.listed(@due.map(part => Text(part.name)))}</b>
      </p>
    }
    if log.latest_of_any(it.entries, wire) is some(at) {
      last = history.line(it, at)
      <small class="last">"Last, by {last.stamp.by.name} · {last.detail}"</small>
    }
  </header>
}
