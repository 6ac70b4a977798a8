// The form for one wire's readings. It gives its verdict before anything is recorded.
import icons { Icon }
import ../drafts
import ../rules/cable { Cable, Refusal }
import ../rules/practice
import ../rules/reading { Part, Reading }
import ../rules/sheet { Choice, Field, Sheet }
import ../rules/survey { Standing, Survey }
import ../rules/wording
import ../store
import ./checker { BarWarning, CheckerName, Job, RepairersBox, checker }
import ./reading_fields { FoundField, InsulationFields, ResistanceField }

pub view TestForm(id: Text, it: Cable, now: Survey, wire: Size, draft: Text, on.record) {
  var problem: Text? = none
  live typed = drafts.get(draft)
  live intended = now.intended(wire)
  live choice = store.choice(id)
  live measured = @typed.reading(now.schedule, wire, choice: @choice)
  live tester = checker(id, it, :testing, wire: wire)
  live needs_reason = @measured is some(ready) and it.needs_reason(wire, ready)

  fn enter(edited: Sheet) {
    @problem = none
    drafts.set(draft, edited)
  }

  fn read_meter() {
    enter(@typed.filled_with(practice.meter(it, wire, parts: @choice.parts)))
  }

  fn refuse(message: Str, field_id: Str) {
    @problem = message
    Window.focus(field_id)
  }

  fn record() {
    stamp = @tester.stamp() else return refuse("Say who is testing.", Job.testing.field_id)
    ready = @typed.read(now.schedule, wire, choice: @choice) catch field {
      return refuse(field.hint, field.name)
    }

    note = @typed.note.trim()
    @problem = @tester.enter(
      (saved, confirmed) => saved.record_test(wire, ready, stamp, note: note, confirmed: confirmed)
    )
    if @problem is none { on.record() }
  }

  <form aria-label="Readings" on.submit={record()}>
    <div class="segmented" role="group" aria-label="Parts to test">
      for offered in Choice.all {
        <button
          type="button"
          aria-pressed={offered == @choice}
          on.click={
            @problem = none
            store.set_choice(id, offered)
          }
        >
          {offered.label}
        </button>
      }
    </div>
    <CheckerName it={it} person={@tester} on.input={@problem = none}/>
    <BarWarning person={@tester}/>
    if @choice.parts.has(:continuity) {
      <FoundField
        typed={@typed}
        intended={@intended}
        after_resistance={if @choice == :both { Field.to_ground.name } else { "note" }}
        on.edit={enter(value)}
      />
      <ResistanceField typed={@typed} limits={now.limits} on.edit={enter(value)}/>
    }
    if @choice.parts.has(:insulation) {
      <InsulationFields typed={@typed} limits={now.limits} on.edit={enter(value)}/>
    }
    <input
      id="note"
      aria-label="Note"
      autocomplete="off"
      placeholder={if @needs_reason { "Why does it pass, with no repair?" } else { "Note, if any" }}
      value={@typed.note}
      on.input={enter(Sheet { ..@typed, note: value })}
    />
    <RepairersBox person={@tester} on.change={@problem = none}/>
    if @problem is some(message) {
      <p class="alert danger" role="alert">{message}</p>
    } else {
      <Verdict now={now} wire={wire} choice={@choice} measured={@measured}/>
    }
    if it.signer() is not none {
      <p class="alert warning">"A new result takes the signature off the certificate."</p>
    }
    <div class="buttons">
      <button class="primary">"Record result"</button>
      if it.is_practice {
        <button type="button" on.click={read_meter()}>
          <Icon name={icons.gauge}/>"Read meter"
        </button>
      }
    </div>
  </form>
}

view Verdict(now: Survey, wire: Size, choice: Choice, measured: Reading?) {
  live said = if measured is some(ready) {
    verdict_on(now, wire, ready)
  } else {
    (
      Standing.untested,
      "Enter {if choice == :both { "all four" } else { "both readings" }} to see the verdict.",
    )
  }

  <p class="verdict is-{@said.0.name}" role="status">{@said.1}</p>
}

// Judges just these readings, and says if something else will keep their wire from passing.
fn verdict_on(now: Survey, wire: Size, measured: Reading) -> (Standing, Text) {
  if measured.has_short_range(now.limits) { return (:failed, Refusal.short_range.message) }
  faults = measured.faults(now.intended(wire), now.limits)
  if not faults.is_empty() {
    return (:failed, "These readings fail: {wording.faults(faults)}.")
  }

  after = now.supposing(wire, measured)
  if Part.all.first_where(part => after.has_failed(wire, part)) is some(other) {
    (:part_tested, "These readings pass, but this wire’s {other.name} still fails.")
  } else if after.is_held(wire) {
    (:on_hold, "These readings pass, but another wire is on this terminal too.")
  } else {
    (:accepted, "These readings pass.")
  }
}
