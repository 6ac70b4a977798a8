// One cable: its heading, its progress, and the steps of the work.
import widgets/tabs
import ../rules/cable { Cable }
import ../rules/reading { Part }
import ../rules/survey { Standing, Survey }
import ../store
import ./badges
import ./bench { Bench }
import ./cable_menu { CableMenu }
import ./replay { Replay }
import ./setup { Setup }
import ./sign_off { SignOff }

pub table Step | label: Str {
  setup        | "Setup"
  testing      | "Test"
  history      | "History"
  certificate  | "Certificate"
}

pub view CableScreen(id: Text, it: Cable, edit step: Step) {
  live now = it.survey()

  <title>"{it.details.name} · Cable test"</title>
  <main class="cable" class.certifying={@step == :certificate}>
    <header>
      <hgroup>
        <h1>{it.details.name}</h1>
        <p>{it.details.project}</p>
      </hgroup>
      <tabs.Tabs
        id="steps"
        class="steps"
        aria-label="Steps"
        items={Step.all}
        selected={@step}
        on.select={@step = value}
      >
        view label(choice) { {choice.label} }
      </tabs.Tabs>
      <Progress now={@now}/>
      <div class="menu"><CableMenu id={id} it={it}/></div>
    </header>
    <OtherCopy it={it}/>
    <tabs.Panel id="steps">
      match @step {
        :setup => <Setup id={id} it={it} on.done={@step = :testing}/>
        _ if not it.schedule.is_ready() => <Unready on.set_up={@step = :setup}/>
        :testing => <Bench
          id={id}
          it={it}
          now={@now}
          on.done={@step = :certificate}
          on.check_limits={@step = :setup}
        />
        :history => <Replay id={id} it={it}/>
        :certificate => <SignOff id={id} it={it} now={@now}/>
      }
    </tabs.Panel>
  </main>
}

// Logs that have gone different ways aren't merged, so a fault or a repair may be in only one.
view OtherCopy(it: Cable) {
  live ahead =
    store.cables.keys().filter(id => store.cables.get(id) is some(other) and it.is_behind(other))

  if @ahead.first() is some(id) {
    <p class="alert warning other-copy">
      <span>
        "Another copy of this cable has entries that this one lacks. Check it before you sign or print this one. "
        <a href="/?cable={id}">"Open the other copy"</a>
      </span>
    </p>
  }
}

view Unready(on.set_up) {
  <div class="empty">
    <p>"Testing can begin once the wiring schedule is finished."</p>
    <button class="primary" on.click={on.set_up()}>"Go to the schedule"</button>
  </div>
}

view Progress(now: Survey) {
  live standings = now.standings()
  live due = Part.all.map(part => "{now.due_wires(parts: [part]).size} due {part.name}")

  if @standings.is_empty() { return }
  <div class="progress">
    <ul class="tally" aria-label="Progress">
      for standing in Standing.all.reversed() {
        count = @standings.count(other => other == standing)
        if count == 0 { continue }
        <li class="is-{standing.name}">
          <badges.StandingIcon standing={standing}/>"{count} {standing.counted_as}"
        </li>
      }
    </ul>
    <div class="lamps" aria-hidden="true">
      for wire, standing in @standings key wire { <span class="is-{standing.name}"></span> }
    </div>
    if not now.due_wires().is_empty() { <p class="due">{@due.join(", ")}</p> }
  </div>
}
