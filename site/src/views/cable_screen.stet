// One cable: its heading, its progress, and the steps of the work.
import ../rules/cable { Cable }
import ../rules/survey { Standing }
import ./badges
import ./bench { Bench }

pub view CableScreen(id: Text, it: Cable) {
  live now = it.survey()

  <title>"{it.details.name} · Cable test"</title>
  <main class="cable">
    <header>
      <hgroup>
        <h1>{it.details.name}</h1>
        <p>{it.details.project}</p>
      </hgroup>
      <Progress standings={@now.standings()}/>
    </header>
    if it.schedule.is_ready() { <Bench id={id} it={it} now={@now}/> }
  </main>
}

view Progress(standings: [Standing]) {
  if standings.is_empty() { return }
  <div class="progress">
    <ul class="tally" aria-label="Progress">
      for standing in Standing.all.reversed() {
        count = standings.count(other => other == standing)
        if count == 0 { continue }
        <li class="is-{standing.name}">
          <badges.StandingIcon standing={standing}/>"{count} {standing.counted_as}"
        </li>
      }
    </ul>
    <div class="lamps" aria-hidden="true">
      for wire, standing in standings key wire { <span class="is-{standing.name}"></span> }
    </div>
  </div>
}
