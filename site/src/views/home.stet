// The first screen, which shows what the page does and lists the saved cables.
import icons { Icon }
import router
import uploads
import ../rules/practice
import ../store
import ../transfer
import ./cable_list { CableList }
import ./diagram { Diagram }
import ./new_cable { NewCableDialog }

pub view Home() {
  var sample = practice.started(Clock.now())
  var is_creating = false

  <title>"Signal Cable Test Certificate"</title>
  <main class="home" on.drop={for file in event.files { transfer.open(file) }}>
    <section class="pitch">
      <h1>"Prove every wire goes where the schedule says."</h1>
      <p class="lead">
        "Enter what the meter shows. The form works out what’s swapped, shifted, broken or touching, "
        "reopens the tests after each repair, and keeps the whole story on the certificate."
      </p>
      <div class="row">
        <button class="primary" on.click={start_practice()}>
          <Icon name={icons.play}/>"Try the practice cable"
        </button>
        <button on.click={@is_creating = true}><Icon name={icons.plus}/>"New cable"</button>
        <uploads.FileButton
          accept=".json"
          multiple={false}
          on.files={for file in value { transfer.open(file) }}
        >
          <Icon name={icons.folder_open}/>"Open a record"
        </uploads.FileButton>
      </div>
      if store.unreadable_count > 0 {
        <p class="alert warning">
          "{store.unreadable_count.with_noun("saved cable", "saved cables")} couldn’t be read. Nothing has been erased."
        </p>
      }
      if not store.cables.is_empty() {
        <h2>"Your cables"</h2><CableList/>
      } else if not store.is_loading {
        <Rules/>
      }
    </section>
    <Diagram now={@sample.survey()} details={@sample.details}/>
  </main>
  if @is_creating { <NewCableDialog on.close={@is_creating = false}/> }
}

view Rules() {
  <ul class="rules">
    <li>
      <Icon name={icons.list_checks}/>
      "Every wire needs its own pass, recorded after its last repair."
    </li>
    <li>
      <Icon name={icons.split}/>
      "No terminal is accepted for two wires, unless the schedule says so."
    </li>
    <li><Icon name={icons.users}/>"Whoever makes a repair can’t be the one who verifies it."</li>
    <li>
      <Icon name={icons.hard_drive}/>"Your records stay in this browser, and are sent nowhere."
    </li>
  </ul>
}

fn start_practice() {
  id = store.add(practice.started(Clock.now()))
  store.set_tester(id, practice.crew[0])
  router.push("/?cable={id}")
}
