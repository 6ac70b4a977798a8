// The first screen, which shows what the page does.
import icons { Icon }
import router
import ../rules/practice
import ../store
import ./diagram { Diagram }

pub view Home() {
  var sample = practice.started(Clock.now())

  <title>"Signal Cable Test Certificate"</title>
  <main class="home">
    <section class="pitch">
      <h1>"Prove every wire goes where the schedule says."</h1>
      <p class="lead">
        "Enter what the meter shows. The form works out what’s swapped, shifted, broken or touching, "
        "reopens the tests after each repair, and keeps the whole story on the certificate."
      </p>
      <div class="row">
        <button class="primary" on.click={start_practice()}>
          <Icon name={icons.play}/>"Try the practice cable"
        </button>
      </div>
    </section>
    <Diagram now={@sample.survey()} details={@sample.details}/>
  </main>
}

fn start_practice() {
  id = store.add(practice.started(Clock.now()))
  store.set_tester(id, practice.crew[0])
  router.push("/?cable={id}")
}
