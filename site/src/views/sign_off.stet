// The certificate, under the form that signs it.
import icons { Icon }
import ../rules/cable { Cable }
import ../rules/survey { Survey }
import ../rules/wording
import ./checker { BarWarning, CheckerName, RepairersBox, checker }
import ./paper { Paper }

pub view SignOff(id: Text, it: Cable, now: Survey) {
  live outstanding = now.schedule.positions().filter(wire => now.standing(wire) != :accepted)

  <div class="sign-off stack">
    <div class="toolbar">
      if it.signer() is not none {
        <p>"It’s signed. Any further test, repair or correction takes the signature off."</p>
      } else if @outstanding.is_empty() {
        <SignForm id={id} it={it}/>
      } else {
        <p>
          "It can be signed once {wording.wires_named(now.schedule, @outstanding)} {if @outstanding.size == 1 { "has" } else { "have" }} passed."
        </p>
      }
      <button on.click={Window.print()}><Icon name={icons.printer}/>"Print"</button>
    </div>
    <Paper it={it} now={now}/>
  </div>
}

view SignForm(id: Text, it: Cable) {
  var problem: Text? = none
  live signer = checker(id, it, :signing)

  fn sign() -> Text? {
    stamp = @signer.stamp() else return "Say who is signing."
    @signer.enter((saved, confirmed) => saved.sign(stamp, confirmed: confirmed))
  }

  <form on.submit={@problem = sign()} on.input={@problem = none}>
    <CheckerName it={it} person={@signer}/>
    <RepairersBox person={@signer}/>
    <button class="primary"><Icon name={icons.signature}/>"Sign certificate"</button>
    <BarWarning person={@signer}/>
    if @problem is some(message) { <p class="alert danger" role="alert">{message}</p> }
  </form>
}
