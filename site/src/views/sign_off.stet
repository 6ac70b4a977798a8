// The certificate, under the form that signs it.
import icons { Icon }
import ../rules/authors
import ../rules/cable { Cable }
import ../rules/confirmation { Confirmation }
import ../rules/survey { Survey }
import ../rules/wording
import ../store
import ./name_field { NameField }
import ./paper { Paper }
import ./repairers { CloseName, Repairers, focus_if_needed }

pub view SignOff(id: Text, it: Cable, now: Survey) {
  live outstanding = now.schedule.positions().filter(wire => now.standing(wire) != :accepted)

  <div class="sign-off stack">
    <div class="toolbar">
      if it.signer() is not none {
        <p>"It’s signed. Any further test, repair or correction takes the signature off."</p>
      } else if @outstanding.is_empty() {
        <SignForm id={id} it={it}/>
      } else {
        <p>
          "It can be signed once {wording.wires_named(now.schedule, @outstanding)} {if @outstanding.size == 1 { "has" } else { "have" }} passed."
        </p>
      }
      <button on.click={Window.print()}><Icon name={icons.printer}/>"Print"</button>
    </div>
    <Paper it={it} now={now}/>
  </div>
}

view SignForm(id: Text, it: Cable) {
  var name = ""
  var confirmed = Confirmation {}
  var problem: Text? = none
  live repaired_by = authors.repairers(it.entries)

  fn sign() {
    stamp = store.stamp(@name) else {
      @problem = "Say who is signing."
      return
    }

    said = copy @confirmed
    @problem = store.change(id, saved => saved.sign(stamp, confirmed: said))
    focus_if_needed(said, stamp.by, @repaired_by)
  }

  <form on.submit={sign()} on.input={@problem = none}>
    <NameField
      label="Signed by"
      id="signer"
      it={it}
      name={@name}
      on.input={(@name, @confirmed) = (value, Confirmation {})}
    />
    <Repairers
      repairers={@repaired_by}
      subject="this cable"
      name={@name}
      confirmed={@confirmed}
      on.confirm={@confirmed = value}
    />
    <button class="primary"><Icon name={icons.signature}/>"Sign certificate"</button>
    <CloseName it={it} subject="this cable" job="sign" name={@name}/>
    if @problem is some(message) { <p class="alert danger" role="alert">{message}</p> }
  </form>
}
