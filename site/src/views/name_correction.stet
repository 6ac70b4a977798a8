// Corrects a misspelled name on every entry that shows it.
import icons { Icon }
import ../rules/authors
import ../rules/cable { Cable }
import ../rules/log { Respelling }
import ../rules/person { Person }
import ../store
import ./form_dialog { FormDialog }
import ./name_field { NameField }

pub view NameCorrection(id: Text, it: Cable) {
  var is_open = false

  <div class="offer">
    <button disabled={it.entries.is_empty()} on.click={@is_open = true}>
      <Icon name={icons.pencil}/>"Correct a name"
    </button>
    if it.entries.is_empty() {
      <small class="muted">"There’s no name to correct yet."</small>
    }
  </div>
  if @is_open {
    <NameDialog id={id} it={it} on.close={@is_open = false}/>
  }
}

view NameDialog(id: Text, it: Cable, on.close) {
  live offered = authors.all_shown(it.entries)

  // None is picked in advance out of several, since two names that are merged can't be parted
  // again.
  var wrong: Person? = if @offered.size == 1 { @offered[0] } else { none }
  var right = ""

  // This starts blank, since the name in the test form is often the misspelled one.
  var name = ""
  var reason = ""
  var problem: Text? = none

  fn correct() -> Text? {
    fix = Respelling {
      wrong: @wrong else return "Choose the name to correct.",
      right: Person.named(@right)
        else return "Type the right spelling, with a letter or a digit in it.",
    }

    stamp = store.stamp(@name) else return "Say who is correcting it."
    why = copy @reason
    refusal = store.change(id, saved => saved.correct_name(fix, stamp, why.trim()))
    if refusal is none { store.correct_tester(id, fix) }
    refusal
  }

  <FormDialog
    title="Correct a name"
    accept="Record correction"
    problem={@problem}
    on.submit={
      @problem = correct()
      if @problem is none { on.close() }
    }
    on.input={@problem = none}
    on.close={on.close()}
  >
    <fieldset class="stack spellings">
      <legend>"Name to correct"</legend>
      for who in @offered key who.name {
        <label>
          <input type="radio" name="wrong" checked={@wrong == who} on.change={@wrong = who}/>
          <span>{who.name}</span>
        </label>
      }
    </fieldset>
    <NameField
      label="Right spelling"
      id="right-spelling"
      it={it}
      name={@right}
      on.input={@right = value}
    />
    <NameField label="Corrected by" id="corrector" it={it} name={@name} on.input={@name = value}/>
    <label>"Reason" <input autocomplete="off" value={edit @reason}/></label>
    <p class="alert warning">
      "Every entry so far under that spelling will show the right one, and the certificate will list this correction."
      if it.signer() is not none { " It will have to be signed again." }
    </p>
  </FormDialog>
}
