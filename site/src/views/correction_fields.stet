// What a change to the limits also needs once testing has begun: who is making it and why, and for
// a higher test voltage, whether the insulation so far stands.
import ../rules/cable { Cable }
import ../rules/limits { Limits }
import ../rules/log { WhyHigher }
import ../store
import ./checker { BarWarning, CheckerName, RepairersBox, checker }

pub helper limits_correction(id: Text, it: Cable) {
  pub var reason = ""
  var proposed_volts: Int? = none
  pub live corrector = checker(id, it, :setting_limits, first_name: store.tester(id))
  pub live needs_choice = @proposed_volts is some(volts) and it.needs_choice(volts)

  pub fn set_reason(typed: Str) { @reason = typed }

  // A voltage is proposed as it's typed, so that the choice comes early, and again as it's sent.
  // Only the form can read every language's numbers, and it does that when it's sent.
  pub fn propose_volts(volts: Int?) { @proposed_volts = volts }

  // Returns the reason if it's refused.
  pub fn record(limits: Limits, why_higher: WhyHigher?) -> Text? {
    propose_volts(limits.test_volts)
    stamp = @corrector.stamp() else return "Say who is correcting the limits."
    why = copy @reason
    @corrector.enter((saved, confirmed) => {
      saved.correct_limits(limits, stamp, why.trim(), confirmed: confirmed, why_higher: why_higher)
    })
  }
}

// `on.answer` hears the choice being made, and the box being ticked.
pub view CorrectionFields(it: Cable, correction: limits_correction, on.answer) {
  if correction.needs_choice { <VoltageChoice on.choose={on.answer()}/> }
  <p class="alert warning">
    "Every result will be judged again, and the certificate will show this change."
    if it.signer() is not none { " It will have to be signed again." }
  </p>
  <CheckerName it={it} person={correction.corrector}/>
  <BarWarning person={correction.corrector}/>
  <label>
    "Note"
    <input
      placeholder="Why they’re changing"
      value={correction.reason}
      on.input={correction.set_reason(value)}
    />
  </label>
  <RepairersBox person={correction.corrector} on.change={on.answer()}/>
}

// Neither is picked in advance, since a wrong guess would certify readings at a voltage that they
// weren't taken at, or throw good ones away.
view VoltageChoice(on.choose) {
  <fieldset class="stack" style.gap="0.4rem" on.change={on.choose()}>
    <legend>"Why is the test voltage going up?"</legend>
    for why in WhyHigher.all {
      <label><input type="radio" name="why_higher" value={why.name}/>{choice(why)}</label>
    }
  </fieldset>
}

table choice(why: WhyHigher) -> Str {
  :setup_was_wrong     => "The setup was wrong, and the insulation readings were taken at the new voltage. The results stand."
  :requirement_changed => "The requirement has changed. No insulation result so far can pass again, but continuity stands."
}
