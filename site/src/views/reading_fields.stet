// The fields for a wire's readings. Each view sends the whole sheet, as it is after an edit.
import ../rules/limits { Limits }
import ../rules/sheet { Field, Sheet }
import ../rules/terminal { Terminal }
import ../rules/wording
import ./gauge { Gauge }

// The buttons only save typing, so Tab goes past them to the next reading. A broken wire has no
// resistance, so the keyboard then goes to the field whose id is `after_resistance`.
pub view FoundField(typed: Sheet, intended: Terminal, after_resistance: Str, on.edit: Sheet) {
  fn fill(found: Str, next: Str) {
    on.edit(Sheet { ..typed, found })
    Window.focus(next)
  }

  <div class="field">
    <label for="found">"Comes out at"</label>
    <div class="with-buttons">
      <input
        id="found"
        autocomplete="off"
        autocapitalize="characters"
        placeholder="One or more"
        value={typed.found}
        on.input={on.edit(Sheet { ..typed, found: value })}
      />
      <button
        type="button"
        tabindex="-1"
        aria-label="At {intended.name()}, as scheduled"
        on.click={fill(intended.name(), Field.resistance.name)}
      >
        {intended.name()}
      </button>
      <button type="button" tabindex="-1" on.click={fill(sheet.no_terminal, after_resistance)}>
        "Nowhere"
      </button>
    </div>
  </div>
}

pub view ResistanceField(typed: Sheet, limits: Limits, on.edit: Sheet) {
  live text = if typed.says_broken() { "open" } else { typed.resistance }

  <div class="resistance">
    <Measure
      label="Resistance"
      field={:resistance}
      unit="Ω"
      inputmode="decimal"
      disabled={typed.says_broken()}
      text={@text}
      on.enter={on.edit(Sheet { ..typed, resistance: value })}
    />
    <Gauge limits={limits} ohms={sheet.read_ohms(@text)}/>
  </div>
}

// These don't ask for a number pad, which has no key for ">".
pub view InsulationFields(typed: Sheet, limits: Limits, on.edit: Sheet) {
  <fieldset>
    <legend>"Insulation " <small>{wording.insulation_limit(limits)}</small></legend>
    <Measure
      label="To ground"
      field={:to_ground}
      unit="MΩ"
      text={typed.to_ground}
      on.enter={on.edit(Sheet { ..typed, to_ground: value })}
    />
    <Measure
      label="To other wires"
      field={:to_wires}
      unit="MΩ"
      text={typed.to_wires}
      on.enter={on.edit(Sheet { ..typed, to_wires: value })}
    />
  </fieldset>
}

view Measure(label: Str, field: Field, unit: Str, text: Str, on.enter: Text, ...input) {
  <div class="field">
    <label for={field.name}>{label}</label>
    <div class="input">
      <input id={field.name} autocomplete="off" value={text} on.input={on.enter(value)} .../>
      <span>{unit}</span>
    </div>
  </div>
}
