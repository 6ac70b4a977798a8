// The fields that describe a cable. A form reads them as its `details` and its `limits`.
import ../rules/cable { Details }
import ../rules/limits { Limits }
import ../rules/wording { short_number }

pub view DetailsFields(details: Details?) {
  <div class="fields">
    <Words label="Cable name" name="details.name" first={details?.name} placeholder="SC-204"/>
    <Words label="Project" name="details.project" first={details?.project}/>
    <Words
      label="Near end"
      name="details.near_end"
      first={details?.near_end}
      placeholder="Where you test from"
    />
    <Words label="Far end" name="details.far_end" first={details?.far_end}/>
    <div class="whole">
      <Words
        label="Instruments"
        name="details.instruments"
        first={details?.instruments}
        placeholder="Models and serial numbers"
      />
    </div>
  </div>
}

// A new cable starts with common values, but nobody can guess its length. `on.volts` gets the
// test voltage as it's typed, if that's in plain digits.
pub view LimitsFields(limits: Limits?, on.volts: Int?) {
  <div class="fields">
    <Quantity
      label="Length"
      name="limits.length"
      unit="m"
      first={limits.map(known => "{known.length}") else ""}
    />
    <Quantity
      label="Conductor"
      name="limits.ohms_per_km"
      unit="Ω/km"
      first={short_number(limits?.ohms_per_km else 12.10)}
    />
    <small class="whole">
      "In Ω/km, copper of 1.5 mm² is about 12.1, 2.5 mm² is 7.41, 14 AWG is 8.3 and 9 AWG is 2.6."
    </small>
    <Quantity
      label="Resistance tolerance"
      name="limits.tolerance"
      unit="%"
      first="{limits?.tolerance else 10}"
    />
    <Quantity
      label="Allowance for leads"
      name="limits.allowance"
      unit="Ω"
      first={short_number(limits?.allowance else 0.20)}
    />
    <Quantity
      label="Least insulation"
      name="limits.least_insulation"
      unit="MΩ"
      first={short_number(limits?.least_insulation else 100)}
    />
    <Quantity
      label="Test voltage"
      name="limits.test_volts"
      unit="V"
      first="{limits?.test_volts else 500}"
      on.input={on.volts(value.replace(",", "").trim().to_int())}
    />
  </div>
}

// A field's error is put after its label, so each label has a box that keeps the two together.
view Words(label: Str, name: HtmlName, first: Text?, ...input) {
  <div><label>{label} <input name={name} value={first else ""} .../></label></div>
}

view Quantity(label: Str, name: HtmlName, unit: Str, first: Str, ...input) {
  <div>
    <label>
      {label}
      <span class="input">
        <input aria-label={label} name={name} required inputmode="decimal" value={first} .../>
        <span>{unit}</span>
      </span>
    </label>
  </div>
}
