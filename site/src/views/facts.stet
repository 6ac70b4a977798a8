// A cable's details and limits as lists, for its setup and its certificate.
import ../rules/cable { Details }
import ../rules/limits { Limits }
import ../rules/wording { short_number }

pub view DetailsList(details: Details) {
  <dl class="facts">
    <Fact label="Cable" text={details.name}/>
    <Fact label="Project" text={details.project}/>
    <Fact label="Near end" text={details.near_end}/>
    <Fact label="Far end" text={details.far_end}/>
    <Fact label="Instruments" text={details.instruments}/>
  </dl>
}

pub view LimitsList(limits: Limits) {
  <dl class="facts limits">
    <Fact label="Length" text="{limits.length.with_commas()} m"/>
    <Fact label="Conductor" text="{short_number(limits.ohms_per_km)} Ω/km"/>
    <Fact
      label="Expected"
      text="{limits.expected()} Ω ± ({limits.tolerance}% + {limits.allowance} Ω)"
    />
    <Fact label="Resistance" text={wording.band(limits)}/>
    <Fact label="Insulation" text={wording.insulation_limit(limits)}/>
  </dl>
}

view Fact(label: Str, text: Str) {
  <dt>{label}</dt>
  <dd>
    if text.is_blank() { "—" } else { {text} }
  </dd>
}
