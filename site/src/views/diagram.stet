// The wiring diagram, drawn like a signal house's mimic panel. The wires are an SVG that stretches
// sideways, and the words are HTML on top of it, so that they stay readable on a phone.
import icons { Icon }
import ../rules/cable { Details }
import ../rules/plot { Lane, Pin, Plot }
import ../rules/reading { Fault }
import ../rules/survey { Survey }
import ./badges

// These are percentages of the width, and diagram.css places the lanes to match.
const sheath_start = 7
const sheath_end = 68
const break_start = 58
const contact_x = 65

// If any wires are `in_focus`, the rest are dimmed.
pub view Diagram(
  now: Survey,
  details: Details,
  selected: Size? = none,
  in_focus: [Size] = [],
  can_pick: Bool = false,
  on.pick: Size,
) {
  live drawn = Plot(now)

  <figure class="diagram dark" aria-label="Wiring diagram">
    <figcaption>
      <span>
        {if details.near_end.is_blank() { "Near end" } else { details.near_end }}
      </span>
      <span class="length">"{now.limits.length.with_commas()} m"</span>
      <span>
        {if details.far_end.is_blank() { "Far end" } else { details.far_end }}
      </span>
    </figcaption>
    <div class="board" style.height="{@drawn.height}px">
      <Strip pins={@drawn.near}/>
      <div class="run">
        <div class="sheath"></div>
        <svg viewBox="0 0 100 {@drawn.height}" preserveAspectRatio="none" aria-hidden="true">
          for lane in @drawn.lanes {
            <Trace
              lane={lane}
              is_selected={selected == lane.wire}
              is_dimmed={not in_focus.is_empty() and not in_focus.has(lane.wire)}
            />
          }
          for index, ys in @drawn.contacts key index { <Contact ys={ys}/> }
        </svg>
        for lane in @drawn.lanes {
          wire = now.schedule.wires[lane.wire]
          <button
            type="button"
            class="plain lane is-{lane.standing.name}"
            style.top="{lane.y}px"
            tabindex="-1"
            disabled={not can_pick}
            aria-pressed={selected == lane.wire}
            aria-label="Wire {wire.label}: {lane.standing.label}"
            on.click={on.pick(lane.wire)}
          >
            <span class="tag"><badges.StandingIcon standing={lane.standing}/>{wire.label}</span>
            <span class="circuit">{wire.circuit}</span>
            for fault in lane.faults { <FaultMark fault={fault}/> }
          </button>
        }
      </div>
      <Strip pins={@drawn.far}/>
    </div>
  </figure>
}

view Strip(pins: [Pin]) {
  <div class="strip">
    for pin in pins key pin.terminal.name() {
      <span
        class="pin"
        class.spare={pin.is_spare}
        class.shared={pin.is_shared}
        style.top="{pin.y}px"
      >
        {pin.terminal.name()}
      </span>
    }
  </div>
}

// A solid line is what was measured, and a dotted one is what the schedule intends.
view Trace(lane: Lane, is_selected: Bool, is_dimmed: Bool) {
  <g class="trace is-{lane.standing.name}" class.selected={is_selected} class.dimmed={is_dimmed}>
    lead_in = "M0 {lane.near_y} {curve(0, lane.near_y, sheath_start, lane.y)}"
    to_far = "M{sheath_end} {lane.y} {curve(sheath_end, lane.y, 100, lane.intended_y)}"
    if not lane.found_ys.has(lane.intended_y) {
      <path class="intended" d="{lead_in} H{sheath_end} {to_far}"/>
    }
    if lane.faults.has(:broken) { <path class="measured" d="{lead_in} H{break_start}"/> }
    for y in lane.found_ys {
      <path class="measured" d="{lead_in} H{sheath_end} {curve(sheath_end, lane.y, 100, y)}"/>
    }
  </g>
}

fn curve(from_x: Int, from_y: Int, to_x: Int, to_y: Int) -> Text {
  middle = (from_x + to_x) / 2
  "C{middle} {from_y} {middle} {to_y} {to_x} {to_y}"
}

view Contact(ys: [Int]) {
  <path class="contact" d="M{contact_x} {ys.min() else 0} V{ys.max() else 0}"/>
  for y in ys { <path class="contact dot" d="M{contact_x} {y} v0.01"/> }
}

// A wire that's misplaced or touching shows that by its line, and needs no mark.
view FaultMark(fault: Fault) {
  match fault {
    :broken => <span class="mark"><Icon name={icons.unplug}/><span class="word">"open"</span></span>
    :high_resistance => <span class="mark">"Ω"<Icon name={icons.arrow_up}/></span>
    :low_resistance => <span class="mark">"Ω"<Icon name={icons.arrow_down}/></span>
    :leaks_to_ground => <span class="mark">
      <Icon name={icons.arrow_down_to_line}/><span class="word">"leak"</span>
    </span>
    :leaks_to_wires => <span class="mark">
      <Icon name={icons.zap}/><span class="word">"leak"</span>
    </span>
    :out_of_range => <span class="mark">
      <Icon name={icons.gauge}/><span class="word">"range"</span>
    </span>
    :misplaced | :touching => {}
  }
}
