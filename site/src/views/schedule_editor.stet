// The wiring schedule, which can be changed until the first result is recorded.
import icons { Icon }
import widgets/toasts
import ../rules/cable { Cable }
import ../rules/schedule { Schedule }
import ../store
import ./add_wires { AddWires }
import ./left_out { LeftOutRows }
import ./schedule_checks { ScheduleChecks }
import ./schedule_grid { RemoveTicked, ScheduleGrid, wire_grid }

pub view ScheduleEditor(id: Text, it: Cable, on.done) {
  live plan = it.schedule
  live can_edit = it.entries.is_empty()
  live wires = wire_grid(@plan, @can_edit, on.change: save(@plan.with_wires(value)))

  fn save(next: Schedule) {
    if store.change(id, saved => saved.set_schedule(next)) is some(refusal) {
      toasts.show(refusal, kind: :error)
    }
  }

  <section class="card stack">
    <header>
      <h2>
        "Wiring schedule "
        <small class="muted">{@plan.wires.size.with_noun("wire", "wires")}</small>
      </h2>
      if @can_edit {
        <RemoveTicked wires={@wires}/>
        <button class="primary" disabled={not @plan.is_ready()} on.click={on.done()}>
          "Start testing"<Icon name={icons.arrow_right}/>
        </button>
      }
    </header>
    if @can_edit {
      <AddWires
        plan={@plan}
        on.add={save(@plan.with_wires(@plan.wires + value))}
        on.leave_out={store.add_heading(id, value)}
      />
      <LeftOutRows id={id}/>
    }
    <ScheduleChecks plan={@plan} can_edit={@can_edit} on.change={save(value)}/>
    <ScheduleGrid wires={@wires}/>
    <small class="muted">
      if @can_edit {
        "Double-click a cell, or just type, to change it. The first result locks the schedule."
      } else {
        "The schedule is locked, since results have been recorded against it. To revise it, copy the setup to a new cable."
      }
    </small>
  </section>
}
