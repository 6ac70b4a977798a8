// What stands in the way of testing, and the terminals that the schedule says are shared.
import ../rules/schedule { Post, Schedule }
import ../rules/wording

pub view ScheduleChecks(plan: Schedule, can_edit: Bool, on.change: Schedule) {
  for label in plan.repeated_labels() {
    <p class="alert danger">"More than one wire is called {label}."</p>
  }
  for post in plan.clashes() key wording.post_name(post) {
    <p class="alert danger">
      <span>"{on_post(plan, post)}. Is that intended?"</span>
      <button
        class="small"
        aria-label="Share {wording.post_name(post)}"
        on.click={on.change(Schedule { ..plan, shared: plan.shared + [post] })}
      >
        "Yes, it’s shared"
      </button>
    </p>
  }
  for post in plan.shared key wording.post_name(post) {
    <p class="alert">
      <span>
        "{on_post(plan, post)}, which is shared. Lift each one off it to test it by itself."
      </span>
      if can_edit {
        <button
          class="small"
          aria-label="Stop sharing {wording.post_name(post)}"
          on.click={on.change(Schedule {
            ..plan,
            shared: plan.shared.filter(other => other != post),
          })}
        >
          "Undo"
        </button>
      }
    </p>
  }
}

fn on_post(plan: Schedule, post: Post) -> Text {
  wires = wording.capitalized(wording.wires_named(plan, plan.wires_on(post)))
  "{wires} are on {wording.post_name(post)}"
}
