// Carries a cable to another device, or to an archive, as a file.
import browser
import json
import router
import widgets/toasts
import ./rules/cable { Cable, Details }
import ./rules/wording
import ./store

pub fn download(it: Cable) {
  Files.download(File([json.encode(it)], "{it.details.name}.cable.json"))
}

// Reading a Cable checks its claims, so a file that breaks the rules is turned away.
pub action open(file: File) {
  queue if running

  text = await Files.read_text(file) else ""
  opened = json.try_decode<Cable>(text)
    else return toasts.show("That isn’t a cable record, or it breaks the rules.", kind: :error)
  router.push("/?cable={take_in(opened)}")
}

// A cable that comes back with more results replaces its earlier self, so that nobody signs the one
// that's out of date. Returns the id to show.
fn take_in(opened: Cable) -> Text {
  for id, saved in copy store.cables {
    if saved == opened or saved.continues(opened) {
      if left_out(opened.details, saved.details) is some(unused) {
        warn(
          "This browser already has all of that file’s log. It has kept its own details, and not the file’s {unused}."
        )
      } else {
        toasts.show("This browser already has everything in that file.")
      }

      return id
    }

    if opened.continues(saved) and store.change(id, newest => newest.catch_up(opened)) is none {
      for entry in opened.entries[saved.entries.size..] {
        if entry.event is :respelling(fix) { store.correct_tester(id, fix) }
      }

      if left_out(saved.details, opened.details) is some(replaced) {
        warn("The cable has been brought up to date. The file’s details have replaced {replaced}.")
      } else {
        toasts.show("The cable has been brought up to date.", kind: :success)
      }

      return id
    }
  }

  store.add(opened)
}

// Quotes whatever is filled in on `dropped`, and is different on `kept`.
fn left_out(dropped: Details, kept: Details) -> Text? {
  pairs = [
    ("Project", dropped.project, kept.project),
    ("Near end", dropped.near_end, kept.near_end),
    ("Far end", dropped.far_end, kept.far_end),
    ("Instruments", dropped.instruments, kept.instruments),
  ]
  lost = pairs.filter(((_, text, other)) => not text.is_blank() and text != other)
  if lost.is_empty() { return none }
  wording.listed(lost.map(((label, text, _)) => "{label} “{text}”"))
}

// This may be the only place that a detail is left, so it stays until it's dismissed.
fn warn(message: Str) { toasts.show(message, kind: :warning, duration: 0s) }
