// Carries a cable to another device, or to an archive, as a file.
import browser
import json
import router
import widgets/toasts
import ./rules/cable { Cable }
import ./store

pub fn download(it: Cable) {
  Files.download(File([json.encode(it)], "{it.details.name}.cable.json"))
}

// Reading a Cable checks its claims, so a file that breaks the rules is turned away.
pub action open(file: File) {
  queue if running

  text = await Files.read_text(file) else ""
  opened = json.try_decode<Cable>(text)
    else return toasts.show("That isn’t a cable record, or it breaks the rules.", kind: :error)
  router.push("/?cable={take_in(opened)}")
}

// A cable that comes back with more results replaces its earlier self, so that nobody signs the one
// that's out of date. Returns the id to show.
fn take_in(opened: Cable) -> Text {
  for id, saved in copy store.cables {
    if saved == opened or saved.continues(opened) {
      toasts.show("This browser already has everything in that file.")
      return id
    }

    if opened.continues(saved) and store.change(id, newest => newest.catch_up(opened)) is none {
      toasts.show("The cable has been brought up to date.", kind: :success)
      return id
    }
  }

  store.add(opened)
}
