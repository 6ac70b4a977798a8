// The cables that this browser has saved, and who is testing each of them.
import json { Json }
import page
import storage
import ./rules/cable { Cable, Refusal }
import ./rules/confirmation { Confirmation }
import ./rules/log { Respelling, Stamp }
import ./rules/person { Person }
import ./rules/sheet { Choice }

// The name in the test form, by the cable's id.
data Testers { names: Map<Text, Text> = Map() }
Testers is Json

// The parts that the test form asks for, by the cable's id.
data Choices { parts: Map<Text, Choice> = Map() }
Choices is Json

// The pasted rows that were left out as headings, and haven't been dismissed, by the cable's id.
data Headings { rows: Map<Text, List<Text>> = Map() }
Headings is Json

live saved = storage.records<Cable>("cables")
live testers = storage.slot("testers", Testers {})
live choices = storage.slot("choices", Choices {})
live left_out = storage.slot("headings", Headings {})

// What each cable's tester has confirmed, which lasts until a reload or a change of name.
var confirmations = Map<Text, Confirmation>()

pub live cables = @saved.all
pub live is_loading = @saved.is_loading
pub live is_unavailable = @saved.is_unavailable
pub live unreadable_count = @saved.unreadable.size

// Returns the new cable's id.
pub fn add(take it: Cable) -> Text {
  id = page.uuid()
  @saved.set(id, it)
  id
}

pub fn remove(id: Str) {
  @saved.remove(id)
  @testers.change(it => _ = it.names.swap_remove(id))
  @choices.change(it => _ = it.parts.swap_remove(id))
  @left_out.change(it => _ = it.rows.swap_remove(id))
}

// Makes a change to the newest copy of a cable, and returns the reason if it's refused.
pub fn change(id: Str, make_change: fn(edit Cable) fails Refusal) -> Text? {
  was_found = @saved.change(id, (edit it) => apply(edit it, make_change)) catch refusal {
    return refusal.message
  }

  if was_found { none } else { "This cable has been deleted." }
}

// The claim is proved for each change that the page passes in, even one that assigns a whole cable.
fn apply(edit it: Cable, make_change: fn(edit Cable) fails Refusal) {
  claim cable.keeps_record(it, old it)

  make_change(edit it)
}

// The name is kept for each cable, so that one from practice can't end up on a real certificate.
pub fn tester(id: Str) -> Text { @testers.value.names.get(id) else "" }

pub fn set_tester(id: Str, name: Str) {
  if name != tester(id) { _ = @confirmations.swap_remove(id) }
  @testers.change(it => it.names[id] = name)
}

pub fn correct_tester(id: Str, fix: Respelling) {
  if Person.named(tester(id)) == fix.wrong { set_tester(id, fix.right.name) }
}

pub fn choice(id: Str) -> Choice { @choices.value.parts.get(id) else :both }

pub fn set_choice(id: Str, chosen: Choice) { @choices.change(it => it.parts[id] = chosen) }

pub fn confirmation(id: Str) -> Confirmation { @confirmations.get(id) else Confirmation {} }

pub fn set_confirmation(id: Str, take confirmed: Confirmation) { @confirmations[id] = confirmed }

pub fn headings(id: Str) -> List<Text> { @left_out.value.rows.get(id) else [] }

pub fn add_heading(id: Str, row: Str) {
  @left_out.change(it => {
    edit rows = it.rows.get_or_insert(id, [])
    if not rows.has(row) { rows.push(row) }
  })
}

pub fn dismiss_heading(id: Str, row: Str) {
  @left_out.change(it => it.rows.get_or_insert(id, []).retain(other => other != row))
}

pub fn stamp(name: Str) -> Stamp? { Stamp { by: try Person.named(name), at: Clock.now() } }
