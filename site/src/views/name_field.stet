// A person's name, with suggestions from those who have already worked on the cable.
import text_search
import widgets/combobox
import ../rules/authors
import ../rules/cable { Cable }
import ../rules/person { Person }
import ../rules/practice

pub view NameField(label: Str, id: HtmlName, it: Cable, name: Str, on.input: Text) {
  live made_up = if it.is_practice { practice.crew.filter_map(Person.named) } else { [] }
  live crew = authors.all_shown(it.entries, first: @made_up).map(who => who.name)
  live offered =
    @crew.filter(known => known != name and (@crew.has(name) or text_search.contains(known, name)))

  <div class="field">
    <label for={id}>{label}</label>
    <combobox.Combobox
      id={id}
      text={name}
      options={@offered}
      no_options=""
      placeholder="Full name"
      on.input={on.input(value)}
      on.pick={on.input(value)}
    >
      view row(known) { {known} }
    </combobox.Combobox>
  </div>
}
