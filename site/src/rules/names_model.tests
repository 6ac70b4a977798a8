// A plain model of correcting names, written from the rules in README.md. It rewrites its entries
// as it goes, where the program works their names out from the log.
import json
import ./authors
import ./cable { Cable }
import ./helpers { by, cable_to, found_at, respell, retest, set_length, sign_as }
import ./history

// Spellings match just when they have the same `person`.
table Name  | typed: Str        | person: Int {
  ana       | "Ana Ruiz"        | 1
  lower_ana | "ana ruiz"        | 1
  okafro    | "Ben Okafro"      | 2
  ben       | "Ben Okafor"      | 3
  benjamin  | "Benjamin Okafor" | 3
  cy        | "Cy Tran"         | 4
}

type Position = Int where 0 <= it <= 1

type Deed =
  | test(Position)
  | repair(Position)
  | sign
  | set_limits
  | correct(wrong: Name, right: Name)

type Steps = List<(Deed, Name)> where it.size <= 20

data Made { deed: Deed, typed: Name, shown: Name }

// Spellings are linked just when they have the same number in `circles`.
data Model { made: List<Made> = [], circles: List<Int> = Name.all.map(name => Int(name)) }

fn Model.are_linked(self, a: Name, b: Name) -> Bool { @circles[Int(a)] == @circles[Int(b)] }

fn Model.are_one_person(self, x: Name, y: Name) -> Bool {
  any a in Name.all {
    any b in Name.all {
      (@are_linked(x, a) and a.person == b.person and @are_linked(b, y))
        or (x.person == a.person and @are_linked(a, b) and b.person == y.person)
    }
  }
}

fn Model.has_own_check(self) -> Bool {
  for at, first in @made {
    :repair(wire) = first.deed else continue
    for later in @made[at + 1..] {
      is_check = later.deed == :test(wire) or later.deed is :sign | :set_limits
      if is_check and @are_one_person(first.typed, later.typed) { return true }
    }
  }

  false
}

// Returns none if the deed is refused.
fn Model.after(self, deed: Deed, name: Name, can_sign: Bool) -> Model? {
  var next = self
  if deed is :sign and not can_sign { return none }
  if deed is :correct(wrong, right) {
    if wrong == right or not @made.any(entry => entry.shown == wrong) { return none }
    for edit entry in next.made {
      if entry.shown == wrong { entry.shown = right }
    }

    for other in Name.all {
      if @are_linked(other, wrong) { next.circles[Int(other)] = @circles[Int(right)] }
    }
  }

  next.made.push(Made { deed, typed: name, shown: name })
  if next.has_own_check() { none } else { next }
}

fn carry_out(edit it: Cable, deed: Deed, name: Str) {
  match deed {
    :test(wire) => retest(edit it, wire, found_at("B{wire + 1}"), name)
    :repair(wire) => it.record_repair([wire], by(name), "Remade")
    :sign => sign_as(edit it, name)
    :set_limits => set_length(edit it, 510, name)
    :correct(wrong, right) => respell(edit it, wrong.typed, right.typed, name: name)
  }
}

test "the names shown and offered, and what's refused, agree with the model" (steps: Steps) {
  set_time_limit(120s)
  var it = cable_to("B1 B2"), model = Model {}
  for (deed, name) in steps {
    can_sign = it.survey().is_complete() and it.signer() is none
    if model.after(deed, name, can_sign) is some(next) {
      carry_out(edit it, deed, name.typed)
      model = next
    } else {
      expect carry_out(edit it, deed, name.typed) fails _
    }

    shown = model.made.map(entry => Text(entry.shown.typed))
    expect history.lines(it).map(line => line.stamp.by.name) == shown
    expect authors.all_shown(it.entries).map(who => who.name).sorted()
      == Name.all.map(known => Text(known.typed)).filter(typed => shown.has(typed)).sorted()
  }

  expect json.try_decode<Cable>(json.encode(it)) == it
}
