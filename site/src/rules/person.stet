// Telling people apart by the names that they type.
import text_search
import unicode

// Only the name is saved. The key is worked out again each time that it's read.
pub type Person { pub readonly name: Text, key: Text }

pub Person is StandIn {
  fn stand_in(self) -> Text { @name }
  fn from_stand_in(take name: Text) -> Person? { Person.named(name) }
}

// Returns none if the name has no letters or digits.
pub fn Person.named(typed: Str) -> Person? {
  key = key_of(typed)
  if key.is_empty() { none } else { Person { name: unicode.trim(typed), key } }
}

pub fn Person.is_same(self, other: Person) -> Bool { @key == other.key }

// Case, accents, punctuation and the order of the words make no difference. It's safer to take two
// people for one than to let a repairer through under another spelling.
fn key_of(name: Str) -> Text {
  var spaced = ""
  for char in text_search.fold(name).chars {
    spaced.push_char(if is_in_word(char) { char } else { ' ' })
  }

  spaced.words().list().sorted().join("")
}

fn is_in_word(char: Char) -> Bool {
  match char {
    'a'..='z' | '0'..='9' => true
    // These ranges have the spaces, dashes, quotes and invisible marks.
    '\u{0}'..='\u{bf}' | '\u{2000}'..='\u{206f}' | '\u{3000}'..='\u{3003}' | '\u{feff}' => false
    else => true
  }
}
