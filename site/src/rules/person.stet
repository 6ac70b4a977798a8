// Telling people apart by the names that they type. It's safer to take two people for one than to
// let a repairer through under another spelling.
import text_search
import unicode

// Only the name is saved. Its words are worked out again each time that it's read.
pub type Person { pub readonly name: Text, words: List<Text> } where not words.is_empty()

pub Person is StandIn {
  fn stand_in(self) -> Text { @name }
  fn from_stand_in(take name: Text) -> Person? { Person.named(name) }
}

// Returns none if the name has no letters or digits.
pub fn Person.named(typed: Str) -> Person? {
  words = words_of(typed)
  if words.is_empty() { none } else { Person { name: unicode.trim(typed), words } }
}

// "Okafor, Ben", "B. Okafor" and "Ben" are all taken for Ben Okafor.
pub fn Person.is_same(self, other: Person) -> Bool {
  claim never panics
  claim if self == other { result }

  has_word_in_common = @words.any(word => other.words.has(word))
  has_word_in_common and (@is_short_for(other) or other.is_short_for(self))
}

fn Person.is_short_for(self, other: Person) -> Bool {
  @words.all(word => {
    other.words.has(word)
      or other.words.any(
        spare => not @words.has(spare) and (is_initial(word, spare) or is_initial(spare, word))
      )
  })
}

fn is_initial(letter: Str, word: Str) -> Bool {
  letter.size == 1 and not letter[0].is_digit() and word.starts_with(letter)
}

// Case, accents and punctuation are dropped.
fn words_of(name: Str) -> List<Text> {
  var spaced = ""
  for char in text_search.fold(name).chars {
    if char is '\'' | '’' { continue }
    spaced.push_char(if is_in_word(char) { char } else { ' ' })
  }

  spaced.words().list().map(word => Text(word))
}

fn is_in_word(char: Char) -> Bool {
  match char {
    'a'..='z' | '0'..='9' => true
    // These ranges have the spaces, dashes, quotes and invisible marks.
    '\u{0}'..='\u{bf}' | '\u{2000}'..='\u{206f}' | '\u{3000}'..='\u{3003}' | '\u{feff}' => false
    else => true
  }
}
