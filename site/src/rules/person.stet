// Telling people apart by the names that they type. It's safer to take two people for one than to
// let a repairer through under another spelling.
import text_search
import unicode

// Only the name is saved. Its words are worked out again each time that it's read.
pub type Person { pub readonly name: Text, words: List<Text> } where not words.is_empty()

pub Person is StandIn {
  fn stand_in(self) -> Text { @name }
  fn from_stand_in(take name: Text) -> Person? { Person.named(name) }
}

// Returns none if the name has no letters or digits.
pub fn Person.named(typed: Str) -> Person? {
  claim if result is some(who) { who.name == unicode.trim(typed) }

  name = unicode.trim(typed)
  words = words_of(name)
  if words.is_empty() { none } else { Person { name, words } }
}

// Decides who may verify a repair from now on. Beyond `is_same`, it takes "Benjamin Okafor", "Ben
// O." and "B.O." for one another.
pub fn Person.may_be(self, other: Person) -> Bool {
  claim never panics
  claim if @is_same(other) { result }

  (@words.any(word => other.words.has(word)) or @has_ends_like(other))
    and (@is_like_part_of(other) or other.is_like_part_of(self))
}

// With no whole word in common, order matters, or J. Ruiz would be taken for R. Jones.
fn Person.has_ends_like(self, other: Person) -> Bool {
  (ours, theirs) = (@words.size, other.words.size)
  are_alike(@words[0], other.words[0])
    and (ours == 1 or theirs == 1 or are_alike(@words[ours - 1], other.words[theirs - 1]))
}

fn Person.is_like_part_of(self, other: Person) -> Bool {
  @words.all(word => {
    other.words.has(word)
      or other.words.any(spare => not @words.has(spare) and are_alike(word, spare))
  })
}

fn are_alike(a: Str, b: Str) -> Bool { is_start_of(a, b) or is_start_of(b, a) }

// A number is never short for another, so that badge 12 isn't badge 123.
fn is_start_of(short: Str, word: Str) -> Bool {
  word.starts_with(short) and not short.bytes.any(byte => byte.is_digit())
}

// "Okafor, Ben", "B. Okafor" and "Ben" are all taken for Ben Okafor. Saved cables are checked by
// this, so widening it would lock people out of certificates that they already have.
pub fn Person.is_same(self, other: Person) -> Bool {
  claim never panics
  claim if self == other { result }

  has_word_in_common = @words.any(word => other.words.has(word))
  has_word_in_common and (@is_short_for(other) or other.is_short_for(self))
}

fn Person.is_short_for(self, other: Person) -> Bool {
  @words.all(word => {
    other.words.has(word)
      or other.words.any(
        spare => not @words.has(spare) and (is_initial(word, spare) or is_initial(spare, word))
      )
  })
}

fn is_initial(letter: Str, word: Str) -> Bool {
  letter.size == 1 and not letter[0].is_digit() and word.starts_with(letter)
}

// Case, accents and punctuation are dropped.
fn words_of(name: Str) -> List<Text> {
  var spaced = ""
  for char in text_search.fold(name).chars {
    if char is '\'' | '’' { continue }
    spaced.push_char(if is_in_word(char) { char } else { ' ' })
  }

  spaced.words().list().map(word => Text(word))
}

fn is_in_word(char: Char) -> Bool {
  match char {
    'a'..='z' | '0'..='9' => true
    // These ranges have the spaces, dashes, quotes and invisible marks.
    '\u{0}'..='\u{bf}' | '\u{2000}'..='\u{206f}' | '\u{3000}'..='\u{3003}' | '\u{feff}' => false
    else => true
  }
}

pub proof fn it_does_not_matter_who_came_first(a: Person, b: Person) {
  claim a.is_same(b) == b.is_same(a) and a.may_be(b) == b.may_be(a)
}

pub proof fn dropping_or_moving_words_is_no_disguise(typed: Person, full: Person) {
  require every word in typed.words { full.words.has(word) }
  claim typed.is_same(full) and typed.may_be(full)
}

spec fn is_cut_from(short: Text, word: Text) -> Bool {
  short.size <= word.size
    and word.bytes[..short.size] == short.bytes
    and every byte in short.bytes { byte is not '0'..='9' }
}

// One word has been cut short, and the others are still there, in any order.
pub proof fn cutting_a_word_short_is_no_disguise(
  typed: Person,
  full: Person,
  short: Text,
  long: Text,
) {
  require full.words.has(long) and is_cut_from(short, long)
  require every word in typed.words { word == short or full.words.has(word) }
  require every word in full.words { word == long or typed.words.has(word) }
  require typed.words.any(word => word != short)
  claim typed.may_be(full)
}

pub proof fn cutting_both_names_short_is_no_disguise(typed: Person, full: Person) {
  require typed.words.size == 2 and full.words.size == 2
  require is_cut_from(typed.words[0], full.words[0]) and is_cut_from(typed.words[1], full.words[1])
  claim typed.may_be(full)
}

// A surname or a badge number of their own is enough to tell two people apart.
pub proof fn a_word_each_tells_people_apart(a: Person, b: Person) {
  require has_word_unlike(a, b) and has_word_unlike(b, a)
  claim not a.may_be(b) and not a.is_same(b)
}

spec fn has_word_unlike(a: Person, b: Person) -> Bool {
  any word in a.words {
    every other in b.words {
      word != other and not is_cut_from(word, other) and not is_cut_from(other, word)
    }
  }
}
