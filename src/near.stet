// Decides whether a name is near enough to a pasted one to be worth a guess.
import unicode
import ./names

// Shorter names differ by one character too often for that to be a typo.
const min_typo_size = 4

const max_extension_size = 5

// What's compared of a name
pub data Outline {
  characters: List<Char>,
  digits: List<Char>,
  stem: List<Char>?,  // the characters before its extension, if it has one
}

pub fn outline(name: Str) -> Outline {
  characters = significant(name)
  Outline { characters, digits: characters.filter(c => unicode.is_digit(c)), stem: stem(name) }
}

pub type Nearness =
  | by_spelling
  | by_extension  // That only counts for the last name, and if the real one is a file's.

pub fn nearness(pasted: Outline, real: Outline) -> Nearness? {
  // One year's file, or one numbered form, is never taken for another.
  claim if result is not none { pasted.digits == real.digits }

  if pasted.digits != real.digits { return none }
  if pasted.characters == real.characters or is_typo(pasted.characters, real.characters) {
    return :by_spelling
  }

  real_stem = try real.stem
  if real_stem == pasted.characters or real_stem == pasted.stem { :by_extension } else { none }
}

// Whether one character was added, left out or changed, or two neighbors were swapped.
fn is_typo(a: [Char], b: [Char]) -> Bool {
  if max(a.size, b.size) < min_typo_size { return false }

  // What they have in common at both ends is set aside.
  shorter = min(a.size, b.size)
  var start = 0, end = 0
  while start < shorter and a[start] == b[start] { start += 1 }
  while start + end < shorter and a[a.size - 1 - end] == b[b.size - 1 - end] { end += 1 }
  match (a[start..a.size - end], b[start..b.size - end]) {
    ([], [_]) | ([_], []) | ([_], [_]) => true
    ([first, second], [third, fourth]) => first == fourth and second == third
    else => false
  }
}

// Spaces still count inside an extension, or “Dr. Lee” would have one.
fn stem(name: Str) -> List<Char>? {
  plain = without_accents(names.with_plain_characters(name))
  (before, some(extension)) = unicode.trim(plain).cut_last('.') else return none
  is_extension = 1 <= extension.char_count() <= max_extension_size
    and extension.char_list().all(c => unicode.is_letter(c) or unicode.is_digit(c))
  if is_extension { significant(before) } else { none }
}

// Leaves out all that a spelling may change, and also accents, _ and -.
fn significant(name: Str) -> List<Char> {
  without_accents(names.key(name)).char_list().filter(c => c is not '_' | '-')
}

// The accents have to be apart from their letters. Whatever else was taken apart with them, such as
// a Korean syllable, is made one character again.
fn without_accents(text: Str) -> Text {
  if text.is_ascii() { return text }

  var bare = ""
  for character in text.chars {
    if unicode.category(character) != :nonspacing_mark { bare.push_char(character) }
  }

  unicode.nfc(bare)
}
