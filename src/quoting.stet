// Shows a name or a path so that every character of it can be seen, and none acts on the terminal.
import system
import unicode

// A terminal draws only a few accents on one character, and drops the rest.
const max_accents = 2

// Encloses the text in curly quotes, and spells out what can't be seen, as <U+00A0> or, for a byte
// that isn't UTF-8, as <0xE9>. Straight quotes and backslashes are common in what people paste, so
// they stay as they are. Different texts never give the same result.
pub fn quoted(text: Str) -> Text { "“{made_visible(text, is_quoted: true)}”" }

// Whether every character can be seen if the name is printed just as it is.
pub fn is_visible(name: Str) -> Bool { made_visible(name, is_quoted: false) == name }

fn made_visible(text: Str, is_quoted: Bool) -> Text {
  var shown = ""

  // The accents on the last character, or none if the last thing shown was our own quote or escape
  var accents: List<Char>? = none
  for (at, character) in unicode.char_indices(text) {
    if is_hidden(character) or (is_quoted and could_mislead(text[at..])) {
      shown.add(spelled_out(character))
      accents = none
    } else if unicode.char_width(character) > 0 {
      shown.push_char(character)
      accents = []
    } else if edit accents is some(stack)
        and stack.size < max_accents
        and not stack.has(character) {
      shown.push_char(character)
      stack.push(character)
    } else {
      shown.add(spelled_out(character))
      accents = none
    }
  }

  shown
}

fn spelled_out(character: Char) -> Text {
  if not system.has_escapes("{character}") { return "<U+{hex(Int(character), 4)}>" }

  system.raw_name_bytes("{character}").map(byte => "<0x{hex(Int(byte), 2)}>").join("")
}

fn hex(number: Int, digits: Int) -> Text { number.hex(digits).upper_ascii() }

fn is_hidden(character: Char) -> Bool {
  not unicode.is_printable(character)
    or unicode.is_default_ignorable(character)
    or is_blank(character)
}

// Unicode calls these printable: an empty Braille cell, an object's placeholder, and two fillers.
fn is_blank(character: Char) -> Bool {
  character is '\u{2800}' | '\u{fffc}' | '\u{16fe4}' | '\u{1d159}'
}

// Whether the text begins with something that could pass for our own quotes or escapes.
fn could_mislead(text: Str) -> Bool { ["“", "”", "<U+", "<0x"].any(mark => text.starts_with(mark)) }
