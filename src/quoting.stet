// Shows a name or a path so that every character of it can be seen, and none acts on the terminal.
import system
import unicode

// Encloses the text in curly quotes, and spells out what can't be seen, as <U+00A0> or, for a byte
// that isn't UTF-8, as <0xE9>. Straight quotes and backslashes are common in what people paste, so
// they stay as they are. Different texts never give the same result.
pub fn quoted(text: Str) -> Text {
  var shown = "“"
  for (at, character) in unicode.char_indices(text) {
    if system.has_escapes("{character}") {
      for byte in system.raw_name_bytes("{character}") { shown.add("<0x{hex(Int(byte), 2)}>") }
    } else if is_hidden(character) or could_mislead(text[at..]) {
      shown.add("<U+{hex(Int(character), 4)}>")
    } else {
      shown.push_char(character)
    }
  }

  shown + "”"
}

fn hex(number: Int, digits: Int) -> Text { number.hex(digits).upper_ascii() }

fn is_hidden(character: Char) -> Bool {
  character.is_unsafe_to_print()
    or unicode.is_default_ignorable(character)
    or (character.is_space() and character != ' ')
}

// Whether the text begins with something that could pass for our own quotes or escapes.
fn could_mislead(text: Str) -> Bool { ["“", "”", "<U+", "<0x"].any(mark => text.starts_with(mark)) }
