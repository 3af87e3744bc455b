// Reads shown names as README.md tells a person to, without any of quoting.stet's helpers.
import unicode

// Returns the bytes that each quoted name in the text stands for.
pub fn names_in(text: Str) -> List<List<u8>> {
  text.split_text("“").list()[1..].map(part => {
    (name, some(after)) = part.cut_text("”") else panic("a quote isn't closed")
    expect not after.contains("”")
    read_back(name)
  })
}

fn read_back(name: Str) -> List<u8> {
  parts = name.split('<').list()
  var bytes = copy parts[0].bytes
  for part in parts[1..] {
    if not part.starts_with("U+") and not part.starts_with("0x") {
      bytes.extend("<{part}")
      continue
    }

    (digits, some(after)) = part[2..].cut('>') else panic("an escape isn't closed")
    number = digits.parse_digits(16) else panic("an escape isn't in hex")
    if part.starts_with("0x") { bytes.push(u8(number)) } else { bytes.extend(encoded(Int(number))) }
    bytes.extend(after)
  }

  bytes
}

fn encoded(code: Int) -> Text { "{Char.of(u32(code)) else panic("that isn't a character")}" }

// Whether every character is a plain space, has a shape of its own, or is an accent on the name's.
pub fn is_all_visible(line: Str) -> Bool {
  var previous = '“'
  for character in line.chars {
    kind = unicode.category(character).label
    if character != ' ' and (kind.starts_with("C") or kind.starts_with("Z")) { return false }
    if blanks.contains("{character}") { return false }
    if kind == "Mn" and (previous == '“' or previous == character) { return false }
    previous = character
  }

  true
}

// Letters, marks and symbols that draw nothing
const blanks = "\u{34f}\u{115f}\u{2800}\u{3164}\u{fe0f}\u{fffc}\u{16fe4}\u{1d159}\u{e0100}"

const troublemakers: List<Text> = ["<", ">", "U+", "0x", "41", "<U+0041>", "<0xE9>", "\u{1b}[2J"]
  + "e “”\r\n\t\u{7f}\u{9b}\u{a0}\u{301}\u{338}\u{200b}\u{2028}\u{202e}\u{f028}\u{fff9}\u{10fee9}{blanks}".char_list()
    .map(character => "{character}")

type Piece = troublemaker(u8) | character(Char) | byte(u8)
pub type OddName = List<Piece> where 1 <= it.size <= 12

pub fn bytes_of(name: OddName) -> List<u8> {
  name.flat_map(piece => match piece {
    :troublemaker(index) => copy troublemakers[Int(index) % troublemakers.size].bytes
    :character(character) => "{character}".into_bytes()
    :byte(byte) => [byte]
  })
}
