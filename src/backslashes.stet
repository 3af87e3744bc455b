// Decides what the backslashes in a paste stand for. They all stand for the same thing.

pub type Meaning =
  | slashes         // S:\Plans, which no shell would have escaped
  | likely_slashes  // dept\#Old, though it could be the name dept#Old
  | likely_escapes  // Ann\ Lee, though it could be a name " Lee" in the folder Ann

const shell_specials = ascii_set(" !\"#$&'()*,;<>?[]\{|}~`")

// A name seldom begins with any of the other special characters.
const name_starters = ascii_set("!#$([\{~")

pub fn meaning(text: Str) -> Meaning {
  if not all_precede(text, shell_specials) { return :slashes }
  if not all_precede(text, name_starters) { return :likely_escapes }

  // The one in \#a leads to the same name as a slash, so it needn't be tried as an escape.
  if text.find_last('\\') == 0 { :slashes } else { :likely_slashes }
}

fn all_precede(text: Str, set: AsciiSet) -> Bool {
  (_, some(rest)) = text.cut('\\') else return true
  rest.split('\\').all(part => part.get(0) is some(first) and set.has(first))
}

// Turns a\ b into a b, unless its backslashes can only be slashes.
pub fn as_escapes(text: Str) -> Text {
  if meaning(text) == :slashes { text } else { text.replace(`\`, "") }
}

pub fn as_slashes(text: Str) -> Text { text.replace(`\`, "/") }
