// Decides whether two names are spellings of one another, and how they differ.
import unicode
import ./reading { Reason, Reasons, cost_of }

// Two names are spellings of one another if they have the same key.
pub fn key(name: Str) -> Text {
  // This is the same, only faster, and a listing may have a million names.
  if name.is_ascii() and not name.has_controls() { return name.lower_ascii().replace(" ", "") }

  without([:lookalikes, :letter_case, :inner_spaces], name)
}

// Returns the cheapest explanation of the difference, or none if they're equal or aren't alike.
pub fn difference(pasted: Str, real: Str) -> Reasons? {
  if pasted == real { return none }

  explanations.filter(reasons => without(reasons, pasted) == without(reasons, real)).min_by(cost_of)
}

const explanations: List<Reasons> = all_explanations()

fn all_explanations() -> List<Reasons> {
  letters: List<List<Reason>> = [[], [:letter_case], [:lookalikes], [:lookalikes, :letter_case]]
  spaces: List<List<Reason>> = [[], [:end_spaces], [:inner_spaces]]

  // The first wins a tie, so a no-break space is a look-alike and not a change of spacing.
  spaces.flat_map(second => letters.filter_map(first => Reasons.of(first + second)))
}

// Returns the name with those kinds of difference evened out.
fn without(differences: [Reason], name: Str) -> Text {
  var text = Text(name)
  if differences.has(:lookalikes) { text = with_plain_characters(text) }
  if differences.has(:letter_case) { text = unicode.fold_full(text) }
  if differences.has(:end_spaces) { text = unicode.trim(text) }
  if differences.has(:inner_spaces) { text = unicode.words(text).join("") }
  text
}

// Undoes what word processors and Macs do: curled quotes, long dashes, no-break spaces, invisible
// marks, and accents that are stored apart from their letters.
pub fn with_plain_characters(name: Str) -> Text {
  var plain = ""

  // Accents are taken apart, since whether one would join its letter depends on what's between
  // them.
  for character in unicode.nfkd(name).chars {
    match character {
      '‘' | '’' => plain.push('\'')
      '“' | '”' => plain.push('"')
      '\u{2010}'..='\u{2015}' | '\u{2212}' => plain.push('-')
      else => if not unicode.is_default_ignorable(character) { plain.push_char(character) }
    }
  }

  plain
}
