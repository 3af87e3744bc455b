// Gives the path to send back, as the sender's computer would spell it.
import ./disk { Item }
import ./quoting
import ./ranking { Answer }
import ./tree { Tree }

// Returns none unless one bare line can stand for the answer.
pub fn line(prefix: Str, tree: Tree, answer: Answer) -> Text? {
  names = try tree.names_down_to(try sole_best(answer))
  if not can_be_copied(names) { return none }

  prefix.trim_suffix(`\`) + `\` + names.join(`\`)
}

// Returns what the first result opens, unless anything else is as good.
fn sole_best(answer: Answer) -> Item? {
  first = try answer.ranked.first()
  :opens(item) = first.outcome else return none
  ties = answer.ranked.filter(ending => ending.cost() == first.cost())
  if ties.all(tie => tie.outcome is :opens(other) and other.real == item.real) {
    item
  } else {
    none
  }
}

// With no closing quote, a final space can't be seen. A backslash would make two names of one.
fn can_be_copied(names: [Text]) -> Bool {
  if names.last() is some(last) and last.ends_with(" ") { return false }

  names.all(name => quoting.is_visible(name) and not name.has('\\'))
}
