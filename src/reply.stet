// Gives the path to send back, as the sender's computer would spell it.
import ./disk { Item }
import ./quoting
import ./ranking { Answer }
import ./tree { Tree }

// Returns none unless one bare line can stand for the answer.
pub fn line(prefix: Str, tree: Tree, answer: Answer) -> Text? {
  // Nobody sends back a path that doesn't open, or one of several that are equally good.
  claim if result is not none { has_one_best(answer) }

  // Nor one with a name that can't be seen, or that the sender's computer would split in two.
  claim if result is some(text) {
    last Tree.names_down_to(_, item) returned some(names)
      and answer.ranked[0].outcome == :opens(item)
      and (every name in names { quoting.is_visible(name) and not name.has('\\') })
      and text == prefix.trim_suffix(`\`) + `\` + names.join(`\`)
  }

  names = try tree.names_down_to(try sole_best(answer))
  if not can_be_copied(names) { return none }

  prefix.trim_suffix(`\`) + `\` + names.join(`\`)
}

spec fn has_one_best(answer: Answer) -> Bool {
  answer.ranked.first() is some(first)
    and first.outcome is :opens(item)
    and every other in answer.ranked {
      other.reading.cost != first.reading.cost
        or (other.outcome is :opens(same) and same.real == item.real)
    }
}

// Returns what the first result opens, unless anything else is as good.
fn sole_best(answer: Answer) -> Item? {
  claim (result is not none) == has_one_best(answer)
  claim if result is some(item) { answer.ranked[0].outcome == :opens(item) }

  first = try answer.ranked.first()
  :opens(item) = first.outcome else return none
  ties = answer.ranked.filter(ending => ending.cost() == first.cost())
  if ties.all(tie => tie.outcome is :opens(other) and other.real == item.real) {
    item
  } else {
    none
  }
}

// With no closing quote, a final space can't be seen. A backslash would make two names of one.
fn can_be_copied(names: [Text]) -> Bool {
  if names.last() is some(last) and last.ends_with(" ") { return false }

  names.all(name => quoting.is_visible(name) and not name.has('\\'))
}
