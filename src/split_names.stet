// An `after` is split at its commas and waits. That would turn the name "Design, test" into two
// others, and nobody would notice if there are tasks called Design and Test too.
import text_search
import ./outline { Mistake, Outline, Prerequisite }

// A title or an id. `parts` is what's between its commas, without case or accents.
type Name { text: Text, line: Int, parts: List<Text> }

// Fails if an `after` spells out a name that it isn't read as.
pub fn refuse_any(outline: Outline) {
  var by_first_part = Map<Text, List<Name>>()
  for item in outline.items {
    for text in [item.title, item.id else item.title] {
      parts = text_search.fold(text).split(',').map(part => "{part.trim()}")
      by_first_part.get_or_insert(parts[0], []).push(Name { text, line: item.line, parts })
    }
  }

  for item in outline.items { check_line(item.after, item.line, by_first_part) }
  for event in outline.presentations { check_line(event.after, event.line, by_first_part) }
}

fn check_line(after: [Prerequisite], line: Int, by_first_part: Map<Text, List<Name>>) {
  for at, first in after {
    names = by_first_part.get(text_search.fold(first.text)) else continue
    name = names.first_where(each => each.is_split_by(after[at..])) else continue
    message = "'after:' would split up '{name.text}' from line {name.line}"
      + ", so give that an 'id:' without a comma or a plus"
    fail Mistake { line, message }
  }
}

// Whether these prerequisites begin with the name, but as several of them or with a part as a wait.
fn Name.is_split_by(self, after: [Prerequisite]) -> Bool {
  final = @parts.size - 1
  last = after.get(final) else return false
  if final == 0 and last.text == last.name { return false }

  // A real wait may follow the last part.
  after[..final].map(each => text_search.fold(each.text)) == @parts[..final]
    and [last.text, last.name].any(ending => text_search.fold(ending) == @parts[final])
}
