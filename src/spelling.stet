// When two spellings are the same student's name. They need the same slug, and the same signs.
import text_search
import unicode

// Hyphens, apostrophes and full stops, which only part one word from the next, as a space does.
const forgiven = "-\u{2010}\u{2011}－'‘’＇.．"

// Returns a name's words without case or accents, joined by hyphens.
pub fn slug_of(name: Str) -> Text {
  folded = text_search.fold(name)
  words = unicode.split_where(folded, c => not unicode.is_letter(c) and not unicode.is_digit(c))
  words.filter(word => not word.is_empty()).join("-")
}

// Returns each sign that isn't forgiven, with the slug of what's between it and the one before.
pub fn signs_in(name: Str) -> List<(Text, Char)> {
  pieces = unicode.split_where(name, is_sign)
  signs = name.char_list().filter(is_sign)
  List.filled_by(signs.size, at => (slug_of(pieces[at]), unicode.fold_char(signs[at])))
}

fn is_sign(c: Char) -> Bool {
  if unicode.is_letter(c) or unicode.is_digit(c) or is_mark(c) { return false }
  not (c.is_space() or unicode.is_default_ignorable(c) or forgiven.chars.has(c))
}

fn is_mark(c: Char) -> Bool {
  unicode.category(c) is :nonspacing_mark | :spacing_mark | :enclosing_mark
}
