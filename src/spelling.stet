// When two spellings are the same student's name.
import text_search
import unicode
import ./project { Student }

// Hyphens, apostrophes and full stops, which only part one word from the next, as a space does.
const forgiven = "-\u{2010}\u{2011}－'‘’＇.．"

// Returns the index of the student whose name this is. It needs the same slug, and the same signs.
pub fn find_student(students: [Student], name: Str) -> Size? {
  slug = slug_of(name)
  students.find_where(each => each.slug == slug and signs_in(each.name) == signs_in(name))
}

// Returns a name's words without case or accents, joined by hyphens. It's also in the name of the
// student's sheet, so no two students may have the same one.
pub fn slug_of(name: Str) -> Text {
  composed = unicode.nfc(name).char_list()
  folded =
    composed.map(c => if is_vowel_point(c) { "{c}" } else { text_search.fold("{c}") }).join("")
  words = unicode.split_where(folded, c => not is_in_word(c))
  words.filter(word => not word.is_empty()).join("-")
}

// A script's own marks, such as its vowel signs, spell a word just as its letters do. The marks
// that all scripts share are accents.
fn is_in_word(c: Char) -> Bool {
  is_letter_or_digit(c)
    or is_vowel_point(c)
    or (is_mark(c) and unicode.script(c) is not (:common | :inherited))
}

// The vowel signs of Hebrew and of Arabic, which `fold` would drop as accents.
fn is_vowel_point(c: Char) -> Bool {
  c is '\u{5b0}'..='\u{5bb}' | '\u{5c7}'
    or c is '\u{64b}'..='\u{650}' | '\u{656}' | '\u{657}' | '\u{659}'..='\u{65e}' | '\u{670}'
}

// Returns each sign that isn't forgiven, with the slug of what's between it and the one before.
pub fn signs_in(name: Str) -> List<(Text, Char)> {
  pieces = unicode.split_where(name, is_sign)
  signs = name.char_list().filter(is_sign)
  List.filled_by(signs.size, at => (slug_of(pieces[at]), unicode.fold_char(signs[at])))
}

fn is_sign(c: Char) -> Bool {
  if is_letter_or_digit(c) or is_mark(c) { return false }
  not (c.is_space() or unicode.is_default_ignorable(c) or forgiven.chars.has(c))
}

pub fn is_letter_or_digit(c: Char) -> Bool { unicode.is_letter(c) or unicode.is_digit(c) }

fn is_mark(c: Char) -> Bool {
  unicode.category(c) is :nonspacing_mark | :spacing_mark | :enclosing_mark
}
