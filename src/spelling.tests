test "the slug of a name in Latin letters has just its letters and digits, without accents" {
  mark = each("", "\u{301}", "\u{304}", "\u{307}", "\u{30c}", "\u{1dc4}", "❤\u{fe0f}", "1\u{20e3}")
  for code in 0..0x10000 {
    c = Char.of(u32(code)) else continue
    if unicode.script(c) is not :latin { continue }
    name = "A{c}{mark}z"
    folded = text_search.fold(name)
    words = unicode.split_where(folded, each => not unicode.is_letter(each) and not each.is_digit())
    expect slug_of(name) == words.filter(word => not word.is_empty()).join("-")
  }
}
