import server/scenarios { CommandResult, run_command }
import ./helpers { complaint, project_of }
import ./main { check_refused, read_sheet, tasks_on, with_outline }

// Whether a task with this owner goes to this student. If it doesn't, it has to be refused.
fn is_taken_for(owner: Str, student: Str) -> Bool {
  project = project_of("- A | work: 1d | owner: {owner}\nteam: {student}") catch mistake {
    expect mistake.line == 1 and mistake.message.ends_with("isn't on a 'team:' line")
    return false
  }

  expect project.tasks[0].owners.map(at => project.students[at].name) == [student]
  true
}

test "case, accents, spacing, hyphens, apostrophes and full stops are forgiven" {
  gap = each(" ", "  ", "\u{a0}", "\u{200b}", "-", " - ", ". ")
  surname = each("O'Neil", "o’néil", "O NE\u{301}IL.", "O\u{2bc}Neil")
  expect is_taken_for("jean{gap}LUC {surname}", "Jean-Luc O'Neil")
  expect not is_taken_for("JeanLuc {surname}", "Jean-Luc O'Neil")
}

const hyphens_apostrophes_and_stops = "-\u{2010}\u{2011}－'‘’＇.．"

test "every other sign in Unicode has to be in both spellings of a name" {
  set_time_limit(120s)
  for code in 0..0x20000 {
    c = Char.of(u32(code)) else continue
    if not unicode.is_punctuation_or_symbol(c) or c is ',' | '|' { continue }
    signed = "Eva {c} Luz"
    is_forgiven = hyphens_apostrophes_and_stops.contains("{c}")
    expect is_taken_for(signed, "Eva Luz") == is_forgiven
    expect is_taken_for("Eva Luz", signed) == is_forgiven
    expect is_taken_for("ÉVA{c}luz", signed)
  }
}

test "two spellings need the same signs, in the same places" {
  names: [Str] = [
    "Eva & Luz Paz", "Eva Luz & Paz", "Eva / Luz Paz", "Eva && Luz Paz", "Eva &/ Luz Paz",
    "Eva /& Luz Paz", "& Eva Luz Paz", "Eva Luz Paz &", "Eva Luz Paz²", "Eva Luz Paz",
  ]
  owner = each(names)
  student = each(names)
  expect is_taken_for(owner, student) == (owner == student)
  expect complaint("team: {student}, {owner}\n- A | work: 1d").contains("can't be told from")
}

test "two owners that are joined by a sign aren't taken for a third" with scenarios {
  owner = "María {each("&", "/", "+", ";")} José"
  lines = "- Survey | work: 5d | owner: {owner}\n- Budget | work: 5d | owner: María"
  check_refused(lines, "4: '{owner}' isn't on a 'team:' line", team: "María, José, María José")
}

test "names that differ in a vowel sign are different students, in any script" {
  (letter, vowels) = each(
    ("क", "\u{93e}\u{93f}\u{940}\u{941}\u{942}\u{947}\u{948}\u{94b}\u{94c}"),         // Devanagari
    ("ক", "\u{9be}\u{9bf}\u{9c0}\u{9c1}\u{9c2}\u{9c7}\u{9c8}\u{9cb}\u{9cc}"),         // Bengali
    ("க", "\u{bbe}\u{bbf}\u{bc0}\u{bc1}\u{bc6}\u{bc7}\u{bca}\u{bcb}\u{bcc}"),         // Tamil
    ("ก", "\u{e30}\u{e31}\u{e32}\u{e33}\u{e34}\u{e35}\u{e36}\u{e37}\u{e38}\u{e39}"),  // Thai
    ("ក", "\u{17b6}\u{17b7}\u{17b8}\u{17b9}\u{17bb}\u{17bc}\u{17bd}\u{17c1}"),        // Khmer
    ("ཀ", "\u{f72}\u{f74}\u{f7a}\u{f7c}"),                                            // Tibetan
    ("\u{628}", "\u{64b}\u{64c}\u{64d}\u{64e}\u{64f}\u{650}\u{670}"),                 // Arabic
    ("\u{5d1}", "\u{5b0}\u{5b4}\u{5b5}\u{5b6}\u{5b7}\u{5b8}\u{5b9}\u{5bb}"),          // Hebrew
  )
  ending = each("", letter)
  signs: List<Text> = vowels.char_list().map(c => "{c}") + [""]
  names = signs.map(sign => "{letter}{sign}{ending}")
  for student in names {
    for owner in names { expect is_taken_for(owner, student) == (owner == student) }

    // Some vowel signs can be typed in two parts.
    expect is_taken_for(unicode.nfd(student), student)
  }

  expect complaint("team: {names.join(", ")}\n- A | work: 1d") == "accepted"
}

expect complaint("- A | work: 1d\nteam: \u{940}") == "2: '\u{940}' isn't a name"

test "Rima's task doesn't go to Ram" with scenarios {
  check_refused(
    "- Survey | work: 1d | owner: रीमा",
    "4: 'रीमा' isn't on a 'team:' line",
    team: "राम",
  )
}

test "students whose names differ in a vowel sign have their own sheets" with scenarios {
  lines = """
    - Survey | work: 5d | owner: रीमा, มาน, Jean-Luc O'Neil
    - Budget | work: 5d | owner: रीमा, มานี, jean luc O’Néil
    - Poster | work: 5d | owner: राम, มาน
    """
  stdout = """
    Footbridge
    Starts Mon 15 Mar 2027, earliest finish Fri 19 Mar 2027

    The chain that can't slip:
      1 Survey  15 Mar – 19 Mar  can't slip
      2 Budget  15 Mar – 19 Mar  can't slip
      3 Poster  15 Mar – 19 Mar  can't slip

    रीमा is overbooked: 15 Mar – 21 Mar
    มาน is overbooked: 15 Mar – 21 Mar
    Jean-Luc O'Neil is overbooked: 15 Mar – 21 Mar

    The charts are in: charts

    """
  with_outline(lines, team: "राम, रीमा, มานี, มาน, Jean-Luc O'Neil", () => {
    expect run_command("plan.txt") == CommandResult { stdout }

    for (file, tasks) in [
      ("राम", "3 Poster"),
      ("रीमा", "1 Survey, 2 Budget"),
      ("มานี", "2 Budget"),
      ("มาน", "1 Survey, 3 Poster"),
      ("jean-luc-o-neil", "1 Survey, 2 Budget"),
    ] {
      expect tasks_on(read_sheet(file)) == tasks
    }
  })
}

// A sheet is called student-SLUG.html. If a slug changed, the next run would remove the student's
// sheet and write it under another name, so this holds on to the names that teams already have.
test "a Latin name's sheet is named by just its letters and digits, without accents" {
  mark = each("", "\u{301}", "\u{304}", "\u{307}", "\u{30c}", "\u{1dc4}", "❤\u{fe0f}", "1\u{20e3}")
  for code in 0..0x10000 {
    c = Char.of(u32(code)) else continue
    if unicode.script(c) is not :latin { continue }
    name = "A{c}{mark}z"
    folded = text_search.fold(name)
    words = unicode.split_where(folded, each => not unicode.is_letter(each) and not each.is_digit())
    expect slug_of(name) == words.filter(word => not word.is_empty()).join("-")
  }
}

expect slug_of("../María José O'Higgins") == "maria-jose-o-higgins"
