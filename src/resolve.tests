import unicode
import ./helpers { complaint, project_of }
import ./model { Model, Need, Sample, number_in }

fn task_called(project: Project, title: Str) -> Task {
  project.tasks.first_where(task => task.title == title) else panic("it's in the outline")
}

fn described(project: Project, after: [Link]) -> List<Text> {
  after.map(link => "{project.tasks[link.from].title}+{link.wait}").sorted()
}

fn waits_of(project: Project, title: Str) -> List<Text> {
  described(project, task_called(project, title).after)
}

const nested = """
  - Build | after: diseno + 1 day | owner: ana
    - Frame | work: 1d | after: Draw + 3 days
    - Finish
      - Paint | work: 1d | owner: JOSE, José
  - Diseño
    - Draw | work: 1d
    - Check, twice | work: 1d | id: check
  - Report | work: 1d | after: check
  """

test "items are numbered as they're nested" {
  project = project_of(nested)
  expect project.rows.map(row => row.number) == ["1", "1.1", "1.2", "1.2.1", "2", "2.1", "2.2", "3"]
  expect project.rows[0].tasks.map(at => project.tasks[at].label()) == ["1.1 Frame", "1.2.1 Paint"]
}

test "a summary's prerequisites and owners pass to the tasks below it" {
  project = project_of(nested)
  expect waits_of(project, "Frame") == ["Check, twice+1", "Draw+3"]
  expect waits_of(project, "Paint") == ["Check, twice+1", "Draw+1"]
  expect waits_of(project, "Report") == ["Check, twice+0"]
  expect task_called(project, "Frame").owners == [0]
  expect task_called(project, "Paint").owners == [1]
  expect task_called(project, "Draw").owners == []
}

test "an owner passes down any number of levels, until a nearer one is named" {
  project = project_of("""
    - Build | owner: Ana
      - Deck
        - Planks
          - Saw | work: 1d
      - Rails | owner: José
        - Posts
          - Drill | work: 1d
    """)

  expect task_called(project, "Saw").owners == [0]
  expect task_called(project, "Drill").owners == [1]
}

fn longest_waits(waits: [Need]) -> List<Text> {
  model.longest(waits).map(need => "T{need.pick}+{need.wait}").sorted()
}

test "the rows, owners and links are the model's" (sample: Sample) {
  slow = Model(sample)
  project = resolve(outline.parse(slow.outline()))
  expect project.rows.map(row => number_in(row.title)) == slow.outline_order()
  for row in project.rows {
    at = number_in(row.title)
    expect row.number == slow.number(at) and row.depth == slow.lineage(at).size - 1
    expect row.tasks.map(task => number_in(project.tasks[task].title)).sorted()
      == slow.items[at].tasks
  }

  for task in project.tasks {
    item = slow.items[number_in(task.title)]
    expect task.owners.map(owner => project.students[owner].name) == item.owners
    expect described(project, task.after) == longest_waits(item.waits)
  }

  expect project.presentations.map(event => (event.title, described(project, event.after)))
    == slow.reviews_by_day().map(review => (review.title, longest_waits(review.waits)))
}

test "a name has to mean exactly one thing" {
  expect complaint("- A | work: 1d | after: B") == "1: no task is called 'B'"
  expect complaint("- A | work: 1d\npresentation: P | on: 2027-04-01 | after: B")
    == "2: no task is called 'B'"
  expect complaint("- A | work: 1d\n- a | work: 1d") == "accepted"
  expect complaint("- A | work: 1d\n- B | work: 1d | id: a\n- C | work: 1d | after: A")
    == "3: 'A' is on lines 1 and 2, so give one an 'id:' and use that"
  expect complaint("- A | owner: Anna\n  - B | work: 1d | owner: Ana")
    == "1: 'Anna' isn't on a 'team:' line"
  expect complaint("- A | work: 1d\nteam: Peña, pena")
    == "2: 'pena' can't be told from 'Peña', so add a surname"
  expect complaint("- A | work: 1d\nteam: ..") == "2: '..' isn't a name"
}

test "a title with a comma or a plus isn't taken for other tasks" {
  (title, other) = each(("Design, test", "Test"), ("Design + 3d", "Print"))
  lines = "- Design | work: 1d\n- {other} | work: 1d\n- {title} | work: 9d"
  expect complaint("{lines}\n- Report | work: 1d | after: {title}")
    == "4: 'after:' would split up '{title}' from line 3, so give that an 'id:' without a comma or a plus"
}

test "a line that spells a task's name waits for that task, or is refused" {
  name = each("A", "Z")
    + each("", ", B", ",b", " , Á", " + 2d", "+2 days", "++")
    + each("", ", C", " + 1d", " Z")
  named = each("{name} | work: 9d", "Long | work: 9d | id: {name}")
  after = each("", "C, ") + name.lower_ascii() + each("", " + 3d", ", B")
  waiter = each("- Last | work: 1d", "presentation: Last | on: 2027-04-01")
  others = "- A | work: 1d\n- B | work: 1d\n- C | work: 1d"
  project = project_of("{others}\n- {named}\n{waiter} | after: {after}") catch _ {
    // Only a name that's used twice, or that has a separator, needs an id.
    expect name == "A" or name.has(',') or name.has('+')
    return
  }

  links = project.presentations.first()?.after else task_called(project, "Last").after
  expect links.any(link => project.tasks[link.from].work == 9)
}

test "a name with a comma or a plus doesn't stop its parts from being named another way" {
  after = each("Test, Design", "Design + 1d, Test", "Design + 3 days", "both, late")
  expect complaint("""
    - Design | work: 1d
    - Test | work: 1d
    - Design, test | work: 1d | id: both
    - Design + 3d | work: 1d | id: late
    - Report | work: 1d | after: {after}
    """)
    == "accepted"
}

test "a circle is refused, even through a summary" {
  expect complaint("- A | work: 1d | after: B\n- B | work: 1d | after: A")
    == "1: these tasks wait for each other: 'A' after 'B' after 'A'"
  expect complaint("- A\n  - B | work: 1d | after: A")
    == "2: these tasks wait for each other: 'B' after 'B'"
  expect complaint("- A | after: B\n  - B | work: 1d")
    == "2: these tasks wait for each other: 'B' after 'B'"
}

expect slug_of("../María José O'Higgins") == "maria-jose-o-higgins"

// Whether a task with this owner goes to this student. If it doesn't, it has to be refused.
fn is_taken_for(owner: Str, student: Str) -> Bool {
  project = project_of("- A | work: 1d | owner: {owner}\nteam: {student}") catch mistake {
    expect mistake.line == 1 and mistake.message.ends_with("isn't on a 'team:' line")
    return false
  }

  expect project.tasks[0].owners.map(at => project.students[at].name) == [student]
  true
}

const hyphens_apostrophes_and_stops = "-\u{2010}\u{2011}－'‘’＇.．"

test "every other sign in Unicode has to be in both spellings of a name" {
  set_time_limit(120s)
  for code in 0..0x20000 {
    c = Char.of(u32(code)) else continue
    if not unicode.is_punctuation_or_symbol(c) or c is ',' | '|' { continue }
    signed = "Eva {c} Luz"
    is_forgiven = hyphens_apostrophes_and_stops.contains("{c}")
    expect is_taken_for(signed, "Eva Luz") == is_forgiven
    expect is_taken_for("Eva Luz", signed) == is_forgiven
    expect is_taken_for("ÉVA{c}luz", signed)
  }
}

test "two spellings need the same signs, in the same places" {
  names: [Str] = [
    "Eva & Luz Paz", "Eva Luz & Paz", "Eva / Luz Paz", "Eva && Luz Paz", "Eva &/ Luz Paz",
    "Eva /& Luz Paz", "& Eva Luz Paz", "Eva Luz Paz &", "Eva Luz Paz²", "Eva Luz Paz",
  ]
  owner = each(names)
  student = each(names)
  expect is_taken_for(owner, student) == (owner == student)
  expect complaint("team: {student}, {owner}\n- A | work: 1d").contains("can't be told from")
}

test "case, accents, spacing, hyphens, apostrophes and full stops are forgiven" {
  gap = each(" ", "  ", "\u{a0}", "\u{200b}", "-", " - ", ". ")
  surname = each("O'Neil", "o’néil", "O NE\u{301}IL.", "O\u{2bc}Neil")
  expect is_taken_for("jean{gap}LUC {surname}", "Jean-Luc O'Neil")
  expect not is_taken_for("JeanLuc {surname}", "Jean-Luc O'Neil")
}

test "names that differ in a vowel sign are different students, in any script" {
  (letter, vowels) = each(
    ("क", "\u{93e}\u{93f}\u{940}\u{941}\u{942}\u{947}\u{948}\u{94b}\u{94c}"),         // Devanagari
    ("ক", "\u{9be}\u{9bf}\u{9c0}\u{9c1}\u{9c2}\u{9c7}\u{9c8}\u{9cb}\u{9cc}"),         // Bengali
    ("க", "\u{bbe}\u{bbf}\u{bc0}\u{bc1}\u{bc6}\u{bc7}\u{bca}\u{bcb}\u{bcc}"),         // Tamil
    ("ก", "\u{e30}\u{e31}\u{e32}\u{e33}\u{e34}\u{e35}\u{e36}\u{e37}\u{e38}\u{e39}"),  // Thai
    ("ក", "\u{17b6}\u{17b7}\u{17b8}\u{17b9}\u{17bb}\u{17bc}\u{17bd}\u{17c1}"),        // Khmer
    ("ཀ", "\u{f72}\u{f74}\u{f7a}\u{f7c}"),                                            // Tibetan
    ("\u{628}", "\u{64b}\u{64c}\u{64d}\u{64e}\u{64f}\u{650}\u{670}"),                 // Arabic
    ("\u{5d1}", "\u{5b0}\u{5b4}\u{5b5}\u{5b6}\u{5b7}\u{5b8}\u{5b9}\u{5bb}"),          // Hebrew
  )
  ending = each("", letter)
  signs: List<Text> = vowels.char_list().map(c => "{c}") + [""]
  names = signs.map(sign => "{letter}{sign}{ending}")
  for student in names {
    for owner in names { expect is_taken_for(owner, student) == (owner == student) }

    // Some vowel signs can be typed in two parts.
    expect is_taken_for(unicode.nfd(student), student)
  }

  expect complaint("team: {names.join(", ")}\n- A | work: 1d") == "accepted"
}

expect complaint("- A | work: 1d\nteam: \u{940}") == "2: '\u{940}' isn't a name"
