import random
import ./helpers { complaint, during, on }
import ./model { Model, Sample }

test "reads every kind of line" {
  outline = parse("""
    # A comment
    Project: Bridge: phase 1
    start: 2027-03-01
    workdays: mon, Sat
    team: Ana,  José   Luis
    exams: Midterms | on: 2027-03-08 to 2027-03-12
    holiday: Good Friday | on: 2027-03-26

    - Pour #2 | work: 2 days | owner: Ana | after: Dig + 7d, Learn C++ | id: pour
    presentation: Review | on: 2027-04-01
    """)

  expect outline.title == "Bridge: phase 1" and outline.start == on("03-01")
  expect outline.calendar().workdays == [true, false, false, false, false, true, false]
  expect outline.team.map(member => member.name) == ["Ana", "José Luis"]
  expect outline.calendar().breaks.map(blocked => blocked.span)
    == [during("03-08", "03-12"), during("03-26", "03-26")]
  expect outline.presentations == [Event { line: 10, title: "Review", day: on("04-01"), after: [] }]
  expect outline.items == [
    Item {
      line: 9,
      parent: none,
      title: "Pour #2",
      id: "pour",
      work: 2,
      owners: ["Ana"],
      after: [
        Prerequisite { text: "Dig + 7d", name: "Dig", wait: 7 },
        Prerequisite { text: "Learn C++", name: "Learn C++", wait: 0 },
      ],
      starts: none,
      progress: :not_begun,
    },
  ]
}

test "indents nest tasks, with spaces or tabs, and as Windows saves them" {
  step = each("  ", "\t", "\u{a0}")
  outline = parse("\u{feff}- A\r\n{step}- B\r\n{step}{step}- C\r\n{step}- D\r\n- E\r\n")
  expect outline.items.map(item => item.parent else -1) == [-1, 0, 1, 0, -1]
}

test "a comment ends at a line break that was pasted from a word processor" {
  outline = parse("# From the syllabus\u{2028}exams: Midterms | on: 2027-03-08 to 2027-03-12")
  expect outline.calendar().breaks.size == 1
}

// These are all the line breaks that Unicode has.
const line_breaks: [Str] = ["\n", "\r\n", "\r", "\u{b}", "\u{c}", "\u{85}", "\u{2028}", "\u{2029}"]

test "an outline reads the same whichever way each of its lines ends" (sample: Sample) {
  // No line is quite empty, since a CR before it and an LF after it would be one break.
  lines = Model(sample).outline().lines().flat_map(line => ["# A comment", "{line} ", " "])
  var rng = random.new(sample.seed), mixed = ""
  for line in lines { mixed += "{line}{line_breaks[rng.below(line_breaks.size)]}" }
  expect parse(mixed) == parse(lines.join("\n"))
}

test "a mistake is reported with its line" {
  expect complaint("- A\n    - B\n  - C").starts_with("3: this task's indent doesn't line up")
  expect complaint("- A\n\t- B\n  - C").starts_with("3: this task's indent doesn't line up")
  expect complaint("\nDig | work: 1 day").starts_with("2: a line starts with '-' for a task")
  expect complaint("- | work: 1 day") == "1: a name or a value is missing"
  expect complaint("- A | afer: B")
    == "1: 'afer: B' isn't a detail of this line, which can have work: owner: after: starts: id: done: begun: left:"
  expect complaint("- A | after: B | after: C") == "1: 'after:' is given twice"
  expect complaint("- A | after:") == "1: 'after:' needs a value"
  expect complaint("- A | owner: Ana,") == "1: 'Ana,' has a comma too many"
  expect complaint("project: A | B") == "1: this line can't have a '|'"
  expect complaint("start: 2027-03-01\nstart: 2027-03-02") == "2: 'start:' is given twice"
  expect complaint("workdays: Lun") == "1: 'Lun' isn't one of Mon, Tue, Wed, Thu, Fri, Sat, Sun"
}

test "an outline that lacks a bar before 'after:', 'owner:', 'starts:' or progress is refused" (
  sample: Sample,
) {
  lines = Model(sample).outline().lines()
  for at, line in lines {
    for key in ["after:", "owner:", "starts:", "done:", "begun:", "left:"] {
      if not line.contains("| {key}") { continue }
      damaged = lines[..at].join("\n") + "\n" + line.replace("| {key}", key)
      expect complaint(damaged).starts_with("{at + 1}: ")
    }
  }
}

// Every place on a task's line where text can be typed, marked by a star.
const task_lines: [Str] = [
  "- *",
  "-* | work: 1d",
  "- A | id:*",
  "- A | owner: *",
  "- A | after: B, * + 2d",
  "- A | work: *",
]

const presentation_line = "presentation: * | on: 2027-04-01"

test "'after:', 'owner:', 'starts:', 'done:' or 'begun:' is never in a name, however it's spelled" {
  word =
    each("after", "AFTER", "owner", "oWnEr", "starts", "Starts", "done", "Done", "begun", "BEGUN")
  key = word.lower_ascii()
  before = each("", "B ", "B\u{a0}", "B (", "B,", "B_", "¿", "Note:", "Land{word}: B ", "✔\u{fe0f}")
  name = before + word + each(":", ":C", " : C", "\t\u{a0}: C")
  for line in task_lines + if key == "after" { [presentation_line] } else { [] } {
    expect complaint(line.replace("*", name)).starts_with("1: put a '|' before '{key}:', or reword")
  }
}

test "a name may have those words inside others, or without a colon" {
  word = each("after", "Owner", "starts", "done", "Begun")
  endings = ["Land", "3", "ñ", "n\u{303}", "橋", "٣"].map(before => "{before}{word}: B")
  for name in endings
      + ["{word}", "B: {word}", "{word} B: C", "{word}s: B", "B work: C id: D left: E"] {
    outline = parse("- {name} | id: {name}\n{presentation_line.replace("*", name)}")
    expect outline.items[0].title == name and outline.items[0].id == name
    expect outline.presentations[0].title == name
  }
}

test "a line that can't have one of those details may have it in its name" {
  expect parse("""
    project: Before and after: the owner: a study
    holiday: The day after: rest | on: 2027-04-02
    presentation: Meet the owner: demo | on: 2027-04-01
    presentation: Term starts: demo | on: 2027-04-01
    presentation: Work done: and begun: demo | on: 2027-04-01
    """) succeeds
}

test "a duration or a date is never guessed" {
  days = each("3", "1.5 days", "-2 days", "2 weeks", "days", "3D")
  expect complaint("- A | work: {days}")
    == "1: expected whole days, such as '3 days', but found '{days}'"
  expect complaint("- A | work: 0 days") == "1: a task takes at least 1 day"
  expect complaint("- A | after: B + 99999999999999999999d").ends_with("the whole calendar")
  expect complaint("start: 2027-02-30").starts_with("1: expected a date")
  expect complaint("exams: Finals").starts_with("1: the date is missing")
  expect complaint("exams: Finals | on: 2027-03-02 to 2027-03-01").ends_with("before it begins")
}

test "a task is done, or is begun and has days left, or neither" {
  expect parse("- A | done: 2027-03-02").items[0].progress == :done(during("03-02", "03-02"))
  expect parse("- A | left: 4 days | Begun: 2027-03-02").items[0].progress == :begun(on("03-02"), 4)

  extra = each("begun: 2027-03-01", "left: 1d", "begun: 2027-03-01 | left: 1d")
  expect complaint("- A | done: 2027-03-02 | {extra}")
    == "1: a task that's 'done:' can't have 'begun:' or 'left:'"
  expect complaint("- A | {each("begun: 2027-03-01", "left: 1d")}")
    .starts_with("1: 'begun:' and 'left:' go together")
  expect complaint("- A | begun: 2027-03-01 | left: 0d")
    == "1: a task with no days left is 'done:', not 'begun:'"
  expect complaint("- A | begun: 2027-03-01 to 2027-03-02 | left: 1d")
    .starts_with("1: expected a date")
}

test "a task is set for one date, and never for a range" {
  expect parse("- A | Starts : 2027-03-29").items[0].starts == on("03-29")

  dates = each("2027-03-29 to 2027-03-30", "2027-03-29 to 2027-03-29", "2027-03-29, 2027-03-30")
  expect complaint("\n- A | starts: {dates}")
    == "2: expected a date, such as 2027-03-15, but found '{dates}'"
}
