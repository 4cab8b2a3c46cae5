// Runs the real main on a simulated machine. The tests here are of the command's main job. Those of
// one subject, such as refusals or set dates, are in that module's tests, and use these helpers.
import server/scenarios { CommandResult, read_file, run_command, write_file }
import ./helpers { between, table_rows, texts_in }

pub const three_tasks = """
  - Order | work: 1 day | owner: Ana
  - Draw | work: 2 days | owner: José
  - Build | work: 3 days | owner: Ana | after: Draw, Order + 7 days
  """

const usual_team = "Ana, José"

// Returns an outline in which these lines start at line 4.
pub fn footbridge(lines: Str, team: Str = usual_team) -> Text {
  "project: Footbridge\nstart: 2027-03-15\nteam: {team}\n{lines}\n"
}

// Runs the scene on a new machine, which has that outline in plan.txt.
pub fn with_outline(lines: Str, team: Str = usual_team, scene: fn()) {
  scenarios.run(main, autostart: false, () => {
    write_file("plan.txt", footbridge(lines, team))
    scene()
  })
}

pub fn check_printed(lines: Str, stdout: Str, exit_code: Int = 0, team: Str = usual_team) {
  with_outline(lines, team, () => {
    expect run_command("plan.txt") == CommandResult { exit_code, stdout }
  })
}

// Checks that nothing is written, too. `complaint` has the line's number and the message.
pub fn check_refused(lines: Str, complaint: Str, team: Str = usual_team) {
  with_outline(lines, team, () => {
    expect run_command("plan.txt") == refusal("plan.txt:{complaint}")
    expect read_file("charts/timeline.svg") is none
  })
}

pub fn refusal(message: Str, exit_code: u8 = 2) -> CommandResult {
  CommandResult { exit_code, stderr: "taskcharts: {message}\n" }
}

pub fn read_sheet(slug: Str) -> Text {
  read_file("charts/student-{slug}.html") else panic("everyone has a sheet")
}

// Returns the tasks among a sheet's deadlines, as in "1 Order, 3 Build".
pub fn tasks_on(sheet: Str) -> Text {
  deadlines = table_rows(between(sheet, "<h2>Deadlines", "<h2>Weeks"))
  deadlines.map(row => "{row.cut('|').0}").join(", ")
}

test "prints the chain that can't slip" with scenarios {
  lines = "{three_tasks}\npresentation: Demo | on: 2027-03-29 | after: Build"
  stdout = """
    Footbridge
    Starts Mon 15 Mar 2027, earliest finish Thu 25 Mar 2027

    The chain that can't slip:
      1 Order  15 Mar           can't slip
      3 Build  23 Mar – 25 Mar  can't slip

    Demo, Mon 29 Mar 2027: reachable, with 1 working day to spare.

    The charts are in: charts

    """
  check_printed(lines, stdout)
}

test "plans a six-day week, and writes the charts in the folder that's named" with scenarios {
  lines = """
    workdays: Mon, Tue, Wed, Thu, Fri, Sat
    - Diseño | owner: ana
      - Survey | work: 3 days
      - Drawings, to scale | work: 4 days | after: SURVEY | id: planos
    - Build | work: 5 days | owner: Jose | after: diseno + 4 days
    presentation: Drawings review | on: 2027-03-26 | after: Planos
    """
  stdout = """
    Footbridge
    Starts Mon 15 Mar 2027, earliest finish Thu 1 Apr 2027

    The chain that can't slip:
      1.1 Survey              15 Mar – 17 Mar  can't slip
      1.2 Drawings, to scale  18 Mar – 22 Mar  can't slip
      2 Build                 27 Mar – 1 Apr   can't slip

    Drawings review, Fri 26 Mar 2027: reachable, with 3 working days to spare.

    The charts are in: review

    """
  with_outline(lines, () => {
    expect run_command("plan.txt --out review") == CommandResult { stdout }
    expect read_file("review/timeline.svg") is not none
    expect read_file("charts/timeline.svg") is none
  })
}

test "an unreachable presentation is shown with its chain" with scenarios {
  with_outline("{three_tasks}\npresentation: Demo | on: 2027-03-25 | after: Build", () => {
    ran = run_command("plan.txt")
    expect ran.exit_code == 1
    expect ran.stdout.ends_with("""
      Demo, Thu 25 Mar 2027: UNREACHABLE before Fri 26 Mar 2027, because of this chain:
        1 Order: 1 day, 15 Mar, then a wait of 7 days
        3 Build: 3 days, 23 Mar – 25 Mar

      The charts are in: charts

      """)

    for name in ["timeline.svg", "dependencies.svg", "breakdown.html", "student-jose.html"] {
      chart = read_file("charts/{name}") else panic("it's written all the same")
      expect texts_in(chart).last_items(4)[..3] == [
        "Demo, Thu 25 Mar 2027: UNREACHABLE before Fri 26 Mar 2027, because of this chain:",
        "1 Order: 1 day, 15 Mar, then a wait of 7 days",
        "3 Build: 3 days, 23 Mar – 25 Mar",
      ]
    }
  })
}

test "overbooked weeks and tasks without an owner are pointed out" with scenarios {
  with_outline("{three_tasks}\n- Read | work: 5d | owner: Ana\n- Sweep | work: 1d", () => {
    expect run_command("plan.txt").stdout
      .contains("\nAna is overbooked: 15 Mar – 21 Mar\nOn nobody's sheet: 5 Sweep\n")
  })
}

test "weeks in which a student's tasks overlap follow their overbooked ones" with scenarios {
  lines = """
    - Survey | work: 5d | owner: Ana
    - Permits | work: 1d | owner: Ana, José
    - Soil test | work: 2d | owner: José
    - Drawings | work: 3d | owner: Ana, José | after: Survey
    - Budget | work: 2d | owner: Ana, José | after: Survey
    - Poster | work: 1d
    """
  stdout = """
    Footbridge
    Starts Mon 15 Mar 2027, earliest finish Wed 24 Mar 2027

    The chain that can't slip:
      1 Survey    15 Mar – 19 Mar  can't slip
      4 Drawings  22 Mar – 24 Mar  can't slip

    Ana is overbooked: 15 Mar – 21 Mar
    Ana has tasks that overlap: 22 Mar – 28 Mar
    José has tasks that overlap: 15 Mar – 21 Mar, 22 Mar – 28 Mar
    On nobody's sheet: 6 Poster

    The charts are in: charts

    """
  check_printed(lines, stdout)
}

test "the outline's order settles ties in the chain, and orders unowned tasks" with scenarios {
  lines = """
    - Report | work: 1d | after: Slides
    - Drawings | work: 2d | owner: Ana
    - Budget | work: 2d | owner: Ana
    - Slides | work: 1d | after: Budget, Drawings
    presentation: Demo | on: 2027-03-17 | after: Drawings, Budget
    """
  stdout = """
    Footbridge
    Starts Mon 15 Mar 2027, earliest finish Thu 18 Mar 2027

    The chain that can't slip:
      2 Drawings  15 Mar – 16 Mar  can't slip
      3 Budget    15 Mar – 16 Mar  can't slip
      4 Slides    17 Mar           can't slip
      1 Report    18 Mar           can't slip

    Demo, Wed 17 Mar 2027: reachable, with 0 working days to spare.

    Ana has tasks that overlap: 15 Mar – 21 Mar
    On nobody's sheet: 1 Report, 4 Slides

    The charts are in: charts

    """
  check_printed(lines, stdout)
}

test "a student's file has their own name, tasks and warnings" with scenarios {
  lines = "team: Lucía\n- Read | work: 3d | owner: Lucía\n- Paint | work: 3d | owner: Lucía"
  with_outline("{three_tasks}\n{lines}", () => {
    expect run_command("plan.txt").exit_code == 0
    (file, name, tasks) = each(
      ("ana", "Ana", "1 Order, 3 Build"),
      ("jose", "José", "2 Draw"),
      ("lucia", "Lucía", "4 Read, 5 Paint"),
    )
    sheet = read_sheet(file)
    expect between(sheet, "<h1>", "</h1>") == "{name}: Footbridge"
    expect tasks_on(sheet) == tasks
    expect sheet.contains("OVERBOOKED") == (name == "Lucía")
  })
}

const readme: Str = embed "../README.md"
const first_example: Str = embed "../examples/footbridge.txt"

test "the examples in README.md print what it shows" with scenarios {
  blocks = readme.split_text("```\n").list()
  (marker, arguments) =
    each(("# A line that", "plan.txt --out tmp/charts"), ("\nstatus:", "plan.txt"))
  at = blocks.find_where(block => block.contains(marker)) else panic("it has that outline")
  stdout = blocks[at..].first_where(block => block.starts_with("Footbridge\n"))
    else panic("it shows what's printed")
  with_outline("", () => {
    write_file("plan.txt", blocks[at])
    expect run_command(arguments) == CommandResult { stdout }
  })
}

expect readme.contains(first_example)
