import ./helpers { complaint, project_of }
import ./model { Model, Need, Sample, number_in }

fn task_called(project: Project, title: Str) -> Task {
  project.tasks.first_where(task => task.title == title) else panic("it's in the outline")
}

fn described(project: Project, after: [Link]) -> List<Text> {
  after.map(link => "{project.tasks[link.from].title}+{link.wait}").sorted()
}

fn waits_of(project: Project, title: Str) -> List<Text> {
  described(project, task_called(project, title).after)
}

const nested = """
  - Build | after: diseno + 1 day | owner: ana
    - Frame | work: 1d | after: Draw + 3 days
    - Finish
      - Paint | work: 1d | owner: JOSE, José
  - Diseño
    - Draw | work: 1d
    - Check, twice | work: 1d | id: check
  - Report | work: 1d | after: check
  """

test "items are numbered as they're nested" {
  project = project_of(nested)
  expect project.rows.map(row => row.number) == ["1", "1.1", "1.2", "1.2.1", "2", "2.1", "2.2", "3"]
  expect project.rows[0].tasks.map(at => project.tasks[at].label()) == ["1.1 Frame", "1.2.1 Paint"]
}

test "a summary's prerequisites and owners pass to the tasks below it" {
  project = project_of(nested)
  expect waits_of(project, "Frame") == ["Check, twice+1", "Draw+3"]
  expect waits_of(project, "Paint") == ["Check, twice+1", "Draw+1"]
  expect waits_of(project, "Report") == ["Check, twice+0"]
  expect task_called(project, "Frame").owners == [0]
  expect task_called(project, "Paint").owners == [1]
  expect task_called(project, "Draw").owners == []
}

test "an owner passes down any number of levels, until a nearer one is named" {
  project = project_of("""
    - Build | owner: Ana
      - Deck
        - Planks
          - Saw | work: 1d
      - Rails | owner: José
        - Posts
          - Drill | work: 1d
    """)

  expect task_called(project, "Saw").owners == [0]
  expect task_called(project, "Drill").owners == [1]
}

fn longest_waits(waits: [Need]) -> List<Text> {
  model.longest(waits).map(need => "T{need.pick}+{need.wait}").sorted()
}

test "the rows, owners and links are the model's" (sample: Sample) {
  slow = Model(sample)
  project = resolve(outline.parse(slow.outline()))
  expect project.rows.map(row => number_in(row.title)) == slow.outline_order()
  for row in project.rows {
    at = number_in(row.title)
    expect row.number == slow.number(at) and row.depth == slow.lineage(at).size - 1
    expect row.tasks.map(task => number_in(project.tasks[task].title)).sorted()
      == slow.items[at].tasks
  }

  for task in project.tasks {
    item = slow.items[number_in(task.title)]
    expect task.owners.map(owner => project.students[owner].name) == item.owners
    expect described(project, task.after) == longest_waits(item.waits)
  }

  expect project.presentations.map(event => (event.title, described(project, event.after)))
    == slow.reviews_by_day().map(review => (review.title, longest_waits(review.waits)))
}

test "a name has to mean exactly one thing" {
  expect complaint("- A | work: 1d | after: B") == "1: no task is called 'B'"
  expect complaint("- A | work: 1d\npresentation: P | on: 2027-04-01 | after: B")
    == "2: no task is called 'B'"
  expect complaint("- A | work: 1d\n- a | work: 1d") == "accepted"
  expect complaint("- A | work: 1d\n- B | work: 1d | id: a\n- C | work: 1d | after: A")
    == "3: 'A' is on lines 1 and 2, so give one an 'id:' and use that"
  expect complaint("- A | owner: Anna\n  - B | work: 1d | owner: Ana")
    == "1: 'Anna' isn't on a 'team:' line"
  expect complaint("- A | work: 1d\nteam: Peña, pena")
    == "2: 'pena' can't be told from 'Peña', so add a surname"
  expect complaint("- A | work: 1d\nteam: ..") == "2: '..' isn't a name"
}

test "a title with a comma or a plus isn't taken for other tasks" {
  (title, other) = each(("Design, test", "Test"), ("Design + 3d", "Print"))
  lines = "- Design | work: 1d\n- {other} | work: 1d\n- {title} | work: 9d"
  expect complaint("{lines}\n- Report | work: 1d | after: {title}")
    == "4: 'after:' would split up '{title}' from line 3, so give that an 'id:' without a comma or a plus"
}

test "a line that spells a task's name waits for that task, or is refused" {
  name = each("A", "Z")
    + each("", ", B", ",b", " , Á", " + 2d", "+2 days", "++")
    + each("", ", C", " + 1d", " Z")
  named = each("{name} | work: 9d", "Long | work: 9d | id: {name}")
  after = each("", "C, ") + name.lower_ascii() + each("", " + 3d", ", B")
  waiter = each("- Last | work: 1d", "presentation: Last | on: 2027-04-01")
  others = "- A | work: 1d\n- B | work: 1d\n- C | work: 1d"
  project = project_of("{others}\n- {named}\n{waiter} | after: {after}") catch _ {
    // Only a name that's used twice, or that has a separator, needs an id.
    expect name == "A" or name.has(',') or name.has('+')
    return
  }

  links = project.presentations.first()?.after else task_called(project, "Last").after
  expect links.any(link => project.tasks[link.from].work == 9)
}

test "a name with a comma or a plus doesn't stop its parts from being named another way" {
  after = each("Test, Design", "Design + 1d, Test", "Design + 3 days", "both, late")
  expect complaint("""
    - Design | work: 1d
    - Test | work: 1d
    - Design, test | work: 1d | id: both
    - Design + 3d | work: 1d | id: late
    - Report | work: 1d | after: {after}
    """)
    == "accepted"
}

test "a circle is refused, even through a summary" {
  expect complaint("- A | work: 1d | after: B\n- B | work: 1d | after: A")
    == "1: these tasks wait for each other: 'A' after 'B' after 'A'"
  expect complaint("- A\n  - B | work: 1d | after: A")
    == "2: these tasks wait for each other: 'B' after 'B'"
  expect complaint("- A | after: B\n  - B | work: 1d")
    == "2: these tasks wait for each other: 'B' after 'B'"
}
