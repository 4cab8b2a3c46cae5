# taskcharts

Turns a team's outline of tasks into planning charts that all tell the same story. It works out each
task's earliest and latest working days, finds the chain that can't slip, and says whether each
presentation can be reached.

    stet build -o tmp/taskcharts
    tmp/taskcharts examples/fog-collector.txt --out tmp/charts

It prints a summary: the chain, any tasks with slack that lead up to it, each presentation's verdict,
the weeks in which a student is overbooked or has tasks that overlap, and the tasks without an owner.
It also writes these files in the `--out` folder, which is `charts` by default. Open them in a browser
to read or print them.

| File | What it shows |
|-|-|
| `timeline.svg` | A bar for each task and summary, with exams, holidays and presentations |
| `dependencies.svg` | What waits for what, with the chain that can't slip in color |
| `breakdown.html` | The numbered work breakdown, with earliest and latest days |
| `student-NAME.html` | One student's deadlines, and the weeks in which they're overbooked |

**Each run replaces the charts, even one that you've edited in place.** To keep your edits, save them
under another name. A file that another program saves under a chart's name during a run may be lost.

It exits with 0 if all is well, 1 if the charts were written but a presentation is unreachable, 2 if
the outline or the command line has a mistake, and 3 if the charts couldn't be saved.

## The outline

```
# A line that starts with # is a comment.
project: Footbridge
start: 2027-03-15
team: Ana, José
workdays: Mon, Tue, Wed, Thu, Fri, Sat

holiday: Good Friday | on: 2027-03-26
exams: Midterms | on: 2027-04-05 to 2027-04-10
presentation: First review | on: 2027-04-23 | after: Build

- Design | owner: Ana
  - Site survey | work: 3 days | owner: Ana, José
  - Drawings, to scale | work: 5 days | after: Site survey | id: drawings
- Build | owner: José | after: Design
  - Order steel | work: 1 day
  - Assemble | work: 4 days | after: drawings, Order steel + 10 days
```

It's a UTF-8 text file, and needs `project:`, `start:` and one task. `workdays:` is Monday to Friday
if you leave it out. A task starts with a dash, and is a *summary* if others are indented under it.

- `work:` is in whole working days. A summary has none of its own.
- `owner:` names members of the `team:`. On a summary, it covers the subtasks that name nobody.
- `after:` names prerequisites, and `+ 10 days` adds a wait in calendar days. Naming a summary means
  all of its subtasks, and an `after:` on a summary holds for each of them.
- `id:` gives a task another name, for a title that's long, is used twice, or has a comma or a plus.

Each of these needs a `|` before it. So that a forgotten bar can't go unnoticed, no title, id or other
name on a task's line may contain `after:` or `owner:`, and no presentation's name may contain
`after:`. That holds in any case and with spaces before the colon, so "Before and after: photos" has
to be reworded. It's fine if a letter or a digit comes just before the word, as in `Landowner:`.

## What's proved

The proofs begin once the outline's lines have been parsed, and end at the days and verdicts that the
charts are drawn from. They hold for every outline that's accepted, and don't say which ones are.

From the outline to the network of tasks:

- Each item without subtasks becomes one task, with the work that it was given.
- A summary has all the tasks under it, at any depth, and no others.
- A task waits for everything that its own line names, or a summary above it does, with the longest
  wait given, and for nothing else. So does a presentation. Naming a summary means all of its tasks,
  and a prerequisite that names nothing is never accepted.
- A task's owners are those on its own line, or else on the nearest summary that names any.
  Refusing an owner who isn't on the team is only tested.

From the network to the days:

- No task starts before its prerequisites and their waits are over, on its earliest or latest days.
- Every task gets exactly its working days, whatever the presentation dates. Days off, exams and
  holidays never count.
- A task's earliest days can't be sooner, and its latest can't be later without delaying the finish
  or missing a presentation.
- A task's slack, or its lateness, is the working days between its earliest and latest starts. The
  chain that can't slip has just the tasks with no slack or that are late, and is never empty.
- The tasks that lead up to the chain are just those with slack that hold up a task in the chain, or
  another of them. A prerequisite holds up a task that starts on the first working day after it and
  its wait. Every task in either list has no prerequisites, or is held up by another that's listed.
- A summary's days span exactly its subtasks', and it has the least of their slack.
- A presentation is judged unreachable just when some work or wait that it needs isn't over by the day
  before. The chain that's blamed leads there from the project's start, idles only in its waits, and
  has only late tasks.
- If every presentation is reachable, no task is late, and the latest days never come before the
  earliest.
- A presentation's days to spare are the least slack that its tasks would have if it were the only
  deadline.
- A week is judged overbooked just when the student's tasks need more working days than it has.

In the folder:

- A file is only replaced or removed after the check that this command wrote it. That check is only
  tested, and doesn't notice another program changing the file just afterward.

## What's checked as it runs

- Tasks are put in an order where each comes after its prerequisites, every summary has a task, and
  no span ends before it begins. A bug there would stop the command before it wrote anything.

## What's only tested

Generated projects have nested summaries, prerequisites on summaries and naming them, four kinds of
working week, long and overlapping breaks, and several presentations, both made and missed. Each has
to be accepted, and what's written for it is read back and compared with a day-by-day model:

- The timeline's bars, latest days, diamonds and shaded days, going by the dates along its top.
- The diagram's boxes, and each arrow's ends, wait and color.
- Every cell of the breakdown and the sheets, including the numbering and how a week is marked.
- The presentations and the chains to blame, in every chart and in the printed summary.
- The printed rows of the chain and of the tasks that lead up to it, each once and in order, and the
  tasks that are on nobody's sheet.
- That the summary names a student's overbooked and overlapping weeks just as their sheet does.
- That any one task can lose a presentation's days to spare, and that one more day can miss it.

Other tests cover:

- Parsing, how names are matched without case or accents, who is on the team, the messages for
  mistakes, and the exit codes.
- A title with a comma or a plus is never taken for other tasks.
- A forgotten bar before `after:` or `owner:` is refused.
- Boxes in the diagram don't overlap each other, or the lanes that long arrows take. The label of a
  wait fits between the arrows into its box.
- Two runs at once don't mix their charts, and running again mends a folder after a crash or a disk
  failure.

Nothing checks how the charts look in a browser or on paper.
