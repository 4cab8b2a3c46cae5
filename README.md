# taskcharts

Turns a team's outline of tasks into planning charts that all tell the same story. It works out each
task's earliest and latest working days, finds the chain that can't slip, and says whether each
presentation can be reached.

    stet build -o tmp/taskcharts
    tmp/taskcharts examples/fog-collector.txt --out tmp/charts

It prints a summary, and writes these files in the `--out` folder, which is `charts` by default.
Open them in a browser to read or print them.

| File | What it shows |
|-|-|
| `timeline.svg` | A bar for each task and summary, with exams, holidays and presentations |
| `dependencies.svg` | What waits for what, with the chain that can't slip in color |
| `breakdown.html` | The numbered work breakdown, with earliest and latest days |
| `student-NAME.html` | One student's deadlines, and the weeks in which they're overbooked |

It exits with 0 if all is well, 1 if the charts were written but a presentation is unreachable, 2 if
the outline or the command line has a mistake, and 3 if the charts couldn't be saved.

## The outline

```
# A line that starts with # is a comment.
project: Footbridge
start: 2027-03-15
team: Ana, José
workdays: Mon, Tue, Wed, Thu, Fri, Sat

holiday: Good Friday | on: 2027-03-26
exams: Midterms | on: 2027-04-05 to 2027-04-10
presentation: First review | on: 2027-04-23 | after: Build

- Design | owner: Ana
  - Site survey | work: 3 days | owner: Ana, José
  - Drawings, to scale | work: 5 days | after: Site survey | id: drawings
- Build | owner: José | after: Design
  - Order steel | work: 1 day
  - Assemble | work: 4 days | after: drawings, Order steel + 10 days
```

It's a UTF-8 text file, and needs `project:`, `start:` and one task. `workdays:` is Monday to Friday
if you leave it out. A task starts with a dash, and is a *summary* if others are indented under it.

- `work:` is in whole working days. A summary has none of its own.
- `owner:` names members of the `team:`. On a summary, it covers the subtasks that name nobody.
- `after:` names prerequisites, and `+ 10 days` adds a wait in calendar days. Naming a summary means
  all of its subtasks, and an `after:` on a summary holds for each of them.
- `id:` gives a task another name, for a title that's long, is used twice, or has a comma or a plus.

## What's proved

These hold for any network of tasks. Reading that network from the outline is only tested, and that
includes which tasks are under a summary, and what they inherit from it.

- No task starts before its prerequisites and their waits are over.
- Every task gets exactly its working days, whatever the presentation dates. Days off, exams and
  holidays never count.
- A task's earliest days can't be sooner, and its latest can't be later without delaying the finish
  or missing a presentation. If every presentation is reachable, the latest days never come before
  the earliest.
- A summary's days span exactly its subtasks'.
- A presentation is judged unreachable just when some work or wait that it needs isn't over by the day
  before. The chain that's blamed leads there from the project's start, and idles only in its waits.
- A week is judged overbooked just when the student's tasks need more working days than it has.
- A file is only removed after the check that this command wrote it. That check is only tested.

## What's only tested

- Slack, and so the chain that can't slip, is compared with a day-by-day model on generated projects.
- So are the bars that are drawn, and the earliest days and the verdicts that each chart shows.
- Boxes in the diagram don't overlap each other, or the lanes that long arrows take.
- The wording, including how a sheet marks a week, and the messages for mistakes.
- Your own files aren't overwritten, two runs at once don't mix their charts, and running again
  mends a folder after a crash or a disk failure.
