# taskcharts

Turns a team's outline of tasks into planning charts that all tell the same story. It works out each
task's earliest and latest working days, finds the chain that can't slip, and says whether each
presentation can be reached. Once work is under way, it plans the rest from a status date.

    stet build -o tmp/taskcharts
    tmp/taskcharts examples/fog-collector.txt --out tmp/charts

It prints a summary: the chain, any other tasks that lead up to it, each presentation's verdict, the
set dates that are missed, the weeks in which a student is overbooked or has tasks that overlap, and the
unfinished tasks without an owner. It also writes these files in the `--out` folder, which is `charts`
by default. Open them in a browser to read or print them.

| File | What it shows |
|-|-|
| `timeline.svg` | A bar for each task and summary, with exams, holidays and presentations |
| `dependencies.svg` | What waits for what, with the chain that can't slip in color |
| `breakdown.html` | The numbered work breakdown, with earliest and latest days |
| `student-NAME.html` | One student's deadlines, and the weeks in which they're overbooked |

**Each run replaces the charts, even one that you've edited in place.** To keep your edits, save them
under another name. A file that another program saves under a chart's name during a run may be lost.

It exits with 0 if all is well, 1 if the charts were written but a presentation is unreachable, 2 if
the outline or the command line has a mistake, and 3 if the charts couldn't be saved.

## The outline

```
# A line that starts with # is a comment.
project: Footbridge
start: 2027-03-15
team: Ana, José
workdays: Mon, Tue, Wed, Thu, Fri, Sat

holiday: Good Friday | on: 2027-03-26
exams: Midterms | on: 2027-04-05 to 2027-04-10
presentation: First review | on: 2027-04-23 | after: Build

- Design | owner: Ana
  - Site survey | work: 3 days | owner: Ana, José
  - Drawings, to scale | work: 5 days | after: Site survey | id: drawings
- Build | owner: José | after: Design
  - Order steel | work: 1 day
  - Assemble | work: 4 days | after: drawings, Order steel + 10 days
```

It's a UTF-8 text file, and needs `project:`, `start:` and one task. `workdays:` is Monday to Friday
if you leave it out. A task starts with a dash, and is a *summary* if others are indented under it.

- `work:` is in whole working days. A summary has none of its own.
- `owner:` names members of the `team:`. On a summary, it covers the subtasks that name nobody.
- `after:` names prerequisites, and `+ 10 days` adds a wait in calendar days. Naming a summary means
  all of its subtasks, and an `after:` on a summary holds for each of them.
- `starts:` sets the date on which a task starts, as described below.
- `id:` gives a task another name, for a title that's long, is used twice, or has a comma or a plus.

Each of these needs a `|` before it. So that a forgotten bar can't go unnoticed, no title, id or other
name on a task's line may contain `after:`, `owner:`, `starts:`, `done:` or `begun:`, and no
presentation's name may contain `after:`. That holds in any case and with spaces before the colon, so
"Before and after: photos" has to be reworded. It's fine if a letter or a digit comes just before the
word, as in `Landowner:`.

**Only a comma separates owners.** In an owner's name, case and accents are forgiven, and so is whether
spaces, hyphens, apostrophes (straight or curly) or full stops come between its words. So
`jean luc O’Néil` is Jean-Luc O'Neil, though `JeanLuc ONeil` isn't. Any other sign has to be the same as
on the `team:` line, so `María & José` is refused even if there's a María José. Two students whose names
differ only in case, accents or punctuation are refused too. A vowel sign isn't an accent, so राम and रीमा
are different students.

Exams or a holiday that end before the project's start are refused, which catches last year's dates.
**A year that's too late goes unnoticed,** since they may come after the finish.

## Setting a task's date

A task starts as soon as it can. To wait for a lab, or to move it out of an overbooked week, write:

```
- Load test | work: 2d | after: Survey | starts: 2027-03-29
```

It then starts on that date, or on the next working day if that isn't one, and what waits for it
follows. Every chart shows the date with the task, as `set for 29 Mar`.

- **Prerequisites come first.** If they and their waits aren't over by that date, the task starts as
  soon as they are.
- A task *misses* its date if its earliest start is later than the first working day on or after it.
  Every chart that shows the task then says `set for 29 Mar, MISSED`, and the summary warns
  `2 Load test misses its set date: set for 29 Mar, starts 31 Mar`. That changes no day, slack, verdict
  or exit code.
- Latest days and slack are worked out as for any other task, so the date is no deadline.
- If the date makes the task start later than it otherwise would, "Leading up to it" and a chain to
  blame go back no further, and its row to blame says `from its set date`.
- In an update, the date has no effect and isn't shown if the task is done or begun. Any other task
  misses a date before the status date, unless no working day goes by between that and its start.

`starts:` takes one date, which can't be before the project's start. It can't go on a summary.

## An update for a review

Add a `status:` date, which is the day when work resumes, and report what happened before it.

```
project: Footbridge
start: 2027-03-15
team: Ana, José
status: 2027-03-24

presentation: Site report | on: 2027-03-19 | after: Survey
presentation: Demo | on: 2027-04-06 | after: Build

- Survey | work: 3d | owner: Ana | done: 2027-03-15 to 2027-03-18
- Drawings | work: 5d | owner: Ana | after: Survey | begun: 2027-03-19 | left: 4d
- Build | work: 3d | owner: José | after: Drawings
```

That prints:

```
Footbridge
Starts Mon 15 Mar 2027, earliest finish Thu 1 Apr 2027
Status on Wed 24 Mar 2027: 1 done, 1 begun, 1 not begun

The chain that can't slip:
  2 Drawings  19 Mar – 29 Mar  can't slip
  3 Build     30 Mar – 1 Apr   can't slip

Site report, Fri 19 Mar 2027: past, with its work ready.
Demo, Tue 6 Apr 2027: reachable, with 2 working days to spare.

The charts are in: charts
```

- `done:` gives the days that a task took, or one date. It keeps them whatever its `work:`, and waits
  count from its real end.
- `begun:` and `left:` go together. The task runs from that date until it has had its working days
  left, counted from the status date. Its latest days and slack are those of the days left.
- Other tasks start no sooner than the status date, and the students' weeks begin there.
- A presentation before the status date is past. It's no longer a deadline, and doesn't affect the
  exit code.

Report progress on tasks, and not on summaries. A reported date may be any day, even a blocked one,
from the start until the day before the status date. A task can't be reported as starting before its
prerequisites and their waits were over, so if that's what happened, change its `after:`.

The timeline marks the status date. Work before it is green, as are the diagram's done boxes, and
every chart shows a begun task's days left.

## What's proved

These rules hold for every outline that's accepted. The proofs begin once its lines have been read,
and end at the days and verdicts that the charts are drawn from. **These jobs are only tested:** reading
the lines, deciding which outlines to refuse, telling who is on the team and whether two spellings are
the same name, and printing and drawing the results.

The plan follows the outline:

- Each item without subtasks is one task, with the work, set date and progress on its line.
- A summary has all the tasks under it, at any depth, and no others.
- A task waits for just what its own `after:` and those of the summaries above it name, with the
  longest wait given. A presentation waits for just what its `after:` names. Naming a summary means all
  of its tasks, and an unknown name is never accepted.
- A task's owners are the students who match the names on its line, or else on the nearest summary
  that has any.
- None of the plan's exams or holidays ends before the project's start.

Earliest and latest days:

- No task starts before its prerequisites and their waits are over, on its earliest or latest days.
  The one exception is that a late task's latest days may be too soon for a prerequisite that's done.
  For the dates that you report, this rule is checked on every run.
- Every unfinished task gets exactly its working days, or its days left, whatever the presentation
  dates. Days off, exams and holidays never count.
- A task that isn't done or begun has its earliest start on the first working day allowed by the
  project's start, the status date, its prerequisites, their waits and its set date. So it never starts
  before its set date, but may start after it.
- An unfinished task's latest days can't be later without delaying the finish, or missing a
  presentation that isn't past.
- A done task keeps its reported days, and a begun task its reported start. No work that's left has
  earliest days before the status date.
- A summary's days span exactly its subtasks'.
- Reporting progress that went exactly as first planned moves no earliest days. Setting a task for the
  date on which it would start anyway changes no days, slack or finish. Both proofs assume that the rest
  of the outline is read as before. That's only tested, as is that such a date changes no printed line,
  apart from the warning for a missed date that it replaces.

Slack, and the chain that can't slip:

- A task's slack, or its lateness, is the working days between the earliest and latest starts of the
  work that it has left. A summary has the least slack of its unfinished tasks, or is done if they're
  all done.
- The chain has just the unfinished tasks that have no slack or are late. It's never empty until all
  tasks are done.
- "Leading up to it" has just the other tasks that hold up the chain, directly or through each other.
  A prerequisite *holds up* a task that starts on the first working day after it and its wait.
- Following what holds up a task in the chain always leads back, through those two lists, to a task
  that nothing holds up. That's one that is done or begun, starts on the first working day from the
  status date (or from the start, without one), or is put off by its set date.
- A task counts as *put off* just when its set date makes it start later than it otherwise would.
- A task counts as *missing* its set date just when it's neither done nor begun, and starts later than
  the first working day on or after that date. Saying so in the summary and the charts is only tested.

Presentations:

- A presentation is unreachable just when it isn't past, and some work or wait that it needs isn't over
  by the day before.
- The chain to blame leads to it from a task that nothing holds up. That chain loses no working day
  except in its waits, and has only tasks that are late or done.
- If no presentation is unreachable, no task is late, and no latest days come before the earliest.
- A reachable presentation has "all its work done" just when every task that it names is done.
  Otherwise, any one task that it waits for, directly or through others, can put off the work it has left
  by the days to spare without missing it, and one of them can't start a working day later. So the tasks
  that it doesn't wait for never affect that number. Two tasks can't always share those days.
- A past presentation is "without" just those of its tasks that weren't over, with their waits, by the
  day before.

Students' weeks:

- A student's weeks run from the status date (or from the start, without one) to the finish. A week
  counts as overbooked just when their tasks, on their earliest days, need more working days than it
  has. Warning them of it, and finding tasks that overlap, are only tested.

There's also one proof about saving the charts:

- A file is only replaced or removed after a check that this command wrote it. The check itself is only
  tested, and doesn't notice another program saving the file just afterward.

## What's checked as it runs

- Tasks are put in an order where each comes after its prerequisites, every summary has a task, and
  no span ends before it begins. A bug there would stop the command before it wrote anything.
- So would accepting a reported date outside the start and the status date, or one that's before a
  prerequisite and its wait were over. That these are refused with the right line is only tested.

## What's only tested

Generated projects have nested summaries, prerequisites on summaries and naming them, four kinds of
working week, long and overlapping breaks, and several presentations, both made and missed. Some are
updates, with tasks that are done or begun and presentations that are past. Some have set dates,
before, on and after the days when their tasks would start anyway. Each has to be accepted, and what's
written for it is read back and compared with a day-by-day model:

- The timeline's bars and their colors, latest days, diamonds, shaded days and status date, going by
  the dates along its top.
- The diagram's boxes, and each arrow's ends, wait and color.
- Every cell of the breakdown and the sheets, including the numbering and how a week is marked.
- The status line, the presentations and the chains to blame, in every chart and in the summary.
- Which set dates each chart shows, which of them it and the summary call missed, and which rows to
  blame say `from its set date`.
- The printed rows of the chain and of the tasks that lead up to it, each once and in order, and the
  tasks that are on nobody's sheet.
- That the summary names a student's overbooked and overlapping weeks just as their sheet does.
- That any one task can lose a presentation's days to spare, and that one more day can miss it.
- That a holiday from the finish to the calendar's end changes no verdict or days to spare.
- That reporting the planned progress, on any status date up to the finish, moves no earliest days.

Other tests cover:

- Parsing, how names are matched without case or accents, who is on the team, the messages for
  mistakes, and the exit codes.
- Each of Unicode's punctuation marks and symbols is either forgiven in an owner's name, as above, or has
  to be in both spellings. Names that differ in a vowel sign are told apart, in eight scripts.
- A title with a comma or a plus is never taken for other tasks, if `after:` has it with the same
  spacing.
- A forgotten bar before `after:`, `owner:`, `starts:`, `done:`, `begun:` or `left:` is refused.
- Boxes in the diagram don't overlap each other, or the lanes that long arrows take. The label of a
  wait fits between the arrows into its box.
- Two runs at once don't mix their charts, and running again mends a folder after a crash or a disk
  failure.

Nothing checks how the charts look in a browser or on paper.
