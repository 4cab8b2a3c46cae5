# taskcharts

This command is for a student team that has to hand in planning charts at every review. You keep one
outline of your tasks, and it turns that into a timeline, a dependency diagram, a work breakdown and a
sheet for each student, which all tell the same story. It works out each task's earliest and latest
working days, finds the chain of tasks that can't slip, and says whether you can make each presentation.

## A first run

This is the outline in `examples/footbridge.txt`:

```
# A line that starts with # is a comment.
project: Footbridge
start: 2027-03-15
team: Ana, José
workdays: Mon, Tue, Wed, Thu, Fri, Sat

holiday: Good Friday | on: 2027-03-26
exams: Midterms | on: 2027-04-05 to 2027-04-10
presentation: First review | on: 2027-04-23 | after: Build

- Design | owner: Ana
  - Site survey | work: 3 days | owner: Ana, José
  - Drawings, to scale | work: 5 days | after: Site survey | id: drawings
- Build | owner: José | after: Design
  - Order steel | work: 1 day
  - Assemble | work: 4 days | after: drawings, Order steel + 10 days
```

Build the command and run it, from the top of this project:

```
stet build -o tmp/taskcharts
tmp/taskcharts examples/footbridge.txt --out tmp/charts
```

It prints this summary, and exits with 0:

```
Footbridge
Starts Mon 15 Mar 2027, earliest finish Thu 15 Apr 2027

The chain that can't slip:
  2.2 Assemble  12 Apr – 15 Apr  can't slip

Leading up to it:
  1.1 Site survey         15 Mar – 17 Mar  can slip 6 days
  1.2 Drawings, to scale  18 Mar – 23 Mar  can slip 6 days
  2.1 Order steel         24 Mar           can slip 6 days

First review, Fri 23 Apr 2027: reachable, with 6 working days to spare.

The charts are in: tmp/charts
```

The summary also warns you of set dates that are missed, weeks in which a student is overbooked or has
tasks that overlap, and unfinished tasks that have no owner and so are on nobody's sheet. For a larger
plan, try `examples/fog-collector.txt`. That run exits with 1, because the team can't make its second
review.

The charts go in the `--out` folder, which is `charts` if you don't name one. Open them in a browser to
read or print them.

| File | What it shows |
|-|-|
| `timeline.svg` | A bar for each task and summary, with exams, holidays and presentations |
| `dependencies.svg` | What waits for what, with the chain that can't slip in color |
| `breakdown.html` | The numbered work breakdown, with earliest and latest days |
| `student-NAME.html` | One student's deadlines, and the weeks in which they're overbooked |

**Each run replaces the charts, even one that you've edited in place.** To keep your edits, save them
under another name. A run also removes the sheet of any student who isn't on the outline's team. So
**give each project its own folder,** since a second project removes the sheets of the first one's other
students without a word, even edited ones. A file that the command didn't write is left alone, unless
another program saves it under a chart's name in the middle of a run.

| Exit code | What it means |
|-|-|
| 0 | The charts were written, and no presentation is unreachable. |
| 1 | The charts were written, but a presentation is unreachable. |
| 2 | The outline or the command line has a mistake, and nothing was written. |
| 3 | The charts couldn't be saved, perhaps because a file of your own has a chart's name. |
| 101 | The charts were written, but the summary couldn't be printed. An unreachable presentation still gives 1. A bug that stops the command gives 101 too. |
| 141 | The charts were written, but the summary went to a pipe that was closed. |

## Writing the outline

The outline is a UTF-8 text file, and needs `project:`, `start:` and one task. `workdays:` is Monday to
Friday if you leave it out. Days off, exams and holidays are *blocked*, which means that nobody works on
them. A task starts with a dash, and is a *summary* if others are indented under it. Its line can have
these details, each after a `|`:

- `work:` is in whole working days. A summary has none of its own.
- `owner:` names members of the `team:`. On a summary, it covers the subtasks that name nobody.
- `after:` names prerequisites, and `+ 10 days` adds a wait in calendar days. Naming a summary means
  all of its subtasks, and an `after:` on a summary holds for each of them.
- `starts:` sets the date on which a task starts, as described below.
- `done:`, `begun:` and `left:` report progress in an update, which is described below too.
- `id:` gives a task another name, for a title that's long, is used twice, or has a comma or a plus.

So that a forgotten bar doesn't go unnoticed, no title, id or other name on a task's line may contain
`after:`, `owner:`, `starts:`, `done:` or `begun:`, and no presentation's name may contain `after:`. That
holds in any case and with spaces before the colon, so "Before and after: photos" has to be reworded.
It's fine if a letter or a digit comes just before the word, as in `Landowner:`. **A forgotten bar before
`work:`, `id:` or `left:` isn't looked for,** so `- A left: 1d | work: 1d` is a task called "A left: 1d".
You only hear of it if that leaves out something that's needed, such as a task's `work:`.

**Only a comma separates owners.** In an owner's name, case and accents are forgiven, and so is whether
spaces, hyphens, apostrophes (straight or curly) or full stops come between its words. So
`jean luc O’Néil` is Jean-Luc O'Neil, though `JeanLuc ONeil` isn't. Any other sign has to be the same as
on the `team:` line, so `María & José` is refused even if there's a María José. Two students whose names
differ only in case, accents or punctuation are refused too. A vowel sign isn't an accent, so राम and रीमा
are different students.

Exams or a holiday that end before the project's start are refused, which catches last year's dates.
**A year that's too late goes unnoticed,** since they may come after the finish.

## Reading the results

- A task's *slack* is the working days between its earliest and latest starts. A summary shows the least
  slack of its unfinished tasks, or "done" if it has none.
- *The chain that can't slip* has the unfinished tasks that have no slack, or are already too late for a
  presentation. Losing a day on one of them delays the finish or misses a presentation.
- A prerequisite *holds up* a task that starts on the first working day after it and its wait. Nothing
  holds up a task that has started already, starts as soon as work begins or resumes, or is put off by
  its set date. "Leading up to it" lists the other tasks that hold up the chain, directly or through each
  other.
- A presentation is *unreachable* if some work or wait in its `after:` isn't over by the day before. It's
  then shown with the chain to blame. Otherwise it has some *days to spare*, which any one task can lose
  without missing it, or it says "all its work done" if every task in its `after:` is done.
- A student is *overbooked* in a week if their tasks, on their earliest days, need more working days than
  the week has.

## Setting a task's date

A task starts as soon as it can. To wait for a lab, or to move it out of an overbooked week, write:

```
- Load test | work: 2d | after: Survey | starts: 2027-03-29
```

It then starts on that date, or on the next working day if that isn't one, and what waits for it
follows. Every chart shows the date with the task, as `set for 29 Mar`.

- **Prerequisites come first.** If they and their waits aren't over by that date, the task starts as
  soon as they are.
- A task *misses* its date if its earliest start is later than the first working day on or after it.
  Every chart that shows the task then says `set for 29 Mar, MISSED`, and the summary warns
  `2 Load test misses its set date: set for 29 Mar, starts 31 Mar`. That changes no day, slack, verdict
  or exit code.
- Latest days and slack are worked out as for any other task, so the date is no deadline.
- The date *puts off* the task if it makes it start later than it otherwise would. "Leading up to it"
  and a chain to blame then go back no further, and its row to blame says `from its set date`.
- In an update, the date has no effect and isn't shown if the task is done or begun. Any other task
  misses a date before the status date, unless no working day goes by between that and its start.

`starts:` takes one date, which can't be before the project's start. It can't go on a summary.

## An update for a review

Add a `status:` date, which is the day when work resumes, and report what happened before it.

```
project: Footbridge
start: 2027-03-15
team: Ana, José
status: 2027-03-24

presentation: Site report | on: 2027-03-19 | after: Survey
presentation: Demo | on: 2027-04-06 | after: Build

- Survey | work: 3d | owner: Ana | done: 2027-03-15 to 2027-03-18
- Drawings | work: 5d | owner: Ana | after: Survey | begun: 2027-03-19 | left: 4d
- Build | work: 3d | owner: José | after: Drawings
```

That prints:

```
Footbridge
Starts Mon 15 Mar 2027, earliest finish Thu 1 Apr 2027
Status on Wed 24 Mar 2027: 1 done, 1 begun, 1 not begun

The chain that can't slip:
  2 Drawings  19 Mar – 29 Mar  can't slip
  3 Build     30 Mar – 1 Apr   can't slip

Site report, Fri 19 Mar 2027: past, with its work ready.
Demo, Tue 6 Apr 2027: reachable, with 2 working days to spare.

The charts are in: charts
```

- `done:` gives the days that a task took, or one date. It keeps them whatever its `work:`, and waits
  count from its real end.
- `begun:` and `left:` go together. The task runs from that date until it has had its working days
  left, counted from the status date. Its latest days and slack are those of the days left.
- Other tasks start no sooner than the status date, and the students' weeks begin there.
- A presentation before the status date is past. It's no longer a deadline, and doesn't affect the
  exit code. If some of its tasks and their waits weren't over by the day before, it says "past, without"
  and names them.

Report progress on tasks, and not on summaries. A reported date may be any day, even a blocked one,
from the start until the day before the status date. A task can't be reported as starting before its
prerequisites and their waits were over, so if that's what happened, change its `after:`.

The timeline marks the status date. Work before it is green, as are the diagram's done boxes, and
every chart shows a begun task's days left.

## Limits to keep in mind

- **"Reachable" can rest on an overbooked student.** Tasks are never moved to relieve anyone, and the
  warnings about a student's weeks change no verdict or exit code.
- **A presentation without `after:` is never missed.** It's only a mark on the charts.
- **Two tasks can't always share the days to spare.** A delay to the first can move a wait past a weekend
  or an exam week, so two small delays may cost more than their sum.
- **Mending the chain to blame may not be enough.** Only the chain that ends last is blamed, though tasks
  on others that miss the presentation are marked late too. And once you shorten the chain, a set date may
  turn out to be in the way.
- **Keeping to a sheet's deadline can lose a lab booking.** A set date is no deadline for the tasks before
  it, so their latest days may be after it.
- **Some slips in typing are accepted.** `- Test 2after: Survey` is a title, since a digit comes just
  before the word. If there are tasks called "Model" and "Model + 3D", then `after: Model + 3d` is refused,
  but `after: Model+3d` waits for Model and then three days.
- **A very long plan is slow and hard to read.** A year that's mistyped by centuries can make a run take
  seconds, and on a timeline of over a year, a one-day task is only a speck.

## What's proved and what's only tested

`stet prove` checks the proofs, and `stet test --scripts` runs the tests.

These rules are **proved** for every outline that's accepted, from the point where its lines have been
read, up to the days and verdicts that the charts are drawn from:

- The plan has just the tasks, summaries, prerequisites, waits and owners that the outline gives. None of
  its exams or holidays ends before the start.
- No task starts before its prerequisites and their waits are over. The one exception is that a late
  task's latest days may be too soon for a prerequisite that's done.
- Every unfinished task gets exactly its working days, or its days left, and a blocked day never counts.
- A task that hasn't begun has its earliest start on the first working day that the project's start, the
  status date, its prerequisites and its set date allow. An unfinished task's latest days couldn't be any
  later without delaying the finish or missing a presentation that's still to come.
- The days that you report never move, and no work that's left has earliest days before the status date.
- A summary's days span exactly its subtasks' days.
- Slack, the chain, "Leading up to it", verdicts, days to spare, overbooked weeks, and set dates that are
  missed or put a task off, are all worked out as this page defines them.
- There's a chain that can't slip until all tasks are done. No task is late unless a presentation is
  unreachable, and every task in a chain to blame is late or done.
- You can always follow the chain, or a chain to blame, back to a task that nothing holds up.
- Reporting progress that went exactly as planned moves no earliest days, and setting a task for the day
  when it would start anyway moves no days at all. It's only tested that the rest of the outline is then
  read as before.

It's also proved that a file is only replaced or removed after a check that this command wrote it. The
check itself is only tested.

A few rules are **checked on every run** instead, so a bug there would stop the command before it wrote
anything. Each task is planned after its prerequisites, every summary has a task, and nothing ends before
it begins. The dates that you report lie between the start and the status date, and come after the
prerequisites and their waits.

These jobs are **only tested:**

- Reading the lines, choosing which outlines to refuse and with what message, and telling who is on the
  team and whether two spellings are the same student's name.
- Printing the summary and drawing the charts, which includes their warnings and finding tasks that
  overlap. The tests generate projects, read back what's written for them, and compare it with a separate
  model that goes through the days one at a time.
- The exit codes, and saving the charts when two runs happen at once or the disk fails.

Nothing checks how the charts look in a browser or on paper.
