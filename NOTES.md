# Notes

## Rules that must always hold
1. No task starts before its prerequisites and their waiting periods are over, whatever date we set
   for it. Only a late task's latest days may reach back, and only over a prerequisite that's done.
2. Every unfinished task gets exactly the working days that we gave it, or said that it has left.
   Blocked days never count as work, and nothing is shortened to meet a date.
3. The earliest days of the work that's left are never before the status date or its set date, and
   otherwise can't be any sooner. Its latest days can't be any later.
4. Days that we report never move.
5. A summary bar spans exactly its subtasks.
6. A task's slack, or its lateness, is the working days between the earliest and latest starts of the
   work that it has left. A done task has neither.
7. From any task in the chain, we can follow what holds it up, through the two lists, back to a task
   that has no prerequisites, is done, is begun, starts on the first working day from the status
   date, or is put off by its set date.
8. If we can't make a presentation that isn't past, we're told, and shown the chain responsible.
9. Any one unfinished task can lose a presentation's "working days to spare" without missing it, and
   some task can't lose a day more. Tasks that it doesn't wait for never affect that number.
10. Reporting progress that went exactly as planned moves no task's earliest days.
11. Setting the date on which a task would start anyway moves no task's days, and changes no printed
    line, except that the warning goes if it replaces a date that was missed.
12. The summary and all the charts tell the same story. Wherever a task is shown, they say that it
    misses its set date just when it does.
13. Every week in which a student is overbooked is marked on their sheet, and no other is. The summary
    names a week as overbooked or overlapping just when the sheet does.
14. A task is only ever on the sheets of the students whom we named for it.
15. An `after:`, `owner:`, `starts:`, `done:` or `begun:` on a task's line is read as that detail, or
    is refused. It never becomes part of a name.
16. Writing the charts never costs us a file of our own.

## Other rules

### Reading the outline
- An outline with several mistakes gets one message, which needn't be about the first of their lines.
  It's for the first of these checks that fails:
  1. Each line can be read, from the top down.
  2. There's a `project:`, a `start:` and a task.
  3. No `after:` would split up a title or an id.
  4. The dates are in bounds: the status date, then exams and holidays, and then each task's.
  5. The students' names can be told apart.
  6. Each task has `work:`, and no summary has `work:`, progress or `starts:`.
  7. Each name in a task's `after:` means one thing, and no tasks wait for each other in a circle.
  8. The owners are on the team.
  9. No task is reported as starting before its prerequisites and their waits were over.
  10. Each name in a presentation's `after:` means one thing.
  11. The plan fits in the calendar, whose dates run from 0001-01-01 to 9999-12-26.
- Any of Unicode's line breaks ends a line, including those that Shift+Enter makes.
- Titles and ids match whatever their case and accents.
- An `after:` that spells out a title or an id, but would be split at a comma or a wait inside it, is
  refused. To mean the parts, write them in another order, or spell the wait another way.
- A sign that isn't forgiven has to be between the same words in both spellings of a student's name.
  A dash (– or —) isn't a hyphen, and ´ isn't an apostrophe. Invisible characters aren't signs.
- Hebrew and Arabic vowel points are vowel signs, so a student's name has to have the same ones each
  time. Tone marks in Thai, and marks such as the virama in Hindi, tell students apart too.
- A set date before the project's start is refused even on a task that's done or begun.
- A task that's done or begun still needs its `work:`, which the charts still show. Its reported days
  and its `left:` may add up to more or less than that.
- A task can only be reported as done or begun if all its prerequisites are reported as done. If one
  that it starts too soon after is in a summary, the message names that task and not the summary.

### Days and slack
- Latest days are measured against the earliest finish and every presentation that isn't past. So
  some chain can't slip even if the last presentation has days to spare. The chain may have parallel
  branches.
- A wait that ends on a blocked day gives the tasks before it a little real slack, so the chain may
  begin after that wait. And if a lost day would move a wait past a weekend, a task can't slip even
  though the next one can, so a branch of the chain may stop short.
- A task that's too late for a presentation shows as "2 days late". Its latest days then come before
  its earliest, and may be before the project's start, the status date or its set date. Each task is
  judged as if nothing else were late, so one missed chain gives the others no extra slack.
- Whether a set date puts off its task is judged with every other task's date left as it is.

### Presentations
- A presentation takes no working time, may be on a blocked day, and can't be a prerequisite.
- A done task's wait can make a presentation unreachable with no task late.
- The tasks that a past presentation went "without" go by the outline's order, and a summary stands
  for its tasks.

### Students' weeks
- A week runs from Monday to Sunday, and only work that's left counts. A sheet's weeks go from the
  status date, or without one from the start, to the finish. It has the first even if all tasks are done.
- A task takes the whole day of each of its owners.
- A week that has room for its tasks, but has two of them on one day, says "tasks overlap".

### The summary and the charts
- The fixed words are in English. Titles and names can be in any language.
- The chain and "Leading up to it" go by earliest start, which for a begun task is its reported date,
  and then by the outline's order. "Leading up to it" is left out if it's empty.
- The summary warns of missed set dates first, in the outline's order. Then come the students in the
  team's order, each with their overbooked weeks and then their overlapping ones. "On nobody's sheet"
  is last, and goes by the outline's order.
- "set for" gives the date as we wrote it, even if that's a blocked day. The tables have it beside
  the task's work.
- A sheet lists its tasks by their deadlines, and then by earliest start. Done tasks come last.
- A summary shows the total `work:` of its tasks. Its days span those of its done tasks too.
- The timeline marks the status date with a line where that day begins. Reported days that are blocked
  get the thin bar, like any others.
- The diagram has no boxes for summaries. It leaves out an arrow that comes from a summary's link if
  another of the box's prerequisites waits directly for the same task, and their two waits add up to
  as long.
- An arrow between two boxes that can't slip is colored if it holds its box up, or would if its
  source lost a day. One from a done task, or to a past presentation, never is.
- A chart's first line names it, which is how a later run tells it from a file of our own, or from a
  renamed copy.
- Each chart shows a short hash of its outline. A crash while saving can leave some old charts and
  some new, which that hash tells apart.
