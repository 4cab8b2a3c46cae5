# Notes

## Open questions
None.

## Rules that must always hold
1. No task starts before its prerequisites and their waiting periods are over, whatever date we set
   for it. Only a late task's latest days may reach back, and only over a prerequisite that's done.
2. Every unfinished task gets exactly the working days that we gave it, or said that it has left.
   Blocked days never count as work, and nothing is shortened to meet a date.
3. The earliest days of the work that's left are never before its set date, and otherwise can't be
   any sooner. Its latest days can't be any later.
4. A summary bar spans exactly its subtasks.
5. If we can't make a presentation that isn't past, we're told, and shown the chain responsible.
6. Every week in which I'm overbooked is marked on my sheet, and no other is.
7. All the charts tell the same story, and writing them never costs us a file of our own.
8. A task's slack, or its lateness, is the working days between the earliest and latest starts of the
   work that it has left. A done task has neither.
9. Any one unfinished task can lose a presentation's "working days to spare" without missing it, and
   some task can't lose a day more. Tasks that it doesn't wait for never affect that number.
10. The summary names a student's week as overbooked or overlapping just when their sheet does.
11. From any task in the chain, I can follow what holds it up, through the two lists, back to a task
    that has no prerequisites, is done, is begun, starts on the first working day from the status
    date, or is put off by its set date.
12. An `after:`, `owner:`, `starts:`, `done:` or `begun:` that I type on a task's line is read as
    that detail, or is refused. It never becomes part of a name.
13. Days that I report never move, and no work that's left has earliest days before the status date.
14. Reporting progress that went exactly as planned moves no task's earliest days.
15. An accepted outline without `status:` gives the summary and charts of a plan from day one, with no
    trace of progress in them.
16. Setting the date on which a task would start anyway moves no task's days, and changes no printed
    line, except that the warning goes if it replaces a date that was missed.
17. An accepted outline without `starts:` has no trace of set dates in its summary or its charts.
18. The summary and every chart that shows a task say that it misses its set date just when it does.
19. A task is only ever on the sheets of the students whom we named for it.

## Other rules
- Latest days are measured against the earliest finish and every presentation that isn't past. So
  until all tasks are done, some chain can't slip even if the last presentation has days to spare.
- Work for a presentation has to be over the day before.
- Days to spare are what any one task can lose. Where there are waits, smaller delays to two tasks
  can cost more than their sum, since the first can move a wait past a weekend or an exam week.
- A blocked day is blocked for the whole team. Waits run through blocked days.
- The fixed words are in English. Titles and names can be in any language.
- A task can't slip if losing one working day would delay the finish or miss a presentation. The
  chain lists all such tasks, so it may have parallel branches.
- A wait that ends on a blocked day gives the tasks before it a little real slack, so the chain that
  can't slip may begin after that wait.
- A prerequisite *holds up* a task if that task's earliest start is the first working day after the
  prerequisite and its wait are over. "Leading up to it" follows the chain, and lists once each task
  that has slack or is done, and holds up a task in either list. It's left out if there's none.
- A set date *puts off* a task if the task would start on an earlier working day without it, with
  every other task's date left as it is. Only then does its row in a chain to blame say "from its set
  date".
- Nothing holds up a task that's done, is begun, starts on the first working day from the status
  date, or is put off. So "Leading up to it" and a chain to blame go back no further.
- A set date is no deadline. The tasks before it may slip past it, if its task has the slack.
- "set for" gives the date as we wrote it, even if that's a blocked day. The tables have it beside
  the task's work.
- A set date before the project's start is refused even on a task that's done or begun.
- Both lists go by earliest start, which for a begun task is its reported date, and then by the
  outline's order.
- A task that's too late for a presentation shows as "2 days late". Its latest days then come before
  its earliest, and may be before the project's start, the status date or its set date. Each task is
  judged as if nothing else were late, so one missed chain gives the others no extra slack.
- An unreachable presentation is shown with the one chain that ends last. Tasks on other chains that
  miss it are marked late too. A done task's wait can make it unreachable with no task late.
- A presentation is past if it's before the status date. It's then "past, with its work ready", or
  "past, without" the tasks in its `after:` that weren't over, with their waits, by the day before.
  Those go by the outline's order, and a summary stands for its tasks.
- A presentation that isn't past, and whose tasks and waits will be over in time, is "reachable, with
  all its work done" if those tasks are all done.
- A presentation takes no working time, may be on a blocked day, and can't be a prerequisite. One with
  no `after:` is only a mark on the charts.
- Tasks are never moved to relieve a student. Weeks are judged by the earliest days.
- A student is overbooked in a week if their tasks need more days than it has working days. A task
  takes the whole day of each of its owners.
- A week that has room for its tasks, but has two of them on one day, says "tasks overlap". Neither
  warning changes a verdict or the exit code, so a "reachable" presentation may rely on an overlap.
- The summary warns of students in the team's order, each with their overbooked weeks and then their
  overlapping ones. "On nobody's sheet" comes last, and goes by the outline's order.
- A week runs from Monday to Sunday. The first begins on the status date, or without one on the
  project's start, and only work that's left counts. A sheet has that week even if all tasks are done.
- A sheet lists done tasks last.
- A task may have no owner. It's then on nobody's sheet, and the printed summary says so until it's
  done.
- A summary shows the total `work:` of its tasks, and the least slack among the unfinished ones, or
  "done". Its days span those of its done tasks too.
- A task that's done or begun still needs its `work:`, which the charts still show. Its reported days
  and its `left:` may add up to more or less than that.
- A task can only be reported as done or begun if all its prerequisites are reported as done. If one
  that it starts too soon after is in a summary, the message names that task and not the summary.
- The timeline marks the status date with a line where that day begins. Reported days that are blocked
  get the thin bar, like any others.
- Titles and ids match whatever their case and accents.
- A sign that isn't forgiven has to be between the same words in both spellings of a student's name.
  A dash (– or —) isn't a hyphen, and ´ isn't an apostrophe. Invisible characters aren't signs.
- Hebrew and Arabic vowel points are vowel signs, so a student's name has to have the same ones each
  time. Tone marks in Thai, and marks such as the virama in Hindi, tell students apart too.
- An `after:` that spells out a title or an id, but would be split at a comma or a wait inside it, is
  refused. To mean the parts, write them in another order, or spell the wait another way.
- The diagram has no boxes for summaries. It leaves out an arrow that comes from a summary's link if
  another of the box's prerequisites waits directly for the same task, and their two waits add up to
  as long.
- An arrow between two boxes that can't slip is colored if it holds its box up, or would if its
  source lost a day. One from a done task, or to a past presentation, never is.
- Any of Unicode's line breaks ends a line, including those that Shift+Enter makes.
- An outline is refused at its first mistake, and nothing is written. Dates run from 0001-01-01 to
  9999-12-26.
- A chart's first line names it. A file without that line is never replaced or removed, and nor is a
  renamed copy. The sheet of a student who has left the team is removed. A chart that was edited in
  place is replaced.
- Each chart shows a short hash of its outline. A crash while saving can leave some old charts and
  some new, which that hash tells apart.
