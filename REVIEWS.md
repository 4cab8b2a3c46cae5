# Reviews

## 2027-01-08, at b5f2190

Two small bugs, both in reading the outline. I found no wrong day, slack or verdict.

### Bugs, worst first

**1. Two owners joined by `&` or `/` can be taken for a third student, with no warning.**

    project: P
    start: 2027-03-15
    team: María, José, María José
    - Survey | work: 5d | owner: María & José
    - Budget | work: 5d | owner: María

- Right answer: exit 2 at line 4, since "María & José" isn't on the team. That's what happens to
  `owner: Ana & José` in a team of Ana and José. README.md says that `owner:` names members of the
  team, and NOTES.md only says that names match whatever their case and accents.
- What it did: exit 0. Survey is on María José's sheet, and on neither María's nor José's. María isn't
  told that she's overbooked on 15 – 21 Mar, as she is with `owner: María, José`. `María / José` does
  the same. It takes a team in which one name is made of two others.

**2. Of two mistakes, the later one can be reported.** This is harmless, as the outline is still refused.

    project: P
    start: 2027-03-15
    team: Ana, José
    - A | work: 1d | after: Nope
    - B | work: 1d | starts: 2027-03-01

- Right answer: line 4, since NOTES.md says that "an outline is refused at its first mistake".
- What it did: `plan.txt:5: 'B' is set for a date before the project's start`. With `- B | work: x`
  it names line 5 too.

### For the owner to decide

README.md or NOTES.md names each of these gaps. I tried them all, and each could hurt a team. The
projects start on 15 March 2027.

1. **A missed set date gets no warning** (the open question in NOTES.md). After a 12-day Survey, a
   Load test that's set for 29 Mar starts on 31 Mar. The exit code is 0, and the printed summary
   never mentions the date.
2. **Keeping to a sheet's deadline can lose a lab booking.** Take a 3-day Survey, that 2-day Load test
   and an unrelated 20-day task. Survey's deadline is 7 Apr, nine days after the test is set for.
3. **An update drops a set date that has gone by.** With `status: 2027-03-30`, the Load test is planned
   for 30 – 31 Mar, and nothing says that it missed its date. The ticket asked for this.
4. **"Reachable" can rest on an overbooked student.** Ana has two 5-day tasks in one week, and a
   presentation of both on the next Monday is "reachable". She's warned, but the exit code is 0.
5. **Days to spare can't be shared between tasks.** Pour takes 5 days, Test takes 1 `after: Pour +
   2 days`, and a Demo on 30 Mar has "5 working days to spare". If Pour loses 1 and Test 3, it's missed.
6. **A title with a plus can be read as a wait, if it's spaced another way.** With tasks called "Model"
   and "Model + 3D", `after: Model + 3d` is refused, but `after: Model+3d` waits for Model.
7. **A run can cost a team some files.** Notes added to a chart are lost. A second project that's
   written to the same folder replaces the first one's charts, and removes its other students' sheets,
   even edited ones, without saying so. A file that I saved under a chart's name during a run was lost.

### What I tried

- 4,000 random outlines against a model of my own, with summaries, waits, breaks, odd working weeks,
  updates and set dates. The printed summary, the exit code, the breakdown's days and slack, the
  number of warnings on each sheet and every "set for" all agreed. Setting tasks for their own start
  dates changed no printed line.
- Malformed dates, both ends of the calendar, forgotten bars, repeated lines, commas and pluses in
  titles, markup and control characters, and empty, UTF-16 and Latin-1 files. The SVG stayed valid XML.
- Links, a pipe, an emptied chart or the outline itself under a chart's name; one folder of charts
  inside another; two runs at once; a kill while saving; and the output fed back in. Nothing was lost.
- Size: 2,000 tasks took 0.1 s, three summaries of 500 in a row 0.6 s, and a chain of 20,000 took 5 s.
  With 100 tasks, a presentation mistyped as 2207 took 0.6 s, one in 9999 took 33 s, and a start in
  0027 took 22 s.

I didn't look at the charts in a browser or on paper.

## 2027-01-08, second review, at 900ed68

The code hasn't changed, so the two bugs above are still open. I looked where that review didn't, and
found two more. Both need input that a team in Lima is unlikely to write, so the first question for the
owner may matter more.

### Bugs, worst first

**1. Different names in Hindi or Thai can be taken for the same student.** Here they're Ram and Rima.

    project: P
    start: 2027-03-15
    team: राम
    - Survey | work: 1d | owner: रीमा

- Right answer: exit 2 at line 4, since Rima isn't on the team. With `team: राम, रीमा`, it's exit 0 and
  a sheet for each. NOTES.md says that names can be in any language, and these differ in their vowels,
  not in case, accents or punctuation.
- What it did: exit 0, with Survey on Ram's sheet. The team of both is refused, with `'रीमा' can't be
  told from 'राम', so add a surname`. So is one with the Thai names มานี and มาน.

**2. If a break runs to the calendar's last day, the days to spare can be too few.**

    project: P
    start: 2027-03-15
    holiday: Term is over | on: 2027-05-01 to 9999-12-26
    presentation: Demo | on: 2027-04-12 | after: Slides
    - Slides | work: 1d
    - Build | work: 10d
    - Report | work: 22d | after: Build

- Right answer: 19 working days to spare, by rule 9 of NOTES.md. Demo only needs Slides, and the program
  agrees that it's reachable if Slides takes 20 days, and not if it takes 21.
- What it did: `reachable, with 3 working days to spare`, though README.md lists that number as proved.
  It says 19 if the holiday ends in 2099, or on 9999-01-01.

### For the owner to decide

I tried each of these, and none is in the list above. The projects start on 15 March 2027.

1. **Exams with the wrong year vanish, and nothing says so.** Take a 10-day task, its Demo on 29 Mar, and
   `exams: Midterms | on: 2026-03-22 to 2026-03-26`, as if copied from last year's outline. Demo is
   "reachable", the exit code is 0, and no chart mentions Midterms. With 2027 it's unreachable. Should a
   break that ends before the start be refused, as a set date is, or get a warning?
2. **Mending the chain to blame may not be enough.** If two 8-day tasks both miss a Demo on 22 Mar, only
   one is blamed, though both are marked late. And if a Load test that's set for 29 Mar follows a 12-day
   Survey, a Demo on 26 Mar blames the two and calls Survey "5 days late". Cut those 5 days and it's
   still missed. Only then does the summary mention the set date, which was after the Demo all along.
3. **A presentation without `after:` is never missed.** With a Final on 19 Mar and work until 9 Apr, it
   says "no task is listed for it", and the exit code is 0.
4. **A forgotten bar gets through if the space is missing too.** `- Test 2after: Survey | work: 1d` is
   accepted as a title, and doesn't wait for Survey. That's the price of allowing `Landowner:`.

### What I tried

- I drew both SVG charts with librsvg and looked at them, for the example and for a 14-month update with
  a summer break, a set date, and past and missed presentations. Nothing was cut off or hard to read,
  except that a task done in one Saturday is only a speck on so long a timeline.
- 1,500 random outlines of up to 60 tasks, with their lines shuffled. Each diagram had just the arrows
  that it should, in the right colors, and none ran through a box. In 62 the colored chain has a branch
  that stops short. The one that I followed up was right: a lost day would move a wait past a weekend,
  so a task can't slip though the next one can.
- 6,000 damaged outlines: cut short, or with stray characters, or lines moved, repeated or indented
  wrongly. None panicked, and every SVG was valid XML. By hand, I tried mixed indents, circles through
  summaries, ids that look like numbers, curly apostrophes and names in other scripts.
- Odd options and paths, an outline from a pipe, and an outline or a folder behind a link. Folders, pipes,
  broken links and Latin-1 names that begin with `student-` were left alone. A write that failed partway
  left the old charts in place. If the summary can't be printed, the exit code can be 101, which
  README.md doesn't list.
- Size: 1,000 tasks with 40 students, 50 holidays and 50 presentations took 0.6 s. Summaries 1,000 deep
  took 0.1 s, and a task that names each of a chain of 1,000 took 0.5 s.

I had no browser, so nobody has yet looked at the HTML pages, or at any chart on paper.
