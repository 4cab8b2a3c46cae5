# Reviews

## 2027-01-08, at b5f2190

Two small bugs, both in reading the outline. I found no wrong day, slack or verdict.

### Bugs, worst first

**1. Two owners joined by `&` or `/` can be taken for a third student, with no warning.**

    project: P
    start: 2027-03-15
    team: María, José, María José
    - Survey | work: 5d | owner: María & José
    - Budget | work: 5d | owner: María

- Right answer: exit 2 at line 4, since "María & José" isn't on the team. That's what happens to
  `owner: Ana & José` in a team of Ana and José. README.md says that `owner:` names members of the
  team, and NOTES.md only says that names match whatever their case and accents.
- What it did: exit 0. Survey is on María José's sheet, and on neither María's nor José's. María isn't
  told that she's overbooked on 15 – 21 Mar, as she is with `owner: María, José`. `María / José` does
  the same. It takes a team in which one name is made of two others.

**2. Of two mistakes, the later one can be reported.** This is harmless, as the outline is still refused.

    project: P
    start: 2027-03-15
    team: Ana, José
    - A | work: 1d | after: Nope
    - B | work: 1d | starts: 2027-03-01

- Right answer: line 4, since NOTES.md says that "an outline is refused at its first mistake".
- What it did: `plan.txt:5: 'B' is set for a date before the project's start`. With `- B | work: x`
  it names line 5 too.

### For the owner to decide

README.md or NOTES.md names each of these gaps. I tried them all, and each could hurt a team. The
projects start on 15 March 2027.

1. **A missed set date gets no warning** (the open question in NOTES.md). After a 12-day Survey, a
   Load test that's set for 29 Mar starts on 31 Mar. The exit code is 0, and the printed summary
   never mentions the date.
2. **Keeping to a sheet's deadline can lose a lab booking.** Take a 3-day Survey, that 2-day Load test
   and an unrelated 20-day task. Survey's deadline is 7 Apr, nine days after the test is set for.
3. **An update drops a set date that has gone by.** With `status: 2027-03-30`, the Load test is planned
   for 30 – 31 Mar, and nothing says that it missed its date. The ticket asked for this.
4. **"Reachable" can rest on an overbooked student.** Ana has two 5-day tasks in one week, and a
   presentation of both on the next Monday is "reachable". She's warned, but the exit code is 0.
5. **Days to spare can't be shared between tasks.** Pour takes 5 days, Test takes 1 `after: Pour +
   2 days`, and a Demo on 30 Mar has "5 working days to spare". If Pour loses 1 and Test 3, it's missed.
6. **A title with a plus can be read as a wait, if it's spaced another way.** With tasks called "Model"
   and "Model + 3D", `after: Model + 3d` is refused, but `after: Model+3d` waits for Model.
7. **A run can cost a team some files.** Notes added to a chart are lost. A second project that's
   written to the same folder replaces the first one's charts, and removes its other students' sheets,
   even edited ones, without saying so. A file that I saved under a chart's name during a run was lost.

### What I tried

- 4,000 random outlines against a model of my own, with summaries, waits, breaks, odd working weeks,
  updates and set dates. The printed summary, the exit code, the breakdown's days and slack, the
  number of warnings on each sheet and every "set for" all agreed. Setting tasks for their own start
  dates changed no printed line.
- Malformed dates, both ends of the calendar, forgotten bars, repeated lines, commas and pluses in
  titles, markup and control characters, and empty, UTF-16 and Latin-1 files. The SVG stayed valid XML.
- Links, a pipe, an emptied chart or the outline itself under a chart's name; one folder of charts
  inside another; two runs at once; a kill while saving; and the output fed back in. Nothing was lost.
- Size: 2,000 tasks took 0.1 s, three summaries of 500 in a row 0.6 s, and a chain of 20,000 took 5 s.
  With 100 tasks, a presentation mistyped as 2207 took 0.6 s, one in 9999 took 33 s, and a start in
  0027 took 22 s.

I didn't look at the charts in a browser or on paper.
