# Notes

## Open questions
- **Is a waiting period in calendar days or working days?** Calendar days for now, since parcels
  travel and concrete cures through weekends and exams.
- **What is "latest" measured against?** The day on which all the work can first be finished, and
  every presentation date. So some chain can't slip even if the last presentation has days to spare.
- **Can work for a presentation end on the day itself?** No: it has to be over the day before.
- **When is a student overbooked?** When their tasks need more days in a week than that week has
  working days. A task takes the whole day of each of its owners.
- **Do teammates have different exam weeks?** For now a blocked day is blocked for everyone.
- **Should the charts be in Spanish?** Their fixed words are in English, as the spec is. Titles and
  names can be in any language.

## Rules that must always hold
1. No task starts before its prerequisites and their waiting periods are over.
2. Every task gets exactly the working days that we gave it. Blocked days never count as work, and
   nothing is shortened to meet a date.
3. A task's earliest days can't be any sooner, and its latest days can't be any later.
4. A summary bar spans exactly its subtasks.
5. If we can't make a presentation, we're told, and shown the chain that's responsible.
6. Every week in which I'm overbooked is marked on my sheet, and no other is.
7. All the charts tell the same story, and writing them never costs us a file of our own.
