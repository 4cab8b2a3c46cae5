// Generated projects, and a slow model of them that lives through the days one at a time. It calls
// none of the program's code. Its days count from Monday, 2027-03-01.
import time

pub type Few = Int where 0 <= it <= 4
pub type Pick = Int where 0 <= it < 60

// `pick` chooses among the tasks or the phases that come earlier, so there are no circles.
pub data Need { pick: Pick, wait: Few }
pub type Needs = List<Need> where it.size <= 3
pub data Job { extra_days: Few, needs: Needs, by_ana: Bool, by_jose: Bool }
pub type Jobs = List<Job> where 1 <= it.size <= 4
pub data Phase { jobs: Jobs, need: Need? }
pub type Phases = List<Phase> where 1 <= it.size <= 3

pub data Sample {
  phases: Phases,
  start: Pick,
  works_saturdays: Bool,
  exams: Pick,
  exam_days: Few,
  review: Pick,
  review_needs: Needs,
}

// A task, with its phase's prerequisites written out.
pub data Flat { job: Job, phase: Int, needs: List<Need> }

pub fn date(day: Int) -> time.Date {
  time.Date { year: 2027, month: 3, day: 1 }.plus_days(day) else panic("it's near 2027")
}

pub fn Sample.is_working(self, day: Int) -> Bool {
  is_weekend = day % 7 == 6 or (day % 7 == 5 and not @works_saturdays)
  day >= @start and not is_weekend and not (@exams <= day < @exams + @exam_days)
}

pub fn Sample.tasks(self) -> List<Flat> {
  var tasks = List<Flat>()
  for number, phase in @phases {
    for job in phase.jobs {
      var needs = among(job.needs, tasks.size)
      if phase.need is some(need) and number > 0 {
        for pick, task in tasks {
          if task.phase == need.pick % number { needs.push(Need { pick, wait: need.wait }) }
        }
      }

      tasks.push(Flat { job, phase: number, needs })
    }
  }

  tasks
}

pub fn among(needs: [Need], count: Int) -> List<Need> {
  if count == 0 { [] } else { needs.map(need => Need { ..need, pick: need.pick % count }) }
}

// Returns the days on which each task is worked. Task `idler` wastes its first `idle` chances.
pub fn Sample.worked_days(self, idler: Int = 0, idle: Int = 0) -> List<List<Int>> {
  tasks = @tasks()
  var worked = List.filled(tasks.size, List<Int>()), ended = Map<Int, Int>(), wasted = 0, day = 0
  while ended.size < tasks.size {
    for at, task in tasks {
      is_ready = task.needs.all(need => ended.get(need.pick) is some(end) and day > end + need.wait)
      if ended.has(at) or not is_ready or not @is_working(day) { continue }
      if at == idler and wasted < idle { wasted += 1 } else { worked[at].push(day) }
      if worked[at].size == task.job.extra_days + 1 { ended[at] = day }
    }

    day += 1
  }

  worked
}

pub fn last_of(days: [Int]) -> Int { days.max() else panic("a task takes a day") }

pub fn Sample.makes_review(self, worked: [List<Int>]) -> Bool {
  among(@review_needs, worked.size).all(need => last_of(worked[need.pick]) + need.wait < @review)
}

// Task n is called "Tn" and phase n "Pn". The phases are listed last first, so that the outline's
// order isn't the order of the work.
pub fn Sample.outline(self) -> Text {
  var text = "", count = 0
  for number, phase in @phases {
    var lines = "- P{number}"
    if phase.need is some(need) { lines += after_detail("P", among([need], number)) }
    for job in phase.jobs {
      lines += "\n  - T{count} | work: {job.extra_days + 1}d{owner_detail(job.by_ana, job.by_jose)}"
      lines += after_detail("T", among(job.needs, count))
      count += 1
    }

    text = "{lines}\n{text}"
  }

  text += "project: Sample\nstart: {date(@start)}\nteam: Ana, José\n"
  if @works_saturdays { text += "workdays: Mon, Tue, Wed, Thu, Fri, Sat\n" }
  if @exam_days > 0 {
    text += "exams: E | on: {date(@exams)} to {date(@exams + @exam_days - 1)}\n"
  }

  "{text}presentation: R | on: {date(@review)}{after_detail("T", among(@review_needs, count))}\n"
}

fn after_detail(prefix: Str, needs: [Need]) -> Text {
  if needs.is_empty() { return "" }
  " | after: " + needs.map(need => "{prefix}{need.pick} + {need.wait}d").join(", ")
}

table owner_detail(by_ana: Bool, by_jose: Bool) -> Str {
  true  | true  => " | owner: Ana, José"
  true  | false => " | owner: Ana"
  false | true  => " | owner: José"
  false | false => ""
}

// Returns the model's number for a task or a phase.
pub fn number_in(title: Str) -> Int { title[1..].to_int() else panic("it's a generated title") }

// Converts one of the program's days.
pub fn model_day(day: Int) -> Int { day - date(0).day_number() }
