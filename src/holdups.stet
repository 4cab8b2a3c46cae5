// What holds up a task, and so keeps it from starting sooner. Both the tasks that lead up to the
// chain and a presentation's chain to blame are found by following this back.
import ./calendar { Day, works_on }
import ./project { Link }
import ./schedule { Schedule, starts_at_once, starts_later }
import ./set_dates { is_put_off, starts_from_set_date }

// The task starts on the first working day after this prerequisite and its wait, which is later
// than the one on which work resumes.
pub spec fn holds_up(plan: Schedule, link: Link, task: Int) -> Bool {
  plan.project.tasks[task].after.has(link)
    and not starts_at_once(plan, task, plan.project.resumes())
    and starts_at_once(plan, task, plan.earliest[link.from].last + link.wait + 1)
}

pub spec fn is_held_up_by(plan: Schedule, task: Int, before: Int) -> Bool {
  any link in plan.project.tasks[task].after { link.from == before and holds_up(plan, link, task) }
}

// Nothing holds up a task that has started already, starts as soon as work resumes, or is put off.
pub spec fn ends_trail(plan: Schedule, task: Int) -> Bool {
  starts_at_once(plan, task, plan.project.resumes()) or starts_from_set_date(plan, task)
}

pub fn is_held_up(plan: Schedule, task: Size) -> Bool {
  require task < plan.earliest.size
  claim result == not ends_trail(plan, task)

  starts_later(plan, task, plan.project.resumes()) and not is_put_off(plan, task)
}

// Returns the prerequisites whose waits are over only after the last working day before the task.
pub fn holders(plan: Schedule, task: Size) -> List<Size> {
  require task < plan.earliest.size
  claim every at: Size { result.has(at) == is_held_up_by(plan, task, at) }

  if not is_held_up(plan, task) { return [] }

  var idle_since: Day = plan.earliest[task].first
  while not plan.project.calendar.is_working(idle_since - 1) {
    invariant every day in idle_since..plan.earliest[task].first {
      not works_on(plan.project.calendar, day)
    }

    idle_since -= 1
  }

  after = plan.project.tasks[task].after
  after.filter(link => clears_on(plan, link) >= idle_since).map(link => link.from)
}

// Returns the first day after a prerequisite and its wait.
pub fn clears_on(plan: Schedule, link: Link) -> Int {
  plan.earliest[link.from].last + link.wait + 1
}

pub fn last_to_clear(plan: Schedule, after: [Link]) -> Link? {
  require every link in after { link.from < plan.earliest.size }

  after.max_by(link => clears_on(plan, link))
}

// Whichever prerequisite is over last holds a task up.
pub proof fn has_holder(plan: Schedule, task: Size) {
  require task < plan.earliest.size, not ends_trail(plan, task)
  claim any before in 0..task { is_held_up_by(plan, task, before) }

  after = plan.project.tasks[task].after
  last = after.max_by(link => plan.earliest[link.from].last + link.wait) else return
  prove holds_up(plan, last, task)
}
