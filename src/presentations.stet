// Whether the work for a presentation can be ready, and if not, which chain of tasks is to blame.
import ./calendar { Day, checked_day }
import ./holdups { clears_on, ends_trail, holds_up, is_held_up, last_to_clear }
import ./project { Link, Presentation }
import ./schedule { Schedule, is_late }
import ./spare_days { days_to_spare, has_to_spare }

// `ready` is the first day on which the team could present. `chain` leads from a task that nothing
// holds up to a prerequisite of the presentation.
pub data Miss { ready: Day, chain: List<Link> }

// `without` has the tasks that weren't over in time, with their waits, in the outline's order.
pub type Verdict =
  | needs_nothing
  | past(without: List<Size>)
  | all_done
  | reachable(spare_working_days: Int)
  | unreachable(Miss)

pub fn verdict(plan: Schedule, event: Presentation) -> Verdict {
  require every link in event.after { link.from < plan.earliest.size }
  claim if succeeds {
    (result is :unreachable(_))
      == (not plan.project.is_past(event)
        and any link in event.after { plan.earliest[link.from].last + link.wait >= event.day })
  }

  claim if succeeds {
    (result is :past(_)) == (plan.project.is_past(event) and not event.after.is_empty())
  }

  claim if succeeds and result is :past(without) { went_without(plan, event, without) }

  claim if succeeds and result is :unreachable(miss) { is_to_blame(plan, event, miss) }
  claim if succeeds and result is :reachable(spare) { has_to_spare(plan, event, spare) }
  claim if succeeds and result is :all_done | :reachable(_) {
    (result is :all_done) == every link in event.after { plan.project.tasks[link.from].is_done() }
  }

  claim if succeeds { (result is :needs_nothing) == event.after.is_empty() }

  last = last_to_clear(plan, event.after) else return :needs_nothing
  if plan.project.is_past(event) { return :past(not_ready_for(plan, event)) }

  ready = checked_day(clears_on(plan, last))
  if ready > event.day {
    return :unreachable(Miss { ready, chain: chain_to(plan, last) })
  }

  if event.after.all(link => plan.project.tasks[link.from].is_done()) { return :all_done }
  :reachable(days_to_spare(plan, event))
}

fn not_ready_for(plan: Schedule, event: Presentation) -> List<Size> {
  require every link in event.after { link.from < plan.earliest.size }
  claim went_without(plan, event, result)

  missed = event.after.filter(link => clears_on(plan, link) > event.day)
  missed.map(link => link.from).sorted_by(at => plan.project.tasks[at].item)
}

// These are just the presentation's tasks that weren't over, with their waits, by the day before.
pub spec fn went_without(plan: Schedule, event: Presentation, tasks: [Size]) -> Bool {
  every at: Size {
    tasks.has(at) == any link in event.after {
      link.from == at and plan.earliest[at].last + link.wait >= event.day
    }
  }
}

// The chain has no idle day from when work resumes, or from its first task's set date, until it
// clears. That's after the presentation, and no sooner than anything else that it needs.
pub spec fn is_to_blame(plan: Schedule, event: Presentation, miss: Miss) -> Bool {
  last = miss.chain.last() else return false
  not plan.project.is_past(event)
    and is_unbroken(plan, miss.chain)
    and ends_trail(plan, miss.chain[0].from)
    and event.after.has(last)
    and miss.ready == plan.earliest[last.from].last + last.wait + 1
    and miss.ready > event.day
    and every link in event.after { plan.earliest[link.from].last + link.wait < miss.ready }
}

// Each task is a prerequisite of the next, which starts as soon as that one and its wait are over.
pub spec fn is_unbroken(plan: Schedule, chain: [Link]) -> Bool {
  (every link in chain { link.from < plan.earliest.size })
    and every at in 1..chain.size { holds_up(plan, chain[at - 1], chain[at].from) }
}

fn chain_to(plan: Schedule, last: Link) -> List<Link> {
  require last.from < plan.earliest.size
  claim result.last() == last and is_unbroken(plan, result)
  claim ends_trail(plan, result[0].from)

  var chain: List<Link> = [last]
  while is_held_up(plan, chain[0].from) {
    after = plan.project.tasks[chain[0].from].after
    chain.insert(0, last_to_clear(plan, after) else panic("only a prerequisite holds a task up"))
  }

  chain
}

// No task is blamed for a presentation and yet shown as being in time.
pub proof fn blamed_tasks_are_late(plan: Schedule, event: Presentation, miss: Miss) {
  require plan.project.presentations.has(event), is_to_blame(plan, event, miss)
  claim every link in miss.chain { is_late_or_done(plan, link.from) }

  prove every at in 0..miss.chain.size { is_late_or_done(plan, miss.chain[at].from) } by {
    step_is_late(plan, event, miss, at)
  }
}

pub spec fn is_late_or_done(plan: Schedule, task: Int) -> Bool {
  is_late(plan, task) or plan.project.tasks[task].is_done()
}

proof fn step_is_late(plan: Schedule, event: Presentation, miss: Miss, at: Int) {
  require plan.project.presentations.has(event), is_to_blame(plan, event, miss)
  require 0 <= at < miss.chain.size
  decreases miss.chain.size - at
  claim is_late_or_done(plan, miss.chain[at].from)

  if at + 1 < miss.chain.size { step_is_late(plan, event, miss, at + 1) }
  task = miss.chain[at].from
  if not plan.project.tasks[task].is_done() { schedule.missed_deadline_is_late(plan, task) }
}
