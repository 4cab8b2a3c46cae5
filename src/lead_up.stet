// The tasks that lead up to the chain that can't slip. They're done, or have slack, as when a wait
// ends on a blocked day, but they still decide when the chain starts.
import ./holdups { ends_trail, has_holder, holders, is_held_up_by }
import ./schedule { Schedule, is_in_chain }

// Returns the tasks outside the chain that hold up a task in it, or another of these.
pub fn tasks(plan: Schedule) -> List<Size> {
  claim every at in 0..plan.slack.size {
    result.has(at)
      == (not is_in_chain(plan, at) and any next in 0..plan.slack.size {
        (is_in_chain(plan, next) or result.has(next)) and is_held_up_by(plan, next, at)
      })
  }

  // A task comes after its prerequisites, so going backward settles each one before its turn.
  in_chain = List.filled_by(plan.slack.size, at => plan.task_timing(at).standing().cannot_slip())
  var is_listed = copy in_chain
  for next in reverse 0..is_listed.size {
    invariant is_listed.size == plan.slack.size
    invariant every at in 0..is_listed.size {
      is_listed[at]
        == (is_in_chain(plan, at)
          or any done in next..is_listed.size { is_listed[done] and is_held_up_by(plan, done, at) })
    }

    if not is_listed[next] { continue }
    spec before = is_listed
    holding = holders(plan, next)
    for done, holder in holding {
      invariant is_listed.size == before.size
      invariant every at in 0..is_listed.size {
        is_listed[at] == (before[at] or holding[..done].has(at))
      }

      is_listed[holder] = true
    }

    prove every at in 0..is_listed.size {
      is_listed[at] == (before[at] or is_held_up_by(plan, next, at))
    }

    prove every at in next..is_listed.size { is_listed[at] == before[at] }
  }

  plan.in_listing_order().filter(at => is_listed[at] and not in_chain[at])
}

// The trail never goes cold: a task in either list has started by the first working day on which
// work resumes, is put off by its set date, or is held up by another that's listed. That one has a
// lower index, so following them comes to an end.
pub proof fn trail_leads_back(plan: Schedule, task: Size) {
  require task < plan.slack.size, plan.critical_chain().has(task) or tasks(plan).has(task)
  claim ends_trail(plan, task) or any before in 0..task {
    is_held_up_by(plan, task, before)
      and (plan.critical_chain().has(before) or tasks(plan).has(before))
  }

  if not ends_trail(plan, task) { has_holder(plan, task) }
}
