// What an outline asks for, and what it takes for a project to say the same. Only claims use these.
import text_search
import ./outline { Event, Item, Prerequisite }
import ./project { Link, Presentation, Row, Student, Task }
import ./spelling { signs_in, slug_of }

// Item `at` is `above`, or is indented under it by any number of levels.
pub spec fn is_within(items: [Item], at: Int, above: Int) -> Bool {
  decreases at
  claim if result { above <= at }

  if at == above { return true }
  item = items.get(at) else return false
  item.parent is some(parent) and parent < at and is_within(items, parent, above)
}

// Nothing is indented under this item.
pub spec fn is_leaf(items: [Item], at: Int) -> Bool {
  0 <= at < items.size and every item in items { item.parent != at }
}

// The leaf is the item `above`, or is one of its subtasks.
pub spec fn is_leaf_of(items: [Item], leaf: Int, above: Int) -> Bool {
  is_leaf(items, leaf) and is_within(items, leaf, above)
}

// Each leaf is one task, with its title, work, set date and progress, and there are no other tasks.
pub spec fn keeps_tasks(tasks: [Task], items: [Item]) -> Bool {
  (every task in tasks {
    is_leaf(items, task.item)
      and task.title == items[task.item].title
      and items[task.item].work == task.work
      and items[task.item].starts == task.starts
      and items[task.item].progress == task.progress
  })
    and (every at in 0..items.size {
      if is_leaf(items, at) {
        any task in tasks { task.item == at }
      }
    })
    and tasks.all_distinct(task => task.item)
}

// The row for item `at` has all the tasks within that item, and no others. Unless it's a
// summary, its own task is the one from that item's line.
pub spec fn keeps_subtasks(row: Row, tasks: [Task], items: [Item], at: Int) -> Bool {
  (row.own_task is none) == not is_leaf(items, at)
    and (if row.own_task is some(own) { own < tasks.size and tasks[own].item == at })
    and every index, task in tasks { row.tasks.has(index) == is_within(items, task.item, at) }
}

// `key` is the item's title or its id, without case or accents.
pub spec fn answers_to(item: Item, key: Str) -> Bool {
  text_search.fold(item.title) == key or (item.id is some(id) and text_search.fold(id) == key)
}

pub spec fn is_called(item: Item, name: Str) -> Bool { answers_to(item, text_search.fold(name)) }

// None of these prerequisites names something that isn't there.
pub spec fn are_known(items: [Item], after: [Prerequisite]) -> Bool {
  every prerequisite in after {
    any item in items { is_called(item, prerequisite.name) }
  }
}

// One of these prerequisites has this wait, and names the leaf or a summary above it.
pub spec fn asks_for(items: [Item], after: [Prerequisite], leaf: Int, wait: Int) -> Bool {
  any prerequisite in after {
    prerequisite.wait == wait and any named, item in items {
      is_called(item, prerequisite.name) and is_leaf_of(items, leaf, named)
    }
  }
}

// The line of item `at` asks for this wait, or that of a summary above it does.
pub spec fn waits_for(items: [Item], at: Int, leaf: Int, wait: Int) -> Bool {
  any holder, item in items {
    is_within(items, at, holder) and asks_for(items, item.after, leaf, wait)
  }
}

pub spec fn waits_at_least(links: [Link], from: Int, wait: Int) -> Bool {
  any link in links { link.from == from and link.wait >= wait }
}

// The leaf that each task came from.
pub spec fn leaves_of(tasks: [Task]) -> [Size] { tasks.map(task => task.item) }

// The task has a link for every wait that the outline gives it, and no other links.
pub spec fn keeps_prerequisites(task: Task, leaves: [Size], items: [Item]) -> Bool {
  opaque
  (every from, leaf in leaves {
    every wait: Int {
      if waits_for(items, task.item, leaf, wait) { waits_at_least(task.after, from, wait) }
    }
  })
    and every link in task.after {
      link.from < leaves.size and waits_for(items, task.item, leaves[link.from], link.wait)
    }
}

// The same goes for a presentation, which keeps its title and its day too.
pub spec fn keeps_event(kept: Presentation, event: Event, leaves: [Size], items: [Item]) -> Bool {
  opaque
  kept.title == event.title
    and kept.day == event.day
    and are_known(items, event.after)
    and (every from, leaf in leaves {
      every wait: Int {
        if asks_for(items, event.after, leaf, wait) { waits_at_least(kept.after, from, wait) }
      }
    })
    and every link in kept.after {
      link.from < leaves.size and asks_for(items, event.after, leaves[link.from], link.wait)
    }
}

// `holder` is the nearest item, of item `at` and the summaries above it, that names an owner.
pub spec fn gives_owners(items: [Item], holder: Int, at: Int) -> Bool {
  is_within(items, at, holder) and every nearer, item in items {
    if is_within(items, at, nearer) and nearer > holder { item.owners.is_empty() }
  }
}

pub spec fn names_owner(item: Item, student: Student) -> Bool {
  any name in item.owners {
    slug_of(name) == student.slug and signs_in(name) == signs_in(student.name)
  }
}

// These are the students whom the outline makes owners of item `at`, and no others.
pub spec fn keeps_owners(owners: [Size], students: [Student], items: [Item], at: Int) -> Bool {
  opaque
  every index, student in students {
    owners.has(index) == any holder, item in items {
      gives_owners(items, holder, at) and names_owner(item, student)
    }
  }
}
