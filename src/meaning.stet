// What an outline asks for, and what it takes for a project to say the same. Only claims use these.
import ./outline { Item }
import ./project { Row, Task }

// Item `at` is `above`, or is indented under it by any number of levels.
pub spec fn is_within(items: [Item], at: Int, above: Int) -> Bool {
  decreases at
  claim if result { above <= at }

  if at == above { return true }
  item = items.get(at) else return false
  item.parent is some(parent) and parent < at and is_within(items, parent, above)
}

// Nothing is indented under this item.
pub spec fn is_leaf(items: [Item], at: Int) -> Bool {
  0 <= at < items.size and every item in items { item.parent != at }
}

// The leaf is the item `above`, or is one of its subtasks.
pub spec fn is_leaf_of(items: [Item], leaf: Int, above: Int) -> Bool {
  is_leaf(items, leaf) and is_within(items, leaf, above)
}

// Each leaf is one task, with its title and its work, and there are no other tasks.
pub spec fn keeps_tasks(tasks: [Task], items: [Item]) -> Bool {
  (every task in tasks {
    is_leaf(items, task.item)
      and task.title == items[task.item].title
      and items[task.item].work == task.work
  })
    and (every at in 0..items.size {
      if is_leaf(items, at) {
        any task in tasks { task.item == at }
      }
    })
    and tasks.all_distinct(task => task.item)
}

// The row for item `at` has all the tasks within that item, and no others.
pub spec fn keeps_subtasks(row: Row, tasks: [Task], items: [Item], at: Int) -> Bool {
  row.is_summary == not is_leaf(items, at)
    and every index, task in tasks { row.tasks.has(index) == is_within(items, task.item, at) }
}
