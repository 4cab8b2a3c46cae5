// Turns an outline into a project: numbers its items, looks up its names and orders its tasks.
part resolve_specs

import graph { Graph }
import text_search
import ./meaning { are_known, asks_for, is_leaf, is_leaf_of, is_within, waits_at_least, waits_for }
import ./outline { Event, Item, Member, Mistake, Outline, Prerequisite }
import ./project { Link, Presentation, Project, Row, Student, Task }
import ./refusals
import ./schedule { Schedule }
import ./spelling { slug_of }
import ./split_names

// Where an item stands in the outline. `lineage` has the item and then each summary above it, and
// `leaves` has the items at or below it that have no subtasks.
type Place { number: Text, lineage: List<Size>, children: Size = 0, leaves: List<Size> = [] }

// `named` has the items that answer to each title, or to each id.
type Tree { items: [Item], places: List<Place>, named: Map<Text, List<Size>> }
  claim is_nested(@places, @items) and has_leaves(@places, @items, @items.size)
  claim has_names(@named, @items, @items.size)

// The leaves in the order that they become tasks, and the way back from a leaf to its task.
type Order { leaves: List<Size>, task_of: Map<Size, Size> }
  claim @leaves.all_distinct(leaf => leaf)
  claim every leaf: Size {
    if @task_of.get(leaf) is some(task) { @leaves.get(task) == leaf }
  }

pub fn resolve(outline: Outline) -> Project {
  claim if succeeds {
    outline.start == result.start and result.calendar == outline.calendar()
  }

  claim if succeeds { result.status == outline.status?.day }

  // No exams or holiday are lost by being over before the project starts.
  claim if succeeds {
    every blocked in result.calendar.breaks { blocked.span.last >= result.start }
  }

  claim if succeeds { meaning.keeps_tasks(result.tasks, outline.items) }
  claim if succeeds {
    result.rows.size == outline.items.size and every at, row in result.rows {
      meaning.keeps_subtasks(row, result.tasks, outline.items, at)
    }
  }

  claim if succeeds {
    every item in outline.items { are_known(outline.items, item.after) }
  }

  claim if succeeds {
    every task in result.tasks {
      meaning.keeps_prerequisites(task, meaning.leaves_of(result.tasks), outline.items)
    }
  }

  claim if succeeds {
    result.presentations.size == outline.presentations.size
      and every event in outline.presentations {
        any kept in result.presentations {
          meaning.keeps_event(kept, event, meaning.leaves_of(result.tasks), outline.items)
        }
      }
  }

  claim if succeeds {
    every task in result.tasks {
      meaning.keeps_owners(task.owners, result.students, outline.items, task.item)
    }
  }

  title = outline.title else fail missing("a title, such as 'project: Fog collector'")
  start = outline.start else fail missing("a first day, such as 'start: 2027-03-15'")
  if outline.items.is_empty() {
    fail missing("a task, such as '- Site survey | work: 3 days'")
  }

  // The order of these steps decides which of several mistakes is named, as NOTES.md lists.
  split_names.refuse_any(outline)
  refusals.check_dates(outline, start)
  students = enroll(outline.team)
  tree = Tree.new(outline.items)
  links = List.filled_by(outline.items.size, at => tree.links_of(at))
  prove every at in 0..links.size {
    if is_leaf(tree.items, at) { are_links_of(links[at], tree.items, at) }
  }

  order = Order.new(tree.dependency_order(links))
  tasks = order.leaves.map(at => tree.task(at, links[at], order, students))
  prove every index, task in tasks { task.item == order.leaves[index] }
  prove meaning.leaves_of(tasks) == order.leaves
  refusals.check_reported_order(tasks, outline.items)

  events = outline.presentations.sorted_by(event => event.day)
  presentations = events.map(event => tree.presentation(event, order))
  rows = List.filled_by(outline.items.size, at => tree.row(at, order))
  status = outline.status?.day
  calendar = outline.calendar()
  Project { title, start, status, calendar, students, tasks, rows, presentations }
}

fn missing(what: Str) -> Mistake { Mistake { line: none, message: "the outline needs {what}" } }

fn enroll(team: [Member]) -> List<Student> {
  claim if succeeds { result.all_distinct(student => student.slug) }

  var students = List<Student>()
  for member in team {
    slug = slug_of(member.name)
    if not slug.chars.any(spelling.is_letter_or_digit) {
      fail Mistake { line: member.line, message: "'{member.name}' isn't a name" }
    }

    if students.first_where(student => student.slug == slug) is some(other) {
      message = "'{member.name}' can't be told from '{other.name}', so add a surname"
      fail Mistake { line: member.line, message }
    }

    students.push(Student { name: member.name, slug })
  }

  students
}

fn Tree.new(items: [Item]) -> Tree {
  claim if succeeds { identical(result.items, items) }

  var places = nest(items)
  for at, item in items {
    invariant is_nested(places, items) and has_leaves(places, items, at)

    if places[at].children > 0 {
      refusals.check_summary(item)
    } else {
      refusals.check_task(item)
      add_leaf(edit places, at)
    }
  }

  Tree { items, places, named: index_names(items) }
}

// Returns each item's place, without its leaves.
fn nest(items: [Item]) -> List<Place> {
  claim is_nested(result, items) and every place in result { place.leaves.is_empty() }

  var places = List<Place>(), top_count = 0
  for at, item in items {
    invariant places.size == at
    invariant every done, place in places { is_lineage(place.lineage, items, done) }
    invariant every done in 0..at {
      if items[done].parent is some(parent) { parent < done }
    }

    invariant every done, place in places {
      (place.children == 0) == every other in 0..at { items[other].parent != done }
    }

    if item.parent is some(parent) {
      places[parent].children += 1
      number = "{places[parent].number}.{places[parent].children}"
      places.push(Place { number, lineage: [at] + places[parent].lineage })
    } else {
      top_count += 1
      places.push(Place { number: "{top_count}", lineage: [at] })
    }
  }

  places
}

fn add_leaf(edit places: List<Place>, leaf: Size) {
  claim places.size == (old places).size
  claim every at, place in places {
    gains(place, (old places)[at], leaf, (old places)[leaf].lineage.has(at))
  }

  lineage = copy places[leaf].lineage
  for above in lineage { places[above].leaves.push(leaf) }
}

fn index_names(items: [Item]) -> Map<Text, List<Size>> {
  claim has_names(result, items, items.size)

  var named = Map<Text, List<Size>>()
  for at, item in items {
    invariant has_names(named, items, at)

    named.get_or_insert(text_search.fold(item.title), []).push(at)
    if item.id is some(id) {
      named.get_or_insert(text_search.fold(id), []).push_unique(at)
    }
  }

  named
}

fn Tree.is_summary(self, at: Size) -> Bool { @places[at].children > 0 }

fn Tree.find(self, name: Str, line: Int) -> Size {
  claim if succeeds {
    result < @items.size
      and every at, item in @items { meaning.is_called(item, name) == (at == result) }
  }

  found = @named.get(text_search.fold(name))
    else fail Mistake { line, message: "no task is called '{name}'" }
  if found.size > 1 {
    lines = found.map(at => "{@items[at].line}").join(" and ")
    fail Mistake {
      line,
      message: "'{name}' is on lines {lines}, so give one an 'id:' and use that",
    }
  }

  found[0]
}

// Waiting for a summary means waiting for every task below it. Until they're renumbered, these
// links are from items and not from tasks.
fn Tree.expand(self, after: [Prerequisite], line: Int) -> List<Link> {
  claim if succeeds {
    are_known(@items, after) and are_links_for(result, @items, after)
  }

  after.flat_map(prerequisite => {
    named = @find(prerequisite.name, line)
    @places[named].leaves.map(from => Link {
      from,
      wait: prerequisite.wait,
      is_named: from == named,
    })
  })
}

// A task also waits for the prerequisites of each summary above it.
fn Tree.links_of(self, at: Size) -> List<Link> {
  claim if succeeds and is_leaf(@items, at) { are_links_of(result, @items, at) }

  if @is_summary(at) { return [] }
  lineage = @places[at].lineage
  var links = List<Link>()
  for done, holder in lineage {
    invariant every link in links { waits_for(@items, at, link.from, link.wait) }
    invariant every step in 0..done { covers(links, @items, @items[lineage[step]].after) }

    links += @links_on_line(holder, at)
  }

  prove are_links_of(links, @items, at)
  merged(links)
}

// Returns the links that task `at` gets from its own line, or from that of one summary above it.
fn Tree.links_on_line(self, holder: Size, at: Size) -> List<Link> {
  claim if succeeds { are_links_for(result, @items, @items[holder].after) }

  links = @expand(@items[holder].after, @items[holder].line)
  links.map(link => Link { ..link, is_named: link.is_named and holder == at })
}

// Keeps one link from each prerequisite, with the longest of its waits.
fn merged(links: [Link]) -> List<Link> {
  claim every link in links { waits_at_least(result, link.from, link.wait) }
  claim every kept in result {
    any link in links { link.from == kept.from and link.wait == kept.wait }
  }

  var by_source = Map<Size, Link>()
  for at, link in links {
    invariant every done in links[..at] {
      by_source.get(done.from) is some(longest) and longest.wait >= done.wait
    }

    invariant every from, longest in by_source {
      longest.from == from
        and any given in links { given.from == from and given.wait == longest.wait }
    }

    edit kept = by_source.get_or_insert(link.from, link)
    kept.wait = max(kept.wait, link.wait)
    kept.is_named = kept.is_named or link.is_named
  }

  by_source.values()
}

// Returns the items that have no subtasks, each after its prerequisites.
fn Tree.dependency_order(self, links: [List<Link>]) -> List<Size> {
  require links.size == @items.size
  claim if succeeds {
    every at: Size { result.has(at) == is_leaf(@items, at) }
  }

  claim if succeeds { result.all_distinct(at => at) }

  needs = Graph.of_lists(links.map(after => after.map(link => Int(link.from))))
  order = needs.reverse_toposort() catch cycle {
    circle = (cycle.nodes + [cycle.nodes[0]]).map(at => "'{@items[at].title}'").join(" after ")
    message = "these tasks wait for each other: {circle}"
    fail Mistake { line: @items[cycle.nodes[0]].line, message }
  }

  // The order is as long as the outline and has every item, so it has none twice.
  sorted = order.map(at => Size(at))
  proof pigeonhole(range_list(0, @items.size), at => at, sorted.map(at => Int(at)))
  sorted.filter(at => not @is_summary(at))
}

// A task that names no owner has those of the nearest summary that does. Every summary's names are
// looked up, so that a misspelled one is reported even if nothing inherits it.
fn Tree.owners_of(self, at: Size, students: [Student]) -> List<Size> {
  claim if succeeds and students.all_distinct(student => student.slug) {
    meaning.keeps_owners(result, students, @items, at)
  }

  named = @places[at].lineage.map(holder => named_owners(@items[holder], students))
  named.first_where(owners => not owners.is_empty()) else []
}

fn named_owners(item: Item, students: [Student]) -> List<Size> {
  claim if succeeds { result.is_empty() == item.owners.is_empty() }
  claim if succeeds and students.all_distinct(student => student.slug) {
    every index, student in students { result.has(index) == meaning.names_owner(item, student) }
  }

  var owners = List<Size>()
  for name in item.owners {
    owner = spelling.find_student(students, name)
      else fail Mistake { line: item.line, message: "'{name}' isn't on a 'team:' line" }
    owners.push_unique(owner)
  }

  owners
}

fn Tree.task(self, at: Size, links: [Link], order: Order, students: [Student]) -> Task {
  claim if succeeds and are_links_of(links, @items, at) {
    meaning.keeps_prerequisites(result, order.leaves, @items)
  }

  claim if succeeds { result.item == at and result.title == @items[at].title }
  claim if succeeds { result.starts == @items[at].starts }
  claim if succeeds {
    @items[at].work == result.work and @items[at].progress == result.progress
  }

  claim if succeeds and students.all_distinct(student => student.slug) {
    meaning.keeps_owners(result.owners, students, @items, at)
  }

  Task {
    item: at,
    number: @places[at].number,
    title: @items[at].title,
    work: @items[at].work else panic("Tree.new checked that every leaf has work"),
    owners: @owners_of(at, students),
    after: order.renumbered(links),
    starts: @items[at].starts,
    progress: @items[at].progress,
  }
}

fn Tree.presentation(self, event: Event, order: Order) -> Presentation {
  claim if succeeds { meaning.keeps_event(result, event, order.leaves, @items) }

  after = order.renumbered(merged(@expand(event.after, event.line)))
  Presentation { title: event.title, day: event.day, after }
}

fn Tree.row(self, at: Size, order: Order) -> Row {
  claim if succeeds { are_known(@items, @items[at].after) }
  claim if succeeds { (result.own_task is none) == not is_leaf(@items, at) }
  claim if succeeds and result.own_task is some(own) { order.leaves.get(own) == at }
  claim if succeeds {
    every task, leaf in order.leaves { result.tasks.has(task) == is_leaf_of(@items, leaf, at) }
  }

  item = @items[at]
  place = @places[at]
  Row {
    number: place.number,
    title: item.title,
    depth: place.lineage.size - 1,
    own_task: if @is_summary(at) { none } else { order.task_at(at) },
    tasks: place.leaves.map(leaf => order.task_at(leaf)),
    after: item.after.map(each => (@places[@find(each.name, item.line)].number, each.wait)),
  }
}

fn Order.new(take leaves: List<Size>) -> Order {
  proved require leaves.all_distinct(leaf => leaf)
  claim result.leaves == old leaves

  var task_of = Map<Size, Size>()
  for task, leaf in leaves { task_of[leaf] = task }
  Order { leaves, task_of }
}

fn Order.renumbered(self, links: [Link]) -> List<Link> {
  claim result.size == links.size
  claim every at, link in links {
    @leaves.get(result[at].from) == link.from and result[at].wait == link.wait
  }

  links.map(link => Link { ..link, from: @task_at(link.from) })
}

fn Order.task_at(self, leaf: Size) -> Size {
  claim result < @leaves.size
  claim every task, each in @leaves { (each == leaf) == (task == result) }

  @task_of.get(leaf) else panic("every leaf is in the dependency order")
}

// From the outline to the days: nobody is told to start before what they were to wait for is over,
// whether they go by the earliest days or by the latest. But a done task's days can't move, so the
// latest days of a late task may reach back over them.
pub proof fn nothing_starts_too_soon(
  outline: Outline,
  plan: Schedule,
  task: Size,
  before: Size,
  wait: Int,
) {
  require resolve(outline) returns project and identical(project, plan.project)
  require task < plan.earliest.size, before < plan.earliest.size
  require waits_for(
    outline.items,
    plan.project.tasks[task].item,
    plan.project.tasks[before].item,
    wait,
  )
  claim plan.earliest[task].first > plan.earliest[before].last + wait
  claim plan.latest[task].first > plan.latest[before].last + wait
    or (plan.project.tasks[before].is_done() and schedule.is_late(plan, task))

  tasks = plan.project.tasks
  prove meaning.keeps_prerequisites(tasks[task], meaning.leaves_of(tasks), outline.items)
  prove meaning.leaves_of(tasks)[before] == tasks[before].item
  prove waits_at_least(tasks[task].after, before, wait)
  link =
    tasks[task].after.first_where(each => each.from == before and each.wait >= wait) else return
  schedule.link_is_kept(plan, task, link)
}
