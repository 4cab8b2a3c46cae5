// Generated projects, and a slow model of them that lives through the days one at a time. It calls
// none of the program's code. Its days count from Monday, 2027-03-01.
import random
import time

pub type ItemCount = Int where 1 <= it <= 18

// A project is drawn from a seed, since generated lists are too short and too alike to put one
// summary after another, or a presentation on the very day that it's ready. An update has a status
// date.
pub data Sample { item_count: ItemCount, seed: u64, is_update: Bool, has_set_dates: Bool }

// A wait for the item at index `pick`.
pub data Need { pick: Int, wait: Int }

pub data Begun { day: Int, left: Int }

// An exam period or a holiday.
pub data Recess { name: Text, first: Int, last: Int }

// `days` counts from 0 for Monday.
pub table Workweek | days: [Int]           | line: Str {
  usual            | [0, 1, 2, 3, 4]       | ""
  long             | [0, 1, 2, 3, 4, 5]    | "workdays: Mon, Tue, Wed, Thu, Fri, Sat"
  patchy           | [1, 3, 6]             | "workdays: Sun, Tue, Thu"
  unbroken         | [0, 1, 2, 3, 4, 5, 6] | "workdays: Mon, Tue, Wed, Thu, Fri, Sat, Sun"
}

// A task or a summary. `needs` and `named_owners` are what its own line says, and `tasks` has the
// tasks at or below it. Only a task has `work`, `owners` and `waits`, which are all for tasks.
// `starts`, `done` and `begun` have what its line sets or reports.
pub data Item {
  title: Text,
  parent: Int?,
  has_id: Bool,
  named_owners: List<Text>,
  is_summary: Bool = false,
  tasks: List<Int> = [],
  needs: List<Need> = [],
  work: Int = 0,
  owners: List<Text> = [],
  waits: List<Need> = [],
  starts: Int? = none,
  done: Ends? = none,
  begun: Begun? = none,
}

pub data Review { title: Text, day: Int, needs: List<Need>, waits: List<Need> }

pub data Ends { first: Int, last: Int }

// What's done has no slack.
pub data Timing { earliest: Ends, latest: Ends, slack: Int? }

// One week of a student's. `booked` has a task and a day for each day of work.
pub data Load { week: Ends, available: Int, booked: List<(Int, Int)> }

// Item n is called "Tn", and a task only waits for those with lower numbers.
pub data Model {
  start: Int,
  workweek: Workweek,
  status: Int? = none,
  recesses: List<Recess> = [],
  items: List<Item> = [],
  reviews: List<Review> = [],
}

pub const team: List<Text> = ["Ana", "José"]

pub fn Model.new(sample: Sample) -> Model {
  var rng = random.new(sample.seed *% 32 +% u64(sample.item_count))

  // The starts reach past New Year and a leap day.
  var model = Model { start: rng.below(370), workweek: Workweek.all[rng.below(Workweek.all.size)] }
  for at in 0..rng.below(4) {
    first = model.start - 10 + rng.below(60)
    last = max(first + some_days(edit rng), model.start)
    model.recesses.push(Recess { name: "E{at}", first, last })
  }

  for _ in 0..sample.item_count { model.add_item(edit rng) }
  for task in model.tasks() {
    model.items[task].work = 1 + rng.below(7)
    for holder in model.lineage(task) { model.items[holder].tasks.push(task) }
  }

  for at in model.indexes() {
    model.items[at].needs = model.some_needs(edit rng, model.items[at].tasks[0])
  }

  for task in model.tasks() { model.inherit(task) }
  if sample.is_update { model.add_progress(edit rng) }
  if sample.has_set_dates { model.add_set_dates(edit rng) }
  for _ in 0..rng.below(4) { model.add_review(edit rng) }
  model
}

fn some_days(edit rng: random.Rng) -> Int {
  limit = [1, 5, 17][rng.below(3)]
  rng.below(limit)
}

fn Model.add_item(edit self, edit rng: random.Rng) {
  at = @items.size
  parent: Int? = if at == 0 or rng.below(4) == 0 {
    none
  } else if rng.below(6) == 0 {
    rng.below(at)  // This lets two summaries each wait for a part of the other.
  } else {
    rng.choice(@lineage(at - 1))
  }

  if parent is some(above) { @items[above].is_summary = true }
  named_owners = team.filter(_ => rng.below(3) == 0)
  @items.push(Item { title: "T{at}", parent, has_id: rng.below(4) == 0, named_owners })
}

// Chooses among the items whose tasks all come before `first_task`, so there are no circles.
fn Model.some_needs(self, edit rng: random.Rng, first_task: Int) -> List<Need> {
  earlier = @indexes().filter(at => last_of(@items[at].tasks) < first_task)
  var needs = List<Need>()
  for _ in 0..rng.below(4) {
    if rng.choice(earlier) is some(pick) { needs.push(Need { pick, wait: some_days(edit rng) }) }
  }

  needs
}

fn Model.inherit(edit self, task: Int) {
  for holder in @lineage(task) {
    @items[task].waits += @written_out(@items[holder].needs)
    if @items[task].owners.is_empty() { @items[task].owners = @items[holder].named_owners }
  }
}

// Teams range from having done little to having done all that they could. What they report has
// nothing to do with the plan, or with which days are blocked.
fn Model.add_progress(edit self, edit rng: random.Rng) {
  status = @start + rng.below(60)
  diligence = 1 + rng.below(4)
  @status = status
  var ended = Map<Int, Int>()
  for at in @tasks() {
    waits = @items[at].waits
    if not waits.all(need => ended.has(need.pick)) or rng.below(4) >= diligence { continue }
    first = (day_after(waits, ended) else @start) + some_days(edit rng)
    last = first + some_days(edit rng)
    if last < status and rng.below(4) > 0 {
      @items[at].done = Ends { first, last }
      ended[at] = last
    } else if first < status {
      @items[at].begun = Begun { day: first, left: 1 + rng.below(7) }
    }
  }
}

// A date is before, on or after the day when its task would start anyway. If the task has started,
// it's around the status date.
fn Model.add_set_dates(edit self, edit rng: random.Rng) {
  for at in @tasks() {
    if rng.below(3) > 0 { continue }
    anyway = max(@worked_days()[at][0], @resumes())
    gap = some_days(edit rng)
    @items[at].starts = if rng.below(3) > 0 { anyway + gap } else { max(anyway - gap, @start) }
  }
}

// Returns the update that a team would write if it had kept to its earliest days.
pub fn Model.reported_as_planned(self, status: Int) -> Model {
  var update = Model { ..self, status }
  for at, days in @worked_days() {
    if not days.any(day => day < status) { continue }
    left = days.count(day => day >= status)
    if left == 0 {
      update.items[at].done = ends_of(days)
    } else {
      update.items[at].begun = Begun { day: days[0], left }
    }
  }

  update
}

// A review is near the day when it's ready, so that about half are missed, some by a single day.
// If its work is behind the team, it may be near the status date instead.
fn Model.add_review(edit self, edit rng: random.Rng) {
  needs = @some_needs(edit rng, @items.size)
  var review = Review { title: "R{@reviews.size}", day: 0, needs, waits: @written_out(needs) }
  var ready = review.ready_day(@worked_days()) else @start
  if ready < @resumes() and rng.below(2) == 0 { ready = @resumes() }
  gap = some_days(edit rng)
  review.day = if rng.below(2) == 0 { ready + gap } else { ready - 1 - gap }
  @reviews.push(review)
}

fn Model.written_out(self, needs: [Need]) -> List<Need> {
  needs.flat_map(need => @items[need.pick].tasks.map(pick => Need { ..need, pick }))
}

// Keeps just the longest wait for each task.
pub fn longest(waits: [Need]) -> List<Need> {
  var kept = waits.sorted_by(need => (need.pick, -need.wait))
  kept.dedup_by(need => need.pick)
  kept
}

fn Model.indexes(self) -> List<Int> { List.filled_by(@items.size, at => Int(at)) }

pub fn Model.tasks(self) -> List<Int> { @indexes().filter(at => not @items[at].is_summary) }

pub fn Model.is_done(self, task: Int) -> Bool { @items[task].done is not none }

fn Model.work_left(self, task: Int) -> Int { @items[task].begun?.left else @items[task].work }

// A date doesn't count if its task is done or begun.
pub fn Model.set_date(self, task: Int) -> Int? {
  if @is_done(task) or @items[task].begun is not none { none } else { @items[task].starts }
}

// Whether the task starts later than the first working day on or after its date.
pub fn Model.misses_set_date(self, task: Int) -> Bool {
  @set_date(task) is some(day) and @worked_days()[task][0] > @next_working_day(day - 1, 1)
}

// Whether the task would start sooner without its date.
pub fn Model.is_put_off(self, task: Int, timings: [Timing]) -> Bool {
  if @items[task].starts is none { return false }
  var undated = copy self
  undated.items[task].starts = none
  undated.worked_days()[task][0] < timings[task].earliest.first
}

pub fn Model.unfinished(self) -> List<Int> { @tasks().filter(at => not @is_done(at)) }

// Returns the item, and then each summary above it.
pub fn Model.lineage(self, at: Int) -> List<Int> {
  if @items[at].parent is some(above) { [at] + @lineage(above) } else { [at] }
}

// Siblings are listed last first, so that the outline's order isn't the order of the work.
fn Model.children(self, parent: Int?) -> List<Int> {
  @indexes().filter(at => @items[at].parent == parent).reversed()
}

pub fn Model.outline_order(self, parent: Int? = none) -> List<Int> {
  @children(parent).flat_map(at => [at] + @outline_order(at))
}

// As in "2.1.3".
pub fn Model.number(self, at: Int) -> Text {
  places = @lineage(at).map(each => @children(@items[each].parent).count(other => other >= each))
  places.reversed().map(place => "{place}").join(".")
}

pub fn Model.reviews_by_day(self) -> List<Review> { @reviews.sorted_by(review => review.day) }

pub fn Model.resumes(self) -> Int { @status else @start }

pub fn Model.is_past(self, review: Review) -> Bool { @status is some(day) and review.day < day }

// Whether the review is still to come, and can't be made.
pub fn Model.misses(self, review: Review) -> Bool {
  not @is_past(review) and not review.is_made(@worked_days())
}

pub fn Model.is_in_recess(self, day: Int) -> Bool {
  @recesses.any(recess => recess.first <= day <= recess.last)
}

// This goes by the calendar alone, so it may be true before the project's start.
pub fn Model.is_working(self, day: Int) -> Bool {
  @workweek.days.has(day.floor_mod(7)) and not @is_in_recess(day)
}

// Returns the days on which each task is worked. Reported days count here, even if they're
// blocked. Task `idler` wastes its first `idle` chances.
pub fn Model.worked_days(self, idler: Int = 0, idle: Int = 0) -> List<List<Int>> {
  tasks = @tasks()
  var worked = List.filled(@items.size, List<Int>()), ended = Map<Int, Int>()
  for at in tasks {
    if @items[at].begun is some(begun) {
      worked[at] = days_in(Ends { first: begun.day, last: @resumes() - 1 })
    }

    days = @items[at].done else continue
    worked[at] = days_in(days)
    ended[at] = days.last
  }

  var wasted = 0, day = @resumes()
  while ended.size < tasks.size {
    for at in tasks {
      if ended.has(at) or not @is_working(day) { continue }
      task = @items[at]
      is_ready = task.waits.all(need => ended.get(need.pick) is some(end) and day > end + need.wait)
      if not is_ready or (@set_date(at) is some(set) and day < set) { continue }
      if at == idler and wasted < idle { wasted += 1 } else { worked[at].push(day) }
      if worked[at].count(each => each >= @resumes()) == @work_left(at) { ended[at] = day }
    }

    day += 1
  }

  worked
}

// Returns the timing of each item. A task's latest days are found by moving it one working day at a
// time, as far as the last place where it's in time.
pub fn Model.timings(self) -> List<Timing> {
  worked = @worked_days()
  finish = finish_of(worked)
  var latest = copy worked, slack = List.filled(@items.size, 0)
  for at in @unfinished() {
    var first = worked[at].first_where(day => day >= @resumes()) else panic("it has work left")
    while @is_in_time(at, first, finish) {
      first = @next_working_day(first, 1)
      slack[at] += 1
    }

    while not @is_in_time(at, first, finish) {
      first = @next_working_day(first, -1)
      slack[at] -= 1
    }

    latest[at] = [first, @last_day(at, first)]
  }

  @items.map(item => Timing {
    earliest: ends_of(item.tasks.flat_map(at => worked[at])),
    latest: ends_of(item.tasks.flat_map(at => latest[at])),
    slack: item.tasks.filter(at => not @is_done(at)).map(at => slack[at]).min(),
  })
}

pub fn Timing.cannot_slip(self) -> Bool { @slack is some(days) and days <= 0 }

pub fn Timing.is_late(self) -> Bool { @slack is some(days) and days < 0 }

// Whether the finish and the reviews are met if this task begins on `first`, and nothing else holds
// up the tasks that follow it. So it doesn't matter whether another chain misses a review.
fn Model.is_in_time(self, task: Int, first: Int, finish: Int) -> Bool {
  var ended = Map.of_pairs([(task, @last_day(task, first))])
  for at in task + 1..@items.size {
    if day_after(@items[at].waits, ended) is some(ready) { ended[at] = @last_day(at, ready) }
  }

  ended.values().all(end => end <= finish) and not @reviews.any(review => {
    not @is_past(review) and day_after(review.waits, ended) is some(day) and day > review.day
  })
}

fn day_after(waits: [Need], ended: Map<Int, Int>) -> Int? {
  waits.filter_map(need => ended.get(need.pick).map(end => end + need.wait + 1)).max()
}

fn Model.last_day(self, task: Int, ready: Int) -> Int {
  var day = ready - 1
  for _ in 0..@work_left(task) { day = @next_working_day(day, 1) }
  day
}

fn Model.next_working_day(self, from: Int, step: Int) -> Int {
  var day = from + step
  while not @is_working(day) { day += step }
  day
}

fn ends_of(days: [Int]) -> Ends {
  Ends { first: days.min() else panic("a task takes a day"), last: last_of(days) }
}

pub fn days_in(ends: Ends) -> List<Int> {
  List.filled_by(ends.last - ends.first + 1, passed => ends.first + passed)
}

pub fn last_of(days: [Int]) -> Int { days.max() else panic("a task takes a day") }

pub fn finish_of(worked: [List<Int>]) -> Int { last_of(worked.flat_map(days => days)) }

// Returns the first day after all that the review waits for, or none if it waits for nothing.
pub fn Review.ready_day(self, worked: [List<Int>]) -> Int? {
  @waits.map(need => last_of(worked[need.pick]) + need.wait + 1).max()
}

// Returns the most days that any one task can waste with the review still made, or none if it
// waits for no work that's left.
pub fn Model.spare_days(self, review: Review) -> Int? {
  if review.waits.all(need => @is_done(need.pick)) { return none }
  var spare = 0
  while @tasks().all(task => review.is_made(@worked_days(task, spare + 1))) { spare += 1 }
  spare
}

pub fn Review.is_made(self, worked: [List<Int>]) -> Bool {
  @waits.all(need => last_of(worked[need.pick]) + need.wait < @day)
}

// Returns the tasks that aren't over, with their waits, by the day before the review.
pub fn Model.not_ready_for(self, review: Review) -> List<Int> {
  worked = @worked_days()
  @outline_order().filter(at => {
    review.waits.any(need => need.pick == at and last_of(worked[at]) + need.wait > review.day - 1)
  })
}

// Whether the lists go back no further than this task.
pub fn Model.ends_trail(self, task: Int, timings: [Timing]) -> Bool {
  if @is_put_off(task, timings) { return true }
  status = @status else return @items[task].waits.is_empty()
  @is_done(task)
    or @items[task].begun is not none
    or timings[task].earliest.first == @next_working_day(status - 1, 1)
}

// Returns the prerequisites for which the task starts on the first working day after their wait.
pub fn Model.holders(self, task: Int, timings: [Timing]) -> List<Int> {
  if @ends_trail(task, timings) { return [] }
  holding = @items[task].waits.filter(need => {
    over = timings[need.pick].earliest.last + need.wait
    @next_working_day(over, 1) == timings[task].earliest.first
  })

  holding.map(need => need.pick)
}

// Returns each task outside the chain that holds up one in it, or one that's been found already.
pub fn Model.lead_up(self) -> List<Int> {
  timings = @timings()
  chain = @tasks().filter(at => timings[at].cannot_slip())
  var found = List<Int>()
  loop {
    holding = (chain + found).flat_map(task => @holders(task, timings))
    next = holding.first_where(at => not chain.has(at) and not found.has(at)) else return found
    found.push(next)
  }
}

// Returns a load for each week from the day when work resumes to the finish, if that's later.
pub fn Model.loads(self, student: Str) -> List<Load> {
  worked = @worked_days()
  owned = @tasks().filter(at => @items[at].owners.has(student))
  var loads = List<Load>()
  for day in @resumes()..(max(finish_of(worked), @resumes()) + 1).round_up(7) {
    if day == @resumes() or day % 7 == 0 {
      loads.push(Load { week: Ends { first: day, last: day }, available: 0, booked: [] })
    }

    edit load = loads[loads.size - 1]
    load.week.last = day
    if @is_working(day) { load.available += 1 }
    load.booked += owned.filter(at => worked[at].has(day)).map(at => (at, day))
  }

  loads
}

pub fn Load.excess(self) -> Int { @booked.size - @available }

pub fn Model.outline(self) -> Text {
  var lines: List<Text> = [
    "project: Sample",
    "start: {date(@start)}",
    "team: {team.join(", ")}",
    @workweek.line,
  ]
  for recess in @recesses {
    lines.push(
      if recess.first == recess.last {
        "holiday: {recess.name} | on: {date(recess.first)}"
      } else {
        "exams: {recess.name} | on: {date(recess.first)} to {date(recess.last)}"
      }
    )
  }

  for review in @reviews {
    lines.push("presentation: {review.title} | on: {date(review.day)}{@after_detail(review.needs)}")
  }

  if @status is some(day) { lines.push("status: {date(day)}") }
  (lines + @outline_order().map(at => @item_line(at))).join("\n")
}

fn Model.item_line(self, at: Int) -> Text {
  item = @items[at]
  var line = "{"  ".repeat(@lineage(at).size - 1)}- {item.title}{@after_detail(item.needs)}"
  if not item.is_summary { line += " | work: {item.work}d" }
  if not item.named_owners.is_empty() { line += " | owner: {item.named_owners.join(", ")}" }
  if item.starts is some(day) { line += " | starts: {date(day)}" }
  if item.done is some(days) {
    line += " | done: {date(days.first)}"
    if days.last > days.first { line += " to {date(days.last)}" }
  }

  if item.begun is some(begun) { line += " | begun: {date(begun.day)} | left: {begun.left}d" }
  if item.has_id { line += " | id: Ítem {at}" }
  line
}

fn Model.after_detail(self, needs: [Need]) -> Text {
  if needs.is_empty() { return "" }
  " | after: " + needs.map(need => "{@name(need.pick)} + {need.wait}d").join(", ")
}

fn Model.name(self, at: Int) -> Text {
  if @items[at].has_id { "item {at}" } else { @items[at].title }
}

pub fn date(day: Int) -> time.Date {
  time.Date { year: 2027, month: 3, day: 1 }.plus_days(day) else panic("it's near 2027")
}

// Returns the model's index for a task or a summary.
pub fn number_in(title: Str) -> Int { title[1..].to_int() else panic("it's a generated title") }

// Converts one of the program's days.
pub fn model_day(day: Int) -> Int { day - date(0).day_number() }
