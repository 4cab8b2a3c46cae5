// The phrases that the charts share, so that each says a thing in the same words.
import time
import ./calendar { Day, Span, date_of }
import ./forecast { Forecast, Outlook }
import ./presentations { Miss }
import ./project { Project, Task }
import ./schedule { Schedule, Timing }
import ./set_dates

// As in "15 Mar".
pub fn short_date(day: Day) -> Text { "{date_of(day).day} {month(day)}" }

// As in "Mon 15 Mar 2027".
pub fn date(day: Day) -> Text {
  "{calendar.weekday_names[calendar.weekday(day)]} {short_date(day)} {date_of(day).year}"
}

pub fn month(day: Day) -> Text { time.month_names[date_of(day).month - 1].first_bytes(3) }

pub fn short_dates(span: Span) -> Text {
  if span.first == span.last { return short_date(span.first) }
  "{short_date(span.first)} – {short_date(span.last)}"
}

pub fn days(count: Int) -> Text { count.with_noun("day", "days") }

fn days_left(task: Task) -> Text? {
  if task.progress is :begun(_, left) { "{days(left)} left" } else { none }
}

// As in "set for 29 Mar", "set for 29 Mar, MISSED" or "4 days left". A begun task has no set date.
pub fn remark(plan: Schedule, at: Size) -> Text? {
  task = plan.project.tasks[at]
  day = task.set_date() else return days_left(task)
  mark = if set_dates.missed(plan, at) is none { "" } else { ", MISSED" }
  "set for {short_date(day)}{mark}"
}

// As in "5 days", or "5 days (4 days left)" if the task has a remark.
pub fn work(plan: Schedule, at: Size) -> Text {
  needs = days(plan.project.tasks[at].work)
  if remark(plan, at) is some(words) { "{needs} ({words})" } else { needs }
}

pub fn slack(timing: Timing) -> Text {
  match timing.slack {
    none => "done"
    some(0) => "can't slip"
    some(count) => if count < 0 { "{days(-count)} late" } else { "can slip {days(count)}" }
  }
}

pub fn owners(project: Project, task: Task) -> Text {
  if task.owners.is_empty() { return "no owner" }
  task.owners.map(owner => project.students[owner].name).join(", ")
}

// Returns the lines that go under the project's title.
pub fn overview(plan: Schedule) -> List<Text> {
  extent = "Starts {date(plan.project.start)}, earliest finish {date(plan.finish)}"
  status = plan.project.status else return [extent]
  tasks = plan.project.tasks
  done = tasks.count(task => task.is_done())
  begun = tasks.count(task => task.progress is :begun(_, _))
  not_begun = tasks.count(task => task.progress is :not_begun)
  [extent, "Status on {date(status)}: {done} done, {begun} begun, {not_begun} not begun"]
}

// What the summary and every chart say about a presentation. `chain` has a line for each task to
// blame, if it's unreachable.
pub data Notice { headline: Text, is_unreachable: Bool = false, chain: List<Text> = [] }

pub fn notices(forecast: Forecast) -> List<Notice> {
  forecast.outlooks.map(outlook => {
    line = headline(forecast.plan.project, outlook)
    :unreachable(miss) = outlook.verdict else return Notice { headline: line }
    Notice { headline: line, is_unreachable: true, chain: chain(forecast.plan, miss) }
  })
}

// The short form of a missed presentation's headline, for its own line or box in a drawing.
pub fn unreachable_before(miss: Miss) -> Text { "unreachable before {short_date(miss.ready)}" }

fn headline(project: Project, outlook: Outlook) -> Text {
  outcome = match outlook.verdict {
    :needs_nothing => "no task is listed for it."
    :past([]) => "past, with its work ready."
    :past(without) => "past, without {without.map(at => project.tasks[at].label()).join(", ")}."
    :all_done => "reachable, with all its work done."
    :reachable(spare) =>
      "reachable, with {spare.with_noun("working day", "working days")} to spare."
    :unreachable(miss) => "UNREACHABLE before {date(miss.ready)}, because of this chain:"
  }

  "{outlook.event.title}, {date(outlook.event.day)}: {outcome}"
}

fn chain(plan: Schedule, miss: Miss) -> List<Text> {
  miss.chain.map(link => {
    task = plan.project.tasks[link.from]
    wait = if link.wait > 0 { ", then a wait of {days(link.wait)}" } else { "" }
    needs = if task.is_done() { "done" } else { days_left(task) else days(task.work) }
    cause = if set_dates.is_put_off(plan, link.from) { ", from its set date" } else { "" }
    "{task.label()}: {needs}, {short_dates(plan.earliest[link.from])}{cause}{wait}"
  })
}

pub fn footnote(version: Str) -> Text {
  "Work and slack are in working days, and waits in calendar days. Outline version {version}."
}
