import ./helpers { schedule_from, schedule_of }
import ./model { Model, Sample, model_day }

test "a full week isn't overbooked, and a holiday makes a week smaller" {
  plan = schedule_of("""
    holiday: H | on: 2027-03-12
    - A | work: 9d | owner: Ana
    - B | work: 5d | owner: José
    - C | work: 1d | owner: Ana, José | after: B
    """)

  expect weeks(plan, 0).map(week => (week.booked(), week.available, week.is_overbooked()))
    == [(5, 5, false), (5, 4, true)]
}

test "each week's load is the model's, and no day of work is left out" (sample: Sample) {
  slow = Model(sample)
  plan = schedule_from(slow.outline())
  worked = slow.worked_days()
  var days = List<Int>()
  for at, item in slow.items {
    if item.owners.has("José") { days += worked[at].filter(day => day >= slow.resumes()) }
  }

  found = weeks(plan, 1)
  expect found.sum(week => week.booked()) == days.size
  for week in found {
    number = model_day(week.span.first) / 7
    booked = days.filter(day => day / 7 == number)
    whole_week = List.filled_by(7, day => number * 7 + day)
    available = whole_week.count(day => day >= slow.resumes() and slow.is_working(day))
    expect week.is_overbooked() == (booked.size > available)
    expect has_overlap(plan, week) == (Set.of(booked).size < booked.size)
  }
}
