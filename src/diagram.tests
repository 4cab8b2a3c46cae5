import ./helpers { schedule_from, schedule_of }
import ./model { Model, Sample }

fn arrows_into_last(lines: Str) -> List<Text> {
  plan = schedule_of("- Design\n  - A | work: 1d\n  - B | work: 1d | after: A\n{lines}")
  card = task_card(plan, plan.project.tasks.size - 1)
  card.arrows.map(link => "{plan.project.tasks[link.from].title} {arrow_color(plan, link, card)}")
}

test "a summary's implied arrows are left out, but not one that's named or waits longer" {
  expect arrows_into_last("- C | work: 1d | after: Design") == ["B amber"]
  expect arrows_into_last("- C | work: 1d | after: A, B") == ["A muted", "B amber"]
  expect arrows_into_last("- Build | after: A + 2d\n  - C | work: 1d | after: B")
    == ["B muted", "A amber"]
}

test "the arrows that are drawn account for every start" (sample: Sample) {
  plan = schedule_from(Model(sample).outline())
  tasks = plan.project.tasks.map(task => project.Task {
    ..task,
    after: worth_drawing(plan.project, task.after),
  })

  expect Schedule.new(Project { ..plan.project, tasks }).earliest == plan.earliest

  svg = render(plan, "v")
  into_reviews =
    plan.project.presentations.sum(event => worth_drawing(plan.project, event.after).size)
  expect svg.count("fill='none'") == tasks.sum(task => task.after.size) + into_reviews
}
