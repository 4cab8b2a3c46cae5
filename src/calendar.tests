import ./helpers { during, on }

fn with_exams() -> Calendar {
  Calendar { breaks: [Break { name: "Midterms", span: during("03-08", "03-12") }] }
}

test "work goes around weekends and exams, in both directions" {
  expect with_exams().span_from(on("03-04"), 3) == during("03-04", "03-15")
  expect with_exams().span_from(on("03-06"), 1) == during("03-15", "03-15")
  expect with_exams().span_until(on("03-15"), 3) == during("03-04", "03-15")
  expect with_exams().span_until(on("03-14"), 1) == during("03-05", "03-05")
  expect with_exams().working_days(on("03-01"), on("03-21")) == 10
}

test "weekdays and weeks agree with the library's" (day: Day) {
  expect weekday(day) + 1 == date_of(day).weekday()
  expect date_of(week_of(day).first) == date_of(day).monday()
}

test "work that runs off either end of the calendar is refused" {
  expect Calendar {}.span_from(last_day - 3, 3) fails OutOfRange {}
  expect Calendar {}.span_until(first_day + 1, 3) fails OutOfRange {}
}

expect parse_day("0001-01-01") == first_day and parse_day("9999-12-26") == last_day
expect parse_day("2027-02-29") is none and parse_day("01/03/2027") is none
