import server/scenarios { check_concurrent, read_file, run_command, write_file }
import ./main { footbridge, read_sheet, refusal, three_tasks, with_outline }

test "a second run replaces the charts, unless its outline is refused" with scenarios {
  with_outline(three_tasks, () => {
    expect run_command("plan.txt --out review").exit_code == 0
    write_file("plan.txt", footbridge("- Demolish | work: 1d"))
    expect run_command("plan.txt --out review").exit_code == 0
    write_file("plan.txt", footbridge("- Rebuild"))
    expect run_command("plan.txt --out review").exit_code == 2
    expect read_file("review/breakdown.html") is some(html) and html.contains("Demolish")
  })
}

test "a file of the user's own is never overwritten" with scenarios {
  with_outline(three_tasks, () => {
    name = each("timeline.svg", "dependencies.svg", "breakdown.html", "student-jose.html")
    mine = each(
      "",
      "mine",
      "<p>Our own notes</p>\n",
      "<!-- {name} is written by us, and is longer than a chart's first line. -->",
    )
    write_file("charts/{name}", mine)
    message = "charts/{name} wasn't written by taskcharts, so move it or use another --out"
    expect run_command("plan.txt") == refusal(message, 3)
    expect read_file("charts/{name}") == mine
  })
}

test "the sheet of a student who has left is removed, and nothing else is" with scenarios {
  with_outline("{three_tasks}\nteam: Lucía", () => {
    expect run_command("plan.txt").exit_code == 0
    sheet = read_sheet("lucia")
    write_file("charts/student-lucia-review-1.html", sheet)
    write_file("charts/student-list.html", "mine")
    write_file("charts/student-photos/ana.jpg", "mine")

    write_file("plan.txt", footbridge(three_tasks))
    expect run_command("plan.txt").exit_code == 0
    expect read_file("charts/student-lucia.html") is none
    expect read_file("charts/student-jose.html") is not none
    expect read_file("charts/student-lucia-review-1.html") == sheet
    expect read_file("charts/student-list.html") == "mine"
    expect read_file("charts/student-photos/ana.jpg") == "mine"
  })
}

test "a second project removes the first one's other sheets, even edited ones" with scenarios {
  with_outline(three_tasks, () => {
    expect run_command("plan.txt").exit_code == 0
    write_file("charts/student-ana.html", read_sheet("ana") + "<p>My notes</p>")
    write_file("other.txt", "project: Kiln\nstart: 2027-03-15\nteam: Lucía\n- Fire | work: 1d")
    expect run_command("other.txt").exit_code == 0
    expect read_file("charts/student-ana.html") is none
  })
}

test "two runs at once leave the charts of just one outline" with scenarios {
  with_outline(three_tasks, () => {
    write_file("other.txt", footbridge("team: Lucía\n- Demolish | work: 1d"))
    check_concurrent("plan.txt", "other.txt")
  })
}

test "a run on a failing disk says so, and the next one mends the folder" with scenarios {
  with_outline("{three_tasks}\nteam: Lucía", () => {
    expect run_command("plan.txt").exit_code == 0
    write_file("plan.txt", footbridge("- Demolish | work: 1d | owner: Ana, José"))
    exit_code = simulate(() => run_command("plan.txt").exit_code)
    if exit_code != 0 { expect run_command("plan.txt").exit_code == 0 }

    expect read_file("charts/student-lucia.html") is none
    for name in ["timeline.svg", "dependencies.svg", "breakdown.html", "student-jose.html"] {
      expect read_file("charts/{name}") is some(chart) and chart.contains("Demolish")
    }
  })
}
