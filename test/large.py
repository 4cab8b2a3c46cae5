#!/usr/bin/env python3
"""Runs the built program on 2,000 tasks with awkward titles, and checks that its SVG is valid XML.

It does so for a plan from day one, and for an update in which half of the phases are done, each
with and without a set date on every task.
"""
import os
import subprocess
from datetime import date, timedelta
from xml.etree import ElementTree

PHASES, TASKS = 50, 40
START = date(2027, 3, 1)


def day(phase, task):
    """The day on which a task was done or begun. The phases leave room for their waits."""
    return START + timedelta(phase * (TASKS + 2) + task)


def progress(phase, task):
    if phase < PHASES // 2:
        return f" | done: {day(phase, task)}"
    return f" | begun: {day(phase, task)} | left: 3d" if (phase, task) == (PHASES // 2, 0) else ""


def working_day_from(ready):
    return ready if ready.weekday() < 5 else ready + timedelta(7 - ready.weekday())


def count_missed(is_update):
    """How many tasks start later than the first working day from the date that's set for them."""
    missed, phase_ready = 0, day(PHASES // 2, 1) if is_update else START
    for phase in range(PHASES // 2 if is_update else 0, PHASES):
        day_after = []
        for task in range(TASKS):
            is_begun = is_update and (phase, task) == (PHASES // 2, 0)
            now = max(day_after[task // 2] if task else phase_ready, day(phase, task))
            missed += not is_begun and now > working_day_from(day(phase, task))
            for _ in range(3 if is_begun else task % 7 + 1):
                now = working_day_from(now) + timedelta(1)
            day_after.append(now)
        phase_ready = max(day_after) + timedelta(2)
    return missed


def run(is_update, has_set_dates):
    lines = ["project: Large", f"start: {START}", "team: S0, S1, S2, S3, S4"]
    if is_update:
        lines.append(f"status: {day(PHASES // 2, 1)}")
    for phase in range(PHASES):
        lines.append(f"- Phase {phase}" + (f" | after: Phase {phase - 1} + 2 days" if phase else ""))
        for task in range(TASKS):
            after = f" | after: t{phase}-{task // 2}" if task else ""
            starts = f" | starts: {day(phase, task)}" if has_set_dates else ""
            lines.append(
                f"  - <R&D> \"ñ\" \x01 | id: t{phase}-{task} | work: {task % 7 + 1}d"
                f" | owner: S{task % 5}{after}{starts}{progress(phase, task) if is_update else ''}"
            )
    lines.append(f"presentation: End | on: 2040-01-02 | after: Phase {PHASES - 1}")
    with open("plan.txt", "w", encoding="utf-8") as plan:
        plan.write("\n".join(lines))

    printed = subprocess.check_output([os.environ["PROGRAM"], "plan.txt"], encoding="utf-8", timeout=60)

    missed = count_missed(is_update) if has_set_dates else 0
    assert printed.count("misses its set date") == missed

    assert len(os.listdir("charts")) == 3 + 5, os.listdir("charts")
    for name in ["timeline.svg", "dependencies.svg"]:
        text = "".join(ElementTree.parse(f"charts/{name}").getroot().itertext())
        assert text.count("<R&D>") == PHASES * TASKS, name
        assert ("1000 done, 1 begun, 999 not begun" in text) == is_update, name
        not_begun = 999 if is_update else PHASES * TASKS
        assert text.count("set for") == (not_begun if has_set_dates else 0), name
        assert text.count("MISSED") == missed, name


for has_set_dates in [False, True]:
    run(is_update=False, has_set_dates=has_set_dates)
    run(is_update=True, has_set_dates=has_set_dates)
