#!/usr/bin/env python3
"""Runs the built program on 2,000 tasks with awkward titles, and checks that its SVG is valid XML."""
import os
import subprocess
from xml.etree import ElementTree

PHASES, TASKS = 50, 40

lines = ["project: Large", "start: 2027-03-01", "team: S0, S1, S2, S3, S4"]
for phase in range(PHASES):
    lines.append(f"- Phase {phase}" + (f" | after: Phase {phase - 1} + 2 days" if phase else ""))
    for task in range(TASKS):
        after = f" | after: t{phase}-{task // 2}" if task else ""
        lines.append(
            f"  - <R&D> \"ñ\" \x01 | id: t{phase}-{task} | work: {task % 7 + 1}d"
            f" | owner: S{task % 5}{after}"
        )
lines.append(f"presentation: End | on: 2040-01-02 | after: Phase {PHASES - 1}")
with open("plan.txt", "w", encoding="utf-8") as plan:
    plan.write("\n".join(lines))

subprocess.run([os.environ["PROGRAM"], "plan.txt"], check=True, stdout=subprocess.DEVNULL, timeout=60)

assert len(os.listdir("charts")) == 3 + 5, os.listdir("charts")
for name in ["timeline.svg", "dependencies.svg"]:
    text = "".join(ElementTree.parse(f"charts/{name}").getroot().itertext())
    assert text.count("<R&D>") == PHASES * TASKS, name
