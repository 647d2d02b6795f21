#!/usr/bin/env python3
# Runs the built program, $PROGRAM, on a day by the minute for 1,000 services, and checks rows of
# its schedule against plain runs, and all of --brief against the schedule.
import itertools
import os
import random
import re
import subprocess

LEVELS = ["normal", "amber", "red"]
CAPACITY = 3_000_000
rng = random.Random(1)
labels = [f"{minute // 60:02}:{minute % 60:02}" for minute in range(24 * 60)]


def write(file, lines):
    with open(file, "w") as out:
        out.write("\n".join(lines))


def run(forecast, *options):
    command = [os.environ["PROGRAM"], "budget", forecast, "-c", str(CAPACITY), *options]
    result = subprocess.run(command, stdout=subprocess.PIPE, text=True, timeout=60)
    assert result.returncode == (4 if "short by" in result.stdout else 0), command
    return result.stdout


def shortfalls(text):
    return sorted(map(int, re.findall(r"short by (\d+)", text.replace(",", ""))), reverse=True)


def largest_shortfall(text):
    return max(shortfalls(text), default=0)


def settings():
    return f"weight {rng.randint(1, 9)} target {rng.randint(0, 60)}%"


budget, demands = ["levels amber, red", "service top {"], {}
for group in range(25):
    budget.append(f"service g{group} {{")
    for leaf in range(40):
        overrides = " ".join(f"override {level} {{ {settings()} }}" for level in LEVELS[1:])
        budget.append(f"service s{leaf} {{ {settings()} {overrides} }}")
        demands[f"top/g{group}/s{leaf}"] = rng.choices(range(10_000), k=len(labels))
    budget.append("}")
write("budget", budget + ["}"])
lines = [["times:", *labels]] + [[path, *map(str, rates)] for path, rates in demands.items()]
write("day", map(" ".join, lines))

choosing = ["--choose", "--hold", "5"]
rows = run("day", *choosing).splitlines()[3:]
assert [row.split()[0] for row in rows] == labels

for time in [0, 1, 719, 1439]:
    write("plain", [f"{path} {rates[time]}" for path, rates in demands.items()])
    trees = {level: run("plain", "-l", level) for level in LEVELS}
    cells = rows[time].split()
    tree = trees[cells[1]]
    assert cells[2:5] == tree.splitlines()[3].split()[4:7], cells
    assert shortfalls(tree) == min(map(shortfalls, trees.values())), cells
    assert largest_shortfall(rows[time]) == largest_shortfall(tree), cells

assert run("day", *choosing, "--at", labels[time]) == tree

stretches = []
for _, group in itertools.groupby(rows, lambda row: (row.split()[1], "held" in row)):
    lines = list(group)
    times = [line.split() for line in lines]
    peak = max(times, key=lambda cells: int(cells[2].replace(",", "")))
    most_short = max(lines, key=largest_shortfall).split()  # This budget has no guarantees to miss.
    marks = most_short[5:] + (["at", most_short[0]] if "short" in most_short else [])
    stretches.append([times[0][0], times[-1][0], peak[1], peak[0], *peak[2:5], *marks])

assert [row.split() for row in run("day", *choosing, "--brief").splitlines()[3:]] == stretches
