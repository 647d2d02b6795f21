#!/usr/bin/env python3
# Runs the built program, $PROGRAM, on very wide, bushy and deep trees, and checks its totals.
import os
import random
import subprocess

SERVICES = int(os.environ.get("SERVICES", 200_000))
rng = random.Random(1)


def run(name, fanouts):
    """Divides half of the demand over a tree with this many children at each depth."""
    budget, forecast = ["levels amber, red"], []
    total = 0

    def add_service(path, label, depth):
        nonlocal total
        weight = rng.randint(1, 1 << rng.randint(1, 40))
        budget.append(f"service {label} {{ override amber {{ weight {weight} }}")
        if depth == len(fanouts):
            demand = rng.randint(0, 1 << rng.randint(1, 40))
            total += demand
            forecast.append(f"{path} {demand}")
        else:
            for child in range(fanouts[depth]):
                add_service(f"{path}/s{child}", f"s{child}", depth + 1)
        budget.append("}")

    add_service("top", "top", 0)
    for file, lines in [("budget", budget), ("forecast", forecast)]:
        with open(file, "w") as out:
            out.write("\n".join(lines))

    capacity = total // 2
    command = [os.environ["PROGRAM"], "budget", "forecast", "-l", "red", "-c", str(capacity)]
    output = subprocess.run(command, stdout=subprocess.PIPE, check=True, timeout=60).stdout
    rows = iter(output.decode().splitlines()[3:])

    def check_service(depth):
        cells = next(rows).replace(",", "").split()
        demand, admitted, turned_away = map(int, cells[-3:])
        assert 0 <= admitted <= demand == admitted + turned_away, (name, cells)
        if depth < len(fanouts):
            below = sum(check_service(depth + 1) for _ in range(fanouts[depth]))
            assert below == admitted, (name, cells)
        return admitted

    assert check_service(0) == capacity, name
    assert next(rows, None) is None, name


run("wide", [SERVICES])
run("bushy", [SERVICES // 1000, 10, 10, 10])
run("deep", [SERVICES // 1000] + [1] * 98)
