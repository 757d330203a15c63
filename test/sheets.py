#!/usr/bin/env python3
"""Imports sheets of 20,000 rows into the same records, each within a minute, and exports them."""
import os, subprocess, time
from datetime import date, timedelta

ROWS = 20_000
COLUMNS = "night,species,left_found,left_new,left_scar,right_found,right_new,right_scar,shell,nested"


def run(*options):
    started = time.monotonic()
    command = [os.environ["PROGRAM"], "sheets.json", *options]
    lines = subprocess.run(command, check=True, capture_output=True, text=True, timeout=60).stdout.splitlines()
    print(f"{time.monotonic() - started:5.2f} s  {' '.join(options)}")
    return lines


def check(name, rows, filed, held, new_turtles):
    with open(name, "w") as file:
        file.write("\n".join([COLUMNS, *rows]) + "\n")
    report = run("--import", name)
    assert report[-1] == f"filed {filed}, for review {held}, repeats 0, new turtles {new_turtles}", report[-1]
    assert len(report) == held + 1
    assert run("--import", name) == [f"filed 0, for review 0, repeats {ROWS}, new turtles 0"]


def night(day):
    return date(2010, 6, 1) + timedelta(days=day)


def visit(turtle, number, prefix="VA"):
    left, right = (f"{prefix}{2 * turtle + side:05}" for side in (1, 2))
    tags = f",{left},,,{right}," if number == 0 else f"{left},,,{right},,"
    return f"{night(turtle // 5 + number * 12)},green,{tags},101.5,yes"


# Each turtle is tagged, and comes back three times.
check("usual.csv", [visit(turtle, number) for turtle in range(ROWS // 4) for number in range(4)], ROWS, 0, ROWS // 4)

# The same tags with U for V are all likely misreadings.
check("misread.csv", [visit(turtle, number, "UA") for turtle in range(ROWS // 4) for number in range(5, 9)], 0, ROWS, 0)

# Every tag is unknown, and one slip from many others, but no turtle of the same night is suggested.
strangers = [f'{night(0)},green,"K{n}1,K{n}2",,,"K{n}3,K{n}4",,,,no' for n in range(10_000, 10_000 + ROWS)]
check("strangers.csv", strangers, ROWS, 0, ROWS)

check("untagged.csv", [f"{night(0)},green,,,,,,,,no"] * ROWS, ROWS, 0, ROWS)
assert len(run("--export")) == 4 * ROWS + 1
