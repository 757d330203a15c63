#!/usr/bin/env python3
"""Imports sheets of 20,000 rows into the same records, each within a minute, and exports them."""
from datetime import date, timedelta

from program import import_rows, run

ROWS = 20_000
RECORDS = "sheets.json"


def check(name, rows, filed, held, new_turtles):
    report = import_rows(RECORDS, name, rows)
    assert report[-1] == f"filed {filed}, for review {held}, repeats 0, new turtles {new_turtles}", report[-1]
    assert len(report) == held + 1
    assert run(RECORDS, "--import", name) == [f"filed 0, for review 0, repeats {ROWS}, new turtles 0"]


def night(day):
    return date(2010, 6, 1) + timedelta(days=day)


def visit(turtle, number, prefix="VA"):
    left, right = (f"{prefix}{2 * turtle + side:05}" for side in (1, 2))
    tags = f",{left},,,{right}," if number == 0 else f"{left},,,{right},,"
    return f"{night(turtle // 5 + number * 12)},green,{tags},101.5,yes"


# Each turtle is tagged, and comes back three times.
check("usual.csv", [visit(turtle, number) for turtle in range(ROWS // 4) for number in range(4)], ROWS, 0, ROWS // 4)

# The same tags with U for V are all likely misreadings.
check("misread.csv", [visit(turtle, number, "UA") for turtle in range(ROWS // 4) for number in range(5, 9)], 0, ROWS, 0)

# Every tag is unknown, and one slip from many others, but no turtle of the same night is suggested.
strangers = [f'{night(0)},green,"K{n}1,K{n}2",,,"K{n}3,K{n}4",,,,no' for n in range(10_000, 10_000 + ROWS)]
check("strangers.csv", strangers, ROWS, 0, ROWS)

check("untagged.csv", [f"{night(0)},green,,,,,,,,no"] * ROWS, ROWS, 0, ROWS)
assert len(run(RECORDS, "--export")) == 4 * ROWS + 1
