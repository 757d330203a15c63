#!/usr/bin/env python3
"""Lists and files 5,000 small shrinks in the built program, each step within five seconds."""
from datetime import date, timedelta

from program import END, ESCAPE, Terminal, import_rows, run

WAITING = 5_000


def check(name, rows, turtles, first, last):
    report = import_rows(f"{name}.json", f"{name}.csv", rows)[-1]
    assert report == f"filed {len(rows) - WAITING}, for review {WAITING}, repeats 0, new turtles {turtles}", report
    before = run(f"{name}.json", "--export")

    with Terminal(f"{name}.json") as terminal:
        for keys, *expected in [
            ("", "New encounter"),
            (f"{ESCAPE}r", "Waiting for review"),
            ("s", "File 5,000 encounters with a small shrink?", "y file", "escape go back", first),
            (END, last),
            ("y", "Filed 5,000 encounters.", "Nothing needs review."),
        ]:
            assert terminal.press(keys, *expected) <= 5

    after = run(f"{name}.json", "--export")
    assert not any(line.startswith("review,") for line in after)
    assert [line.partition(",")[2] for line in after] == [line.partition(",")[2] for line in before]


rows = []
for n in range(1, WAITING + 1):
    rows += [f"2026-07-01,green,,VA{n},,,,,100.0,yes", f"2026-07-13,green,VA{n},,,,,,97.0,yes"]
check("many", rows, WAITING, "2026-07-13 Turtle 1 97.0 cm", "2026-07-13 Turtle 5000 97.0 cm")

# When they're all one turtle's, each is compared with every one that's listed before it.
nights = [date(2010, 1, 1) + timedelta(days=day) for day in range(WAITING)]
rows = ["2009-12-31,green,,VA1,,,,,100.0,no"] + [f"{night},green,VA1,,,,,,97.0,no" for night in nights]
check("one", rows, 1, f"{nights[0]} Turtle 1 97.0 cm", f"{nights[-1]} Turtle 1 97.0 cm")
