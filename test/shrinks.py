#!/usr/bin/env python3
"""Lists and files 5,000 small shrinks in the built program, each step within five seconds."""
import fcntl, os, pty, re, select, struct, subprocess, termios, time
from datetime import date, timedelta

WAITING = 5_000
COLUMNS = "night,species,left_found,left_new,left_scar,right_found,right_new,right_scar,shell,nested"


def run(*arguments):
    done = subprocess.run([os.environ["PROGRAM"], *arguments], check=True, capture_output=True, text=True)
    return done.stdout.splitlines()


def press(terminal, keys, *expected):
    """Only changed cells are drawn, so Ctrl-L asks for the whole screen."""
    started, output, screen = time.monotonic(), b"", ""
    os.write(terminal, keys.encode() + (b"\x0c" if keys else b""))
    while not all(text in screen for text in expected):
        assert select.select([terminal], [], [], 30)[0], f"{expected!r} isn't in {screen[-3000:]!r}"
        output += os.read(terminal, 1 << 16)
        screen = " ".join(re.sub(r"\x1b\[[0-9;?]*[A-Za-z]", " ", output.decode(errors="ignore")).split())
    seconds = time.monotonic() - started
    print(f"{seconds:5.2f} s  {expected[0]}")
    assert seconds <= 5


def check(name, rows, turtles, first, last):
    with open(f"{name}.csv", "w") as file:
        file.write("\n".join([COLUMNS, *rows]) + "\n")
    report = run(f"{name}.json", "--import", f"{name}.csv")[-1]
    assert report == f"filed {len(rows) - WAITING}, for review {WAITING}, repeats 0, new turtles {turtles}", report
    before = run(f"{name}.json", "--export")

    terminal, other_end = pty.openpty()
    fcntl.ioctl(terminal, termios.TIOCSWINSZ, struct.pack("HHHH", 24, 80, 0, 0))
    program = subprocess.Popen(
        [os.environ["PROGRAM"], f"{name}.json"],
        stdin=other_end, stdout=other_end, stderr=other_end,
        env={**os.environ, "TERM": "xterm"}, start_new_session=True,
    )
    try:
        press(terminal, "", "New encounter")
        press(terminal, "\x1br", "Waiting for review")
        press(terminal, "s", "File 5,000 encounters with a small shrink?", "y file", "escape go back", first)
        press(terminal, "\x1b[F", last)
        press(terminal, "y", "Filed 5,000 encounters.", "Nothing needs review.")
    finally:
        program.kill()
        program.wait()

    after = run(f"{name}.json", "--export")
    assert not any(line.startswith("review,") for line in after)
    assert [line.partition(",")[2] for line in after] == [line.partition(",")[2] for line in before]


rows = []
for n in range(1, WAITING + 1):
    rows += [f"2026-07-01,green,,VA{n},,,,,100.0,yes", f"2026-07-13,green,VA{n},,,,,,97.0,yes"]
check("many", rows, WAITING, "2026-07-13 Turtle 1 97.0 cm", "2026-07-13 Turtle 5000 97.0 cm")

# When they're all one turtle's, each is compared with every one that's listed before it.
nights = [date(2010, 1, 1) + timedelta(days=day) for day in range(WAITING)]
rows = ["2009-12-31,green,,VA1,,,,,100.0,no"] + [f"{night},green,VA1,,,,,,97.0,no" for night in nights]
check("one", rows, 1, f"{nights[0]} Turtle 1 97.0 cm", f"{nights[-1]} Turtle 1 97.0 cm")
