#!/usr/bin/env python3
"""Runs each screen of the built program on 50,000 encounters, which is decades of a busy beach."""
import fcntl, json, os, pty, select, struct, subprocess, termios, time
from datetime import date, timedelta

TURTLES, VISITS = 12_500, 4


def encounter(turtle, visit):
    night = date(1995, 6, 1) + timedelta(days=turtle * 7 // 10 + visit * 12)
    readings = [
        {"tag": f"VA{2 * turtle + offset:05}", "side": side, "is_new": visit == 0}
        for offset, side in enumerate(["left", "right"])
    ]
    sighting = {"night": str(night), "species": "green", "readings": readings, "shell": 101.5, "nested": "yes"}
    return {"sighting": sighting, "status": {"filed": turtle}}


encounters = [encounter(turtle, visit) for turtle in range(1, TURTLES + 1) for visit in range(VISITS)]
with open("large.json", "w") as file:
    json.dump({"last_turtle": TURTLES, "encounters": encounters}, file)

terminal, other_end = pty.openpty()
fcntl.ioctl(terminal, termios.TIOCSWINSZ, struct.pack("HHHH", 24, 80, 0, 0))
program = subprocess.Popen(
    [os.environ["PROGRAM"], "large.json"],
    stdin=other_end, stdout=other_end, stderr=other_end,
    env={**os.environ, "TERM": "xterm"}, start_new_session=True,
)


def press(keys, expected):
    """Only changed cells are drawn, so Ctrl-L asks for the whole screen."""
    started, output = time.monotonic(), b""
    os.write(terminal, keys.encode() + (b"\x0c" if keys else b""))
    while expected.encode() not in output:
        assert select.select([terminal], [], [], 30)[0], f"{expected!r} isn't in {output[-3000:]!r}"
        output += os.read(terminal, 1 << 16)
    print(f"{time.monotonic() - started:5.2f} s  {expected}")


def entry(left, right):
    return f"g\r{left}\r\r\r{right}\r\r\r102\ry\x13"


try:
    press("", "New encounter")
    press(entry("VA2468O", "VA24681"), "VA2468O may be VA24680")
    press("1\x13", "Saved under Turtle 12340.")
    press(entry("VA00200", "VA00401"), "Check before saving")
    press("r", "Saved for review.")
    press("\x1br", "Turtle 200: green")
    press("ay", "Merged into Turtle 100.")
    press("t/00200\r\r\x1b[Bxy", "is now in review.")
    press("mu", "comes back from review.")
    press("y", "The histories are restored.")
    press("t", "Tags, newest first")
    press("/\x1524680\r\rc", "Correcting an encounter")
    press("\x13", "Saved under Turtle 12340.")
    os.write(terminal, b"q")
    while program.poll() is None and select.select([terminal], [], [], 2)[0]:
        os.read(terminal, 1 << 16)
    assert program.wait(30) == 0
finally:
    program.kill()

with open("large.json") as file:
    statuses = [each["status"] for each in json.load(file)["encounters"]]
assert statuses == [each["status"] for each in encounters] + [{"filed": 12340}, "in_review"]
