#!/usr/bin/env python3
"""Runs each screen of the built program on 50,000 encounters, which is decades of a busy beach."""
import json
from datetime import date, timedelta

from program import CLEAR, DOWN, ENTER, ESCAPE, SAVE, Terminal

TURTLES, VISITS = 12_500, 4


def encounter(turtle, visit):
    night = date(1995, 6, 1) + timedelta(days=turtle * 7 // 10 + visit * 12)
    readings = [
        {"tag": f"VA{2 * turtle + offset:05}", "side": side, "is_new": visit == 0}
        for offset, side in enumerate(["left", "right"])
    ]
    sighting = {"night": str(night), "species": "green", "readings": readings, "shell": 101.5, "nested": "yes"}
    return {"sighting": sighting, "status": {"filed": turtle}}


encounters = [encounter(turtle, visit) for turtle in range(1, TURTLES + 1) for visit in range(VISITS)]
with open("large.json", "w") as file:
    json.dump({"last_turtle": TURTLES, "encounters": encounters}, file)


def entry(left_found, right_found):
    """Enter goes from each field to the next."""
    fields = {
        "species": "g", "left_found": left_found, "left_new": "", "left_scar": "",
        "right_found": right_found, "right_new": "", "right_scar": "", "shell": "102", "nested": "y",
    }
    return ENTER.join(fields.values()) + SAVE


with Terminal("large.json") as terminal:
    terminal.press("", "New encounter")
    terminal.press(entry("VA2468O", "VA24681"), "VA2468O may be VA24680")
    terminal.press(f"1{SAVE}", "Saved under Turtle 12340.")
    terminal.press(entry("VA00200", "VA00401"), "Check before saving")
    terminal.press("r", "Saved for review.")
    terminal.press(f"{ESCAPE}r", "Turtle 200: green")
    terminal.press("ay", "Merged into Turtle 100.")
    terminal.press(f"t/00200{ENTER}{ENTER}{DOWN}xy", "is now in review.")
    terminal.press("mu", "comes back from review.")
    terminal.press("y", "The histories are restored.")
    terminal.press("t", "Tags, newest first")
    terminal.press(f"/{CLEAR}24680{ENTER}{ENTER}c", "Correcting an encounter")
    terminal.press(SAVE, "Saved under Turtle 12340.")
    terminal.quit()

with open("large.json") as file:
    statuses = [each["status"] for each in json.load(file)["encounters"]]
assert statuses == [each["status"] for each in encounters] + [{"filed": 12340}, "in_review"]
