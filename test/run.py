#!/usr/bin/env python3
"""Takes the built program through an editor's morning, on a real terminal and disk."""
import shutil
from pathlib import Path

from terminal import EDITION, FIXES, LEFT, Program

shutil.copy(Path(__file__).resolve().parent.parent / "demo/day.jsonl", "day.jsonl")

program = Program("day.jsonl")
program.press("", "INCOMPLETE: missing piece 2")
program.press("fire", "1 of 4 stories")
program.press("\r" + LEFT * 3 + "b", "2 paragraphs have changed since")
program.quit()

program = Program("day.jsonl")
program.press("", "MAIN version 3, 2 to fix")
with open("day.jsonl", "a") as feed:
    feed.write('{"story":"HARBOUR-FIRE","number":7,"kind":"withdraw","piece":4}\n')
program.wait_for("MAIN version 3, 3 to fix")
program.quit()

program = Program("day.jsonl", "--edition", "late")
program.press("\rb", "LATE version 7, MAIN version 3, 3 to fix")
program.press(EDITION + "main\rx" + FIXES, "3 open fixes, 3 urgent")
program.press("\t   ", "0 open fixes")
program.quit()

program = Program("day.jsonl")
program.press("\rb", "LATE version 7, MAIN version 7")
program.quit()
