#!/usr/bin/env python3
"""Takes the built program through an editor's morning, on a real terminal and disk."""
import shutil
from pathlib import Path

from terminal import Program

shutil.copy(Path(__file__).resolve().parent.parent / "demo/day.jsonl", "day.jsonl")

program = Program("day.jsonl")
program.press("", "INCOMPLETE: missing piece 2")
program.press("fire", "1 of 4 stories")
program.quit()
