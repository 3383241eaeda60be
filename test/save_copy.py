#!/usr/bin/env python3
"""Saves copy with the built program, to the kinds of file that only a real disk has."""
import os
import shutil
from pathlib import Path

from terminal import Program

DEMO = Path(__file__).resolve().parent.parent / "demo/day.jsonl"


def save(expected, *arguments):
    program = Program(*arguments)
    program.press_for_notice("rail\rs", expected)
    program.quit()


shutil.copy(DEMO, "day.jsonl")
save("Saved 2 paragraphs to copy.txt", "day.jsonl")
saved = Path("copy.txt").read_text()
assert saved.startswith("RAIL-STRIKE, version 2 of 2\nINCOMPLETE: missing piece 2\n\nRail union")

# A link leads to the layout system's folder, and the feed comes down a pipe.
os.mkdir("layout")
os.symlink("layout/page.txt", "page.txt")
feed, wire = os.pipe()
os.write(wire, DEMO.read_bytes())
os.close(wire)
os.set_inheritable(feed, True)
save("Saved 2 paragraphs to page.txt", f"/dev/fd/{feed}", "--copy", "page.txt")
assert Path("layout/page.txt").read_text() == saved

save("Saved 2 paragraphs", "day.jsonl", "--bookmarks", "nowhere/marks.json")
save("no such file or folder", "day.jsonl", "--copy", "nowhere/copy.txt")

os.mkfifo("pipe")
for name in ["pipe", "layout"]:
    save("NOT SAVED", "day.jsonl", "--copy", name)

os.symlink("day.jsonl", "to-feed")
for name in ["to-feed", "layout/../day.jsonl", os.path.abspath("day.jsonl")]:
    save("The copy would replace the feed.", "day.jsonl", "--copy", name)
assert Path("day.jsonl").read_bytes() == DEMO.read_bytes()

os.symlink("bookmarks.json", "to-bookmarks")
save("The copy would replace the bookmarks.", "day.jsonl", "--copy", "to-bookmarks")
save("The copy would replace the bookmarks.", "day.jsonl", "--copy", "bookmarks.json",
     "--bookmarks", "to-bookmarks")
assert not Path("bookmarks.json").exists()
