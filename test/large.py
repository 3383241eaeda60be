#!/usr/bin/env python3
"""Runs a feed far larger than a day's through each screen, and prints how long the steps take."""
import json
import random
import time
from pathlib import Path

from terminal import END, ESCAPE, FIXES, LEFT, Program

STORIES = 5000
LIVE_PIECES = 5000
TANGLED_PIECES = 1000
TABLE_ROWS, TABLE_PIECES = 400, 100

random.seed(1)
WORDS = ["".join(random.choices("abcdefghijklmnop", k=6)) for _ in range(5000)]


def paragraphs(count):
    return [" ".join(random.choices(WORDS, k=30)) for _ in range(count)]


def piece(story, number, kind, **fields):
    return json.dumps({"story": story, "number": number, "kind": kind, **fields}) + "\n"


def ordinary_story(name):
    body = paragraphs(8)
    return [
        piece(name, 1, "flash", paragraphs=paragraphs(1)),
        piece(name, 2, "add", paragraphs=body),
        piece(name, 3, "correct", piece=2, paragraph=3, text=paragraphs(1)[0]),
        piece(name, 4, "replace", paragraphs=paragraphs(2) + body),
        piece(name, 5, "withdraw", piece=4, paragraph=4),
    ]


def live_story():
    for number in range(1, LIVE_PIECES, 4):
        yield piece("ZLIVE", number, "add", paragraphs=paragraphs(3))
        yield piece("ZLIVE", number + 1, "correct", piece=number, paragraph=1, text="Corrected")
        yield piece("ZLIVE", number + 2, "replace", piece=number, paragraphs=paragraphs(3))
        yield piece("ZLIVE", number + 3, "withdraw", piece=number + 2, paragraph=2)


def tangled_story():
    """Its withdrawn texts all begin alike, and each is sent again inside a longer paragraph."""
    for number in range(1, TANGLED_PIECES, 5):
        wrong, first, second = (f"Mr. {words.capitalize()}." for words in paragraphs(3))
        yield piece("ZTANGLE", number, "add", paragraphs=[wrong, f"{first} {second}"])
        yield piece("ZTANGLE", number + 1, "withdraw", piece=number, paragraph=1)
        yield piece("ZTANGLE", number + 2, "replace", piece=number, paragraphs=[first, second])
        yield piece("ZTANGLE", number + 3, "correct", piece=number, paragraph=2, text=first)
        yield piece("ZTANGLE", number + 4, "add", paragraphs=[f"{second} {wrong}"])


def results_table():
    """Its rows all begin alike, and each replacement rewords them all."""
    names = [" ".join(random.choices(WORDS, k=6)) for _ in range(TABLE_ROWS)]
    for number in range(1, TABLE_PIECES):
        rows = [f"Mr. {name.capitalize()}. He has {number} votes." for name in names]
        yield piece("ZTABLE", number, "replace", paragraphs=rows)
    yield piece("ZTABLE", TABLE_PIECES, "withdraw")


def timed(label, step):
    start = time.monotonic()
    result = step()
    print(f"{label}: {time.monotonic() - start:.2f} s")
    return result


lines = [line for index in range(STORIES) for line in ordinary_story(f"STORY-{index}")]
lines += live_story()
lines += tangled_story()
random.shuffle(lines)
with open("day.jsonl", "w") as feed:
    feed.writelines(lines)

program = timed("load", lambda: Program("day.jsonl"))
timed("flag", lambda: program.press("ztangle", "ZTANGLE  CHECK"))
timed("hold", lambda: program.press("\r", "[Held: has text withdrawn by piece 2]"))
program.press(ESCAPE, "Search:")
program.press(ESCAPE, f"{STORIES + 2:,} of")
timed("search", lambda: program.press("zlive", f"1 of {STORIES + 2:,} stories"))
timed("open", lambda: program.press("\r", f"version {LIVE_PIECES} of {LIVE_PIECES}"))
timed("step back", lambda: program.press(LEFT, f"version {LIVE_PIECES - 1} of"))
timed("copy earlier", lambda: program.press_for_notice("s", "paragraphs to copy.txt"))
program.press_for_notice("n", f"version {LIVE_PIECES} of")
timed("copy", lambda: program.press_for_notice("s", f"Saved {LIVE_PIECES // 2:,} paragraphs"))
heading, *body = Path("copy.txt").read_text().split("\n\n")
assert heading == f"ZLIVE, version {LIVE_PIECES} of {LIVE_PIECES}" and len(body) == LIVE_PIECES // 2
timed("bookmark", lambda: program.press("nb", "All of it still stands"))
with open("day.jsonl", "a") as feed:
    feed.write(piece("ZLIVE", LIVE_PIECES + 1, "withdraw", piece=1, paragraph=2))
timed("check", lambda: program.wait_for(f"CHECK: piece {LIVE_PIECES + 1} corrects or withdraws"))
with open("day.jsonl", "a") as feed:
    feed.write(piece("ZLIVE", LIVE_PIECES + 2, "withdraw"))
timed("follow", lambda: program.wait_for(f"{LIVE_PIECES // 2:,} paragraphs have changed"))
timed("refuse", lambda: program.press("x" + FIXES, f"{LIVE_PIECES // 2:,} open fixes"))
with open("day.jsonl", "w") as feed:
    feed.writelines(lines)
timed("lose", lambda: program.wait_for("The feed has lost pieces"))
program.quit()

# Every ordinary story was printed, before there were editions, with the paragraph it withdrew
# and the one that it corrected and then put back.
marks = {}
for sent in map(json.loads, lines):
    if sent["story"].startswith("STORY") and sent["number"] == 2:
        printed = [
            {"address": {"piece": 2, "paragraph": number}, "text": text}
            for number, text in enumerate(sent["paragraphs"], 1)
        ]
        marks[sent["story"]] = {"version": 2, "paragraphs": printed}
with open("bookmarks.json", "w") as file:
    json.dump({"stories": marks}, file)

program = timed("load all printed", lambda: Program("day.jsonl"))
timed("all fixes", lambda: program.press(FIXES, f"{2 * STORIES:,} open fixes"))
timed("tick", lambda: program.press(END + " ", f"{2 * STORIES - 1:,} open fixes"))
timed("hide", lambda: program.press("\t", "show ticked"))
program.quit()


def hold_space(seconds):
    for _ in range(round(seconds * 30)):
        program.type(" ")
        program.watch(1 / 30)


# With so many bookmarks, Spaces come faster than they can be saved.
program = Program("day.jsonl")
program.press(FIXES, "urgent, 0 stories that may have more")
hold_space(4)
with open("day.jsonl", "a") as feed:
    feed.write(piece("STORY-0", 9, "add", paragraphs=paragraphs(1)))
hold_space(3 + 2 * program.load_time)
assert "1 story that may have more" in program.screen(), program.screen()
program.kill()

with open("table.jsonl", "w") as feed:
    feed.writelines(results_table())
program = timed("load table", lambda: Program("table.jsonl"))
timed("print table", lambda: program.press("\r" + LEFT + "b", f"{TABLE_ROWS} paragraphs have"))
program.quit()
