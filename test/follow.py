#!/usr/bin/env python3
"""Checks that the list of fixes follows a feed that's slow to read, while keys and pieces come."""
import json
import os
import random
import time

from terminal import EDITION, ESCAPE, FIXES, LEFT, UP, Program

FLASH = [
    "The fire began in a paint store on the quay.",
    "Six were hurt.",
    "Police arrested John Vale at the scene.",
]

random.seed(1)
WORDS = ["".join(random.choices("abcdefghijklmnop", k=6)) for _ in range(5000)]
PARAGRAPHS = [" ".join(random.choices(WORDS, k=35)) for _ in range(5000)]


def line(story, number, kind, **fields):
    return json.dumps({"story": story, "number": number, "kind": kind, **fields}) + "\n"


def addition(story, number):
    return line(story, number, "add", paragraphs=random.sample(PARAGRAPHS, 3))


class Desk(Program):
    """Has printed FIRE's flash, and is showing the fix to its paragraph 2."""

    def __init__(self, other_pieces):
        self.feed, self.grown = f"{other_pieces}.jsonl", 0
        with open(self.feed, "w") as feed:
            feed.write(line("FIRE", 1, "flash", paragraphs=FLASH))
            feed.write(line("FIRE", 2, "correct", piece=1, paragraph=2, text="Two were hurt."))
            feed.writelines(addition(f"S{at // 10}", at % 10 + 1) for at in range(other_pieces))
        super().__init__(self.feed, "--bookmarks", "marks.json")
        self.press("\r" + LEFT + "b" + FIXES, "1 open fix, 1 urgent")

    def quit(self):
        super().quit()
        os.remove(self.feed)
        os.remove("marks.json")

    def send(self, piece):
        with open(self.feed, "a") as feed:
            feed.write(piece)

    def grow(self, keys=""):
        """Another story gains a piece, which takes a fifth of a second."""
        self.grown += 1
        self.send(addition("OTHER", self.grown))
        self.type(keys)
        self.watch(0.2)

    def expect_soon(self, label, texts, meanwhile):
        """A read may be under way, and reading again takes up to twice as long as loading."""
        start = time.monotonic()
        while not all(text in self.screen() for text in texts):
            assert time.monotonic() - start < 3 + 4 * self.load_time, f"{label}:\n{self.screen()}"
            meanwhile()
        print(f"{label}: {time.monotonic() - start:.2f} s")


def withdraw_while_growing(desk, keys, heading):
    for _ in range(75):
        desk.grow(keys)
    desk.send(line("FIRE", 3, "withdraw", piece=1, paragraph=3))
    desk.expect_soon("withdrawal", ["Paragraph 3\n", "WITHDRAWN by piece 3", heading], desk.grow)


def ticks_while_growing():
    desk = Desk(30_000)
    withdraw_while_growing(desk, " ", "1 open fix, 1 urgent")
    desk.quit()


def reads_without_end():
    desk = Desk(120_000)
    withdraw_while_growing(desk, "", "2 open fixes, 2 urgent")

    # The feed is always due to be read again, but waiting keys still have their turn.
    desk.type(UP * 9 + " ")
    desk.expect_soon("tick", ["Paragraph 3  DONE", "1 open fix, 1 urgent"], desk.grow)
    desk.quit()


def space_during_read():
    desk = Desk(30_000)
    desk.watch(1.5)
    desk.send(line("FIRE", 3, "correct", piece=1, paragraph=2, text="Three were hurt."))
    desk.wait_until_busy()
    desk.type(" ")
    wanted = ["now Three were hurt.", "Paragraph 2  CHANGED AGAIN", "1 open fix"]
    desk.expect_soon("correction", wanted, lambda: desk.watch(0.05))
    desk.send(line("FIRE", 4, "withdraw", piece=1, paragraph=3))
    desk.expect_soon("withdrawal", ["2 open fixes, 2 urgent"], lambda: desk.watch(0.05))
    desk.quit()


def bookmark_during_read():
    desk = Desk(30_000)
    desk.press(EDITION + "late\r", "1 open fix")
    desk.press(ESCAPE, "no bookmark in LATE")
    desk.press(ESCAPE, "EARLIER VERSION")
    desk.press("n", "version 2 of 2")
    desk.watch(1.5)
    desk.send(line("FIRE", 3, "correct", piece=1, paragraph=1, text="The fire began in a shed."))
    desk.wait_until_busy()
    desk.type("b")
    wanted = ["Version 2 went to print. 1 paragraph has changed", "CORRECTED by piece 3"]
    desk.expect_soon("bookmark", wanted, lambda: desk.watch(0.05))
    desk.quit()


ticks_while_growing()
reads_without_end()
space_during_read()
bookmark_during_read()
