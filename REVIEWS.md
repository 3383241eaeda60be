# Reviews

## 2027-01-09, at 366b5f8
I ran the built program on a pseudo-terminal, and tried:
- Splits, joins and rewrites followed by a withdrawal or a correction, and the gaps that README.md
  and NOTES.md name.
- Keys during a read, two desks saving at once, and a feed or bookmarks that are cut short, replaced
  or moved away.
- A byte order mark, CRLF, control characters, bad UTF-8, extreme times and numbers, odd `--copy`
  paths, large stories, and 7,500 random keys on growing feeds and small screens. Nothing panicked.

### Bugs, worst first
**1. A withdrawn sentence stays current if its paragraph was split in two steps.**

    {"story":"S","number":1,"kind":"flash","paragraphs":["Fire shut the port on Friday, the harbour authority said. Police have arrested the night watchman. He is 54."]}
    {"story":"S","number":2,"kind":"replace","paragraphs":["Fire shut the port on Friday, the harbour authority said.","Police have arrested the night watchman. He is 54."]}
    {"story":"S","number":3,"kind":"replace","paragraphs":["Fire shut the port on Friday, the harbour authority said.","Police have arrested the night watchman.","He is 54."]}
    {"story":"S","number":4,"kind":"withdraw","piece":1,"paragraph":1}

- Right: all three paragraphs are withdrawn, as they are if one replacement makes the same split.
  SPEC.md says that withdrawn text never appears as current, and NOTES.md that "withdrawing the
  original takes out each part that's still word for word".
- Seen: "Police have arrested the night watchman." is current, with no CHECK. A search for
  `arrested` shows it as the excerpt, and `s` saves it under `S, version 4 of 4` with no warning.
  With version 3 bookmarked, the changes list paragraphs 1 and 3, and not this one. It also stays if
  piece 4 withdraws the whole of piece 1.

**2. So does a split part that resembles another old paragraph.**

    {"story":"S","number":1,"kind":"flash","paragraphs":["Fire shut the port on Friday. Police have arrested the night watchman.","Police have searched the night watchman's hut."]}
    {"story":"S","number":2,"kind":"replace","paragraphs":["Fire shut the port on Friday.","Police have arrested the night watchman."]}
    {"story":"S","number":3,"kind":"withdraw","piece":1,"paragraph":1}

- Right: both paragraphs are withdrawn, by the same rule. The sentence is word for word, was sent
  before the withdrawal, and wasn't already a paragraph of its own.
- Seen: "Police have arrested the night watchman." is current, with no CHECK, and `s` saves it.
- The same goes for a correction. Let piece 3 correct that paragraph to "Fire shut the port on
  Friday. Nobody has been arrested." NOTES.md calls for CHECK. There's none, and the copy says both
  that nobody has been arrested and that the watchman has.
- Both come out right if the hut paragraph is "Ferries are suspended." instead.

**3. `b` can bookmark a version that the editor never saw, which hides an urgent fix.**

    {"story":"FIRE","number":1,"kind":"flash","paragraphs":["Six were hurt.","Police arrested John Vale."]}

Open FIRE. Append this line to the feed, and type `sb` in one burst while version 1 is still shown:

    {"story":"FIRE","number":2,"kind":"correct","piece":1,"paragraph":1,"text":"Two were hurt."}

- Right: version 1 is bookmarked, and the correction is an urgent fix. README.md says that `b`
  bookmarks the version that's shown, and rule 4 that a printed paragraph which no longer stands is
  on the list of changes.
- Seen: copy.txt is version 1, with "Six were hurt." The screen says "Version 2 went to print. All
  of it still stands.", and Ctrl-T has 0 open fixes. The notices that a new version had arrived, and
  that the copy is of version 1, have gone.
- `b` alone does it too, if it's pressed while the feed is being read. With 10,000 or 30,000 other
  pieces, and piece 2 withdrawing "Police arrested John Vale.", version 1 was on the screen, version
  2 was bookmarked, and the withdrawal was on no list.

### For the owner to decide
I saw each of these. The documents allow them or don't say, but they could hurt.

Withdrawn words that stay current and go into copy, **with no warning**:
1. A withdrawn paragraph that's sent again after a dateline ("PORT ANSEL (Wire) - ") or a bullet, in
   capitals, without its last stop, inside a quotation, or in another story.
2. One sentence of a withdrawn paragraph, if a replacement had moved it to the next paragraph, or
   had split it off and changed a word. So does one that was added again as its own paragraph,
   before or after the withdrawal.

Good text that's lost:

3. A replacement has "Mary Cole was charged with fraud on Friday." in place of "John Vale was
   charged with arson on Friday." Withdrawing the Vale paragraph takes out Cole's, with no CHECK.
4. A replacement joins "Two people died." to a longer paragraph. Correcting the longer one by its
   first address removes that sentence from the story, with no CHECK.

Copy:

5. Warnings about the feed don't reach the file. When the feed had lost a line and gained a
   withdrawal, `s` saved the withdrawn paragraph under a clean `version 4 of 4`. A damaged line with
   no story or number leaves the heading clean too. Only the screen warns.
6. An earlier version's copy has a figure that's since been corrected ("two people hurt"), and lacks
   a CHECK that the newest version has. Its heading says EARLIER VERSION, but names neither.
7. If a paragraph is withdrawn after a save, nothing says that copy.txt has it. The screen still
   says "Saved 5 paragraphs", beside "A new version has arrived.", and there's no fix without a
   bookmark.
8. Control characters from the wire, such as NUL and Esc, go into the file. No-break spaces become
   plain ones.

Bookmarks:

9. If the bookmark file is moved away while the program runs, two urgent fixes become "0 open
   fixes", with no warning. A file that's cut short does give one.
10. A desk whose own copy of the feed is behind can remove a bookmark with `x`, and the other desk's
    urgent fixes go with it.

Speed:

11. A results table of 650 paragraphs, replaced 200 times with new figures (10 MB), takes 7 s to
    load, 7 s to open and 7 s for each ←. With it open, `s` took 14 s after another story had gained
    a piece.
