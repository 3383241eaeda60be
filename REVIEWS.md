# Reviews

## 2027-01-09, at 366b5f8
I ran the built program on a pseudo-terminal, and tried:
- Splits, joins and rewrites followed by a withdrawal or a correction, and the gaps that README.md
  and NOTES.md name.
- Keys during a read, two desks saving at once, and a feed or bookmarks that are cut short, replaced
  or moved away.
- A byte order mark, CRLF, control characters, bad UTF-8, extreme times and numbers, odd `--copy`
  paths, large stories, and 7,500 random keys on growing feeds and small screens. Nothing panicked.

### Bugs, worst first
**1. A withdrawn sentence stays current if its paragraph was split in two steps.**

    {"story":"S","number":1,"kind":"flash","paragraphs":["Fire shut the port on Friday, the harbour authority said. Police have arrested the night watchman. He is 54."]}
    {"story":"S","number":2,"kind":"replace","paragraphs":["Fire shut the port on Friday, the harbour authority said.","Police have arrested the night watchman. He is 54."]}
    {"story":"S","number":3,"kind":"replace","paragraphs":["Fire shut the port on Friday, the harbour authority said.","Police have arrested the night watchman.","He is 54."]}
    {"story":"S","number":4,"kind":"withdraw","piece":1,"paragraph":1}

- Right: all three paragraphs are withdrawn, as they are if one replacement makes the same split.
  SPEC.md says that withdrawn text never appears as current, and NOTES.md that "withdrawing the
  original takes out each part that's still word for word".
- Seen: "Police have arrested the night watchman." is current, with no CHECK. A search for
  `arrested` shows it as the excerpt, and `s` saves it under `S, version 4 of 4` with no warning.
  With version 3 bookmarked, the changes list paragraphs 1 and 3, and not this one. It also stays if
  piece 4 withdraws the whole of piece 1.

**2. So does a split part that resembles another old paragraph.**

    {"story":"S","number":1,"kind":"flash","paragraphs":["Fire shut the port on Friday. Police have arrested the night watchman.","Police have searched the night watchman's hut."]}
    {"story":"S","number":2,"kind":"replace","paragraphs":["Fire shut the port on Friday.","Police have arrested the night watchman."]}
    {"story":"S","number":3,"kind":"withdraw","piece":1,"paragraph":1}

- Right: both paragraphs are withdrawn, by the same rule. The sentence is word for word, was sent
  before the withdrawal, and wasn't already a paragraph of its own.
- Seen: "Police have arrested the night watchman." is current, with no CHECK, and `s` saves it.
- The same goes for a correction. Let piece 3 correct that paragraph to "Fire shut the port on
  Friday. Nobody has been arrested." NOTES.md calls for CHECK. There's none, and the copy says both
  that nobody has been arrested and that the watchman has.
- Both come out right if the hut paragraph is "Ferries are suspended." instead.

**3. `b` can bookmark a version that the editor never saw, which hides an urgent fix.**

    {"story":"FIRE","number":1,"kind":"flash","paragraphs":["Six were hurt.","Police arrested John Vale."]}

Open FIRE. Append this line to the feed, and type `sb` in one burst while version 1 is still shown:

    {"story":"FIRE","number":2,"kind":"correct","piece":1,"paragraph":1,"text":"Two were hurt."}

- Right: version 1 is bookmarked, and the correction is an urgent fix. README.md says that `b`
  bookmarks the version that's shown, and rule 4 that a printed paragraph which no longer stands is
  on the list of changes.
- Seen: copy.txt is version 1, with "Six were hurt." The screen says "Version 2 went to print. All
  of it still stands.", and Ctrl-T has 0 open fixes. The notices that a new version had arrived, and
  that the copy is of version 1, have gone.
- `b` alone does it too, if it's pressed while the feed is being read. With 10,000 or 30,000 other
  pieces, and piece 2 withdrawing "Police arrested John Vale.", version 1 was on the screen, version
  2 was bookmarked, and the withdrawal was on no list.

### For the owner to decide
I saw each of these. The documents allow them or don't say, but they could hurt.

Withdrawn words that stay current and go into copy, **with no warning**:
1. A withdrawn paragraph that's sent again after a dateline ("PORT ANSEL (Wire) - ") or a bullet, in
   capitals, without its last stop, inside a quotation, or in another story.
2. One sentence of a withdrawn paragraph, if a replacement had moved it to the next paragraph, or
   had split it off and changed a word. So does one that was added again as its own paragraph,
   before or after the withdrawal.

Good text that's lost:

3. A replacement has "Mary Cole was charged with fraud on Friday." in place of "John Vale was
   charged with arson on Friday." Withdrawing the Vale paragraph takes out Cole's, with no CHECK.
4. A replacement joins "Two people died." to a longer paragraph. Correcting the longer one by its
   first address removes that sentence from the story, with no CHECK.

Copy:

5. Warnings about the feed don't reach the file. When the feed had lost a line and gained a
   withdrawal, `s` saved the withdrawn paragraph under a clean `version 4 of 4`. A damaged line with
   no story or number leaves the heading clean too. Only the screen warns.
6. An earlier version's copy has a figure that's since been corrected ("two people hurt"), and lacks
   a CHECK that the newest version has. Its heading says EARLIER VERSION, but names neither.
7. If a paragraph is withdrawn after a save, nothing says that copy.txt has it. The screen still
   says "Saved 5 paragraphs", beside "A new version has arrived.", and there's no fix without a
   bookmark.
8. Control characters from the wire, such as NUL and Esc, go into the file. No-break spaces become
   plain ones.

Bookmarks:

9. If the bookmark file is moved away while the program runs, two urgent fixes become "0 open
   fixes", with no warning. A file that's cut short does give one.
10. A desk whose own copy of the feed is behind can remove a bookmark with `x`, and the other desk's
    urgent fixes go with it.

Speed:

11. A results table of 650 paragraphs, replaced 200 times with new figures (10 MB), takes 7 s to
    load, 7 s to open and 7 s for each ←. With it open, `s` took 14 s after another story had gained
    a piece.

## 2027-01-09, second review, at 1a7b095
The code is the same as above, and the numbers go on from there. I ran the built program on a
pseudo-terminal, and looked where that review didn't:
- What happens to a printed or ticked paragraph that the wire then splits, joins, restores or
  corrects a second time, and sentences with other styles of quotes and stops.
- Odd JSON (repeated fields, wrong types, lone surrogates), a bookmark file that holds something
  else, and a colleague who stalls in a save.
- Pasted text, unknown keys, a stopped process, a closed terminal, tall paragraphs, 749 gaps,
  searches with ø, ß and curly quotes, and arrows held for 40 s on a growing feed of 30,000 pieces.
- Stories with 10,000 pieces, 3,000 corrections or replacements, or 20,000 words in a paragraph.
  Each of those loaded in under half a second. Nothing panicked.

### Bugs, worst first
**4. A correction to a printed sentence never reaches the fixes if its paragraph had been split.**

    {"story":"S","number":1,"kind":"flash","paragraphs":["Fire shut the port on Friday, the harbour authority said. Six people died."]}
    {"story":"S","number":2,"kind":"replace","paragraphs":["Fire shut the port on Friday, the harbour authority said.","Six people died."]}
    {"story":"S","number":3,"kind":"correct","piece":2,"paragraph":2,"text":"Nobody died."}

Bookmark version 1. After piece 2, tick its fix, which is only REWORDED. Then append piece 3.

- Right: the fix is open, urgent and CHANGED AGAIN, or at least the story is named as one that may
  have more. The paper printed "Six people died.", and the wire has corrected those very words.
  SPEC.md promises a list of what has "since been corrected", and rule 10 that a tick never hides a
  change. If piece 3 withdraws that part instead, the fix does open again, as urgent.
- Seen: "0 open fixes, 0 urgent, 0 stories that may have more", and the fix is still DONE. The
  story's row has nothing to fix, and no CHECK. The changes have "Nobody died." only as "Not in
  print". Without the tick, the fix isn't urgent, and `x` removes the bookmark.
- The same goes for a paragraph that was dropped and sent again. Print "Six people died." as a
  paragraph of its own, let a replacement drop it, and tick that. Let the next replacement restore
  it word for word, and then correct it by its new place. The fix says DONE and DROPPED.
- It also goes for the withdrawal of a join. Print the "Fire shut" sentence and "Police arrested
  John Vale." as two paragraphs. Let piece 2 join them, and piece 3 withdraw the joined one. Only
  the first is WITHDRAWN. The arrest is DROPPED, isn't urgent, and stays DONE if it was ticked. `s`
  on version 1 saves the arrest as the copy's only paragraph.

**5. Correcting a split paragraph gives no CHECK if it had been corrected before the split.**

    {"story":"S","number":1,"kind":"flash","paragraphs":["Fire shut the port on Friday, the harbour authority said. Two people died."]}
    {"story":"S","number":2,"kind":"correct","piece":1,"paragraph":1,"text":"Fire shut the port on Friday, the harbour authority said. Six people died."}
    {"story":"S","number":3,"kind":"replace","paragraphs":["Fire shut the port on Friday, the harbour authority said.","Six people died."]}
    {"story":"S","number":4,"kind":"correct","piece":1,"paragraph":1,"text":"Fire shut the port on Friday, the harbour authority said. Nobody died."}

- Right: CHECK. README.md promises it if the wire "corrects a paragraph that a replacement had
  split", and the split was word for word. NOTES.md has the narrower "names a wording", but also
  says that a paragraph can be named through any piece that has worded it. If piece 4 names it
  through piece 2, there is a CHECK.
- Seen: no CHECK. `s` saves both "Nobody died." and "Six people died." under a clean `S, version 4
  of 4`.

**6. Withdrawn text stays current if there's a space before a closing quote.** That's how wire
style closes a quotation within a quotation, and how French closes every one.

    {"story":"S","number":1,"kind":"flash","paragraphs":["Fire shut the port on Friday, the harbour authority said.","\"He told me, 'Vale lit the fire.' \""]}
    {"story":"S","number":2,"kind":"withdraw","piece":1,"paragraph":2}
    {"story":"S","number":3,"kind":"add","paragraphs":["\"He told me, 'Vale lit the fire.' \" Roads are shut."]}

- Right: piece 3's paragraph is held, by rule 2. Its first sentence is the whole withdrawn text,
  character for character. It is held if the space between the two quotes is taken out.
- Seen: it's current, with no warning. A search for `vale` shows it as the excerpt, and `s` saves
  it. So it is with `« Vale a mis le feu. »`, and with a sentence that ends in Urdu's full stop (۔).
- A split is missed too. Send `"He told me, 'The port is shut until Monday.' " Police arrested John
  Vale.`, split it into those two sentences, and withdraw the original. The arrest stays current,
  with no CHECK. Without the space, both parts go.

**7. A fix that's done vanishes if the wire corrects it back.**

    {"story":"S","number":1,"kind":"flash","paragraphs":["Two people died."]}
    {"story":"S","number":2,"kind":"correct","piece":1,"paragraph":1,"text":"Six people died."}
    {"story":"S","number":3,"kind":"correct","piece":1,"paragraph":1,"text":"Two people died."}

Bookmark version 1. After piece 2, tick its fix. Then append piece 3.

- Right: the fix is open, and says CHANGED AGAIN. README.md says so of any "fix that changes after
  it was ticked", and the editions ticket of a paragraph with "a further correction". The desk has
  acted on "Six", which is now wrong. A test says that what has been put back isn't a change, which
  is fair where nobody has ticked it.
- Seen: the list of fixes is empty, with no notice. The changes say "Version 1 went to print. All of
  it still stands."

### For the owner to decide
I saw each of these. The documents allow them or don't say, but they could hurt.

12. A `replace` for a piece that had been split or heavily rewritten gives no CHECK, though a
    `correct` would. Take pieces 1 and 2 of bug 4, and replace piece 1 with its first sentence and
    "Nobody died." The copy has that and "Six people died.", under a clean heading.
13. A death toll that's changed by a `replace` isn't urgent, even with the reason "Corrects the
    toll". `b` replaces the bookmark while that fix is open.
14. A held paragraph's good sentences are missing from the newest version's copy, and the heading
    doesn't say so. Only an earlier version gets LEFT OUT.
15. A withdrawal that has `piece`, and one paragraph's text in `paragraphs`, takes out the whole
    piece for good, with no CHECK.
16. Names differ by case. A withdrawal for `Fire` makes a second story, and `FIRE` stands with no
    warning.
17. One byte that isn't UTF-8 in a withdrawal's `reason` costs the withdrawal, where other bad
    reasons are ignored. The text stays current, and the story says INCOMPLETE.
18. A flash with no `time` is listed below all the stories that have one, though it arrived last.
19. ← and `s`, typed on version 3 of 3 while a fourth piece is being read, save version 3 and not
    version 2. The screen shows which, but gives no notice. This is akin to bug 3.
20. If a withdrawal arrives while `x` waits for a colleague's save, the bookmark is still removed.
21. A table of 5,000 similar rows that's replaced once (0.6 MB) takes 3 s to load, and memory peaks
    at 1.2 GB.
