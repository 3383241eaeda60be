# Notes

## Rules that must always hold
1. The same pieces give me the same story, in whatever order they arrived, and however often.
2. I never see withdrawn text as current, alone or as whole sentences of a longer paragraph, even in
   a search excerpt or in copy that I save.
3. If a piece is missing, the story says that it's incomplete, and names the number. So does its
   copy.
4. If a paragraph that I printed no longer stands word for word, it's on my list of changes.
5. A bookmark or a tick that I was told is saved is never lost, even if a colleague saves another at
   the same time.
6. Correcting or withdrawing a dropped paragraph costs me no current paragraph, unless that repeats
   the withdrawn text, alone or as whole sentences.
7. I'm told whenever the wire corrects or withdraws a paragraph that had been dropped.
8. If a story says CHECK, I can see that without opening it.
9. No key that I or a colleague press loses an urgent fix that nobody has ticked, by that desk's own
   copy of the feed. `b` and `x` read both files again first, but can't refuse for a piece that only
   another copy has, or that's in a file which the desk warns it can't follow.
10. A tick never hides a change that I hadn't seen.
11. Work on one edition never alters another's bookmarks or ticks.
12. The list of fixes never stays out of date without a warning.
13. I'm told that copy is saved only once all of it is in the file, and the file never holds half a
    copy.
14. Each paragraph in the copy is the wire's wording, word for word, whatever the size of my screen.
15. `b` never bookmarks a piece that arrived unseen while my key was waiting.
16. No word-for-word part that was split from a paragraph stays current once that paragraph is
    withdrawn.
17. If the wire corrects or withdraws words that I printed, and that it has split, joined or
    restored word for word since print, I have an urgent fix.

## Other rules
README.md has the main ones, and the limits. These are the rest.

### Pieces and versions
- Pieces take effect in order of number, so the highest-numbered correction wins. A paragraph can be
  named through any piece that has worded it. A correction's own text is its paragraph 1.
- A version is what had arrived at some point, in the order of the feed's lines. So a correction
  that came late counts as a change, even if its number is lower than the last one printed.
- Replacing or withdrawing a piece also covers the corrections and replacements made to it, even
  a replacement that dropped all its paragraphs.
- A correction or a replacement for a missing piece is shown where that piece would be. If a piece
  names text that an earlier piece doesn't have, its own text is still shown, and a withdrawal of
  such a paragraph takes out the whole piece.
- If different pieces have one number, none of their text is used, but a withdrawal among them is
  obeyed. The time and reason that are shown may be either piece's.
- A line that can't be read is skipped, with a warning on every screen. If its story and number come
  before the place where it breaks off or stops being JSON, that piece counts as missing until it's
  sent again.

### Replacements
- A replacement's paragraphs continue the old ones that are identical, or else have half their words
  in common. Any other old paragraph is dropped, and any other paragraph of the replacement is new.
  One paragraph for a piece or story with just one standing continues it whatever its words. A held
  paragraph counts as standing, but a repeat of a whole withdrawn one doesn't.
- A paragraph that joins two continues the one that it has more words of. If the wire withdraws that
  one, the whole is withdrawn and not held, so only a replacement can restore the good part.
- A part is split from a paragraph if replacements break it off between sentences, word for word,
  however many that takes, and whatever paragraph the part continues.
  - Withdrawing the original takes out every part, even one that was sent twice, or that began as a
    paragraph of its own and was joined to it. A sentence that was never split from it stands, as
    does one that's sent after the withdrawal.
  - Correcting it rewords only the part that continues it. If the correction names the wording that
    was split, or an earlier one, CHECK says that another part may still stand, whatever has since
    become of that part. Correcting one part by its place in the replacement needs no CHECK.

### Withdrawn text
- Withdrawn text never comes back within its story, even in a later piece. So if a paragraph was
  sent twice and one copy is withdrawn, both go, and a replacement for a withdrawn piece stands only
  where it doesn't repeat it. To restore it, the wire has to reword it or start a new story.
- Withdrawing a correction or a replacement doesn't bring back the older wording, but the wire may
  send that again. A withdrawal can't be withdrawn.
- If every withdrawal that took out a paragraph named one of its corrections, a later-numbered
  correction brings it back, unless the new wording is withdrawn or held text, or the paragraph has
  been dropped, as it is if a replacement leaves it out meanwhile. No other withdrawn or dropped
  paragraph comes back by a correction, unless it was hidden only for repeating withdrawn text or
  being split from it.
- A paragraph is held whether it or the withdrawn text was sent first. It isn't current and isn't
  searched, but its other sentences aren't withdrawn.
- Texts are compared word for word, ignoring only spacing and how accents are encoded. Finding
  withdrawn text and split parts also ignores zero-width spaces (U+200B, U+2060 and U+FEFF) and soft
  hyphens, so a paragraph that differs from withdrawn text only by those is held.
- A sentence ends at a full stop, Urdu's (۔) included, a question or exclamation mark or an
  ellipsis, even after an abbreviation, but not at a decimal point. It keeps its closing quotes,
  even after a space. Text that follows a dash (-, – or —) with a space on each side starts a
  sentence, though the text before the dash doesn't end one. Withdrawn text is still found if it has
  gained a last stop, or quotes or brackets, unless a small letter follows them.
- Withdrawn text can be read only under a WITHDRAWN label: among a paragraph's wordings, in an
  earlier version, and in the lists of changes and fixes. If its paragraph was corrected, dropped or
  disputed instead of withdrawn, as a twin may be, it has both labels. A text that has withdrawn
  sentences can be read in the same places, under `HELD: has text WITHDRAWN by piece N`.

### CHECK
- CHECK gives the number of each piece that caused it. While a story's newest version says CHECK, so
  does its row in the list. Its star isn't green, and its list of changes says that there may be
  more, and never that all of it still stands.
- If a correction or a withdrawal names a dropped paragraph, or a piece that has one, CHECK says
  that a rewrite may still stand. That holds even if the paragraph has since been withdrawn, or the
  number is disputed. Withdrawing the whole story needs no CHECK, and doesn't clear an earlier one.

### Searches, editions and bookmarks
- A search finds a word even inside a longer one, in any case and with any accents. The most recent
  story is listed first.
- An edition's name is 1 to 12 characters from A-Z, digits and hyphens, typed in any case. The
  editions in use are mine, and each that has a bookmark in the file.
- A new bookmark replaces the edition's last, and neither `b` nor `x` asks first. Bookmarking the
  same version, with the same number and text, changes nothing.
- A bookmark whose story isn't in the feed is kept, but not shown, and has no fixes.
- Bookmarks from before there were editions belong to MAIN. Once their file has been saved again, a
  program from before editions can't read it, and leaves it alone.

### Changes and fixes
- The list of changes has the printed paragraphs that have been corrected, reworded, withdrawn, held
  or dropped, and then those that are new. A change names every correction to its paragraph since
  print, even if a replacement has since carried, reworded or dropped it. A corrected paragraph that
  was dropped shows its last wording.
- A paragraph that has had both a correction and a different wording since print stays an urgent
  fix, ticked or not, even once the story has the printed text again, in that paragraph or another.
  The fix then says that the printed wording is back. An earlier version doesn't mark such a text.
- An heir of a printed paragraph is another one to which a replacement brought its words, or those
  of a correction to it, once it no longer had them itself. A part that's split from an heir without
  any of those words isn't one.
  - A fix with a corrected heir shows that wording, and those of its other heirs that stand. It says
    DROPPED only if none stands or is withdrawn.
  - An heir's withdrawal stays in the fix even if the printed text is sent again, unless it only
    took back a correction that's since been put right. But if the printed paragraph was itself
    withdrawn in a later wording, and never corrected, its fix goes once that text stands again.
- A fix is as grave as its gravest label, even one on its old wording, or beside DROPPED or
  REWORDED. The withdrawn or held are listed first, then the corrected, then the rest. Ties go by
  story name, edition and paragraph. The printed stories that are INCOMPLETE or say CHECK follow by
  name, and Enter opens those too.
- If the selected fix leaves the list, the one that takes its place is selected. Esc from the fixes
  returns to the list or the story that I came from. They next open at the top, with none hidden.
- Every "to fix" count is of open fixes in all editions, and a star with any isn't green.
- A ticked fix says CHANGED AGAIN while it shows a correction, a fate, a wording, or a WITHDRAWN or
  HELD label that it didn't when it was ticked. A late correction counts, and so does such a label
  that names another piece. A different piece for DROPPED or REWORDED doesn't.
- If two desks tick one fix, the later tick counts. If they have different pieces, the fix may then
  say CHANGED AGAIN at the other desk. Ticking a fix or opening it again is refused if its bookmark
  has meanwhile been replaced or removed, even if the same version was then bookmarked again.

### Files and pauses
- The program won't start if it can't read the feed or an existing bookmark file. If that happens
  later, it keeps what it had, and warns until the file can be read again.
- While the feed's file lacks a readable piece that the program has, every screen warns that the
  feed has lost pieces, that nothing new is being shown, and that starting again will read it as it
  is. The feed is followed again once they're all back. Reordering lines, removing repeats or
  damaged lines, and changing a time or a reason lose nothing.
- A pause lasts until no key is waiting, and the screen goes on showing what's new meanwhile, even
  while keys and pieces keep coming. Waiting keys act on the list of fixes and a story's versions as
  they were before it, even if they open the list or the story. But `b` is still refused for a fix
  that came with the pause, `b` and `s` say NOT SAVED for a story that did, and in a list that's
  taller than the screen, Page Up and Page Down move by as many rows as now fit.

### Copy
- A copy of an earlier version leaves out each paragraph that the screen labels WITHDRAWN or HELD,
  even for an heir, and the screen says LEFT OUT too. A paragraph that has only been corrected,
  reworded or dropped since is saved as that version had it.
- A copy has the wire's words with one space between them, and accents in their composed form (NFC).
  Any other character is saved as it was sent, even one that the screen can't show.
- `s` reads the feed again first, to leave out what has just been withdrawn. If a new version
  arrives then, or in a pause that `s` waited on, the copy is still the version that I had, and I'm
  told.
- If the disk fails when the new copy has already replaced the last, the screen says that it's
  saved, and warns that it may not survive a power cut.
- Copy is never saved over this desk's feed or bookmark file. If desks share a copy file, the last
  save wins.
