# Notes

## Open questions
- **Should a joined paragraph be held, and not withdrawn, if it continues the withdrawn one?** When
  a replacement joins two paragraphs, the result continues the one that it has more words of. If the
  wire then withdraws that one, the whole is withdrawn, and it takes a replacement to restore the
  good part. A correction won't.
- **Should a correction say CHECK if it names a wording from before the one that was split?** It
  does only if the part that was split off is in the named wording, word for word. So if that
  sentence was reworded in between, or by the replacement itself, it stands with no warning.
- **Should a withdrawal be obeyed if only its `reason` can't be read,** as when that's a number? The
  line is skipped, so the text stays current. There's a warning, and the story is marked incomplete.
- **Is a paragraph dropped if a replacement leaves it out while its correction is withdrawn?** It's
  taken to be, since the replacement may have a rewrite of it, and the story would then say both. So
  a later correction doesn't bring it back, and the story says CHECK.

## Rules that must always hold
1. The same pieces give me the same story, in whatever order they arrived, and however often.
2. I never see withdrawn text as current, alone or as whole sentences of a longer paragraph, even in
   a search excerpt.
3. If a piece is missing, the story says that it's incomplete, and names the number.
4. If a paragraph that I printed no longer stands word for word, it's on my list of changes.
5. A bookmark that I was told is saved is never lost, even if a colleague saves one at the same time.
6. Correcting or withdrawing a dropped paragraph costs me no current paragraph, unless that repeats
   the withdrawn text, alone or as whole sentences.
7. I'm told whenever the wire corrects or withdraws a paragraph that had been dropped.
8. If a story says CHECK, I can see that without opening it.

## Other rules
- Withdrawn text never comes back within its story, even in a later piece. So if a paragraph was
  sent twice and one copy is withdrawn, both go. To restore it, the wire has to reword it or start a
  new story.
- A gap shows only once a later number has arrived, so a missing last piece goes unnoticed.
- Pieces take effect in order of number, so the highest-numbered correction wins. A paragraph can be
  named through any piece that has worded it. A correction's own text is its paragraph 1.
- A version is what had arrived at some point, in the order of the feed's lines. So a correction
  that came late counts as a change, even if its number is lower than the last one printed.
- Texts are compared word for word, ignoring only spacing and how accents are encoded. Withdrawn
  text that's reworded in a new paragraph, or sent in another story, isn't caught.
- A paragraph that has the whole of a withdrawn text as one or more of its sentences is held,
  whichever was sent first. It isn't current and isn't searched. Its other sentences aren't
  withdrawn, so a correction or a replacement without the withdrawn text stands.
- A sentence ends at a full stop, a question or exclamation mark or an ellipsis, even after an
  abbreviation, but not at a decimal point. Withdrawn text is still found if it has gained a last
  stop, or quotes or brackets, unless a small letter follows them.
- A replacement's paragraphs continue the old ones that are identical, or else have half their words
  in common. Any other old paragraph is dropped, and any other paragraph of the replacement is new.
- If a replacement splits a paragraph between its sentences, withdrawing the original takes out each
  part that's still word for word. A sentence that's sent after the withdrawal, or that was already
  a paragraph of its own, stands.
- A replacement of just one paragraph, for a piece or story with just one standing, continues it
  whatever its words. A repeat of a whole withdrawn paragraph doesn't count as standing, but a held
  paragraph does.
- Replacing or withdrawing a piece also covers the corrections and replacements made to it, even
  a replacement that dropped all its paragraphs.
- Withdrawing a correction or a replacement doesn't bring back the older wording, but the wire may
  send that again. A withdrawal can't be withdrawn.
- If every withdrawal that took out a paragraph named one of its corrections, a later-numbered
  correction brings it back, unless it had been dropped, or the new wording is withdrawn or held
  text. No other withdrawn or dropped paragraph comes back by a correction, unless it was hidden
  only for repeating withdrawn text or being split from it.
- A replacement for a withdrawn piece stands, apart from any withdrawn text that it repeats.
- A correction or a replacement for a missing piece is shown where that piece would be.
- If a piece names text that an earlier piece doesn't have, the open story says CHECK. Its own text
  is still shown, and a withdrawal of such a paragraph takes out the whole piece.
- If a correction or a withdrawal names a paragraph, or a piece with a paragraph, that a replacement
  had already dropped, the open story says CHECK, gives its number, and says that a rewrite may
  still stand. That holds even if the paragraph has since been withdrawn, or the number is disputed.
  Withdrawing the whole story needs no CHECK, and doesn't clear an earlier one.
- If a correction names a wording from which a replacement had already split a new paragraph, word
  for word, the story says CHECK, gives its number, and says that another part may still stand. That
  holds whatever has since become of that part. The correction rewords only the part that continues
  the paragraph. Correcting one part by its place in the replacement needs no CHECK.
- While a story's newest version says CHECK, so does its row in the list. Its star isn't green, and
  its list of changes says that there may be more, and never that all of it still stands.
- If different pieces have one number, the story is incomplete and none of their text is used. A
  withdrawal among them is still obeyed. The time and reason that are shown may be either piece's.
- A line that can't be read is skipped, with a warning on every screen. If its story and number come
  before the place where it breaks off or stops being JSON, that piece counts as missing until it's
  sent again.
- Withdrawn text can be read only under a WITHDRAWN label: among a paragraph's wordings, in an
  earlier version, and in the list of changes. If its paragraph was corrected, dropped or disputed
  instead of withdrawn, as a twin may be, it has both labels. A text that has withdrawn sentences
  can be read in the same places, under `HELD: has text WITHDRAWN by piece N`.
- A paragraph that's taller than the screen can be read in full only among its wordings.
- A search finds the stories whose name and current text have every word typed, even inside a longer
  word, in any case and with any accents. The most recent story is listed first.
- A story has one bookmark, and a new one replaces it. Neither `b` nor `x` asks first. The list of
  changes also has the paragraphs that are held, or that a replacement reworded or dropped, and then
  those that are new.
- A change names every correction to its paragraph since print, even if a replacement has since
  carried, reworded or dropped it. A corrected paragraph that was dropped shows its last wording.
- A bookmark whose story isn't in the feed is kept, but not shown.
- The program won't start if it can't read the feed or an existing bookmark file. If that happens
  later, it keeps what it had, and warns until the file can be read again.
- If the feed's file, when read again, lacks a readable piece that the program has, it keeps what it
  had. Every screen warns that the feed has lost pieces, that nothing new is being shown, and that
  starting again will read it as it is. The feed is followed again once they're all back. Reordering
  lines, removing repeats or damaged lines, and changing a time or a reason lose nothing.
