# Wire Story Reader

Assembles a newswire's flashes, additions, corrections and withdrawals into current stories, and
shows what has changed since the version that went to print. It runs full screen in a terminal.

    stet build
    tmp/main demo/day.jsonl

Type `fire` and press Enter to open that story. Press ← three times to reach the version that the
desk had at 06:31, and `b` to bookmark it. Two of its paragraphs have changed since. Ctrl-T
lists them as fixes, and Space ticks one off.

The feed is read again whenever its file changes. If the file loses pieces, the program keeps what
it had and warns, so start it again for a new day's feed. Bookmarks and ticks are kept by story name
in bookmarks.json, or in the file that `--bookmarks FILE` names. Editors can share one. If the wire
reuses names from day to day, use a file for each day.

You work on one edition at a time, which is `MAIN` unless you start with `--edition NAME`. A story
has one bookmark in each edition, and `b`, `c` and `x` act on yours.

A fix is a printed paragraph that has changed. It's urgent if it's labeled WITHDRAWN, HELD or
CORRECTED. A fix that changes after it was ticked is open again, and says CHANGED AGAIN. One that
was corrected stays, even if the wire goes back to the printed wording. A bookmark can't be replaced
or removed while it has an open urgent fix. **That goes by your own copy of the feed, so it doesn't
cover a piece that only a colleague's copy has. Desks that share bookmarks should follow one feed
file.**

A replacement may carry printed words into another paragraph, word for word, by splitting the
printed one between its sentences, joining it to another or restoring it after a drop. If the wire
corrects or withdraws that other paragraph, naming it through that replacement or a later piece, the
printed paragraph's fix says so. **Words that moved in any other way may not be followed,** as when
they're reworded as they move, or come back in an `add` or a `correct`. Nor are moves before print.

The list of fixes follows the feed and your colleagues' saves while it's open. A change shows within
three seconds, plus the time that it takes to read the files. Each save of bookmarks or ticks can
add up to five seconds to that, since it waits that long for a colleague's, with the screen paused.
A Space that you type while the screen is paused ticks the fix as it was before the pause, and
`b` bookmarks the version that you had then.

On a story's text, `s` saves the version that's shown as plain copy, in copy.txt or the file that
`--copy FILE` names. Each save replaces the last without asking, and doesn't bookmark the version.
The file is UTF-8, and has a heading and then each paragraph on one line, with blank lines between:

    RAIL-STRIKE, version 2 of 2
    INCOMPLETE: missing piece 2

    Rail union calls a 48-hour strike from Monday.

    The operator said that it would run one train in four, and urged people to work from home.

**The heading runs to the first blank line.** Below the story and the version, it has a line for
each warning: EARLIER VERSION, INCOMPLETE, CHECK and LEFT OUT. A copy of an earlier version leaves
out the paragraphs that have since been withdrawn or held, and LEFT OUT says how many. If there's no
paragraph to save, or the file can't be saved, the screen says NOT SAVED and the last copy stays.

| Screen | Keys |
|-|-|
| Stories | Type to narrow them. ↑ ↓ move, Enter opens, Tab lists only those printed in any edition, Esc clears the search. |
| A story | ↑ ↓ move, Enter opens a paragraph's wordings, ← → step through the versions, `n` goes to the newest, `b` bookmarks the version that's shown, `c` lists the changes since the bookmark, `s` saves the version that's shown as copy. |
| Changes | `x` removes the bookmark. |
| Fixes | ↑ ↓ move, and scroll through a fix that's taller than the screen. Space marks one DONE or opens it again, Tab hides or shows the done ones, Enter opens its story. |
| Anywhere | Esc goes back, Ctrl-T lists the fixes of all stories and editions, Ctrl-N changes edition, Ctrl-R lists lines that couldn't be read, Ctrl-Q quits. So does `q`, in a story. |

## The feed
Each line is one piece, as a JSON object, in the order that it arrived:

    {"story":"QUAKE","number":1,"kind":"flash","paragraphs":["Quake hits Ansel, two hurt."]}
    {"story":"QUAKE","number":2,"kind":"correct","piece":1,"paragraph":1,"text":"Quake hits Ansel, six hurt."}

Each story numbers its pieces from 1, and each piece its paragraphs. Any piece may have a `time`
(RFC 3339, shown in UTC) and a `reason`. Other fields are ignored, and so is one that's null. A
`time` that can't be read, such as one with no zone, counts as no time, and a `reason` that isn't
text counts as no reason.

| `kind` | Fields | What it does |
|-|-|-|
| `flash`, `add` | `paragraphs` | Adds to the end of the story. |
| `correct` | `piece`, `paragraph`, `text` | Rewords one paragraph of an earlier piece. |
| `replace` | `paragraphs`, and optionally `piece` | Replaces that piece, or else the whole story so far. |
| `withdraw` | optionally `piece`, and with it `paragraph` | Withdraws that paragraph or piece, or else the whole story so far. |

A feed doesn't say which old paragraph a replacement's paragraph continues, so they're matched by
their words. **A heavy rewrite counts as a new paragraph, which a correction or a withdrawal of the
old one may not reach.** That's one with less than half its words in common with the old one, unless
it alone replaces a piece or story with just one paragraph standing. If the wire then corrects or
withdraws the old one, the story and its row in the list say CHECK. So they do if it corrects a
paragraph that a replacement had split. **A split part that was also reworded gives no CHECK.**

A paragraph that has a withdrawn text as one or more of its sentences is held: the story says
`[Held: has text withdrawn by piece N]` in its place, until the wire sends it without that text.
**Withdrawn text that's quoted inside a longer sentence isn't caught.**

NOTES.md has the rules for awkward cases.

## What's proved
The proofs start from the pieces that were read from the feed, and end at the data that the screens
are given, or that's saved as copy. They don't rule out a crash. Three gaps are shared by several
rules:
- **Only the whole of a withdrawn paragraph is proved to stay out** of the story, the search and the
  copy. Taking out the parts that it was split into is only tested.
- **Following printed words into another paragraph is only tested.** The rules on fixes and copy are
  proved for the corrections and withdrawals that a change lists, which may not be all of them.
- **That `b` and `s` act on the version that you saw is only tested.**

**A story**
- The same pieces give the same story, in any order and with any repeats.
- A story's missing numbers are exactly those, up to its highest, with no readable piece. A number
  is disputed if two different readable pieces have it. A story is complete if it has neither kind,
  and only then.
- Every text of an undisputed piece is in exactly one paragraph's history, and nothing else is. A
  paragraph's latest wording is its highest-numbered.
- An undisputed correction rewords the paragraph that it names, and no other.
- After an undisputed replacement, each paragraph that it covers is reworded or no longer current. A
  withdrawal, even a disputed one, takes out each paragraph that it covers. Naming a piece also
  covers the corrections and replacements made to it.
- A correction can bring a paragraph back in just two cases: the wire had only withdrawn corrections
  to it, or it was hidden only for having withdrawn text.
- No current paragraph is, word for word, a text that a withdrawal in that story names, or a wording
  that the named paragraph went on to have before it was withdrawn. Nor does one have such a text
  as one or more of its sentences, and a paragraph is held only if it has a withdrawn text in that
  way. Cutting a text into sentences, and comparing them, are only tested.
- A paragraph is reworded, dropped or withdrawn only by a piece that covers it, or because it
  repeats withdrawn text. So an added paragraph that no later piece covers is current, unless it's
  held, or its text was also sent elsewhere and is withdrawn.
- Text counts as withdrawn only if a withdrawal covers a paragraph that had it, or if it's a part of
  such a text that a replacement sent as a new paragraph or a new wording.
- If a correction or a withdrawal names a paragraph that never arrived, it affects only the piece
  that it names, and what corrects or replaces that piece. What it does there is only tested.

**The feed**
- A readable piece is never forgotten while the program runs. A feed that's read again is taken up
  if it has every such piece, and only then. That the screens warn otherwise is only tested.

**A search**
- The stories that are listed are exactly those that have each word in their name or in a current
  paragraph, or after Tab, the bookmarked ones among those. That holds after any change to the feed,
  the search or the bookmarks. Splitting a search into words, and ignoring case and accents, are
  only tested. That a word has no line break in it is checked on every search.
- An excerpt is always taken from a current paragraph.

**A bookmark**
- It holds exactly the paragraphs that stood in the version that it's made from. Each is either on
  the list of changes or still in the story word for word. One that has had both a correction and a
  different wording since print is always on the list.
- A change is called a correction, a withdrawal, a hold or a drop by what has happened to the
  paragraph that had the printed wording, and a correction offers that paragraph's current text. It
  has every correction to that paragraph since print. It says that the printed wording is back only
  if the story has that text. Which piece is named for a rewording is only tested.
- The new paragraphs are exactly the current ones that weren't printed in any wording. So all
  current text was printed, or is offered as a correction, or is listed as new.
- The changes are worked out afresh whenever the feed or the bookmarks change.
- Setting, removing or ticking one bookmark leaves those of other stories and editions alone, with
  their ticks. The program only confirms it after the save has succeeded. What the file then holds
  is only tested.

**A fix**
- Each change to a bookmark is one fix, and the list of fixes always has them all, by the feed and
  the bookmarks that the program has. Tab hides only the done ones. How soon the files are read
  again, and the list's order and counts, are only tested.
- A fix is urgent if its paragraph is withdrawn or held, or its change lists a correction, or the
  withdrawal of a paragraph that took its words. So is one whose printed or current text is
  withdrawn or has withdrawn sentences. No other is.
- A fix is done only if its tick records its fate, its current wording and all the corrections and
  withdrawals that it lists, and a WITHDRAWN or HELD label if the printed text needs one. It is done
  if it was ticked as it now is. That the tick records what was on the screen is only tested. So is
  a change to the old wording's label, to what a dropped paragraph became, or to the wording of a
  paragraph that took its words.
- A bookmark with an open urgent fix, by this desk's feed, is neither replaced nor removed. Any
  other can be, unless the file is damaged or can't be saved. A new bookmark has no ticks, and
  making the same one again changes nothing. That this goes by what the files have at that moment is
  only tested, and so is refusing a tick whose bookmark has been replaced.

**Copy**
- It has the version's current paragraphs, word for word and in order, except those that have since
  been withdrawn or held, or whose words were withdrawn with another paragraph, which are counted.
  None of them is a withdrawn text, or has one as one or more of its sentences. Reading the feed
  again first, to catch a fresh withdrawal, is only tested.
- The program says Saved only after the copy's text has been written, or read back from the file. It
  never saves a copy with no paragraphs.
- That the file then has the heading and every paragraph is only tested. So is that it's the file
  you named, and that it's replaced all at once, so that it never holds half a copy.

## What's only tested
- The order of a story's paragraphs, which old paragraph a replacement's paragraph continues, and
  when the story says CHECK. These are checked by examples, and against a model of the wire's
  editor, who sends every kind of piece and may lose some. CHECK is also tried on generated feeds
  with disputed pieces.
- That a new correction does bring back a paragraph after a mistaken one was withdrawn.
- That withdrawing a paragraph takes out the parts that replacements split from it, and that
  correcting it says CHECK. Both are tried on generated splits, among paragraphs that are alike.
- That a correction or a withdrawal reaches the fixes of the printed words that it covers, and no
  others. That's checked against a model of a wire that splits, joins, drops and restores text.
- Where a correction or a replacement for a missing piece is shown, and what a withdrawal takes out
  if its paragraph never arrived.
- Reading the feed and noticing that it has changed, finding an earlier version, and keeping the
  open story up to date.
- All that the screens draw. On generated feeds, every page of every version is checked for
  withdrawn or held text that isn't directly below its label. The list and the newest version's
  pages are checked for the missing and disputed numbers, and the list and the changes for CHECK.
- That a change reaches the list of fixes in time, with generated keys, pieces, slow disks and
  colleagues' saves, and with a growing feed of 120,000 pieces. That keys which wait on a read make
  the ticks and the bookmark that they would have made just before it.
- Editions' names, and opening bookmarks from before there were editions.
- Saving bookmarks and ticks, with several editors at once, a failing disk and a power cut.
- Saving copy with two desks at once, a failing disk and a power cut, and refusing to save it over
  the feed or the bookmarks. On generated feeds, each version's copy is checked against its screen.
- Speed. A feed of 30,000 pieces (25 MB) loads in about 0.6 s. The screen pauses for as long each
  time it's read again, and memory peaks at about 350 MB. With 10,000 fixes listed, a tick takes
  about 0.2 s. Long stories that are often reworded throughout are slower: 650 paragraphs replaced
  200 times take about 7 s to load.
