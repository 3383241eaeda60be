# Wire Story Reader

A newswire sends breaking news in numbered pieces, which add to, replace, correct or withdraw
earlier ones, and may arrive out of order. This program is for the editor who has to keep up with
them. It puts the pieces together into stories as they now stand. Once you've bookmarked the version
that went to print, it lists each printed paragraph that has changed since. It runs full screen in a
terminal.

## Try it
Build the program, and start it on the sample feed:

    stet build
    tmp/main demo/day.jsonl

1. Type `fire` and press Enter. The story HARBOUR-FIRE opens as it now stands, at version 6 of 6.
2. Press ← three times to reach version 3, which is what the desk had at 06:31.
3. Press `b` to bookmark it as the one that went to print. The screen then begins its list with:

       Version 3 went to print. 2 paragraphs have changed since.

       Paragraph 1  CORRECTED by piece 3 at 06:24: Hospital updates the count
       printed Fire breaks out at Port Ansel grain terminal, two people hurt.
           now Fire breaks out at Port Ansel grain terminal, five people hurt.

4. Press Ctrl-T to see those two paragraphs as a list of fixes, and Space to tick one off.
5. Press Ctrl-Q to quit. Your bookmark and your tick are in bookmarks.json.

The whole command is `tmp/main FEED [--bookmarks FILE] [--copy FILE] [--edition NAME]`.

## The keys
| Screen | Keys |
|-|-|
| Stories | Type to narrow them. ↑ ↓ move, Enter opens one, Tab lists only those printed in any edition, and Esc clears the search. |
| A story | ↑ ↓ move, and Enter opens a paragraph's wordings. ← → step through the versions, and `n` goes to the newest. `b` bookmarks the version that's shown, `s` saves it as copy, and `c` lists the changes since the bookmark. |
| Changes | `x` removes the bookmark. |
| Fixes | ↑ ↓ move, and scroll through a fix that's taller than the screen. Space marks one DONE or opens it again, Tab hides or shows the done ones, and Enter opens its story. |
| Anywhere | Esc goes back, Ctrl-T lists the fixes of all stories and editions, Ctrl-N changes edition, and Ctrl-R lists the lines that couldn't be read. Ctrl-Q quits, and so does `q` in a story. |

## Reading a story
Each piece that arrives makes a new version of its story. A story can have three kinds of warning:
- It says **INCOMPLETE** if a piece is missing, or if two different pieces have one number.
- It says **CHECK** if a correction or a withdrawal may not have reached the text that the wire
  meant. That happens if the wire names text that it never sent, corrects or withdraws a paragraph
  that a replacement had dropped, or corrects one that a replacement had split.
- A paragraph is **held** if it has a withdrawn text as one or more of its sentences. The story says
  `[Held: has text withdrawn by piece N]` in its place, until the wire sends it without that text.

## Bookmarks and fixes
You work on one edition of the paper at a time, which is `MAIN` unless you start with
`--edition NAME`. A story has one bookmark in each edition, and `b`, `c` and `x` act on yours.
Bookmarks and ticks are kept by story name in bookmarks.json, or in the file that `--bookmarks FILE`
names. Several editors can share one file.

A fix is a printed paragraph that has changed. It's urgent if it's labeled WITHDRAWN, HELD or
CORRECTED. A bookmark can't be replaced or removed while it has an open urgent fix. A fix that
changes after it was ticked is open again, and says CHANGED AGAIN. One that was corrected stays on
the list, even if the wire goes back to the printed wording.

A replacement may carry printed words into another paragraph, word for word, by splitting the
printed one between its sentences, joining it to another or restoring it after a drop. If the wire
then corrects or withdraws that other paragraph, naming it through that replacement or a later
piece, the printed paragraph's fix says so.

## Saving copy
On a story's text, `s` saves the version that's shown as plain copy, in copy.txt or the file that
`--copy FILE` names. Each save replaces the last without asking, and doesn't bookmark the version.
The file is UTF-8, and has a heading and then each paragraph on one line, with blank lines between.
This is the sample feed's rail story:

    RAIL-STRIKE, version 2 of 2
    INCOMPLETE: missing piece 2

    Rail union calls a 48-hour strike from Monday.

    The operator said that it would run one train in four, and urged people to work from home.

The heading runs to the first blank line. Below the story and the version, it has a line for each
warning that the screen gives for that version: EARLIER VERSION, INCOMPLETE and CHECK. A copy of an
earlier version leaves out the paragraphs that have since been withdrawn or held, and a last line,
LEFT OUT, says how many. If there's no paragraph to save, or the file can't be saved, the screen
says NOT SAVED and the last copy stays.

## While the wire is running
The feed and the bookmarks are read again whenever their files change, so the list of fixes follows
the wire and your colleagues while it's open. A change shows within three seconds, plus the time
that it takes to read the files. Each save of bookmarks or ticks can add up to five seconds, since
it waits that long for a colleague's before it says NOT SAVED.

The screen pauses while a file is read or saved. Keys that you type meanwhile act on what you had
before the pause, so Space ticks the fix as it was then, and `b` and `s` take the version that you
had then.

If the feed's file loses pieces, the program keeps what it had and warns, so start it again for a
new day's feed.

## The feed
Each line is one piece, as a JSON object, in the order that it arrived:

    {"story":"QUAKE","number":1,"kind":"flash","paragraphs":["Quake hits Ansel, two hurt."]}
    {"story":"QUAKE","number":2,"kind":"correct","piece":1,"paragraph":1,"text":"Quake hits Ansel, six hurt."}

Each story numbers its pieces from 1, and each piece its paragraphs. Any piece may have a `time`
(RFC 3339, shown in UTC) and a `reason`. Other fields are ignored, and so is one that's null. A
`time` that can't be read, such as one with no zone, counts as no time, and a `reason` that isn't
text counts as no reason.

| `kind` | Fields | What it does |
|-|-|-|
| `flash`, `add` | `paragraphs` | Adds to the end of the story. |
| `correct` | `piece`, `paragraph`, `text` | Rewords one paragraph of an earlier piece. |
| `replace` | `paragraphs`, and optionally `piece` | Replaces that piece, or else the whole story so far. |
| `withdraw` | optionally `piece`, and with it `paragraph` | Withdraws that paragraph or piece, or else the whole story so far. |

A feed doesn't say which old paragraph a replacement's paragraph continues, so they're matched by
their words. NOTES.md has the rules for that, and for other awkward cases.

## Limits
**Withdrawn words can stay current.**
- Withdrawn text isn't caught if it's sent again after a bullet, in capitals, without its last stop,
  quoted inside a longer sentence, reworded in a new paragraph, or in another story. Nor is one
  sentence of it that was moved into the next paragraph.
- A heavy rewrite counts as a new paragraph, which a correction or a withdrawal of the old one may
  not reach, though the story then says CHECK. That's one with less than half its words in common
  with the old one, unless it alone replaces a piece or story with just one paragraph standing.

**Good text can be lost.**
- A similar paragraph about someone else can be taken for a rewording. Withdrawing the old paragraph
  then takes out the new one, with no CHECK.
- If a replacement joins a sentence to a paragraph, and the wire corrects that paragraph by its
  first place, the joined sentence is lost, with no CHECK.

**Some changes give no warning.**
- A missing last piece goes unnoticed, since a gap shows only once a later number has arrived.
- A `replace` that names a split piece gives no CHECK. Nor does a correction to a paragraph whose
  split part was also reworded.
- A figure that's changed by a `replace` isn't an urgent fix.
- Printed words may not be followed if they move in any way but a split, a join or a restore, as
  when they're reworded as they move, or come back in an `add` or a `correct`.
- Words that moved before print aren't followed back. If you print two paragraphs as one, and the
  wire corrects the shorter by its place from before the join, you get CHECK, but no fix.
- The newest version's copy leaves out a held paragraph without saying so. Warnings about the feed
  as a whole are only on the screen, and a piece that arrives after a save doesn't change the copy.

**Files and names need some care.**
- `b` and `x` go by your own copy of the feed, so they don't refuse for a piece that only a
  colleague's copy has. Desks that share bookmarks should follow one feed file.
- A bookmark file that's moved away counts as empty, with no warning.
- Story names differ by case, so a withdrawal for `Fire` doesn't reach `FIRE`. If the wire reuses
  names from day to day, use a bookmark file for each day.

**Large feeds take time and memory.**
- A feed of 30,000 pieces (25 MB) loads in about 0.6 s. The screen pauses for as long each time it's
  read again, and memory peaks at about 350 MB. With 10,000 fixes listed, a tick takes about 0.2 s.
- Long stories that are often reworded throughout are slower. One of 650 paragraphs that's replaced
  200 times takes about 7 s to load, and replacing 5,000 similar paragraphs takes about 1.2 GB.
- A paragraph that's taller than the screen can be read in full only among its wordings.

## What's proved
Stet's compiler proves the rules below for every input. The proofs start from the pieces that were
read from the feed, and end at the data that the screens are given, or that's saved as copy. They
don't rule out a crash. Three gaps are shared by several rules:
- **Only the whole of a withdrawn paragraph is proved to stay out** of the story, the search and the
  copy. Taking out the parts that it was split into is only tested.
- **Following printed words into another paragraph is only tested.** The rules on fixes and copy are
  proved for the corrections and withdrawals that a change lists, which may not be all of them.
- **That `b` and `s` act on the version that you saw is only tested.**

**A story**
- The same pieces give the same story, in any order and with any repeats.
- A story's missing numbers are exactly those, up to its highest, with no readable piece. A number
  is disputed if two different readable pieces have it. A story is complete if it has neither kind,
  and only then.
- Every text of an undisputed piece is in exactly one paragraph's history, and nothing else is. A
  paragraph's latest wording is its highest-numbered.
- An undisputed correction rewords the paragraph that it names, and no other.
- After an undisputed replacement, each paragraph that it covers is reworded or no longer current. A
  withdrawal, even a disputed one, takes out each paragraph that it covers. Naming a piece also
  covers the corrections and replacements made to it.
- A correction can bring a paragraph back in just two cases: the wire had only withdrawn corrections
  to it, or it was hidden only for having withdrawn text.
- No current paragraph is, word for word, a text that a withdrawal in that story names, or a wording
  that the named paragraph went on to have before it was withdrawn. Nor does one have such a text
  as one or more of its sentences, and a paragraph is held only if it has a withdrawn text in that
  way. Cutting a text into sentences, and comparing them, are only tested.
- A paragraph is reworded, dropped or withdrawn only by a piece that covers it, or because it
  repeats withdrawn text. So an added paragraph that no later piece covers is current, unless it's
  held, or its text was also sent elsewhere and is withdrawn.
- Text counts as withdrawn only if a withdrawal covers a paragraph that had it, or if it's a part of
  such a text that a replacement sent as a new paragraph or a new wording.
- If a correction or a withdrawal names a paragraph that never arrived, it affects only the piece
  that it names, and what corrects or replaces that piece. What it does there is only tested.

**The feed**
- A readable piece is never forgotten while the program runs. A feed that's read again is taken up
  if it has every such piece, and only then. That the screens warn otherwise is only tested.

**A search**
- The stories that are listed are exactly those that have each word in their name or in a current
  paragraph, or after Tab, the bookmarked ones among those. That holds after any change to the feed,
  the search or the bookmarks. Splitting a search into words, and ignoring case and accents, are
  only tested. That a word has no line break in it is checked on every search.
- An excerpt is always taken from a current paragraph.

**A bookmark**
- It holds exactly the paragraphs that stood in the version that it's made from. Each is either on
  the list of changes or still in the story word for word. One that has had both a correction and a
  different wording since print is always on the list.
- A change is a new wording, a withdrawal, a hold or a drop by what has happened to the paragraph
  that had the printed wording, and the fix for a new wording offers that paragraph's current text.
  A change has every correction to that paragraph since print. It says that the printed wording is
  back only if the story has that text. Which piece is named for a rewording is only tested.
- The new paragraphs are exactly the current ones that weren't printed in any wording. So all
  current text was printed, or is offered in a fix, or is listed as new.
- The changes are worked out afresh whenever the feed or the bookmarks change.
- Setting, removing or ticking one bookmark leaves those of other stories and editions alone, with
  their ticks. The program only confirms it after the save has succeeded. What the file then holds
  is only tested.

**A fix**
- Each change to a bookmark is one fix, and the list of fixes always has them all, by the feed and
  the bookmarks that the program has. Tab hides only the done ones. How soon the files are read
  again, and the list's order and counts, are only tested.
- A fix is urgent if its paragraph is withdrawn or held, or its change lists a correction, or the
  withdrawal of a paragraph that took its words. So is one whose printed or current text is
  withdrawn or has withdrawn sentences. No other is.
- A fix is done only if its tick records its fate, its current wording and all the corrections and
  withdrawals that it lists, and a WITHDRAWN or HELD label if the printed text needs one. It is done
  if it was ticked as it now is. That the tick records what was on the screen is only tested. So is
  a change to the old wording's label, to what a dropped paragraph became, or to the wording of a
  paragraph that took its words.
- A bookmark with an open urgent fix, by this desk's feed, is neither replaced nor removed. Any
  other can be, unless the file is damaged or can't be saved. A new bookmark has no ticks, and
  making the same one again changes nothing. That this goes by what the files have at that moment is
  only tested, and so is refusing a tick whose bookmark has been replaced.

**Copy**
- It has the version's current paragraphs, word for word and in order, except those that have since
  been withdrawn or held, or whose words were withdrawn with another paragraph, which are counted.
  None of them is a withdrawn text, or has one as one or more of its sentences. Reading the feed
  again first, to catch a fresh withdrawal, is only tested.
- The program says Saved only after the copy's text has been written, or read back from the file. It
  never saves a copy with no paragraphs.
- That the file then has the heading and every paragraph is only tested. So is that it's the file
  you named, and that it's replaced all at once, so that it never holds half a copy.

## What's only tested
- Examples, and a model of the wire's editor who sends every kind of piece and may lose some, check
  the order of a story's paragraphs, which old paragraph a replacement's paragraph continues, and
  when the story says CHECK. CHECK is also tried on generated feeds with disputed pieces.
- Tests check that a new correction brings back a paragraph after a mistaken one was withdrawn.
- Generated splits, among paragraphs that are alike, check that withdrawing a paragraph takes out
  the parts that were split from it, and that correcting it says CHECK.
- A model of a wire that splits, joins, drops and restores text checks that a correction or a
  withdrawal reaches the fixes of the printed words that it covers, and no others.
- Examples check where a correction or a replacement for a missing piece is shown, and what a
  withdrawal takes out if its paragraph never arrived.
- Reading the feed, noticing that it has changed, finding an earlier version and keeping the open
  story up to date are only tested.
- So is all that the screens draw. On generated feeds, every page of every version is checked for
  withdrawn or held text that isn't directly below its label. The list and the newest version's
  pages are checked for the missing and disputed numbers, and the list and the changes for CHECK.
- Generated keys, pieces, slow disks and colleagues' saves check that a change reaches the list of
  fixes in time, and so does a growing feed of 120,000 pieces. Other tests check that keys which
  wait on a read make the ticks and the bookmark that they would have made just before it.
- Examples check editions' names, and that the bookmark files of earlier programs still open.
- Saving bookmarks, ticks and copy is tested with several desks at once, a failing disk and a power
  cut. Examples check that copy isn't saved over the feed or the bookmarks. On generated feeds, each
  version's copy is checked against its screen.
- The times and the memory under Limits are only measured.

`stet prove --thorough` checks the proofs, and `stet test --thorough --scripts` runs the tests.
AGENTS.md says what each file is for.
