# Wire Story Reader

Assembles a newswire's flashes, additions, corrections and withdrawals into current stories, and
shows what has changed since the version that went to print. It runs full screen in a terminal.

    stet build
    tmp/main demo/day.jsonl

Type `fire` and press Enter to open that story. Press ← three times to reach the version that the
desk had at 06:31, and `b` to bookmark it. Two of its paragraphs have changed since.

The feed is read again whenever its file changes. Bookmarks are kept by story name in
bookmarks.json, or in the file that `--bookmarks FILE` names. Editors can share one. If the wire
reuses names from day to day, use a file for each day.

| Screen | Keys |
|-|-|
| Stories | Type to narrow them. ↑ ↓ move, Enter opens, Tab lists only the bookmarked ones, Esc clears the search. |
| A story | ↑ ↓ move, Enter opens a paragraph's wordings, ← → step through the versions, `n` goes to the newest, `b` bookmarks the version that's shown, `c` lists the changes since the bookmark. |
| Changes | `x` removes the bookmark. |
| Anywhere | Esc goes back, Ctrl-R lists lines that couldn't be read, Ctrl-Q quits. So does `q`, in a story. |

## The feed
Each line is one piece, as a JSON object, in the order that it arrived:

    {"story":"QUAKE","number":1,"kind":"flash","paragraphs":["Quake hits Ansel, two hurt."]}
    {"story":"QUAKE","number":2,"kind":"correct","piece":1,"paragraph":1,"text":"Quake hits Ansel, six hurt."}

Each story numbers its pieces from 1, and each piece its paragraphs. Any piece may have a `time`
(RFC 3339, shown in UTC) and a `reason`. Other fields are ignored.

| `kind` | Fields | What it does |
|-|-|-|
| `flash`, `add` | `paragraphs` | Adds to the end of the story. |
| `correct` | `piece`, `paragraph`, `text` | Rewords one paragraph of an earlier piece. |
| `replace` | `paragraphs`, and optionally `piece` | Replaces that piece, or else the whole story so far. |
| `withdraw` | optionally `piece`, and with it `paragraph` | Withdraws that paragraph or piece, or else the whole story so far. |

A feed doesn't say which old paragraph a replacement's paragraph continues, so they're matched by
their words. **A heavy rewrite counts as a new paragraph, which a correction or a withdrawal of the
old one may not reach.** That's one with less than half its words in common with the old one, unless
it alone replaces a piece or story with just one paragraph standing. If the wire then corrects or
withdraws the old one, the open story says CHECK.

NOTES.md has the rules for awkward cases.

## What's proved
- The same pieces give the same story, in any order and with any repeats.
- No current paragraph is, word for word, a text that a withdrawal in that story names. A search
  excerpt is always taken from a current paragraph.
- Once the paragraph that a correction or a withdrawal names has been found, applying it leaves the
  other paragraphs alone, and a correction doesn't bring a dropped one back. Repeats of withdrawn
  text are removed afterwards, and that this removes nothing more is only tested.
- The numbers that a story has as missing are exactly those, up to its highest, with no readable
  piece. A story that has any is incomplete.
- A bookmark holds exactly the text of the story that it's made from. Each of its paragraphs is
  either on the list of changes or still in the story word for word, and a correction that the list
  offers is current.

## What's only tested
- That the right text *is* current: where corrections and replacements land, and that a withdrawal
  also takes out a paragraph's later wordings. This is checked by examples, and against a model.
- Which old paragraph a replacement's paragraph continues, that correcting or withdrawing a dropped
  one costs no current text but its repeats, and that the story then says CHECK. These are checked
  against the model too, and the last two on generated feeds with missing and disputed pieces.
- Whether a change is called a correction, a withdrawal or a drop, and which paragraphs are new.
- Reading and following the feed, finding an earlier version, matching a search, and all that the
  screens draw, including that withdrawn text appears only under its label.
- Saving bookmarks, with several editors at once, a failing disk and a power cut.
- Speed. A feed of 30,000 pieces (25 MB) loads in about 0.6 s. The screen pauses for as long each
  time it's read again, and memory peaks at about 300 MB.
