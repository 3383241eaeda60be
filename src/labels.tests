// Withdrawn text is only shown under its label, and a label names the right pieces.
import ./desks { Desk, Key, ctrl_t, down, escape, left, up }
import ./helpers {
  Traffic, Word, add, correct, feed_of, named_texts, numbers_after, replacement, with_joins,
  withdraw, withdraw_paragraph,
}
import ./paragraph { Paragraph, Wording }
import ./piece { Piece }

test "whatever is pressed, withdrawn text is only ever shown under its label" (keys: List<Key>) {
  var desk = Desk.new(size: (200, 60))
  for key in keys.first_items(40) {
    screen = desk.press(key.bytes)
    if screen.contains("watchman") or screen.contains("Transport minister") {
      expect desk.state.reading is not none or desk.state.checklist is not none
      expect screen.contains("WITHDRAWN by")
    }

    expect_labels(screen, ["watchman", "Transport"])
  }
}

// A row that has one of these words has to be directly below a WITHDRAWN label.
fn expect_labels(screen: Str, withdrawn: [Text]) {
  rows = screen.lines()
  for index, row in rows {
    if row.contains("Search:") or not row.words().any(word => withdrawn.has(word)) { continue }
    expect index > 0 and rows[index - 1].contains("WITHDRAWN")
  }
}

// Visits every page of every version of a story in which each text has its own first word. The
// story is already open when its later pieces arrive.
fn check_every_page(pieces: [Piece]) {
  var desk = Desk.new(feed_of("TREES", pieces[..1]), size: (100, 80))
  _ = desk.press("\r")
  desk.append(feed_of("TREES", pieces[1..]))
  dispatch = copy desk.state.feed.dispatches[0]

  // The story adds the later wordings of the paragraphs that were named.
  withdrawn =
    (named_texts(pieces) + dispatch.story.withdrawn.texts.keys()).map(text => copy text.cut(' ').0)
  newest = desk.press("")
  expect not newest.words().any(word => withdrawn.has(word))
  expect dispatch.story.current().all(wording => newest.contains(" {wording.text}"))

  for number in reverse 1..=dispatch.pieces.size {
    count = dispatch.version(number).paragraphs.size
    page = desk.press(up.repeat(count))
    expect page.contains("version {number} of")
    expect_labels(page, withdrawn)
    for _ in 0..count {
      wordings = desk.press("\r")
      expect wordings.contains("↑↓ scroll")
      expect_labels(wordings, withdrawn)
      _ = desk.press("{escape}{down}")
    }

    desk.forget_bookmarks()
    changes = desk.press("b")
    expect changes.contains("Version {number} went to print.")
    expect_labels(changes, withdrawn)
    expect_labels(desk.press(ctrl_t), withdrawn)
    _ = desk.press("{escape}{escape}{left}")
  }

  _ = desk.press(escape)
  for word in Word.all {
    list = desk.press("{escape}{word.name}")
    expect list.contains("1 of 1 story")
      == dispatch.story.current().any(each => each.text.contains(word.name))
    expect not list.lines()
      .any(row => not row.contains("Search:") and row.words().any(shown => withdrawn.has(shown)))
  }
}

test "in generated feeds, withdrawn text is on no page but directly below its label" (
  traffic: Traffic,
) {
  set_time_limit(120s)
  check_every_page(helpers.arrivals(traffic))
}

test "withdrawn text has its label as a sentence of a longer paragraph too" (traffic: Traffic) {
  set_time_limit(120s)
  check_every_page(with_joins(helpers.arrivals(traffic)))
}

test "a text with withdrawn sentences has its label once its paragraph is corrected or dropped" {
  later = each(correct(3, 1, 2, "fir"), replacement(3, 1, ["ash", "oak", "fir"]))
  first = add(1, ["ash", each("birch", "elm. ash")])
  check_every_page([first, correct(2, 1, 2, "cedar. ash"), later, withdraw_paragraph(4, 1, 1)])
}

test "withdrawn text has its label in a version that had already dropped it" {
  check_every_page([
    add(1, ["ash", "oak"]),
    replacement(2, none, ["oak"]),
    withdraw_paragraph(3, 1, 1),
  ])
}

test "withdrawn text has its label where a twin of it was corrected, or dropped" {
  later = each(correct(3, 2, 1, "elm"), replacement(3, 2, ["elm", "fir"]))
  check_every_page([add(1, ["ash"]), add(2, ["ash"]), later, withdraw(4, :piece(1))])
}

test "withdrawn text has its label once its piece is disputed" {
  check_every_page([add(1, ["ash"]), add(1, ["oak"]), withdraw(2, :piece(1))])
}

// Returns the number that follows each copy of `label`.
fn pieces_labeled(label: Str, text: Str) -> List<Int> {
  text.lines().flat_map(row => numbers_after("{label} by piece ", row))
}

// Returns the corrections to the other paragraphs in which a replacement restored one of these
// texts of `holder`. Each text is one word, so none is split or joined.
fn corrections_once_restored(
  texts: [Text],
  printed: Wording,
  holder: Paragraph,
  dispatch: Dispatch,
) -> List<Int> {
  var numbers = List<Int>()
  for other in dispatch.story.paragraphs.filter(each => each != holder) {
    restored = other.replaced_wordings().first_where(each => {
      each.address.piece > printed.address.piece
        and texts.has(each.text)
        and holder.wording_after(each.address.piece)?.text != each.text
    }) else continue

    for sent in dispatch.pieces {
      if sent.action is :correct(named, _)
          and named.piece >= restored.address.piece
          and other.is_corrected_by(sent.number) {
        numbers.push(sent.number)
      }
    }
  }

  numbers
}

test "each change names all its corrections since print, and the piece that reworded it" (
  traffic: Traffic,
) {
  set_time_limit(120s)
  check_named_pieces(traffic)
}

test "so it does if its text is sent again after the whole story was withdrawn" {
  check_named_pieces([
    (:correct(1, 2, :fir), none),
    (:withdraw_story, none),
    (:replace(none, :fir, :birch), none),
    (:correct(4, 2, :elm), none),
  ])
}

fn check_named_pieces(traffic: Traffic) {
  var desk = Desk.new(feed_of("TREES", helpers.arrivals(traffic)), size: (100, 120))
  dispatch = copy desk.state.feed.dispatches[0]
  _ = desk.press("\r")
  for number in reverse 1..=dispatch.pieces.size {
    desk.forget_bookmarks()
    screen = desk.press("b")
    for index, printed in dispatch.version(number).current() {
      (_, some(rest)) = screen.cut_text("Paragraph {index + 1}  ") else continue
      labels = rest.cut_text("printed").0
      holder =
        dispatch.story.paragraphs.first_where(each => each.wordings().has(printed)) else continue
      since = holder.wordings().filter(each => each.address.piece >= printed.address.piece)
      own = since[1..].filter(each => each.origin is :correction)
      texts = [printed.text] + own.map(each => each.text)
      elsewhere = corrections_once_restored(texts, printed, holder, dispatch)
      expect pieces_labeled("CORRECTED", labels)
        == (own.map(each => Int(each.address.piece)) + elsewhere).sorted()

      // The text that stands comes from the piece after the last one that said something else.
      other = since.find_last_where(each => each.text != since[since.size - 1].text)
      for named in pieces_labeled("REWORDED", labels) {
        expect other is some(at) and since[at + 1].address.piece == named
      }
    }

    _ = desk.press("{escape}{left}")
  }
}
