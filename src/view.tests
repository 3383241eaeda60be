import ./desks {
  Desk, Key, ctrl_r, ctrl_t, desk_with, down, escape, left, printed_desk, right, screen_after, up,
}
import ./feed { Dispatch, Feed }
import ./helpers {
  Traffic, Word, add, arrest, correct, demo_feed, feed_of, fire, named_texts, port_shut,
  replacement, six_died, with_joins, withdraw, withdraw_paragraph,
}
import ./paragraph { Paragraph, Wording }
import ./piece { Piece }

test "the list shows each story's lead as it now stands" {
  screen = screen_after("")
  expect screen.contains("07:26  HARBOUR-FIRE") and screen.contains("five people hurt")
  expect screen.contains("RAIL-STRIKE  INCOMPLETE: missing piece 2")
  expect screen.contains("[Withdrawn]") and not screen.contains("Transport minister")
}

test "typing narrows the list, and Esc clears it" {
  screen = screen_after("windows")
  expect screen.contains("1 of 4 stories")
    and screen.contains("…have been told to keep their windows")
  expect screen_after("windows{escape}").contains("4 of 4 stories")
}

test "withdrawn text can't be found" {
  expect screen_after(each("watchman", "transport")).contains("No story matches.")
}

test "the arrows move the selection while the search box has the keys" {
  var desk = Desk.new()
  _ = desk.press(down)
  expect ui.highlighted_text(desk.render()).contains("RAIL-STRIKE")
}

test "an empty feed says so" {
  var desk = Desk.new([])
  expect desk.press("\r").contains("The feed has no stories.")
}

test "a story opens as it stands, with a mark where text was withdrawn" {
  screen = screen_after("\r")
  expect screen.contains("five people hurt") and not screen.contains("two people hurt")
  expect screen.contains("Withdrawn by piece 5") and not screen.contains("watchman")
}

test "an open story names its missing piece" {
  expect screen_after("rail\r").contains("INCOMPLETE: missing piece 2")
}

test "a paragraph opens into its wordings, the newest first" {
  (newer, some(older)) = screen_after("\r\r").cut_text("EARLIER") else panic("there's no history")
  expect newer.contains("CURRENT") and newer.contains("Hospital updates the count")
  expect newer.contains("five people hurt") and older.contains("two people hurt")
}

test "a withdrawn paragraph's wordings are labeled, and none is current" {
  screen = screen_after("\r{down}{down}{down}{up}\r")
  expect screen.contains("WITHDRAWN  First sent, piece 2") and screen.contains("watchman")
  expect screen.contains("nobody has been arrested") and not screen.contains("CURRENT")
}

test "Esc goes back a screen at a time, and the search is kept" {
  expect screen_after("fire\r\r{escape}").contains("Ferries")
  expect screen_after("fire\r\r{escape}{escape}").contains("Search: fire")
}

test "a feed's control characters never reach the terminal" {
  var desk =
    Desk.new(`{"story":"A\u001b[2J","number":1,"kind":"add","paragraphs":["\u001b[2J\u202e"]}`)
  for keys in ["", "\r", "\r"] {
    screen = desk.press(keys)
    expect screen.contains("[2J")
      and not screen.contains("\x1b")
      and not screen.contains("\u{202e}")
  }
}

test "the arrows step through the versions, and stop at each end" {
  expect screen_after("\r{right}").contains("version 6 of 6")
  expect screen_after("\r{left.repeat(9)}{right}").contains("version 2 of 6")
  expect not screen_after("\r{left}{left}n").contains("EARLIER VERSION")
}

test "an earlier version says so, and marks what no longer stands" {
  screen = screen_after("\r{left.repeat(3)}")
  expect screen.contains("EARLIER VERSION, NOT CURRENT") and screen.contains("missing piece 3")
  expect screen.contains("CORRECTED by piece 3") and screen.contains("two people hurt")
  expect screen.contains("WITHDRAWN by piece 5") and screen.contains("watchman")
}

test "an earlier version doesn't mark a wording that the wire has gone back to" {
  var desk = desk_with([add(1, [fire]), correct(2, 1, 1, arrest), correct(3, 1, 1, fire)])
  expect not desk.press("\r{left}{left}").contains("CORRECTED")
}

test "an earlier version doesn't call a wording current if it has since been withdrawn" {
  screen = screen_after("\r{down}{down}{left}{left}\r")
  expect screen.contains("WITHDRAWN  First sent") and not screen.contains("CURRENT  ")
}

test "an earlier wording that was restored and then corrected isn't called dropped" {
  var desk = desk_with([
    add(1, [port_shut, six_died]),
    replacement(2, none, [port_shut]),
    replacement(3, none, [port_shut, six_died]),
    correct(4, 3, 2, "Nobody died."),
  ])
  page = desk.press("\r{left.repeat(3)}{down}\r")
  expect page.contains("CORRECTED by piece 4\n EARLIER  First sent, piece 1\n {six_died}\n")
  expect not page.contains("DROPPED")
}

test "the selection follows its paragraph from one version to the next" {
  var desk = Desk.new()
  _ = desk.press("bank\r{down}{down}{left}")
  expect ui.highlighted_text(desk.render()).contains("The board voted")
}

test "bookmarking the printed version lists what has since been corrected or withdrawn" {
  screen = screen_after("\r{left.repeat(3)}b")
  expect screen.contains("Version 3 went to print. 2 paragraphs have changed since.")
  expect screen.contains("Paragraph 1  CORRECTED by piece 3 at 06:24: Hospital updates the count")
  expect screen.contains("printed Fire breaks out at Port Ansel grain terminal, two people hurt.")
  expect screen.contains("now Fire breaks out at Port Ansel grain terminal, five people hurt.")
  expect screen.contains("Paragraph 3  WITHDRAWN by piece 5")
  expect screen.contains("new The fire was under control") and not screen.contains("Ferries")
}

test "a correction is still called one after a replacement has carried it" {
  var desk = printed_desk(["two hurt", "roads shut"])
  _ = desk.press("{escape}c")
  screen =
    desk.receive([correct(2, 1, 1, "none hurt"), replacement(3, none, ["none hurt", "roads shut"])])
  expect screen.contains("Paragraph 1  CORRECTED by piece 2") and not screen.contains("REWORDED")
}

test "a correction is still shown after a replacement has dropped its paragraph" {
  var desk = printed_desk(["two hurt", "roads shut"])
  _ = desk.press("{escape}c")
  screen = desk.receive([correct(2, 1, 1, "none hurt"), replacement(3, none, ["roads shut"])])
  expect screen.contains("CORRECTED by piece 2") and screen.contains("DROPPED by piece 3")
  expect screen.contains("became none hurt")
}

test "the list says how much there is to fix, until the bookmark is moved or removed" {
  marked = "\r{left.repeat(3)}b{escape}"
  expect screen_after("{marked}{escape}").contains("HARBOUR-FIRE  ★ MAIN version 3, 2 to fix")

  ticked = "{marked}{ctrl_t} {down} {escape}"
  expect screen_after("{ticked}nb").contains("Version 6 went to print. All of it still stands.")
  expect not screen_after("{ticked}cx{escape}").contains("★")
}

test "the changes to an incomplete story come with a warning" {
  expect screen_after("rail\rb").contains("there may be more")
}

test "a story with no bookmark says how to make one" {
  expect screen_after("\rcx").contains("This story has no bookmark in MAIN.")
}

test "damaged lines are warned of on every screen, and Ctrl-R lists them" {
  var desk = Desk.new()
  desk.append(`{"story":"HARBOUR-FIRE","number":7,"kind":"correct","text":"x"}`)
  expect desk.render().text().contains("1 line of the feed couldn't be read")
  story = desk.press("\r")
  expect story.contains("couldn't be read") and story.contains("INCOMPLETE: missing piece 7")
  expect desk.press(ctrl_r).contains(`Line 14  a correction needs "piece" and "paragraph"`)
  expect desk.press(escape).contains("Ferries")
}

test "Tab lists only the stories that went to print" {
  marked = "\r{left.repeat(3)}b{escape}{escape}"
  screen = screen_after("{marked}\t")
  expect screen.contains("1 of 4 stories, printed only  1 printed story to fix")
  expect screen_after("{marked}\t\t").contains("4 of 4 stories")

  ticked = "{marked}{ctrl_t} {down} {escape}"
  expect screen_after("{ticked}\t\rcx{escape}").contains("No story matches.")
}

// `feed` replaces the file with that many of the demo's lines, so it both grows and shrinks.
type Step = press(Key) | feed(u8)

fn Desk.take_step(edit self, step: Step) -> Text {
  match step {
    :press(key) => @press(key.bytes)
    :feed(count) => {
      lines = demo_feed.split('\n').map(line => copy line)
      @state.set_feed(Feed.read(lines.first_items(Int(count) % lines.size).join("\n")))
      @render().text()
    }
  }
}

test "whatever is pressed, withdrawn text is only ever shown under its label" (keys: List<Key>) {
  var desk = Desk.new(size: (200, 60))
  for key in keys.first_items(40) {
    screen = desk.press(key.bytes)
    if screen.contains("watchman") or screen.contains("Transport minister") {
      expect desk.state.reading is not none or desk.state.checklist is not none
      expect screen.contains("WITHDRAWN by")
    }

    expect_labels(screen, ["watchman", "Transport"])
  }
}

// A row that has one of these words has to be directly below a WITHDRAWN label.
fn expect_labels(screen: Str, withdrawn: [Text]) {
  rows = screen.lines()
  for index, row in rows {
    if row.contains("Search:") or not row.words().any(word => withdrawn.has(word)) { continue }
    expect index > 0 and rows[index - 1].contains("WITHDRAWN")
  }
}

// Visits every page of every version of a story in which each text has its own first word. The
// story is already open when its later pieces arrive.
fn check_every_page(pieces: [Piece]) {
  var desk = Desk.new(feed_of("TREES", pieces[..1]), size: (100, 80))
  _ = desk.press("\r")
  desk.append(feed_of("TREES", pieces[1..]))
  dispatch = copy desk.state.feed.dispatches[0]

  // The story adds the later wordings of the paragraphs that were named.
  withdrawn =
    (named_texts(pieces) + dispatch.story.withdrawn.texts.keys()).map(text => copy text.cut(' ').0)
  newest = desk.press("")
  expect not newest.words().any(word => withdrawn.has(word))
  expect dispatch.story.current().all(wording => newest.contains(" {wording.text}"))

  for number in reverse 1..=dispatch.pieces.size {
    count = dispatch.version(number).paragraphs.size
    page = desk.press(up.repeat(count))
    expect page.contains("version {number} of")
    expect_labels(page, withdrawn)
    for _ in 0..count {
      wordings = desk.press("\r")
      expect wordings.contains("↑↓ scroll")
      expect_labels(wordings, withdrawn)
      _ = desk.press("{escape}{down}")
    }

    desk.forget_bookmarks()
    changes = desk.press("b")
    expect changes.contains("Version {number} went to print.")
    expect_labels(changes, withdrawn)
    expect_labels(desk.press(ctrl_t), withdrawn)
    _ = desk.press("{escape}{escape}{left}")
  }

  _ = desk.press(escape)
  for word in Word.all {
    list = desk.press("{escape}{word.name}")
    expect list.contains("1 of 1 story")
      == dispatch.story.current().any(each => each.text.contains(word.name))
    expect not list.lines()
      .any(row => not row.contains("Search:") and row.words().any(shown => withdrawn.has(shown)))
  }
}

test "in generated feeds, withdrawn text is on no page but directly below its label" (
  traffic: Traffic,
) {
  set_time_limit(120s)
  check_every_page(helpers.arrivals(traffic))
}

test "withdrawn text has its label as a sentence of a longer paragraph too" (traffic: Traffic) {
  set_time_limit(120s)
  check_every_page(with_joins(helpers.arrivals(traffic)))
}

test "a text with withdrawn sentences has its label once its paragraph is corrected or dropped" {
  later = each(correct(3, 1, 2, "fir"), replacement(3, 1, ["ash", "oak", "fir"]))
  first = add(1, ["ash", each("birch", "elm. ash")])
  check_every_page([first, correct(2, 1, 2, "cedar. ash"), later, withdraw_paragraph(4, 1, 1)])
}

test "withdrawn text has its label in a version that had already dropped it" {
  check_every_page([
    add(1, ["ash", "oak"]),
    replacement(2, none, ["oak"]),
    withdraw_paragraph(3, 1, 1),
  ])
}

test "withdrawn text has its label where a twin of it was corrected, or dropped" {
  later = each(correct(3, 2, 1, "elm"), replacement(3, 2, ["elm", "fir"]))
  check_every_page([add(1, ["ash"]), add(2, ["ash"]), later, withdraw(4, :piece(1))])
}

test "withdrawn text has its label once its piece is disputed" {
  check_every_page([add(1, ["ash"]), add(1, ["oak"]), withdraw(2, :piece(1))])
}

// Returns the number that follows each copy of `label`.
fn pieces_labeled(label: Str, text: Str) -> List<Int> {
  text.lines().flat_map(row => numbers_after("{label} by piece ", row))
}

// Returns the corrections to the other paragraphs in which a replacement restored one of these
// texts of `holder`. Each text is one word, so none is split or joined.
fn corrections_once_restored(
  texts: [Text],
  printed: Wording,
  holder: Paragraph,
  dispatch: Dispatch,
) -> List<Int> {
  var numbers = List<Int>()
  for other in dispatch.story.paragraphs.filter(each => each != holder) {
    restored = other.replaced_wordings().first_where(each => {
      each.address.piece > printed.address.piece
        and texts.has(each.text)
        and holder.wording_after(each.address.piece)?.text != each.text
    }) else continue

    for sent in dispatch.pieces {
      if sent.action is :correct(named, _)
          and named.piece >= restored.address.piece
          and other.is_corrected_by(sent.number) {
        numbers.push(sent.number)
      }
    }
  }

  numbers
}

test "each change names all its corrections since print, and the piece that reworded it" (
  traffic: Traffic,
) {
  set_time_limit(120s)
  check_named_pieces(traffic)
}

test "so it does if its text is sent again after the whole story was withdrawn" {
  check_named_pieces([
    (:correct(1, 2, :fir), none),
    (:withdraw_story, none),
    (:replace(none, :fir, :birch), none),
    (:correct(4, 2, :elm), none),
  ])
}

fn check_named_pieces(traffic: Traffic) {
  var desk = Desk.new(feed_of("TREES", helpers.arrivals(traffic)), size: (100, 120))
  dispatch = copy desk.state.feed.dispatches[0]
  _ = desk.press("\r")
  for number in reverse 1..=dispatch.pieces.size {
    desk.forget_bookmarks()
    screen = desk.press("b")
    for index, printed in dispatch.version(number).current() {
      (_, some(rest)) = screen.cut_text("Paragraph {index + 1}  ") else continue
      labels = rest.cut_text("printed").0
      holder =
        dispatch.story.paragraphs.first_where(each => each.wordings().has(printed)) else continue
      since = holder.wordings().filter(each => each.address.piece >= printed.address.piece)
      own = since[1..].filter(each => each.origin is :correction)
      texts = [printed.text] + own.map(each => each.text)
      elsewhere = corrections_once_restored(texts, printed, holder, dispatch)
      expect pieces_labeled("CORRECTED", labels)
        == (own.map(each => Int(each.address.piece)) + elsewhere).sorted()

      // The text that stands comes from the piece after the last one that said something else.
      other = since.find_last_where(each => each.text != since[since.size - 1].text)
      for named in pieces_labeled("REWORDED", labels) {
        expect other is some(at) and since[at + 1].address.piece == named
      }
    }

    _ = desk.press("{escape}{left}")
  }
}

// Returns the numbers in the phrase that follows `before`, such as "2, 5-7".
fn numbers_after(before: Str, screen: Str) -> List<Int> {
  (_, some(rest)) = screen.cut_text(before) else return []
  var numbers = List<Int>()
  for part in rest[..rest.skip(0, ascii_set("0123456789-, "))].split(',') {
    ends = part.trim().split('-').filter_map(digits => digits.to_int())
    for number in ends[0]..=ends[ends.size - 1] { numbers.push(number) }
  }

  numbers
}

test "the list and each page of a story name its missing and disputed pieces" (traffic: Traffic) {
  pieces = helpers.arrivals(traffic)
  var missing = List<Int>(), disputed = List<Int>()
  for number in 1..=(pieces.map(each => each.number).max() else 0) {
    copies = Set.of(pieces.filter(each => each.number == number and each.action is not :unreadable))
    if copies.is_empty() { missing.push(number) }
    if copies.size > 1 { disputed.push(number) }
  }

  var desk = Desk.new(feed_of("TREES", pieces), size: (200, 60))
  after_drop = desk.state.feed.dispatches[0].story.after_drop
  for keys in ["", "\r", "\r", "{escape}b"] {
    screen = desk.press(keys)
    expect screen.contains("INCOMPLETE") == (missing.size + disputed.size > 0)
    expect numbers_after("missing piece ", screen) == missing
    expect numbers_after("conflicting copies of piece ", screen) == disputed

    check = screen.lines().filter(row => row.contains("A rewrite of it may still stand")).join("")
    if desk.state.reading is not none { expect numbers_after("CHECK: piece ", check) == after_drop }
  }
}

test "whatever a story says CHECK for, so do its row, its star and its changes" (
  traffic: Traffic,
  steps_back: u8,
  name_size: u8,
) {
  set_time_limit(120s)
  name = "QUAY" + "-".repeat(Int(name_size))
  var desk = Desk.new(feed_of(name, helpers.arrivals(traffic)), size: (80, 24))
  newest = desk.press("\r")
  (says_check, is_incomplete) = (newest.contains("CHECK"), newest.contains("INCOMPLETE"))

  changes = desk.press(left.repeat(Int(steps_back) % 4) + "b")
  is_sound = not says_check and not changes.contains("changed since")
  expect changes.contains("there may be more") == (says_check or is_incomplete)
  expect changes.contains("All of it still stands") == is_sound
  expect desk.has_green_star() == is_sound

  list = desk.press(escape.repeat(2))
  expect list.contains("CHECK") == says_check and list.contains("INCOMPLETE") == is_incomplete
  expect desk.has_green_star() == is_sound
}

test "no keys, feed changes or screen size make it panic" (
  steps: List<Step>,
  columns: u8,
  rows: u8,
) {
  // A feed that began whole would never change.
  var desk = Desk.new(each(demo_feed, demo_feed.cut('\n').0), size: (Int(columns), Int(rows) / 4))
  for step in steps.first_items(40) { _ = desk.take_step(step) }
}
