import ./desks {
  Desk, Key, ctrl_r, ctrl_t, desk_with, down, escape, left, printed_desk, right, screen_after, up,
}
import ./feed { Feed }
import ./helpers {
  Traffic, add, arrest, correct, demo_feed, feed_of, fire, numbers_after, port_shut, replacement,
  six_died,
}

test "the list shows each story's lead as it now stands" {
  screen = screen_after("")
  expect screen.contains("07:26  HARBOUR-FIRE") and screen.contains("five people hurt")
  expect screen.contains("RAIL-STRIKE  INCOMPLETE: missing piece 2")
  expect screen.contains("[Withdrawn]") and not screen.contains("Transport minister")
}

test "typing narrows the list, and Esc clears it" {
  screen = screen_after("windows")
  expect screen.contains("1 of 4 stories")
    and screen.contains("…have been told to keep their windows")
  expect screen_after("windows{escape}").contains("4 of 4 stories")
}

test "withdrawn text can't be found" {
  expect screen_after(each("watchman", "transport")).contains("No story matches.")
}

test "the arrows move the selection while the search box has the keys" {
  var desk = Desk.new()
  _ = desk.press(down)
  expect ui.highlighted_text(desk.render()).contains("RAIL-STRIKE")
}

test "an empty feed says so" {
  var desk = Desk.new([])
  expect desk.press("\r").contains("The feed has no stories.")
}

test "a story opens as it stands, with a mark where text was withdrawn" {
  screen = screen_after("\r")
  expect screen.contains("five people hurt") and not screen.contains("two people hurt")
  expect screen.contains("Withdrawn by piece 5") and not screen.contains("watchman")
}

test "an open story names its missing piece" {
  expect screen_after("rail\r").contains("INCOMPLETE: missing piece 2")
}

test "a paragraph opens into its wordings, the newest first" {
  (newer, some(older)) = screen_after("\r\r").cut_text("EARLIER") else panic("there's no history")
  expect newer.contains("CURRENT") and newer.contains("Hospital updates the count")
  expect newer.contains("five people hurt") and older.contains("two people hurt")
}

test "a withdrawn paragraph's wordings are labeled, and none is current" {
  screen = screen_after("\r{down}{down}{down}{up}\r")
  expect screen.contains("WITHDRAWN  First sent, piece 2") and screen.contains("watchman")
  expect screen.contains("nobody has been arrested") and not screen.contains("CURRENT")
}

test "Esc goes back a screen at a time, and the search is kept" {
  expect screen_after("fire\r\r{escape}").contains("Ferries")
  expect screen_after("fire\r\r{escape}{escape}").contains("Search: fire")
}

test "a feed's control characters never reach the terminal" {
  var desk =
    Desk.new(`{"story":"A\u001b[2J","number":1,"kind":"add","paragraphs":["\u001b[2J\u202e"]}`)
  for keys in ["", "\r", "\r"] {
    screen = desk.press(keys)
    expect screen.contains("[2J")
      and not screen.contains("\x1b")
      and not screen.contains("\u{202e}")
  }
}

test "the arrows step through the versions, and stop at each end" {
  expect screen_after("\r{right}").contains("version 6 of 6")
  expect screen_after("\r{left.repeat(9)}{right}").contains("version 2 of 6")
  expect not screen_after("\r{left}{left}n").contains("EARLIER VERSION")
}

test "an earlier version says so, and marks what no longer stands" {
  screen = screen_after("\r{left.repeat(3)}")
  expect screen.contains("EARLIER VERSION, NOT CURRENT") and screen.contains("missing piece 3")
  expect screen.contains("CORRECTED by piece 3") and screen.contains("two people hurt")
  expect screen.contains("WITHDRAWN by piece 5") and screen.contains("watchman")
}

test "an earlier version doesn't mark a wording that the wire has gone back to" {
  var desk = desk_with([add(1, [fire]), correct(2, 1, 1, arrest), correct(3, 1, 1, fire)])
  expect not desk.press("\r{left}{left}").contains("CORRECTED")
}

test "an earlier version doesn't call a wording current if it has since been withdrawn" {
  screen = screen_after("\r{down}{down}{left}{left}\r")
  expect screen.contains("WITHDRAWN  First sent") and not screen.contains("CURRENT  ")
}

test "an earlier wording that was restored and then corrected isn't called dropped" {
  var desk = desk_with([
    add(1, [port_shut, six_died]),
    replacement(2, none, [port_shut]),
    replacement(3, none, [port_shut, six_died]),
    correct(4, 3, 2, "Nobody died."),
  ])
  page = desk.press("\r{left.repeat(3)}{down}\r")
  expect page.contains("CORRECTED by piece 4\n EARLIER  First sent, piece 1\n {six_died}\n")
  expect not page.contains("DROPPED")
}

test "the selection follows its paragraph from one version to the next" {
  var desk = Desk.new()
  _ = desk.press("bank\r{down}{down}{left}")
  expect ui.highlighted_text(desk.render()).contains("The board voted")
}

test "bookmarking the printed version lists what has since been corrected or withdrawn" {
  screen = screen_after("\r{left.repeat(3)}b")
  expect screen.contains("Version 3 went to print. 2 paragraphs have changed since.")
  expect screen.contains("Paragraph 1  CORRECTED by piece 3 at 06:24: Hospital updates the count")
  expect screen.contains("printed Fire breaks out at Port Ansel grain terminal, two people hurt.")
  expect screen.contains("now Fire breaks out at Port Ansel grain terminal, five people hurt.")
  expect screen.contains("Paragraph 3  WITHDRAWN by piece 5")
  expect screen.contains("new The fire was under control") and not screen.contains("Ferries")
}

test "a correction is still called one after a replacement has carried it" {
  var desk = printed_desk(["two hurt", "roads shut"])
  _ = desk.press("{escape}c")
  screen =
    desk.receive([correct(2, 1, 1, "none hurt"), replacement(3, none, ["none hurt", "roads shut"])])
  expect screen.contains("Paragraph 1  CORRECTED by piece 2") and not screen.contains("REWORDED")
}

test "a correction is still shown after a replacement has dropped its paragraph" {
  var desk = printed_desk(["two hurt", "roads shut"])
  _ = desk.press("{escape}c")
  screen = desk.receive([correct(2, 1, 1, "none hurt"), replacement(3, none, ["roads shut"])])
  expect screen.contains("CORRECTED by piece 2") and screen.contains("DROPPED by piece 3")
  expect screen.contains("became none hurt")
}

test "the list says how much there is to fix, until the bookmark is moved or removed" {
  marked = "\r{left.repeat(3)}b{escape}"
  expect screen_after("{marked}{escape}").contains("HARBOUR-FIRE  ★ MAIN version 3, 2 to fix")

  ticked = "{marked}{ctrl_t} {down} {escape}"
  expect screen_after("{ticked}nb").contains("Version 6 went to print. All of it still stands.")
  expect not screen_after("{ticked}cx{escape}").contains("★")
}

test "the changes to an incomplete story come with a warning" {
  expect screen_after("rail\rb").contains("there may be more")
}

test "a story with no bookmark says how to make one" {
  expect screen_after("\rcx").contains("This story has no bookmark in MAIN.")
}

test "damaged lines are warned of on every screen, and Ctrl-R lists them" {
  var desk = Desk.new()
  desk.append(`{"story":"HARBOUR-FIRE","number":7,"kind":"correct","text":"x"}`)
  expect desk.render().text().contains("1 line of the feed couldn't be read")
  story = desk.press("\r")
  expect story.contains("couldn't be read") and story.contains("INCOMPLETE: missing piece 7")
  expect desk.press(ctrl_r).contains(`Line 14  a correction needs "piece" and "paragraph"`)
  expect desk.press(escape).contains("Ferries")
}

test "Tab lists only the stories that went to print" {
  marked = "\r{left.repeat(3)}b{escape}{escape}"
  screen = screen_after("{marked}\t")
  expect screen.contains("1 of 4 stories, printed only  1 printed story to fix")
  expect screen_after("{marked}\t\t").contains("4 of 4 stories")

  ticked = "{marked}{ctrl_t} {down} {escape}"
  expect screen_after("{ticked}\t\rcx{escape}").contains("No story matches.")
}

// `feed` replaces the file with that many of the demo's lines, so it both grows and shrinks.
type Step = press(Key) | feed(u8)

fn Desk.take_step(edit self, step: Step) -> Text {
  match step {
    :press(key) => @press(key.bytes)
    :feed(count) => {
      lines = demo_feed.split('\n').map(line => copy line)
      @state.set_feed(Feed.read(lines.first_items(Int(count) % lines.size).join("\n")))
      @render().text()
    }
  }
}

test "the list and each page of a story name its missing and disputed pieces" (traffic: Traffic) {
  pieces = helpers.arrivals(traffic)
  var missing = List<Int>(), disputed = List<Int>()
  for number in 1..=(pieces.map(each => each.number).max() else 0) {
    copies = Set.of(pieces.filter(each => each.number == number and each.action is not :unreadable))
    if copies.is_empty() { missing.push(number) }
    if copies.size > 1 { disputed.push(number) }
  }

  var desk = Desk.new(feed_of("TREES", pieces), size: (200, 60))
  after_drop = desk.state.feed.dispatches[0].story.after_drop
  for keys in ["", "\r", "\r", "{escape}b"] {
    screen = desk.press(keys)
    expect screen.contains("INCOMPLETE") == (missing.size + disputed.size > 0)
    expect numbers_after("missing piece ", screen) == missing
    expect numbers_after("conflicting copies of piece ", screen) == disputed

    check = screen.lines().filter(row => row.contains("A rewrite of it may still stand")).join("")
    if desk.state.reading is not none { expect numbers_after("CHECK: piece ", check) == after_drop }
  }
}

test "whatever a story says CHECK for, so do its row, its star and its changes" (
  traffic: Traffic,
  steps_back: u8,
  name_size: u8,
) {
  set_time_limit(120s)
  name = "QUAY" + "-".repeat(Int(name_size))
  var desk = Desk.new(feed_of(name, helpers.arrivals(traffic)), size: (80, 24))
  newest = desk.press("\r")
  (says_check, is_incomplete) = (newest.contains("CHECK"), newest.contains("INCOMPLETE"))

  changes = desk.press(left.repeat(Int(steps_back) % 4) + "b")
  is_sound = not says_check and not changes.contains("changed since")
  expect changes.contains("there may be more") == (says_check or is_incomplete)
  expect changes.contains("All of it still stands") == is_sound
  expect desk.has_green_star() == is_sound

  list = desk.press(escape.repeat(2))
  expect list.contains("CHECK") == says_check and list.contains("INCOMPLETE") == is_incomplete
  expect desk.has_green_star() == is_sound
}

test "no keys, feed changes or screen size make it panic" (
  steps: List<Step>,
  columns: u8,
  rows: u8,
) {
  // A feed that began whole would never change.
  var desk = Desk.new(each(demo_feed, demo_feed.cut('\n').0), size: (Int(columns), Int(rows) / 4))
  for step in steps.first_items(40) { _ = desk.take_step(step) }
}
