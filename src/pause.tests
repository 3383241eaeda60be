// Keys that wait on a read or a save. main.tests has those that need keyboard.stet too.
import ./desks {
  Desk, Key, ctrl_n, ctrl_t, desk_with, down, escape, left, list_keys, pick_key, printed_desk,
  right,
}
import ./helpers { Traffic, add, correct, feed_of, fire, withdraw_paragraph }

test "keys that were waiting when the feed changed tick only what had been on the screen" {
  var desk = printed_desk()
  _ = desk.receive([correct(2, 1, 2, "Two were hurt.")])
  unseen = [correct(3, 1, 2, "Three were hurt."), withdraw_paragraph(4, 1, 3)]
  desk.append(feed_of("QUAY", unseen))
  _ = desk.render()
  desk.session.advance(each(0s, 600ms))  // how long the feed took to read
  _ = desk.press(each(" ", "\t  "))
  expect desk.items() == ["QUAY  MAIN  Paragraph 3", "QUAY  MAIN  Paragraph 2  CHANGED AGAIN"]
}

test "keys that were waiting move among the fixes that had been on the screen" {
  var desk = printed_desk()
  _ = desk.receive([correct(2, 1, 2, "Two were hurt.")])
  _ = desk.receive([correct(3, 1, 3, "Nobody was arrested.")])
  unseen = [withdraw_paragraph(4, 1, 3), withdraw_paragraph(5, 1, 1)]
  desk.append(feed_of("QUAY", unseen))
  expect desk.render().text().contains("3 open fixes")

  // Paragraph 2 was the first, and is now the last.
  _ = desk.press(each(down, Key.page_down.bytes, Key.end.bytes) + " ")
  expect desk.selection() == "QUAY  MAIN  Paragraph 3  CHANGED AGAIN"
}

test "a Page Down that was waiting reaches the end of a list that has since lost a row" {
  var desk = printed_desk()
  _ = desk.receive([helpers.withdraw(3, :story)])
  desk.append(feed_of("QUAY", [helpers.withdraw(2, :story)]))

  // The last row was the story that may have more, which can't be ticked.
  expect desk.press("{Key.page_down.bytes} ").contains("3 open fixes")
}

test "a Space that was waiting ticks nothing new, though the read closed a paragraph's wordings" {
  var desk = printed_desk()
  _ = desk.receive([correct(2, 1, 1, "It began in a shed.")])
  _ = desk.press("\r\r")
  expect desk.state.reading?.live.page == :wordings
  desk.append(feed_of("QUAY", [add(1, ["A rival flash."]), add(2, [fire])]))
  expect desk.state.reading?.live.page == :text
  expect desk.press("{escape} ").contains("Paragraph 1  CHANGED AGAIN")
}

test "keys that wait on my own bookmark find its fixes in the list" {
  var desk = printed_desk()
  _ = desk.receive([correct(2, 1, 2, "Two were hurt.")])
  _ = desk.press("{ctrl_n}web\r" + each("\r", escape))
  _ = desk.press("{left}b{ctrl_t}{down} ")
  expect desk.items() == ["QUAY  MAIN  Paragraph 2", "QUAY  WEB  Paragraph 2  DONE"]
}

test "keys that wait on my own save don't tick a colleague's fix that it brought" {
  var desk = printed_desk(), colleague = printed_desk()
  _ = desk.receive([correct(2, 1, 2, "Two were hurt.")])
  _ = colleague.press("{ctrl_n}city\r{escape}b")
  desk.saved = colleague.saved
  _ = desk.press(" {escape}{ctrl_t} ")
  expect desk.items() == ["QUAY  CITY  Paragraph 2", "QUAY  MAIN  Paragraph 2"]
}

// The first four hide the done fixes, and leave the list or return to it.
const fixes_keys: List<Key> = [Key.tab, :enter, :escape, :fixes] + list_keys

type Typing = List<u8> where it.size <= 6

fn bytes_of(typing: Typing) -> Text { typing.map(pick => pick_key(fixes_keys, pick)).join("") }

test "keys that wait on a read make the ticks that they would have made just before it" (
  traffic: Traffic,
  already: u8,
  before: Typing,
  waiting: Typing,
) {
  set_time_limit(120s)
  pieces = helpers.arrivals(traffic)
  seen = 1 + Int(already) % pieces.size
  var saves = List<Bookmarks>()
  for is_late in [false, true] {
    var desk = desk_with(pieces[..1])
    _ = desk.press("\rb{escape}{ctrl_t}")
    _ = desk.receive(pieces[1..seen])
    _ = desk.press(bytes_of(before))
    if is_late {
      page = desk.state.reading?.live.page
      desk.append(feed_of("QUAY", pieces[seen..]))

      // A paragraph's wordings close if it goes, so it takes one Esc fewer to reach the fixes.
      if desk.state.reading?.live.page != page { return }
    }

    _ = desk.press("{bytes_of(waiting)}{ctrl_t} ")
    saves.push(desk.saved)
  }

  expect saves[0] == saves[1]
}

// The ways to choose a version of the only story.
table Choice    | keys: Text {
  back          | left
  forward       | right
  newest        | "n"
  reopen        | escape.repeat(3) + "\r"
  open_from_fix | ctrl_t + "\r"
  visit_fixes   | ctrl_t + escape
}

type Choices = List<Choice> where it.size <= 4

test "keys that wait on a read bookmark what they would have just before it" (
  traffic: Traffic,
  already: u8,
  before: Choices,
  waiting: Choices,
) {
  set_time_limit(120s)
  pieces = helpers.arrivals(traffic)
  seen = 1 + Int(already) % pieces.size
  var saves = List<Bookmarks>()
  for is_late in [false, true] {
    var desk = desk_with(pieces[..1])
    _ = desk.press("\rb{escape}{ctrl_n}web\r")
    _ = desk.receive(pieces[1..seen])
    _ = desk.press(before.map(each => each.keys).join(""))
    if is_late { desk.append(feed_of("QUAY", pieces[seen..])) }
    _ = desk.press(waiting.map(each => each.keys).join("") + "b")
    saves.push(desk.saved)
  }

  expect saves[0] == saves[1]
}

test "a b that waits on a read doesn't bookmark a story that came with it" {
  var desk = Desk.new([])
  desk.append(feed_of("QUAY", [add(1, [fire])]))
  expect desk.press("\rb").contains("NOT SAVED: This story arrived while the screen was paused.")
  expect desk.saved.stories.is_empty()
  expect desk.press("b").contains("Version 1 went to print.")
}
