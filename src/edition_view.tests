import ./desks { Desk, ctrl_n, ctrl_r, escape, left }

test "a name that's typed over a story sets the edition, and does nothing else" {
  var desk = Desk.new(size: (80, 24))
  before = desk.press(each("", "bank", "\r{left}", "\r\r", ctrl_r))
  expect desk.press("{ctrl_n}bbq-x2\r") == before.replace("edition MAIN", "edition BBQ-X2")
  expect desk.state.edition == "BBQ-X2"
  expect desk.saved.stories.is_empty() and not desk.session.has_quit()
}

test "the list and every page of a story name the edition" {
  var desk = Desk.new(size: (80, 24))
  expect desk.press("{ctrl_n}web\r" + each("", "\r", "\r\r", "\rc", "\rb")).contains("edition WEB")
}

test "any other name is refused with a reason, and Esc leaves the edition as it was" {
  var desk = Desk.new(size: (80, 24))
  before = desk.press(each("fire", "\rb"))
  refusal = desk.press(ctrl_n + each("", "abcdefghijklm", "late city", "x!") + "\r")
  expect refusal.contains("Change to edition:") and refusal.contains("1 to 12 characters")
  expect desk.press(escape) == before
}

test "the editions in use are those with a bookmark, and mine" {
  var desk = Desk.new(size: (80, 24))
  _ = desk.press("{ctrl_n}web\r\rb{escape}{ctrl_n}late\rbx{ctrl_n}city\r")
  expect desk.press(ctrl_n).contains("In use: CITY, WEB\n")
}
