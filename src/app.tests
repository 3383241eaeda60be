// Following a feed that grows, or that loses pieces.
import extra/term_ui as ui
import ./desks { Desk, ctrl_n, ctrl_r, ctrl_t, desk_with, down, escape, left }
import ./helpers { demo_feed }
import ./piece { Piece }

const bank_killed =
  `{"story":"CENTRAL-BANK","number":4,"kind":"withdraw","time":"2027-01-08T08:00:00Z"}`

test "a withdrawal reaches a story that's open" {
  var desk = Desk.new()
  expect desk.press("bank\r").contains("The crown rose")
  desk.append(bank_killed)
  screen = desk.press("")
  expect screen.contains("A new version has arrived.") and not screen.contains("The crown rose")
}

test "an earlier version stays open as the feed grows, and is marked afresh" {
  var desk = Desk.new()
  _ = desk.press("bank\r{left}")
  desk.append(bank_killed)
  screen = desk.press("")
  expect screen.contains("version 2 of 4") and screen.contains("WITHDRAWN by piece 4")
}

test "the list of changes grows with the feed" {
  var desk = Desk.new()
  _ = desk.press("bank\rb")
  desk.append(bank_killed)
  expect desk.press("").contains("3 paragraphs have changed")
}

test "the selection stays on its story when the list is reordered" {
  var desk = Desk.new()
  _ = desk.press(down)
  desk.append(bank_killed)
  expect ui.highlighted_text(desk.render()).contains("RAIL-STRIKE")
}

test "a story that leaves the feed is closed" {
  // Only a story with no readable piece can leave.
  var desk = desk_with([Piece { number: 1, action: :unreadable }])
  _ = desk.press("\r\r")
  desk.state.set_feed(Feed.read([]))
  expect desk.press("").contains("QUAY is no longer in the feed.")
}

// `cut` leaves a line's story and number, and `retime` changes only when it was sent.
type Damage = remove | cut | reword | rename | retime | repeat | move_to_end

fn Damage.apply(self, edit lines: List<Text>, at: Size) {
  line = copy lines[at]
  match self {
    :remove => _ = lines.remove(at)
    :cut => lines[at] = line.cut_text(`"kind"`).0
    :reword => lines[at] = line.replace("the", "a")
    :rename => lines[at] = line.replace("RAIL-STRIKE", "HARBOUR-FIRE")
    :retime => lines[at] = line.replace("T06:", "T09:")
    :repeat => lines.push(line)
    :move_to_end => lines.push(lines.remove(at))
  }
}

fn readable_pieces(feed: Feed) -> Set<(Text, Piece)> {
  Set.of(
    feed.dispatches.flat_map(
      dispatch => dispatch.pieces
        .filter(each => each.action is not :unreadable)
        .map(each => (dispatch.name, each))
    )
  )
}

test "each file is followed if it has every piece so far, and otherwise every screen warns" (
  files: List<List<(Damage, u8)>>,
) {
  set_time_limit(120s)
  var desk = Desk.new([], size: (80, 24)), expected = Feed.read([])
  for damages in files.first_items(4) {
    var lines = demo_feed.utf8_lossy().lines().map(line => copy line)
    for (damage, pick) in damages.first_items(3) {
      damage.apply(edit lines, Int(pick) % lines.size)
    }

    file = Feed.read(lines.join("\n"))
    has_lost = not readable_pieces(file).has_all(readable_pieces(expected))
    if not has_lost { expected = file }

    desk.state.set_feed(file)
    expect desk.state.feed.dispatches == expected.dispatches
    for keys in [escape.repeat(5), "\r", "\r", "{escape}c", ctrl_t, ctrl_r, ctrl_n] {
      screen = desk.press(keys)
      for phrase in [
        "has lost pieces",
        "nothing new is being shown",
        "Starting again will read it",
      ] {
        expect screen.contains(phrase) == has_lost
      }
    }
  }
}
