import random
import ./desks { Desk }
import ./helpers { Traffic, add, demo_feed }

const flash = `{"story":"A","number":1,"kind":"flash","paragraphs":["one"]}`

fn dispatch_in(feed: Feed, name: Str) -> Dispatch { feed.find(name) else panic("no such story") }

test "stories are listed with the most recent first, and those with no time last" {
  feed = Feed.read(concat([flash, "\n", demo_feed]))
  expect feed.dispatches.map(dispatch => dispatch.name)
    == ["HARBOUR-FIRE", "RAIL-STRIKE", "CENTRAL-BANK", "MINISTER-RESIGNS", "A"]
  expect feed.damaged.is_empty()
}

test "shuffling and repeating a feed's lines changes no story" (seed: u64) {
  resent = demo_feed.replace("T06:", "T09:")
  var lines = concat([demo_feed, resent]).split('\n').map(line => copy line), rng = random.new(seed)
  rng.shuffle(edit lines)
  shuffled = Feed.read(lines.join("\n"))
  expect shuffled.dispatches.map(each => (each.name, each.story, each.notes))
    == Feed.read(demo_feed).dispatches.map(each => (each.name, each.story, each.notes))
}

test "a byte-order mark, CR LF and blank lines are accepted" {
  feed = Feed.read("\u{feff}{flash}\r\n\r\n{flash}")
  expect feed.damaged.is_empty() and dispatch_in(feed, "A").pieces.size == 1
}

test "damaged lines are listed, and the rest is read" {
  feed = Feed.read(concat([flash, "\n\nstatic\n", `{"story":"A","number":2,"kind":"kill"}`]))
  expect feed.damaged.map(line => line.line_number) == [3, 4]
  expect dispatch_in(feed, "A").story.missing.map(gap => (gap.first, gap.last)) == [(2, 2)]
}

test "a last piece that's cut short leaves its story incomplete" {
  feed = Feed.read(concat([flash, "\n", `{"story":"A","number":2,"kind":"withdraw","reason":"Fa`]))
  expect dispatch_in(feed, "A").story.missing.map(gap => (gap.first, gap.last)) == [(2, 2)]
}

test "a withdrawal whose reason is null is obeyed" {
  feed =
    Feed.read(concat([flash, "\n", `{"story":"A","number":2,"kind":"withdraw","reason":null}`]))
  expect dispatch_in(feed, "A").story.current().is_empty() and feed.damaged.is_empty()
}

test "a withdrawal whose time can't be read is obeyed, with no warning" {
  feed = Feed.read(concat([
    helpers.feed_of("A", [add(1, [helpers.fire, helpers.arrest])]),
    `{"story":"A","number":2,"kind":"withdraw","piece":1,"paragraph":2,"time":`,
    each(`"2027-01-08T10:00:00"`, "7"),
    "}",
  ]))
  story = dispatch_in(feed, "A").story
  expect story.current().map(wording => wording.text) == [helpers.fire]
  expect story.is_complete() and feed.damaged.is_empty()
}

test "a version has what had arrived, and not a correction that came late" {
  fire = dispatch_in(Feed.read(demo_feed), "HARBOUR-FIRE")
  expect fire.pieces.map(each => each.number) == [1, 2, 4, 3, 5, 6]
  expect fire.version(3).current()[0].text.ends_with("two people hurt.")
  expect fire.version(4).current()[0].text.ends_with("five people hurt.")
  expect fire.version(6) == fire.story
}

test "each story gets its own pieces, however the lines are mixed and repeated" (
  a: Traffic,
  b: Traffic,
  seed: u64,
) {
  sent = [("A", helpers.arrivals(a)), ("B", helpers.arrivals(b))]
  contents = sent.map(((name, pieces)) => helpers.feed_of(name, pieces)).join("")
  var lines = contents.repeat(2).lines().map(line => copy line), rng = random.new(seed)
  rng.shuffle(edit lines)
  feed = Feed.read(lines.join("\n"))
  for (name, pieces) in sent {
    dispatch = dispatch_in(feed, name)
    expect Set.of(dispatch.pieces) == Set.of(pieces) and dispatch.pieces.size == Set.of(pieces).size
    expect dispatch.story == Story.assemble(pieces)
  }
}

test "a withdrawal is obeyed though its reason can't be read" {
  reason = each("7", `{"code":"KILL"}`)
  lines = helpers.feed_of("QUAY", [add(1, [helpers.fire, helpers.six_hurt, helpers.arrest])])
    + `{"story":"QUAY","number":2,"kind":"withdraw","piece":1,"paragraph":3,"reason":`
    + "{reason}}"
  var desk = Desk.new(lines, size: (80, 24))
  screen = desk.press("\r")
  expect desk.open_text() == [helpers.fire, helpers.six_hurt]
  expect not screen.contains("INCOMPLETE") and not screen.contains("couldn't be read")
}
