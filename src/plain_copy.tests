import ./desks { Desk, left }
import ./helpers {
  Traffic, add, arrest, correct, feed_of, fire, named_texts, port_shut, replacement, roads_shut,
  six_died, six_hurt, vale, with_joins, withdraw_paragraph,
}
import ./piece { Piece }
import ./reading { Reading }

fn copy_of(pieces: [Piece], version: Int) -> PlainCopy {
  var open = Reading.new(helpers.dispatch_of(pieces))
  open.show_version(version)
  PlainCopy.new(open.shown, open.dispatch)
}

test "a copy has the current paragraphs, with no tags or placeholders" {
  pieces = [
    add(1, [fire, arrest, six_hurt]),
    add(2, ["Roads are shut.", "Gulls circled overhead."]),
    correct(3, 1, 3, "Two were hurt."),
    withdraw_paragraph(4, 1, 2),
    replacement(5, 2, ["Roads are shut today."]),
    add(6, ["{arrest} He is 41."]),
  ]
  expect copy_of(pieces, 6).text()
    == "QUAY, version 6 of 6\n\n{fire}\n\nTwo were hurt.\n\nRoads are shut today.\n"
}

test "a paragraph is one line, and keeps what only looks like a tag" {
  line_break = each("\n", "\r\n", "\n\n", "\u{85}", "\u{2028}", "\u{2029}", "\x0b", "\x0c")
  expect copy_of([add(1, ["#1 The sum{line_break}was [corrected]"])], 1).text()
    == "QUAY, version 1 of 1\n\n#1 The sum was [corrected]\n"
}

test "an earlier version has its own wordings, and its heading says that it isn't current" {
  expect copy_of([add(1, [six_hurt]), correct(2, 1, 1, "Two were hurt.")], 1).text()
    == "QUAY, version 1 of 2\nEARLIER VERSION, NOT CURRENT\n\nSix were hurt.\n"
}

test "the heading names the missing and disputed pieces" {
  pieces = [add(1, [fire]), add(3, [six_hurt]), add(3, [arrest])]
  expect copy_of(pieces, 3).heading
    == ["QUAY, version 3 of 3", "INCOMPLETE: missing piece 2; conflicting copies of piece 3"]
}

test "the heading says CHECK if the story does" {
  pieces = [add(1, [fire]), correct(2, 1, 5, six_hurt)]
  expect copy_of(pieces, 2).heading
    == ["QUAY, version 2 of 2", "CHECK: piece 2 names text that was never sent"]
}

test "the heading has every warning, in order" {
  pieces = [
    add(1, ["{port_shut} {six_died}", vale]),
    replacement(2, none, [port_shut, six_died]),
    correct(3, 1, 1, "{port_shut} Nobody died."),
    withdraw_paragraph(4, 1, 2),
    correct(5, 2, 9, roads_shut),
    add(7, ["Ferries are suspended."]),
  ]
  expect copy_of(pieces, 6).heading == [
    "QUAY, version 6 of 6",
    "INCOMPLETE: missing piece 6",
    "CHECK: piece 5 names text that was never sent",
    "CHECK: piece 4 corrects or withdraws dropped text. A rewrite of it may still stand.",
    "CHECK: piece 3 corrects text that was split, so another part may still stand.",
  ]
}

test "the newest version leaves out a held paragraph, with no warning" {
  pieces = [add(1, [port_shut, vale]), withdraw_paragraph(2, 1, 2), add(3, ["{roads_shut} {vale}"])]
  expect copy_of(pieces, 3).text() == "QUAY, version 3 of 3\n\n{port_shut}\n"
}

test "an earlier version leaves out what has since been withdrawn, and says so" {
  expect copy_of([add(1, [fire, arrest]), withdraw_paragraph(2, 1, 2)], 1).text()
    == "QUAY, version 1 of 2\nEARLIER VERSION, NOT CURRENT\n"
      + "LEFT OUT: 1 paragraph since withdrawn or held\n\n{fire}\n"
}

test "so it does if the text was withdrawn from a twin, whatever became of its own paragraph" {
  text = each(arrest, "{arrest} He is 41.")
  later = each(add(4, [six_hurt]), correct(4, 1, 2, six_hurt), replacement(4, 1, [fire]))
  made = copy_of([add(1, [fire, text]), add(2, [arrest]), withdraw_paragraph(3, 2, 1), later], 1)
  expect made.paragraphs == [fire] and made.left_out == 1
}

test "so it does if the paragraph was withdrawn in a later wording" {
  pieces = [add(1, [fire, arrest]), correct(2, 1, 2, "Vale was held."), withdraw_paragraph(3, 2, 1)]
  expect copy_of(pieces, 1).paragraphs == [fire]
}

test "an earlier version keeps a paragraph that has only been dropped" {
  made = copy_of([add(1, [fire, arrest]), replacement(2, none, [fire])], 1)
  expect made.paragraphs == [fire, arrest] and made.left_out == 0
}

test "a twin that has only been corrected is kept, though the other's paragraph was withdrawn" {
  pieces = [
    add(1, [six_hurt, six_hurt]),
    correct(2, 1, 1, "Two were hurt."),
    correct(3, 1, 2, "Nine were hurt."),
    withdraw_paragraph(4, 3, 1),
  ]
  made = copy_of(pieces, 1)
  expect made.paragraphs == [six_hurt] and made.left_out == 1
}

test "withdrawn text isn't saved when it's sent again with other quotes, stops or a dateline" {
  (quoted, french, urdu) =
    (`"He told me, 'Vale lit the fire.' "`, "« Vale a mis le feu. »", "ویل نے آگ لگائی۔")
  (withdrawn, added): (Text, Text) = each(
    (quoted, "{quoted} Roads are shut."),
    (french, "{french} Roads are shut."),
    (urdu, "{urdu} Roads are shut."),
    (vale, "PORT ANSEL (Wire) - {vale}"),
    (vale, "Police ar\u{200b}rested John Vale."),
    (vale, "Police ar\u{ad}rested John Vale."),
  )
  pieces = [add(1, [port_shut, withdrawn]), withdraw_paragraph(2, 1, 2), add(3, [added])]
  expect Story.assemble(pieces).current().map(each => each.text) == [port_shut]
  expect copy_of(pieces, 3).paragraphs == [port_shut]
}

test "a longer sentence after a dateline is saved, as it was sent" {
  brother = "PORT ANSEL (Wire) - Police ar\u{ad}rested John Vale's brother."
  added: Text = each(brother, brother.replace("\u{ad}", ""))
  pieces = [add(1, [port_shut, vale]), withdraw_paragraph(2, 1, 2), add(3, [added])]
  expect copy_of(pieces, 3).paragraphs == [port_shut, added]
}

// Returns what an editor would take from the screen by hand, if each text fits on one row.
fn stripped_by_hand(screen: Str) -> List<Text> {
  var texts = List<Text>()
  for item in screen.cut_text("Enter wordings").0.split('#').list()[1..] {
    rows = (item.cut(' ').1 else "").trim().lines()
    text = rows[rows.size - 1].trim()
    if item.contains("WITHDRAWN") or text.starts_with("[") { continue }
    texts.push(text.trim_suffix(" [corrected]").trim_suffix(" [reworded]"))
  }

  texts
}

fn check_every_copy(pieces: [Piece]) {
  var desk = Desk.new(feed_of("TREES", pieces), size: (200, 120))
  var screen = desk.press("\r")
  for _ in 0..desk.state.feed.dispatches[0].pieces.size {
    open = desk.state.reading?.live else panic("the story has closed")
    made = PlainCopy.new(open.shown, open.dispatch)
    expect made.paragraphs == stripped_by_hand(screen)
    for text in named_texts(pieces) {
      expect not made.paragraphs.any(each => each == text or each.split_text(". ").has(text))
    }

    for warning in ["EARLIER VERSION", "INCOMPLETE", "CHECK"] {
      expect made.heading.filter(line => line.contains(warning))
        == screen.lines().filter(row => row.contains(warning)).map(row => copy row.trim())
    }

    screen = desk.press(left)
  }
}

test "each version's copy has the screen's text and warnings, and nothing that's withdrawn" (
  traffic: Traffic,
) {
  set_time_limit(120s)
  pieces = helpers.arrivals(traffic)
  check_every_copy(each(pieces, with_joins(pieces)))
}
