import ./helpers { add, correct, replacement, withdraw, withdraw_paragraph }

// Returns a line for piece 3 of QUAKE that has these other fields.
fn line_with(fields: Str) -> Text { `{"story":"QUAKE","number":3,` + fields + "}" }

fn piece_with(fields: Str) -> Piece { read_line(line_with(fields)).piece }

test "each kind of piece is read" {
  expect piece_with(`"kind":"flash","paragraphs":["a"]`) == add(3, ["a"])
  expect piece_with(`"kind":"add","paragraphs":["a","b"],"desk":"world"`) == add(3, ["a", "b"])
  expect piece_with(`"kind":"replace","piece":2,"paragraphs":["a"]`) == replacement(3, 2, ["a"])
  expect piece_with(`"kind":"replace","paragraphs":["a"]`) == replacement(3, none, ["a"])
  expect piece_with(`"kind":"correct","piece":1,"paragraph":2,"text":"a"`) == correct(3, 1, 2, "a")
  expect piece_with(`"kind":"withdraw"`) == withdraw(3, :story)
  expect piece_with(`"kind":"withdraw","piece":2`) == withdraw(3, :piece(2))
  expect piece_with(`"kind":"withdraw","piece":2,"paragraph":4`) == withdraw_paragraph(3, 2, 4)
}

test "a field that's null is the same as one that's left out" {
  fields = each(
    `"kind":"add","paragraphs":["a"]`,
    `"kind":"replace","paragraphs":["a"]`,
    `"kind":"correct","piece":1,"paragraph":2,"text":"a"`,
    `"kind":"correct","piece":1,"paragraph":2`,
    `"kind":"withdraw"`,
    `"kind":"withdraw","piece":2`,
  )
  name = each(`"piece"`, `"paragraph"`, `"paragraphs"`, `"text"`, `"time"`, `"reason"`)
  if not fields.contains(name) {
    expect arrival_in(line_with("{fields},{name}:null")) == arrival_in(line_with(fields))
  }
}

test "the time and the reason are kept" {
  line = line_with(`"kind":"withdraw","time":"1970-01-01T01:01:00+01:00","reason":"Wrong town"`)
  expect read_line(line).note == Note { time: Moment.epoch() + 1m, reason: "Wrong town" }
}

test "whatever its time is, each kind of piece is read as it is with none" (odd: json.Sample) {
  fields = each(
    `"kind":"flash","paragraphs":["a"]`,
    `"kind":"add","paragraphs":["a"]`,
    `"kind":"replace","paragraphs":["a"]`,
    `"kind":"correct","piece":1,"paragraph":2,"text":"a"`,
    `"kind":"withdraw","reason":"Wrong town"`,
  )
  time = each(json.encode(odd.tree()), `"noon"`, `"2027-02-30T10:00:00Z"`, "1e999")
  found = read_line(line_with(`"time":` + "{time},{fields}"))
  expect found == Arrival { ..read_line(line_with(fields)), note: found.note }
  expect found.note
    == Note { ..read_line(line_with(fields)).note, time: json.try_decode<Moment>(time) }
}

test "whatever its reason is, each kind of piece is read as it is with none" (odd: json.Sample) {
  fields = each(
    `"kind":"flash","paragraphs":["a"]`,
    `"kind":"replace","paragraphs":["a"]`,
    `"kind":"correct","piece":1,"paragraph":2,"text":"a"`,
    `"kind":"withdraw","time":"2027-01-08T06:00:00Z"`,
  )
  reason = each(json.encode(odd.tree()), "1e999", `"\ud800"`)
  found = read_line(line_with(`"reason":` + "{reason},{fields}"))
  plain = read_line(line_with(fields))
  expect found.piece == plain.piece and found.note.time == plain.note.time
  if json.try_decode<Text>(reason) is none { expect found == plain }
}

test "spacing and accents are made uniform" {
  expect piece_with(`"kind":"add","paragraphs":[" cafe\u0301\n  shut\u00a0"]`)
    == add(3, ["caf\u{e9} shut"])
}

test "a faulty piece is refused, and leaves its number behind" {
  fields = each(
    `"kind":"advisory"`,
    `"kind":"add"`,
    `"kind":"add","paragraphs":["a"," "]`,
    `"kind":"replace","piece":1,"paragraph":1,"paragraphs":["a"]`,
    `"kind":"correct","piece":1,"text":"a"`,
    `"kind":"correct","piece":1,"paragraph":1`,
    `"kind":"withdraw","paragraph":1`,
    `"kind":"withdraw","piece":3`,
    `"kind":"withdraw","piece":0`,
  )
  expect read_line(line_with(fields)) fails Damaged {
    arrival: some(Arrival { story: "QUAKE", piece: Piece { number: 3, action: :unreadable }, .. }),
    ..,
  }
}

test "a line with no usable story or number leaves nothing behind" {
  line = each(
    `{"story":"QUAKE","num`,
    `{"story":" ","number":1,"kind":"withdraw"}`,
    `{"story":"QUAKE","number":0,"kind":"withdraw"}`,
    "[]",
  )
  expect read_line(line) fails Damaged { arrival: none, .. }
}

// Returns the piece, or what a damaged line leaves in its place.
fn arrival_in(line: [u8]) -> Arrival? {
  arrival = read_line(line) catch damaged { return damaged.arrival }
  arrival
}

test "a line that breaks off names its own piece once it has shown both story and number" {
  label = each(
    `{"story":"QUAKE, \"B\"","number":31,`,
    `{"number":31,"see":[{"story":"FIRE","number":7},"]"],"story":"QUAKE, \"B\"",`,
  )
  line = label + `"kind":"add","paragraphs":["Two hurt, \"one\" badly.","Roads shut."]}`
  lost = Arrival { story: `QUAKE, "B"`, piece: Piece { number: 31, action: :unreadable } }
  for end in 0..line.size {
    expect arrival_in(line[..end]) == if end >= label.size { lost } else { none }
  }
}

test "no bytes after a line's story and number can hide its piece" (noise: List<u8>, at: u8) {
  rest = `"kind":"add","paragraphs":["a","b"]}`
  split = Int(at) % (rest.size + 1)
  line = concat([`{"story":"QUAKE","number":3,`, rest[..split], noise, rest[split..]])
  expect arrival_in(line) is some(found) and found.story == "QUAKE" and found.piece.number == 3
}

test "no damage to a line makes the reader panic" (position: u8, byte: u8) {
  var line = line_with(`"kind":"correct","piece":1,"paragraph":2,"text":"a"`).into_bytes()
  line[Int(position) % line.size] = byte
  _ = read_line(line) catch damaged { expect not damaged.reason.is_empty() }
}
