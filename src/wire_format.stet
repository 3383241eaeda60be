// Reads one line of a feed, which is a JSON object. README.md describes its fields.
import json { Json }
import unicode
import ./piece { Action, Address, Number, Piece }

// What the wire says about a piece, which has no effect on the story's text.
pub data Note { time: Moment? = none, reason: Text = "" }

pub data Arrival { story: Text, piece: Piece, note: Note = Note {} }

// If the line still shows its story and number, `arrival` stands in for the piece that was lost.
pub data Damaged { reason: Text, arrival: Arrival? }

type Kind = flash | add | replace | correct | withdraw

data Fields is Json {
  story: Text,
  number: Number,
  kind: Kind,
  piece: Number?,
  paragraph: Number?,
  paragraphs: List<Text> = [],
  text: Text?,
  // These are read apart, so that a bad one can't cost the piece.
  time: json.RawJson?,
  reason: json.RawJson?,
}

data Label is Json { story: Text, number: Number }

table Problem   | message: Str {
  no_story      | "\"story\" is blank"
  no_paragraphs | "\"paragraphs\" needs at least one paragraph, and none may be blank"
  no_text       | "a correction needs \"text\""
  no_address    | "a correction needs \"piece\" and \"paragraph\""
  no_piece      | "\"paragraph\" needs \"piece\""
  not_whole     | "a replacement is for a whole piece, so it can't have \"paragraph\""
  not_earlier   | "\"piece\" has to be less than \"number\""
}

pub fn read_line(line: [u8]) -> Arrival {
  json.decode<Fields>(line).arrival() catch e {
    reason: Text = match e {
      json.Error(error) => "{error}"
      Problem(problem) => problem.message
    }

    fail Damaged { reason, arrival: lost_piece(line) }
  }
}

fn lost_piece(line: [u8]) -> Arrival? {
  label = try label_of(line.utf8_lossy())
  story = tidy(label.story)
  if story.is_empty() { return none }
  Arrival { story, piece: Piece { number: label.number, action: :unreadable } }
}

// The line may break off or stop being JSON anywhere, so this reads only as many fields as it
// needs.
fn label_of(line: Str) -> Label? {
  for end in field_ends(line) {
    label = json.decode<Label>(line[..end] + "}") catch e {
      if e.cause is :missing { continue }
      return none
    }

    return label
  }

  none
}

// Returns the position of the comma or brace that follows each of the outermost object's fields.
fn field_ends(line: [u8]) -> List<Size> {
  var ends = List<Size>(), depth = 0, is_quoted = false, is_escaped = false
  for at, byte in line {
    if is_quoted {
      is_quoted = is_escaped or byte != '"'
      is_escaped = not is_escaped and byte == '\\'
      continue
    }

    if depth == 1 and byte is ',' | '}' { ends.push(at) }
    match byte {
      '"' => is_quoted = true
      '{' | '[' => depth += 1
      '}' | ']' => depth -= 1
      else => {}
    }
  }

  ends
}

fn Fields.arrival(self) -> Arrival {
  story = tidy(@story)
  if story.is_empty() { fail Problem.no_story }
  action = @action()
  if action.named_piece() is some(named) and named >= @number { fail Problem.not_earlier }

  Arrival {
    story,
    piece: Piece { number: @number, action },
    note: Note { time: @moment(), reason: tidy(@reason_text() else "") },
  }
}

fn Fields.moment(self) -> Moment? {
  raw = try @time
  raw.decode<Moment>() catch _ { return none }
}

fn Fields.reason_text(self) -> Text? {
  raw = try @reason
  raw.decode<Text>() catch _ { return none }
}

fn Fields.action(self) -> Action {
  match @kind {
    :flash | :add => :add(@tidy_paragraphs())
    :replace => {
      if @paragraph is not none { fail Problem.not_whole }
      :replace(@piece, @tidy_paragraphs())
    }
    :correct => {
      (some(named), some(paragraph)) = (@piece, @paragraph) else fail Problem.no_address
      text = tidy(@text else "")
      if text.is_empty() { fail Problem.no_text }
      :correct(Address { piece: named, paragraph }, text)
    }
    :withdraw => :withdraw(match (@piece, @paragraph) {
      (none, none) => :story
      (some(named), none) => :piece(named)
      (some(named), some(paragraph)) => :paragraph(Address { piece: named, paragraph })
      (none, some(_)) => fail Problem.no_piece
    })
  }
}

fn Fields.tidy_paragraphs(self) -> List<Text> {
  texts = @paragraphs.map(text => tidy(text))
  if texts.is_empty() or texts.any(text => text.is_empty()) { fail Problem.no_paragraphs }
  texts
}

// Texts are compared word for word, so their spacing and the encoding of accents mustn't matter.
fn tidy(text: Str) -> Text { unicode.words(unicode.nfc(text)).join(" ") }
