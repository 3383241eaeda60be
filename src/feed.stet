// A day's feed, divided into stories.
import ./piece { Number, Piece }
import ./search { Query, Searchable }
import ./story { Story }
import ./wire_format { Arrival, Note }

// All that the wire has sent under one name.
pub type Dispatch {
  pub readonly name: Text,
  // In the order that they arrived, without repeats. Each makes a new version of the story.
  pub readonly pieces: List<Piece>,
  pub readonly story: Story,
  pub readonly last_sent: Moment?,
  notes: Map<Number, Note>,
  searchable: Searchable,
}
  claim identical(@story, Story.assemble(@pieces))
  claim @searchable.is_made_from(@name, @story)

pub data DamagedLine { line_number: Int, reason: Text }

pub type Feed {
  // The most recent first.
  pub readonly dispatches: List<Dispatch>,
  pub readonly damaged: List<DamagedLine>,
}

pub fn Feed.read(contents: [u8]) -> Feed {
  var by_name = Map<Text, List<Arrival>>(), damaged = List<DamagedLine>(), line_number = 0
  for line in contents.split('\n') {
    line_number += 1
    if line.trim().is_empty() { continue }
    arrival = wire_format.read_line(line) catch damage {
      damaged.push(DamagedLine { line_number, reason: damage.reason })
      damage.arrival else continue
    }

    by_name.get_or_insert(arrival.story, []).push(arrival)
  }

  var dispatches = by_name.map((name, arrivals) => Dispatch.new(name, arrivals))
  dispatches.sort_with((a, b) => a.is_listed_before(b))
  Feed { dispatches, damaged }
}

pub fn Feed.find(self, name: Str) -> read Dispatch? {
  @dispatches.first_where(dispatch => dispatch.name == name)
}

pub fn Feed.lacks_piece_of(self, earlier: Feed) -> Bool {
  claim result == not @keeps(earlier)

  kept = @named_pieces()
  earlier.dispatches.any(
    before => before.pieces.any(
      sent => sent.action is not :unreadable and not kept.has((before.name, sent))
    )
  )
}

fn Feed.named_pieces(self) -> Set<(Text, Piece)> {
  claim every pair: (Text, Piece) { result.has(pair) == have_piece(@dispatches, pair.0, pair.1) }

  var named = Set<(Text, Piece)>()
  for at, dispatch in @dispatches {
    invariant every pair: (Text, Piece) {
      named.has(pair) == have_piece(@dispatches[..at], pair.0, pair.1)
    }

    named.extend(dispatch.pieces.map(sent => (dispatch.name, sent)))
  }

  named
}

spec fn have_piece(dispatches: [Dispatch], name: Text, sent: Piece) -> Bool {
  any each in dispatches { each.name == name and each.pieces.has(sent) }
}

// True if this has every readable piece of the earlier feed, in the same story.
pub spec fn Feed.keeps(self, earlier: Feed) -> Bool {
  every before in earlier.dispatches {
    every sent in before.pieces {
      sent.action is :unreadable or have_piece(@dispatches, before.name, sent)
    }
  }
}

fn Dispatch.new(name: Str, arrivals: [Arrival]) -> Dispatch {
  var seen = Set<Piece>(), notes = Map<Number, Note>()
  for arrival in arrivals {
    seen.add(arrival.piece)
    edit note = notes.get_or_insert(arrival.piece.number, arrival.note)
    note = merge(note, arrival.note)
  }

  pieces = seen.keys()
  last_sent = notes.values().filter_map(note => note.time).max()
  assembled = Story.assemble(pieces)
  searchable = Searchable.new(name, assembled)
  Dispatch { name, pieces, story: assembled, last_sent, notes, searchable }
}

// A piece that's sent again keeps its first time. The result mustn't depend on which came first.
fn merge(a: Note, b: Note) -> Note {
  Note { time: [a.time, b.time].filter_map(time => time).min(), reason: max(a.reason, b.reason) }
}

fn Dispatch.is_listed_before(self, other: Dispatch) -> Bool {
  match (@last_sent, other.last_sent) {
    (some(mine), some(theirs)) if mine != theirs => mine > theirs
    (some(_), none) => true
    (none, some(_)) => false
    else => @name < other.name
  }
}

pub fn Dispatch.matches(self, query: Query) -> Bool {
  // **A search matches on the name and the current text,** and on nothing else.
  claim result == query.finds(@name, @story)

  query.matches(@searchable)
}

pub fn Dispatch.note(self, number: Number) -> Note { @notes.get(number) else Note {} }

// Returns the story as the desk had it when this many pieces had arrived. Going by their numbers
// instead would put a late correction into a version that was printed without it.
pub fn Dispatch.version(self, count: Size) -> Story {
  require count <= @pieces.size

  Story.assemble(@pieces[..count])
}
