// Assembles a story from whichever of its pieces have arrived.
import ./draft { Draft }
import ./gaps { Gap }
import ./paragraph { Paragraph, Wording }
import ./piece { Address, Number, Piece }

pub type Story {
  // In reading order, including those that are no longer current.
  pub readonly paragraphs: List<Paragraph>,
  pub readonly missing: List<Gap>,
  // Numbers that arrived with different contents. There's no telling which is right.
  pub readonly disputed: List<Number>,
  // Pieces that name a paragraph which the earlier piece doesn't have.
  pub readonly strays: List<Number>,
}

pub fn Story.assemble(arrived: [Piece]) -> Story { from_ordered(piece.in_order(arrived)) }

// Returns the text of the story as it stands.
pub fn Story.current(self) -> List<Wording> {
  @paragraphs.filter(paragraph => paragraph.status is :current).map(paragraph => paragraph.latest)
}

pub fn Story.is_complete(self) -> Bool { @missing.is_empty() and @disputed.is_empty() }

fn from_ordered(pieces: [Piece]) -> Story {
  readable = pieces.filter(each => each.action is not :unreadable)
  var story = Draft.new(), disputed = List<Number>()
  for rivals in readable.chunks_by(each => each.number) {
    if rivals is [only] {
      story.apply(only)
    } else {
      // A withdrawal is obeyed even if it's disputed, since that's the safer mistake.
      disputed.push(rivals[0].number)
      for withdrawal in rivals.filter_map(each => each.withdrawal()) { story.withdraw(withdrawal) }
    }
  }

  Story {
    paragraphs: withhold(story.in_reading_order(), with_named_texts(story.taken_out, pieces)),
    missing: gaps.find(readable.map(each => each.number), pieces.last()?.number else 0),
    disputed,
    strays: story.strays,
  }
}

// Adds every text that a withdrawal names. This goes by the pieces alone, so it covers disputed
// pieces too, and doesn't rely on how paragraphs were matched up.
fn with_named_texts(take withdrawn: Map<Text, Number>, pieces: [Piece]) -> Map<Text, Number> {
  withdrawals = pieces.filter_map(each => each.withdrawal())
  for each in pieces {
    for index, text in each.action.texts() {
      address = Address { piece: each.number, paragraph: index + 1 }
      if withdrawals.first_where(withdrawal => withdrawal.names(address)) is some(first) {
        _ = withdrawn.get_or_insert(text, first.number)
      }
    }
  }

  withdrawn
}

// Withdrawn text stays withdrawn when another piece repeats it, as a careless replacement may.
fn withhold(take paragraphs: List<Paragraph>, withdrawn: Map<Text, Number>) -> List<Paragraph> {
  for edit each in paragraphs {
    if each.status is not :withdrawn(_) and withdrawn.get(each.latest.text) is some(number) {
      each.status = :withdrawn(number)
    }
  }

  paragraphs
}
