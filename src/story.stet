// Assembles a story from whichever of its pieces have arrived.
import ./draft { Draft }
import ./gaps { Gap }
import ./paragraph { Paragraph, Wording }
import ./piece { Number, Piece }

pub type Story {
  // In reading order, including those that are no longer current.
  pub readonly paragraphs: List<Paragraph>,
  pub readonly missing: List<Gap>,
  // Numbers that arrived with different contents. There's no telling which is right.
  pub readonly disputed: List<Number>,
  // Pieces that name a paragraph which the earlier piece doesn't have.
  pub readonly strays: List<Number>,
}

pub fn Story.assemble(arrived: [Piece]) -> Story { from_ordered(piece.in_order(arrived)) }

// Returns the text of the story as it stands.
pub fn Story.current(self) -> List<Wording> {
  @paragraphs.filter(paragraph => paragraph.status is :current).map(paragraph => paragraph.latest)
}

pub fn Story.is_complete(self) -> Bool { @missing.is_empty() and @disputed.is_empty() }

fn from_ordered(pieces: [Piece]) -> Story {
  readable = pieces.filter(each => each.action is not :unreadable)
  var story = Draft.new(), disputed = List<Number>()
  for rivals in readable.chunks_by(each => each.number) {
    if rivals is [only] { story.apply(only) } else { disputed.push(rivals[0].number) }
  }

  Story {
    paragraphs: story.in_reading_order(),
    missing: gaps.find(readable.map(each => each.number), pieces.last()?.number else 0),
    disputed,
    strays: story.strays,
  }
}
