// A story while its pieces are being applied, which has to be in order of number.
import ./paragraph { Origin, Paragraph, Wording }
import ./piece { Address, Number, Piece }

// A position in `Draft.paragraphs`.
type Id = Size

pub type Draft {
  // In the order that they were made, so that their ids never change.
  paragraphs: List<Paragraph> = [],
  reading_order: List<Id> = [],
}

pub fn Draft.new() -> Draft { Draft {} }

pub fn Draft.apply(edit self, piece: Piece) {
  if piece.action is :add(texts) {
    for wording in wordings_of(piece.number, :addition, texts) {
      id = @start_paragraph(wording)
      @reading_order.push(id)
    }
  }
}

pub fn Draft.in_reading_order(self) -> List<Paragraph> { @reading_order.map(id => @paragraphs[id]) }

fn wordings_of(number: Number, origin: Origin, texts: [Text]) -> List<Wording> {
  List.filled_by(texts.size, index => {
    Wording { address: Address { piece: number, paragraph: index + 1 }, origin, text: texts[index] }
  })
}

// The caller gives the new paragraph its place in the reading order.
fn Draft.start_paragraph(edit self, take wording: Wording) -> Id {
  id = @paragraphs.size
  @paragraphs.push(Paragraph { latest: wording })
  id
}
