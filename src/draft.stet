// A story while its pieces are being applied, which has to be in order of number.
import ./paragraph { Origin, Paragraph, Wording }
import ./piece { Address, Number, Piece }

// A position in `Draft.entries`.
type Id = Size

// `place` is where the paragraph's part of the story was first sent.
data Entry { paragraph: Paragraph, place: Address }

pub type Draft {
  // In the order that they were made, so that their ids never change.
  entries: List<Entry> = [],
  reading_order: List<Id> = [],
  // A paragraph answers to the address of every wording that it has had.
  holders: Map<Address, Id> = Map(),
  applied: Set<Number> = Set(),
  pub readonly strays: List<Number> = [],
}

pub fn Draft.new() -> Draft { Draft {} }

pub fn Draft.apply(edit self, piece: Piece) {
  match piece.action {
    :add(texts) => @add(piece.number, texts)
    :correct(address, text) => @correct(piece.number, address, text)
    :replace(_, _) | :withdraw(_) | :unreadable => {}
  }

  @applied.add(piece.number)
}

pub fn Draft.in_reading_order(self) -> List<Paragraph> {
  @reading_order.map(id => @entries[id].paragraph)
}

fn Draft.add(edit self, number: Number, texts: [Text]) {
  for wording in wordings_of(number, :addition, texts) {
    id = @start_paragraph(wording, wording.address)
    @reading_order.push(id)
  }
}

fn Draft.correct(edit self, number: Number, address: Address, text: Str) {
  wording = Wording { address: Address { piece: number, paragraph: 1 }, origin: :correction, text }
  if @holders.get(address) is some(id) { return @reword(id, wording) }

  // There's nothing to correct, so the correction stands in for the paragraph that it names.
  if @applied.has(address.piece) { @strays.push(number) }
  stand_in = @start_paragraph(wording, address)
  @holders[address] = stand_in
  @reading_order.insert(@position_for(address), stand_in)
}

// Returns where in the reading order the text that was sent at `place` belongs.
fn Draft.position_for(self, place: Address) -> Size {
  before = @reading_order.find_last_where(id => @entries[id].place <= place) else return 0
  before + 1
}

fn wordings_of(number: Number, origin: Origin, texts: [Text]) -> List<Wording> {
  List.filled_by(texts.size, index => {
    Wording { address: Address { piece: number, paragraph: index + 1 }, origin, text: texts[index] }
  })
}

// The caller puts the new paragraph in the reading order.
fn Draft.start_paragraph(edit self, wording: Wording, place: Address) -> Id {
  id = @entries.size
  @entries.push(Entry { paragraph: Paragraph { latest: wording }, place })
  @holders[wording.address] = id
  id
}

fn Draft.reword(edit self, id: Id, wording: Wording) {
  @entries[id].paragraph.reword(wording)
  @holders[wording.address] = id
}
