// A paragraph of a story, with every wording that it has had.
import ./piece { Address, Number }

pub type Origin = addition | replacement | correction

pub data Wording { address: Address, origin: Origin, text: Text }

// A paragraph is dropped when a replacement leaves it out. The number is the piece that did it.
pub type Status = current | dropped(Number) | withdrawn(Number)

// `earlier` has the oldest first.
pub data Paragraph { latest: Wording, earlier: List<Wording> = [], status: Status = :current }

pub fn Paragraph.wordings(self) -> List<Wording> { @earlier + [@latest] }

pub fn Paragraph.reword(edit self, take wording: Wording) {
  @earlier.push(replace(edit @latest, wording))
}
