// A paragraph of a story, with every wording that it has had.
import ./piece { Address, Number }
import ./sentence { has_substring }

pub type Origin = addition | replacement | correction

pub data Wording { address: Address, origin: Origin, text: Text }

// A paragraph is dropped when a replacement leaves it out. The number is the piece that did it.
// A paragraph is held while its latest wording has sentences that this piece withdrew.
pub type Status = current | dropped(Number) | withdrawn(Number) | held(Number)

pub data Paragraph {
  latest: Wording,
  // The oldest first.
  earlier: List<Wording> = [],
  status: Status = :current,
  // The replacement that left it out, even if it has since been withdrawn.
  dropped_by: Number? = none,
}

pub fn Paragraph.wordings(self) -> List<Wording> {
  claim result == @history()

  @earlier + [@latest]
}

pub fn Paragraph.reword(edit self, take wording: Wording) {
  claim @history() == (old self).history() + [old wording] and @status == old @status

  @earlier.push(replace(edit @latest, wording))
}

pub fn Paragraph.is_corrected_by(self, number: Number) -> Bool {
  claim result == @has_correction_from(number)

  @wordings().any(wording => wording.origin is :correction and wording.address.piece == number)
}

// Returns the wordings since this piece's, apart from those in which a replacement changed nothing.
pub fn Paragraph.revisions_since(self, number: Number) -> List<Wording> {
  claim every wording in result { @history().has(wording) and wording.address.piece > number }
  claim every wording in @history() {
    if wording.origin is :correction and wording.address.piece > number { result.has(wording) }
  }

  wordings = @wordings()
  var revisions = List<Wording>()
  for index, wording in wordings {
    if wording.address.piece <= number { continue }
    is_repeat = index > 0 and wording.text == wordings[index - 1].text
    if wording.origin is :correction or not is_repeat { revisions.push(wording) }
  }

  revisions
}

// Returns the wordings that replacements gave it, apart from those in which they changed nothing.
pub fn Paragraph.replaced_wordings(self) -> List<Wording> {
  claim every wording in result { @is_replaced_with(wording.text, wording.address.piece) }

  wordings = @wordings()
  var replaced = List<Wording>()
  for index, wording in wordings {
    is_repeat = index > 0 and wording.text == wordings[index - 1].text
    if wording.origin is :replacement and not is_repeat { replaced.push(wording) }
  }

  replaced
}

// Returns the wording that it had after this piece, or none if it was dropped or not yet begun.
pub fn Paragraph.wording_after(self, number: Number) -> read Wording? {
  if @dropped_by is some(drop) and drop <= number { return none }
  if @latest.address.piece <= number { return @latest }
  @earlier.get(@earlier.partition_point(wording => wording.address.piece <= number) - 1)
}

// True if it had these words after this piece. If that piece gave them to another paragraph too, it
// only repeated them, and didn't move them.
pub fn Paragraph.still_has(self, words: Str, after: Number) -> Bool {
  @wording_after(after) is some(kept) and has_substring(kept.text, words)
}

// True if no two of the paragraphs have an address in common.
pub spec fn are_distinct(paragraphs: [Paragraph]) -> Bool {
  every i, one in paragraphs {
    every j, other in paragraphs {
      every wording in one.history() { i == j or not other.has_address(wording.address) }
    }
  }
}

// What `wordings` returns, for claims to use.
pub spec fn Paragraph.history(self) -> [Wording] { @earlier + [@latest] }

// True if one of its wordings was sent at this address.
pub spec fn Paragraph.has_address(self, address: Address) -> Bool {
  any wording in @history() { wording.address == address }
}

// True if each wording is from a higher-numbered piece than those before it.
pub spec fn Paragraph.is_in_order(self) -> Bool {
  every j in 0..@history().size {
    every i in 0..j { @history()[i].address.piece < @history()[j].address.piece }
  }
}

pub spec fn Paragraph.has_wording_from(self, number: Int) -> Bool {
  any wording in @history() { wording.address.piece == number }
}

pub spec fn Paragraph.has_correction_from(self, number: Int) -> Bool {
  any wording in @history() {
    wording.origin is :correction and wording.address.piece == number
  }
}

// True if the replacement with this number began it with this text, or reworded it to that.
pub spec fn Paragraph.is_replaced_with(self, text: Text, number: Int) -> Bool {
  any index, wording in @history() {
    wording.text == text
      and wording.origin is :replacement
      and wording.address.piece == number
      and (index == 0 or @history()[index - 1].text != text)
  }
}
