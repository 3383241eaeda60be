// The version of a story that went to print, and what has happened to it since.
import ./heir { Heir, Moves }
import ./paragraph { Paragraph, Status, Wording }
import ./piece { Address, Number }
import ./story { Story }

pub data Printed { address: Address, text: Text }

// This holds the printed text itself, so it stays right if the feed is reordered or replaced.
// `version` is only a label.
pub data Bookmark { version: Size, paragraphs: List<Printed> }

pub type Ending = Status where it is not :current

// What has become of a printed paragraph, going by its status, its wording and its heirs.
pub type Fate =
  // A correction or a replacement has given it this other wording.
  | revised(Wording)
  // The story has the printed text again, after both a correction and a different wording, or after
  // an heir's withdrawal.
  | restored
  // It's dropped, withdrawn or held, and no other paragraph has the printed text.
  | ended(Ending)
  // Its words went on in its heirs, so what has happened to those is all there is to say.
  | moved
  // The story no longer has it at all, as when its piece has become disputed.
  | gone

// `index` is the paragraph's position in the bookmark. `revisions` has its corrections and
// rewordings since print, the oldest first. `heirs` is empty unless one was corrected or withdrawn.
pub data Change { index: Size, fate: Fate, revisions: List<Wording>, heirs: List<Heir> = [] }

// Returns the corrections to the paragraph and to its heirs, the oldest first.
pub fn Change.corrections(self) -> List<Wording> {
  claim every each in @revisions { each.origin is not :correction or result.has(each) }
  claim every heir in @heirs {
    every each in heir.corrections { result.has(each) }
  }

  claim result.is_empty()
    == (not (any each in @revisions { each.origin is :correction })
      and every heir in @heirs { heir.corrections.is_empty() })

  own = @revisions.filter(each => each.origin is :correction)
  (own + @heirs.flat_map(each => each.corrections)).sorted_by(each => each.address.piece)
}

// Returns the pieces that have withdrawn its heirs, apart from the one that its fate names.
pub fn Change.withdrawals(self) -> List<Number> {
  claim every number: Number {
    result.has(number)
      == (@fate != :ended(:withdrawn(number))
        and any heir in @heirs { heir.withdrawn_by == number })
  }

  numbers = @heirs.filter_map(each => each.withdrawn_by)
  Set.of(numbers.filter(number => @fate != :ended(:withdrawn(number)))).keys().sorted()
}

// True if the paragraph or an heir of it has been corrected since print.
pub fn Change.has_correction(self) -> Bool {
  @revisions.any(each => each.origin is :correction)
    or @heirs.any(each => not each.corrections.is_empty())
}

// True if the paragraph is withdrawn or held, or an heir of it is withdrawn.
pub fn Change.has_withdrawal(self) -> Bool {
  @fate is :ended(:withdrawn(_) | :held(_)) or @heirs.any(each => each.withdrawn_by is not none)
}

pub fn Bookmark.new(story: Story, version: Size) -> Bookmark {
  claim result.paragraphs.map(each => each.text) == story.current().map(each => each.text)
  claim result.paragraphs.map(each => each.address) == story.current().map(each => each.address)

  Bookmark { version, paragraphs: story.current().map(wording => as_printed(wording)) }
}

// Returns the printed paragraphs that no longer stand or were corrected, in their printed order.
pub fn Bookmark.changes(self, story: Story) -> List<Change> {
  // **No change is missed.** A printed paragraph that isn't listed is still in the story.
  claim every index in 0..@paragraphs.size {
    is_current(story, @paragraphs[index].text) or any change in result { change.index == index }
  }

  // A correction is listed even if a twin still has the printed text.
  claim every index, printed in @paragraphs {
    every each in story.paragraphs {
      if has_had(each, printed) and each.status is :current and each.latest.text != printed.text {
        any change in result {
          change.index == index and change.fate is :revised(wording) and wording == each.latest
        }
      }
    }
  }

  // **No later piece takes a corrected paragraph off the list,** once it has read differently.
  claim every index, printed in @paragraphs {
    every each in story.paragraphs {
      if has_had(each, printed) and was_revised(each, printed) {
        any change in result { change.index == index }
      }
    }
  }

  // Each is listed once, in its printed order.
  claim result.strictly_sorted((a, b) => a.index < b.index)

  // **Each change says what has happened to the very paragraph that was printed.**
  claim every change in result {
    change.index < @paragraphs.size and is_fair(change, @paragraphs[change.index], story)
  }

  // **A change has every correction to its paragraph since print,** whatever came after it.
  claim every change in result {
    change.index < @paragraphs.size
      and has_corrections(change.revisions, @paragraphs[change.index], story)
  }

  holders = holders_in(story)
  standing = Set.of(story.current().map(wording => wording.text))
  moves = Moves.new(story)
  var changes = List<Change>()
  for index, printed in @paragraphs {
    invariant every done, earlier in @paragraphs[..index] {
      is_listed(done, earlier, changes, story)
    }

    invariant changes.strictly_sorted((a, b) => a.index < b.index)
    invariant every change in changes {
      change.index < index
        and is_fair(change, @paragraphs[change.index], story)
        and has_corrections(change.revisions, @paragraphs[change.index], story)
    }

    holder = holder_of(printed, story, holders)
    heirs = if holder is some(found) { moves.heirs_of(printed.address, found, story) } else { [] }
    prove every each in story.paragraphs {
      if has_had(each, printed) { holder == each }
    }

    if fate_of(printed, holder, heirs, standing) is some(fate) {
      revisions = holder?.revisions_since(printed.address.piece) else []
      prove has_corrections(revisions, printed, story)
      prove is_fair(Change { index, fate, revisions, heirs }, printed, story)
      changes.push(Change { index, fate, revisions, heirs })
    }
  }

  changes
}

// True if the changes have this printed paragraph wherever the claims above call for it.
spec fn is_listed(index: Int, printed: Printed, changes: [Change], story: Story) -> Bool {
  (is_current(story, printed.text) or any change in changes { change.index == index })
    and every each in story.paragraphs {
      if has_had(each, printed) {
        (not was_revised(each, printed) or any change in changes { change.index == index })
          and (each.status is not :current
            or each.latest.text == printed.text
            or any change in changes {
              change.index == index and change.fate is :revised(wording) and wording == each.latest
            })
      }
    }
}

pub spec fn is_current(story: Story, text: Text) -> Bool {
  any each in story.paragraphs { each.status is :current and each.latest.text == text }
}

pub spec fn has_had(paragraph: Paragraph, printed: Printed) -> Bool {
  any wording in paragraph.history() {
    wording.address == printed.address and wording.text == printed.text
  }
}

// True if it has had both a correction and a different wording since print.
spec fn was_revised(paragraph: Paragraph, printed: Printed) -> Bool {
  (any wording in paragraph.history() {
    wording.address.piece > printed.address.piece and wording.origin is :correction
  })
    and any wording in paragraph.history() {
      wording.address.piece > printed.address.piece and wording.text != printed.text
    }
}

spec fn is_fair(change: Change, printed: Printed, story: Story) -> Bool {
  match change.fate {
    :revised(wording) => wording.text != printed.text and any each in story.paragraphs {
      has_had(each, printed) and each.status is :current and each.latest == wording
    }
    :restored => is_current(story, printed.text) and any each in story.paragraphs {
      has_had(each, printed) and (was_revised(each, printed) or not change.heirs.is_empty())
    }
    :moved => not change.heirs.is_empty()
      and (is_current(story, printed.text)
        or any each in story.paragraphs { has_had(each, printed) and each.status is :dropped(_) })
    :ended(status) => not is_current(story, printed.text)
      and any each in story.paragraphs { has_had(each, printed) and each.status == status }
    :gone => not is_current(story, printed.text)
      and not any each in story.paragraphs { has_had(each, printed) }
  }
}

spec fn has_corrections(revisions: [Wording], printed: Printed, story: Story) -> Bool {
  every each in story.paragraphs {
    if has_had(each, printed) {
      every wording in each.history() {
        wording.origin is not :correction
          or wording.address.piece <= printed.address.piece
          or revisions.has(wording)
      }
    }
  }
}

// Returns the current paragraphs that weren't printed in any wording.
pub fn Bookmark.additions(self, story: Story) -> List<Wording> {
  // **The new paragraphs are listed,** and no others.
  claim every wording: Wording {
    result.has(wording) == any each in story.paragraphs { each.latest == wording and @is_new(each) }
  }

  printed = Set.of(@paragraphs)
  texts = Set.of(@paragraphs.map(each => each.text))
  added = story.paragraphs
    .filter(each => each.status is :current and not texts.has(each.latest.text))
    .filter(each => not each.earlier.any(wording => printed.has(as_printed(wording))))

  prove every each in added { @is_new(each) }
  added.map(each => each.latest)
}

spec fn Bookmark.is_new(self, paragraph: Paragraph) -> Bool {
  paragraph.status is :current
    and not @has_text(paragraph.latest.text)
    and not any printed in @paragraphs { has_had(paragraph, printed) }
}

pub spec fn Bookmark.has_text(self, text: Text) -> Bool {
  any printed in @paragraphs { printed.text == text }
}

pub fn as_printed(wording: Wording) -> Printed {
  Printed { address: wording.address, text: wording.text }
}

// Returns the position of the paragraph that has had each wording.
fn holders_in(story: Story) -> Map<Printed, Size> {
  claim every printed, position in result {
    position < story.paragraphs.size and has_had(story.paragraphs[position], printed)
  }

  claim every printed: Printed {
    every each in story.paragraphs {
      if has_had(each, printed) { result.has(printed) }
    }
  }

  var holders = Map<Printed, Size>()
  for position, each in story.paragraphs {
    for wording in each.wordings() { holders[as_printed(wording)] = position }
  }

  holders
}

fn holder_of(printed: Printed, story: Story, holders: Map<Printed, Size>) -> read Paragraph? {
  story.paragraphs[try holders.get(printed)]
}

// Returns none if the paragraph stands as it was printed.
fn fate_of(printed: Printed, holder: Paragraph?, heirs: [Heir], standing: Set<Text>) -> Fate? {
  // This comes first, so that a twin elsewhere in the story can't hide a correction.
  if holder is some(found) and found.status is :current and found.latest.text != printed.text {
    return :revised(found.latest)
  }

  if standing.has(printed.text) { return fate_if_standing(printed, try holder, heirs) }
  goes_on = heirs.any(each => each.status is :current or each.withdrawn_by is not none)
  match holder?.status {
    some(:current) => panic("a current paragraph's text is standing")
    some(:dropped(_)) if goes_on => :moved
    some(status) => :ended(status)
    none => :gone
  }
}

// The desk may have run a correction or a withdrawal that's now wrong.
fn fate_if_standing(printed: Printed, holder: Paragraph, heirs: [Heir]) -> Fate? {
  claim if was_revised(holder, printed) { result is not none }
  claim match result {
    none => true
    some(:restored) => was_revised(holder, printed) or not heirs.is_empty()
    some(:moved) => not heirs.is_empty()
    some(_) => false
  }

  corrected = heirs.filter(each => not each.corrections.is_empty())

  // Nor can a twin hide a correction to an heir.
  if corrected.any(each => each.status is :current and each.text() != printed.text) {
    return :moved
  }

  if heirs.any(each => each.withdrawn_by is not none) { return :restored }

  own = holder.wordings().filter(each => each.address.piece > printed.address.piece)
  was_corrected = own.any(each => each.origin is :correction) or not corrected.is_empty()
  has_differed = own.any(each => each.text != printed.text)
    or heirs.any(heir => heir.wordings.any(each => each.text != printed.text))
  if was_corrected and has_differed { :restored } else { none }
}
