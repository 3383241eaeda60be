// A printed paragraph that has changed, and what the editor is told about it.
import ./bookmark { Change, Fate }
import ./bookmark_file { Entry }
import ./edition { Edition }
import ./gist { Gist }
import ./heir { Heir }
import ./hold { Label }
import ./story { Story }
import ./terms

// A text that's shown below the printed one.
pub data Offer { text: Text, is_current: Bool, label: Label? }

fn Offer.new(text: Str, is_current: Bool, story: Story) -> Offer {
  Offer { text, is_current, label: story.withdrawn.label_for(text) }
}

// The gravest first.
pub type Gravity = withheld | corrected | minor

pub type Progress = open | done | changed_again

pub data Fix {
  edition: Edition,
  // Its bookmark's.
  serial: Int,
  change: Change,
  printed: Text,
  printed_label: Label?,
  // The paragraph's own wording, if it offers one, and then its heirs'.
  offers: List<Offer>,
  progress: Progress,
}

pub fn Fix.new(edition: Edition, entry: Entry, change: Change, story: Story) -> Fix {
  require change.index < entry.mark.paragraphs.size

  // **A fix is urgent if its paragraph is withdrawn, held or corrected,** or an heir is withdrawn
  // or corrected, or the printed text is withdrawn or has withdrawn sentences, or the text that's
  // offered does.
  claim result.is_urgent()
    == (change.fate is :ended(:withdrawn(_) | :held(_))
      or (any each in change.revisions { each.origin is :correction })
      or (any each in change.heirs { each.withdrawn_by is not none or each.corrections.size > 0 })
      or is_withheld(entry.mark.paragraphs[change.index].text, story)
      or (change.fate is :revised(now) and is_withheld(now.text, story)))

  // **A paragraph that has a new wording offers it.**
  claim if change.fate is :revised(now) {
    result.offers.first() is some(offer) and offer.text == now.text and offer.is_current
  }

  // **A tick hides only what it records.**
  claim result.is_open()
    or (entry.ticks.get(change.index) is some(tick) and tick.records(change, result.printed))
  claim if not result.is_open() and is_withheld(result.printed, story) {
    entry.ticks.get(change.index) is some(tick)
      and (tick.outcome is :withheld(_) or tick.printed_label is not none)
  }

  // **A fix is done if it was ticked as it now is.**
  claim if entry.ticks.get(change.index) == Gist.new(result) { not result.is_open() }

  printed = entry.mark.paragraphs[change.index].text
  var owed = Fix {
    edition,
    serial: entry.serial,
    change,
    printed,
    printed_label: old_wording_label(change.fate, printed, story),
    offers: offers_for(change, printed, story),
    progress: :open,
  }

  if entry.ticks.get(change.index) is some(tick) {
    owed.progress = if tick.covers(Gist.new(owed)) { :done } else { :changed_again }
  }

  owed
}

pub spec fn is_withheld(text: Text, story: Story) -> Bool {
  story.withdrawn.texts.has(text) or terms.has_withdrawn_sentences(text, story.withdrawn.texts)
}

// Returns the wording that the printed paragraph itself offers, as opposed to its heirs.
pub fn own_wording(change: Change, printed: Str) -> Text? {
  match change.fate {
    :revised(now) => now.text
    :restored => printed
    // What was printed still needs correcting, though the story has moved on.
    :ended(:dropped(_)) if change.revisions.any(each => each.origin is :correction) =>
      change.revisions.last()?.text
    :ended(_) | :moved | :gone => none
  }
}

fn offers_for(change: Change, printed: Str, story: Story) -> List<Offer> {
  var offers = List<Offer>()
  if own_wording(change, printed) is some(text) {
    offers.push(Offer.new(text, is_current: change.fate is :revised(_) | :restored, story))
  }

  for heir in shown_heirs(change.heirs) {
    offers.push(Offer.new(heir.text(), is_current: heir.status is :current, story))
  }

  offers
}

// A correction to one part is shown among the others that stand, so that they don't look lost.
fn shown_heirs(heirs: [Heir]) -> List<Heir> {
  if heirs.all(each => each.corrections.is_empty()) { return [] }
  heirs.filter(each => {
    each.withdrawn_by is none and (each.status is :current or not each.corrections.is_empty())
  })
}

// Returns the label that an old wording needs, unless its paragraph's fate says as much. The wire
// may have withdrawn the text without withdrawing this paragraph, as when it was sent twice.
pub fn old_wording_label(fate: Fate, text: Str, story: Story) -> Label? {
  if fate is :ended(:withdrawn(_)) { return none }
  label = try story.withdrawn.label_for(text)
  if label is :held(number) and fate == :ended(:held(number)) { none } else { label }
}

pub fn Fix.gravity(self) -> Gravity {
  if @change.has_withdrawal()
      or @printed_label is not none
      or @offers.any(each => each.label is not none) {
    return :withheld
  }

  if @change.has_correction() { :corrected } else { :minor }
}

pub fn Fix.is_urgent(self) -> Bool { @gravity() is not :minor }

pub fn Fix.is_open(self) -> Bool { @progress is not :done }

pub fn Fix.is_open_and_urgent(self) -> Bool { @is_open() and @is_urgent() }
