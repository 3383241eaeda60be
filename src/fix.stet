// A printed paragraph that has changed, and what the editor is told about it.
import ./bookmark { Change, Fate, Printed }
import ./bookmark_file { Entry }
import ./edition { Edition }
import ./heir { Heir }
import ./paragraph { Wording }
import ./piece { Number }
import ./story { Story }
import ./terms

// The label that a text needs wherever it's shown, if all or part of it is withdrawn.
pub type Label = withdrawn(Number) | held(Number)

// A fate, without the piece that reworded or dropped the paragraph.
pub type Outcome = corrected | withheld(Label) | dropped | gone

// What a fix asks the editor to act on. `wording` is the text that's shown beside the printed one.
// A tick is saved as the gist that was ticked, since desks may have different pieces.
pub data Gist {
  outcome: Outcome,
  corrections: List<Printed>,
  wording: Text?,
  printed_label: Label?,
  wording_label: Label?,
  heirs: List<Offer> = [],
  // The pieces that withdrew an heir.
  withdrawals: List<Number> = [],
}

// A text that's shown below the printed one.
pub data Offer { text: Text, is_current: Bool, label: Label? }

// The gravest first.
pub type Gravity = withheld | corrected | minor

pub type Progress = open | done | changed_again

// `serial` is its bookmark's.
pub data Fix {
  edition: Edition,
  serial: Int,
  change: Change,
  printed: Text,
  gist: Gist,
  progress: Progress,
}

pub fn Fix.new(edition: Edition, entry: Entry, change: Change, story: Story) -> Fix {
  require change.index < entry.mark.paragraphs.size

  // **A fix is urgent if its paragraph is withdrawn, held or corrected,** or an heir is withdrawn
  // or corrected, or the printed text is withdrawn or has withdrawn sentences, or the text that's
  // offered does.
  claim result.is_urgent()
    == (change.fate is :ended(:withdrawn(_) | :held(_))
      or (any each in change.revisions { each.origin is :correction })
      or (any each in change.heirs { each.withdrawn_by is not none or each.corrections.size > 0 })
      or is_withheld(entry.mark.paragraphs[change.index].text, story)
      or (change.fate is :revised(now) and is_withheld(now.text, story)))

  // **A tick hides only what it records.**
  claim result.is_open()
    or (entry.ticks.get(change.index) is some(tick) and tick.records(change, result.printed))
  claim if not result.is_open() and is_withheld(result.printed, story) {
    entry.ticks.get(change.index) is some(tick)
      and (tick.outcome is :withheld(_) or tick.printed_label is not none)
  }

  // **A fix is done if it was ticked as it now is.**
  claim if entry.ticks.get(change.index) == result.gist { not result.is_open() }

  printed = entry.mark.paragraphs[change.index].text
  gist = Gist.new(change, printed, story)
  progress: Progress = match entry.ticks.get(change.index) {
    none => :open
    some(tick) => if tick.covers(gist) { :done } else { :changed_again }
  }

  Fix { edition, serial: entry.serial, change, printed, gist, progress }
}

pub spec fn is_withheld(text: Text, story: Story) -> Bool {
  story.withdrawn.texts.has(text) or terms.has_withdrawn_sentences(text, story.withdrawn.texts)
}

// True if this has the change's fate, the wording that it offers and all its corrections, and each
// correction and withdrawal of an heir.
spec fn Gist.records(self, change: Change, printed: Text) -> Bool {
  (every each in change.revisions { each.origin is not :correction or @has_correction(each) })
    and (every heir in change.heirs {
      (every each in heir.corrections { @has_correction(each) })
        and if heir.withdrawn_by is some(number) { @names_withdrawal(number) }
    })
    and match change.fate {
      :revised(now) => @outcome is :corrected and @wording == now.text
      :restored => @outcome is :corrected and @wording == printed
      :ended(:withdrawn(number)) => @outcome == :withheld(:withdrawn(number))
      :ended(:held(number)) => @outcome == :withheld(:held(number))
      :ended(_) | :moved => @outcome is :dropped
      :gone => @outcome is :gone
    }
}

spec fn Gist.has_correction(self, wording: Wording) -> Bool {
  any seen in @corrections {
    seen.address == wording.address and seen.text == wording.text
  }
}

fn Gist.names_withdrawal(self, number: Number) -> Bool {
  @withdrawals.has(number)
    or @outcome == :withheld(:withdrawn(number))
    or @printed_label == :held(number)
}

// True if an editor who saw this has seen all that `now` shows.
fn Gist.covers(self, now: Gist) -> Bool {
  now.outcome == @outcome
    and now.wording == @wording
    and now.corrections.all(each => @corrections.has(each))
    and (now.printed_label is none or now.printed_label == @printed_label)
    and (now.wording_label is none or now.wording_label == @wording_label)
    and now.heirs.all(each => @heirs.has(each))
    and now.withdrawals.all(number => @names_withdrawal(number))
}

fn Gist.new(change: Change, printed: Str, story: Story) -> Gist {
  was_corrected = change.revisions.any(each => each.origin is :correction)
  wording: Text? = match change.fate {
    :revised(now) => now.text
    :restored => printed
    // What was printed still needs correcting, though the story has moved on.
    :ended(:dropped(_)) if was_corrected => change.revisions.last()?.text
    :ended(_) | :moved | :gone => none
  }

  Gist {
    outcome: outcome_of(change.fate),
    corrections: change.corrections().map(each => bookmark.as_printed(each)),
    wording,
    printed_label: old_wording_label(change.fate, printed, story),
    wording_label: if wording is some(text) { label_for(text, story) } else { none },
    heirs: shown_heirs(change.heirs, story),
    withdrawals: change.withdrawals(),
  }
}

// A correction to one part is shown among the others that stand, so that they don't look lost.
fn shown_heirs(heirs: [Heir], story: Story) -> List<Offer> {
  if heirs.all(each => each.corrections.is_empty()) { return [] }
  heirs
    .filter(each => each.withdrawn_by is none)
    .filter(each => each.status is :current or not each.corrections.is_empty())
    .map(each => Offer {
      text: each.text(),
      is_current: each.status is :current,
      label: label_for(each.text(), story),
    })
}

fn outcome_of(fate: Fate) -> Outcome {
  match fate {
    :revised(_) | :restored => :corrected
    :ended(:withdrawn(number)) => :withheld(:withdrawn(number))
    :ended(:held(number)) => :withheld(:held(number))
    :ended(_) | :moved => :dropped
    :gone => :gone
  }
}

pub fn label_for(text: Str, story: Story) -> Label? {
  if story.withdrawn.texts.get(text) is some(number) { return :withdrawn(number) }
  :held(try story.withdrawn.find_in(text))
}

// Returns the label that an old wording needs, unless its paragraph's fate says as much. The wire
// may have withdrawn the text without withdrawing this paragraph, as when it was sent twice.
pub fn old_wording_label(fate: Fate, text: Str, story: Story) -> Label? {
  if fate is :ended(:withdrawn(_)) { return none }
  label = try label_for(text, story)
  if outcome_of(fate) == :withheld(label) { none } else { label }
}

pub fn Fix.gravity(self) -> Gravity {
  if @gist.outcome is :withheld(_)
      or @gist.printed_label is not none
      or @gist.wording_label is not none
      or @gist.heirs.any(each => each.label is not none)
      or not @gist.withdrawals.is_empty() {
    return :withheld
  }

  if @gist.corrections.is_empty() { :minor } else { :corrected }
}

pub fn Fix.is_urgent(self) -> Bool { @gravity() is not :minor }

pub fn Fix.is_open(self) -> Bool { @progress is not :done }

pub fn Fix.is_open_and_urgent(self) -> Bool { @is_open() and @is_urgent() }
