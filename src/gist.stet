// What a tick records of a fix. Desks may have different pieces, so a tick is saved as what the
// editor saw. These types are the bookmark file's layout, which older programs read and write too.
import ./bookmark { Change, Fate, Printed }
import ./fix { Fix, Offer }
import ./hold { Label }
import ./paragraph { Wording }
import ./piece { Number }

// As much of a fate as a tick goes by. It doesn't matter which piece reworded or dropped the
// paragraph. `corrected` is for any wording that stands, whether or not a correction brought it.
pub type Outcome = corrected | withheld(Label) | dropped | gone

pub data Gist {
  outcome: Outcome,
  corrections: List<Printed>,
  // This and `wording_label` are the paragraph's own offer. They're from before it could have more.
  wording: Text?,
  printed_label: Label?,
  wording_label: Label?,
  heirs: List<Offer> = [],
  // The pieces that withdrew an heir.
  withdrawals: List<Number> = [],
}

pub fn Gist.new(owed: Fix) -> Gist {
  wording = fix.own_wording(owed.change, owed.printed)
  own_count = if wording is none { 0 } else { 1 }
  Gist {
    outcome: outcome_of(owed.change.fate),
    corrections: owed.change.corrections().map(each => bookmark.as_printed(each)),
    wording,
    printed_label: owed.printed_label,
    wording_label: owed.offers[..own_count].first()?.label,
    heirs: owed.offers[own_count..],
    withdrawals: owed.change.withdrawals(),
  }
}

fn outcome_of(fate: Fate) -> Outcome {
  match fate {
    :revised(_) | :restored => :corrected
    :ended(:withdrawn(number)) => :withheld(:withdrawn(number))
    :ended(:held(number)) => :withheld(:held(number))
    :ended(_) => :dropped
    // The layout is older than heirs, and has no case for this. Like a dropped paragraph, it has no
    // wording of its own that stands. The gist's other fields say what has happened to its heirs.
    :moved => :dropped
    :gone => :gone
  }
}

// True if this has the change's fate, the wording that it offers and all its corrections, and each
// correction and withdrawal of an heir.
pub spec fn Gist.records(self, change: Change, printed: Text) -> Bool {
  (every each in change.revisions { each.origin is not :correction or @has_correction(each) })
    and (every heir in change.heirs {
      (every each in heir.corrections { @has_correction(each) })
        and if heir.withdrawn_by is some(number) { @has_withdrawal(number) }
    })
    and match change.fate {
      :revised(now) => @outcome is :corrected and @wording == now.text
      :restored => @outcome is :corrected and @wording == printed
      :ended(:withdrawn(number)) => @outcome == :withheld(:withdrawn(number))
      :ended(:held(number)) => @outcome == :withheld(:held(number))
      :ended(_) | :moved => @outcome is :dropped
      :gone => @outcome is :gone
    }
}

spec fn Gist.has_correction(self, wording: Wording) -> Bool {
  any seen in @corrections {
    seen.address == wording.address and seen.text == wording.text
  }
}

spec fn Gist.has_withdrawal(self, number: Number) -> Bool {
  (any seen in @withdrawals { seen == number })
    or (@outcome is :withheld(:withdrawn(seen)) and seen == number)
    or (@printed_label is some(:held(seen)) and seen == number)
}

fn Gist.names_withdrawal(self, number: Number) -> Bool {
  @withdrawals.has(number)
    or @outcome == :withheld(:withdrawn(number))
    or @printed_label == :held(number)
}

// True if an editor who saw this has seen all that `now` shows.
pub fn Gist.covers(self, now: Gist) -> Bool {
  now.outcome == @outcome
    and now.wording == @wording
    and now.corrections.all(each => @corrections.has(each))
    and (now.printed_label is none or now.printed_label == @printed_label)
    and (now.wording_label is none or now.wording_label == @wording_label)
    and now.heirs.all(each => @heirs.has(each))
    and now.withdrawals.all(number => @names_withdrawal(number))
}
