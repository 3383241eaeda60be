// A model of a wire that moves sentences among paragraphs without changing a word, and then
// corrects or withdraws one paragraph. It knows which sentences were printed where.
import ./fix { Fix }
import ./fix_layout
import ./helpers { add, correct, replacement, withdraw_paragraph }
import ./piece { Address, Piece }
import ./plain_copy { PlainCopy }
import ./printing { fixes_after }
import ./reading { Reading }
import ./story { Story }

// Each is one replacement. `shift` moves a paragraph's last sentence to the start of the next.
type Reflow = split(u8) | join | shift | drop | restore | insert

type Steps = List<(Reflow, u8)> where it.size <= 6
type Length = Int where 1 <= it <= 3
type Lengths = List<Length> where 1 <= it.size <= 3

// A paragraph is the numbers of its sentences.
type Wire {
  paragraphs: List<List<Int>> = [],
  dropped: List<List<Int>> = [],
  sentence_count: Int = 0,
  pieces: List<Piece> = [],
}

// The abbreviation is a sentence to the desk, which mustn't take it for words that have moved.
fn text_of(sentences: [Int]) -> Text {
  sentences.map(each => "Mr. Name{each} did{each} thing{each}.").join(" ")
}

fn Wire.texts(self) -> List<Text> { @paragraphs.map(each => text_of(each)) }

fn Wire.write(edit self, at: Size, length: Length) {
  @paragraphs.insert(at, List.filled_by(length, index => @sentence_count + index))
  @sentence_count += length
}

fn Wire.reflow(edit self, step: Reflow, pick: u8) {
  at = Int(pick) % @paragraphs.size
  (length, has_next) = (@paragraphs[at].size, at + 1 < @paragraphs.size)
  match step {
    :split(place) => if length > 1 {
      rest = @paragraphs[at].split_off(1 + Int(place) % (length - 1))
      @paragraphs.insert(at + 1, rest)
    }
    :join => if has_next {
      next = @paragraphs.remove(at + 1)
      @paragraphs[at].append(next)
    }
    :shift => if length > 1 and has_next {
      moved = @paragraphs[at].remove(length - 1)
      @paragraphs[at + 1].insert(0, moved)
    }
    :drop => if @paragraphs.size > 1 { @dropped.push(@paragraphs.remove(at)) }
    :restore => if @dropped.pop() is some(back) { @paragraphs.insert(at, back) }
    :insert => @write(at, 1)
  }

  @pieces.push(replacement(@pieces.size + 1, none, @texts()))
}

// True if the desk has taken the printed paragraph to go on as one with any of these sentences.
fn has_become(index: Size, sentences: [Int], story: Story) -> Bool {
  story.paragraphs.any(each => {
    each.wordings()[0].address == Address { piece: 1, paragraph: index + 1 }
      and each.wordings()
        .any(wording => sentences.any(one => wording.text.contains(text_of([one]))))
  })
}

test "a notice opens an urgent fix for each printed paragraph that it has words of" (
  lengths: Lengths,
  steps: Steps,
) {
  set_time_limit(120s)
  var wire = Wire {}
  for at, length in lengths { wire.write(at, length) }
  printed = copy wire.paragraphs
  wire.pieces.push(add(1, wire.texts()))
  for (step, pick) in steps { wire.reflow(step, pick) }

  // Moving words is never urgent.
  ticked = fixes_after(wire.pieces[0].action.texts(), wire.pieces[1..])
  expect ticked.all(owed => not owed.is_urgent())

  (last, number) = (wire.pieces.size, wire.pieces.size + 1)
  for at, named in wire.paragraphs {
    for (label, notice) in [
      ("CORRECTED", correct(number, last, at + 1, "Nobody died.")),
      ("WITHDRAWN", withdraw_paragraph(number, last, at + 1)),
    ] {
      check_notice(ticked, printed, wire.pieces + [notice], named, "{label} by piece {number}")
    }
  }
}

// `ticked` has the fixes from just before the notice, which is the last piece.
fn check_notice(ticked: [Fix], printed: [List<Int>], pieces: [Piece], named: [Int], label: Str) {
  dispatch = helpers.dispatch_of(pieces)
  var open = Reading.new(dispatch)
  open.show_version(1)
  saved = PlainCopy.new(open.shown, dispatch).paragraphs
  fixes = fixes_after(pieces[0].action.texts(), pieces[1..], ticked_after: pieces.size - 2)
  for index, sentences in printed {
    found = fixes.first_where(each => each.change.index == index)
    if not sentences.any(each => named.has(each)) {
      if not has_become(index, named, dispatch.story) {
        expect found?.is_urgent() != true and saved.has(text_of(sentences))
      }

      continue
    }

    owed = found else panic("there's no fix")
    expect owed.is_urgent()
    was_ticked = ticked.any(each => each.change.index == index)
    expect owed.progress == if was_ticked { :changed_again } else { :open }
    expect fix_layout.label_lines(owed, dispatch).any(line => line.contains(label))

    is_corrected = label.starts_with("CORRECTED")
    expect fix_layout.text_lines(owed, dispatch).join("").contains("Nobody died.") == is_corrected
    expect saved.has(text_of(sentences)) == is_corrected
  }
}
