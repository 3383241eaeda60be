// When a story says INCOMPLETE or CHECK, and in what words. The screens and the copy all go by
// this.
part of story

// Returns the lines that go above the story's text, on the screen and in its copy.
pub fn Story.warnings(self) -> List<Text> {
  var lines = @checks().map(reason => "CHECK: {reason}")
  if @incompleteness() is some(warning) { lines.insert(0, warning) }
  lines
}

// Returns what makes the story incomplete, if anything does.
pub fn Story.incompleteness(self) -> Text? {
  if @is_complete() { return none }
  var faults = List<Text>()
  if not @missing.is_empty() { faults.push("missing piece {gaps.describe(@missing)}") }
  if not @disputed.is_empty() {
    faults.push("conflicting copies of piece {numbers(@disputed)}")
  }

  "INCOMPLETE: {faults.join("; ")}"
}

pub fn Story.says_check(self) -> Bool { not @checks().is_empty() }

// Returns each reason that the story has to say CHECK.
fn Story.checks(self) -> List<Text> {
  causes = [
    (@strays, "names text that was never sent"),
    (@after_drop, "corrects or withdraws dropped text. A rewrite of it may still stand."),
    (@after_split, "corrects text that was split, so another part may still stand."),
  ]
  causes
    .filter(((pieces, _)) => not pieces.is_empty())
    .map(((pieces, fault)) => "piece {numbers(pieces)} {fault}")
}

fn numbers(list: [Int]) -> Text { list.map(number => "{number}").join(", ") }
