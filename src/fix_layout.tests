// Helpers for the tests that read a fix without a screen.

pub fn label_lines(owed: Fix, dispatch: Dispatch) -> List<Text> {
  plain(label(owed, dispatch)).lines().map(line => copy line)
}

// Returns each text below the labels, after the word in its margin. The printed one is first.
pub fn text_lines(owed: Fix, dispatch: Dispatch) -> List<Text> {
  texts(owed, dispatch).map(((margin, runs)) => copy "{margin} {plain(runs)}".trim())
}

fn plain(runs: [Run]) -> Text { runs.map(each => each.text).join("") }
