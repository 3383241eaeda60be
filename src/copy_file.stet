// The file that the page layout system takes its copy from.
import io
import ./plain_copy { PlainCopy }

pub type Refusal = no_paragraphs

pub Refusal is Shown {
  fn text(self) -> LogLine {
    match self {
      :no_paragraphs => "There's nothing to save, as this version has no paragraph left."
    }
  }
}

// Replaces the file all at once.
pub fn save(path: Path, made: PlainCopy) {
  if made.paragraphs.is_empty() { fail Refusal.no_paragraphs }
  io.save(path, made.text())
}
