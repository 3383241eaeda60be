// The file that the page layout system takes its copy from.
import file_details
import io
import ./plain_copy { PlainCopy }

pub type Refusal = no_paragraphs | is_feed | is_bookmarks

pub Refusal is Shown {
  fn text(self) -> LogLine {
    match self {
      :no_paragraphs => "There's nothing to save, as this version has no paragraph left."
      :is_feed => "The copy would replace the feed. Name another file with --copy."
      :is_bookmarks => "The copy would replace the bookmarks. Name another file with --copy."
    }
  }
}

// A copy that's `unsynced` is all in the file, but the disk failed before it was sure to last.
pub type Saved = durable | unsynced

// Replaces the file all at once.
pub fn save(path: Path, made: PlainCopy, feed: Path, bookmarks: Path) -> Saved {
  // **It succeeds only once the whole copy has been saved, or read back from the file.**
  claim if succeeds {
    (any io.save(to, contents, _) returned _ {
      identical(to, path) and contents == made.text().bytes
    })
      or any io.read(from, _) returned contents {
        identical(from, path) and contents == made.text().bytes
      }
  }

  // **Nothing but a whole copy is ever written,** and not one with no paragraphs.
  claim never uses files except [files.read, io.save]
  claim before io.save(_, contents, _) {
    contents == made.text().bytes and not made.paragraphs.is_empty()
  }

  if made.paragraphs.is_empty() { fail Refusal.no_paragraphs }
  if io.is_same_file(path, feed) { fail Refusal.is_feed }
  if is_same_place(path, bookmarks) { fail Refusal.is_bookmarks }

  (text, before) = (made.text(), io.stat(path))
  io.save(path, text) catch e {
    // A save can fail after its rename, and by then the earlier copy has gone.
    if io.stat(path) != before and io.read(path) == text.bytes { return :unsynced }
    fail e
  }

  :durable
}

// True if saving to either would make or replace the other. There may be no bookmarks yet, and a
// save follows a link to a missing file.
fn is_same_place(a: Path, b: Path) -> Bool {
  if io.stat(a) is not none or io.stat(b) is not none { return io.is_same_file(a, b) }
  io.is_within(file_details.resolve_link(a), file_details.resolve_link(b))
}
