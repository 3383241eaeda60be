// The file that keeps the bookmarks. Several editors may share one.
import io
import json { Json }
import ./bookmark { Bookmark }

// Each story has one bookmark at most, under its name.
pub data Bookmarks { stories: Map<Text, Bookmark> = Map() }

pub Bookmarks is Json { is_saved = true }

// Sets one story's bookmark, or with none, removes it.
pub fn Bookmarks.set(edit self, name: Str, mark: Bookmark?) {
  claim @stories.get(name) == mark

  // **The other stories keep theirs.**
  claim every other: Text {
    other == name or @stories.get(other) == (old @stories).get(other)
  }

  if mark is some(kept) { @stories[name] = kept } else { _ = @stories.swap_remove(name) }
}

// The screen is frozen while a save waits for another editor's.
const longest_wait = 5s

pub fn load(path: Path) -> Bookmarks {
  contents = io.read(path) catch io.Error { reason: :missing, .. } { return Bookmarks {} }
  json.decode_saved<Bookmarks>(contents)
}

// Sets or removes one story's bookmark, and returns all that the file then has. A file that can't
// be understood is left alone.
pub fn save(path: Path, name: Str, mark: Bookmark?) -> Bookmarks {
  claim if succeeds { io.update returned _ }

  var saved = Bookmarks {}
  io.update(path, wait: longest_wait, f: contents => {
    saved = if contents is some(bytes) { json.decode_saved<Bookmarks>(bytes) } else { Bookmarks {} }
    saved.set(name, mark)
    json.encode(saved).into_bytes()
  })

  saved
}
