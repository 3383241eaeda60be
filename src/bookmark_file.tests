import sim
import system { FakeDisk }
import tasks
import ./helpers { add }
import ./story { Story }

with Fs, Disk, FileInfo, FileControl = FakeDisk.new()

fn mark_of(text: Str) -> Bookmark { Bookmark.new(Story.assemble([add(1, [text])]), 1) }

fn save_mark(name: Str, edition: Edition, text: Str) -> Bookmarks {
  save("marks", Request { name, edition, action: :set(mark_of(text)) }, Feed.read([]))
}

// Returns each bookmark in the file, by its story and edition.
fn saved_marks() -> Map<Text, Bookmark> {
  var marks = Map<Text, Bookmark>()
  for name, entries in load("marks").stories {
    for edition, entry in entries { marks["{name} {edition}"] = entry.mark }
  }

  marks
}

test "bookmarks are saved, replaced and removed one at a time" {
  expect load("marks").stories.is_empty()
  _ = save_mark("A", "MAIN", "a")
  _ = save_mark("B", "MAIN", "b")
  _ = save_mark("B", "WEB", "c")
  expect save_mark("A", "MAIN", "new") == load("marks")
  expect saved_marks()
    == Map.of_pairs([("A MAIN", mark_of("new")), ("B MAIN", mark_of("b")), ("B WEB", mark_of("c"))])
  _ = save("marks", Request { name: "A", edition: "MAIN", action: :remove }, Feed.read([]))
  expect load("marks").stories.keys() == ["B"]
}

test "a file in the first layout still opens" {
  contents = `{"stories":{"A":{"version":1,"paragraphs":[{"address":{"piece":1,"paragraph":1},"text":"a"}]}}}`
  Fs.files["marks"] = copy contents.bytes
  expect saved_marks() == Map.of_pairs([("A MAIN", mark_of("a"))])
}

test "a file that holds something else is left alone" {
  contents = each("shopping list", `{"story":"A"}`)
  Fs.files["marks"] = copy contents.bytes
  expect save_mark("A", "MAIN", "a") fails json.Error { .. }
  expect Fs.files["marks"] == contents
}

test "a file whose count of bookmarks is damaged is left alone" {
  contents = `{"stet_version":2,"stories":{},"last_serial":9223372036854775807}`
  Fs.files["marks"] = copy contents.bytes
  expect save_mark("A", "MAIN", "a") fails Refusal.out_of_serials
  expect Fs.files["marks"] == contents
}

test "editors who save at once keep every bookmark that was confirmed, whatever fails" {
  _ = save_mark("OLD", "MAIN", "OLD")
  places: List<(Text, Edition)> = [("A", "MAIN"), ("A", "WEB"), ("B", "MAIN")]
  confirmed = simulate(() => tasks.map(places, ((name, edition)) => {
    _ = save_mark(name, edition, name + edition) catch _ { return false }
    true
  }))

  Disk.restart(Sim.below(9))

  marks = saved_marks()
  expect marks.get("OLD MAIN") == mark_of("OLD")
  for index, (name, edition) in places {
    if confirmed[index] {
      expect marks.get("{name} {edition}") == mark_of(name + edition)
    }
  }
}

test "editors who tick at once keep every tick that was confirmed, whatever fails" {
  serial = save_mark("A", "MAIN", "a").last_serial
  seen = Gist {
    outcome: :dropped,
    corrections: mark_of("b").paragraphs,
    wording: "b",
    printed_label: :withdrawn(3),
    wording_label: :held(4),
  }

  indexes: List<Size> = [0, 1]
  confirmed = simulate(() => tasks.map(indexes, index => {
    request = Request { name: "A", edition: "MAIN", action: :tick(Tick { serial, index, seen }) }
    _ = save("marks", request, Feed.read([])) catch _ { return false }
    true
  }))

  Disk.restart(Sim.below(9))

  saved = load("marks")
  entry = saved.get("A", "MAIN") else panic("the bookmark was lost")
  expect entry.mark == mark_of("a")
  for index in indexes {
    if confirmed[index] { expect entry.ticks.get(index) == seen }
  }
}
