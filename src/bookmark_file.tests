import sim
import system { FakeDisk }
import tasks
import ./helpers { add }
import ./story { Story }

with Fs, Disk, FileInfo, FileControl = FakeDisk.new()

fn mark_of(text: Str) -> Bookmark { Bookmark.new(Story.assemble([add(1, [text])]), 1) }

test "bookmarks are saved, replaced and removed one at a time" {
  expect load("marks").stories.is_empty()
  _ = save("marks", "A", mark_of("a"))
  _ = save("marks", "B", mark_of("b"))
  expect save("marks", "A", mark_of("new")) == load("marks")
  expect load("marks").stories == Map.of_pairs([("A", mark_of("new")), ("B", mark_of("b"))])
  _ = save("marks", "A", none)
  expect load("marks").stories.keys() == ["B"]
}

test "a file in the first layout still opens" {
  contents = `{"stories":{"A":{"version":1,"paragraphs":[{"address":{"piece":1,"paragraph":1},"text":"a"}]}}}`
  Fs.files["marks"] = copy contents.bytes
  expect load("marks").stories == Map.of_pairs([("A", mark_of("a"))])
}

test "a file that holds something else is left alone" {
  contents = each("shopping list", `{"story":"A"}`)
  Fs.files["marks"] = copy contents.bytes
  expect save("marks", "A", mark_of("a")) fails json.Error { .. }
  expect Fs.files["marks"] == contents
}

test "editors who save at once keep every bookmark that was confirmed, whatever fails" {
  _ = save("marks", "OLD", mark_of("OLD"))
  names: List<Text> = ["A", "B", "C"]
  confirmed = simulate(() => tasks.map(names, name => {
    _ = save("marks", name, mark_of(name)) catch _ { return false }
    true
  }))

  Disk.restart(Sim.below(9))

  stories = load("marks").stories
  expect stories.get("OLD") == mark_of("OLD")
  for index, name in names {
    if confirmed[index] { expect stories.get(name) == mark_of(name) }
  }
}
