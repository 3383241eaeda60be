import sim
import system { FakeDisk }
import tasks

with Fs, Disk, FileInfo, FileControl = FakeDisk.new()

fn copy_of(word: Str) -> PlainCopy {
  PlainCopy { version: 1, heading: [word], paragraphs: List.filled(2000, word), left_out: 0 }
}

fn save_word(word: Str) -> Saved { save("copy.txt", copy_of(word), "day.jsonl", "marks") }

fn has_copy_of(word: Str) -> Bool { Fs.files.get("copy.txt") == copy_of(word).text().bytes }

test "whichever step of a save fails, the file has the new copy if I'm told so, or else the old" {
  _ = save_word("old")
  Fs.failing_changes = [each(0..10)]
  _ = save_word("new") catch _ {
    expect has_copy_of("old")
    return
  }

  expect has_copy_of("new")
}

test "a power cut leaves a whole copy, which is the new one if that was saved with no warning" {
  _ = save_word("old")
  Disk.power_loss_after = each(0..10)
  is_durable = (save_word("new") is :durable) catch _ { false }
  Disk.restart(each(0..10))
  expect has_copy_of("new") or (not is_durable and has_copy_of("old"))
}

fn has_whole_copy() -> Bool { ["old", "first", "second"].any(word => has_copy_of(word)) }

test "the file never holds half a copy while two desks save at once, whatever fails" {
  _ = save_word("old")
  words: List<Text> = ["first", "second"]
  always(has_whole_copy, () => {
    told = simulate(() => tasks.map(words, word => {
      _ = save_word(word) catch _ { return false }
      true
    }))

    if told.has(true) { expect not has_copy_of("old") }
    Disk.restart(Sim.below(9))
  })
}
