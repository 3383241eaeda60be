// Keys wait while the screen is paused to read or save a file. This hands them over, and finds the
// lull when none is left, which ends the pause (see pause.stet).
import screen_io { ScreenIo }
import tasks

// A key that's waiting is read well within this time.
const lull = 10ms

pub shared port Backlog = Waiting {
  set_needs,
  is_paced,
  seeks_lull,
  note_lull,
  take_lull,
  hold,
  take_held,
}

pub data Waiting {
  paces: Bool = false,
  wants_lull: Bool = false,
  has_lull: Bool = false,
  // What was read in looking for a lull, and hasn't been handed over.
  held: List<u8>? = none,
}

// `ui.run` handles all that it has read before it runs a timer or draws again. So where keys may
// be slow, it's paced to a byte at a time. That would make a long paste slow elsewhere.
pub fn Waiting.set_needs(edit self, paces: Bool, wants_lull: Bool) {
  (@paces, @wants_lull) = (paces, wants_lull)
}

// Returns true once, if no key was waiting when the screen was drawn as it now is.
pub fn Waiting.take_lull(edit self) -> Bool { replace(edit @has_lull, false) }

fn Waiting.is_paced(self) -> Bool { @paces }

fn Waiting.seeks_lull(self) -> Bool { @wants_lull and not @has_lull and @held is none }

fn Waiting.note_lull(edit self) { @has_lull = true }

fn Waiting.hold(edit self, take typed: List<u8>) { @held = typed }

fn Waiting.take_held(edit self) -> List<u8>? { @held.take() }

// Stands between the terminal and `ui.run`.
pub data Keyboard {}

pub Keyboard is ScreenIo {
  // Looking first tells the keys that were typed before this frame from those that answer it.
  fn draw(self, text: Str) -> ScreenIo.draw {
    look_for_lull()
    ScreenIo.draw(text)
  }

  fn read(self, max_bytes: Size) -> ScreenIo.read {
    look_for_lull()  // A frame that's the same as the last isn't drawn.
    if Backlog.take_held() is some(typed) { return :bytes(typed) }
    ScreenIo.read(if Backlog.is_paced() { 1 } else { max_bytes })
  }

  forward size, palette, is_full_screen, hold, release, write, wait_for_resize, suspend
}

fn look_for_lull() {
  if not Backlog.seeks_lull() { return }

  // A read that `ui.run` cuts short for a timer may not have looked at the keyboard.
  match tasks.uncanceled(lull, () => ScreenIo.read(1)) {
    :bytes(typed) => Backlog.hold(typed)
    :timed_out => Backlog.note_lull()
    :closed | :canceled | :malformed => {}  // `ui.run` finds that out from its own read.
  }
}
