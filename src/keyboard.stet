// Keys wait while the screen is paused to read or save a file. This hands them over, and tells
// when none is left.
import screen_io { ScreenIo }

pub shared port Backlog = Waiting { note_lull, take_lull, set_paced, is_paced }

pub data Waiting { has_lull: Bool = false, paces: Bool = false }

pub fn Waiting.note_lull(edit self) { @has_lull = true }

// Returns true once, after the screen has been drawn and no key was found waiting. Any later key
// was typed with that screen in view.
pub fn Waiting.take_lull(edit self) -> Bool { replace(edit @has_lull, false) }

// `ui.run` handles all that it has read before it runs a timer or draws again. So where keys may
// be slow, it's paced to a byte at a time. That would make a long paste slow elsewhere.
pub fn Waiting.set_paced(edit self, paces: Bool) { @paces = paces }

pub fn Waiting.is_paced(self) -> Bool { @paces }

// Stands between the terminal and `ui.run`, which reads after it draws, until a timer is due.
pub data Keyboard {}

pub Keyboard is ScreenIo {
  fn read(self, max_bytes: Size) -> ScreenIo.read {
    answer = ScreenIo.read(if Backlog.is_paced() { 1 } else { max_bytes })
    if answer is :canceled | :timed_out { Backlog.note_lull() }
    answer
  }

  forward size, palette, is_full_screen, hold, release, draw, write, wait_for_resize, suspend
}
