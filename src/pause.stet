// The screen pauses whenever a file is read or saved, and the keys that are typed meanwhile wait.
// They were meant for what the editor could see, so they mustn't tick a fix, or take a version of a
// story, that only came with the pause. It works like this:
//
// 1. When App is given a feed or bookmarks, it keeps the ones that it had as a `Pause`. The open
//    story and the list of fixes are each `Pausable`, and keep what they were too.
// 2. The screen shows what's new at once. But a key acts on what was kept, and the screen follows.
// 3. At each frame, main's `show` tells keyboard.stet whether App is paused. If so, that watches
//    for a lull, when no key is left waiting. Any read or save before then is in the same pause.
// 4. At the frame after the lull, `show` calls `App.resume`, which lets go of all that was kept.
import ./bookmark_file { Bookmarks, Request }
import ./checklist { Checklist }
import ./feed { Feed }
import ./printing
import ./reading { Reading }

// The files as they were before the pause, for the keys that open something.
pub data Pause { feed: Frozen<Feed>, bookmarks: Frozen<Bookmarks> }

// Returns the list of fixes as it was before the pause.
pub fn Pause.checklist(self) -> Checklist {
  Checklist.new(@feed, printing.review_all(@feed, @bookmarks))
}

// Returns the same story as it was before the pause, or none if it came with the pause.
pub fn Pause.reading(self, live: Reading) -> Reading? {
  dispatch = try @feed.find(live.dispatch.name)
  var before = copy live
  before.update(dispatch)
  before
}

// The keys that follow the editor's own request expect it to have been carried out. They know
// nothing of the rest that was `saved`, which may have a colleague's work.
pub fn Pause.take_in(edit self, request: Request, saved: Bookmarks) {
  (name, edition) = (request.name, request.edition)
  @bookmarks.edit_value(known => known.set(name, edition, saved.get(name, edition)))
}

// Brings a list of fixes from before the pause up to date with a request that has been taken in.
pub fn Pause.update_checklist(self, request: Request, edit keyed: Checklist) {
  if request.action is :tick(tick) {
    keyed.mark_selected(if tick.seen is none { :open } else { :done })
  } else {
    var fresh = @checklist()
    fresh.follow(keyed)
    keyed = fresh
  }
}

pub trait Following {
  // Goes to where the editor is in `keyed`, which was made from the files before a pause.
  follow(edit self, keyed: Self)
}

// Something that's on the screen, and during a pause, the same thing as it was before.
pub type Pausable<T: Following + Copy> { pub live: T, pub readonly before: T? }

// `before` is none outside a pause, and for a story that came with one.
pub fn Pausable.new(take live: T, take before: T?) -> Pausable<T> { Pausable { live, before } }

pub fn Pausable.pause(edit self) { @before = @live }

pub fn Pausable.resume(edit self) { @before = none }

// Returns the one that the next key was meant for.
pub fn Pausable.keyed(self) -> read T {
  if @before is some(before) { before } else { @live }
}

// Does what a key asks for. This is what keeps the two in step.
pub fn Pausable.act(edit self, action: fn(edit T)) {
  edit before = @before else return action(edit @live)
  action(edit before)
  @live.follow(before)
}

// Puts this on the screen instead, with the editor where they were.
pub fn Pausable.show(edit self, take fresh: T) {
  fresh.follow(@keyed())
  @live = fresh
}
