// Notices when a file changes, so that a withdrawal reaches the screen without a restart.
import io

// Remembers the file as it was when it was last read.
pub type Follower { seen: io.Stat? }

// Call this before the first read, so that a change during that read is noticed.
pub fn Follower.new(path: Path) -> Follower { Follower { seen: io.stat(path) } }

// Calls `reload` if the file has changed. If that fails, it's called again next time.
pub fn Follower.check<E>(edit self, path: Path, reload: fn() fails E | io.Error) {
  now = io.stat(path)
  if now == @seen { return }
  if now is some(stat) and stat.kind is not :file {
    // A pipe can only be read once, and reading a new one could freeze the screen.
    if @seen is some(before) and before.kind == stat.kind { return }
    fail io.error(path, if stat.kind is :folder { :is_folder } else { :not_file })
  }

  reload()
  @seen = now
}
