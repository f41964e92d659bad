// A file that's read in parts, which only make sense together if it doesn't change meanwhile.
import file_details
import io
import unix { Metadata }

pub type WatchedFile { pub readonly file: io.File, path: Path, as_opened: Metadata }

pub fn WatchedFile.open(path: Path) -> WatchedFile {
  file = io.open(path)
  as_opened = file_details.metadata_of(file)
  WatchedFile { file, path, as_opened }
}

// Fails if the file has changed since it was opened. That comes before any failure of the work,
// since a file that's half written looks damaged.
pub fn WatchedFile.unchanged_during<T: Owned, E>(self, work: fn() -> T fails E | io.Error) -> T {
  answer = work() catch e {
    if @has_changed() { fail @file.error(:changed) }
    fail e
  }

  if @has_changed() { fail @file.error(:changed) }
  answer
}

fn WatchedFile.has_changed(self) -> Bool {
  now = file_details.metadata_of(@file)
  if now.size != @as_opened.size or now.modified != @as_opened.modified { return true }

  // A writer can put the modification time back, but not the status time. That also moves when the
  // file is replaced, renamed or removed, which does no harm.
  now.changed != @as_opened.changed
    and file_details.metadata(@path, follow: true) is some(named)
    and named.is_same_file(now)
}
