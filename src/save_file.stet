// The file that a journey is kept in. A game holds a lock on it for as long as it runs.
import file_details
import io
import system { Overwrite }
import ./journey { Journey }
import ./saved

pub table Refusal | message: Str {
  in_use          | "it's open in another game"
  damaged         | "it isn't a whole saved journey"
}

pub type SaveFile { pub readonly path: Path, locked: io.File }

// Starts a new file for this journey.
pub fn create(named: Path, journey: Journey) -> SaveFile {
  if named.display().ends_with("/") { fail io.error(named, :is_folder) }
  path = file_details.resolve_link(named)
  locked = put_in_place(path, saved.encode(journey), :nothing) catch io.Error { reason: :exists
      | :busy, .. } {
    fail Refusal.in_use
  }

  io.sync_parent(path)
  SaveFile { path, locked }
}

// Returns the journey as a player comes back to it. This writes nothing.
pub fn open(named: Path) -> (SaveFile, Journey) {
  path = file_details.resolve_link(named)
  locked = lock(path)

  // A file of some other kind could be of any size.
  if (locked.read_exact(0, saved.title.size) else []) != saved.title.bytes { fail Refusal.damaged }
  var journey = saved.decode(locked.read_all()) else fail Refusal.damaged
  journey.come_back()
  (SaveFile { path, locked }, journey)
}

// If this fails, the file still has a whole save.
pub fn SaveFile.save(edit self, journey: Journey) {
  // Someone may have removed the file, or put another in its place.
  exists = io.exists(@path)
  if exists and not is_at(@locked, @path) { @locked = lock(@path) }

  @locked = put_in_place(@path, saved.encode(journey), if exists { :writable } else { :nothing })
  io.sync_parent(@path)
}

// Removes the file of a journey that couldn't be begun. If it stays, it's still a whole save.
pub fn SaveFile.discard(self) {
  io.remove(@path) catch _ {}
}

fn is_at(file: io.File, path: Path) -> Bool {
  io.stat(path) is some(stat) and stat.is_same_file(file.stat())
}

fn lock(path: Path) -> io.File {
  file = io.open_to_write(path, create: false)
  file.lock(0s) catch io.Error { reason: :busy, .. } { fail Refusal.in_use }

  // A game that has just saved has let go of the file that was opened, and holds a new one.
  if not is_at(file, path) { fail Refusal.in_use }
  file
}

// Saves as `io.save` does, by renaming a draft, and returns the new file. But it locks the draft
// first, so that there's no moment in which another game could take the file.
fn put_in_place(path: Path, contents: [u8], overwrite: Overwrite) -> io.File {
  name = path.name() else fail io.error(path, :is_folder)
  folder = match Disk.open_to_change(:path(path)) {
    :ok(opened) => opened
    :failed(reason) => fail io.error(path, reason)
  }

  draft = match Disk.draft(folder, name.bytes, overwrite, none) {
    :ok(opened) => io.File.of(opened, path.display())
    :failed(reason) => fail io.error(path, reason)
  }

  publish(draft, contents) catch e {
    _ = Disk.unlink(draft.handle)
    fail e
  }

  draft
}

fn publish(draft: io.File, contents: [u8]) {
  // The name never leads to a file that's only partly written, or that another game could lock.
  claim before Disk.publish(_, _, _) {
    io.File.lock returned _ and io.File.write_at returned _ and io.File.sync returned _
  }

  draft.lock(0s)
  draft.write_at(0, contents)
  draft.sync()
  match Disk.publish(draft.handle, even_if_canceled: true, stays_open: true) {
    :done => {}
    :failed(reason) => fail draft.error(reason)
    else => fail draft.error(:other)
  }
}
