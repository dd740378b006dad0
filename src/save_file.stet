// The file that a journey is kept in. A game holds a lock on it for as long as it runs.
//
// What a save may replace is decided in `SaveFile.save`, by `check_may_replace`.
import file_details
import io
import system { FsError, OpenFile, Overwrite }
import ./journey { Journey }
import ./saved

pub table Refusal | message: Str {
  in_use          | "it's open in another game"
  damaged         | "it isn't a whole saved journey"
  name_taken      | "another file has taken the name"
}

// Why a file couldn't be opened or saved.
pub type Failure = refused(Refusal) | disk(FsError)

// The reason, in words for the player.
pub fn Failure.why(self) -> Text {
  match self {
    :refused(refusal) => refusal.message
    :disk(reason) => "{reason}"
  }
}

// A save is refused only when another file is where the last one was.
pub fn Failure.may_have_lost_last_save(self) -> Bool { self is :refused(_) }

// Does the work, and gives its two kinds of failure one type.
pub fn attempt<R>(work: fn() -> R fails Refusal | io.Error) -> R {
  work() catch e {
    fail match e {
      Refusal(refusal) => Failure.refused(refusal)
      io.Error(error) => Failure.disk(error.reason)
    }
  }
}

// Returns none if the work succeeds.
pub fn failure_of(work: fn() fails Refusal | io.Error) -> Failure? {
  attempt(work) catch failure { return failure }
  none
}

pub type SaveFile {
  // This is FILE as the player gave it. It may be a link, or become one.
  pub readonly named: Path,
  locked: io.File,
  // The bytes that this game last read or wrote, which are all that a save may destroy.
  last_save: List<u8>,
  // Whether this game created the file, and hasn't tried to save in it since.
  is_unused: Bool,
}

// Starts a new file for this journey.
pub fn create(named: Path, journey: Journey) -> SaveFile {
  // `trip/` can only name a folder. But a draft ignores the slash, and would make a file `trip`
  // that the same command could never open again.
  if named.display().ends_with("/") { fail io.error(named, :is_folder) }
  path = file_details.resolve_link(named)
  contents = saved.encode(journey)
  locked = put_under_free_name(path, contents) catch io.Error { reason: :exists | :busy, .. } {
    fail Refusal.in_use
  }

  io.sync_parent(path)
  SaveFile { named, locked, last_save: contents, is_unused: true }
}

// Returns the journey as a player comes back to it. This changes nothing.
pub fn open(named: Path) -> (SaveFile, Journey) {
  path = file_details.resolve_link(named)
  locked = lock(path)

  // A file of some other kind could be of any size.
  if (locked.read_exact(0, saved.title.size) else []) != saved.title.bytes { fail Refusal.damaged }
  contents = locked.read_all()
  var journey = saved.decode(contents) else fail Refusal.damaged

  // A disk that's full, busy or failing now may be all right by the first save.
  rehearse_save(path) catch io.Error { reason: :full | :busy | :other, .. } {}
  journey.come_back()
  (SaveFile { named, locked, last_save: contents, is_unused: false }, journey)
}

// A save needs the folder as well as the file, so this begins one and takes it back.
fn rehearse_save(path: Path) {
  // A save's own kind of draft also has to keep the file's owner. It comes second, because in a
  // read-only folder the runtime adds a message of its own to that one's failure.
  for overwrite in [Overwrite.any_file, :writable] {
    (_folder, draft) = open_draft(path, overwrite)
    if Disk.unlink(draft.handle) is :failed(reason) { fail io.error(path, reason) }
  }
}

// Removes the file of a new journey that couldn't be begun. If it stays, it's still a whole save.
pub fn SaveFile.discard_if_unused(self) {
  if not @is_unused { return }
  io.remove(file_details.resolve_link(@named)) catch _ {}
}

// A save may replace nothing, an empty file or this game's last save, and only if no other game has
// that open. If it fails, the file has a whole save, or else whatever someone else has put there.
pub fn SaveFile.save(edit self, journey: Journey) {
  @is_unused = false
  path = file_details.resolve_link(@named)
  _held = lock_if_other(path, @locked)

  // The last look below is what protects another file. But writing the draft can fail before that,
  // as it does over a folder or a read-only file, or on a full disk. Without this first look, the
  // player would then be told of a disk error, and that the last good save stays.
  @check_may_replace(path)

  contents = saved.encode(journey)
  @locked = (if io.exists(path) {
    put_in_place(path, contents, :writable, last_look: () => @check_may_replace(path))
  } else {
    put_under_free_name(path, contents)
  }) catch io.Error { reason: :exists, .. } {
    fail Refusal.name_taken
  }

  @last_save = contents
  io.sync_parent(path)
}

// Fails unless the file is missing, is empty or holds just the last save. A rename would replace a
// link, so one that has come since the path was resolved isn't followed.
fn SaveFile.check_may_replace(self, path: Path) {
  stat = file_details.metadata(path, follow: false) else return
  may_replace = stat.kind is :file
    and (stat.size == 0 or (stat.size == @last_save.size and io.read(path) == @last_save))
  if not may_replace { fail Refusal.name_taken }
}

// Locks any file that has taken the place of `ours`, until the result is dropped. It fails if
// another game has that file open.
fn lock_if_other(path: Path, ours: io.File) -> io.File? {
  stat = try io.stat(path)
  if stat.kind is not :file or stat.is_same_file(ours.stat()) { return none }

  // A file that can't be written needs no lock, since no save can replace it.
  lock(path) catch io.Error { reason: :denied, .. } { none }
}

fn is_at(file: io.File, path: Path) -> Bool {
  io.stat(path) is some(stat) and stat.is_same_file(file.stat())
}

fn lock(path: Path) -> io.File {
  file = io.open_to_write(path, create: false)
  file.lock(0s) catch io.Error { reason: :busy, .. } { fail Refusal.in_use }

  // A game that has just saved has let go of the file that was opened, and holds a new one.
  if not is_at(file, path) { fail Refusal.in_use }
  file
}

// This needs no last look, since the rename itself fails with `exists` if anything has the name.
fn put_under_free_name(path: Path, contents: [u8]) -> io.File {
  put_in_place(path, contents, :nothing, last_look: () => {})
}

// Saves as `io.save` does, by renaming a draft, and returns the new file. But it locks the draft
// first, so that there's no moment in which another game could take the file. `last_look` is called
// just before the rename, and stops it by failing.
fn put_in_place(
  path: Path,
  contents: [u8],
  overwrite: Overwrite,
  last_look: fn() fails Refusal | io.Error,
) -> io.File {
  (_folder, draft) = open_draft(path, overwrite)
  publish(draft, path, contents, last_look) catch e {
    _ = Disk.unlink(draft.handle)
    fail e
  }

  draft
}

// Returns the folder too, which has to stay open for as long as the draft is unpublished.
fn open_draft(path: Path, overwrite: Overwrite) -> (OpenFile, io.File) {
  name = path.name() else fail io.error(path, :is_folder)
  folder = match Disk.open_to_change(:path(path)) {
    :ok(opened) => opened
    :failed(reason) => fail io.error(path, reason)
  }

  draft = match Disk.draft(folder, name.bytes, overwrite, none) {
    :ok(opened) => io.File.of(opened, path.display())
    :failed(reason) => fail io.error(path, reason)
  }

  (folder, draft)
}

fn publish(draft: io.File, path: Path, contents: [u8], last_look: fn() fails Refusal | io.Error) {
  // The name never leads to a file that's only partly written, or that another game could lock.
  claim before Disk.publish(_, _, _) {
    io.File.lock returned _ and io.File.write_at returned _ and io.File.sync returned _
  }

  draft.lock(0s)
  draft.write_at(0, contents)
  draft.sync()

  // A sync can be slow, so this has to come after it.
  last_look()
  match Disk.publish(draft.handle, even_if_canceled: true, stays_open: true) {
    :done => {}

    // It can fail after it has happened, and then the next save has to know these bytes as ours.
    :failed(:other) if is_at(draft, path) => {}
    :failed(reason) => fail draft.error(reason)
    else => fail draft.error(:other)
  }
}
