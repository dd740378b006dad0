import system { FakeDisk, OpenFile }
import tasks
import ./journey
import ./logbook

with Fs, Disk, FileInfo, FileControl = FakeDisk.new()

// These are summaries, whose saves are short.
fn first() -> Journey { journey.after(logbook.won_with_a_loss(7)) }

fn second() -> Journey { journey.after(logbook.won_with_a_loss(12)) }

test "a file has the last journey that was saved, and nothing is left beside it" {
  var file = create("trip", first())
  file.save(second())
  _ = take file
  expect open("trip").1 == second() and named_files().keys() == ["trip"]
}

test "a file is refused while another game has it, however often that has saved" {
  var file = create("trip", first())
  file_details.make_symlink("trip", "link")
  for _ in 0..3 {
    expect open("trip") fails Refusal.in_use
    expect open("link") fails Refusal.in_use
    expect create("trip", first()) fails Refusal.in_use
    file.save(second())
  }

  expect Fs.files["trip"] == saved.encode(second())
}

test "a file that isn't a whole journey is refused, and left as it was" {
  whole = saved.encode(first())
  cut = each(0..=whole.size)
  contents: List<u8> = if cut == whole.size { copy "hello".bytes } else { copy whole[..cut] }
  Fs.files["trip"] = contents
  expect open("trip") fails Refusal.damaged
  expect Fs.files["trip"] == contents and Fs.files.size == 1
}

test "a name that can only be a folder's makes no file" {
  expect create(each<Path>("trip/", "trip/.", "nowhere/trip"), first()) fails io.Error { .. }
  expect io.list_names(".").is_empty()
}

test "a link stays a link" {
  file_details.make_symlink("trip", "link")
  _ = create("link", first())
  var file = open("link").0
  file.save(second())
  expect Fs.files["trip"] == saved.encode(second())
  expect file_details.link_target("link") == "trip".bytes
}

test "a save that fails leaves the last good one, still locked, and a later one works" {
  var file = create("trip", first())
  Fs.free_bytes = each(0, 10)
  expect file.save(second()) fails io.Error { reason: :full, .. }
  expect Fs.files["trip"] == saved.encode(first())
  expect io.list_names(".") == ["trip"] and Fs.open_count() == 1
  expect open("trip") fails Refusal.in_use

  Fs.free_bytes = 1_000_000
  file.save(second())
  expect Fs.files["trip"] == saved.encode(second())
}

test "a file that was removed or replaced is saved again, unless another game has the name" {
  var file = create("trip", first())
  io.remove("trip")
  if each(false, true) {
    _other = create("trip", first())
    expect file.save(second()) fails Refusal.in_use
    expect Fs.files["trip"] == saved.encode(first())
  }

  file.save(second())
  expect Fs.files["trip"] == saved.encode(second())
  expect open("trip") fails Refusal.in_use
}

test "whichever step of a save fails, or loses power, the file has one journey or the other" {
  var file = create("trip", first()), is_saved = true
  step = each(0..8)
  if each(false, true) { Disk.power_loss_after = step } else { Fs.failing_changes = [step] }
  file.save(second()) catch _ { is_saved = false }
  _ = take file
  Disk.restart(each(0..10))
  (_, found) = open("trip")
  expect found == second() or (found == first() and not is_saved)
}

test "no other game gets the file at any moment of a save" {
  var file = create("trip", first())
  simulate(only: [], () => {
    tasks.all(
      () => {
        for _ in 0..3 { file.save(second()) }
      },
      () => {
        for _ in 0..9 {
          expect open("trip") fails Refusal.in_use
          _ = tasks.yield_now()
        }
      },
    )
  })
}

type Contents =
  | empty
  | text
  | last_save
  | first_save
  | another_journey
  | cut_short
  | longer
  | changed

// What other people and programs can do between saves.
type Meddling =
  | nothing
  | remove
  | move_onto(Contents)
  | write_into(Contents)
  | move_and_link
  | link_to(Contents)

fn bytes_of(contents: Contents, last: [u8]) -> List<u8> {
  match contents {
    :empty => []
    :text => copy "hello".bytes
    :last_save => copy last
    :first_save => saved.encode(first())
    :another_journey => saved.encode(journey.after(logbook.won_with_a_loss(20)))
    :cut_short => copy last[..last.size - 1]
    :longer => concat([last, "\n"])
    :changed => concat([last[..last.size - 1], [~last[last.size - 1]]])
  }
}

// `spare` is a name that's free. Moving a missing file leaves a link to nothing, and moving a link
// leaves a chain.
fn meddle(meddling: Meddling, last: [u8], spare: Path) {
  match meddling {
    :nothing => {}
    :remove => io.remove("trip")
    :move_onto(contents) => {
      io.save(spare, bytes_of(contents, last))
      io.rename(spare, "trip")
    }
    :move_and_link => {
      if io.list_names(".").has("trip") { io.rename("trip", spare) }
      file_details.make_symlink(spare, "trip")
    }
    :link_to(contents) => {
      io.save(spare, bytes_of(contents, last))
      io.remove("trip")
      file_details.make_symlink(spare, "trip")
    }
    :write_into(contents) => {
      file = io.open_to_write("trip")
      file.resize(0)
      file.write_at(0, bytes_of(contents, last))
    }
  }
}

// The fake disk also keeps some files that have lost their names.
fn named_files() -> Map<Text, List<u8>> {
  var files = copy Fs.files
  files.retain((name, _) => not name.starts_with("\0"))
  files
}

// Each name that's a symbolic link, and what it holds.
fn symlinks() -> Map<Text, Text> {
  var found = Map<Text, Text>()
  for name in io.list_names(".") {
    target = file_details.link_target("./{name}") catch io.Error { reason: :invalid, .. } {
      continue
    }

    found[name] = target.utf8_lossy()
  }

  found
}

fn where_it_leads(name: Str) -> Text {
  if symlinks().get(name) is some(next) { where_it_leads(next) } else { name }
}

// The system follows at most 40 links in a chain.
type Meddlings = List<Meddling> where it.size <= 12

test "a save replaces nothing but its game's last save, and otherwise changes no file" (
  steps: Meddlings,
  is_reopened: Bool,
  begins_as_link: Bool,
) {
  if begins_as_link { file_details.make_symlink("kept", "trip") }
  if is_reopened { io.save("trip", saved.encode(first())) }
  var file = if is_reopened { open("trip").0 } else { create("trip", first()) }
  var last = saved.encode(first())
  for at, meddling in steps {
    meddle(meddling, last, system.any_path("spare{at}"))
    symlinks_before = symlinks()
    var expected = named_files()
    found = io.read("trip") catch io.Error { reason: :missing, .. } { [] }
    now = journey.after(logbook.won_with_a_loss(u32(100 + at)))
    may_save = found.is_empty() or found == last
    if may_save {
      last = saved.encode(now)
      expected[where_it_leads("trip")] = last
    }

    var has_saved = true
    file.save(now) catch Refusal(_) { has_saved = false }
    expect has_saved == may_save and named_files() == expected and symlinks() == symlinks_before
    if has_saved { expect open("trip") fails Refusal.in_use }
  }
}

test "a save fails, and changes nothing, if the chain of links is too long to follow" {
  var file = create("trip", first())
  for at in 0..41 { meddle(:move_and_link, [], system.any_path("spare{at}")) }
  before = (named_files(), symlinks())
  expect file.save(second()) fails io.Error { reason: :invalid, .. }
  expect (named_files(), symlinks()) == before
}

type OddDisk = gets_a_file_during_a_sync | gets_a_link_during_a_sync | fails_after_renaming

OddDisk is Disk {
  fn sync_yielding(self, f: OpenFile, whole: Bool) -> Disk.sync_yielding {
    if self is :gets_a_file_during_a_sync { Fs.files["trip"] = copy "hello".bytes }
    if self is :gets_a_link_during_a_sync {
      meddle(:move_and_link, [], "kept") catch e { panic("{e}") }
    }

    Disk.sync_yielding(f, whole)
  }

  fn publish(self, draft: OpenFile, even_if_canceled: Bool, stays_open: Bool) -> Disk.publish {
    published = Disk.publish(draft, even_if_canceled, stays_open)
    if self is :fails_after_renaming { :failed(:other) } else { published }
  }

  forward open, open_like, open_to_change, open_above, save_target, draft, draft_in_turn, draft_like
  forward create_to_replace, copy_range, read_at, read_at_yielding, write_at, sync, resize, reserve
  forward truncate_and_reopen, size, stat_file, lock, is_locked, sync_parent, unlink, keep_open
  forward free_space, close, real_path
}

test "a file that arrives while a save is being written is left alone" {
  var file = create("trip", first())
  if each(false, true) { io.remove("trip") }
  with Disk = OddDisk.gets_a_file_during_a_sync {
    expect file.save(second()) fails Refusal.name_taken
  }

  expect Fs.files["trip"] == "hello".bytes and io.list_names(".") == ["trip"]
}

test "a link that arrives while a save is being written stays a link, and the next save follows it" {
  var file = create("trip", first())
  with Disk = OddDisk.gets_a_link_during_a_sync {
    expect file.save(second()) fails Refusal.name_taken
  }

  file.save(second())
  expect where_it_leads("trip") == "kept" and Fs.files["kept"] == saved.encode(second())
}

test "a rename that's reported as failed, but has happened, doesn't stop later saves" {
  var file = create("trip", first())
  with Disk = OddDisk.fails_after_renaming { file.save(second()) }
  expect open("trip") fails Refusal.in_use
  file.save(first())
  expect Fs.files["trip"] == saved.encode(first())
}

test "whichever call of a save fails, the next save knows the file as its own" {
  var file = create("trip", first())
  Fs.failing_calls = [each(0..30)]
  file.save(second()) catch io.Error(_) {}
  Fs.failing_calls = []
  file.save(first())
  expect Fs.files["trip"] == saved.encode(first())
}

test "a folder or a read-only file has taken the name like any other file" {
  var file = create("trip", first())
  io.remove("trip")
  if each(false, true) {
    io.make_folders("trip")
  } else {
    io.save("trip", "hello")
    file_details.chmod("trip", 0o444)
  }

  expect file.save(second()) fails Refusal.name_taken
}

test "a journey that has taken the name is refused if it's open, and otherwise stays free to open" {
  var file = create("trip", first())
  io.save("trip", saved.encode(second()))
  expect file.save(first()) fails Refusal.name_taken
  _other = open("trip")
  expect file.save(first()) fails Refusal.in_use
}

test "a file that an older build wrote counts as the save that was last read" {
  Fs.files["trip"] = saved.as_saved_before_marks(saved.in_turmoil())
  var file = open("trip").0
  file.save(second())
  expect Fs.files["trip"] == saved.encode(second())
}

test "whatever the permissions, a journey opens exactly if it can be saved, and opening changes nothing" {
  (folder_mode, file_mode) = (each(0..8) * 0o100, each(0..8) * 0o100)
  name = each<Path>("dir/trip", "link")
  io.make_folders("dir")
  file_details.make_symlink("dir/trip", "link")
  var file = create(name, first())
  file_details.chmod("dir/trip", file_mode)
  file_details.chmod("dir", folder_mode)
  can_be_saved = failure_of(() => file.save(first())) is none
  _ = take file

  Fs.ignores_modes = true
  before = (io.stat("dir/trip"), named_files())
  Fs.ignores_modes = false
  expect (failure_of(() => _ = open(name)) is none) == can_be_saved
  Fs.ignores_modes = true
  expect (io.stat("dir/trip"), named_files()) == before and io.list_names("dir") == ["trip"]
}

test "a full disk doesn't keep a journey from opening, since it may have room later" {
  _ = create("trip", first())
  Fs.free_bytes = 0
  if each(false, true) { Disk.draft.answer_next(:failed(:full)) }
  expect open("trip").1 == first()
}
