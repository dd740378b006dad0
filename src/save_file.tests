import system { FakeDisk }
import tasks
import ./journey
import ./logbook

with Fs, Disk, FileInfo, FileControl = FakeDisk.new()

// These are summaries, whose saves are short.
fn first() -> Journey { journey.after(logbook.won_with_a_loss(7)) }

fn second() -> Journey { journey.after(logbook.won_with_a_loss(12)) }

test "a file has the last journey that was saved, and nothing is left beside it" {
  var file = create("trip", first())
  file.save(second())
  _ = take file
  expect open("trip").1 == second() and Fs.files.keys() == ["trip"]
}

test "a file is refused while another game has it, however often that has saved" {
  var file = create("trip", first())
  file_details.make_symlink("trip", "link")
  for _ in 0..3 {
    expect open("trip") fails Refusal.in_use
    expect open("link") fails Refusal.in_use
    expect create("trip", first()) fails Refusal.in_use
    file.save(second())
  }

  expect Fs.files["trip"] == saved.encode(second())
}

test "a file that isn't a whole journey is refused, and left as it was" {
  whole = saved.encode(first())
  cut = each(0..=whole.size)
  contents: List<u8> = if cut == whole.size { copy "hello".bytes } else { copy whole[..cut] }
  Fs.files["trip"] = contents
  expect open("trip") fails Refusal.damaged
  expect Fs.files["trip"] == contents and Fs.files.size == 1
}

test "a name that can only be a folder's makes no file" {
  expect create(each<Path>("trip/", "trip/.", "nowhere/trip"), first()) fails io.Error { .. }
  expect io.list_names(".").is_empty()
}

test "a link stays a link" {
  file_details.make_symlink("trip", "link")
  _ = create("link", first())
  var file = open("link").0
  file.save(second())
  expect Fs.files["trip"] == saved.encode(second())
  expect file_details.link_target("link") == "trip".bytes
}

test "a save that fails leaves the last good one, still locked, and a later one works" {
  var file = create("trip", first())
  Fs.free_bytes = each(0, 10)
  expect file.save(second()) fails io.Error { reason: :full, .. }
  expect Fs.files["trip"] == saved.encode(first())
  expect io.list_names(".") == ["trip"] and Fs.open_count() == 1
  expect open("trip") fails Refusal.in_use

  Fs.free_bytes = 1_000_000
  file.save(second())
  expect Fs.files["trip"] == saved.encode(second())
}

test "a file that was removed or replaced is saved again, unless another game has the name" {
  var file = create("trip", first())
  io.remove("trip")
  if each(false, true) {
    _other = create("trip", first())
    expect file.save(second()) fails Refusal.in_use
    expect Fs.files["trip"] == saved.encode(first())
  }

  file.save(second())
  expect Fs.files["trip"] == saved.encode(second())
  expect open("trip") fails Refusal.in_use
}

test "whichever step of a save fails, or loses power, the file has one journey or the other" {
  var file = create("trip", first()), is_saved = true
  step = each(0..8)
  if each(false, true) { Disk.power_loss_after = step } else { Fs.failing_changes = [step] }
  file.save(second()) catch _ { is_saved = false }
  _ = take file
  Disk.restart(each(0..10))
  (_, found) = open("trip")
  expect found == second() or (found == first() and not is_saved)
}

test "no other game gets the file at any moment of a save" {
  var file = create("trip", first())
  simulate(only: [], () => {
    tasks.all(
      () => {
        for _ in 0..3 { file.save(second()) }
      },
      () => {
        for _ in 0..9 {
          expect open("trip") fails Refusal.in_use
          _ = tasks.yield_now()
        }
      },
    )
  })
}

type Contents =
  | empty
  | text
  | last_save
  | first_save
  | another_journey
  | cut_short
  | longer
  | changed

// What other people and programs can do between saves.
type Meddling = nothing | remove | move_onto(Contents) | write_into(Contents)

fn bytes_of(contents: Contents, last: [u8]) -> List<u8> {
  match contents {
    :empty => []
    :text => copy "hello".bytes
    :last_save => copy last
    :first_save => saved.encode(first())
    :another_journey => saved.encode(journey.after(logbook.won_with_a_loss(20)))
    :cut_short => copy last[..last.size - 1]
    :longer => concat([last, "\n"])
    :changed => concat([last[..last.size - 1], [~last[last.size - 1]]])
  }
}

fn meddle(meddling: Meddling, last: [u8]) {
  match meddling {
    :nothing => {}
    :remove => io.remove("trip")
    :move_onto(contents) => io.save("trip", bytes_of(contents, last))
    :write_into(contents) => {
      file = io.open_to_write("trip")
      file.resize(0)
      file.write_at(0, bytes_of(contents, last))
    }
  }
}

test "a save replaces nothing but its game's last save, and otherwise changes no file" (
  steps: List<Meddling>,
  is_reopened: Bool,
) {
  if is_reopened { Fs.files["trip"] = saved.encode(first()) }
  var file = if is_reopened { open("trip").0 } else { create("trip", first()) }
  var last = saved.encode(first())
  for at, meddling in steps {
    meddle(meddling, last)
    var expected = copy Fs.files
    found = io.read("trip") catch io.Error { reason: :missing, .. } { [] }
    now = journey.after(logbook.won_with_a_loss(u32(100 + at)))
    may_save = found.is_empty() or found == last
    if may_save {
      last = saved.encode(now)
      expected["trip"] = last
    }

    var has_saved = true
    file.save(now) catch Refusal(_) { has_saved = false }
    expect has_saved == may_save and Fs.files == expected
  }
}

test "a file that arrives while a save is being written is left alone" {
  var file = create("trip", first())
  if each(false, true) { io.remove("trip") }
  simulate(only: [], () => {
    tasks.all(
      () => { expect file.save(second()) fails Refusal(_) },
      () => {
        while Disk.write_at.calls.size < 2 { _ = tasks.sleep(0s) }
        Fs.files["trip"] = copy "hello".bytes
      },
    )
  })

  expect Fs.files["trip"] == "hello".bytes and Fs.files.size == 1
}
