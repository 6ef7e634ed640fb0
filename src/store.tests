import file_details
import system { FakeDisk }

with Fs, Disk, FileInfo, FileControl = FakeDisk.new()

data Note { text: Text }
Note is Bytes

data GaveUp {}

fn write(key: Key, text: Str) {
  open_to_change("db").change((edit transaction) => transaction.put(key, Note { text }))
}

fn View.text(self, key: Key) -> Text? { @get<Note>(key).map(note => note.text) }

fn read(key: Key) -> Text? { open_to_read("db").text(key) }

fn back_up_blocks() {
  name = io.list_names("db")[0]
  file_details.make_hard_link("db/{name}", "./backup of {name}")
}

test "a block can be written, replaced and removed" {
  expect open_to_read("db") fails Problem.no_store
  expect write(:settings, "a") fails Problem.no_store
  _ = create("db")
  write(:settings, "a")
  write(:stations, "b")
  write(:settings, "c")
  expect read(:settings) == "c"

  open_to_change("db").change((edit transaction) => transaction.remove(:settings))
  expect read(:settings) is none
  expect read(:stations) == "b"
}

test "a change sees its own writes, and leaves none if it fails" {
  _ = create("db")
  write(:settings, "old")
  expect open_to_change("db").change((edit transaction) => {
    transaction.put(:settings, Note { text: "new" })
    expect transaction.view.text(:settings) == "new"
    fail GaveUp {}
  }) fails GaveUp {}

  expect read(:settings) == "old"
}

test "a reader's view doesn't see later changes" {
  _ = create("db")
  write(:settings, "old")
  view = open_to_read("db")
  for _ in 0..5 { write(:settings, "new") }
  expect view.text(:settings) == "old"
}

test "a change finishes in the store that it began in, though another has taken its name" {
  _ = create("new")
  open_to_change("new")
    .change((edit transaction) => transaction.put(:settings, Note { text: "the other's" }))
  _ = create("db")
  open_to_change("db").change((edit transaction) => {
    io.rename("db", "old")
    io.rename("new", "db")
    transaction.put(:settings, Note { text: "changed" })
  })

  expect read(:settings) == "the other's"
  expect open_to_read("old").text(:settings) == "changed"
}

test "a change fails if another store's files are put in its folder, and leaves them alone" {
  (moves_blocks, is_twin) = (each(false, true), each(false, true))
  for path in ["db", "new"] {
    text = if path == "db" or is_twin { "first" } else { "other" }
    create("./{path}").change((edit transaction) => transaction.put(:settings, Note { text }))
  }

  if moves_blocks { back_up_blocks() }
  right = open_to_read("new").text(:settings)
  expect open_to_change("db").change((edit transaction) => {
    transaction.put(:stations, Note { text: "changed" })
    io.make_folders("old")
    for name in io.list_names("db") { io.rename("db/{name}", "old/{name}") }
    for name in io.list_names("new") { io.rename("new/{name}", "db/{name}") }
  }) fails io.Error { reason: :changed, .. }

  expect read(:settings) == right and read(:stations) is none
}

test "a change fails if a backup's files are copied over its own, and leaves them alone" {
  _ = create("db")
  write(:settings, "backed up")
  backup = ["manifest", "blocks.0"].map(name => (name, io.read("db/{name}")))
  write(:stations, "later")
  expect open_to_change("db").change((edit transaction) => {
    transaction.put(:settings, Note { text: "changed" })
    for (name, contents) in backup {
      file = io.open_to_write("db/{name}")
      file.resize(0)
      file.add(contents)
    }
  }) fails io.Error { reason: :changed, .. }

  expect read(:settings) == "backed up"
}

test "any damaged or missing byte is reported" {
  _ = create("db")
  write(:settings, "some text")
  path: Path = each("db/manifest", "db/blocks.0")
  whole = io.read(path)
  for at in 0..whole.size {
    var flipped = copy whole
    flipped[at] ^= 1
    for damaged in [flipped, copy whole[..at]] {
      io.save(path, damaged)
      expect read(:settings) fails Problem.damaged(_)
    }
  }
}

test "blocks that have lost their manifest aren't overwritten" {
  _ = create("db")
  write(:settings, "a")
  io.remove("db/manifest")
  expect create("db") fails Problem.damaged(_)
}

test "rewriting a block doesn't make the store grow, or lose the others" {
  _ = create("db")
  io.save("db/blocks.bak", "not the store's")
  write(:stations, "kept")
  for round in 0..50 { write(:settings, "round {round}") }
  expect read(:stations) == "kept"
  expect read(:settings) == "round 49"
  expect io.list_names("db").count(name => name.starts_with("blocks.")) == 2
  expect used_bytes() < 200
}

test "with a backup before each change, the blocks move once each time, and don't pile up" {
  _ = create("db")
  write(:stations, "kept")
  for round in 0..20 {
    back_up_blocks()
    write(:settings, "x".repeat(round % 2 * 500))
    expect io.list_names("db") == ["blocks.{round + 1}", "manifest"]
    expect used_bytes() < 700
  }

  expect read(:stations) == "kept"
}

test "a damaged block is still reported after it has been moved" {
  _ = create("db")
  write(:stations, "kept")
  io.save("db/blocks.0", io.read("db/blocks.0").replace("kept", "lost"))
  for round in 0..10 { write(:settings, "round {round}") }
  expect not io.exists("db/blocks.0")
  expect read(:stations) fails Problem.damaged("the station names")
}

test "the files keep their permissions when the blocks move" {
  _ = create("db")
  write(:settings, "a")
  mode = each(0o600, 0o660)
  for name in io.list_names("db") {
    file_details.chmod("db/{name}", mode)
    file_details.chown("db/{name}", none, 7)
  }

  if each(false, true) { back_up_blocks() }
  while io.exists("db/blocks.0") { write(:settings, "a") }
  for name in io.list_names("db") {
    found = file_details.metadata("db/{name}", follow: false) else panic("it was listed")
    expect (found.mode, found.group) == (mode, 7)
  }
}

test "a change removes the blocks that an interrupted one left behind" {
  _ = create("db")
  while not io.exists("db/blocks.2") { write(:settings, "a") }
  for left in [0, 1, 3] { io.save("db/blocks.{left}", "left behind") }
  write(:stations, "b")
  expect io.list_names("db") == ["blocks.2", "manifest"]
}

type Stem = Int where 0 <= it < 4
const stems: List<Text> = ["blocks.", "blocks.0", "blocks.0.", "manifest."]

test "changes touch no file that the store couldn't have written" (others: List<(Stem, Int)>) {
  _ = create("db")
  rounds = 6
  own = List.filled_by(rounds + 2, generation => "blocks.{generation}")
  names = others.map(((stem, number)) => "{stems[stem]}{number}").filter(name => not own.has(name))
  for name in names { io.save("db/{name}", name) }
  for round in 0..rounds { write(:settings, "round {round}") }
  expect not io.exists("db/blocks.0")
  for name in names { expect io.read_text("db/{name}") == name }
}

test "a change that writes nothing frees the space of one that filled the disk" {
  _ = create("db")
  write(:stations, "x".repeat(500))
  for _ in 0..2 { write(:settings, "y".repeat(500)) }
  used = used_bytes()

  // This leaves most of the file out of date, so it moves the blocks, and runs out of room.
  Fs.free_bytes = 300
  expect write(:settings, "z") fails io.Error { reason: :full, .. }
  open_to_change("db").change((edit _transaction) => {})
  expect used_bytes() == used
}

type Length = Int where 0 <= it <= 60
type Lengths = List<(Length, Bool)> where it.size <= 5

fn used_bytes() -> Int { io.list("db").sum(entry => entry.stat.size) }

test "wherever the disk fills, the next change gets all of the space back" (
  earlier: Lengths,
  length: Length,
  has_backup: Bool,
) {
  _ = create("db")
  write(:stations, "x".repeat(100))
  for (size, is_backed_up) in earlier {
    if is_backed_up { back_up_blocks() }
    write(:settings, "y".repeat(size * 5))
  }

  if has_backup { back_up_blocks() }
  used = used_bytes()

  // It starts with just the room to replace the manifest, and gets more until the change fits.
  var room = io.read("db/manifest").size
  loop {
    Fs.free_bytes = room
    fits = {
      write(:settings, "z".repeat(length))
      true
    } catch io.Error { reason: :full, .. } {
      false
    }

    if fits { break }
    open_to_change("db").change((edit _transaction) => {})
    expect used_bytes() == used
    room += 7
  }
}
