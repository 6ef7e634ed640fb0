// Keeps blocks of bytes in a folder, and changes any number of them all at once.
//
// The folder has two files. blocks.N only grows: a changed block is written again at its end.
// manifest says where each current block is, and holds its checksum. A change takes effect when the
// manifest is replaced, so a crash before that leaves only a tail that the next change cuts off.
// When most of blocks.N is out of date, a change copies the rest to blocks.N+1. It also does that
// before writing if blocks.N has another hard link, which may be another store's.
//
// A path may come to name another store at any time. So it's only used to open the folder, and the
// files are reached through that.
import bytes { Bytes }
import crc
import file_details
import io
import io { Folder }
import ./calendar
import ./calendar { Week }
import ./page { Span }

pub type Key = settings | stations | readings(Week) | page(cutoff: Int, span: Span)

Key is Bytes

pub Key is Shown {
  fn text(self) -> Text {
    match self {
      :settings => "the settings"
      :stations => "the station names"
      :readings(week) => "the readings of {calendar.name(week)}"
      :page(_, _) => "a page of stretches"
    }
  }
}

pub type Problem = no_store | damaged(what: Text)

data Extent { offset: Size, size: Size, checksum: u32 }

// `generation` is the N in blocks.N, and `end` is how much of that file has been committed.
data Manifest { generation: Size = 0, end: Size = 0, extents: Map<Key, Extent> = Map() }

Manifest is Bytes { is_saved = true }

// Whether it's still the one that `create` saved, with no change committed since. Readers don't
// count that as a store, and the file of blocks may not exist yet.
fn Manifest.is_blank(self) -> Bool { @end == 0 }

// A store that may be changed. It's the same one, whatever becomes of its path.
pub type Store { folder: Folder }

// A store's blocks, to be read. One from `open_to_read` stays as it was then, whatever changes come
// later. A transaction has its own, to which it appends.
pub type View { manifest: Manifest, file: io.File }

// A change that's under way. `view` has its writes so far.
pub type Transaction {
  pub readonly view: View,
  folder: read Folder,
  began_with: Manifest,
  // If so, the view's file may be another store's too, and mustn't be written.
  shares_blocks: Bool,
}

// It takes no lock, since committed bytes are never overwritten.
pub fn open_to_read(path: Path) -> View {
  folder = Folder.open_to_read(path) catch io.Error { reason: :missing, .. } {
    fail Problem.no_store
  }

  loop {
    manifest = read_manifest(folder) else fail Problem.no_store
    if manifest.is_blank() { fail Problem.no_store }
    file = folder.open(blocks_name(manifest.generation)) catch io.Error { reason: :missing, .. } {
      // A change may have moved the blocks since the manifest was read.
      if read_manifest(folder)?.generation != manifest.generation { continue }
      fail Problem.damaged("the file of blocks")
    }

    return View { manifest, file }
  }
}

// Returns none if there's no such block.
pub fn View.get<T: Bytes<bytes.Anywhere> + Owned>(self, key: Key) -> T? {
  extent = try @manifest.extents.get(key)
  block = @read(key, extent)
  if crc.crc32c(0, block) != extent.checksum { fail Problem.damaged("{key}") }
  some(bytes.try_decode<T>(block) else fail Problem.damaged("{key}"))
}

pub fn View.keys(self) -> List<Key> { @manifest.extents.keys() }

fn View.read(self, key: Key, extent: Extent) -> List<u8> {
  @file.read_exact(extent.offset, extent.size) else fail Problem.damaged("{key}")
}

pub fn Transaction.put<T: Bytes<bytes.Anywhere>>(edit self, key: Key, value: T) {
  @stop_sharing_blocks()
  block = bytes.encode(value)
  @view.append(key, block, crc.crc32c(0, block))
}

pub fn Transaction.remove(edit self, key: Key) { _ = @view.manifest.extents.swap_remove(key) }

fn View.append(edit self, key: Key, block: [u8], checksum: u32) {
  @file.write_at(@manifest.end, block)
  @manifest.extents[key] = Extent { offset: @manifest.end, size: block.size, checksum }
  @manifest.end += block.size
}

// Makes an empty store, unless there's one already.
pub fn create(path: Path) -> Store {
  io.make_folders(path)
  folder = Folder.open_to_edit(path)
  _lock = folder.lock()
  if read_manifest(folder) is none { save_manifest(folder, Manifest {}) }
  Store { folder }
}

// Returns none if there's no store, not even a damaged one.
pub fn try_open_to_change(path: Path) -> Store? {
  folder = Folder.open_to_edit(path) catch io.Error { reason: :missing, .. } { return none }
  if has_blocks(folder) or folder.exists("manifest") { Store { folder } } else { none }
}

pub fn open_to_change(path: Path) -> Store { try_open_to_change(path) else fail Problem.no_store }

// Commits all that `work` writes, or nothing if it fails. Changes take turns.
// It refuses a file that has lost blocks off its end, unless they're pages and `replaces_pages`.
pub fn Store.change<E>(self, work: fn(edit Transaction) fails E, replaces_pages: Bool = false) {
  _lock = @folder.lock()
  var transaction = begin(@folder, replaces_pages)
  work(edit transaction)
  commit(@folder, take transaction.view, transaction.began_with)
}

fn begin(folder: Folder, replaces_pages: Bool) -> Transaction {
  // The blocks that the manifest names are never removed.
  claim never uses io.remove
  claim never uses Folder.remove except [remove_blocks]
  claim before remove_blocks(_, generation, _) {
    last read_manifest returned some(current) and generation != current.generation
  }

  began_with = read_manifest(folder) else fail folder.error("manifest", :missing)
  file = folder.open_to_write(blocks_name(began_with.generation), create: began_with.is_blank())
  view = View { manifest: began_with.without_lost_pages(file.size(), replaces_pages), file }
  shares_blocks = view.is_shared(folder)
  transaction = Transaction { view, folder, began_with, shares_blocks }
  transaction.discard_leftovers()
  transaction
}

// A block that runs past the end of the file is lost. That's damage, unless it's a page and the
// change is about to replace those.
fn Manifest.without_lost_pages(self, file_size: Size, replaces_pages: Bool) -> Manifest {
  claim if succeeds { result.generation == @generation }

  var kept = copy self
  for key, extent in @extents {
    if extent.offset + extent.size <= file_size { continue }
    if not replaces_pages or key is not :page(_, _) {
      fail Problem.damaged("the end of the blocks")
    }

    _ = kept.extents.swap_remove(key)
  }

  kept
}

// What a failed change wrote is dropped first, since it may have filled the disk. That needn't be
// durable, because every change does it. But the end of a shared file may be another store's.
fn Transaction.discard_leftovers(self) {
  if not @shares_blocks { @view.file.resize(@view.manifest.end) }
  remove_blocks(@folder, @view.manifest.generation + 1, durable: false)
}

// Copies the blocks to a file of this store's own, if they're shared. That waits for the first
// write, so that a change which writes nothing needs no room for the copy.
fn Transaction.stop_sharing_blocks(edit self) {
  if not @shares_blocks { return }
  @view = compact(@folder, @view)
  @shares_blocks = false
}

// Whether the file has another hard link. One with a single link is still another's if it has just
// been removed from this folder.
fn View.is_shared(self, folder: Folder) -> Bool {
  file_details.metadata_of(@file).links > 1 or not @is_in(folder)
}

fn View.is_in(self, folder: Folder) -> Bool {
  folder.stat(blocks_name(@manifest.generation)) is some(named) and named.is_same_file(@file.stat())
}

// Whether `saved` is the view's manifest, and the view's file has been synced.
spec fn is_ready(view: View, saved: Manifest) -> Bool {
  saved == view.manifest and any io.File.sync(file) returned _ { file.name == view.file.name }
}

fn commit(folder: Folder, take written: View, began_with: Manifest) {
  // The manifest is replaced only after a sync of the file that has its blocks, all written by
  // then.
  claim before io.File.write_at(_, _, _) { io.File.sync never called }
  claim before save_manifest(_, saved) {
    if compact called {
      any compact returned moved { is_ready(moved, saved) }
    } else {
      is_ready(written, saved)
    }
  }

  // Nothing is removed until the manifest has been replaced, and then not the blocks that it names.
  claim never uses io.remove
  claim never uses Folder.remove except [remove_blocks]
  claim before remove_blocks(_, generation, _) {
    last save_manifest(_, saved) returned _ and generation != saved.generation
  }

  is_due = should_compact(written.manifest, began_with)
  next = if is_due { compact(folder, written) } else { take written }
  next.file.sync()

  // The lock doesn't stop someone from putting another store's files in the folder.
  if not next.is_in(folder) or read_manifest(folder) != began_with {
    fail folder.error("", :changed)
  }

  save_manifest(folder, next.manifest)

  // The change has been made, so this mustn't report it as failed. The next one tries again.
  remove_earlier_generations(folder, next.manifest.generation) catch e {
    Log.line("couldn't remove old blocks: {e}")
  }
}

// The blocks move at most once in a change, so that a failed one can only leave blocks.N+1. They
// stay put if nothing has changed, so that such a change can always free the space of a failed one.
fn should_compact(written: Manifest, began_with: Manifest) -> Bool {
  live_bytes = written.extents.values().sum(extent => extent.size)
  written.end > 2 * live_bytes
    and written.generation == began_with.generation
    and written != began_with
}

// Copies the current blocks to the next generation's file. A block keeps its old checksum, so that
// copying can't make a damaged one look sound.
fn compact(folder: Folder, from: View) -> View {
  generation = from.manifest.generation + 1
  file =
    folder.create_new(blocks_name(generation), replacing: blocks_name(from.manifest.generation))
  folder.sync()
  var to = View { manifest: Manifest { generation }, file }
  for key, extent in from.manifest.extents {
    to.append(key, from.read(key, extent), extent.checksum)
  }

  to
}

fn remove_earlier_generations(folder: Folder, current: Size) {
  for name in folder.list_names() {
    generation = generation_of(name) else continue
    if generation < current { remove_blocks(folder, generation) }
  }
}

fn remove_blocks(folder: Folder, generation: Size, durable: Bool = true) {
  folder.remove(blocks_name(generation), durable)
}

// The file is a checksum of the manifest, and then the manifest. Returns none if there's no store.
fn read_manifest(folder: Folder) -> Manifest? {
  saved = folder.read("manifest") catch io.Error { reason: :missing, .. } {
    if has_lost_manifest(folder) { fail Problem.damaged("the manifest") }
    return none
  }

  checksum = saved.le32(0) else fail Problem.damaged("the manifest")
  if crc.crc32c(0, saved[4..]) != checksum { fail Problem.damaged("the manifest") }
  some(bytes.try_decode<Manifest>(saved[4..]) else fail Problem.damaged("the manifest"))
}

// A store gets its manifest before any blocks. So looking in the opposite order can't mistake one
// that's being made for one that's damaged.
fn has_lost_manifest(folder: Folder) -> Bool {
  has_blocks(folder) and not folder.exists("manifest")
}

fn has_blocks(folder: Folder) -> Bool {
  folder.list_names().any(name => generation_of(name) is not none)
}

fn save_manifest(folder: Folder, manifest: Manifest) {
  body = bytes.encode(manifest)
  folder.save("manifest", concat([crc.crc32c(0, body).le_bytes(), body]))
}

fn blocks_name(generation: Size) -> Text { "blocks.{generation}" }

fn generation_of(file_name: Str) -> Size? {
  digits = try file_name.strip_prefix("blocks.")
  generation = try Size.of(try digits.to_int())
  if "{generation}" == digits { generation } else { none }
}
