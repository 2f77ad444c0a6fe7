// Keeps numbered pages in a folder, and changes any set of them atomically. The folder has two
// files. A change is appended to `journal`, and counts once that's synced. A checkpoint later
// copies the journal's pages into `pages`, and starts a new journal. Until then the journal's image
// of a page hides the page file's, so a torn checkpoint is never read.
import io
import system { Disk }
import ./journal { Damaged, Image, Images, Journal, Marks, NewMarks, PageId, page_size }

// Every command reads the whole journal, so it's kept short.
const checkpoint_bytes = 1 << 20

// The most that a checkpoint passes to one write.
const max_write_bytes = 1 << 20

// Any number of readers can have a store open, or one writer. The others wait.
pub type Access = reading | writing

pub table FolderError | message: LogLine {
  no_store            | "there's no yard in that folder"
  has_store           | "there's already a yard in that folder"
}

// After a call fails, drop the Store and open it again, since the files may be ahead of it.
pub type Store {
  folder: io.Folder,
  pages: io.File,
  journal: Journal,
  appender: io.Appender? = none,  // opened by the first change
  lock: io.Lock,                  // held until the Store is dropped
}

// Makes a store that holds `images`. It appears whole or not at all.
pub fn create(path: Path, images: Images) {
  claim before write_receipt(_, _) { io.Folder.save returned _ }

  folder = io.Folder.open_or_create(path)
  _lock = folder.lock()
  if has_store(folder) {
    if is_mixed(folder) { fail mismatch() }
    fail FolderError.has_store
  }

  pages = folder.open_to_write("pages")
  header = journal.header(:id(Random.bytes(journal.id_size)), 1, 0)
  file = header + journal.replay(header).record_of(images)
  save_with_receipt(folder, pages, file, journal.replay(file))
}

// An empty page file by itself is only what a killed `create` left.
fn has_store(folder: io.Folder) -> Bool {
  folder.exists("journal") or (folder.stat("pages") is some(stat) and stat.size > 0)
}

// Returns whether the files are two stores'. If they can't be read, nothing shows that they are.
fn is_mixed(folder: io.Folder) -> Bool {
  {
    journal.replay(folder.read("journal")).is_foreign_to(read_marks(folder.open("pages")))
  } catch _ {
    false
  }
}

// Opens the folder of the store that's at `path` now. It stays that store's, whatever its name.
pub fn find(path: Path) -> io.Folder {
  folder = io.Folder.open_to_edit(path) catch io.Error { reason: :missing | :not_folder, .. } {
    fail FolderError.no_store
  }

  if has_store(folder) { return folder }

  // It may be empty because it was removed just now.
  if folder.stat() is some(found)
      and io.Folder.open_to_edit(path).stat() is some(named)
      and found.is_same_file(named) {
    fail FolderError.no_store
  }

  fail io.error(path, :changed)
}

pub fn open(take folder: io.Folder, access: Access) -> Store {
  Loaded { pages, replayed, lock, .. } = load_settled(folder, access)

  // A reader has no more use for the folder. If its sync was refused, dropping it would warn.
  if access is :reading { _ = Disk.close(folder.handle) }
  Store { folder, pages, journal: replayed, lock }
}

type Loaded {
  pages: io.File,
  replayed: Journal,
  is_in_doubt: Bool,  // the journal has a record with no receipt
  lock: io.Lock,
}

// Nobody may be told of a change, or build on it, while a power cut could still undo it.
fn load_settled(folder: io.Folder, access: Access) -> Loaded {
  if access is :writing { return load(folder, :writing) }

  {
    loaded = load(folder, :reading)
    if not loaded.is_in_doubt { return loaded }
  }

  // Only a writer can settle that. A reader that can't be one still gets an answer.
  load(folder, :writing) catch io.Error { reason: :denied | :read_only | :invalid | :full, .. } {
    load(folder, :reading)
  }
}

fn load(folder: io.Folder, access: Access) -> Loaded {
  // The journal and its name are synced before the journal is read, if the disk has a sync.
  claim before io.Folder.read(_, read, _) { sync_file(name: read, access: access) returned _ }
  claim before io.Folder.read(_, _, _) {
    io.Folder.sync(path: "") returned _
      or (access is :reading
        and io.Folder.sync(path: "") failed io.Error { reason: :invalid | :read_only, .. })
  }

  // A record that was found here is vouched for only once it has been copied.
  claim before write_receipt(_, _) { io.Folder.save returned _ }

  pages = match access {
    :reading => folder.open("pages")
    :writing => folder.open_to_write("pages", create: false)
  }

  lock = wait_for_turn(folder, pages, access)
  file = read_synced_journal(folder, access)
  replayed = journal.replay(file)
  marks = read_marks(pages)
  check_files_agree(replayed, marks, pages)

  // If another run's sync of a record failed, it still reads back, but syncing it again hasn't
  // saved it. Only a new copy is sure to be on the disk.
  var is_in_doubt = replayed.has_record_without_receipt(marks)
  if is_in_doubt and access is :writing {
    save_with_receipt(folder, pages, file[..replayed.size], replayed)
    is_in_doubt = false
  }

  Loaded { pages, replayed, is_in_doubt, lock }
}

// The folder's lock lets new readers pass a writer that's waiting, without end. So each run holds
// the page file's lock while it waits, and those that come later wait for that.
fn wait_for_turn(folder: io.Folder, pages: io.File, access: Access) -> io.Lock {
  pages.lock(shared: access is :reading)
  lock = folder.lock(shared: access is :reading)
  pages.unlock()
  lock
}

// A run that was killed may have left a record, or a new journal's name, that it hadn't synced.
fn read_synced_journal(folder: io.Folder, access: Access) -> List<u8> {
  sync_file(folder, "journal", access)
  folder.sync() catch e {
    if not can_skip_sync(access, e) { fail e }
  }

  folder.read("journal")
}

fn sync_file(folder: io.Folder, name: Str, access: Access) {
  claim before io.Folder.open(_, opened) { opened == name }
  claim if succeeds {
    io.File.sync returned _
      or (access is :reading and io.File.sync failed io.Error { reason: :invalid | :read_only, .. })
  }

  file = folder.open(name)
  file.sync() catch e {
    // Closing it only repeats that failure, and dropping it would warn of lost writes.
    file.close() catch _ {}
    if not can_skip_sync(access, e) { fail e }
  }
}

// A read-only disk may have no sync, and can still be read.
fn can_skip_sync(access: Access, refusal: io.Error) -> Bool {
  access is :reading and refusal.reason is :invalid | :read_only
}

// The page file has to be this journal's, and neither may lack what the other says that it has.
fn check_files_agree(replayed: Journal, marks: Marks, pages: io.File) {
  if replayed.is_foreign_to(marks) { fail mismatch() }
  if u64(pages.size()) < replayed.filed_size { fail Damaged { what: "the page file is cut short" } }
  if not replayed.follows(marks) { fail mismatch() }
  if replayed.lacks_synced_record(marks) {
    fail Damaged { what: "change {replayed.next_change} in the journal can't be read" }
  }
}

fn mismatch() -> Damaged {
  Damaged { what: "the page file and the journal don't belong together" }
}

// Replaces the whole journal with `file`, and only then vouches for its records.
fn save_with_receipt(folder: io.Folder, pages: io.File, file: [u8], replayed: Journal) {
  folder.save("journal", file)
  write_receipt(pages, replayed)
}

fn read_marks(pages: io.File) -> Marks {
  var bytes = List.filled(journal.marks_size, u8(0))
  size = pages.read_at(0, edit bytes)
  bytes.truncate(size)
  Marks { bytes }
}

fn write_marks(pages: io.File, marks: NewMarks) { pages.write_at(marks.at, marks.bytes) }

// Notes that all of the journal's records are synced. A receipt that's out of date only vouches for
// fewer changes, so it isn't worth a second sync, or failing a change that has been made.
fn write_receipt(pages: io.File, synced: Journal) {
  write_marks(pages, synced.marks_after_sync()) catch _ {}
}

// The marks have the first place in the page file to themselves.
fn offset_of(id: PageId) -> Int { (Int(id) + 1) * page_size }

pub fn Store.has(self, id: PageId) -> Bool {
  @journal.images.has(id) or u64(offset_of(id)) < @journal.filed_size
}

pub fn Store.read(self, id: PageId) -> Image {
  if @journal.images.get(id) is some(image) { return image }

  var image: Image = [0; page_size]
  if not @has(id) or @pages.read_at(offset_of(id), edit image) < page_size {
    fail Damaged { what: "page {id} is missing" }
  }

  image
}

// Replaces all of these pages or none. When it returns, the change survives a power cut.
pub fn Store.commit(edit self, images: Images) {
  claim if succeeds { io.Appender.add returned _ }
  claim io.Appender.add.calls.size <= 1
  claim after io.Appender.add(_, _) returned _ {
    if succeeds { io.Appender.sync returned _ }
  }

  claim before write_receipt(_, _) {
    io.Appender.add returned _
      and after io.Appender.add(_, _) returned _ { io.Appender.sync returned _ }
  }

  record = @journal.record_of(images)
  var appender = @take_appender()
  appender.add(record)
  appender.sync()
  @appender = appender
  @journal.apply(record)
  write_receipt(@pages, @journal)
}

// A torn record is cut off for good first, so that no part of it can come back inside a new one.
fn Store.take_appender(edit self) -> io.Appender {
  claim after io.Appender.cut_to(_, _) returned _ {
    if succeeds { io.Appender.sync returned _ }
  }

  if @appender.take() is some(appender) { return appender }

  var appender = @folder.open_appender("journal")
  if appender.size != @journal.size {
    appender.cut_to(Size(@journal.size))
    appender.sync()
  }

  appender
}

pub fn Store.checkpoint_if_due(edit self) {
  if @journal.size > checkpoint_bytes { @checkpoint() }
}

// Moves the journal's pages into the page file. What the store holds doesn't change.
pub fn Store.checkpoint(edit self) {
  // The old journal is given up only after the pages have been written, and then synced.
  claim before io.Folder.save(_, _, _) { write_in_runs returned _ and io.File.sync returned _ }
  claim before io.Folder.save(_, _, _) {
    after io.File.write_at(_, _, _) returned _ { io.File.sync returned _ }
  }

  @appender = none

  // Blocks that a failed checkpoint added may never reach the disk, even if they're written again.
  // So they're cut off first. The journal still has every page that they held.
  @pages.resize(Int(@journal.filed_size))
  write_marks(@pages, @journal.marks_for_checkpoint())
  write_in_runs(@pages, @journal.images)
  @pages.sync()

  header = journal.header(@journal.identity, @journal.next_change, u64(@pages.size()))
  @folder.save("journal", header)
  @journal = journal.replay(header)
}

// Writes neighboring pages with one call.
fn write_in_runs(file: io.File, images: Images) {
  var run = List<u8>(), start = 0
  for id in images.keys().sorted() {
    at = offset_of(id)
    if at != start + run.size or run.size >= max_write_bytes {
      file.write_at(start, run)
      run.clear()
      start = at
    }

    run.extend(images[id])
  }

  file.write_at(start, run)
}
