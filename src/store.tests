import file_details
import system { FakeDisk, FsError }
import ./journal { Mark }

with Fs, Disk, FileInfo, FileControl = FakeDisk.new()

// Pages 0 to count - 1, all filled with one byte.
fn filled(count: Int, fill: u8) -> Images {
  Map.of(List.filled_by(count, id => u32(id)), id => (id, [fill; page_size]))
}

fn holds(images: Images, path: Path = "yard") -> Bool {
  store = open(find(path), :reading)
  for id, image in images {
    found = store.read(id) catch Damaged(_) { return false }
    if found != image { return false }
  }

  true
}

fn change(images: Images, checkpoints: Bool, path: Path = "yard") {
  var store = open(find(path), :writing)
  store.commit(images)
  if checkpoints { store.checkpoint() }
}

// Overwrites one of the marks in a page file, as a power cut can.
fn tear(mark: Mark, fill: u8, path: Path = "yard") {
  io.open_to_write("{path}/pages").write_at(mark.start, List.filled(mark.end - mark.start, fill))
}

// Leaves these bytes at the end of the journal, unsynced, as a writer does that's killed.
fn add_and_die(bytes: [u8], path: Path = "yard") {
  file = io.open_to_write("{path}/journal", durable: false)
  file.write_at(file.size(), bytes)
}

fn next_record(images: Images, path: Path = "yard") -> List<u8> {
  journal.replay(io.read("{path}/journal")).record_of(images)
}

// Makes a store as builds did before stores had ids.
pub fn create_without_id(path: Path, images: Images) {
  header = journal.header(:before_ids, 1, 0)
  file = header + journal.replay(header).record_of(images)
  io.make_folders(path)
  io.save("{path}/journal", file)
  receipt = journal.replay(file).marks_after_sync()
  io.save("{path}/pages", List.filled(receipt.at, u8(0)) + receipt.bytes)
}

type Event = grow | rewrite | checkpoint | killed_before_receipt | killed_in_record

// Makes a store at `path`, takes it through the events, and returns what it holds.
fn store_after(events: [Event], has_id: Bool, fill: u8, path: Path) -> Images {
  var images = filled(1, fill)
  if has_id { create(path, images) } else { create_without_id(path, images) }
  for event in events {
    match event {
      :grow => {
        images = filled(images.size + 1, fill)
        change(images, false, path)
      }
      :rewrite => change(filled(1, fill), false, path)
      :checkpoint => open(find(path), :writing).checkpoint()
      :killed_before_receipt | :killed_in_record => {
        _ = open(find(path), :writing).take_appender()
        record = next_record(filled(1, fill), path)
        add_and_die(if event is :killed_in_record { record[..100] } else { record[..] }, path)
      }
    }
  }

  images
}

test "a change is read back, from the journal or from the page file" {
  create("yard", filled(2, 1))
  change(filled(3, 2), each(false, true))
  expect holds(filled(3, 2))
  expect open(find("yard"), :reading).read(3) fails Damaged { what: "page 3 is missing" }
}

test "a checkpoint leaves alone the pages between those that changed" {
  create("yard", filled(5, 1))
  change(Map(), true)
  changed: Images = Map.of_pairs([(3, [7; page_size]), (1, [8; page_size])])
  change(changed, true)

  var expected = filled(5, 1)
  for id, image in changed { expected[id] = image }
  expect holds(expected)
}

test "a store is never made over another, even one that has lost its journal" {
  expect find("yard") fails FolderError.no_store
  create("yard", filled(1, 1))
  expect create("yard", filled(1, 2)) fails FolderError.has_store
  change(Map(), true)
  io.remove("yard/journal")
  expect create("yard", filled(1, 2)) fails FolderError.has_store
}

test "a page file that's cut short is damaged" {
  create("yard", filled(2, 1))
  change(Map(), true)
  io.open_to_write("yard/pages").resize(page_size)
  expect open(find("yard"), :reading) fails Damaged { what: "the page file is cut short" }
}

test "a power cut at any point leaves the old pages or the new, and the store goes on" {
  create("yard", filled(10, 1))
  change(Map(), true)

  var is_committed = false
  Disk.power_loss_after = each(0..20)
  {
    var store = open(find("yard"), :writing)
    store.commit(filled(20, 2))
    is_committed = true
    store.checkpoint()
  } catch _ {}

  Disk.restart(each(0..10))
  expect holds(filled(20, 2)) or (not is_committed and holds(filled(10, 1)))

  Disk.power_loss_after = -1
  change(filled(20, 3), each(false, true))
  expect holds(filled(20, 3))
}

test "a checkpoint whose sync failed is made good by the next one" {
  create("yard", filled(4, 1))
  change(Map(), true)
  {
    var store = open(find("yard"), :writing)
    store.commit(filled(40, 2))
    Disk.failing_syncs = 1
    expect store.checkpoint() fails io.Error { .. }
  }

  change(Map(), true)
  Disk.restart(each(0..10))
  expect holds(filled(40, 2))
}

test "a file that's put back from before a checkpoint is noticed" {
  create("yard", filled(2, 1))
  change(Map(), true)
  name = each("yard/pages", "yard/journal")
  backup = copy Fs.files[name]
  change(filled(2, 2), true)
  if each(false, true) { change(filled(1, 3), false) }

  Fs.files[name] = backup
  expect open(find("yard"), :reading) fails Damaged {
    what: "the page file and the journal don't belong together",
  }
}

test "a journal that a killed run had just named survives a power cut, once it's been read" {
  create("yard", filled(2, 1))
  header = journal.header(journal.replay(io.read("yard/journal")).identity, 1, 0)
  io.save("yard/next", header + journal.replay(header).record_of(filled(2, 2)))
  io.rename("yard/next", "yard/journal", durable: false)

  expect holds(filled(2, 2))
  Disk.restart(each(0..10))
  expect holds(filled(2, 2))
}

test "a killed writer's change survives a power cut, once it's been read" {
  create("yard", filled(2, 1))
  add_and_die(next_record(filled(2, 2)))
  expect holds(filled(2, 2))
  Disk.restart(each(0..10))
  expect holds(filled(2, 2))
}

test "a torn record is gone for good before anything is added in its place" {
  create("yard", filled(2, 1))
  whole = copy Fs.files["yard/journal"]
  add_and_die(next_record(filled(2, 2))[..600])

  var store = open(find("yard"), :writing)
  _ = store.take_appender()
  Disk.restart(each(0..10))
  expect Fs.files["yard/journal"] == whole
}

test "a journal that has lost its end is damaged, wherever the loss begins" {
  create("yard", filled(1, 1))
  if each(false, true) { change(Map(), true) }
  for fill in 2..5 { change(filled(1, u8(fill)), false) }

  whole = copy Fs.files["yard/journal"]
  is_zeroed = each(false, true)
  for kept in journal.header(journal.replay(whole).identity, 1, 0).size..whole.size {
    var file = copy whole[..kept]
    if is_zeroed { file.grow_to(whole.size, 0) }
    Fs.files["yard/journal"] = file
    expect open(find("yard"), :reading) fails Damaged { .. }
  }
}

test "a yard whose receipt is torn, or that's older than receipts, goes on" {
  create("yard", filled(1, 1))
  change(filled(1, 2), each(false, true))
  tear(:receipt, each(u8(0), 0xff))
  expect holds(filled(1, 2))
  change(filled(1, 3), false)
  expect holds(filled(1, 3))
}

test "a change that's done survives a kill and a failed sync before it, and a power cut after" {
  create("yard", filled(2, 1))
  if each(false, true) { change(Map(), true) }
  add_and_die(next_record(filled(20, 2)))
  Disk.failing_syncs = 1
  expect open(find("yard"), each(Access.all)) fails io.Error { .. }

  // The killed writer's record still reads back, but no later sync will save it.
  change(filled(1, 3), false)
  Disk.restart(each(0..10))
  var expected = filled(20, 2)
  expected[0] = [3; page_size]
  expect holds(expected)
}

test "a change that's been read survives a kill and a failed sync before, and a power cut after" {
  create("yard", filled(2, 1))
  add_and_die(next_record(filled(20, 2)))
  Disk.failing_syncs = 1
  expect open(find("yard"), :reading) fails io.Error { .. }

  expect holds(filled(20, 2))
  Disk.restart(each(0..10))
  expect holds(filled(20, 2))
}

test "a change that couldn't be synced or taken back survives a power cut, once it's been read" {
  create("yard", filled(2, 1))
  {
    var store = open(find("yard"), :writing)
    Disk.failing_changes = [1, 0]  // The record is added. Its sync fails, and so does the cut.
    expect store.commit(filled(20, 2)) fails io.Error { .. }
  }

  expect holds(filled(20, 2))
  Disk.restart(each(0..10))
  expect holds(filled(20, 2))
}

test "the journal is copied only if a record has no receipt, and then only once" {
  create("yard", filled(2, 1))
  change(filled(2, 2), each(false, true))
  before = Disk.changes_tried
  _ = open(find("yard"), :reading)
  without_copy = Disk.changes_tried - before

  is_killed = each(false, true)
  if is_killed { add_and_die(next_record(filled(2, 3))) }

  for copies in [is_killed, false] {
    earlier = Disk.changes_tried
    _ = open(find("yard"), each(Access.all))
    expect (Disk.changes_tried - earlier > without_copy) == copies
  }
}

test "a reader that has no room or no permission to copy the journal still gets an answer" {
  create("yard", filled(2, 1))
  add_and_die(next_record(filled(2, 2)))
  match each("full", "yard", "yard/journal", "yard/pages") {
    "full" => Fs.free_bytes = 0
    name => file_details.chmod(system.any_path(name), 0o555)
  }

  expect open(find("yard"), :writing) fails io.Error { .. }
  expect holds(filled(2, 2))
}

test "a page file whose stamp is unreadable is damaged, unless a checkpoint may have torn it" {
  create("yard", filled(2, 1))
  change(Map(), true)
  has_records = each(false, true)
  if has_records { change(filled(1, 1), false) }

  tear(:stamp, 0)
  if has_records {
    expect holds(filled(2, 1))
  } else {
    expect open(find("yard"), :reading) fails Damaged { .. }
  }
}

test "a first checkpoint that fails leaves the receipt" {
  create("yard", filled(2, 1))
  receipt = copy Fs.files["yard/pages"][Mark.receipt.start..]
  var store = open(find("yard"), :writing)
  Disk.failing_syncs = 1
  expect store.checkpoint() fails io.Error { .. }
  expect Fs.files["yard/pages"][Mark.receipt.start..].starts_with(receipt)
}

test "a backup that's restored during a change is left alone, and the change stays in its own store" {
  create("yard", filled(2, 1))
  create("backup", filled(2, 7))
  {
    var store = open(find("yard"), :writing)
    io.rename("yard", "old")
    io.rename("backup", "yard")
    store.commit(filled(3, 2))
    store.checkpoint()
  }

  expect holds(filled(2, 7))
  expect holds(filled(3, 2), "old")
}

test "files from two runs of create never go together, and a store that's copied whole does" (
  events: List<Event>,
  other_events: List<Event>?,  // none for the same ones
) {
  (has_id, other_has_id) = each((true, true), (true, false), (false, true))
  images = store_after(events, has_id, 1, "east")
  _ = store_after(other_events else events, other_has_id, 2, "west")

  io.make_folders("yard")
  io.copy_file("east/journal", "yard/journal")
  io.copy_file("west/pages", "yard/pages")
  before = copy Fs.files
  for access in Access.all {
    expect open(find("yard"), access) fails Damaged {
      what: "the page file and the journal don't belong together",
    }
  }

  expect Fs.files == before

  io.copy_file("east/pages", "yard/pages")
  expect holds(images)
  change(filled(images.size + 1, 3), true)
  expect holds(filled(images.size + 1, 3))
}

test "a store whose marks a power cut has torn goes on, and its next change labels it again" {
  create("yard", filled(2, 1))
  if each(false, true) { change(Map(), true) }
  change(filled(1, 1), false)
  label_at = Mark.label.start
  label = copy Fs.files["yard/pages"][label_at..Mark.label.end]

  start = each(Mark.stamp.start, Mark.receipt.start, label_at, label_at + 5)
  torn = List.filled(Mark.label.end - start, each(u8(0), 0xff))
  io.open_to_write("yard/pages").write_at(start, torn)
  expect holds(filled(2, 1))
  change(filled(2, 2), each(false, true))
  expect holds(filled(2, 2)) and Fs.files["yard/pages"][label_at..].starts_with(label)
}

test "another store's page file is refused with its stamp or its receipt torn" {
  events: List<Event> = [:grow, :checkpoint, :rewrite]
  _ = store_after(events, each(true, false), 2, "west")
  _ = store_after(events, true, 1, "east")
  io.copy_file("west/pages", "east/pages")
  tear(each(Mark.stamp, :receipt), 0, "east")
  expect open(find("east"), :reading) fails Damaged {
    what: "the page file and the journal don't belong together",
  }
}

test "only a reader goes on without a sync, and only if the disk has none or is read-only" (
  events: List<Event>,
) {
  set_time_limit(120s)
  images = store_after(events, true, 1, "yard")
  before = copy Fs.files
  reason = each(FsError.all)

  // The fake disk can't refuse every sync, so these are more refusals than the test can use.
  for _ in 0..20 {
    Disk.sync.answer_next(:failed(reason))
    Disk.sync_yielding.answer_next(:failed(reason))
  }

  expect open(find("yard"), :writing) fails io.Error { .. }
  if reason is :invalid | :read_only {
    expect holds(images)
  } else {
    expect open(find("yard"), :reading) fails io.Error { .. }
  }

  expect Fs.files == before
}
