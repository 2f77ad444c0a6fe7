// The journal's format. A journal is a header, and then one record for each change. A record holds
// the new image of every page that its change wrote, so replaying it twice does no harm.
//
//     header:  magic (8), first change's number (8), the page file's size (8), id (16), CRC (4)
//     record:  magic (4), change's number (8), count (4), count * (id (4), image), CRC (4)
//     stamp:   number of the first change that isn't in the page file (8), CRC (4)
//     receipt: number of the first change that isn't known to be synced (8), CRC (4)
//     label:   id (16), CRC (4)
//
// The page file starts with three marks. The stamp says which of its store's journals it goes with,
// the receipt tells a record that was damaged from one that a crash tore, and the label says which
// store that is. A store from before ids has another magic in its header, and no id or label.
//
// Numbers are little-endian, and each CRC is the CRC-32C of the bytes before it in its part. A
// stamp's or a receipt's covers the id first, so it can't be taken for that of a store with none.
import crc

// Pages are small because a seam rewrites the parent link of each page that it moves, and a larger
// page would have more of those.
pub const page_size = 512

pub type PageId = u32
pub type Image = [u8; page_size]

// New images, by the page that each replaces.
pub type Images = Map<PageId, Image>

// The files hold something that the engine never writes.
pub data Damaged { what: Text }

// Drawn at random when a store is made.
pub type StoreId = List<u8> where it.size == id_size

// Which store a file belongs to. Those that were made before stores had ids can't be told apart.
pub type Identity = id(StoreId) | before_ids

// What it adds to a header, and to the checksum of a stamp or a receipt.
fn Identity.bytes(self) -> List<u8> {
  match self {
    :id(id) => id
    :before_ids => []
  }
}

const header_magic: [u8] = ['y', 'a', 'r', 'd', 0, 0, 0, 2]
const header_magic_without_id: [u8] = ['y', 'a', 'r', 'd', 0, 0, 0, 1]
const record_magic: [u8] = [0xc0, 0xff, 'c', 0xfe]
const id_offset = 24
const record_head_size = 16
const frame_size = 4 + page_size
const crc_size = 4
pub const id_size = 16

// Where each mark lies in the page file.
pub table Mark | start: Int | end: Int {
  stamp        | 0          | 12
  receipt      | 12         | 24
  label        | 24         | 44
}

pub const marks_size = Mark.label.end

// A page file's first `marks_size` bytes, or as many as it has. A power cut can tear them all.
pub data Marks { bytes: List<u8> }

// Some marks, and where they have to be written in the page file.
pub data NewMarks { at: Int, bytes: List<u8> }

// What a journal says.
pub data Journal {
  identity: Identity,
  first_change: u64,  // Numbers go on from one journal to the next, so a stale record never fits.
  next_change: u64,
  filed_size: u64,         // the page file's size when this journal began
  size: Int,               // where the last whole record ends
  images: Images = Map(),  // the latest image of each page that the records hold
}

// Returns the bytes of a journal with no records.
pub fn header(identity: Identity, first_change: u64, filed_size: u64) -> List<u8> {
  var out = copy if identity is :before_ids { header_magic_without_id } else { header_magic }
  out.put_le64(first_change)
  out.put_le64(filed_size)
  out.extend(identity.bytes())
  sealed_with_crc(out)
}

// Returns the record that makes `images` the journal's next change.
pub fn Journal.record_of(self, images: Images) -> List<u8> {
  var out = copy record_magic
  out.put_le64(@next_change)
  out.put_le32(u32(images.size))
  for id, image in images {
    out.put_le32(id)
    out.extend(image)
  }

  sealed_with_crc(out)
}

// Takes in a whole record that follows the others.
pub fn Journal.apply(edit self, record: [u8]) {
  for at in record_head_size..record.size - crc_size by frame_size {
    var image: Image = [0; page_size]
    image.copy_from(record[at + 4..at + frame_size])
    @images[record.load_le32(at)] = image
  }

  @next_change += 1
  @size += record.size
}

// Returns the receipt for a journal whose records are all synced. The label goes with it, in case a
// power cut has torn that.
pub fn Journal.marks_after_sync(self) -> NewMarks {
  NewMarks { at: Mark.receipt.start, bytes: numbered_mark(@next_change, @identity) + @label() }
}

// Returns all three marks, for a page file that's to have all of this journal's changes.
pub fn Journal.marks_for_checkpoint(self) -> NewMarks {
  stamp = numbered_mark(@next_change, @identity)
  NewMarks { at: Mark.stamp.start, bytes: stamp + @marks_after_sync().bytes }
}

fn Journal.label(self) -> List<u8> {
  match @identity {
    :id(id) => sealed_with_crc(id)
    :before_ids => []
  }
}

// Returns whether these marks show that their page file is another store's.
pub fn Journal.is_foreign_to(self, marks: Marks) -> Bool {
  marks.identity() is some(identity) and identity != @identity
}

// Returns whether a page file with these marks can be read through this journal. A checkpoint that
// didn't finish may have left a newer stamp or a torn one, but only a journal with records has one.
pub fn Journal.follows(self, marks: Marks) -> Bool {
  if marks.number_in(:stamp, @identity) is some(number) {
    @first_change <= number <= @next_change
  } else {
    @first_change < @next_change
  }
}

// Returns whether the receipt vouches for a change that this journal doesn't reach.
pub fn Journal.lacks_synced_record(self, marks: Marks) -> Bool {
  @next_change < @first_unsynced(marks)
}

pub fn Journal.has_record_without_receipt(self, marks: Marks) -> Bool {
  @next_change > max(@first_unsynced(marks), @first_change)
}

// Returns the number in the receipt. One that's missing or torn vouches for no change.
fn Journal.first_unsynced(self, marks: Marks) -> u64 { marks.number_in(:receipt, @identity) else 0 }

// Returns a stamp or a receipt. Its checksum covers the store's id, which it doesn't hold.
fn numbered_mark(number: u64, identity: Identity) -> List<u8> {
  id = identity.bytes()
  copy sealed_with_crc(id + number.le_bytes())[id.size..]
}

// Reads the stamp or the receipt, if it's whole and is that store's.
fn Marks.number_in(self, mark: Mark, identity: Identity) -> u64? {
  bytes = try @get(mark)
  if has_valid_crc(identity.bytes() + bytes) { bytes.load_le64(0) } else { none }
}

// Returns none if the marks are too torn to say whose they are.
fn Marks.identity(self) -> Identity? {
  if @get(:label) is some(label) and has_valid_crc(label) { return :id(copy label[..id_size]) }

  // The label is lost, unless another mark shows that the store never had one.
  number = @number_in(:stamp, :before_ids) else @number_in(:receipt, :before_ids)
  if number is none { none } else { :before_ids }
}

// Returns none if the page file ends before the mark does.
fn Marks.get(self, mark: Mark) -> [u8]? { @bytes.slice(mark.start, mark.end) }

// Reads a journal up to its last whole record. A crash can tear only the record that was being
// written, so a bad record with a later one after it is damage.
pub fn replay(file: [u8]) -> Journal {
  has_id = file.starts_with(header_magic)
  size = id_offset + (if has_id { id_size } else { 0 }) + crc_size
  if not ((has_id or file.starts_with(header_magic_without_id))
      and file.size >= size
      and has_valid_crc(file[..size])) {
    fail Damaged { what: "the journal's header can't be read" }
  }

  first_change = file.load_le64(8)
  var journal = Journal {
    identity: if has_id { :id(copy file[id_offset..id_offset + id_size]) } else { :before_ids },
    first_change,
    next_change: first_change,
    filed_size: file.load_le64(16),
    size,
  }

  while record_at_start(file[journal.size..]) is some(record)
      and number_of(record) == journal.next_change {
    journal.apply(record)
  }

  if has_record_after(file[journal.size..], journal.next_change) {
    fail Damaged { what: "change {journal.next_change} in the journal can't be read" }
  }

  journal
}

// A page can hold the bytes of a record, as in a line's limits. So one counts only if it's where
// the records from `change` up to it could have ended.
fn has_record_after(bytes: [u8], change: u64) -> Bool {
  var rest = bytes
  while rest.find_bytes(record_magic) is some(at) {
    if record_at_start(rest[at..]) is some(record)
        and number_of(record) > change
        and could_be_records(bytes.size - rest.size + at, number_of(record) - change) {
      return true
    }

    rest = rest[at + 1..]
  }

  false
}

// Returns whether `count` records could take just `size` bytes.
fn could_be_records(size: Size, count: u64) -> Bool {
  overhead = record_head_size + crc_size
  count <= u64(size / overhead) and (size - Int(count) * overhead) % frame_size == 0
}

fn record_at_start(bytes: [u8]) -> [u8]? {
  if not bytes.starts_with(record_magic) { return none }
  count = Int(try bytes.le32(12))
  record = try bytes.slice(0, record_head_size + count * frame_size + crc_size)
  if has_valid_crc(record) { record } else { none }
}

fn number_of(record: [u8]) -> u64 { record.load_le64(4) }

fn sealed_with_crc(take bytes: List<u8>) -> List<u8> {
  bytes.put_le32(crc.crc32c(0, bytes))
  bytes
}

fn has_valid_crc(part: [u8]) -> Bool {
  end = part.size - crc_size
  crc.crc32c(0, part[..end]) == part.load_le32(end)
}
