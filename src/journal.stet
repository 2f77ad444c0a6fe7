// The journal's format. A journal is a header, and then one record for each change. A record holds
// the new image of every page that its change wrote, so replaying it twice does no harm.
//
//     header:  magic (8), first change's number (8), the page file's size (8), CRC (4)
//     record:  magic (4), change's number (8), count (4), count * (id (4), image), CRC (4)
//     stamp:   number of the first change that isn't in the page file (8), CRC (4)
//     receipt: number of the first change that isn't known to be synced (8), CRC (4)
//
// The page file starts with a stamp, which ties that file to its journal, and then a receipt, which
// tells a record that was damaged from one that a crash tore.
//
// Numbers are little-endian, and each CRC is the CRC-32C of the bytes before it in its part.
import crc

// Pages are small because a seam rewrites the parent link of each page that it moves, and a larger
// page would have more of those.
pub const page_size = 512

pub type PageId = u32
pub type Image = [u8; page_size]

// New images, by the page that each replaces.
pub type Images = Map<PageId, Image>

// The files hold something that the engine never writes.
pub data Damaged { what: Text }

const header_magic: [u8] = ['y', 'a', 'r', 'd', 0, 0, 0, 1]
const record_magic: [u8] = [0xc0, 0xff, 'c', 0xfe]
const header_size = 28
const record_head_size = 16
const frame_size = 4 + page_size
const crc_size = 4
pub const stamp_size = 12
pub const receipt_size = 12

// What a journal says.
pub data Journal {
  first_change: u64,  // Numbers go on from one journal to the next, so a stale record never fits.
  next_change: u64,
  filed_size: u64,          // the page file's size when this journal began
  size: Int = header_size,  // where the last whole record ends
  images: Images = Map(),   // the latest image of each page that the records hold
}

// Returns the bytes of a journal with no records.
pub fn header(first_change: u64, filed_size: u64) -> List<u8> {
  var out = copy header_magic
  out.put_le64(first_change)
  out.put_le64(filed_size)
  sealed_with_crc(out)
}

// Returns the record that makes `images` the journal's next change.
pub fn Journal.record_of(self, images: Images) -> List<u8> {
  var out = copy record_magic
  out.put_le64(@next_change)
  out.put_le32(u32(images.size))
  for id, image in images {
    out.put_le32(id)
    out.extend(image)
  }

  sealed_with_crc(out)
}

// Takes in a whole record that follows the others.
pub fn Journal.apply(edit self, record: [u8]) {
  for at in record_head_size..record.size - crc_size by frame_size {
    var image: Image = [0; page_size]
    image.copy_from(record[at + 4..at + frame_size])
    @images[record.load_le32(at)] = image
  }

  @next_change += 1
  @size += record.size
}

// Returns the stamp for a page file that has all of this journal's changes.
pub fn Journal.stamp(self) -> List<u8> { sealed_with_crc(copy @next_change.le_bytes()[..]) }

// Returns whether a page file with this stamp can be read through this journal. A checkpoint that
// didn't finish may have left a newer stamp or a torn one, but only a journal with records has one.
pub fn Journal.follows(self, stamp: [u8]?) -> Bool {
  if stamp is some(bytes) and has_valid_crc(bytes) {
    @first_change <= bytes.load_le64(0) <= @next_change
  } else {
    @first_change < @next_change
  }
}

// Returns the receipt for a journal whose records are all synced.
pub fn Journal.receipt(self) -> List<u8> { @stamp() }

// Returns the number in a receipt. One that's missing or torn vouches for no change.
pub fn first_unsynced(receipt: [u8]?) -> u64 {
  if receipt is some(bytes) and has_valid_crc(bytes) { bytes.load_le64(0) } else { 0 }
}

// Reads a journal up to its last whole record. A crash can tear only the record that was being
// written, so a bad record with a later one after it is damage.
pub fn replay(file: [u8]) -> Journal {
  if not (file.starts_with(header_magic)
      and file.size >= header_size
      and has_valid_crc(file[..header_size])) {
    fail Damaged { what: "the journal's header can't be read" }
  }

  first_change = file.load_le64(8)
  var journal = Journal { first_change, next_change: first_change, filed_size: file.load_le64(16) }
  while record_at_start(file[journal.size..]) is some(record)
      and number_of(record) == journal.next_change {
    journal.apply(record)
  }

  if has_record_after(file[journal.size..], journal.next_change) {
    fail Damaged { what: "change {journal.next_change} in the journal can't be read" }
  }

  journal
}

// A page can hold the bytes of a record, as in a line's limits. So one counts only if it's where
// the records from `change` up to it could have ended.
fn has_record_after(bytes: [u8], change: u64) -> Bool {
  var rest = bytes
  while rest.find_bytes(record_magic) is some(at) {
    if record_at_start(rest[at..]) is some(record)
        and number_of(record) > change
        and could_be_records(bytes.size - rest.size + at, number_of(record) - change) {
      return true
    }

    rest = rest[at + 1..]
  }

  false
}

// Returns whether `count` records could take just `size` bytes.
fn could_be_records(size: Size, count: u64) -> Bool {
  overhead = record_head_size + crc_size
  count <= u64(size / overhead) and (size - Int(count) * overhead) % frame_size == 0
}

fn record_at_start(bytes: [u8]) -> [u8]? {
  if not bytes.starts_with(record_magic) { return none }
  count = Int(try bytes.le32(12))
  record = try bytes.slice(0, record_head_size + count * frame_size + crc_size)
  if has_valid_crc(record) { record } else { none }
}

fn number_of(record: [u8]) -> u64 { record.load_le64(4) }

fn sealed_with_crc(take bytes: List<u8>) -> List<u8> {
  bytes.put_le32(crc.crc32c(0, bytes))
  bytes
}

fn has_valid_crc(part: [u8]) -> Bool {
  end = part.size - crc_size
  crc.crc32c(0, part[..end]) == part.load_le32(end)
}
