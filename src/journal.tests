const store_id: Identity = :id(List.filled(id_size, 9))
const header_size = 44

fn images_of(pages: [(PageId, u8)]) -> Images {
  Map.of(pages, ((id, fill)) => (id, [fill; page_size]))
}

// A journal that starts at change 7, with a record for each list of pages.
fn journal_of(changes: [List<(PageId, u8)>]) -> List<u8> {
  var file = header(store_id, 7, 3)
  for pages in changes { file += replay(file).record_of(images_of(pages)) }
  file
}

test "the latest image of each page wins" {
  file = journal_of([[(1, 10), (2, 20)], [(2, 21), (5, 50)]])
  images = images_of([(1, 10), (2, 21), (5, 50)])
  expect replay(file) == Journal {
    identity: store_id,
    first_change: 7,
    next_change: 9,
    filed_size: 3,
    size: file.size,
    images,
  }
}

test "a record that's cut short anywhere is left out whole" {
  before = journal_of([[(1, 10)]])
  after = journal_of([[(1, 10)], [(1, 11), (2, 20)]])
  for size in before.size..after.size { expect replay(after[..size]) == replay(before) }
}

test "a changed byte is a torn write in the last record, and damage anywhere else" {
  before = journal_of([[(1, 10)]])
  after = journal_of([[(1, 10)], [(2, 20)]])
  for at in 0..after.size {
    var file = copy after
    file[at] ^= 1
    if at < before.size {
      expect replay(file) fails Damaged { .. }
    } else {
      expect replay(file) == replay(before)
    }
  }
}

test "records that an earlier journal left on the disk aren't replayed" {
  stale = journal_of([[(1, 10)], [(2, 20)]])[header_size..]
  expect replay(header(store_id, 9, 3) + stale) == Journal {
    identity: store_id,
    first_change: 9,
    next_change: 9,
    filed_size: 3,
    size: header_size,
  }
}

test "a file that's too short for a header is damaged" {
  whole = header(each(store_id, :before_ids), 1, 0)
  for size in 0..whole.size { expect replay(whole[..size]) fails Damaged { .. } }
}

fn record_numbered(change: u64) -> List<u8> { replay(header(store_id, change, 3)).record_of(Map()) }

// A line's limits, from byte 26 of its page, are the only bytes that a clerk can choose freely.
type PlaceInLimits = Int where 26 <= it <= 38

test "a torn record is left out, whatever record a line's limits spell" (
  number: u64,
  place: PlaceInLimits,
) {
  before = journal_of([[(1, 10)]])
  spelled = record_numbered(number)
  var images = images_of([(0, 0), (1, 0), (2, 0)])
  images[each(u32(0), 1)][place..place + spelled.size].copy_from(spelled)
  record = replay(before).record_of(images)

  for kept in 0..record.size by 100 {
    var rest = copy record
    rest[..kept + 1].fill(0)
    expect replay(before + record[..kept]) == replay(before)
    expect replay(before + rest) == replay(before)
  }
}

type PageCount = Int where 0 <= it <= 5

test "any stretch of records that's lost is damage, if a whole one follows it" (
  counts: [PageCount; 5],
) {
  changes = counts.map(count => List.filled_by(count, id => (u32(id), u8(10))))
  whole = journal_of(changes)
  for end in 1..changes.size {
    for start in 0..end {
      var file = copy whole[..journal_of(changes[..end + 1]).size]
      file[journal_of(changes[..start]).size..journal_of(changes[..end]).size].fill(0)
      expect replay(file) fails Damaged { .. }
    }
  }
}
