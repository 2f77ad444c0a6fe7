import system { FakeDisk }

with Fs, Disk, FileInfo, FileControl = FakeDisk.new()

pub fn new_pager(fanout: Fanout) -> Pager {
  create("yard", fanout)
  open(store.find("yard"), :writing)
}

fn page_of(height: u8) -> Page { :index(IndexNode { height }) }

test "what's committed is there at the next open, and what's abandoned is gone at once" {
  {
    var pager = new_pager(4)
    expect pager.read(car_index) == page_of(0)
    pager.write(car_index, page_of(1))
    expect pager.commit() == 1

    pager.write(car_index, page_of(2))
    expect pager.add(page_of(3)) == 3
    pager.abandon()
    expect pager.read(car_index) == page_of(1) and pager.header().page_count == 3
  }

  var reopened = open(store.find("yard"), :reading)
  expect reopened.read(car_index) == page_of(1) and reopened.fanout == 4
}

test "freed pages are used again before the file grows" {
  var pager = new_pager(4)
  for id in 3..6 { expect pager.add(page_of(0)) == id }
  pager.free(3)
  pager.free(5)
  for id in [5, 3, 6] { expect pager.add(page_of(0)) == id }
}

test "a link to the wrong kind of page is damage" {
  var pager = new_pager(4)
  expect pager.line(car_index) fails Damaged { what: "page 2 is of the wrong kind" }
}

test "a free list that leads to a page in use is damage" {
  var pager = new_pager(4)
  pager.write(header_page, :header(Header { ..pager.header(), first_free: car_index }))
  expect pager.add(page_of(0)) fails Damaged { what: "page 2 is of the wrong kind" }
}

test "a store with no page id left is full" {
  var pager = new_pager(4)
  pager.write(header_page, :header(Header { ..pager.header(), page_count: u32.max_value() }))
  expect pager.add(page_of(0)) fails Full {}
}
