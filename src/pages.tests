import ./names { name }

fn reads_back(id: PageId, page: Page) -> Bool { decode(id, encode(id, page)) == page }

fn branch_of(page: PageId, sizes: (Size, Size, Size), is_reversed: Bool) -> Branch {
  Branch { page, totals: Totals { cars: sizes.0, weight: sizes.1, length: sizes.2 }, is_reversed }
}

test "a full leaf reads back" (id: PageId, parent: PageId, cars: [Car; max_fanout], to: Name) {
  unbilled = cars.map(car => Entry.car(Car { ..car, bound_for: none }))
  billed = cars.map(car => Entry.car(Car { ..car, bound_for: to }))
  mixed = cars.map(car => Entry.car(car))
  expect capacity(max_fanout, unbilled) == max_fanout
  for all in [unbilled, billed, mixed] {
    entries = copy all[..capacity(max_fanout, all)]
    expect reads_back(id, :node(Node { parent, height: 0, entries }))
  }
}

test "a full node of branches reads back" (
  links: [(PageId, (Size, Size, Size), Bool); max_fanout],
) {
  entries = links.map(((page, sizes, flag)) => Entry.branch(branch_of(page, sizes, flag)))
  expect reads_back(5, :node(Node { parent: 4, height: 3, entries }))
}

test "a full index node reads back" (height: u8, slots: [Slot; max_fanout]) {
  expect reads_back(5, :index(IndexNode { height, slots: copy slots[..] }))
}

test "a line reads back" (kind: lines.Kind, limits: Limits, is_reversed: Bool) {
  line = Line.new(name("T"), kind, limits)
  expect reads_back(5, :line(line))
  expect reads_back(5, :line(line.with_root(branch_of(7, (3, 1, 1), is_reversed))))
}

test "the header and the free list read back" {
  next: PageId? = each(none, some(u32(3)))
  expect reads_back(0, :header(Header { page_count: 9, first_free: next, fanout: 16 }))
  expect reads_back(5, :free(next))
}

test "a page with any byte changed, a blank one and a misplaced one are damaged" {
  image = encode(5, :free(3))
  for at in 0..page_size {
    var changed = copy image
    changed[at] ^= 0x10
    expect decode(5, changed) fails Damaged { .. }
  }

  expect decode(0, [0; page_size]) fails Damaged { .. }
  expect decode(6, image) fails Damaged { .. }
}

test "a page with a good checksum is still damaged if it holds what's never written" {
  car = Car { name: name("A"), weight: 1, length: 1 }
  leaf = Page.node(Node { parent: 4, height: 0, entries: [:car(car)] })
  train =
    Line.new(name("T"), :train, Limits { weight: 9 }).with_root(branch_of(7, (1, 9, 1), false))
  (page, at, byte) = each(
    (leaf, 4, u8(6)),               // an unknown kind
    (leaf, 31, u8(0)),              // a car with no weight
    (leaf, 35, u8(0)),              // a car with no length
    (Page.line(train), 26, u8(8)),  // a limit that's below the train's weight
  )

  var image = encode(5, page)
  image[at] = byte
  image.store_le32(0, crc.crc32c(5, image[crc_size..]))
  expect decode(5, image) fails Damaged { what: "page 5 can't be read" }
}

// Saved yards depend on these bytes.
test "the format, worked by hand" {
  car = Car { name: name("AB"), weight: 258, length: 3, is_reversed: true }
  image = encode(5, :node(Node { parent: 4, height: 0, entries: [:car(car)] }))
  expect image[4..40] == concat([[3, 4, 0, 0, 0, 0, 1], "AB", [0; 18], [2, 1, 0, 0, 3, 0, 0, 0, 1]])
}

test "the format of a leaf that has a billed car, worked by hand" {
  plain = Car { name: name("A"), weight: 1, length: 2 }
  billed = Car { ..plain, name: name("B"), bound_for: name("KC") }
  image = encode(5, :node(Node { parent: 4, height: 0, entries: [:car(plain), :car(billed)] }))
  expect image[4..11] == [5, 4, 0, 0, 0, 0, 2]
  expect image[11..41] == concat(["A", [0; 19], [1, 0, 0, 0, 2, 0, 0, 0, 0, 0]])
  expect image[41..91] == concat(["B", [0; 19], [1, 0, 0, 0, 2, 0, 0, 0, 0, 1], "KC", [0; 18]])
}
