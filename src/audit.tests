import system { FakeDisk }
import ./cars { Car, numbered }
import ./lines { Limits, Line }
import ./names { name }
import ./nodes { Node }
import ./pager { new_pager }
import ./pages { Fanout, Header }

with Fs, Disk, FileInfo, FileControl = FakeDisk.new()

// One line with two full leaves. The first is page 3.
fn sound_yard(fanout: Fanout = 4) -> Pager {
  var pager = new_pager(fanout)
  root = tree.build(edit pager, numbered(0, 2 * fanout)) else panic("there are cars")
  line = pager.add(:line(Line.new(name("A"), :track, Limits {}).with_root(root)))
  tree.attach(edit pager, root, line)
  index.put(edit pager, line_index, name("A"), line)
  pager
}

fn leaf_of(edit pager: Pager, car: Str) -> PageId {
  index.get(edit pager, car_index, name(car)) else panic("the car is there")
}

// Returns what the audit says after a mistake in the leaf that has C0.
fn after_mistake(mistake: fn(edit Node)) -> Text {
  var pager = sound_yard()
  id = leaf_of(edit pager, "C0")
  var leaf = pager.node(id)
  mistake(edit leaf)
  pager.write(id, :node(leaf))
  finding(edit pager)
}

fn finding(edit pager: Pager) -> Text {
  _ = check(edit pager) catch Damaged(damage) { return damage.what }
  "sound"
}

test "a sound yard is counted" {
  var pager = sound_yard()
  pager.free(pager.add(:free(none)))
  expect check(edit pager) == Census { lines: 1, cars: 8, pages: 11, free_pages: 1 }
}

test "a wrong parent link is found" {
  expect after_mistake((edit leaf) => leaf.parent = 1) == "page 3 names the wrong parent"
}

test "a lost car is found" {
  expect after_mistake((edit leaf) => leaf.entries.truncate(3))
    == "page 3 doesn't add up to its totals"
}

test "a car whose weight or length isn't the one in the totals is found" {
  car = numbered(0, 1)[0]
  changed = each(Car { ..car, weight: car.weight + 1 }, Car { ..car, length: car.length + 1 })
  expect after_mistake((edit leaf) => leaf.entries[0] = :car(changed))
    == "page 3 doesn't add up to its totals"
}

test "a destination that isn't a name is found" {
  var destination = name("CHI")
  car = numbered(0, 1)[0]
  (at, byte) = each((0, u8(0)), (0, u8('-')), (1, u8(' ')), (19, u8('X')))
  destination.padded[at] = byte
  expect after_mistake((edit leaf) => leaf.entries[0] = :car(Car { ..car, bound_for: destination }))
    == "page 3 has a C0 whose destination isn't a name"
}

test "a leaf at the wrong depth is found" {
  expect after_mistake((edit leaf) => leaf.height = 1) == "page 3 has the wrong height"
}

test "a line that's indexed under another name is found" {
  var pager = sound_yard()
  id = try index.get(edit pager, line_index, name("A"))
  pager.write(id, :line(Line.new(name("B"), :track, Limits {}).with_root(pager.line(id).root)))
  expect finding(edit pager) == "page {id} isn't where the index has B"
}

test "a page that's nearly empty is found" {
  expect after_mistake((edit leaf) => leaf.entries.truncate(1))
    == "page 3 has too few entries or too many"
}

test "a leaf with too many cars for all of them to be billed is found, once one is" {
  var pager = sound_yard(11)
  var leaf = pager.node(3)
  leaf.entries[0] = :car(Car { ..numbered(0, 1)[0], bound_for: name("CHI") })
  pager.write(3, :node(leaf))
  expect finding(edit pager) == "page 3 has too few entries or too many"
}

test "a car that's there twice is found, in one leaf or in two" {
  twin = numbered(each(1, 7), 1)[0]
  expect after_mistake((edit leaf) => leaf.entries[0] = :car(twin))
    == "page 3 has a {twin.name} that the index doesn't"
}

test "a car that's on no line is found" {
  var pager = sound_yard()
  index.put(edit pager, car_index, name("C9"), 3)
  expect finding(edit pager) == "the lines have 8 cars, but the index has 9"
}

test "a leaked page is found" {
  var pager = sound_yard()
  _ = pager.add(:free(none))
  expect finding(edit pager) == "10 pages are linked, but there are 11"
}

test "a page that's freed twice is found" {
  var pager = sound_yard()
  id = pager.add(:free(none))
  pager.free(id)
  pager.free(id)
  expect finding(edit pager) == "page 10 is linked twice"
}

test "a page beyond the header's count is found, even if a leak makes up for it" {
  var pager = sound_yard()
  _ = pager.add(:free(none))
  pager.free(pager.add(:free(none)))
  pager.write(header_page, :header(Header { ..pager.header(), page_count: 11 }))
  expect finding(edit pager) == "11 pages are linked, but there are 11"
}
