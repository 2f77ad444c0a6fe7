// The kinds of page, and their bytes. An image is a CRC (4), a kind (1), a body, and zeros.
//
//     0 header: page count (4), first free page (4), fanout (1)
//     1 free:   next free page (4)
//     2 line:   name, is a track (1), weight limit (8), length limit (8), has cars (1), branch
//     3 node:   parent (4), height (1), count (1), count * (car at height 0, and else branch)
//     4 index:  height (1), count (1), count * (name, page (4))
//     5 a leaf that has a billed car: as 3, with a destination after each car
//
//     car:      name, weight (4), length (4), is reversed (1)
//     branch:   page (4), cars (8), weight (8), length (8), is reversed (1)
//     destination: is billed (1), and if so a name
//
// Numbers are little-endian, and a limit or a free page that's absent is 0. The CRC starts from the
// page's id, so a page that was written to the wrong place doesn't pass either.
import crc
import cursor { Cursor }
import ./cars { Car, Measure, Totals }
import ./journal { Damaged, Image, PageId, page_size }
import ./lines { Limit, Limits, Line }
import ./names { Name, max_name_size }
import ./nodes { Branch, Entry, Node }

// The most entries that fit in a page. Tests use fewer, to get tall trees from a few cars.
pub const max_fanout = 16

pub type Fanout = Int where 4 <= it <= max_fanout

// Destinations take room, so fewer cars fit in a leaf that has any.
const max_billed_fanout = 10

// The most entries that a node may have, if it has any of these.
pub fn capacity(fanout: Fanout, entries: [Entry]) -> Fanout {
  if nodes.has_billed_car(entries) { min(fanout, max_billed_fanout) } else { fanout }
}

pub data Header { page_count: PageId, first_free: PageId?, fanout: Fanout }

// In a leaf of an index, what a name stands for. Above that, a child and the least name it may
// hold.
pub data Slot { name: Name, page: PageId }

pub data IndexNode { height: u8 = 0, slots: List<Slot> = [] }

pub type Page = header(Header) | free(next: PageId?) | line(Line) | node(Node) | index(IndexNode)

const crc_size = 4

pub fn encode(id: PageId, page: Page) -> Image {
  var out = List<u8>()
  out.reserve(page_size)
  match page {
    :header(header) => {
      out.push(0)
      out.put_le32(header.page_count)
      out.put_le32(header.first_free else 0)
      out.push(u8(header.fanout))
    }
    :free(next) => {
      out.push(1)
      out.put_le32(next else 0)
    }
    :line(line) => {
      out.push(2)
      put_line(edit out, line)
    }
    :node(node) => {
      is_billed = nodes.has_billed_car(node.entries)
      out.push(if is_billed { 5 } else { 3 })
      put_node(edit out, node, is_billed)
    }
    :index(node) => {
      out.push(4)
      put_index_node(edit out, node)
    }
  }

  var image: Image = [0; page_size]
  image[crc_size..crc_size + out.size].copy_from(out)
  image.store_le32(0, crc.crc32c(id, image[crc_size..]))
  image
}

fn put_flag(edit out: List<u8>, flag: Bool) {
  out.push(if flag { 1 } else { 0 })
}

fn put_line(edit out: List<u8>, line: Line) {
  out.extend(line.name.padded)
  put_flag(edit out, line.kind is :track)
  out.put_le_i64(line.limits.weight else 0)
  out.put_le_i64(line.limits.length else 0)
  put_flag(edit out, line.root is not none)
  if line.root is some(root) { put_branch(edit out, root) }
}

fn put_node(edit out: List<u8>, node: Node, is_billed: Bool) {
  out.put_le32(node.parent)
  out.extend([node.height, u8(node.entries.size)])
  for entry in node.entries {
    match entry {
      :car(car) => put_car(edit out, car, is_billed)
      :branch(branch) => put_branch(edit out, branch)
    }
  }
}

fn put_car(edit out: List<u8>, car: Car, with_destination: Bool) {
  out.extend(car.name.padded)
  out.put_le32(u32(car.weight))
  out.put_le32(u32(car.length))
  put_flag(edit out, car.is_reversed)
  if with_destination {
    put_flag(edit out, car.bound_for is not none)
    if car.bound_for is some(destination) { out.extend(destination.padded) }
  }
}

fn put_branch(edit out: List<u8>, branch: Branch) {
  out.put_le32(branch.page)
  out.put_le_i64(branch.totals.cars)
  out.put_le_i64(branch.totals.weight)
  out.put_le_i64(branch.totals.length)
  put_flag(edit out, branch.is_reversed)
}

fn put_index_node(edit out: List<u8>, node: IndexNode) {
  out.extend([node.height, u8(node.slots.size)])
  for slot in node.slots {
    out.extend(slot.name.padded)
    out.put_le32(slot.page)
  }
}

// A field holds a value that `encode` never writes.
data Invalid {}

pub fn decode(id: PageId, image: Image) -> Page {
  claim never panics
  claim if succeeds { image.load_le32(0) == crc.crc32c(id, image[crc_size..]) }

  if image.load_le32(0) != crc.crc32c(id, image[crc_size..]) {
    fail Damaged { what: "page {id} fails its checksum" }
  }

  var input = cursor.new(image[crc_size..])
  read_page(edit input) catch _ { fail Damaged { what: "page {id} can't be read" } }
}

fn read_page(edit input: Cursor) -> Page {
  match input.u8() {
    0 => :header(Header {
      page_count: input.le32(),
      first_free: read_free_page(edit input),
      fanout: Fanout.of(input.u8()) else fail Invalid {},
    })
    1 => :free(read_free_page(edit input))
    2 => :line(read_line(edit input))
    3 => :node(read_node(edit input, is_billed: false))
    4 => :index(read_index_node(edit input))
    5 => :node(read_node(edit input, is_billed: true))
    else => fail Invalid {}
  }
}

fn read_flag(edit input: Cursor) -> Bool { input.u8() != 0 }

fn read_size(edit input: Cursor) -> Int { Int.of(input.le64()) else fail Invalid {} }

fn read_free_page(edit input: Cursor) -> PageId? {
  id = input.le32()
  if id == 0 { none } else { id }
}

fn read_name(edit input: Cursor) -> Name {
  var padded = [u8(0); max_name_size]
  padded.copy_from(input.bytes(max_name_size))
  Name { padded }
}

fn read_line(edit input: Cursor) -> Line {
  name = read_name(edit input)
  kind: lines.Kind = if read_flag(edit input) { :track } else { :train }
  weight = Limit.of(read_size(edit input))
  length = Limit.of(read_size(edit input))
  line = Line.new(name, kind, Limits { weight, length })
  if read_flag(edit input) { line.with_root(read_branch(edit input)) } else { line }
}

fn read_node(edit input: Cursor, is_billed: Bool) -> Node {
  parent = input.le32()
  height = input.u8()
  entries = List<Entry>.filled_by(input.u8(), _ => {
    if height == 0 {
      :car(read_car(edit input, is_billed))
    } else {
      :branch(read_branch(edit input))
    }
  })

  Node { parent, height, entries }
}

fn read_car(edit input: Cursor, with_destination: Bool) -> Car {
  Car {
    name: read_name(edit input),
    weight: Measure.of(input.le32()) else fail Invalid {},
    length: Measure.of(input.le32()) else fail Invalid {},
    is_reversed: read_flag(edit input),
    bound_for: if with_destination and read_flag(edit input) {
      read_name(edit input)
    } else {
      none
    },
  }
}

fn read_branch(edit input: Cursor) -> Branch {
  Branch {
    page: input.le32(),
    totals: Totals {
      cars: read_size(edit input),
      weight: read_size(edit input),
      length: read_size(edit input),
    },
    is_reversed: read_flag(edit input),
  }
}

fn read_index_node(edit input: Cursor) -> IndexNode {
  height = input.u8()
  slots = List.filled_by(input.u8(), _ => Slot { name: read_name(edit input), page: input.le32() })
  IndexNode { height, slots }
}
