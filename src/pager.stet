// Reads, writes and allocates pages. What's written stays in memory until `commit` makes all of it
// one journaled change, or `abandon` drops it.
import ./journal { Damaged, Images, PageId }
import ./lines { Line }
import ./nodes { Node }
import ./pages { Fanout, Header, IndexNode, Page }
import ./store { Access, Store }

// The first pages never move.
pub const header_page: PageId = 0
pub const line_index: PageId = 1  // the root of the index from a line's name to its page
pub const car_index: PageId = 2   // the root of the index from a car's name to its leaf

// The cache is emptied when it reaches this many pages. A page is cheap to read again.
const max_cached_pages = 1 << 14

// Every page id is in use.
pub data Full {}

pub type Pager {
  pub readonly fanout: Fanout,
  store: Store,
  cached: Map<PageId, Page> = Map(),   // as they were at the last commit
  written: Map<PageId, Page> = Map(),  // since the last commit
}

pub fn create(folder: Path, fanout: Fanout) {
  first_pages: Map<PageId, Page> = Map.of_pairs([
    (header_page, :header(Header { page_count: 3, first_free: none, fanout })),
    (line_index, :index(IndexNode {})),
    (car_index, :index(IndexNode {})),
  ])

  store.create(folder, images_of(first_pages))
}

pub fn open(folder: Path, access: Access) -> Pager {
  opened = store.open(folder, access)
  :header(header) =
    pages.decode(header_page, opened.read(header_page)) else fail wrong_kind(header_page)

  Pager { fanout: header.fanout, store: opened }
}

// Returns a copy, so that a page can only change by `write`.
pub fn Pager.read(edit self, id: PageId) -> Page {
  if @written.get(id) is some(page) { return page }
  if @cached.get(id) is some(page) { return page }

  if @cached.size >= max_cached_pages { @cached.clear() }
  page = pages.decode(id, @store.read(id))
  @cached[id] = page
  page
}

pub fn Pager.header(edit self) -> Header {
  :header(header) = @read(header_page) else fail wrong_kind(header_page)
  header
}

pub fn Pager.line(edit self, id: PageId) -> Line {
  :line(line) = @read(id) else fail wrong_kind(id)
  line
}

pub fn Pager.node(edit self, id: PageId) -> Node {
  :node(node) = @read(id) else fail wrong_kind(id)
  node
}

pub fn Pager.index_node(edit self, id: PageId) -> IndexNode {
  :index(node) = @read(id) else fail wrong_kind(id)
  node
}

pub fn Pager.next_free(edit self, id: PageId) -> PageId? {
  :free(next) = @read(id) else fail wrong_kind(id)
  next
}

fn wrong_kind(id: PageId) -> Damaged { Damaged { what: "page {id} is of the wrong kind" } }

pub fn Pager.write(edit self, id: PageId, take page: Page) { @written[id] = page }

// Writes a page that wasn't in use, and returns its id.
pub fn Pager.add(edit self, take page: Page) -> PageId {
  var header = @header()
  id = header.first_free else header.page_count
  if header.first_free is none {
    header.page_count = id.checked_add(1) else fail Full {}

    // If a write of the header was lost, its count is too low.
    if @written.has(id) or @store.has(id) {
      fail Damaged { what: "page {id} is in use, but isn't counted" }
    }
  } else {
    header.first_free = @next_free(id)
  }

  @write(header_page, :header(header))
  @write(id, page)
  id
}

pub fn Pager.free(edit self, id: PageId) {
  header = @header()
  @write(id, :free(header.first_free))
  @write(header_page, :header(Header { ..header, first_free: id }))
}

// Makes all that has been written durable, and returns how many pages that was.
pub fn Pager.commit(edit self) -> Int {
  claim if succeeds { Store.commit returned _ }

  images = images_of(@written)
  @store.commit(images)
  for id, _ in images { _ = @cached.swap_remove(id) }
  @written.clear()
  images.size
}

pub fn Pager.abandon(edit self) { @written.clear() }

pub fn Pager.checkpoint_if_due(edit self) { @store.checkpoint_if_due() }

fn images_of(written: Map<PageId, Page>) -> Images {
  var images: Images = Map()
  for id, page in written { images[id] = pages.encode(id, page) }
  images
}
