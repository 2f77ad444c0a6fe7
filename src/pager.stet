// Reads, writes and allocates pages. What's written stays in memory until `commit` makes all of it
// one journaled change, or `abandon` drops it.
import io
import ./contents { Content, Contents, content_of, with_content }
import ./journal { Damaged, Images, PageId }
import ./lines { Line }
import ./nodes { Node }
import ./pages { Fanout, Header, IndexNode, Page }
import ./store { Access, Store }

// The first pages never move.
pub const header_page: PageId = 0
pub const line_index: PageId = 1  // the root of the index from a line's name to its page
pub const car_index: PageId = 2   // the root of the index from a car's name to its leaf

// The cache is emptied when it reaches this many pages. A page is cheap to read again.
const max_cached_pages = 1 << 14

// Every page id is in use.
pub data Full {}

pub type Pager {
  pub readonly fanout: Fanout,
  store: Store,
  cached: Map<PageId, Page> = Map(),   // as they were at the last commit
  written: Map<PageId, Page> = Map(),  // since the last commit

  // A proof can't see into a file. So a claim about pages is proved whatever `stored` is, and says
  // nothing once the store has given an answer that disagrees with it, which `is_faithful` records.
  pub readonly stored: ProofOnly<Contents> = proof_only(SpecMap()),    // at the last commit
  pub readonly contents: ProofOnly<Contents> = proof_only(SpecMap()),  // with what's been written
  pub readonly is_faithful: ProofOnly<Bool> = proof_only(true),
}
  claim every id: PageId {
    @contents.get(id)
      == if @written.get(id) is some(page) { content_of(page) } else { @stored.get(id) }
  }

  // The cache is never stale.
  claim if @is_faithful {
    every id, page in @cached { content_of(page) == @stored.get(id) }
  }

pub spec fn Pager.follows(self, before: Pager) -> Bool { before.is_faithful or not @is_faithful }

// No line or node has changed since `before`.
pub spec fn Pager.is_as(self, before: Pager) -> Bool {
  if @is_faithful { before.is_faithful and identical(@contents, before.contents) } else { true }
}

// The page at `id` now has this content, and no other line or node has changed since `before`.
pub spec fn Pager.has_set(self, before: Pager, id: PageId, content: Content?) -> Bool {
  if not @is_faithful { return true }
  before.is_faithful and identical(@contents, with_content(before.contents, id, content))
}

pub fn create(path: Path, fanout: Fanout) {
  first_pages: Map<PageId, Page> = Map.of_pairs([
    (header_page, :header(Header { page_count: 3, first_free: none, fanout })),
    (line_index, :index(IndexNode {})),
    (car_index, :index(IndexNode {})),
  ])

  store.create(path, images_of(first_pages))
}

pub fn open(take folder: io.Folder, access: Access) -> Pager {
  opened = store.open(folder, access)
  :header(header) =
    pages.decode(header_page, opened.read(header_page)) else fail wrong_kind(header_page)

  Pager { fanout: header.fanout, store: opened }
}

// Returns a copy, so that a page can only change by `write`.
pub fn Pager.read(edit self, id: PageId) -> Page {
  claim @is_as(old self)
  claim if succeeds and old @is_faithful {
    @is_faithful == (@contents.get(id) == content_of(result))
  }

  if @written.get(id) is some(page) { return page }
  if @cached.get(id) is some(page) { return page }

  if @cached.size >= max_cached_pages { @cached.clear() }
  page = pages.decode(id, @store.read(id))
  @is_faithful = proof_only(@is_faithful and content_of(page) == @stored.get(id))
  @cached[id] = page
  page
}

pub fn Pager.header(edit self) -> Header {
  :header(header) = @read(header_page) else fail wrong_kind(header_page)
  header
}

pub fn Pager.line(edit self, id: PageId) -> Line {
  :line(line) = @read(id) else fail wrong_kind(id)
  line
}

pub fn Pager.node(edit self, id: PageId) -> Node {
  :node(node) = @read(id) else fail wrong_kind(id)
  node
}

pub fn Pager.index_node(edit self, id: PageId) -> IndexNode {
  :index(node) = @read(id) else fail wrong_kind(id)
  node
}

pub fn Pager.next_free(edit self, id: PageId) -> PageId? {
  :free(next) = @read(id) else fail wrong_kind(id)
  next
}

fn wrong_kind(id: PageId) -> Damaged { Damaged { what: "page {id} is of the wrong kind" } }

pub fn Pager.write(edit self, id: PageId, take page: Page) {
  claim @has_set(old self, id, content_of(page))

  @contents = proof_only(with_content(@contents, id, content_of(page)))
  @written[id] = page
}

// Writes a page that wasn't in use, and returns its id.
pub fn Pager.add(edit self, take page: Page) -> PageId {
  claim if succeeds { @has_set(old self, result, content_of(page)) }
  claim if succeeds and @is_faithful { not (old @contents).has(result) }

  var header = @header()
  id = header.first_free else header.page_count
  if header.first_free is none {
    header.page_count = id.checked_add(1) else fail Full {}

    // If a write of the header was lost, its count is too low.
    if @written.has(id) or @store.has(id) {
      fail Damaged { what: "page {id} is in use, but isn't counted" }
    }

    @is_faithful = proof_only(@is_faithful and not @stored.has(id))
  } else {
    header.first_free = @next_free(id)
  }

  @write(header_page, :header(header))
  @write(id, page)
  id
}

pub fn Pager.free(edit self, id: PageId) {
  claim if succeeds { @has_set(old self, id, none) }

  header = @header()
  @write(id, :free(header.first_free))
  @write(header_page, :header(Header { ..header, first_free: id }))
}

// Makes all that has been written durable, and returns how many pages that was.
pub fn Pager.commit(edit self) -> Int {
  claim if succeeds { Store.commit returned _ }
  claim Store.commit.calls.size <= 1
  claim @is_as(old self)
  claim if succeeds { identical(@stored, @contents) }

  images = images_of(@written)
  @store.commit(images)
  for id, _ in images { _ = @cached.swap_remove(id) }
  @written.clear()
  @stored = @contents
  images.size
}

pub fn Pager.abandon(edit self) {
  @written.clear()
  @contents = @stored
}

pub fn Pager.checkpoint_if_due(edit self) { @store.checkpoint_if_due() }

fn images_of(written: Map<PageId, Page>) -> Images {
  claim every id: PageId { result.has(id) == written.has(id) }

  var images: Images = Map()
  for id, page in written { images[id] = pages.encode(id, page) }
  images
}
