// What a yard's pages stand for, in the terms that claims use. None of this runs.
import ./lines { Line }
import ./journal { PageId }
import ./nodes { Entry }
import ./pages { Page }

// What a page says about where the cars are. Parent links, the indexes and the free list only help
// to find things, so they're left out.
pub type Content = line(Line) | node(height: u8, entries: List<Entry>)

pub type Contents = SpecMap<PageId, Content>

pub spec fn content_of(page: Page) -> Content? {
  match page {
    :line(line) => :line(line)
    :node(node) => :node(node.height, node.entries)
    :header(_) | :free(_) | :index(_) => none
  }
}

pub spec fn with_content(pages: Contents, id: PageId, content: Content?) -> Contents {
  claim every other: PageId {
    result.get(other) == if other == id { content } else { pages.get(other) }
  }

  if pages.get(id) == content { return pages }
  if content is some(new) { pages.with_entry(id, new) } else { pages.without(id) }
}
