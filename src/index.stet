// A B+ tree from names to pages. An index is known by its root page, which never moves.
//
// Nodes split when they overflow, and are freed once they're empty, but are never merged. Only a
// departure removes many names, and later arrivals fill the gaps.
import ./journal { Damaged, PageId }
import ./names { Name }
import ./pager { Pager }
import ./pages { IndexNode, Slot }

pub fn get(edit pager: Pager, root: PageId, name: Name) -> PageId? {
  claim pager.is_as(old pager)

  var node = pager.index_node(root)
  while node.height > 0 { node = child_at(edit pager, node, child_for(node, name)) }
  at = try find(node, name)
  node.slots[at].page
}

// Adds the name, or changes the page that it stands for. A change writes just one page.
pub fn put(edit pager: Pager, root: PageId, name: Name, page: PageId) {
  claim if succeeds { pager.is_as(old pager) }

  upper = put_below(edit pager, root, pager.index_node(root), Slot { name, page }) else return

  // The root has split. Its lower half moves out too, so that the root can stay where it is.
  lower = pager.index_node(root)
  slots: List<Slot> = [Slot { name: lower.slots[0].name, page: pager.add(:index(lower)) }, upper]
  pager.write(root, :index(IndexNode { height: lower.height + 1, slots }))
}

// If the node splits, returns the slot for its upper half.
fn put_below(edit pager: Pager, id: PageId, take node: IndexNode, slot: Slot) -> Slot? {
  claim if pager.is_faithful { old pager.is_faithful }
  claim if succeeds and not (old pager.contents).has(id) { pager.is_as(old pager) }

  if node.height > 0 {
    at = child_for(node, slot.name)
    child = child_at(edit pager, node, at)
    node.slots.insert(at + 1, try put_below(edit pager, node.slots[at].page, child, slot))
  } else if find(node, slot.name) is some(at) {
    node.slots[at] = slot
  } else {
    node.slots.insert(node.slots.partition_point(other => other.name < slot.name), slot)
  }

  var upper: Slot? = none
  if node.slots.size > pager.fanout {
    half = IndexNode { height: node.height, slots: node.slots.split_off(node.slots.size / 2) }
    upper = Slot { name: half.slots[0].name, page: pager.add(:index(half)) }
  }

  pager.write(id, :index(node))
  upper
}

// The name has to be in the index.
pub fn remove(edit pager: Pager, root: PageId, name: Name) {
  claim if succeeds { pager.is_as(old pager) }

  var node = remove_below(edit pager, pager.index_node(root), name) else return
  while node.height > 0 and node.slots.size == 1 {
    invariant if pager.is_faithful { not pager.contents.has(root) }

    only_child = node.slots[0].page
    node = child_at(edit pager, node, 0)
    pager.free(only_child)
  }

  pager.write(root, :index(node))
}

// Returns the node if it has lost a slot. The caller then writes it, or frees it if it's empty.
fn remove_below(edit pager: Pager, take node: IndexNode, name: Name) -> IndexNode? {
  claim if succeeds { pager.is_as(old pager) }

  if node.height == 0 {
    node.slots.remove(find(node, name) else fail Damaged { what: "{name} isn't in its index" })
    return node
  }

  at = child_for(node, name)
  child = try remove_below(edit pager, child_at(edit pager, node, at), name)
  if not child.slots.is_empty() {
    pager.write(node.slots[at].page, :index(child))
    return none
  }

  pager.free(node.slots.remove(at).page)
  node
}

// Returns every name with its page, in order. Each has to be there once, and where `get` looks.
pub fn slots(edit pager: Pager, root: PageId) -> List<Slot> {
  var found = List<Slot>()
  add_slots(edit pager, pager.index_node(root), edit found)
  for at, slot in found {
    if (at > 0 and slot.name <= found[at - 1].name)
        or get(edit pager, root, slot.name) != slot.page {
      fail Damaged { what: "{slot.name} is out of order in its index" }
    }
  }

  found
}

fn add_slots(edit pager: Pager, node: IndexNode, edit found: List<Slot>) {
  if node.height == 0 { return found.extend(node.slots) }

  for at in 0..node.slots.size {
    add_slots(edit pager, child_at(edit pager, node, at), edit found)
  }
}

fn find(leaf: IndexNode, name: Name) -> Int? { leaf.slots.find_where(slot => slot.name == name) }

// The first child takes every name below the second's, so its own name is never looked at.
fn child_for(node: IndexNode, name: Name) -> Int {
  node.slots[1..].partition_point(slot => slot.name <= name)
}

// Heights are checked on the way down, so that even a loop of links ends.
pub fn child_at(edit pager: Pager, node: IndexNode, at: Int) -> IndexNode {
  claim pager.is_as(old pager)
  claim if succeeds and pager.is_faithful { not pager.contents.has(node.slots[at].page) }

  id = node.slots[at].page
  child = pager.index_node(id)
  if Int(child.height) + 1 != node.height or child.slots.is_empty() {
    fail Damaged { what: "page {id} doesn't belong where its index has it" }
  }

  child
}
