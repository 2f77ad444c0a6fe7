// Cutting a tree in two, and joining two into one. Each follows one path down from the root. When
// entries have to change pages, the fewer move, since each one that does needs a new parent link.
part of tree

// Cuts a tree behind its first `at` cars.
pub fn split(edit pager: Pager, root: Branch?, at: Int) -> (Branch?, Branch?) {
  require 0 <= at <= (root?.totals.cars else 0)

  branch = root else return (none, none)
  if at == 0 { return (none, branch) }
  if at == branch.totals.cars { return (branch, none) }

  split_node(edit pager, open(edit pager, branch), at)
}

fn split_node(edit pager: Pager, node: Draft, at: Int) -> (Branch?, Branch?) {
  (entry, inside) = nodes.locate(node.entries, at) else panic("a cut is inside its node")
  if inside == 0 { return divide(edit pager, node, entry, entry) }

  (child_front, child_back) = split_node(edit pager, open_child(edit pager, node, entry), inside)
  (front, back) = divide(edit pager, node, entry, entry + 1)
  (join(edit pager, front, child_front), join(edit pager, child_back, back))
}

// Makes one tree of the entries before `end`, and one of those from `start` on. The larger keeps
// the node's page.
fn divide(edit pager: Pager, node: Draft, end: Int, start: Int) -> (Branch?, Branch?) {
  front = node.entries[..end]
  back = node.entries[start..]
  if front.size >= back.size {
    (tree_in_place(edit pager, node, front), new_tree(edit pager, node.height, back))
  } else {
    (new_tree(edit pager, node.height, front), tree_in_place(edit pager, node, back))
  }
}

fn tree_in_place(edit pager: Pager, node: Draft, entries: [Entry]) -> Branch? {
  if needs_page(entries) {
    return save(edit pager, Draft { ..node, entries: copy entries })
  }

  pager.free(node.link.page)
  only_branch(entries)
}

fn new_tree(edit pager: Pager, height: u8, entries: [Entry]) -> Branch? {
  if needs_page(entries) { add_node(edit pager, height, entries) } else { only_branch(entries) }
}

// One branch is a tree already.
fn needs_page(entries: [Entry]) -> Bool { not entries.is_empty() and only_branch(entries) is none }

fn only_branch(entries: [Entry]) -> Branch? {
  if entries is [:branch(branch)] { branch } else { none }
}

// Returns one tree with the cars of `front`, and then those of `back`.
pub fn join(edit pager: Pager, front: Branch?, back: Branch?) -> Branch? {
  (some(front_root), some(back_root)) = (front, back) else return front else back
  first = open(edit pager, front_root)
  second = open(edit pager, back_root)
  height = max(first.height, second.height)
  new_tree(edit pager, height + 1, zip(edit pager, first, second))
}

// Hangs the shorter tree on the near edge of the taller. Returns one or two branches of the taller
// one's height, which the caller has to adopt.
fn zip(edit pager: Pager, take front: Draft, take back: Draft) -> List<Entry> {
  if front.height > back.height {
    last = front.entries.size - 1
    seam = zip(edit pager, open_child(edit pager, front, last), back)
    replace_child(edit pager, front, last, seam)
  } else if front.height < back.height {
    seam = zip(edit pager, front, open_child(edit pager, back, 0))
    replace_child(edit pager, back, 0, seam)
  } else {
    even_out(edit pager, front, back).map(branch => Entry.branch(branch))
  }
}

// Replaces the node's first or last child. Returns the node, with a new neighbor if it overflows.
fn replace_child(edit pager: Pager, take node: Draft, at: Int, seam: [Entry]) -> List<Entry> {
  adopt(edit pager, node.link.page, seam)
  node.entries.replace_range(at, at + 1, copy seam)
  if node.entries.size <= pager.fanout { return [:branch(save(edit pager, node))] }

  // The neighbor gets as few entries as it may, from the end that has just been relinked anyway.
  least = min_entries(pager.fanout)
  if at == 0 {
    neighbor = add_node(edit pager, node.height, node.entries[..least])
    node.entries.remove_range(0, least)
    [:branch(neighbor), :branch(save(edit pager, node))]
  } else {
    neighbor = add_node(edit pager, node.height, node.entries.split_off(node.entries.size - least))
    [:branch(save(edit pager, node)), :branch(neighbor)]
  }
}

// Makes two neighbors of one height fit to be children: as they are if both are full enough, as one
// node if that holds them, and otherwise by moving as few entries as will do.
fn even_out(edit pager: Pager, take front: Draft, take back: Draft) -> List<Branch> {
  least = min_entries(pager.fanout)
  if min(front.entries.size, back.entries.size) >= least { return [front.link, back.link] }

  total = front.entries.size + back.entries.size
  smaller_share = if total <= pager.fanout { 0 } else { least }
  is_front_smaller = front.entries.size < back.entries.size
  shift(
    edit pager,
    edit front,
    edit back,
    if is_front_smaller { smaller_share } else { total - smaller_share },
  )

  var branches = List<Branch>()
  for node in [front, back] {
    if node.entries.is_empty() {
      pager.free(node.link.page)
    } else {
      branches.push(save(edit pager, node))
    }
  }

  branches
}

// Moves entries across the seam, in either direction, until `front` has `front_size` of them.
fn shift(edit pager: Pager, edit front: Draft, edit back: Draft, front_size: Int) {
  if front_size < front.entries.size {
    moved = front.entries.split_off(front_size)
    adopt(edit pager, back.link.page, moved)
    back.entries = moved + back.entries
  } else {
    moved = copy back.entries[..front_size - front.entries.size]
    adopt(edit pager, front.link.page, moved)
    back.entries.remove_range(0, moved.size)
    front.entries.append(moved)
  }
}

// Writes the node as it's oriented, so the link that's returned has no flag.
fn save(edit pager: Pager, node: Draft) -> Branch {
  page = node.link.page
  pager.write(page, :node(Node { parent: node.parent, height: node.height, entries: node.entries }))
  Branch { page, totals: nodes.total_of(node.entries) }
}
