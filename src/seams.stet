// Cutting a tree in two, and joining two into one. Each follows one path down from the root. When
// entries have to change pages, the fewer move, since each one that does needs a new parent link.
part of tree

// Cuts a tree behind its first `at` cars.
pub fn split(edit pager: Pager, root: Branch?, at: Int) -> (Branch?, Branch?) {
  require 0 <= at <= (root?.totals.cars else 0)
  spec given = forest(old pager.contents, listed(root))
  claim if succeeds { pager.follows(old pager) }

  // The two trees have each car once, in order and facing as it did, and the first has `at`.
  claim if succeeds and pager.is_faithful and given.is_sound() {
    forest(pager.contents, listed(result.0) + listed(result.1)).regroups(given)
      and cars_of_all(pager.contents, listed(result.0)).size == at
  }

  proof forests.totals_add_up(pager.contents, listed(root))
  branch = root else return (none, none)
  if at == 0 { return (none, branch) }
  if at == branch.totals.cars { return (branch, none) }

  split_node(edit pager, open(edit pager, branch), at)
}

fn split_node(edit pager: Pager, node: Draft, at: Int) -> (Branch?, Branch?) {
  spec given = node.parts(old pager.contents)
  claim if succeeds { pager.follows(old pager) }
  claim if succeeds and pager.is_faithful and given.can_fill(node.height) {
    forest(pager.contents, listed(result.0) + listed(result.1)).regroups(given)
      and cars_of_all(pager.contents, listed(result.0)).size == at
  }

  (entry, inside) = nodes.locate(node.entries, at) else panic("a cut is inside its node")
  proof forests.totals_add_up(pager.contents, node.entries[..entry])
  if inside == 0 { return divide(edit pager, node, entry, entry) }

  (child_front, child_back) = split_node(edit pager, open_child(edit pager, node, entry), inside)
  spec left = forest(pager.contents, listed(child_front))
  (front, back) = divide(edit pager, node, entry, entry + 1)
  spec divided = forest(pager.contents, listed(front))
  proof cutting(node, entry, given.pages, left, listed(child_back), divided, listed(back))
  join_pairs(edit pager, (front, child_front), (child_back, back))
}

fn join_pairs(
  edit pager: Pager,
  first: (Branch?, Branch?),
  second: (Branch?, Branch?),
) -> (Branch?, Branch?) {
  spec front = forest(old pager.contents, listed(first.0) + listed(first.1))
  spec back = listed(second.0) + listed(second.1)
  spec given = forest(old pager.contents, front.trees + back)
  claim if succeeds { pager.follows(old pager) }
  claim if succeeds and pager.is_faithful and given.is_sound() {
    forest(pager.contents, listed(result.0) + listed(result.1)).regroups(given)
      and cars_of_all(pager.contents, listed(result.0)) == front.cars()
  }

  ahead = join(edit pager, first.0, first.1)
  proof rework([], front, back, [], forest(pager.contents, listed(ahead)))

  spec rest = forest(pager.contents, back)
  behind = join(edit pager, second.0, second.1)
  proof rework(listed(ahead), rest, [], [], forest(pager.contents, listed(behind)))
  (ahead, behind)
}

// Makes one tree of the entries before `end`, and one of those from `start` on. The larger keeps
// the node's page.
fn divide(edit pager: Pager, node: Draft, end: Int, start: Int) -> (Branch?, Branch?) {
  spec page = node.link.page
  spec given = opened(old pager.contents, page, node.entries[..end] + node.entries[start..])
  claim if succeeds { pager.follows(old pager) }
  claim if succeeds and pager.is_faithful and given.can_fill(node.height) {
    forest(pager.contents, listed(result.0) + listed(result.1)).regroups(given)
      and cars_of_all(pager.contents, listed(result.0))
        == cars_of_all(given.pages, node.entries[..end])
  }

  front = node.entries[..end]
  back = node.entries[start..]
  if front.size >= back.size {
    ahead = tree_in_place(edit pager, node, front)
    spec made = forest(pager.contents, listed(ahead))
    behind = new_tree(edit pager, node.height, back)
    proof rework([], opened(given.pages, page, front), back, [], made)
    proof rework(
      made.trees,
      forest(made.pages, back),
      [],
      [],
      forest(pager.contents, listed(behind)),
    )
    (ahead, behind)
  } else {
    ahead = new_tree(edit pager, node.height, front)
    spec made = forest(pager.contents, listed(ahead))
    behind = tree_in_place(edit pager, node, back)
    proof rework([], forest(given.pages, front), back, [page], made)
    proof rework(
      made.trees,
      opened(made.pages, page, back),
      [],
      [],
      forest(pager.contents, listed(behind)),
    )
    (ahead, behind)
  }
}

fn tree_in_place(edit pager: Pager, node: Draft, entries: [Entry]) -> Branch? {
  spec given = opened(old pager.contents, node.link.page, entries)
  claim if succeeds { pager.follows(old pager) }
  claim if succeeds and pager.is_faithful and given.can_fill(node.height) {
    forest(pager.contents, listed(result)).regroups(given)
  }

  if needs_page(entries) {
    return save(edit pager, Draft { ..node, entries: copy entries })
  }

  pager.free(node.link.page)
  proof forests.freeing(given, pager.contents, node.link.page)
  only_branch(entries)
}

fn new_tree(edit pager: Pager, height: u8, entries: [Entry]) -> Branch? {
  spec given = forest(old pager.contents, entries)
  claim if succeeds { pager.follows(old pager) }
  claim if succeeds and pager.is_faithful and given.can_fill(height) {
    forest(pager.contents, listed(result)).regroups(given)
  }

  if needs_page(entries) { add_node(edit pager, height, entries) } else { only_branch(entries) }
}

// One branch is a tree already.
fn needs_page(entries: [Entry]) -> Bool { not entries.is_empty() and only_branch(entries) is none }

fn only_branch(entries: [Entry]) -> Branch? {
  if entries is [:branch(branch)] { branch } else { none }
}

// Returns one tree with the cars of `front`, and then those of `back`.
pub fn join(edit pager: Pager, front: Branch?, back: Branch?) -> Branch? {
  spec given = forest(old pager.contents, listed(front) + listed(back))
  claim if succeeds { pager.follows(old pager) }

  // The tree has each car once, in order and facing as it did.
  claim if succeeds and pager.is_faithful and given.is_sound() {
    forest(pager.contents, listed(result)).regroups(given)
  }

  (some(front_root), some(back_root)) = (front, back) else return front else back
  proof forests.halves_are_sound(pager.contents, listed(front), listed(back))
  first = open(edit pager, front_root)
  second = open(edit pager, back_root)
  height = max(first.height, second.height)
  new_tree(edit pager, height + 1, zip(edit pager, first, second))
}

// Hangs the shorter tree on the near edge of the taller. Returns one or two branches of the taller
// one's height, which the caller has to adopt.
fn zip(edit pager: Pager, take front: Draft, take back: Draft) -> List<Entry> {
  spec first = old front
  spec second = old back
  spec given = forest(old pager.contents, listed(first.link) + listed(second.link))
  spec are_open = first.is_open(given.pages) and second.is_open(given.pages)
  claim if succeeds { pager.follows(old pager) }
  claim if succeeds and pager.is_faithful and given.is_sound() and are_open {
    forest(pager.contents, result).regroups(given)
      and fit(pager.contents, result, max(Int(first.height), Int(second.height)) + 1)
  }

  if front.height > back.height {
    last = front.entries.size - 1
    seam = zip(edit pager, open_child(edit pager, front, last), back)
    proof zipping([], front, listed(second.link), last, given.pages, forest(pager.contents, seam))
    replace_child(edit pager, front, last, seam)
  } else if front.height < back.height {
    seam = zip(edit pager, front, open_child(edit pager, back, 0))
    proof zipping(listed(first.link), back, [], 0, given.pages, forest(pager.contents, seam))
    replace_child(edit pager, back, 0, seam)
  } else {
    even_out(edit pager, front, back)
  }
}

// Replaces one of the node's entries. Returns the node, with a new neighbor if it overflows.
fn replace_child(edit pager: Pager, take node: Draft, at: Int, seam: [Entry]) -> List<Entry> {
  spec page = old node.link.page
  spec given =
    opened(old pager.contents, page, (old node.entries)[..at] + seam + (old node.entries)[at + 1..])
  claim if succeeds { pager.follows(old pager) }
  claim if succeeds and pager.is_faithful and given.can_fill(old node.height) {
    forest(pager.contents, result).regroups(given)
      and fit(pager.contents, result, Int(old node.height) + 1)
  }

  adopt(edit pager, node.link.page, seam)
  node.entries.replace_range(at, at + 1, copy seam)
  prove node.entries == given.trees
  excess = node.entries.size - capacity(pager.fanout, node.entries)
  if excess <= 0 { return [:branch(save(edit pager, node))] }

  // The neighbor gets as few entries as it may, from the end that a join has just relinked anyway.
  least = max(min_entries(pager.fanout), excess)
  if at == 0 {
    neighbor = add_node(edit pager, node.height, node.entries[..least])
    spec made = forest(pager.contents, listed(neighbor))
    node.entries.remove_range(0, least)
    saved = save(edit pager, node)
    prove given.trees[..least] + node.entries == given.trees
    proof rework([], forest(given.pages, given.trees[..least]), node.entries, [page], made)
    proof rework(made.trees, node.parts(made.pages), [], [], forest(pager.contents, listed(saved)))
    [:branch(neighbor), :branch(saved)]
  } else {
    moved = node.entries.split_off(node.entries.size - least)
    neighbor = add_node(edit pager, node.height, moved)
    spec made = forest(pager.contents, listed(neighbor))
    saved = save(edit pager, node)
    prove node.entries + moved == given.trees
    proof rework(node.entries, forest(given.pages, moved), [], [page], made)
    proof rework([], node.parts(made.pages), made.trees, [], forest(pager.contents, listed(saved)))
    [:branch(saved), :branch(neighbor)]
  }
}

// Makes two neighbors of one height fit to be children: as they are if both are full enough, as one
// node if that holds them, and otherwise by moving as few entries as will do.
fn even_out(edit pager: Pager, take front: Draft, take back: Draft) -> List<Entry> {
  spec first = old front
  spec second = old back
  spec given = forest(old pager.contents, listed(first.link) + listed(second.link))
  spec are_open = first.is_open(given.pages) and second.is_open(given.pages)
  claim if succeeds { pager.follows(old pager) }
  claim if succeeds
      and pager.is_faithful
      and given.is_sound()
      and are_open
      and first.height == second.height {
    forest(pager.contents, result).regroups(given)
      and fit(pager.contents, result, Int(first.height) + 1)
  }

  least = min_entries(pager.fanout)
  if min(front.entries.size, back.entries.size) >= least {
    return [:branch(front.link), :branch(back.link)]
  }

  total = front.entries.size + back.entries.size
  room = min(capacity(pager.fanout, front.entries), capacity(pager.fanout, back.entries))
  smaller_share = if total <= room { 0 } else { least }
  is_front_smaller = front.entries.size < back.entries.size
  shift(
    edit pager,
    edit front,
    edit back,
    if is_front_smaller { smaller_share } else { total - smaller_share },
  )

  ahead = save_or_free(edit pager, front)
  spec made = forest(pager.contents, ahead)
  behind = save_or_free(edit pager, back)
  proof evening_out(first, second, front, back, given.pages, made, forest(pager.contents, behind))
  ahead + behind
}

// Moves entries across the seam, in either direction, until `front` has `front_size` of them.
fn shift(edit pager: Pager, edit front: Draft, edit back: Draft, front_size: Int) {
  claim if succeeds { pager.is_as(old pager) }
  claim if succeeds {
    front.entries + back.entries == old front.entries + old back.entries
  }

  if front_size < front.entries.size {
    moved = front.entries.split_off(front_size)
    adopt(edit pager, back.link.page, moved)
    back.entries = moved + back.entries
  } else {
    moved = copy back.entries[..front_size - front.entries.size]
    adopt(edit pager, front.link.page, moved)
    back.entries.remove_range(0, moved.size)
    front.entries.append(moved)
  }
}

// Returns the link to the node, or nothing if it has no entries left.
fn save_or_free(edit pager: Pager, node: Draft) -> List<Entry> {
  spec given = node.parts(old pager.contents)
  claim if succeeds { pager.follows(old pager) }
  claim if succeeds and pager.is_faithful and given.can_fill(node.height) {
    forest(pager.contents, result).regroups(given)
      and fit(pager.contents, result, Int(node.height) + 1)
  }

  if not node.entries.is_empty() { return [:branch(save(edit pager, node))] }

  pager.free(node.link.page)
  []
}

// Writes the node as it's oriented, so the link that's returned has no flag.
fn save(edit pager: Pager, node: Draft) -> Branch {
  spec given = node.parts(old pager.contents)
  claim pager.follows(old pager)
  claim if pager.is_faithful and given.can_fill(node.height) {
    forest(pager.contents, listed(result)).regroups(given)
      and fit(pager.contents, listed(result), Int(node.height) + 1)
  }

  page = node.link.page
  pager.write(page, :node(Node { parent: node.parent, height: node.height, entries: node.entries }))
  link = Branch { page, totals: nodes.total_of(node.entries) }
  proof forests.closing(given, pager.contents, link, node.height)
  link
}
