// A sequence of cars, as a B-tree of pages. A tree is known by the Branch that links to its root,
// and an empty one is none. These hold of every tree:
// - All its leaves are at one depth, and a link's totals are those of the cars below it.
// - Every node but the root has at least `min_entries`, and a root that isn't a leaf has two.
// - No node has more entries than its `capacity`.
// - Every node but the root names its parent, and the index of cars names each car's leaf.
part seams, proofs/seams, proofs/tree

import ./cars { Car, Totals }
import ./contents { Contents }
import ./forests {
  Forest, are_totals_of, are_trees, cars_of, cars_of_all, cars_on, faced, is_tree, tree_on, fit,
  forest, level, listed, opened, rework,
}
import ./index
import ./journal { Damaged, PageId }
import ./names { Name }
import ./nodes { Branch, Entry, Node }
import ./pager { Pager, car_index, header_page }
import ./pages { Fanout, capacity }

// A quarter, and not the usual half, so that a seam seldom has to move entries between pages.
pub fn min_entries(fanout: Fanout) -> Int { max(2, fanout / 4) }

// A node that's being read or reworked, with the flag on its link already applied to its entries.
data Draft { link: Branch, parent: PageId, height: u8, entries: List<Entry> }

spec fn Draft.whole(self, pages: Contents) -> Forest { forest(pages, listed(@link)) }

spec fn Draft.parts(self, pages: Contents) -> Forest { opened(pages, @link.page, @entries) }

// The draft stands for just what its link does.
spec fn Draft.is_open(self, pages: Contents) -> Bool {
  @parts(pages).regroups(@whole(pages))
    and fit(pages, @entries, @height)
    and level(pages, :branch(@link)) == Int(@height) + 1
}

fn open(edit pager: Pager, branch: Branch) -> Draft {
  claim pager.is_as(old pager)
  claim if succeeds { result.link == branch }
  claim if succeeds and pager.is_faithful and result.whole(pager.contents).is_sound() {
    result.is_open(pager.contents)
  }

  node = pager.node(branch.page)
  entries = nodes.oriented(node.entries, branch.is_reversed)
  if nodes.total_of(entries) != branch.totals { fail misplaced(branch.page) }

  proof forests.opening(pager.contents, branch, entries)
  Draft { link: branch, parent: node.parent, height: node.height, entries }
}

fn open_child(edit pager: Pager, parent: Draft, at: Int) -> Draft {
  claim pager.is_as(old pager)
  claim if succeeds { parent.entries[at] == :branch(result.link) }
  claim if succeeds and pager.is_faithful and result.whole(pager.contents).is_sound() {
    result.is_open(pager.contents)
  }

  :branch(branch) = parent.entries[at] else panic("only a leaf holds cars")
  child = open(edit pager, branch)
  if child.parent != parent.link.page or Int(child.height) + 1 != parent.height {
    fail misplaced(child.link.page)
  }

  child
}

// Fails unless the root's page agrees with the line that links to it.
pub fn check_root(edit pager: Pager, root: Branch, line: PageId) {
  if open(edit pager, root).parent != line { fail misplaced(root.page) }
}

fn misplaced(id: PageId) -> Damaged { Damaged { what: "page {id} doesn't match the link to it" } }

// Puts entries in a new page, which has no parent until it's adopted or attached.
fn add_node(edit pager: Pager, height: u8, entries: [Entry]) -> Branch {
  spec given = forest(old pager.contents, entries)
  claim if succeeds { pager.follows(old pager) }
  claim if succeeds and pager.is_faithful and given.can_fill(height) {
    forest(pager.contents, listed(result)).regroups(given)
      and fit(pager.contents, listed(result), Int(height) + 1)
  }

  page = pager.add(:node(Node { parent: header_page, height, entries: copy entries }))
  adopt(edit pager, page, entries)
  link = Branch { page, totals: nodes.total_of(entries) }
  proof forests.closing(given, pager.contents, link, height)
  link
}

// Points the way up from each of these entries at the page that now holds it.
fn adopt(edit pager: Pager, page: PageId, entries: [Entry]) {
  claim if succeeds { pager.is_as(old pager) }

  for entry in entries {
    match entry {
      :car(car) => index.put(edit pager, car_index, car.name, page)
      :branch(branch) => attach(edit pager, branch, page)
    }
  }
}

// Makes `parent`, which is a node or a line, the parent of the branch's page.
pub fn attach(edit pager: Pager, branch: Branch, parent: PageId) {
  claim pager.is_as(old pager)

  var node = pager.node(branch.page)
  if node.parent == parent { return }

  node.parent = parent
  pager.write(branch.page, :node(node))
}

// Makes a tree of cars that aren't in the yard yet, a level at a time.
pub fn build(edit pager: Pager, cars: [Car]) -> Branch? {
  spec nothing = forest(old pager.contents, [])
  claim if succeeds { pager.follows(old pager) }
  claim if succeeds and pager.is_faithful {
    forest(pager.contents, listed(result)).replaces(nothing)
      and cars_of_all(pager.contents, listed(result)) == cars
  }

  var entries = cars.map(car => Entry.car(car)), height: u8 = 0
  proof forests.loose_cars(pager.contents, cars, entries)
  while not entries.is_empty() {
    spec made = forest(pager.contents, entries)

    invariant if pager.is_faithful {
      made.replaces(nothing) and made.cars() == cars and made.can_fill(height)
    }

    entries = add_level(edit pager, height, entries)
    if only_branch(entries) is some(root) { return root }

    height += 1
  }

  none
}

// Shares the entries evenly among as few new nodes as will hold them, and returns their links.
fn add_level(edit pager: Pager, height: u8, entries: [Entry]) -> List<Entry> {
  spec given = forest(old pager.contents, entries)
  claim if succeeds { pager.follows(old pager) }
  claim if succeeds and pager.is_faithful and given.can_fill(height) {
    forest(pager.contents, result).regroups(given) and fit(pager.contents, result, Int(height) + 1)
  }

  count = entries.size.ceil_div(capacity(pager.fanout, entries))
  var links = List<Entry>(), start = 0
  for at in 0..count {
    invariant pager.follows(old pager)
      and 0 <= start <= entries.size
      and (at < count or start == entries.size)
    invariant if pager.is_faithful and given.can_fill(height) {
      forest(pager.contents, links + entries[start..]).regroups(given)
        and fit(pager.contents, links, Int(height) + 1)
        and fit(pager.contents, entries[start..], height)
    }

    end = (at + 1) * entries.size / count
    spec pages = pager.contents
    link = add_node(edit pager, height, entries[start..end])
    proof leveling(
      links,
      entries[start..],
      end - start,
      height,
      pages,
      forest(pager.contents, listed(link)),
    )
    links.push(:branch(link))
    start = end
  }

  links
}

// Returns the cars from `start` up to `end`, counting from 0, as they face in the tree.
pub fn cars_in(edit pager: Pager, root: Branch?, start: Int, end: Int) -> List<Car> {
  spec given = forest(old pager.contents, listed(root))
  claim if succeeds { pager.is_as(old pager) }
  claim if succeeds
      and pager.is_faithful
      and given.is_sound()
      and 0 <= start <= end <= given.cars().size {
    result == given.cars()[start..end]
  }

  var found = List<Car>()
  if root is some(branch) {
    add_cars(edit pager, open(edit pager, branch), start, end, edit found)
  }

  found
}

fn add_cars(edit pager: Pager, node: Draft, start: Int, end: Int, edit found: List<Car>) {
  spec given = node.parts(old pager.contents)
  claim if succeeds { pager.is_as(old pager) }
  claim if succeeds and pager.is_faithful and given.is_sound() {
    found == old found + part_of(given.cars(), start, end)
  }

  var passed = 0
  for at, entry in node.entries {
    spec done = cars_of_all(given.pages, node.entries[..at])

    invariant if pager.is_faithful and given.is_sound() {
      passed == done.size and found == old found + part_of(done, start, end)
    }

    proof listing(given, at, start, end)
    if passed < end and start < passed + entry.totals().cars {
      if entry is :car(car) {
        found.push(car)
      } else {
        child = open_child(edit pager, node, at)
        add_cars(edit pager, child, start - passed, end - passed, edit found)
      }
    }

    passed += entry.totals().cars
  }
}

// Rewrites the car that has `at` cars ahead of it, and returns the tree's new link. `car` has to
// have that car's name, and is given as it faces in the tree.
pub fn rewrite_car(edit pager: Pager, root: Branch, at: Int, car: Car) -> Branch? {
  spec given = forest(old pager.contents, listed(root))
  claim if succeeds { pager.follows(old pager) }
  claim if succeeds and pager.is_faithful and given.is_sound() {
    forest(pager.contents, listed(result)).replaces(given)
      and cars_of_all(pager.contents, listed(result)) == forests.with_car(given.cars(), at, car)
  }

  node = open(edit pager, root)
  new_tree(edit pager, node.height + 1, rewrite_below(edit pager, node, at, car))
}

// Returns the node, with a new neighbor if its entries no longer fit in one page.
fn rewrite_below(edit pager: Pager, node: Draft, at: Int, car: Car) -> List<Entry> {
  spec given = node.parts(old pager.contents)
  claim if succeeds { pager.follows(old pager) }
  claim if succeeds and pager.is_faithful and given.can_fill(node.height) {
    forest(pager.contents, result).replaces(given)
      and cars_of_all(pager.contents, result) == forests.with_car(given.cars(), at, car)
      and fit(pager.contents, result, Int(node.height) + 1)
  }

  (entry, inside) = nodes.locate(node.entries, at) else panic("the car is inside its node")
  rewritten: List<Entry> = match node.entries[entry] {
    :car(_) => [:car(car)]
    :branch(_) => rewrite_below(edit pager, open_child(edit pager, node, entry), inside, car)
  }

  proof if node.entries[entry] is :car(was) { rewriting_one(given.pages, was, car) }
  proof rewriting(node, entry, inside, car, given.pages, forest(pager.contents, rewritten))
  replace_child(edit pager, node, entry, rewritten)
}

// Takes a tree's cars out of the index, and frees its pages.
pub fn destroy(edit pager: Pager, root: Branch) {
  spec given = forest(old pager.contents, listed(root))
  claim if succeeds { pager.follows(old pager) }
  claim if succeeds and pager.is_faithful and given.is_sound() {
    forest(pager.contents, []).replaces(given)
  }

  destroy_node(edit pager, open(edit pager, root))
}

fn destroy_node(edit pager: Pager, node: Draft) {
  spec given = node.parts(old pager.contents)
  claim if succeeds { pager.follows(old pager) }
  claim if succeeds and pager.is_faithful and given.is_sound() {
    forest(pager.contents, []).replaces(given)
  }

  for at, entry in node.entries {
    invariant if pager.is_faithful and given.is_sound() {
      opened(pager.contents, node.link.page, node.entries[at..]).replaces(given)
    }

    spec first = forest(pager.contents, [entry])
    match entry {
      :car(car) => index.remove(edit pager, car_index, car.name)
      :branch(_) => destroy_node(edit pager, open_child(edit pager, node, at))
    }

    proof if entry is :car(car) { forests.loose_cars(first.pages, [car], [entry]) }
    prove [entry] + node.entries[at + 1..] == node.entries[at..]
    proof rework([], first, node.entries[at + 1..], [node.link.page], forest(pager.contents, []))
  }

  spec emptied = opened(pager.contents, node.link.page, [])
  pager.free(node.link.page)
  proof forests.freeing(emptied, pager.contents, node.link.page)
}

// A car as it faces in some branch, and the totals of the cars that are ahead of it there.
pub data Spot { car: Car, ahead: Totals }

// It's what this plain list gives.
pub spec fn Spot.is_in(self, cars: [Car]) -> Bool {
  at = @ahead.cars
  0 <= at < cars.size and cars[at] == @car and are_totals_of(@ahead, cars[..at])
}

// Finds a car by climbing the parent links from its leaf. Returns its line's page too. Each page on
// the way has to agree with the link to it, as it does on the way down.
pub fn find(edit pager: Pager, name: Name) -> (PageId, Spot)? {
  spec pages = old pager.contents
  claim pager.is_as(old pager)
  claim if succeeds and pager.is_faithful and result is some((line, found)) {
    found.car.name == name
      and pages.get(line) is some(:line(_))
      and (found.is_in(cars_on(pages, line)) or not are_trees(pages, tree_on(pages, line)))
  }

  var page = try index.get(edit pager, car_index, name)
  var node = pager.node(page)
  var spot = spot_in_leaf(node, name, pager.contents)
    else fail Damaged { what: "{name} isn't in its leaf" }
  loop {
    invariant pager.is_as(old pager) and spot.car.name == name
    invariant if pager.is_faithful { is_in_page(spot, pages, page) }

    totals = nodes.total_of(node.entries)
    match pager.read(node.parent) {
      :node(parent) if parent.height == Int(node.height) + 1 => {
        spot = spot_in_parent(parent, page, totals, spot, pager.contents) else fail misplaced(page)
        (page, node) = (node.parent, parent)
      }
      :line(line) if line.root is some(root) and root.page == page and root.totals == totals => {
        seen = spot.seen_through(root)
        proof seeing_through(pages, root, spot, seen)
        return (node.parent, seen)
      }
      else => fail misplaced(page)
    }
  }
}

fn spot_in_leaf(leaf: Node, name: Name, pages: ProofOnly<Contents>) -> Spot? {
  claim if result is some(spot) { spot.car.name == name }
  claim if result is some(spot) and are_trees(pages, leaf.entries) {
    spot.is_in(cars_of_all(pages, leaf.entries))
  }

  for at, entry in leaf.entries {
    if entry is :car(car) and car.name == name {
      spot = Spot { car, ahead: nodes.total_of(leaf.entries[..at]) }
      proof passing(pages, leaf.entries, at, Spot { car, ahead: Totals {} }, spot)
      return spot
    }
  }

  none
}

fn spot_in_parent(
  parent: Node,
  child: PageId,
  totals: Totals,
  spot: Spot,
  pages: ProofOnly<Contents>,
) -> Spot? {
  claim if result is some(found) { found.car.name == spot.car.name }
  claim if result is some(found)
      and are_trees(pages, parent.entries)
      and is_in_page(spot, pages, child) {
    found.is_in(cars_of_all(pages, parent.entries))
  }

  for at, entry in parent.entries {
    if entry is :branch(branch) and branch.page == child and branch.totals == totals {
      seen = spot.seen_through(branch)
      found = Spot { ..seen, ahead: nodes.total_of(parent.entries[..at]).plus(seen.ahead) }
      proof seeing_through(pages, branch, spot, seen)
      proof passing(pages, parent.entries, at, seen, found)
      return found
    }
  }

  none
}

// In a reversed branch, what's ahead of a car is what its page has behind it.
fn Spot.seen_through(self, branch: Branch) -> Spot {
  if not branch.is_reversed { return self }

  Spot { car: @car.turned(), ahead: branch.totals.minus(@ahead).minus(@car.totals()) }
}
