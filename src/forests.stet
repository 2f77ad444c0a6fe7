// The plain list of cars that a tree of pages stands for, and what makes trees sound. Claims use
// these terms, and none of this runs.
part proofs/forests

import ./cars { Car, Totals }
import ./contents { Content, Contents }
import ./journal { PageId }
import ./nodes { Branch, Entry }

// A block of cars, turned around if `is_reversed`.
pub spec fn faced(cars: [Car], is_reversed: Bool) -> [Car] {
  if not is_reversed { return cars }
  cars.reversed().map(car => Car { ..car, is_reversed: not car.is_reversed })
}

// The same cars, with `car` in place of the one that has `at` ahead of it.
pub spec fn with_car(cars: [Car], at: Int, car: Car) -> [Car] {
  if 0 <= at < cars.size { cars[..at] + [car] + cars[at + 1..] } else { cars }
}

pub spec fn are_totals_of(totals: Totals, cars: [Car]) -> Bool {
  totals.cars == cars.size
    and totals.weight == cars.sum(car => Int(car.weight))
    and totals.length == cars.sum(car => Int(car.length))
}

pub spec fn children(pages: Contents, link: Branch) -> [Entry] {
  if pages.get(link.page) is some(:node(_, entries)) { entries } else { [] }
}

// The height of the node that can hold this entry.
pub spec fn level(pages: Contents, entry: Entry) -> Int {
  claim result >= 0

  if entry is :branch(link) and pages.get(link.page) is some(:node(height, _)) {
    Int(height) + 1
  } else {
    0
  }
}

// The cars at or below an entry, from the head, each facing as it does there.
pub spec fn cars_of(pages: Contents, entry: Entry) -> [Car] {
  opaque

  cars_in_node(pages, [entry], level(pages, entry))
}

spec fn cars_in_node(pages: Contents, entries: [Entry], height: Int) -> [Car] {
  decreases (max(height, 0), entries.size)

  last = entries.last() else return []
  cars_in_node(pages, entries[..entries.size - 1], height) + match last {
    :car(car) => [car]
    :branch(link) if height > 0 => {
      faced(cars_in_node(pages, children(pages, link), height - 1), link.is_reversed)
    }
    else => []
  }
}

pub spec fn cars_of_all(pages: Contents, entries: [Entry]) -> [Car] {
  entries.flat_map(entry => cars_of(pages, entry))
}

// How many of the links at or below an entry lead to page `id`.
pub spec fn links_to(pages: Contents, entry: Entry, id: PageId) -> Int {
  opaque

  claim result >= 0

  links_in_node(pages, [entry], level(pages, entry), id)
}

spec fn links_in_node(pages: Contents, entries: [Entry], height: Int, id: PageId) -> Int {
  decreases (max(height, 0), entries.size)
  claim result >= 0

  last = entries.last() else return 0
  earlier = links_in_node(pages, entries[..entries.size - 1], height, id)
  :branch(link) = last else return earlier
  below = if height > 0 { links_in_node(pages, children(pages, link), height - 1, id) } else { 0 }
  earlier + below + if link.page == id { 1 } else { 0 }
}

pub spec fn all_links_to(pages: Contents, entries: [Entry], id: PageId) -> Int {
  claim result >= 0

  entries.sum(entry => links_to(pages, entry, id))
}

// All the leaves below the entry are at one depth, and each link has the totals of its cars.
pub spec fn is_tree(pages: Contents, entry: Entry) -> Bool {
  opaque

  decreases level(pages, entry)

  :branch(link) = entry else return true
  level(pages, entry) > 0
    and are_totals_of(link.totals, cars_of(pages, entry))
    and every child in children(pages, link) {
      level(pages, child) == level(pages, entry) - 1 and is_tree(pages, child)
    }
}

pub spec fn are_trees(pages: Contents, entries: [Entry]) -> Bool {
  every entry in entries { is_tree(pages, entry) }
}

// These entries can be those of a node of this height.
pub spec fn fit(pages: Contents, entries: [Entry], height: Int) -> Bool {
  every entry in entries { is_tree(pages, entry) and level(pages, entry) == height }
}

pub spec fn listed(root: Branch?) -> [Entry] {
  if root is some(link) { [:branch(link)] } else { [] }
}

// The tree of the line in page `id`, unless it has no cars or that page isn't a line.
pub spec fn tree_on(pages: Contents, id: PageId) -> [Entry] {
  if pages.get(id) is some(:line(line)) { listed(line.root) } else { [] }
}

pub spec fn cars_on(pages: Contents, id: PageId) -> [Car] { cars_of_all(pages, tree_on(pages, id)) }

// Some trees, in order. `open` has the pages of the nodes that have been taken apart to get them.
pub spec data Forest { pages: Contents, trees: List<Entry>, open: List<PageId> }

pub spec fn forest(pages: Contents, trees: [Entry]) -> Forest { Forest { pages, trees, open: [] } }

// The entries of the node in page `id`, while it's being reworked.
pub spec fn opened(pages: Contents, id: PageId, entries: [Entry]) -> Forest {
  Forest { pages, trees: entries, open: [id] }
}

pub spec fn Forest.cars(self) -> [Car] { cars_of_all(@pages, @trees) }

pub spec fn Forest.uses(self, id: PageId) -> Int {
  all_links_to(@pages, @trees, id) + @open.count_of(id)
}

// Each is a tree, and no page is used twice.
pub spec fn Forest.is_sound(self) -> Bool {
  opaque

  claim if result { are_trees(@pages, @trees) }

  are_trees(@pages, @trees) and every id: PageId {
    @uses(id) <= if @pages.has(id) { 1 } else { 0 }
  }
}

// These trees can be the entries of a node of this height.
pub spec fn Forest.can_fill(self, height: Int) -> Bool {
  @is_sound() and fit(@pages, @trees, height)
}

// What a page holds, unless it's part of this forest.
pub spec fn Forest.beside(self, id: PageId) -> Content? {
  if @uses(id) == 0 { @pages.get(id) } else { none }
}

// Both are sound, and no line or node outside them has been changed, freed or left over.
pub spec fn Forest.replaces(self, before: Forest) -> Bool {
  opaque

  claim if result { @is_sound() and before.is_sound() }

  @is_sound() and before.is_sound() and every id: PageId { @beside(id) == before.beside(id) }
}

// It also has the same cars, in the same order, and each faces the same way.
pub spec fn Forest.regroups(self, before: Forest) -> Bool {
  @replaces(before) and @cars() == before.cars()
}
