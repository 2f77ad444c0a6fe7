// Lemmas about trees of pages.
part of forests

pub proof fn replacing_twice(first: Forest, second: Forest, third: Forest) {
  about second.replaces(first), third.replaces(second)
  claim if second.replaces(first) and third.replaces(second) { third.replaces(first) }
}

// The entries are trees of the same cars and heights as before.
pub spec fn are_kept(before: Contents, after: Contents, entries: [Entry]) -> Bool {
  cars_of_all(after, entries) == cars_of_all(before, entries) and every entry in entries {
    is_tree(after, entry) and level(after, entry) == level(before, entry)
  }
}

spec fn Forest.between(self, ahead: [Entry], behind: [Entry], open: [PageId]) -> Forest {
  Forest { pages: @pages, trees: ahead + @trees + behind, open: @open + open }
}

// Replacing one part of a forest leaves the trees ahead of it and behind it as they were.
pub proof fn rework(ahead: [Entry], part: Forest, behind: [Entry], open: [PageId], done: Forest) {
  spec whole = part.between(ahead, behind, open)
  spec next = done.between(ahead, behind, open)
  claim if whole.is_sound() { part.is_sound() }
  claim whole.cars()
    == cars_of_all(part.pages, ahead) + part.cars() + cars_of_all(part.pages, behind)
  claim next.cars()
    == cars_of_all(done.pages, ahead) + done.cars() + cars_of_all(done.pages, behind)
  claim if whole.is_sound() and done.replaces(part) {
    next.replaces(whole)
      and are_kept(part.pages, done.pages, ahead)
      and are_kept(part.pages, done.pages, behind)
  }

  in_parts(ahead, part, behind, open)
  in_parts(ahead, done, behind, open)
  if whole.is_sound() and done.replaces(part) {
    prove are_untouched(part.pages, done.pages, ahead)
      and are_untouched(part.pages, done.pages, behind)
    untouched(part.pages, done.pages, ahead)
    untouched(part.pages, done.pages, behind)
    prove next.is_sound()
  }
}

// A forest is as sound with its trees in another order.
pub proof fn reorder(before: Forest, trees: [Entry]) {
  spec after = Forest { ..before, trees }
  claim if before.is_sound() and is_permutation(trees, before.trees) { after.replaces(before) }

  // The links to a page are a sum over the trees, so their order doesn't matter.
  prove if is_permutation(trees, before.trees) {
    every id: PageId { after.uses(id) == before.uses(id) }
  }
}

// The same, for a part that has two trees of another in its midst.
pub proof fn rework_around(
  whole: Forest,
  earlier: [Entry],
  left: [Entry],
  right: [Entry],
  later: [Entry],
  after: Contents,
  front: [Entry],
  back: [Entry],
) {
  require whole.trees == earlier + (left + right) + later

  spec part = Forest { ..whole, trees: earlier + later }
  spec done = forest(after, front + back)
  claim if whole.is_sound() { part.is_sound() }
  claim if whole.is_sound()
      and done.regroups(part)
      and cars_of_all(after, front) == cars_of_all(whole.pages, earlier) {
    forest(after, front + left + (right + back)).regroups(whole)
      and are_kept(whole.pages, after, left)
  }

  reorder(whole, left + part.trees + right)
  rework(left, part, right, [], done)
  reorder(forest(after, left + done.trees + right), front + left + (right + back))
  if whole.is_sound()
      and done.regroups(part)
      and cars_of_all(after, front) == cars_of_all(whole.pages, earlier) {
    prove cars_of_all(after, back) == cars_of_all(whole.pages, later)
    prove forest(after, front + left + (right + back)).replaces(whole)
  }
}

pub proof fn halves_are_sound(pages: Contents, front: [Entry], back: [Entry]) {
  claim if forest(pages, front + back).is_sound() {
    forest(pages, front).is_sound() and forest(pages, back).is_sound()
  }
}

proof fn in_parts(ahead: [Entry], part: Forest, behind: [Entry], open: [PageId]) {
  claim every id: PageId {
    part.between(ahead, behind, open).uses(id)
      == all_links_to(part.pages, ahead, id)
        + part.uses(id)
        + all_links_to(part.pages, behind, id)
        + open.count_of(id)
  }

  claim are_trees(part.pages, ahead + part.trees + behind)
    == (are_trees(part.pages, ahead)
      and are_trees(part.pages, part.trees)
      and are_trees(part.pages, behind))
}

// Opening a link gives the entries of its page, turned if the link is.
pub proof fn opening(pages: Contents, link: Branch, entries: [Entry]) {
  spec held = children(pages, link)
  spec is_oriented = entries.size == held.size and every at in 0..held.size {
    entries[at] == if link.is_reversed { held[held.size - 1 - at].turned() } else { held[at] }
  }

  claim if is_oriented and forest(pages, listed(link)).is_sound() {
    opened(pages, link.page, entries).regroups(forest(pages, listed(link)))
      and fit(pages, entries, level(pages, :branch(link)) - 1)
  }

  if is_oriented and forest(pages, listed(link)).is_sound() {
    one_level(pages, link)
    if link.is_reversed { turned_entries(pages, held, entries) } else { prove entries == held }
    prove every id: PageId {
      opened(pages, link.page, entries).uses(id) == forest(pages, listed(link)).uses(id)
    }
  }
}

pub proof fn totals_add_up(pages: Contents, entries: [Entry]) {
  claim if are_trees(pages, entries) {
    cars = cars_of_all(pages, entries)
    entries.sum(entry => entry.totals().cars) == cars.size
      and entries.sum(entry => entry.totals().weight) == cars.sum(car => Int(car.weight))
      and entries.sum(entry => entry.totals().length) == cars.sum(car => Int(car.length))
  }

  if entries.size > 0 {
    totals_add_up(pages, entries[..entries.size - 1])
    one_entry(pages, entries[entries.size - 1])
  }
}

pub proof fn one_entry(pages: Contents, entry: Entry) {
  claim if is_tree(pages, entry) { are_totals_of(entry.totals(), cars_of(pages, entry)) }
  claim if entry is :car(car) { cars_of(pages, entry) == [car] and is_tree(pages, entry) }
}

pub proof fn turning_keeps_totals(cars: [Car], is_reversed: Bool) {
  claim faced(cars, is_reversed).size == cars.size
  claim faced(cars, is_reversed).sum(car => Int(car.weight)) == cars.sum(car => Int(car.weight))
  claim faced(cars, is_reversed).sum(car => Int(car.length)) == cars.sum(car => Int(car.length))
}

pub proof fn turning_swaps_parts(front: [Car], back: [Car]) {
  claim faced(front + back, true) == faced(back, true) + faced(front, true)
}

proof fn whole_node(pages: Contents, entries: [Entry], height: Int) {
  require every entry in entries { level(pages, entry) == height }
  claim cars_in_node(pages, entries, height) == cars_of_all(pages, entries)
  claim every id: PageId {
    links_in_node(pages, entries, height, id) == all_links_to(pages, entries, id)
  }

  if entries.size > 0 { whole_node(pages, entries[..entries.size - 1], height) }
}

// A link stands for what its page holds.
pub proof fn one_level(pages: Contents, link: Branch) {
  spec entry = Entry.branch(link)
  spec below = children(pages, link)
  claim if is_tree(pages, entry) {
    level(pages, entry) > 0 and fit(pages, below, level(pages, entry) - 1)
  }

  claim if fit(pages, below, level(pages, entry) - 1) {
    cars_of(pages, entry) == faced(cars_of_all(pages, below), link.is_reversed)
  }

  claim if fit(pages, below, level(pages, entry) - 1) {
    every id: PageId {
      links_to(pages, entry, id)
        == all_links_to(pages, below, id) + if link.page == id { 1 } else { 0 }
    }
  }

  if fit(pages, below, level(pages, entry) - 1) {
    whole_node(pages, below, level(pages, entry) - 1)
  }
}

// One flag turns all the cars below it.
pub proof fn turned_entry(pages: Contents, entry: Entry) {
  claim cars_of(pages, entry.turned()) == faced(cars_of(pages, entry), true)
  claim level(pages, entry.turned()) == level(pages, entry)
  claim is_tree(pages, entry.turned()) == is_tree(pages, entry)
  claim every id: PageId {
    links_to(pages, entry.turned(), id) == links_to(pages, entry, id)
  }
}

pub proof fn turned_entries(pages: Contents, entries: [Entry], turned: [Entry]) {
  require turned.size == entries.size
  require every at in 0..entries.size { turned[at] == entries[entries.size - 1 - at].turned() }
  claim every height: Int {
    if fit(pages, entries, height) { fit(pages, turned, height) }
  }

  claim cars_of_all(pages, turned) == faced(cars_of_all(pages, entries), true)
  claim every id: PageId {
    all_links_to(pages, turned, id) == all_links_to(pages, entries, id)
  }

  if entries.size > 0 {
    last = entries.size - 1
    turned_entries(pages, entries[..last], turned[1..])
    turned_entry(pages, entries[last])
    turning_swaps_parts(cars_of_all(pages, entries[..last]), cars_of(pages, entries[last]))
  }
}

// The trees have no link to a page that differs.
pub spec fn are_untouched(before: Contents, after: Contents, entries: [Entry]) -> Bool {
  every id: PageId {
    all_links_to(before, entries, id) == 0 or after.get(id) == before.get(id)
  }
}

pub proof fn untouched(before: Contents, after: Contents, entries: [Entry]) {
  claim if are_trees(before, entries) and are_untouched(before, after, entries) {
    cars_of_all(after, entries) == cars_of_all(before, entries)
      and every entry in entries {
        is_tree(after, entry) and level(after, entry) == level(before, entry)
      }
      and every id: PageId {
        all_links_to(after, entries, id) == all_links_to(before, entries, id)
      }
  }

  if are_trees(before, entries) and are_untouched(before, after, entries) {
    prove every entry in entries { is_same_tree(before, after, entry) } by {
      untouched_tree(before, after, entry)
    }
  }
}

spec fn is_same_tree(before: Contents, after: Contents, entry: Entry) -> Bool {
  is_tree(after, entry)
    and level(after, entry) == level(before, entry)
    and cars_of(after, entry) == cars_of(before, entry)
    and every id: PageId { links_to(after, entry, id) == links_to(before, entry, id) }
}

proof fn same_trees(before: Contents, after: Contents, entries: [Entry]) {
  require every entry in entries { is_same_tree(before, after, entry) }
  claim cars_of_all(after, entries) == cars_of_all(before, entries)
  claim every id: PageId {
    all_links_to(after, entries, id) == all_links_to(before, entries, id)
  }
}

proof fn untouched_tree(before: Contents, after: Contents, entry: Entry) {
  require is_tree(before, entry)
  require every id: PageId {
    links_to(before, entry, id) == 0 or after.get(id) == before.get(id)
  }

  decreases level(before, entry)
  claim is_same_tree(before, after, entry)

  if entry is :branch(link) {
    below = children(before, link)
    one_level(before, link)
    prove after.get(link.page) == before.get(link.page)
    prove every child in below { is_same_tree(before, after, child) } by {
      prove every id: PageId {
        links_to(before, child, id) <= all_links_to(before, below, id)
      }

      untouched_tree(before, after, child)
    }

    same_trees(before, after, below)
    one_level(after, link)
  }
}

// Writing trees into a new page, or into the one that's open, makes one tree of them.
pub proof fn closing(before: Forest, after: Contents, link: Branch, height: u8) {
  spec entries = before.trees
  spec is_written = every id: PageId {
    if id == link.page {
      after.get(id) is some(:node(new_height, held)) and new_height == height and held == entries
    } else {
      after.get(id) == before.pages.get(id)
    }
  }

  spec is_linked = not link.is_reversed
    and link.totals.cars == entries.sum(entry => entry.totals().cars)
    and link.totals.weight == entries.sum(entry => entry.totals().weight)
    and link.totals.length == entries.sum(entry => entry.totals().length)
  spec is_free =
    before.open == [link.page] or (before.open.is_empty() and not before.pages.has(link.page))
  claim if is_written and is_linked and is_free and before.can_fill(height) {
    forest(after, listed(link)).regroups(before) and fit(after, listed(link), Int(height) + 1)
  }

  if is_written and is_linked and is_free and before.can_fill(height) {
    unfold before.is_sound()
    prove before.uses(link.page) <= 1 and all_links_to(before.pages, entries, link.page) == 0
    untouched(before.pages, after, entries)
    one_level(after, link)
    totals_add_up(after, entries)
    prove forest(after, listed(link)).is_sound()
  }
}

// Freeing the page that's open leaves its entries as they were.
pub proof fn freeing(before: Forest, after: Contents, page: PageId) {
  spec is_freed = every id: PageId {
    after.get(id) == if id == page { none } else { before.pages.get(id) }
  }

  claim if is_freed and before.open == [page] and before.is_sound() {
    forest(after, before.trees).regroups(before)
  }

  if is_freed and before.open == [page] and before.is_sound() {
    untouched(before.pages, after, before.trees)
  }
}

// Cars by themselves take up no pages.
pub proof fn loose_cars(pages: Contents, cars: [Car], entries: [Entry]) {
  require entries.size == cars.size and every at in 0..cars.size { entries[at] == :car(cars[at]) }

  spec loose = forest(pages, entries)
  claim loose.cars() == cars and loose.can_fill(0)
  claim loose.replaces(forest(pages, [])) and forest(pages, []).replaces(loose)

  if cars.size > 0 {
    loose_cars(pages, cars[..cars.size - 1], entries[..cars.size - 1])
    one_entry(pages, entries[cars.size - 1])
  }

  prove every id: PageId { loose.uses(id) == 0 }
  prove every entry in entries { is_tree(pages, entry) } by { one_entry(pages, entry) }
  prove loose.is_sound() and forest(pages, []).is_sound()
}

// Setting or clearing the flag on a tree's link turns its cars, and leaves it sound.
pub proof fn turning(pages: Contents, link: Branch) {
  spec before = forest(pages, listed(link))
  spec after = forest(pages, listed(link.turned()))
  claim after.cars() == faced(before.cars(), true)
  claim if before.is_sound() { after.replaces(before) }

  turned_entry(pages, :branch(link))
  prove every id: PageId { after.uses(id) == before.uses(id) }
  if before.is_sound() { prove after.is_sound() }
}
