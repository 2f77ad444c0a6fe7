// Reads every page of a yard, and checks all that the engine relies on. It walks the trees with its
// own code, so that it doesn't share a mistake of theirs.
import bitset { BitSet }
import ./cars { Totals }
import ./index
import ./journal { Damaged, PageId }
import ./names { Name }
import ./nodes { Branch }
import ./pager { Pager, car_index, header_page, line_index }
import ./pages { IndexNode, Slot }
import ./tree

pub data Census { lines: Int, cars: Int, pages: Int, free_pages: Int }

// Fails with Damaged at the first thing that's wrong.
pub fn check(edit pager: Pager) -> Census {
  var reached = BitSet.new()
  reach(edit reached, header_page)
  line_count = check_index(edit pager, edit reached, line_index, pager.index_node(line_index))
  indexed_cars = check_index(edit pager, edit reached, car_index, pager.index_node(car_index))

  var car_count = 0
  for slot in index.slots(edit pager, line_index) {
    car_count += check_line(edit pager, edit reached, slot)
  }

  if car_count != indexed_cars {
    fail Damaged { what: "the lines have {car_count} cars, but the index has {indexed_cars}" }
  }

  free_pages = check_free_list(edit pager, edit reached)
  page_count = Int(pager.header().page_count)
  if reached.count() != page_count or reached.last() != page_count - 1 {
    fail Damaged { what: "{reached.count()} pages are linked, but there are {page_count}" }
  }

  Census { lines: line_count, cars: car_count, pages: page_count, free_pages }
}

fn fault(id: PageId, problem: Str) -> Damaged { Damaged { what: "page {id} {problem}" } }

fn reach(edit reached: BitSet, id: PageId) {
  if not reached.add(id) { fail fault(id, "is linked twice") }
}

// Returns how many names are below the node. Their order is checked by looking each one up.
fn check_index(edit pager: Pager, edit reached: BitSet, id: PageId, node: IndexNode) -> Int {
  reach(edit reached, id)
  if node.height == 0 { return node.slots.size }

  var count = 0
  for at, slot in node.slots {
    child = index.child_at(edit pager, node, at)
    count += check_index(edit pager, edit reached, slot.page, child)
  }

  count
}

// Returns how many cars the line has. Reading its page has checked its limits.
fn check_line(edit pager: Pager, edit reached: BitSet, slot: Slot) -> Int {
  reach(edit reached, slot.page)
  line = pager.line(slot.page)
  if line.name != slot.name or index.get(edit pager, line_index, line.name) != slot.page {
    fail fault(slot.page, "isn't where the index has {line.name}")
  }

  if line.root is some(root) {
    check_branch(edit pager, edit reached, root, slot.page, none)
  }

  line.totals().cars
}

// `height` is what the node's has to be, or none for a root.
fn check_branch(
  edit pager: Pager,
  edit reached: BitSet,
  link: Branch,
  parent: PageId,
  height: u8?,
) {
  id = link.page
  reach(edit reached, id)
  node = pager.node(id)
  if node.parent != parent { fail fault(id, "names the wrong parent") }
  if height is some(expected) and node.height != expected { fail fault(id, "has the wrong height") }

  least_in_root = if node.height == 0 { 1 } else { 2 }
  least = if height is none { least_in_root } else { tree.min_entries(pager.fanout) }
  if not least <= node.entries.size <= pages.capacity(pager.fanout, node.entries) {
    fail fault(id, "has too few entries or too many")
  }

  var totals = Totals {}, listed = List<Name>()
  for entry in node.entries {
    totals = totals.plus(entry.totals())
    match entry {
      :branch(child) => check_branch(edit pager, edit reached, child, id, node.height - 1)
      :car(car) => {
        if listed.has(car.name) or index.get(edit pager, car_index, car.name) != id {
          fail fault(id, "has a {car.name} that the index doesn't")
        }

        if car.bound_for is some(destination) and not destination.is_valid() {
          fail fault(id, "has a {car.name} whose destination isn't a name")
        }

        listed.push(car.name)
      }
    }
  }

  if totals != link.totals { fail fault(id, "doesn't add up to its totals") }
}

// Returns how many pages are free.
fn check_free_list(edit pager: Pager, edit reached: BitSet) -> Int {
  var count = 0, next = pager.header().first_free
  while next is some(id) {
    reach(edit reached, id)
    next = pager.next_free(id)
    count += 1
  }

  count
}
