// The longer arguments behind the claims in tree.stet.
part of tree

// The cars from `start` up to `end`, either of which may be outside the list.
spec fn part_of(cars: [Car], start: Int, end: Int) -> [Car] {
  from = min(max(start, 0), cars.size)
  cars[from..min(max(end, from), cars.size)]
}

// `add_cars` goes on to the entry that's at `at`.
proof fn listing(node: Forest, at: Int, start: Int, end: Int) {
  require 0 <= at < node.trees.size

  spec done = cars_of_all(node.pages, node.trees[..at])
  spec next = forest(node.pages, [node.trees[at]])
  claim if node.is_sound() {
    next.is_sound() and next.cars().size == node.trees[at].totals().cars
  }

  claim if node.trees[at] is :car(car) { next.cars() == [car] }
  claim cars_of_all(node.pages, node.trees[..at + 1]) == done + next.cars()
  claim part_of(done + next.cars(), start, end)
    == part_of(done, start, end) + part_of(next.cars(), start - done.size, end - done.size)
}

// The spot is right for the node in that page, provided that its entries are trees.
spec fn is_in_page(spot: Spot, pages: Contents, id: PageId) -> Bool {
  pages.get(id) is some(:node(_, entries))
    and (spot.is_in(cars_of_all(pages, entries)) or not are_trees(pages, entries))
}

// From a car's spot in a page to its spot in the link to that page.
proof fn seeing_through(pages: Contents, link: Branch, spot: Spot, seen: Spot) {
  spec is_seen = if link.is_reversed {
    seen.car == spot.car.turned()
      and seen.ahead.cars == link.totals.cars - spot.ahead.cars - 1
      and seen.ahead.weight == link.totals.weight - spot.ahead.weight - spot.car.weight
      and seen.ahead.length == link.totals.length - spot.ahead.length - spot.car.length
  } else {
    seen == spot
  }

  spec is_ready = is_tree(pages, :branch(link)) and is_in_page(spot, pages, link.page)
  claim if is_ready and is_seen { seen.is_in(cars_of(pages, :branch(link))) }

  if is_ready and is_seen {
    forests.one_level(pages, link)
    forests.one_entry(pages, :branch(link))
    cars = cars_of_all(pages, forests.children(pages, link))
    if link.is_reversed {
      at = spot.ahead.cars
      forests.turning_keeps_totals(cars, true)
      forests.turning_keeps_totals(cars[at + 1..], true)
      prove cars == cars[..at] + [cars[at]] + cars[at + 1..]
      prove faced(cars, true)[..seen.ahead.cars] == faced(cars[at + 1..], true)
    }
  }
}

// From a car's spot in the entry that's at `at` to its spot in all the entries.
proof fn passing(pages: Contents, entries: [Entry], at: Int, inner: Spot, outer: Spot) {
  require 0 <= at < entries.size

  spec earlier = entries[..at]
  spec is_passed = outer.car == inner.car
    and outer.ahead.cars == earlier.sum(entry => entry.totals().cars) + inner.ahead.cars
    and outer.ahead.weight == earlier.sum(entry => entry.totals().weight) + inner.ahead.weight
    and outer.ahead.length == earlier.sum(entry => entry.totals().length) + inner.ahead.length
  spec is_ready = are_trees(pages, entries) and inner.is_in(cars_of(pages, entries[at]))
  claim if is_ready and is_passed { outer.is_in(cars_of_all(pages, entries)) }

  if is_ready and is_passed {
    forests.totals_add_up(pages, earlier)
    ahead = cars_of_all(pages, earlier)
    inside = cars_of(pages, entries[at])
    prove cars_of_all(pages, entries) == ahead + inside + cars_of_all(pages, entries[at + 1..])
    prove cars_of_all(pages, entries)[..outer.ahead.cars] == ahead + inside[..inner.ahead.cars]
  }
}

// `add_level` makes a node of the first `count` entries that are left.
proof fn leveling(
  links: [Entry],
  left: [Entry],
  count: Int,
  height: Int,
  pages: Contents,
  made: Forest,
) {
  require 0 <= count <= left.size and made.open.is_empty()

  spec whole = forest(pages, links + left)
  spec taken = forest(pages, left[..count])
  spec is_ready = whole.is_sound() and fit(pages, links, height + 1) and fit(pages, left, height)
  spec is_made = made.regroups(taken) and made.can_fill(height + 1)
  claim if is_ready { taken.can_fill(height) }
  claim if is_ready and is_made {
    forest(made.pages, links + made.trees + left[count..]).regroups(whole)
      and fit(made.pages, links + made.trees, height + 1)
      and fit(made.pages, left[count..], height)
  }

  rework(links, taken, left[count..], [], made)
}

// `rewrite_below` rewrites a car of the entry that's at `at`, and puts what's `done` in that
// entry's place.
proof fn rewriting(node: Draft, at: Int, inside: Int, car: Car, pages: Contents, done: Forest) {
  require 0 <= at < node.entries.size and done.open.is_empty()
  require 0 <= inside < node.entries[at].totals().cars

  spec given = node.parts(pages)
  spec child = forest(pages, [node.entries[at]])
  spec earlier = node.entries[..at]
  spec later = node.entries[at + 1..]
  spec ahead = earlier.sum(entry => entry.totals().cars) + inside
  spec whole = opened(done.pages, node.link.page, earlier + done.trees + later)
  spec is_ready = given.can_fill(node.height)
  spec is_rewritten = done.replaces(child)
    and done.can_fill(node.height)
    and done.cars() == forests.with_car(child.cars(), inside, car)
  claim if is_ready { child.is_sound() }
  claim if is_ready and is_rewritten {
    whole.replaces(given)
      and whole.can_fill(node.height)
      and whole.cars() == forests.with_car(given.cars(), ahead, car)
  }

  if is_ready {
    prove earlier + child.trees + later == node.entries
    rework(earlier, child, later, [node.link.page], done)
    if is_rewritten {
      forests.totals_add_up(pages, earlier)
      forests.one_entry(pages, node.entries[at])
    }
  }
}

// A car takes up no page, so any other can replace it.
proof fn rewriting_one(pages: Contents, was: Car, car: Car) {
  spec before = forest(pages, [:car(was)])
  spec after = forest(pages, [:car(car)])
  claim after.replaces(before) and after.can_fill(0)
  claim after.cars() == forests.with_car(before.cars(), 0, car)

  forests.loose_cars(pages, [was], before.trees)
  forests.loose_cars(pages, [car], after.trees)
}
