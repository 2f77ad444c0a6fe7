// What makes the lines of a whole yard sound. Claims use these terms, and none of this runs.
part proofs/layouts

import ./cars { Car }
import ./contents { Contents }
import ./forests {
  Forest, all_links_to, are_trees, cars_of_all, cars_on, forest, is_tree, links_to, tree_on,
}
import ./journal { PageId }
import ./lines { Line }
import ./names { Name }
import ./nodes { Entry }

pub spec fn line_at(pages: Contents, id: PageId) -> Line? {
  if pages.get(id) is some(:line(line)) { line } else { none }
}

// Every line has a sound tree, and no two lines share a page.
pub spec fn is_sound(pages: Contents) -> Bool { is_sound_with(forest(pages, []), none) }

// The same holds in the middle of a change, with the `loose` trees counted too. The `lifted` line's
// tree has been taken off it, so its page is out of date.
pub spec fn is_sound_with(loose: Forest, lifted: PageId?) -> Bool {
  opaque

  claim if result { loose.is_sound() }

  pages = loose.pages
  loose.is_sound()
    and loose.open.is_empty()
    and every line: PageId {
      line == lifted
        or (forest(pages, tree_on(pages, line)).is_sound()
          and are_apart(pages, tree_on(pages, line), loose.trees))
    }
    and every line: PageId {
      every other: PageId {
        line == other
          or line == lifted
          or other == lifted
          or are_apart(pages, tree_on(pages, line), tree_on(pages, other))
      }
    }
}

spec fn are_apart(pages: Contents, trees: [Entry], others: [Entry]) -> Bool {
  every id: PageId {
    all_links_to(pages, trees, id) == 0 or all_links_to(pages, others, id) == 0
  }
}

// The page holds the same line as before, with the same cars, or still holds no line.
pub spec fn is_same_line(before: Contents, after: Contents, id: PageId) -> Bool {
  line_at(after, id) == line_at(before, id) and cars_on(after, id) == cars_on(before, id)
}

// The page holds a line with the same name, kind and limits as before, whatever its cars.
pub spec fn is_same_but_for_cars(before: Contents, after: Contents, id: PageId) -> Bool {
  line_at(before, id) is some(was)
    and line_at(after, id) is some(now)
    and now.name == was.name
    and now.kind == was.kind
    and now.limits == was.limits
}

// This line now has these cars, and nothing else about any line has changed.
pub spec fn has_only_set(before: Contents, after: Contents, line: PageId, cars: [Car]) -> Bool {
  is_same_but_for_cars(before, after, line)
    and cars_on(after, line) == cars
    and every id: PageId { id == line or is_same_line(before, after, id) }
}

pub spec fn is_named(pages: Contents, id: PageId, name: Name) -> Bool {
  line_at(pages, id) is some(line) and line.name == name
}

// No line's cars weigh more than it may, or are longer.
pub proof fn no_line_is_over_a_limit(pages: Contents, id: PageId) {
  spec cars = cars_on(pages, id)
  claim if is_sound(pages) and line_at(pages, id) is some(line) {
    (if line.limits.weight is some(most) { cars.sum(car => Int(car.weight)) <= most } else { true })
      and (if line.limits.length is some(most) {
        cars.sum(car => Int(car.length)) <= most
      } else {
        true
      })
  }

  totals_are_true(pages, id)
}

pub proof fn totals_are_true(pages: Contents, id: PageId) {
  claim if is_sound(pages) { forest(pages, tree_on(pages, id)).is_sound() }
  claim if is_sound(pages) and line_at(pages, id) is some(line) {
    forests.are_totals_of(line.totals(), cars_on(pages, id))
  }
}

// A new yard has no lines.
pub proof fn an_empty_yard_is_sound(pages: Contents) {
  require every id: PageId { line_at(pages, id) is none }
  claim is_sound(pages)
}
