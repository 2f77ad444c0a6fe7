// Lemmas for the three things that a change does: take a tree off its line, rework the trees that
// are loose, and put one on a line.
part of layouts

pub proof fn lifting(pages: Contents, line: PageId, rest: [Entry]) {
  spec loose = forest(pages, tree_on(pages, line) + rest)
  claim if is_sound_with(forest(pages, rest), none) { is_sound_with(loose, line) }

  if is_sound_with(forest(pages, rest), none) { unfold is_sound_with(forest(pages, rest), none) }
}

// Every line is as it was, but for the cars of the one that's lifted.
pub spec fn are_lines_kept(before: Contents, after: Contents, lifted: PageId?) -> Bool {
  every id: PageId {
    line_at(after, id) == line_at(before, id)
      and (id == lifted or cars_on(after, id) == cars_on(before, id))
  }
}

pub proof fn reworking(before: Forest, after: Forest, lifted: PageId?) {
  require after.open.is_empty()
  claim if is_sound_with(before, lifted) and after.replaces(before) {
    is_sound_with(after, lifted) and are_lines_kept(before.pages, after.pages, lifted)
  }

  if is_sound_with(before, lifted) and after.replaces(before) {
    unfold is_sound_with(before, lifted)
    prove every id: PageId { line_at(after.pages, id) == line_at(before.pages, id) } by {
      only_nodes(before.pages, before.trees, id)
      only_nodes(after.pages, after.trees, id)
      unfold after.replaces(before)
      prove after.beside(id) == before.beside(id)
    }

    prove every line: PageId { tree_on(after.pages, line) == tree_on(before.pages, line) }
    prove every line: PageId {
      line == lifted
        or (is_left_alone(before.pages, after.pages, tree_on(before.pages, line))
          and are_apart(after.pages, tree_on(before.pages, line), after.trees))
    } by {
      bystander(before, after, tree_on(before.pages, line))
    }
  }
}

spec fn is_left_alone(before: Contents, after: Contents, trees: [Entry]) -> Bool {
  forest(after, trees).is_sound()
    and cars_of_all(after, trees) == cars_of_all(before, trees)
    and every id: PageId {
      all_links_to(after, trees, id) == all_links_to(before, trees, id)
    }
}

proof fn bystander(before: Forest, after: Forest, trees: [Entry]) {
  require before.open.is_empty() and after.open.is_empty()

  spec is_ready = after.replaces(before)
    and forest(before.pages, trees).is_sound()
    and are_apart(before.pages, trees, before.trees)
  claim if is_ready {
    is_left_alone(before.pages, after.pages, trees) and are_apart(after.pages, trees, after.trees)
  }

  if is_ready {
    prove every id: PageId {
      all_links_to(before.pages, trees, id) == 0
        or (after.pages.get(id) == before.pages.get(id) and after.uses(id) == 0)
    }

    forests.untouched(before.pages, after.pages, trees)
  }
}

// Writing a line, or freeing its page, leaves every tree alone.
proof fn past_a_line(before: Contents, after: Contents, line: PageId, trees: [Entry]) {
  require differs_in_line(before, after, line)
  claim if forest(before, trees).is_sound() { is_left_alone(before, after, trees) }

  if forest(before, trees).is_sound() {
    only_nodes(before, trees, line)
    forests.untouched(before, after, trees)
  }
}

pub spec fn differs_in_line(before: Contents, after: Contents, line: PageId) -> Bool {
  before.get(line) is not some(:node(_, _))
    and every id: PageId { id == line or after.get(id) == before.get(id) }
}

// The line's page is written or freed, and it takes the first of the loose trees, if it has a root.
pub proof fn setting(before: Contents, after: Contents, line: PageId, rest: [Entry]) {
  spec taken = tree_on(after, line)
  spec is_ready =
    differs_in_line(before, after, line) and is_sound_with(forest(before, taken + rest), line)
  claim if is_ready {
    is_sound_with(forest(after, rest), none)
      and cars_on(after, line) == cars_of_all(before, taken)
      and cars_of_all(after, rest) == cars_of_all(before, rest)
      and every id: PageId { id == line or is_same_line(before, after, id) }
  }

  if is_ready {
    forests.halves_are_sound(before, taken, rest)
    past_a_line(before, after, line, taken)
    past_a_line(before, after, line, rest)
    prove every id: PageId {
      all_links_to(before, taken + rest, id)
        == all_links_to(before, taken, id) + all_links_to(before, rest, id)
    }

    prove are_apart(after, taken, rest)
    prove every other: PageId {
      other == line or tree_on(after, other) == tree_on(before, other)
    }

    prove every other: PageId {
      other == line or is_left_alone(before, after, tree_on(before, other))
    } by {
      // No other line's tree links to the page that has changed.
      past_a_line(before, after, line, tree_on(before, other))
    }

    prove every other: PageId {
      other == line
        or (are_apart(after, tree_on(after, other), taken)
          and are_apart(after, tree_on(after, other), rest))
    }

    prove is_sound_with(forest(after, rest), none)
  }
}

// A tree's links all lead to nodes.
proof fn only_nodes(pages: Contents, trees: [Entry], id: PageId) {
  claim if are_trees(pages, trees) and pages.get(id) is not some(:node(_, _)) {
    all_links_to(pages, trees, id) == 0
  }

  if are_trees(pages, trees) and pages.get(id) is not some(:node(_, _)) {
    prove every entry in trees { links_to(pages, entry, id) == 0 } by {
      only_nodes_below(pages, entry, id)
    }
  }
}

proof fn only_nodes_below(pages: Contents, entry: Entry, id: PageId) {
  require is_tree(pages, entry) and pages.get(id) is not some(:node(_, _))
  decreases forests.level(pages, entry)
  claim links_to(pages, entry, id) == 0

  if entry is :branch(link) {
    forests.one_level(pages, link)
    prove every child in forests.children(pages, link) { links_to(pages, child, id) == 0 } by {
      only_nodes_below(pages, child, id)
    }
  }
}

// Setting a line after its tree has been reworked is all that the two have done to the lines.
pub proof fn in_all(
  before: Contents,
  reworked: Contents,
  after: Contents,
  line: PageId,
  cars: [Car],
) {
  claim if are_lines_kept(before, reworked, line) and has_only_set(reworked, after, line, cars) {
    has_only_set(before, after, line, cars)
  }
}
