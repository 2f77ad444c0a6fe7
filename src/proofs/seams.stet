// The longer arguments behind the claims in seams.stet.
part of tree

// `zip` goes down the near edge of `node`. The shorter tree is either `ahead` of it or `behind` it.
proof fn zipping(
  ahead: [Entry],
  node: Draft,
  behind: [Entry],
  at: Int,
  pages: Contents,
  seam: Forest,
) {
  require 0 <= at < node.entries.size and seam.open.is_empty()
  require (ahead.is_empty() and at == node.entries.size - 1) or (behind.is_empty() and at == 0)

  spec given = forest(pages, ahead + listed(node.link) + behind)
  spec child = forest(pages, [node.entries[at]])
  spec edge = forest(pages, ahead + child.trees + behind)
  spec earlier = node.entries[..at]
  spec later = node.entries[at + 1..]
  spec zipped = opened(seam.pages, node.link.page, earlier + seam.trees + later)
  spec is_ready = given.is_sound() and node.is_open(pages)
  spec is_zipped = seam.regroups(edge) and seam.can_fill(node.height)
  claim if is_ready { edge.is_sound() and child.is_sound() }
  claim if is_ready and is_zipped { zipped.regroups(given) and zipped.can_fill(node.height) }

  if is_ready {
    rework(ahead, node.whole(pages), behind, [], node.parts(pages))
    prove earlier + edge.trees + later == ahead + node.entries + behind
    rework(earlier, edge, later, [node.link.page], seam)
    rework(ahead, child, behind, [], child)
    if is_zipped {
      prove fit(pages, earlier, node.height) and fit(pages, later, node.height)
      prove fit(seam.pages, earlier, node.height) and fit(seam.pages, later, node.height)
    }
  }
}

// `even_out` shifts entries between two nodes, and then writes one and the other.
proof fn evening_out(
  first: Draft,
  second: Draft,
  front: Draft,
  back: Draft,
  pages: Contents,
  ahead: Forest,
  behind: Forest,
) {
  require ahead.open.is_empty() and behind.open.is_empty()
  require front.link == first.link and back.link == second.link
  require front.entries + back.entries == first.entries + second.entries

  spec given = forest(pages, listed(first.link) + listed(second.link))
  spec height = Int(first.height)
  spec is_ready =
    given.is_sound() and first.is_open(pages) and second.is_open(pages) and second.height == height
  spec is_half_done = ahead.regroups(front.parts(pages)) and ahead.can_fill(height + 1)
  spec is_done = behind.regroups(back.parts(ahead.pages)) and behind.can_fill(height + 1)
  spec both = forest(behind.pages, ahead.trees + behind.trees)
  claim if is_ready { front.parts(pages).can_fill(height) }
  claim if is_ready and is_half_done { back.parts(ahead.pages).can_fill(height) }
  claim if is_ready and is_half_done and is_done {
    both.regroups(given) and both.can_fill(height + 1)
  }

  if is_ready {
    rework(listed(first.link), second.whole(pages), [], [], second.parts(pages))
    rework([], first.whole(pages), second.entries, [second.link.page], first.parts(pages))
    prove fit(pages, front.entries, height) and fit(pages, back.entries, height)
    prove opened(pages, second.link.page, listed(first.link) + second.entries).regroups(given)
    prove Forest {
      pages,
      trees: front.entries + back.entries,
      open: [front.link.page, back.link.page],
    }.regroups(given)

    rework([], front.parts(pages), back.entries, [back.link.page], ahead)
    if is_half_done {
      prove opened(ahead.pages, back.link.page, ahead.trees + back.entries).regroups(given)
      rework(ahead.trees, back.parts(ahead.pages), [], [], behind)
      if is_done { prove fit(behind.pages, ahead.trees, height + 1) }
    }
  }
}

// `split_node` cuts the child that's at `at`, and then divides the other entries around it.
proof fn cutting(
  node: Draft,
  at: Int,
  pages: Contents,
  left: Forest,
  right: [Entry],
  front: Forest,
  back: [Entry],
) {
  require 0 <= at < node.entries.size

  spec given = node.parts(pages)
  spec child = forest(pages, [node.entries[at]])
  spec earlier = node.entries[..at]
  spec later = node.entries[at + 1..]
  spec halves = forest(left.pages, left.trees + right)
  spec rest = opened(left.pages, node.link.page, earlier + later)
  spec is_ready = given.can_fill(node.height)
  spec is_cut = halves.regroups(child)
  spec is_divided = forest(front.pages, front.trees + back).regroups(rest)
    and front.cars() == cars_of_all(left.pages, earlier)
  claim if is_ready { child.is_sound() }
  claim if is_ready and is_cut { rest.can_fill(node.height) }
  claim if is_ready and is_cut and is_divided {
    forest(front.pages, front.trees + left.trees + (right + back)).regroups(given)
      and cars_of_all(front.pages, front.trees + left.trees)
        == cars_of_all(pages, earlier) + left.cars()
  }

  if is_ready {
    prove earlier + child.trees + later == node.entries
    rework(earlier, child, later, [node.link.page], halves)
    if is_cut {
      cut = opened(left.pages, node.link.page, earlier + halves.trees + later)
      prove cut.regroups(given)
      forests.rework_around(cut, earlier, left.trees, right, later, front.pages, front.trees, back)
    }
  }
}
