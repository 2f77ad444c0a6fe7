// The longer arguments behind the claims in maneuvers.stet.
part of yard

// `cut_out` cuts a line behind the span, and then cuts the front part ahead of it.
proof fn cutting_out(before: Contents, span: Span, rest: Forest, pieces: Pieces) {
  require rest.open.is_empty()

  spec whole = forest(before, tree_on(before, span.line))
  spec halves = forest(pieces.pages, pieces.front + pieces.middle)
  spec is_ready = is_sound(before) and span.is_in(before)
  spec is_cut =
    forest(rest.pages, rest.trees + pieces.back).regroups(whole) and rest.cars().size == span.end
  spec is_cut_again =
    halves.regroups(rest) and cars_of_all(pieces.pages, pieces.front).size == span.start
  claim if is_ready { whole.is_sound() }
  claim if is_ready and is_cut { rest.is_sound() }
  claim if is_ready and is_cut and is_cut_again { pieces.are_cut_from(before, span) }

  layouts.lifting(before, span.line, [])
  rework([], rest, pieces.back, [], halves)
  if is_ready and is_cut and is_cut_again { layouts.reworking(whole, pieces.all(), span.line) }
}

// `reverse` turns the middle piece, and puts the three back.
proof fn reversing(before: Contents, span: Span, pieces: Pieces, middle: Branch, after: Contents) {
  require pieces.middle == listed(middle)

  spec turned = Pieces { ..pieces, middle: listed(middle.turned()) }.all()
  spec is_ready = span.is_in(before) and pieces.are_cut_from(before, span)
  claim if is_ready { is_sound_with(turned, span.line) }
  claim if is_ready and has_only_set(pieces.pages, after, span.line, turned.cars()) {
    has_reversed(before, after, span)
  }

  if is_ready {
    pages = pieces.pages
    forests.turning(pages, middle)
    rework(
      pieces.front,
      forest(pages, listed(middle)),
      pieces.back,
      [],
      forest(pages, listed(middle.turned())),
    )
    layouts.reworking(pieces.all(), turned, span.line)
    layouts.in_all(before, pages, after, span.line, turned.cars())
  }
}

// `uncouple` joins the outer pieces, and puts them back.
proof fn uncoupling(before: Contents, span: Span, pieces: Pieces, joined: Forest, after: Contents) {
  require joined.open.is_empty()

  spec ends = forest(pieces.pages, pieces.front + pieces.back)
  spec loose = forest(after, pieces.middle)
  spec left = span.replaced(before, span.line, [])
  spec is_ready = span.is_in(before) and pieces.are_cut_from(before, span)
  spec is_put_back = joined.regroups(ends) and is_hung(joined, span.line, after)
  claim if is_ready { ends.is_sound() }
  claim if is_ready and is_put_back {
    is_sound_with(loose, none)
      and loose.cars() == span.cars(before)
      and has_only_set(before, after, span.line, left)
  }

  forests.reorder(pieces.all(), ends.trees + pieces.middle)
  rework([], ends, pieces.middle, [], joined)
  if is_ready {
    prove forest(pieces.pages, ends.trees + pieces.middle).replaces(pieces.all())
  }

  if is_ready and is_put_back {
    both = forest(joined.pages, joined.trees + pieces.middle)
    prove both.replaces(pieces.all())
    layouts.reworking(pieces.all(), both, span.line)
    layouts.setting(joined.pages, after, span.line, pieces.middle)
    layouts.in_all(before, joined.pages, after, span.line, left)
  }
}

// `couple` cuts the line, and puts it back with the loose cars as its middle piece.
proof fn coupling(before: Contents, line: PageId, at: Int, pieces: Pieces, after: Contents) {
  spec loose = forest(before, pieces.middle)
  spec standing = forest(before, tree_on(before, line))
  spec cars = cars_on(before, line)
  spec halves = forest(pieces.pages, pieces.front + pieces.back)
  spec is_ready = is_sound_with(loose, none) and 0 <= at <= cars.size
  spec is_cut = halves.regroups(standing) and cars_of_all(pieces.pages, pieces.front).size == at
  claim if is_ready { standing.is_sound() }
  claim if is_ready and is_cut { is_sound_with(pieces.all(), line) }
  claim if is_ready and is_cut and has_only_set(pieces.pages, after, line, pieces.all().cars()) {
    has_only_set(before, after, line, cars[..at] + loose.cars() + cars[at..])
  }

  layouts.lifting(before, line, loose.trees)
  rework([], standing, loose.trees, [], halves)
  if is_ready and is_cut {
    lifted = forest(before, standing.trees + loose.trees)
    prove forest(pieces.pages, halves.trees + loose.trees).replaces(lifted)
    forests.reorder(forest(pieces.pages, halves.trees + loose.trees), pieces.all().trees)
    prove pieces.all().replaces(lifted)
    layouts.reworking(lifted, pieces.all(), line)
    prove cars_of_all(pieces.pages, pieces.front) + cars_of_all(pieces.pages, pieces.back) == cars
    prove pieces.all().cars() == cars[..at] + loose.cars() + cars[at..]
    layouts.in_all(before, pieces.pages, after, line, pieces.all().cars())
  }
}

// `rewrite_car` reworks a line's whole tree, and puts it back.
proof fn rehanging(before: Contents, line: PageId, reworked: Forest, after: Contents) {
  require reworked.open.is_empty()

  spec whole = forest(before, tree_on(before, line))
  spec is_put_back = reworked.replaces(whole) and is_hung(reworked, line, after)
  claim if is_sound(before) { whole.is_sound() }
  claim if is_sound(before) and is_put_back {
    is_sound(after) and has_only_set(before, after, line, reworked.cars())
  }

  if is_sound(before) and is_put_back {
    layouts.reworking(whole, reworked, line)
    layouts.setting(reworked.pages, after, line, [])
    layouts.in_all(before, reworked.pages, after, line, reworked.cars())
  }
}
