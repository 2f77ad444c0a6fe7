// Moving and reversing blocks. Each is a few cuts and joins, and never visits the block's cars.
part of yard

// A block, as its line's page and the positions from `start` up to `end`, counting from 0.
data Span { line: PageId, start: Int, end: Int }

fn Yard.reverse(edit self, block: Block) {
  spec before = old @pager.contents
  claim if succeeds { @pager.follows(old @pager) }
  claim if succeeds and @pager.is_faithful and is_sound(before) {
    is_sound(@pager.contents) and is_reversed(before, @pager.contents, block)
  }

  span = @span_of(block)
  (front, middle, back) = @cut_out(span)
  proof forests.turning(@pager.contents, middle)
  spec turned = forest(@pager.contents, listed(middle.turned()))
  proof rework(listed(front), forest(turned.pages, listed(middle)), listed(back), [], turned)
  proof layouts.reworking(
    forest(turned.pages, listed(front) + listed(middle) + listed(back)),
    forest(turned.pages, listed(front) + turned.trees + listed(back)),
    span.line,
  )
  @set_three(span.line, front, middle.turned(), back)
  spec pieces = forest(turned.pages, listed(front) + turned.trees + listed(back))
  spec cars = span.replaced(before, span.line, faced(span.cars(before), true))
  spec ok = @pager.is_faithful and is_sound(before)
  prove if ok { span.is_block(before, block) and span.is_in(before) }
  prove if ok { is_sound_with(pieces, span.line) }
  prove if ok { pieces.cars() == cars }
  prove if ok { layouts.are_lines_kept(before, pieces.pages, span.line) }
  proof layouts.in_all(before, pieces.pages, @pager.contents, span.line, cars)
  prove if @pager.is_faithful and is_sound(before) {
    span.is_block(before, block) and has_reversed(before, @pager.contents, span)
  }
}

fn Yard.shunt(edit self, block: Block, destination: Destination) {
  spec before = old @pager.contents
  claim if succeeds { @pager.follows(old @pager) }
  claim if succeeds and @pager.is_faithful and is_sound(before) {
    is_sound(@pager.contents) and is_shunted(before, @pager.contents, block, destination)
  }

  span = @span_of(block)
  target = @page_of(destination.line)
  if target == span.line and block is :whole(line) { fail Refusal.onto_itself(line) }

  at = @position_of(destination, target, span)
  middle = @uncouple(span)
  moving = if destination.turns { middle.turned() } else { middle }
  proof forests.turning(@pager.contents, middle)
  proof layouts.reworking(
    forest(@pager.contents, listed(middle)),
    forest(@pager.contents, listed(moving)),
    none,
  )
  @couple(moving, target, at)
  prove if @pager.is_faithful and is_sound(before) {
    span.is_block(before, block)
      and has_shunted(before, @pager.contents, span, destination, target, at)
  }
}

// Takes the span's cars off their line, closes the gap, and returns them.
fn Yard.uncouple(edit self, span: Span) -> Branch {
  spec before = old @pager.contents
  claim if succeeds { @pager.follows(old @pager) }
  claim if succeeds and @pager.is_faithful and is_sound(before) and span.is_in(before) {
    loose = forest(@pager.contents, listed(result))
    is_sound_with(loose, none)
      and loose.cars() == span.cars(before)
      and has_only_set(before, loose.pages, span.line, span.replaced(before, span.line, []))
  }

  (front, middle, back) = @cut_out(span)
  spec pieces = forest(@pager.contents, listed(front) + listed(middle) + listed(back))
  spec ends = forest(pieces.pages, listed(front) + listed(back))
  rest = tree.join(edit @pager, front, back)
  spec joined = forest(@pager.contents, listed(rest))
  proof forests.reorder(pieces, ends.trees + listed(middle))
  proof rework([], ends, listed(middle), [], joined)
  proof layouts.reworking(pieces, forest(joined.pages, joined.trees + listed(middle)), span.line)
  @set_cars(span.line, rest)
  proof layouts.setting(joined.pages, @pager.contents, span.line, listed(middle))
  spec ok = @pager.is_faithful and is_sound(before) and span.is_in(before)
  spec cars = span.replaced(before, span.line, [])
  prove if ok { is_sound_with(pieces, span.line) and ends.cars() == cars }
  prove if ok {
    forest(pieces.pages, ends.trees + listed(middle)).replaces(pieces)
  }

  prove if ok { joined.regroups(ends) }
  prove if ok {
    forest(joined.pages, joined.trees + listed(middle)).replaces(pieces)
  }

  prove if ok { layouts.are_lines_kept(before, joined.pages, span.line) }
  prove if ok { has_only_set(joined.pages, @pager.contents, span.line, cars) }
  proof layouts.in_all(before, joined.pages, @pager.contents, span.line, cars)
  middle
}

// Puts cars that are on no line behind the first `at` of this one's.
fn Yard.couple(edit self, block: Branch?, line: PageId, at: Int) {
  spec before = old @pager.contents
  spec loose = forest(before, listed(block))
  spec cars = cars_on(before, line)
  claim if succeeds { @pager.follows(old @pager) }
  claim if succeeds and @pager.is_faithful and is_sound_with(loose, none) and 0 <= at <= cars.size {
    is_sound(@pager.contents)
      and has_only_set(before, @pager.contents, line, cars[..at] + loose.cars() + cars[at..])
  }

  standing = @pager.line(line).root
  proof layouts.lifting(before, line, loose.trees)
  (ahead, behind) = tree.split(edit @pager, standing, at)
  spec halves = forest(@pager.contents, listed(ahead) + listed(behind))
  spec pieces = forest(halves.pages, listed(ahead) + loose.trees + listed(behind))
  proof rework([], forest(before, listed(standing)), loose.trees, [], halves)
  proof forests.reorder(forest(halves.pages, halves.trees + loose.trees), pieces.trees)
  spec lifted = forest(before, listed(standing) + loose.trees)
  prove if @pager.is_faithful and is_sound_with(loose, none) {
    is_sound_with(lifted, line) and pieces.replaces(lifted)
  } by {
    prove lifted.is_sound() and halves.regroups(forest(before, listed(standing)))
    prove forest(halves.pages, halves.trees + loose.trees).replaces(lifted)
  }

  proof layouts.reworking(lifted, pieces, line)
  prove if @pager.is_faithful and is_sound_with(loose, none) and 0 <= at <= cars.size {
    is_sound_with(pieces, line) and pieces.cars() == cars[..at] + loose.cars() + cars[at..]
  }

  @set_three(line, ahead, block, behind)
  prove if @pager.is_faithful and is_sound_with(loose, none) {
    layouts.are_lines_kept(before, pieces.pages, line)
  }

  proof layouts.in_all(before, pieces.pages, @pager.contents, line, pieces.cars())
}

fn Yard.span_of(edit self, block: Block) -> Span {
  spec pages = old @pager.contents
  claim @pager.is_as(old @pager)
  claim if succeeds and @pager.is_faithful and is_sound(pages) { result.is_block(pages, block) }

  match block {
    :whole(name) => {
      line = @page_of(name)
      proof layouts.totals_are_true(pages, line)
      root = @pager.line(line).root else fail Refusal.no_cars(name)
      Span { line, start: 0, end: root.totals.cars }
    }
    :to_tail(first) => {
      (line, spot) = @spot_of(first)
      proof layouts.totals_are_true(pages, line)
      Span { line, start: spot.ahead.cars, end: @pager.line(line).totals().cars }
    }
    :between(one, other) => {
      (line, spot) = @spot_of(one)
      other_at = @position_on(line, other)
      Span { line, start: min(spot.ahead.cars, other_at), end: max(spot.ahead.cars, other_at) + 1 }
    }
  }
}

// Returns how many cars of the target will be ahead of the block. It may be the block's own line.
fn Yard.position_of(edit self, destination: Destination, target: PageId, span: Span) -> Int {
  spec pages = old @pager.contents
  claim @pager.is_as(old @pager)
  claim if succeeds and @pager.is_faithful and is_sound(pages) and span.is_in(pages) {
    destination.place.is_at(span.replaced(pages, target, []), result)
  }

  proof layouts.totals_are_true(pages, target)
  leaving = if target == span.line { span.end - span.start } else { 0 }
  match destination.place {
    :head => 0
    :tail => @pager.line(target).totals().cars - leaving
    :behind(car) => {
      at = @position_on(target, car)
      if target == span.line and span.start <= at < span.end { fail Refusal.in_block(car) }
      if at < span.start { at + 1 } else { at + 1 - leaving }
    }
  }
}

fn Yard.position_on(edit self, line: PageId, car: Name) -> Int {
  (found_on, spot) = @spot_of(car)
  if found_on != line { fail Refusal.not_on_line(car, @pager.line(line).name) }
  spot.ahead.cars
}

// Returns the trees ahead of the span, in it and behind it. Its line then needs `set_cars`.
fn Yard.cut_out(edit self, span: Span) -> (Branch?, Branch, Branch?) {
  spec before = old @pager.contents
  spec cars = cars_on(before, span.line)
  claim if succeeds { @pager.follows(old @pager) }
  claim if succeeds and @pager.is_faithful and is_sound(before) and span.is_in(before) {
    pages = @pager.contents
    is_sound_with(forest(pages, listed(result.0) + listed(result.1) + listed(result.2)), span.line)
      and layouts.are_lines_kept(before, pages, span.line)
      and cars_of_all(pages, listed(result.0)) == cars[..span.start]
      and cars_of_all(pages, listed(result.1)) == cars[span.start..span.end]
      and cars_of_all(pages, listed(result.2)) == cars[span.end..]
  }

  root = @pager.line(span.line).root
  proof layouts.lifting(before, span.line, [])
  (rest, back) = tree.split(edit @pager, root, span.end)
  spec part = forest(@pager.contents, listed(rest))
  prove if @pager.is_faithful and is_sound(before) and span.is_in(before) {
    part.cars() == cars[..span.end] and cars_of_all(part.pages, listed(back)) == cars[span.end..]
  } by {
    prove part.cars() + cars_of_all(part.pages, listed(back)) == cars
  }

  (front, middle) = tree.split(edit @pager, rest, span.start)
  spec halves = forest(@pager.contents, listed(front) + listed(middle))
  proof rework([], part, listed(back), [], halves)
  proof layouts.reworking(
    forest(before, listed(root)),
    forest(halves.pages, halves.trees + listed(back)),
    span.line,
  )
  prove if @pager.is_faithful and is_sound(before) and span.is_in(before) {
    cars_of_all(halves.pages, listed(front)) + cars_of_all(halves.pages, listed(middle))
      == cars[..span.end]
  }

  (front, middle else panic("a span has at least one car"), back)
}

// Joins the three trees, and makes them the line's cars.
fn Yard.set_three(edit self, line: PageId, front: Branch?, middle: Branch?, back: Branch?) {
  spec pieces = forest(old @pager.contents, listed(front) + listed(middle) + listed(back))
  claim if succeeds { @pager.follows(old @pager) }
  claim if succeeds and @pager.is_faithful and is_sound_with(pieces, line) {
    is_sound(@pager.contents) and has_only_set(pieces.pages, @pager.contents, line, pieces.cars())
  }

  joined = tree.join(edit @pager, front, middle)
  proof rework(
    [],
    forest(pieces.pages, listed(front) + listed(middle)),
    listed(back),
    [],
    forest(@pager.contents, listed(joined)),
  )
  root = tree.join(edit @pager, joined, back)
  spec whole = forest(@pager.contents, listed(root))
  proof layouts.reworking(pieces, whole, line)
  @set_cars(line, root)
  proof layouts.setting(whole.pages, @pager.contents, line, [])
}
