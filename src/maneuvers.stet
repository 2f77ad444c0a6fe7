// Moving and reversing blocks. Each is a few cuts and joins, and never visits the block's cars.
part of yard

// A block, as its line's page and the positions from `start` up to `end`, counting from 0.
data Span { line: PageId, start: Int, end: Int }

// For claims: three trees that are on no line, each as a list that's empty if it has no cars.
spec data Pieces { pages: Contents, front: List<Entry>, middle: List<Entry>, back: List<Entry> }

spec fn pieces_of(pages: Contents, front: Branch?, middle: Branch?, back: Branch?) -> Pieces {
  Pieces { pages, front: listed(front), middle: listed(middle), back: listed(back) }
}

spec fn Pieces.all(self) -> Forest { forest(@pages, @front + @middle + @back) }

// They have the cars that were ahead of the span, in it and behind it.
spec fn Pieces.are_cut_from(self, before: Contents, span: Span) -> Bool {
  cars = cars_on(before, span.line)
  span.is_in(before)
    and is_sound_with(@all(), span.line)
    and layouts.are_lines_kept(before, @pages, span.line)
    and cars_of_all(@pages, @front) == cars[..span.start]
    and cars_of_all(@pages, @middle) == cars[span.start..span.end]
    and cars_of_all(@pages, @back) == cars[span.end..]
}

fn Yard.reverse(edit self, block: Block) {
  spec before = old @pager.contents
  claim if succeeds { @pager.follows(old @pager) }
  claim if succeeds and @pager.is_faithful and is_sound(before) {
    is_sound(@pager.contents) and is_reversal(before, @pager.contents, block)
  }

  span = @span_of(block)
  (front, middle, back) = @cut_out(span)
  spec pieces = pieces_of(@pager.contents, front, middle, back)
  @set_three(span.line, front, middle.turned(), back)
  proof reversing(before, span, pieces, middle, @pager.contents)
}

fn Yard.shunt(edit self, block: Block, placement: Placement) {
  spec before = old @pager.contents
  claim if succeeds { @pager.follows(old @pager) }
  claim if succeeds and @pager.is_faithful and is_sound(before) {
    is_sound(@pager.contents) and is_shunt(before, @pager.contents, block, placement)
  }

  span = @span_of(block)
  target = @page_of(placement.line)
  if target == span.line and block is :whole(line) { fail Refusal.onto_itself(line) }

  at = @position_of(placement, target, span)
  middle = @uncouple(span)
  moving = if placement.turns { middle.turned() } else { middle }
  proof forests.turning(@pager.contents, middle)
  proof layouts.reworking(
    forest(@pager.contents, listed(middle)),
    forest(@pager.contents, listed(moving)),
    none,
  )
  @couple(moving, target, at)
  prove if @pager.is_faithful and is_sound(before) {
    span.is_block(before, block)
      and has_shunted(before, @pager.contents, span, placement, target, at)
  }
}

// Takes the span's cars off their line, closes the gap, and returns them.
fn Yard.uncouple(edit self, span: Span) -> Branch {
  spec before = old @pager.contents
  claim if succeeds { @pager.follows(old @pager) }
  claim if succeeds and @pager.is_faithful and is_sound(before) and span.is_in(before) {
    loose = forest(@pager.contents, listed(result))
    is_sound_with(loose, none)
      and loose.cars() == span.cars(before)
      and has_only_set(before, loose.pages, span.line, span.replaced(before, span.line, []))
  }

  (front, middle, back) = @cut_out(span)
  spec pieces = pieces_of(@pager.contents, front, middle, back)
  rest = tree.join(edit @pager, front, back)
  spec joined = forest(@pager.contents, listed(rest))
  @set_cars(span.line, rest)
  proof uncoupling(before, span, pieces, joined, @pager.contents)
  middle
}

// Puts cars that are on no line behind the first `at` of this one's.
fn Yard.couple(edit self, block: Branch?, line: PageId, at: Int) {
  spec before = old @pager.contents
  spec loose = forest(before, listed(block))
  spec cars = cars_on(before, line)
  claim if succeeds { @pager.follows(old @pager) }
  claim if succeeds and @pager.is_faithful and is_sound_with(loose, none) and 0 <= at <= cars.size {
    is_sound(@pager.contents)
      and has_only_set(before, @pager.contents, line, cars[..at] + loose.cars() + cars[at..])
  }

  standing = @pager.line(line).root
  (ahead, behind) = tree.split(edit @pager, standing, at)
  spec pieces = pieces_of(@pager.contents, ahead, block, behind)
  @set_three(line, ahead, block, behind)
  proof coupling(before, line, at, pieces, @pager.contents)
}

fn Yard.span_of(edit self, block: Block) -> Span {
  spec pages = old @pager.contents
  claim @pager.is_as(old @pager)
  claim if succeeds and @pager.is_faithful and is_sound(pages) { result.is_block(pages, block) }

  match block {
    :whole(name) => {
      line = @page_of(name)
      proof layouts.totals_are_true(pages, line)
      root = @pager.line(line).root else fail Refusal.no_cars(name)
      Span { line, start: 0, end: root.totals.cars }
    }
    :to_tail(first) => {
      (line, spot) = @spot_of(first)
      proof layouts.totals_are_true(pages, line)
      Span { line, start: spot.ahead.cars, end: @pager.line(line).totals().cars }
    }
    :between(one, other) => {
      (line, spot) = @spot_of(one)
      other_at = @position_on(line, other)
      Span { line, start: min(spot.ahead.cars, other_at), end: max(spot.ahead.cars, other_at) + 1 }
    }
  }
}

// Returns how many cars of the target will be ahead of the block. It may be the block's own line.
fn Yard.position_of(edit self, placement: Placement, target: PageId, span: Span) -> Int {
  spec pages = old @pager.contents
  claim @pager.is_as(old @pager)
  claim if succeeds and @pager.is_faithful and is_sound(pages) and span.is_in(pages) {
    placement.place.is_at(span.replaced(pages, target, []), result)
  }

  proof layouts.totals_are_true(pages, target)
  leaving = if target == span.line { span.end - span.start } else { 0 }
  match placement.place {
    :head => 0
    :tail => @pager.line(target).totals().cars - leaving
    :behind(car) => {
      at = @position_on(target, car)
      if target == span.line and span.start <= at < span.end { fail Refusal.in_block(car) }
      if at < span.start { at + 1 } else { at + 1 - leaving }
    }
  }
}

fn Yard.position_on(edit self, line: PageId, car: Name) -> Int {
  (found_on, spot) = @spot_of(car)
  if found_on != line { fail Refusal.not_on_line(car, @pager.line(line).name) }
  spot.ahead.cars
}

// Returns the trees ahead of the span, in it and behind it. Its line then needs `set_cars`.
fn Yard.cut_out(edit self, span: Span) -> (Branch?, Branch, Branch?) {
  spec before = old @pager.contents
  claim if succeeds { @pager.follows(old @pager) }
  claim if succeeds and @pager.is_faithful and is_sound(before) and span.is_in(before) {
    pieces_of(@pager.contents, result.0, result.1, result.2).are_cut_from(before, span)
  }

  root = @pager.line(span.line).root
  (rest, back) = tree.split(edit @pager, root, span.end)
  spec shorter = forest(@pager.contents, listed(rest))
  (front, middle) = tree.split(edit @pager, rest, span.start)
  proof cutting_out(before, span, shorter, pieces_of(@pager.contents, front, middle, back))
  (front, middle else panic("a span has at least one car"), back)
}

// Joins the three trees, and makes them the line's cars.
fn Yard.set_three(edit self, line: PageId, front: Branch?, middle: Branch?, back: Branch?) {
  spec pieces = pieces_of(old @pager.contents, front, middle, back).all()
  claim if succeeds { @pager.follows(old @pager) }
  claim if succeeds and @pager.is_faithful and is_sound_with(pieces, line) {
    is_sound(@pager.contents) and has_only_set(pieces.pages, @pager.contents, line, pieces.cars())
  }

  spec pair = forest(pieces.pages, listed(front) + listed(middle))
  joined = tree.join(edit @pager, front, middle)
  proof rework([], pair, listed(back), [], forest(@pager.contents, listed(joined)))
  root = tree.join(edit @pager, joined, back)
  spec whole = forest(@pager.contents, listed(root))
  proof layouts.reworking(pieces, whole, line)
  @set_cars(line, root)
  proof layouts.setting(whole.pages, @pager.contents, line, [])
}
