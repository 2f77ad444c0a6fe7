// Moving and reversing blocks. Each is a few cuts and joins, and never visits the block's cars.
part of yard

// A block, as its line's page and the positions from `start` up to `end`, counting from 0.
data Span { line: PageId, start: Int, end: Int }

fn Yard.reverse(edit self, block: Block) {
  span = @span_of(block)
  (front, middle, back) = @cut_out(span)
  @set_cars(span.line, @join_three(front, middle.turned(), back))
}

fn Yard.shunt(edit self, block: Block, destination: Destination) {
  span = @span_of(block)
  target = @page_of(destination.line)
  if target == span.line and block is :whole(line) { fail Refusal.onto_itself(line) }

  at = @position_of(destination, target, span)
  (front, middle, back) = @cut_out(span)
  @set_cars(span.line, tree.join(edit @pager, front, back))

  standing = @pager.line(target).root
  (ahead, behind) = tree.split(edit @pager, standing, at)
  moving = if destination.turns { middle.turned() } else { middle }
  @set_cars(target, @join_three(ahead, moving, behind))
}

fn Yard.span_of(edit self, block: Block) -> Span {
  match block {
    :whole(name) => {
      line = @page_of(name)
      root = @pager.line(line).root else fail Refusal.no_cars(name)
      Span { line, start: 0, end: root.totals.cars }
    }
    :to_tail(first) => {
      (line, spot) = @spot_of(first)
      Span { line, start: spot.ahead.cars, end: @pager.line(line).totals().cars }
    }
    :between(one, other) => {
      (line, spot) = @spot_of(one)
      other_at = @position_on(line, other)
      Span { line, start: min(spot.ahead.cars, other_at), end: max(spot.ahead.cars, other_at) + 1 }
    }
  }
}

// Returns how many cars of the target will be ahead of the block. It may be the block's own line.
fn Yard.position_of(edit self, destination: Destination, target: PageId, span: Span) -> Int {
  leaving = if target == span.line { span.end - span.start } else { 0 }
  match destination.place {
    :head => 0
    :tail => @pager.line(target).totals().cars - leaving
    :behind(car) => {
      at = @position_on(target, car)
      if target == span.line and span.start <= at < span.end { fail Refusal.in_block(car) }
      if at < span.start { at + 1 } else { at + 1 - leaving }
    }
  }
}

fn Yard.position_on(edit self, line: PageId, car: Name) -> Int {
  (found_on, spot) = @spot_of(car)
  if found_on != line { fail Refusal.not_on_line(car, @pager.line(line).name) }
  spot.ahead.cars
}

// Returns the trees ahead of the span, in it and behind it. Its line then needs `set_cars`.
fn Yard.cut_out(edit self, span: Span) -> (Branch?, Branch, Branch?) {
  root = @pager.line(span.line).root
  (rest, back) = tree.split(edit @pager, root, span.end)
  (front, middle) = tree.split(edit @pager, rest, span.start)
  (front, middle else panic("a span has at least one car"), back)
}

fn Yard.join_three(edit self, front: Branch?, middle: Branch, back: Branch?) -> Branch? {
  joined = tree.join(edit @pager, front, middle)
  tree.join(edit @pager, joined, back)
}
