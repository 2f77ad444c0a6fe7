// Sorting a line. It's worked out in full first, and then each block is moved as in any maneuver.
part of yard

// A sort that has been worked out, for the line in page `source`.
data Sort {
  source: PageId,
  receivers: Receivers,
  targets: List<Name?>,  // where each car goes
  moves: List<Move>,
}

// Returns the moves that the sort would make, or is refused as it would be.
pub fn Yard.switch_list(edit self, order: Order) -> List<Move> { @work_out(order).moves }

fn Yard.sort(edit self, order: Order) -> List<Move> {
  sort = @work_out(order)
  @make_moves(sort)
  sort.moves
}

fn Yard.work_out(edit self, order: Order) -> Sort {
  source = @page_of(order.line)
  receivers = @receivers_for(order)
  line = @pager.line(source)
  cars = tree.cars_in(edit @pager, line.root, 0, line.totals().cars)
  targets = sorting.targets_of(cars, order, receivers) catch full { fail Refusal.no_room(full.car) }
  moves = sorting.switch_list(cars, targets)
  if moves.is_empty() { fail Refusal.nothing_to_sort(order.line) }

  Sort { source, receivers, targets, moves }
}

fn Yard.receivers_for(edit self, order: Order) -> Receivers {
  var receivers: Receivers = Map()
  for name in order.receiving_lines() {
    if name == order.line { fail Refusal.own_route(name) }

    page = @page_of(name)
    line = @pager.line(page)
    receivers[name] = Receiver { page, limits: line.limits, totals: line.totals() }
  }

  receivers
}

fn Yard.make_moves(edit self, sort: Sort) {
  var gone = 0
  for move in sort.moves {
    span = Span { line: sort.source, start: move.start - gone, end: move.end - gone }
    @send(span, sort.receivers[move.to].page)
    gone += move.end - move.start
  }
}

// Moves the span's cars to the tail of another line.
fn Yard.send(edit self, span: Span, target: PageId) {
  at = @pager.line(target).totals().cars
  block = @uncouple(span)
  @couple(block, target, at)
}
