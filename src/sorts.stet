// Makes a sort. routing.stet works it out in full, and then each block is moved as in any maneuver.
part of yard

// A sort that has been worked out, for the line in page `source`.
data RoutedSort {
  source: PageId,
  receivers: Receivers,
  targets: List<Name?>,  // where each car goes
  moves: List<Move>,
}

// Returns the moves that the sort would make, or is refused as it would be.
pub fn Yard.switch_list(edit self, request: SortRequest) -> List<Move> {
  spec pages = old @pager.contents
  claim never uses files except [files.read]
  claim if succeeds { @pager.is_as(old @pager) }
  claim if succeeds and @pager.is_faithful and is_sound(pages) {
    any sort: RoutedSort { sort.is_for(pages, request) and sort.moves == result }
  }

  @work_out(request).moves
}

fn Yard.sort(edit self, request: SortRequest) -> List<Move> {
  spec before = old @pager.contents
  claim if succeeds and @pager.is_faithful and is_sound(before) {
    is_sound(@pager.contents) and is_sorted_by(before, @pager.contents, request, result)
  }

  sort = @work_out(request)
  @make_moves(sort)
  sort.moves
}

fn Yard.work_out(edit self, request: SortRequest) -> RoutedSort {
  spec pages = old @pager.contents
  claim if succeeds { @pager.is_as(old @pager) }
  claim if succeeds and @pager.is_faithful and is_sound(pages) { result.is_for(pages, request) }

  source = @page_of(request.line)
  receivers = @receivers_for(request)
  line = @pager.line(source)
  proof layouts.totals_are_true(pages, source)
  cars = tree.cars_in(edit @pager, line.root, 0, line.totals().cars)
  targets = routing.targets_of(cars, request, receivers) catch full {
    fail Refusal.no_room(full.car)
  }

  moves = routing.switch_list(cars, targets)
  if moves.is_empty() { fail Refusal.nothing_to_sort(request.line) }

  RoutedSort { source, receivers, targets, moves }
}

fn Yard.receivers_for(edit self, request: SortRequest) -> Receivers {
  spec pages = old @pager.contents
  claim if succeeds { @pager.is_as(old @pager) and not result.has(request.line) }
  claim if succeeds and @pager.is_faithful and is_sound(pages) { are_receivers(pages, result) }

  var receivers: Receivers = Map()
  for name in request.receiving_lines() {
    invariant @pager.is_as(old @pager) and not receivers.has(request.line)

    if name == request.line { fail Refusal.own_route(name) }

    page = @page_of(name)
    line = @pager.line(page)
    proof layouts.totals_are_true(pages, page)
    receivers[name] = Receiver { page, limits: line.limits, totals: line.totals() }
  }

  receivers
}

fn Yard.make_moves(edit self, sort: RoutedSort) {
  spec before = old @pager.contents
  spec is_ready = is_sound(before) and sort.can_be_made(before)
  claim if succeeds { @pager.follows(old @pager) }
  claim if succeeds and @pager.is_faithful and is_ready {
    is_sound(@pager.contents) and has_sorted(before, @pager.contents, sort, sort.targets.size)
  }

  var gone = 0
  for row, move in sort.moves {
    invariant if @pager.is_faithful and is_ready {
      is_sound(@pager.contents)
        and has_made(before, @pager.contents, sort, row)
        and gone == sort.gone(before, row)
    }

    spec pages = @pager.contents
    span = Span { line: sort.source, start: move.start - gone, end: move.end - gone }
    @send(span, sort.receivers[move.to].page)
    proof sending(before, pages, @pager.contents, sort, row, span)
    gone += move.end - move.start
  }

  proof finishing(before, @pager.contents, sort)
}

// Moves the span's cars to the tail of another line.
fn Yard.send(edit self, span: Span, target: PageId) {
  spec before = old @pager.contents
  claim if succeeds { @pager.follows(old @pager) }
  claim if succeeds
      and @pager.is_faithful
      and is_sound(before)
      and span.is_in(before)
      and target != span.line {
    is_sound(@pager.contents) and has_sent(before, @pager.contents, span, target)
  }

  proof layouts.totals_are_true(before, target)
  at = @pager.line(target).totals().cars
  block = @uncouple(span)
  @couple(block, target, at)
}
