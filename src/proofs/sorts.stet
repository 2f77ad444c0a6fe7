// The longer arguments behind the claims about sorts.
part of yard

// What `make_moves` needs of a sort.
spec fn RoutedSort.can_be_made(self, pages: Contents) -> Bool {
  cars = cars_on(pages, @source)
  line_at(pages, @source) is some(line)
    and not @receivers.has(line.name)
    and are_receivers(pages, @receivers)
    and @targets.size == cars.size
    and routing.is_switch_list(@moves, cars, @targets)
}

// How many cars the first `rows` of the switch list take off the line.
spec fn RoutedSort.gone(self, before: Contents, rows: Int) -> Int {
  done = routing.end_of(@moves, rows)
  done - sent_to(none, cars_on(before, @source), @targets, done).size
}

// The move in this row of the switch list is made.
proof fn sending(
  before: Contents,
  pages: Contents,
  after: Contents,
  sort: RoutedSort,
  row: Int,
  span: Span,
) {
  require 0 <= row < sort.moves.size and sort.receivers.has(sort.moves[row].to)

  spec move = sort.moves[row]
  spec target = sort.receivers[move.to].page
  spec gone = sort.gone(before, row)
  spec inbound = cars_on(before, sort.source)
  spec is_ready = sort.can_be_made(before)
    and has_made(before, pages, sort, row)
    and span.line == sort.source
    and span.start == move.start - gone
    and span.end == move.end - gone
  claim if is_ready {
    span.is_in(pages)
      and span.cars(pages) == inbound[move.start..move.end]
      and target != sort.source
      and sort.gone(before, row + 1) == gone + move.end - move.start
  }

  claim if is_ready and has_sent(pages, after, span, target) {
    has_made(before, after, sort, row + 1)
  }

  if is_ready {
    done = routing.end_of(sort.moves, row)
    prove move.is_block(inbound, sort.targets)
    routing.sending_a_run(none, inbound, sort.targets, done, move.start)
    routing.sending_a_run(move.to, inbound, sort.targets, move.start, move.end)
    staying = sent_to(none, inbound, sort.targets, move.start)
    prove span.cars(pages) == inbound[move.start..move.end]
    prove span.replaced(pages, sort.source, []) == staying + inbound[move.end..]
    if has_sent(pages, after, span, target) {
      prove every id: PageId { is_line_kept(before, after, id) }
      prove every id: PageId { cars_on(after, id) == sort.cars_after(before, id, move.end) }
    }
  }
}

// The cars behind the last block stay where they are.
proof fn finishing(before: Contents, after: Contents, sort: RoutedSort) {
  spec is_ready = sort.can_be_made(before) and has_made(before, after, sort, sort.moves.size)
  claim if is_ready { has_sorted(before, after, sort, sort.targets.size) }

  if is_ready {
    done = routing.end_of(sort.moves, sort.moves.size)
    routing.sending_a_run(none, cars_on(before, sort.source), sort.targets, done, sort.targets.size)
  }
}

// Only the car at `at`, if there is one, has this name. So only its target gets such a car.
proof fn copies_sent(name: Name, cars: [Car], targets: [Name?], at: Int, count: Int) {
  require 0 <= count <= cars.size and targets.size == cars.size
  require every other in 0..cars.size { (cars[other].name == name) == (other == at) }
  decreases count
  claim every to: Name? {
    copies_of(name, sent_to(to, cars, targets, count))
      == if 0 <= at < count and targets[at] == to { 1 } else { 0 }
  }

  claim copies_of(name, cars[..count]) == if 0 <= at < count { 1 } else { 0 }

  if count > 0 { copies_sent(name, cars, targets, at, count - 1) }
}

proof fn sort_keeps(
  before: Contents,
  after: Contents,
  request: SortRequest,
  sort: RoutedSort,
  count: Int,
  name: Name,
  line: PageId,
) {
  require sort.is_for(before, request) and has_sorted(before, after, sort, count)
  require 0 <= count <= sort.targets.size
  claim is_car_kept(before, after, name, line)

  inbound = cars_on(before, sort.source)
  if inbound.find_where(car => car.name == name) is some(at) {
    if is_only_on(before, name, line) {
      prove line == sort.source and copies_of(name, inbound) == 1
      copies_sent(name, inbound, sort.targets, at, count)
      routing.sent_to_a_receiver(at, inbound, sort.targets, request, sort.receivers)
      home = if at < count and sort.targets[at] is some(to) {
        sort.receivers[to].page
      } else {
        line
      }

      prove every id: PageId {
        copies_of(name, cars_on(after, id)) == if id == home { 1 } else { 0 }
      }

      prove is_only_on(after, name, home)
    }
  } else {
    copies_sent(name, inbound, sort.targets, -1, count)
    prove every id: PageId {
      copies_of(name, cars_on(after, id)) == copies_of(name, cars_on(before, id))
    } by {
      prove cars_on(after, id) == sort.cars_after(before, id, count)
    }

    prove is_only_on(before, name, line) == is_only_on(after, name, line)
  }
}

// A car that's in the yard just once is found in one place.
proof fn one_place(
  pages: Contents,
  name: Name,
  line: PageId,
  at: Int,
  other_line: PageId,
  other_at: Int,
) {
  require any id: PageId { is_only_on(pages, name, id) }
  require cars_on(pages, line).get(at)?.name == name
  claim if cars_on(pages, other_line).get(other_at)?.name == name {
    other_line == line and other_at == at
  }

  prove copies_of(name, cars_on(pages, line)) == 1
}

// The span that a `move` finds by its cars' names is the one that the sort finds by their
// positions.
proof fn moving_by_name(
  before: Contents,
  pages: Contents,
  after: Contents,
  request: SortRequest,
  sort: RoutedSort,
  row: Int,
  span: Span,
  target: PageId,
  at: Int,
) {
  require sort.is_for(before, request)
    and 0 <= row < sort.moves.size
    and has_made(before, pages, sort, row)

  spec move = sort.moves[row]

  require is_only_on(before, move.first, sort.source) and is_only_on(before, move.last, sort.source)
  require sort.receivers.get(move.to)?.page == target
  require span.is_block(pages, :between(move.first, move.last))
  require has_shunted(pages, after, span, Placement { line: move.to }, target, at)

  claim has_made(before, after, sort, row + 1)

  inbound = cars_on(before, sort.source)
  done = routing.end_of(sort.moves, row)
  gone = sort.gone(before, row)
  prove move.is_block(inbound, sort.targets) and 0 <= done <= move.start
  prove cars_on(pages, sort.source) == sent_to(none, inbound, sort.targets, done) + inbound[done..]
  sort_keeps(before, pages, request, sort, done, move.first, sort.source)
  sort_keeps(before, pages, request, sort, done, move.last, sort.source)
  one_place(pages, move.first, sort.source, move.start - gone, span.line, span.start)
  one_place(pages, move.last, sort.source, move.end - 1 - gone, span.line, span.start)
  one_place(pages, move.last, sort.source, move.end - 1 - gone, span.line, span.end - 1)
  sending(before, pages, after, sort, row, span)
  prove has_sent(pages, after, span, target)
}
