// The longer arguments behind the claims about sorts.
part of yard

// What `make_moves` needs of a sort.
spec fn Sort.can_be_made(self, pages: Contents) -> Bool {
  cars = cars_on(pages, @source)
  line_at(pages, @source) is some(line)
    and not @receivers.has(line.name)
    and are_receivers(pages, @receivers)
    and @targets.size == cars.size
    and sorting.is_switch_list(@moves, cars, @targets)
}

// How many cars the first `rows` of the switch list take off the line.
spec fn Sort.gone(self, before: Contents, rows: Int) -> Int {
  done = sorting.end_of(@moves, rows)
  done - sent_to(none, cars_on(before, @source), @targets, done).size
}

// The move in this row of the switch list is made.
proof fn sending(
  before: Contents,
  pages: Contents,
  after: Contents,
  sort: Sort,
  row: Int,
  span: Span,
) {
  require 0 <= row < sort.moves.size and sort.receivers.has(sort.moves[row].to)

  spec move = sort.moves[row]
  spec target = sort.receivers[move.to].page
  spec gone = sort.gone(before, row)
  spec inbound = cars_on(before, sort.source)
  spec is_ready = sort.can_be_made(before)
    and has_made(before, pages, sort, row)
    and span.line == sort.source
    and span.start == move.start - gone
    and span.end == move.end - gone
  claim if is_ready {
    span.is_in(pages)
      and span.cars(pages) == inbound[move.start..move.end]
      and target != sort.source
      and sort.gone(before, row + 1) == gone + move.end - move.start
  }

  claim if is_ready and has_sent(pages, after, span, target) {
    has_made(before, after, sort, row + 1)
  }

  if is_ready {
    done = sorting.end_of(sort.moves, row)
    prove move.is_block(inbound, sort.targets)
    sorting.sending_a_run(none, inbound, sort.targets, done, move.start)
    sorting.sending_a_run(move.to, inbound, sort.targets, move.start, move.end)
    staying = sent_to(none, inbound, sort.targets, move.start)
    prove cars_on(pages, sort.source) == staying + inbound[move.start..]
    prove span.start == staying.size and span.is_in(pages)
    prove span.cars(pages) == inbound[move.start..move.end]
    prove span.replaced(pages, sort.source, []) == staying + inbound[move.end..]
    prove is_named(before, target, move.to) and target != sort.source
    if has_sent(pages, after, span, target) {
      prove every id: PageId { is_line_kept(before, after, id) }
      prove every id: PageId { cars_on(after, id) == sort.cars_after(before, id, move.end) } by {
        prove cars_on(pages, id) == sort.cars_after(before, id, done)
        cases id == target
      }
    }
  }
}

// The cars behind the last block stay where they are.
proof fn finishing(before: Contents, after: Contents, sort: Sort) {
  spec is_ready = sort.can_be_made(before) and has_made(before, after, sort, sort.moves.size)
  claim if is_ready { has_sorted(before, after, sort, sort.targets.size) }

  if is_ready {
    done = sorting.end_of(sort.moves, sort.moves.size)
    sorting.sending_a_run(none, cars_on(before, sort.source), sort.targets, done, sort.targets.size)
    prove every id: PageId {
      sort.cars_after(before, id, done) == sort.cars_after(before, id, sort.targets.size)
    }
  }
}
