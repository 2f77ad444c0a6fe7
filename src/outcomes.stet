// What each change has to do to the lines, as plain lists of cars. Claims use these terms, and none
// of this runs.
part of yard

spec fn Span.is_in(self, pages: Contents) -> Bool {
  line_at(pages, @line) is not none and 0 <= @start <= @end <= cars_on(pages, @line).size
}

// The span is the block that was asked for.
spec fn Span.is_block(self, pages: Contents, block: Block) -> Bool {
  if not @is_in(pages) { return false }

  cars = cars_on(pages, @line)
  ends = (cars.get(@start)?.name, cars.get(@end - 1)?.name)
  match block {
    :whole(line) => is_named(pages, @line, line) and @start == 0 and @end == cars.size
    :to_tail(car) => ends.0 == car and @end == cars.size
    :between(one, other) =>
      @start < @end and (ends == (some(one), some(other)) or ends == (some(other), some(one)))
  }
}

spec fn Span.cars(self, pages: Contents) -> [Car] {
  if @is_in(pages) { cars_on(pages, @line)[@start..@end] } else { [] }
}

// The cars that a line has once the span's have been replaced by `block`.
spec fn Span.replaced(self, pages: Contents, line: PageId, block: [Car]) -> [Car] {
  cars = cars_on(pages, line)
  if line == @line and @is_in(pages) { cars[..@start] + block + cars[@end..] } else { cars }
}

spec fn has_reversed(before: Contents, after: Contents, span: Span) -> Bool {
  turned = faced(span.cars(before), true)
  has_only_set(before, after, span.line, span.replaced(before, span.line, turned))
}

// The place has `at` of these cars ahead of it.
spec fn Place.is_at(self, cars: [Car], at: Int) -> Bool {
  match self {
    :head => at == 0
    :tail => at == cars.size
    :behind(car) => 1 <= at <= cars.size and cars[at - 1].name == car
  }
}

spec fn has_shunted(
  before: Contents,
  after: Contents,
  span: Span,
  placement: Placement,
  target: PageId,
  at: Int,
) -> Bool {
  standing = span.replaced(before, target, [])
  moving = faced(span.cars(before), placement.turns)
  is_named(before, target, placement.line)
    and placement.place.is_at(standing, at)
    and cars_on(after, target) == standing[..at] + moving + standing[at..]
    and (target == span.line or cars_on(after, span.line) == span.replaced(before, span.line, []))
    and is_same_but_for_cars(before, after, target)
    and is_same_but_for_cars(before, after, span.line)
    and every id: PageId {
      id == target or id == span.line or is_same_line(before, after, id)
    }
}

spec fn is_shunt(before: Contents, after: Contents, block: Block, placement: Placement) -> Bool {
  any span: Span {
    any target: PageId {
      any at: Int {
        span.is_block(before, block) and has_shunted(before, after, span, placement, target, at)
      }
    }
  }
}

spec fn is_reversal(before: Contents, after: Contents, block: Block) -> Bool {
  any span: Span {
    span.is_block(before, block) and has_reversed(before, after, span)
  }
}

spec fn has_added(before: Contents, after: Contents, line: Line, id: PageId) -> Bool {
  line_at(before, id) is none and line_at(after, id) == line and are_others_same(before, after, id)
}

spec fn has_removed(before: Contents, after: Contents, name: Name, id: PageId) -> Bool {
  is_named(before, id, name) and line_at(after, id) is none and are_others_same(before, after, id)
}

spec fn has_arrived(
  before: Contents,
  after: Contents,
  name: Name,
  cars: [Car],
  id: PageId,
) -> Bool {
  is_named(before, id, name) and has_only_set(before, after, id, cars_on(before, id) + cars)
}

// What `bill`, `unbill` or `weigh` changes in a car's record.
spec type Amendment = destination(Name?) | weight(Measure)

spec fn Amendment.applied_to(self, car: Car) -> Car {
  match self {
    :destination(bound_for) => Car { ..car, bound_for }
    :weight(weight) => Car { ..car, weight }
  }
}

// The car that has `at` ahead of it on the line has this name, and only its record has changed.
spec fn has_amended(
  before: Contents,
  after: Contents,
  name: Name,
  amendment: Amendment,
  line: PageId,
  at: Int,
) -> Bool {
  cars = cars_on(before, line)
  cars.get(at) is some(car)
    and car.name == name
    and has_only_set(before, after, line, forests.with_car(cars, at, amendment.applied_to(car)))
}

spec fn is_amendment(before: Contents, after: Contents, name: Name, amendment: Amendment) -> Bool {
  any line: PageId {
    any at: Int { has_amended(before, after, name, amendment, line, at) }
  }
}

// The sort is the one that was asked for, and was worked out from the lines as they are.
spec fn RoutedSort.is_for(self, pages: Contents, request: SortRequest) -> Bool {
  cars = cars_on(pages, @source)
  is_named(pages, @source, request.line)
    and are_receivers(pages, @receivers)
    and not @receivers.has(request.line)
    and routing.are_routed(cars, @targets, request, @receivers)
    and routing.is_switch_list(@moves, cars, @targets)
}

spec fn are_receivers(pages: Contents, receivers: Receivers) -> Bool {
  every name, receiver in receivers {
    is_named(pages, receiver.page, name)
      and line_at(pages, receiver.page)?.limits == receiver.limits
      and forests.are_totals_of(receiver.totals, cars_on(pages, receiver.page))
  }
}

// The cars that a line has once the sort has dealt with the first `count` of its source's.
spec fn RoutedSort.cars_after(self, before: Contents, id: PageId, count: Int) -> [Car] {
  inbound = cars_on(before, @source)
  if id == @source and 0 <= count <= inbound.size {
    sent_to(none, inbound, @targets, count) + inbound[count..]
  } else if line_at(before, id) is some(line) and @receivers.get(line.name)?.page == id {
    cars_on(before, id) + sent_to(line.name, inbound, @targets, count)
  } else {
    cars_on(before, id)
  }
}

// The page holds the same line as before, whatever its cars, or still holds no line.
spec fn is_line_kept(before: Contents, after: Contents, id: PageId) -> Bool {
  is_same_but_for_cars(before, after, id)
    or (line_at(before, id) is none and line_at(after, id) is none)
}

spec fn has_sent(before: Contents, after: Contents, span: Span, target: PageId) -> Bool {
  every id: PageId {
    left = span.replaced(before, id, [])
    is_line_kept(before, after, id)
      and cars_on(after, id) == if id == target { left + span.cars(before) } else { left }
  }
}

spec fn has_sorted(before: Contents, after: Contents, sort: RoutedSort, count: Int) -> Bool {
  every id: PageId {
    cars_on(after, id) == sort.cars_after(before, id, count) and is_line_kept(before, after, id)
  }
}

// The lines are as the first `rows` of the switch list have to leave them.
spec fn has_made(before: Contents, after: Contents, sort: RoutedSort, rows: Int) -> Bool {
  has_sorted(before, after, sort, routing.end_of(sort.moves, rows))
}

// The sort that was asked for has been made, and `moves` is its switch list.
spec fn is_sorted_by(
  before: Contents,
  after: Contents,
  request: SortRequest,
  moves: [Move],
) -> Bool {
  any sort: RoutedSort {
    sort.is_for(before, request)
      and has_sorted(before, after, sort, sort.targets.size)
      and sort.moves == moves
  }
}

spec fn are_others_same(before: Contents, after: Contents, line: PageId) -> Bool {
  every id: PageId { id == line or is_same_line(before, after, id) }
}

// The lines are as the change has to leave them. Only a sort's outcome includes the switch list.
spec fn is_made(before: Contents, after: Contents, change: Change, switch_list: [Move]) -> Bool {
  match change {
    :add_line(name, kind, limits) => any id: PageId {
      has_added(before, after, Line.new(name, kind, limits), id)
    }
    :remove_line(name) => any id: PageId {
      has_removed(before, after, name, id) and cars_on(before, id).is_empty()
    }
    :arrive(name, cars) => any id: PageId { has_arrived(before, after, name, cars, id) }
    :depart(name) => any id: PageId {
      has_removed(before, after, name, id) and line_at(before, id)?.kind == some(:train)
    }
    :shunt(block, placement) => is_shunt(before, after, block, placement)
    :reverse(block) => is_reversal(before, after, block)
    :bill(name, bound_for) => is_amendment(before, after, name, :destination(bound_for))
    :weigh(name, weight) => is_amendment(before, after, name, :weight(weight))
    :sort(request) => is_sorted_by(before, after, request, switch_list)
  }
}
