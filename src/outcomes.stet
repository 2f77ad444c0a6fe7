// What each change has to do to the lines, as plain lists of cars. Claims use these terms, and none
// of this runs.
part of yard

spec fn Span.is_in(self, pages: Contents) -> Bool {
  line_at(pages, @line) is not none and 0 <= @start <= @end <= cars_on(pages, @line).size
}

// The span is the block that was asked for.
spec fn Span.is_block(self, pages: Contents, block: Block) -> Bool {
  if not @is_in(pages) { return false }

  cars = cars_on(pages, @line)
  ends = (cars.get(@start)?.name, cars.get(@end - 1)?.name)
  match block {
    :whole(line) => is_named(pages, @line, line) and @start == 0 and @end == cars.size
    :to_tail(car) => ends.0 == car and @end == cars.size
    :between(one, other) =>
      @start < @end and (ends == (some(one), some(other)) or ends == (some(other), some(one)))
  }
}

spec fn Span.cars(self, pages: Contents) -> [Car] {
  if @is_in(pages) { cars_on(pages, @line)[@start..@end] } else { [] }
}

// The cars that a line has once the span's have been replaced by `block`.
spec fn Span.replaced(self, pages: Contents, line: PageId, block: [Car]) -> [Car] {
  cars = cars_on(pages, line)
  if line == @line and @is_in(pages) { cars[..@start] + block + cars[@end..] } else { cars }
}

spec fn has_reversed(before: Contents, after: Contents, span: Span) -> Bool {
  turned = faced(span.cars(before), true)
  has_only_set(before, after, span.line, span.replaced(before, span.line, turned))
}

// The place has `at` of these cars ahead of it.
spec fn Place.is_at(self, cars: [Car], at: Int) -> Bool {
  match self {
    :head => at == 0
    :tail => at == cars.size
    :behind(car) => 1 <= at <= cars.size and cars[at - 1].name == car
  }
}

spec fn has_shunted(
  before: Contents,
  after: Contents,
  span: Span,
  placement: Placement,
  target: PageId,
  at: Int,
) -> Bool {
  standing = span.replaced(before, target, [])
  moving = faced(span.cars(before), placement.turns)
  is_named(before, target, placement.line)
    and placement.place.is_at(standing, at)
    and cars_on(after, target) == standing[..at] + moving + standing[at..]
    and (target == span.line or cars_on(after, span.line) == span.replaced(before, span.line, []))
    and is_same_but_for_cars(before, after, target)
    and is_same_but_for_cars(before, after, span.line)
    and every id: PageId {
      id == target or id == span.line or is_same_line(before, after, id)
    }
}

spec fn is_shunt(before: Contents, after: Contents, block: Block, placement: Placement) -> Bool {
  any span: Span {
    any target: PageId {
      any at: Int {
        span.is_block(before, block) and has_shunted(before, after, span, placement, target, at)
      }
    }
  }
}

spec fn is_reversal(before: Contents, after: Contents, block: Block) -> Bool {
  any span: Span {
    span.is_block(before, block) and has_reversed(before, after, span)
  }
}

spec fn has_added(before: Contents, after: Contents, line: Line, id: PageId) -> Bool {
  line_at(before, id) is none and line_at(after, id) == line and are_others_same(before, after, id)
}

spec fn has_removed(before: Contents, after: Contents, name: Name, id: PageId) -> Bool {
  is_named(before, id, name) and line_at(after, id) is none and are_others_same(before, after, id)
}

spec fn has_arrived(
  before: Contents,
  after: Contents,
  name: Name,
  cars: [Car],
  id: PageId,
) -> Bool {
  is_named(before, id, name) and has_only_set(before, after, id, cars_on(before, id) + cars)
}

// The car that has `at` ahead of it on the line has this name, and now has this destination.
spec fn has_billed(
  before: Contents,
  after: Contents,
  name: Name,
  bound_for: Name?,
  line: PageId,
  at: Int,
) -> Bool {
  cars = cars_on(before, line)
  cars.get(at) is some(car)
    and car.name == name
    and has_only_set(before, after, line, forests.with_car(cars, at, Car { ..car, bound_for }))
}

spec fn is_billed(before: Contents, after: Contents, name: Name, bound_for: Name?) -> Bool {
  any line: PageId {
    any at: Int { has_billed(before, after, name, bound_for, line, at) }
  }
}

// The car that has `at` ahead of it on the line has this name, and now has this weight.
spec fn has_weighed(
  before: Contents,
  after: Contents,
  name: Name,
  weight: Measure,
  line: PageId,
  at: Int,
) -> Bool {
  cars = cars_on(before, line)
  cars.get(at) is some(car)
    and car.name == name
    and has_only_set(before, after, line, forests.with_car(cars, at, Car { ..car, weight }))
}

spec fn is_weighed(before: Contents, after: Contents, name: Name, weight: Measure) -> Bool {
  any line: PageId {
    any at: Int { has_weighed(before, after, name, weight, line, at) }
  }
}

// The sort is the one that was asked for, and was worked out from the lines as they are.
spec fn RoutedSort.is_for(self, pages: Contents, request: SortRequest) -> Bool {
  cars = cars_on(pages, @source)
  is_named(pages, @source, request.line)
    and are_receivers(pages, @receivers)
    and not @receivers.has(request.line)
    and routing.are_routed(cars, @targets, request, @receivers)
    and routing.is_switch_list(@moves, cars, @targets)
}

spec fn are_receivers(pages: Contents, receivers: Receivers) -> Bool {
  every name, receiver in receivers {
    is_named(pages, receiver.page, name)
      and line_at(pages, receiver.page)?.limits == receiver.limits
      and forests.are_totals_of(receiver.totals, cars_on(pages, receiver.page))
  }
}

// The cars that a line has once the sort has dealt with the first `count` of its source's.
spec fn RoutedSort.cars_after(self, before: Contents, id: PageId, count: Int) -> [Car] {
  inbound = cars_on(before, @source)
  if id == @source and 0 <= count <= inbound.size {
    sent_to(none, inbound, @targets, count) + inbound[count..]
  } else if line_at(before, id) is some(line) and @receivers.get(line.name)?.page == id {
    cars_on(before, id) + sent_to(line.name, inbound, @targets, count)
  } else {
    cars_on(before, id)
  }
}

// The page holds the same line as before, whatever its cars, or still holds no line.
spec fn is_line_kept(before: Contents, after: Contents, id: PageId) -> Bool {
  is_same_but_for_cars(before, after, id)
    or (line_at(before, id) is none and line_at(after, id) is none)
}

spec fn has_sent(before: Contents, after: Contents, span: Span, target: PageId) -> Bool {
  every id: PageId {
    left = span.replaced(before, id, [])
    is_line_kept(before, after, id)
      and cars_on(after, id) == if id == target { left + span.cars(before) } else { left }
  }
}

spec fn has_sorted(before: Contents, after: Contents, sort: RoutedSort, count: Int) -> Bool {
  every id: PageId {
    cars_on(after, id) == sort.cars_after(before, id, count) and is_line_kept(before, after, id)
  }
}

// The lines are as the first `rows` of the switch list have to leave them.
spec fn has_made(before: Contents, after: Contents, sort: RoutedSort, rows: Int) -> Bool {
  has_sorted(before, after, sort, routing.end_of(sort.moves, rows))
}

spec fn is_sorted(before: Contents, after: Contents, request: SortRequest) -> Bool {
  any sort: RoutedSort {
    sort.is_for(before, request) and has_sorted(before, after, sort, sort.targets.size)
  }
}

// The same, with this switch list.
spec fn is_sorted_by(
  before: Contents,
  after: Contents,
  request: SortRequest,
  moves: [Move],
) -> Bool {
  any sort: RoutedSort {
    sort.is_for(before, request)
      and has_sorted(before, after, sort, sort.targets.size)
      and sort.moves == moves
  }
}

spec fn are_others_same(before: Contents, after: Contents, line: PageId) -> Bool {
  every id: PageId { id == line or is_same_line(before, after, id) }
}

// The lines are as the change has to leave them.
spec fn is_made(before: Contents, after: Contents, change: Change) -> Bool {
  match change {
    :add_line(name, kind, limits) => any id: PageId {
      has_added(before, after, Line.new(name, kind, limits), id)
    }
    :remove_line(name) => any id: PageId {
      has_removed(before, after, name, id) and cars_on(before, id).is_empty()
    }
    :arrive(name, cars) => any id: PageId { has_arrived(before, after, name, cars, id) }
    :depart(name) => any id: PageId {
      has_removed(before, after, name, id) and line_at(before, id)?.kind == some(:train)
    }
    :shunt(block, placement) => is_shunt(before, after, block, placement)
    :reverse(block) => is_reversal(before, after, block)
    :bill(name, bound_for) => is_billed(before, after, name, bound_for)
    :weigh(name, weight) => is_weighed(before, after, name, weight)
    :sort(request) => is_sorted(before, after, request)
  }
}

spec fn copies_of(name: Name, cars: [Car]) -> Int { cars.count(car => car.name == name) }

// The car is on this line once, and on no other.
spec fn is_only_on(pages: Contents, name: Name, line: PageId) -> Bool {
  every id: PageId {
    copies_of(name, cars_on(pages, id)) == if id == line { 1 } else { 0 }
  }
}

spec fn is_absent(pages: Contents, name: Name) -> Bool {
  every id: PageId { copies_of(name, cars_on(pages, id)) == 0 }
}

// No maneuver loses a car, repeats one or makes one up.
pub proof fn maneuvers_keep_each_car(
  before: Contents,
  after: Contents,
  change: Change,
  name: Name,
  line: PageId,
) {
  require change is :shunt(_, _) | :reverse(_) and is_made(before, after, change)
  claim if is_only_on(before, name, line) {
    any id: PageId { is_only_on(after, name, id) }
  }

  claim if is_absent(before, name) { is_absent(after, name) }

  if change is :reverse(block) {
    prove every span: Span {
      if span.is_block(before, block) and has_reversed(before, after, span) {
        is_car_kept(before, after, name, line)
      }
    } by {
      reversal_keeps(before, after, span, name, line)
    }
  }

  if change is :shunt(block, placement) {
    prove every span: Span {
      every target: PageId {
        every at: Int {
          if span.is_block(before, block)
              and has_shunted(before, after, span, placement, target, at) {
            is_car_kept(before, after, name, line)
          }
        }
      }
    } by {
      shunt_keeps(before, after, span, placement, target, at, name, line)
    }
  }
}

// The weighed car has the scale's figure, and its line's total has moved by just the difference.
pub proof fn a_weighing_is_counted(
  before: Contents,
  after: Contents,
  name: Name,
  weight: Measure,
  line: PageId,
  at: Int,
) {
  require is_sound(before) and is_sound(after)
  require has_weighed(before, after, name, weight, line, at)
  claim cars_on(after, line).get(at) is some(car) and car.name == name and car.weight == weight
  claim line_at(before, line) is some(was)
    and line_at(after, line) is some(now)
    and now.totals().weight == was.totals().weight - cars_on(before, line)[at].weight + weight

  layouts.totals_are_true(before, line)
  layouts.totals_are_true(after, line)
}

// No weighing moves, loses or adds a car, or alters anything but the named car's weight.
pub proof fn a_weighing_disturbs_nothing(
  before: Contents,
  after: Contents,
  name: Name,
  weight: Measure,
  id: PageId,
) {
  require is_made(before, after, :weigh(name, weight))

  spec was = cars_on(before, id)
  spec now = cars_on(after, id)
  claim now.size == was.size and every at in 0..was.size {
    Car { ..now[at], weight: was[at].weight } == was[at]
      and (was[at].name == name or now[at] == was[at])
  }
}

// No sort loses a car, repeats one or makes one up.
pub proof fn sorts_keep_each_car(
  before: Contents,
  after: Contents,
  request: SortRequest,
  name: Name,
  line: PageId,
) {
  require is_made(before, after, :sort(request))
  claim if is_only_on(before, name, line) {
    any id: PageId { is_only_on(after, name, id) }
  }

  claim if is_absent(before, name) { is_absent(after, name) }

  prove every sort: RoutedSort {
    if sort.is_for(before, request) and has_sorted(before, after, sort, sort.targets.size) {
      is_car_kept(before, after, name, line)
    }
  } by {
    sort_keeps(before, after, request, sort, sort.targets.size, name, line)
  }
}

// A car that a sort has brought to a line has that line in its route.
pub proof fn no_car_goes_astray(
  before: Contents,
  after: Contents,
  request: SortRequest,
  car: Car,
  id: PageId,
) {
  require is_made(before, after, :sort(request))
  claim if cars_on(after, id).has(car) and not cars_on(before, id).has(car) {
    line_at(after, id) is some(line) and routing.route_for(car, request).has(line.name)
  }

  prove every sort: RoutedSort {
    if sort.is_for(before, request)
        and has_sorted(before, after, sort, sort.targets.size)
        and cars_on(after, id).has(car)
        and not cars_on(before, id).has(car) {
      line_at(after, id) is some(line) and routing.route_for(car, request).has(line.name)
    }
  } by {
    routing.sent_by_route(
      car,
      cars_on(before, sort.source),
      sort.targets,
      request,
      sort.receivers,
      sort.targets.size,
    )
  }
}

// Each row of a switch list, given as a `move`, takes the lines one row further. So the last leaves
// them as the sort does. A `move` goes by names, so the ones in that row mustn't be used twice.
pub proof fn a_switch_list_can_be_run(
  before: Contents,
  pages: Contents,
  after: Contents,
  request: SortRequest,
  sort: RoutedSort,
  row: Int,
) {
  require sort.is_for(before, request) and 0 <= row < sort.moves.size
  require if row == 0 { identical(pages, before) } else { has_made(before, pages, sort, row) }

  spec move = sort.moves[row]

  require is_only_on(before, move.first, sort.source) and is_only_on(before, move.last, sort.source)
  require every id: PageId {
    if is_named(before, id, move.to) { sort.receivers.get(move.to)?.page == id }
  }

  require is_made(pages, after, :shunt(:between(move.first, move.last), Placement {
    line: move.to,
  }))

  claim has_made(before, after, sort, row + 1)
  claim if row + 1 == sort.moves.size { is_sorted_by(before, after, request, sort.moves) }

  prove has_made(before, pages, sort, row)
  prove every span: Span {
    every target: PageId {
      every at: Int {
        if span.is_block(pages, :between(move.first, move.last))
            and has_shunted(pages, after, span, Placement { line: move.to }, target, at) {
          has_made(before, after, sort, row + 1)
        }
      }
    }
  } by {
    moving_by_name(before, pages, after, request, sort, row, span, target, at)
  }

  finishing(before, after, sort)
}
