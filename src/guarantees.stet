// What a clerk can count on, and README.md calls proved. `Yard.apply` claims that each change has
// its outcome in outcomes.stet, and these theorems say what follows from that. None of this runs.
part of yard

spec fn copies_of(name: Name, cars: [Car]) -> Int { cars.count(car => car.name == name) }

// The car is on this line once, and on no other.
spec fn is_only_on(pages: Contents, name: Name, line: PageId) -> Bool {
  every id: PageId {
    copies_of(name, cars_on(pages, id)) == if id == line { 1 } else { 0 }
  }
}

spec fn is_absent(pages: Contents, name: Name) -> Bool {
  every id: PageId { copies_of(name, cars_on(pages, id)) == 0 }
}

// No maneuver loses a car, repeats one or makes one up.
pub proof fn maneuvers_keep_each_car(
  before: Contents,
  after: Contents,
  change: Change,
  name: Name,
  line: PageId,
) {
  require change is :shunt(_, _) | :reverse(_) and is_made(before, after, change, [])
  claim if is_only_on(before, name, line) {
    any id: PageId { is_only_on(after, name, id) }
  }

  claim if is_absent(before, name) { is_absent(after, name) }

  if change is :reverse(block) {
    prove every span: Span {
      if span.is_block(before, block) and has_reversed(before, after, span) {
        is_car_kept(before, after, name, line)
      }
    } by {
      reversal_keeps(before, after, span, name, line)
    }
  }

  if change is :shunt(block, placement) {
    prove every span: Span {
      every target: PageId {
        every at: Int {
          if span.is_block(before, block)
              and has_shunted(before, after, span, placement, target, at) {
            is_car_kept(before, after, name, line)
          }
        }
      }
    } by {
      shunt_keeps(before, after, span, placement, target, at, name, line)
    }
  }
}

// The weighed car has the scale's figure, and its line's total has moved by just the difference.
pub proof fn a_weighing_is_counted(
  before: Contents,
  after: Contents,
  name: Name,
  weight: Measure,
  line: PageId,
  at: Int,
) {
  require is_sound(before) and is_sound(after)
  require has_amended(before, after, name, :weight(weight), line, at)
  claim cars_on(after, line).get(at) is some(car) and car.name == name and car.weight == weight
  claim line_at(before, line) is some(was)
    and line_at(after, line) is some(now)
    and now.totals().weight == was.totals().weight - cars_on(before, line)[at].weight + weight

  layouts.totals_are_true(before, line)
  layouts.totals_are_true(after, line)
}

// No weighing moves, loses or adds a car, or alters anything but the named car's weight.
pub proof fn a_weighing_disturbs_nothing(
  before: Contents,
  after: Contents,
  name: Name,
  weight: Measure,
  id: PageId,
) {
  require is_made(before, after, :weigh(name, weight), [])

  spec was = cars_on(before, id)
  spec now = cars_on(after, id)
  claim now.size == was.size and every at in 0..was.size {
    Car { ..now[at], weight: was[at].weight } == was[at]
      and (was[at].name == name or now[at] == was[at])
  }
}

// No sort loses a car, repeats one or makes one up.
pub proof fn sorts_keep_each_car(
  before: Contents,
  after: Contents,
  request: SortRequest,
  switch_list: [Move],
  name: Name,
  line: PageId,
) {
  require is_made(before, after, :sort(request), switch_list)
  claim if is_only_on(before, name, line) {
    any id: PageId { is_only_on(after, name, id) }
  }

  claim if is_absent(before, name) { is_absent(after, name) }

  prove every sort: RoutedSort {
    if sort.is_for(before, request) and has_sorted(before, after, sort, sort.targets.size) {
      is_car_kept(before, after, name, line)
    }
  } by {
    sort_keeps(before, after, request, sort, sort.targets.size, name, line)
  }
}

// A car that a sort has brought to a line has that line in its route.
pub proof fn no_car_goes_astray(
  before: Contents,
  after: Contents,
  request: SortRequest,
  switch_list: [Move],
  car: Car,
  id: PageId,
) {
  require is_made(before, after, :sort(request), switch_list)
  claim if cars_on(after, id).has(car) and not cars_on(before, id).has(car) {
    line_at(after, id) is some(line) and routing.route_for(car, request).has(line.name)
  }

  prove every sort: RoutedSort {
    if sort.is_for(before, request)
        and has_sorted(before, after, sort, sort.targets.size)
        and cars_on(after, id).has(car)
        and not cars_on(before, id).has(car) {
      line_at(after, id) is some(line) and routing.route_for(car, request).has(line.name)
    }
  } by {
    routing.sent_by_route(
      car,
      cars_on(before, sort.source),
      sort.targets,
      request,
      sort.receivers,
      sort.targets.size,
    )
  }
}

// Each row of a switch list, given as a `move`, takes the lines one row further. So the last leaves
// them as the sort does. A `move` goes by names, so the ones in that row mustn't be used twice.
pub proof fn a_switch_list_can_be_run(
  before: Contents,
  pages: Contents,
  after: Contents,
  request: SortRequest,
  sort: RoutedSort,
  row: Int,
) {
  require sort.is_for(before, request) and 0 <= row < sort.moves.size
  require if row == 0 { identical(pages, before) } else { has_made(before, pages, sort, row) }

  spec move = sort.moves[row]

  require is_only_on(before, move.first, sort.source) and is_only_on(before, move.last, sort.source)
  require every id: PageId {
    if is_named(before, id, move.to) { sort.receivers.get(move.to)?.page == id }
  }

  require is_made(
    pages,
    after,
    :shunt(:between(move.first, move.last), Placement { line: move.to }),
    [],
  )

  claim has_made(before, after, sort, row + 1)
  claim if row + 1 == sort.moves.size { is_sorted_by(before, after, request, sort.moves) }

  prove has_made(before, pages, sort, row)
  prove every span: Span {
    every target: PageId {
      every at: Int {
        if span.is_block(pages, :between(move.first, move.last))
            and has_shunted(pages, after, span, Placement { line: move.to }, target, at) {
          has_made(before, after, sort, row + 1)
        }
      }
    }
  } by {
    moving_by_name(before, pages, after, request, sort, row, span, target, at)
  }

  finishing(before, after, sort)
}
