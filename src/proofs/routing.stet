// The longer arguments behind the claims in routing.stet.
part of routing

spec fn is_routed_so_far(
  cars: [Car],
  targets: [Name?],
  request: SortRequest,
  receivers: Receivers,
) -> Bool {
  every at in 0..targets.size { is_first_fit(at, cars, targets, request, receivers) }
}

// Each line's totals count the cars that have been sent to it.
spec fn are_loaded(loaded: Receivers, receivers: Receivers, cars: [Car], targets: [Name?]) -> Bool {
  every line: Name {
    sent = sent_to(line, cars, targets, targets.size)
    if receivers.get(line) is some(was) {
      loaded.get(line) is some(now)
        and now.limits == was.limits
        and now.totals.weight == was.totals.weight + sent.sum(car => Int(car.weight))
        and now.totals.length == was.totals.length + sent.sum(car => Int(car.length))
    } else {
      not loaded.has(line)
    }
  }
}

// Later cars don't change where earlier ones were sent.
proof fn sent_before(to: Name?, cars: [Car], targets: [Name?], next: Name?, count: Int) {
  require count <= targets.size
  decreases max(count, 0)
  claim sent_to(to, cars, targets + [next], count) == sent_to(to, cars, targets, count)

  if count > 0 { sent_before(to, cars, targets, next, count - 1) }
}

proof fn one_more(
  next: Name?,
  cars: [Car],
  targets: [Name?],
  request: SortRequest,
  receivers: Receivers,
) {
  require targets.size < cars.size and is_routed_so_far(cars, targets, request, receivers)

  spec longer = targets + [next]
  claim every at in 0..targets.size { is_first_fit(at, cars, longer, request, receivers) }
  claim every line: Name {
    sent = sent_to(line, cars, targets, targets.size)
    sent_to(line, cars, longer, targets.size) == sent
      and sent_to(line, cars, longer, longer.size)
        == if next == line { sent + [cars[targets.size]] } else { sent }
  }

  prove every at in 0..=targets.size {
    every line: Name {
      sent_to(line, cars, longer, at) == sent_to(line, cars, targets, at)
    }
  } by {
    sent_before(line, cars, targets, next, at)
  }
}

proof fn staying(
  cars: [Car],
  targets: [Name?],
  request: SortRequest,
  receivers: Receivers,
  loaded: Receivers,
) {
  require targets.size < cars.size and is_routed_so_far(cars, targets, request, receivers)
  require are_loaded(loaded, receivers, cars, targets)
    and route_for(cars[targets.size], request).is_empty()
  claim is_routed_so_far(cars, targets + [none], request, receivers)
  claim are_loaded(loaded, receivers, cars, targets + [none])

  one_more(none, cars, targets, request, receivers)
}

proof fn going(
  line: Name,
  cars: [Car],
  targets: [Name?],
  request: SortRequest,
  receivers: Receivers,
  before: Receivers,
  after: Receivers,
) {
  require targets.size < cars.size and is_routed_so_far(cars, targets, request, receivers)
  require are_loaded(before, receivers, cars, targets)

  spec car = cars[targets.size]
  spec route = route_for(car, request)

  require can_take(before, line, [car])
  require any choice in 0..route.size {
    route[choice] == line
      and every passed in 0..choice { not can_take(before, route[passed], [car]) }
  }

  require every other: Name { other == line or after.get(other) == before.get(other) }
  require after.get(line) is some(now)
    and now.limits == before[line].limits
    and now.totals.weight == before[line].totals.weight + car.weight
    and now.totals.length == before[line].totals.length + car.length

  claim is_routed_so_far(cars, targets + [some(line)], request, receivers)
  claim are_loaded(after, receivers, cars, targets + [some(line)])

  one_more(line, cars, targets, request, receivers)
  prove every name: Name {
    can_take(before, name, [car]) == can_take(
      receivers,
      name,
      sent_to(name, cars, targets + [some(line)], targets.size) + [car],
    )
  }

  prove is_first_fit(targets.size, cars, targets + [some(line)], request, receivers)
}

// A run of cars that have one target all go to it, and to no other.
pub proof fn sending_a_run(target: Name?, cars: [Car], targets: [Name?], start: Int, end: Int) {
  require targets.size == cars.size and all_go_to(target, targets, start, end)
  decreases end - start
  claim every to: Name? {
    earlier = sent_to(to, cars, targets, start)
    sent_to(to, cars, targets, end)
      == if to == target { earlier + cars[start..end] } else { earlier }
  }

  if start < end { sending_a_run(target, cars, targets, start, end - 1) }
}

// A car that's sent to a line is one of those that were sorted, and has that line in its route.
pub proof fn sent_by_route(
  car: Car,
  cars: [Car],
  targets: [Name?],
  request: SortRequest,
  receivers: Receivers,
  count: Int,
) {
  require are_routed(cars, targets, request, receivers) and 0 <= count <= cars.size
  decreases count
  claim every to: Name? {
    if sent_to(to, cars, targets, count).has(car) {
      cars.has(car) and if to is some(line) { route_for(car, request).has(line) } else { true }
    }
  }

  if count > 0 {
    sent_by_route(car, cars, targets, request, receivers, count - 1)
  }
}

pub proof fn sent_to_a_receiver(
  at: Int,
  cars: [Car],
  targets: [Name?],
  request: SortRequest,
  receivers: Receivers,
) {
  require are_routed(cars, targets, request, receivers) and 0 <= at < cars.size
  claim if targets[at] is some(line) { receivers.has(line) }
}
