// The rules for where a sort sends each car, and for its switch list. Claims use these terms, and
// none of this runs.
part of routing

// Of the first `count` cars, those whose target is `to`, in order and facing as they did.
pub spec fn sent_to(to: Name?, cars: [Car], targets: [Name?], count: Int) -> [Car] {
  decreases max(count, 0)

  if not 0 < count <= min(cars.size, targets.size) { return [] }
  earlier = sent_to(to, cars, targets, count - 1)
  if targets[count - 1] == to { earlier + [cars[count - 1]] } else { earlier }
}

pub spec fn route_for(car: Car, request: SortRequest) -> [Name] {
  destination = car.bound_for else return request.rest
  if request.routes.has(destination) { request.routes[destination] } else { request.rest }
}

// The line would be within its limits with these cars added.
spec fn can_take(receivers: Receivers, line: Name, cars: [Car]) -> Bool {
  receiver = receivers.get(line) else return false
  weight = receiver.totals.weight + cars.sum(car => Int(car.weight))
  length = receiver.totals.length + cars.sum(car => Int(car.length))
  weight <= (receiver.limits.weight else weight) and length <= (receiver.limits.length else length)
}

// The car at `at` goes to the first line of its route that has room, or stays if it has no route.
spec fn is_first_fit(
  at: Int,
  cars: [Car],
  targets: [Name?],
  request: SortRequest,
  receivers: Receivers,
) -> Bool {
  if not 0 <= at < min(cars.size, targets.size) { return false }

  route = route_for(cars[at], request)
  line = targets[at] else return route.is_empty()
  can_take(receivers, line, sent_to(line, cars, targets, at) + [cars[at]])
    and any choice in 0..route.size {
      route[choice] == line and every passed in 0..choice {
        not can_take(
          receivers,
          route[passed],
          sent_to(route[passed], cars, targets, at) + [cars[at]],
        )
      }
    }
}

pub spec fn are_routed(
  cars: [Car],
  targets: [Name?],
  request: SortRequest,
  receivers: Receivers,
) -> Bool {
  targets.size == cars.size
    and every at in 0..cars.size { is_first_fit(at, cars, targets, request, receivers) }
}

pub spec fn all_go_to(to: Name?, targets: [Name?], start: Int, end: Int) -> Bool {
  0 <= start <= end <= targets.size and every at in start..end { targets[at] == to }
}

// It names the ends of a run of cars that go to its line, and the cars beside them don't.
pub spec fn Move.is_block(self, cars: [Car], targets: [Name?]) -> Bool {
  @start < @end <= cars.size
    and all_go_to(@to, targets, @start, @end)
    and (@start == 0 or targets[@start - 1] != @to)
    and (@end == targets.size or targets[@end] != @to)
    and cars[@start].name == @first
    and cars[@end - 1].name == @last
}

// Where the first `count` moves end.
pub spec fn end_of(moves: [Move], count: Int) -> Int {
  if 0 < count <= moves.size { moves[count - 1].end } else { 0 }
}

// The moves are blocks, from head to tail, and the cars ahead of and between them stay.
pub spec fn are_blocks(moves: [Move], cars: [Car], targets: [Name?]) -> Bool {
  every row in 0..moves.size {
    moves[row].is_block(cars, targets)
      and all_go_to(none, targets, end_of(moves, row), moves[row].start)
  }
}

pub spec fn is_switch_list(moves: [Move], cars: [Car], targets: [Name?]) -> Bool {
  are_blocks(moves, cars, targets)
    and all_go_to(none, targets, end_of(moves, moves.size), cars.size)
}
