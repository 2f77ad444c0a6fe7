// Works out where a sort sends each car, and the blocks that they move in. It touches no page.
part routing_rules, proofs/routing

import ./cars { Car, Totals }
import ./journal { PageId }
import ./lines { Limits }
import ./names { Name }

// What a clerk asks of a sort. A route is some lines, in order of preference.
pub data SortRequest {
  line: Name,
  routes: Map<Name, List<Name>>,  // by destination
  rest: List<Name> = [],          // the route of any other car, which stays if this is empty
}

// A line that cars may be sent to.
pub data Receiver { page: PageId, limits: Limits, totals: Totals }

pub type Receivers = Map<Name, Receiver>

// A row of a switch list. Before the sort, its cars are from `start` up to `end`, counting from 0.
pub data Move { first: Name, last: Name, to: Name, start: Size, end: Size }

// The car fits no line of its route.
pub data NoRoom { car: Name }

// Every line of every route, even one that no car needs.
pub fn SortRequest.receiving_lines(self) -> List<Name> {
  @routes.values().flat_map(route => route) + @rest
}

fn SortRequest.route_of(self, car: Car) -> [Name] {
  if car.bound_for is some(destination) and @routes.get(destination) is some(route) {
    route
  } else {
    @rest
  }
}

fn Receiver.has_room_for(self, car: Car) -> Bool {
  if @limits.weight is some(most) and @totals.weight + car.weight > most { return false }
  if @limits.length is some(most) and @totals.length + car.length > most { return false }
  true
}

// Returns the line that each car goes to, or none if it stays. Each line of a route needs a
// receiver.
pub fn targets_of(cars: [Car], request: SortRequest, receivers: Receivers) -> List<Name?> {
  claim if succeeds { are_routed(cars, result, request, receivers) }

  var targets = List<Name?>(), loaded = copy receivers
  for at, car in cars {
    invariant targets.size == at and is_routed_so_far(cars, targets, request, receivers)
    invariant are_loaded(loaded, receivers, cars, targets)

    route = request.route_of(car)
    if route.is_empty() {
      proof staying(cars, targets, request, receivers, loaded)
      targets.push(none)
      continue
    }

    line = route.first_where(name => loaded[name].has_room_for(car))
      else fail NoRoom { car: car.name }
    spec before = loaded
    loaded[line].totals = loaded[line].totals.plus(car.totals())
    proof going(line, cars, targets, request, receivers, before, loaded)
    targets.push(line)
  }

  targets
}

// Makes a block of each run of neighbors that go to one line, from head to tail.
pub fn switch_list(cars: [Car], targets: [Name?]) -> List<Move> {
  require targets.size == cars.size
  claim is_switch_list(result, cars, targets)

  var moves = List<Move>(), start = 0
  while start < cars.size {
    // Each run so far has been dealt with.
    invariant are_blocks(moves, cars, targets)
      and all_go_to(none, targets, end_of(moves, moves.size), start)

    // A new run begins at `start`.
    invariant start == 0 or start == cars.size or targets[start - 1] != targets[start]

    var end = start + 1
    while end < cars.size and targets[end] == targets[start] {
      invariant start < end and all_go_to(targets[start], targets, start, end)

      end += 1
    }

    if targets[start] is some(to) {
      moves.push(Move { first: cars[start].name, last: cars[end - 1].name, to, start, end })
    }

    start = end
  }

  moves
}
