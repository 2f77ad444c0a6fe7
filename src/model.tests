// The yard as plain lists of cars, written from the rules and with none of the engine's code.
import ./cars { Car, plain_totals, plain_turn }
import ./lines { Kind, Limits }
import ./names { Name }
import ./routing { SortRequest }
import ./yard { Block, Change, Placement }

pub data PlainLine { kind: Kind, limits: Limits, cars: List<Car> = [] }

pub data Model { lines: Map<Name, PlainLine> = Map() }

// Returns the yard after the change, or none if the change has to be refused.
pub fn Model.after(self, change: Change) -> Model? {
  var next = copy self
  match change {
    :add_line(name, kind, limits) => {
      if @lines.has(name) { return none }
      next.lines[name] = PlainLine { kind, limits }
    }
    :remove_line(name) => if not (try next.lines.swap_remove(name)).cars.is_empty() { return none }
    :depart(name) => if (try next.lines.swap_remove(name)).kind is :track { return none }
    :arrive(name, cars) => {
      edit line = next.lines.get(name) else return none
      line.cars.extend(cars)
    }
    :reverse(block) => {
      (name, start, end) = try @span(block)
      next.lines[name].cars.replace_range(start, end, plain_turn(@lines[name].cars[start..end]))
    }
    :bill(car, bound_for) => {
      (line, at) = try @position(car)
      next.lines[line].cars[at].bound_for = bound_for
    }
    :weigh(car, weight) => {
      (line, at) = try @position(car)
      next.lines[line].cars[at].weight = weight
    }
    :sort(request) => next = try @after_sort(request)
    :shunt(block, placement) => next = try @after_shunt(block, placement)
  }

  if next.is_allowed() { next } else { none }
}

fn Model.after_shunt(self, block: Block, placement: Placement) -> Model? {
  if block == :whole(placement.line) { return none }

  (source, start, end) = try @span(block)
  moving = @lines[source].cars[start..end]
  var next = copy self
  next.lines[source].cars.remove_range(start, end)

  edit target = next.lines.get(placement.line) else return none
  at = match placement.place {
    :head => 0
    :tail => target.cars.size
    :behind(name) => 1 + (try target.cars.find_where(car => car.name == name))
  }

  target.cars.replace_range(at, at, if placement.turns { plain_turn(moving) } else { copy moving })
  next
}

// Takes one car at a time, and knows nothing of blocks.
fn Model.after_sort(self, request: SortRequest) -> Model? {
  for route in request.routes.values() + [request.rest] {
    if route.any(name => name == request.line or not @lines.has(name)) { return none }
  }

  inbound = (try @lines.get(request.line)).cars
  var next = copy self
  next.lines[request.line].cars.clear()
  for car in inbound {
    var route: List<Name> = if request.rest.is_empty() { [request.line] } else { request.rest }
    for destination, lines in request.routes {
      if car.bound_for == destination { route = lines }
    }

    to = try route.first_where(name => next.lines[name].can_hold(next.lines[name].cars + [car]))
    next.lines[to].cars.push(car)
  }

  if next == self { none } else { next }
}

fn Model.span(self, block: Block) -> (Name, Int, Int)? {
  match block {
    :whole(line) => {
      size = (try @lines.get(line)).cars.size
      if size == 0 { none } else { (line, 0, size) }
    }
    :to_tail(first) => {
      (line, at) = try @position(first)
      (line, at, @lines[line].cars.size)
    }
    :between(one, other) => {
      (line, at) = try @position(one)
      (other_line, other_at) = try @position(other)
      if line == other_line { (line, min(at, other_at), max(at, other_at) + 1) } else { none }
    }
  }
}

pub fn Model.position(self, name: Name) -> (Name, Int)? {
  for line_name, line in @lines {
    if line.cars.find_where(car => car.name == name) is some(at) { return (line_name, at) }
  }

  none
}

// No car is there twice, and no line is over a limit.
fn Model.is_allowed(self) -> Bool {
  var seen = Set<Name>()
  for _, line in @lines {
    for car in line.cars {
      if not seen.add(car.name) { return false }
    }

    if not line.can_hold(line.cars) { return false }
  }

  true
}

fn PlainLine.can_hold(self, cars: [Car]) -> Bool {
  totals = plain_totals(cars)
  if @limits.weight is some(most) and totals.weight > most { return false }
  if @limits.length is some(most) and totals.length > most { return false }
  true
}
