// Makes random changes, good and bad, to a yard and to its model, and compares the two.
import random { Rng }
import system { FakeDisk }
import ./cars { Car, billed, numbered, plain_totals }
import ./lines { Limits, OverLimit }
import ./model { Model }
import ./names { Name, name }
import ./pages { Fanout }
import ./routing { SortRequest }
import ./tree { Spot }
import ./yard { Block, Change, Placement, Place, Refusal, Yard }
import ./store

with Fs, Disk, FileInfo, FileControl = FakeDisk.new()

const car_count = 240

// T fills up by weight, and U by length.
fn opening(line: Int) -> Change {
  match line {
    0 => :add_line(name("A"), :track, Limits {})
    1 => :add_line(name("B"), :track, Limits { length: 3000 })
    2 => :add_line(name("T"), :train, Limits { weight: 7000, length: 9000 })
    else => :add_line(name("U"), :train, Limits { weight: 90_000, length: 500 })
  }
}

fn some_line(edit rng: Rng) -> Name { name(["A", "B", "T", "U"][rng.below(4)]) }

fn some_car(edit rng: Rng) -> Name { name("C{rng.below(car_count)}") }

// Mostly a car of that line, and now and then any car.
fn car_on(edit rng: Rng, model: Model, line: Name) -> Name {
  if rng.below(8) > 0 and model.lines.get(line) is some(plain) and not plain.cars.is_empty() {
    return plain.cars[rng.below(plain.cars.size)].name
  }

  some_car(edit rng)
}

fn some_block(edit rng: Rng, model: Model) -> Block {
  line = some_line(edit rng)
  match rng.below(6) {
    0 => :whole(line)
    1 => :to_tail(car_on(edit rng, model, line))
    else => :between(car_on(edit rng, model, line), car_on(edit rng, model, line))
  }
}

fn some_placement(edit rng: Rng, model: Model) -> Placement {
  line = some_line(edit rng)
  place: Place = match rng.below(4) {
    0 => :head
    1 => :tail
    else => :behind(car_on(edit rng, model, line))
  }

  Placement { line, place, turns: rng.below(2) == 0 }
}

fn some_cars(edit rng: Rng) -> List<Car> {
  (first, count) = (rng.below(2 * car_count), rng.below(20))
  if rng.below(2) == 0 { numbered(first, count) } else { billed(first, count) }
}

// Mostly other lines than this one.
fn some_route(edit rng: Rng, line: Name, size: Int) -> List<Name> {
  List.filled_by(size, _ => {
    var to = some_line(edit rng)
    while to == line and rng.below(20) > 0 { to = some_line(edit rng) }
    to
  })
}

fn some_order(edit rng: Rng) -> SortRequest {
  line = some_line(edit rng)
  var routes = Map<Name, List<Name>>()
  for _ in 0..=rng.below(4) {
    (destination, size) = (name("D{rng.below(4)}"), 1 + rng.below(4))
    routes[destination] = some_route(edit rng, line, size)
  }

  has_rest = rng.below(3) == 0
  SortRequest { line, routes, rest: some_route(edit rng, line, if has_rest { 1 } else { 0 }) }
}

// Mostly near a car's usual weight, and now and then more than T has room for.
fn some_weighing(edit rng: Rng, model: Model) -> Change {
  line = some_line(edit rng)
  most = if rng.below(4) == 0 { 9000 } else { 250 }
  :weigh(car_on(edit rng, model, line), 1 + rng.below(most))
}

fn some_change(edit rng: Rng, model: Model) -> Change {
  match rng.below(58) {
    0 => :depart(some_line(edit rng))
    1 => :remove_line(some_line(edit rng))
    2..=6 => opening(rng.below(4))
    7..=10 => :arrive(some_line(edit rng), some_cars(edit rng))
    11..=18 => :reverse(some_block(edit rng, model))
    19..=24 => :bill(some_car(edit rng), name("D{rng.below(4)}"))
    25..=26 => :bill(some_car(edit rng), none)
    27..=30 => :sort(some_order(edit rng))
    31..=36 => some_weighing(edit rng, model)
    else => :shunt(some_block(edit rng, model), some_placement(edit rng, model))
  }
}

// Returns whether the change was made.
fn apply_to_both(edit engine: Yard, edit model: Model, change: Change) -> Bool {
  is_made = (engine.apply(change).pages > 0) catch failure {
    match failure {
      Refusal(_) | OverLimit(_) => false
      else => fail failure
    }
  }

  expected = model.after(change)
  expect is_made == (expected is not none)
  if expected is some(next) { model = next }
  is_made
}

fn expect_same_lines(edit engine: Yard, model: Model) {
  found = engine.lines()
  expect found.map(line => line.name) == model.lines.keys().sorted()
  for line in found {
    plain = model.lines[line.name].cars
    expect line.totals() == plain_totals(plain) and engine.cars_in(line, 0, plain.size) == plain
  }
}

fn expect_same_spot(edit engine: Yard, model: Model, car: Name) {
  (line_name, at) = model.position(car) else {
    expect engine.find(car) fails Refusal.no_car(_)
    return
  }

  plain = model.lines[line_name].cars
  (line, spot) = engine.find(car)
  expect line.name == line_name
    and spot == Spot { car: plain[at], ahead: plain_totals(plain[..at]) }
}

test "a yard agrees with plain lists of its cars" (seed: u16, fanout: Fanout) {
  set_time_limit(120s)
  var model = Model {}, rng = random.new(seed), made = 0
  yard.create("yard", fanout)
  {
    var engine = yard.open(store.find("yard"), :writing)
    for line in 0..4 { expect apply_to_both(edit engine, edit model, opening(line)) }
    half = car_count / 2
    for block in [numbered(0, half), billed(half, half)] {
      expect apply_to_both(edit engine, edit model, :arrive(name("A"), block))
    }
  }

  for _ in 0..5 {
    var engine = yard.open(store.find("yard"), :writing)
    for _ in 0..26 {
      if apply_to_both(edit engine, edit model, some_change(edit rng, model)) { made += 1 }
      engine.checkpoint_if_due()
      expect_same_lines(edit engine, model)
      expect_same_spot(edit engine, model, some_car(edit rng))
    }

    expect engine.check().cars == model.lines.values().sum(line => line.cars.size)
  }

  var engine = yard.open(store.find("yard"), :reading)
  for car in numbered(0, car_count) { expect_same_spot(edit engine, model, car.name) }
  expect made > 0
}

// The first car, last car and line of each run of neighbors that have gone to one other line.
fn blocks_between(before: Model, after: Model, line: Name) -> List<(Name, Name, Name)> {
  var blocks = List<(Name, Name, Name)>(), previous = line
  for car in before.lines[line].cars {
    (to, _) = after.position(car.name) else panic("the model keeps each car")
    if to != line and to == previous { blocks[blocks.size - 1].1 = car.name }
    if to != line and to != previous { blocks.push((car.name, car.name, to)) }
    previous = to
  }

  blocks
}

test "a sort, its dry run, and that switch list made by hand all agree" (
  seed: u16,
  fanout: Fanout,
) {
  set_time_limit(120s)
  yard.create("sorted", fanout)
  yard.create("by_hand", fanout)
  var sorted = yard.open(store.find("sorted"), :writing)
  var by_hand = yard.open(store.find("by_hand"), :writing)
  var model = Model {}, rng = random.new(seed)
  for change in List.filled_by(4, opening) + [Change.arrive(name("A"), billed(0, 120))] {
    expect apply_to_both(edit sorted, edit model, change)
    _ = by_hand.apply(change)
  }

  for _ in 0..20 {
    request = some_order(edit rng)
    moves = by_hand.switch_list(request) catch Refusal(reason) {
      expect model.after(:sort(request)) is none
      _ = sorted.apply(:sort(request)) catch Refusal(other) {
        expect other == reason
        continue
      }

      panic("only the dry run was refused")
    }

    next = try model.after(:sort(request))
    expect moves.map(move => (move.first, move.last, move.to))
      == blocks_between(model, next, request.line)
    expect sorted.apply(:sort(request)).switch_list == moves
    for move in moves {
      _ = by_hand.apply(:shunt(:between(move.first, move.last), Placement { line: move.to }))
    }

    model = next
    expect_same_lines(edit sorted, model)
    expect_same_lines(edit by_hand, model)
  }

  expect sorted.check().cars == 120
}
