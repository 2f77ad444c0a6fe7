import ./names { name }

// Cars C0 and up, from their weights, lengths and destinations. "" is no destination.
fn cars_of(rows: [(Int, Int, Str)]) -> List<Car> {
  List.filled_by(rows.size, at => {
    (weight, length, destination) = rows[at]
    Car { name: name("C{at}"), weight, length, bound_for: names.parse(destination.bytes) }
  })
}

// A dash stands for a car that stays.
fn targets_named(words: Str) -> List<Name?> { words.words().map(word => names.parse(word.bytes)) }

// CHI goes to T and then U, and KC only to U. Each has room for 10 kg and 10 cm more.
fn targets_for(rows: [(Int, Int, Str)], rest: [Name] = []) -> List<Name?> {
  (t, u) = (name("T"), name("U"))
  routes: Map<Name, List<Name>> = Map.of_pairs([(name("CHI"), [t, u]), (name("KC"), [u])])
  receiver = Receiver {
    page: 3,
    limits: Limits { weight: 15, length: 17 },
    totals: Totals { cars: 1, weight: 5, length: 7 },
  }

  request = SortRequest { line: name("IN"), routes, rest: copy rest }
  targets_of(cars_of(rows), request, Map.of_pairs([(t, receiver), (u, receiver)]))
}

test "a small car goes where an earlier one didn't fit, right up to either limit" {
  expect targets_for([(6, 1, "CHI"), (5, 1, "CHI"), (4, 1, "CHI"), (1, 1, "CHI")])
    == targets_named("T U T U")
  expect targets_for([(1, 6, "CHI"), (1, 5, "CHI"), (1, 4, "CHI"), (1, 1, "CHI")])
    == targets_named("T U T U")
}

test "cars with no destination or no route stay, unless the rest have a line" {
  rows = [(1, 1, ""), (1, 1, "KC"), (1, 1, "SEA")]
  expect targets_for(rows) == targets_named("- U -")
  expect targets_for(rows, [name("T")]) == targets_named("T U T")
}

test "routes share a line's room, and the rest's line takes no car that has a route" {
  rows = [(10, 1, "CHI"), (6, 1, "CHI"), (5, 1, "KC"), (11, 1, "KC")]
  expect targets_for(rows) fails NoRoom { car: name("C2") }
  expect targets_for([(6, 1, "KC"), (6, 1, "KC")], [name("T")]) fails NoRoom { car: name("C1") }
  expect targets_for([(11, 1, "")], [name("T")]) fails NoRoom { car: name("C0") }
}

test "a block ends where the next car goes elsewhere, or stays" {
  moves = switch_list(cars.numbered(0, 8), targets_named("- T T U - - U U"))
  expect moves.map(move => "{move.first} {move.last} {move.to} {move.start} {move.end}")
    == ["C1 C2 T 1 3", "C3 C3 U 3 4", "C6 C7 U 6 8"]
}
