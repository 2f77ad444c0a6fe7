import ./names { name }

test "a row gives a car, which faces forward unless it says otherwise" {
  car = Car { name: name("UP1"), weight: 10_000_000, length: 1 }
  expect parse_row("UP1 10000000 1") == car
  expect parse_row(" UP1\t10000000  1 forward ") == car
  expect parse_row("UP1 10000000 1 backward") == Car { ..car, is_reversed: true }
}

test "a row may end with a destination, even one that's spelled like its other words" {
  destination = each("CHI", "to", "forward", "backward", "x".repeat(20))
  car = Car { name: name("A"), weight: 1, length: 2, bound_for: name(destination) }
  expect parse_row("A 1 2 to {destination}") == car
  expect parse_row("A 1 2 forward to {destination}") == car
  expect parse_row("A 1 2 backward  to\t{destination} ") == Car { ..car, is_reversed: true }
}

test "a destination is one name, after the word to, at the end of its row" {
  ending = each("to", "CHI", "backward to", "TO CHI", "to CHI backward", "to CHI to KC", "up to KC")
  expect parse_row("A 1 1 {ending}") fails :bad_shape
  expect parse_row("A 1 1 to {each("-x", "a=b", "x".repeat(21))}") fails :bad_name
}

test "a bad row says what's wrong with it" {
  expect parse_row(each("", "A 1", "A 1 1 sideways", "A 1 1 backward x")) fails :bad_shape
  expect parse_row("A/B 1 1") fails :bad_name
  expect parse_row(each("A 0 1", "A -1 1", "A 1.5 1", "A 10000001 1")) fails :bad_weight
  expect parse_row(each("A 1 0", "A 1 99999999999999999999")) fails :bad_length
}

// Cars named C<first> and up, which differ in weight, length and facing.
pub fn numbered(first: Int, count: Int) -> List<Car> {
  List.filled_by(count, at => {
    number = first + at
    Car {
      name: name("C{number}"),
      weight: 100 + number % 37,
      length: 10 + number % 11,
      is_reversed: number % 3 == 0,
    }
  })
}

// The same cars, of which about three in four are bound for D0, D1 or D2, in runs of up to five.
pub fn billed(first: Int, count: Int) -> List<Car> {
  var block = numbered(first, count)
  for at, edit car in block {
    kind = (first + at) / 5 * 3 % 4
    if kind < 3 and (first + at) % 17 > 0 { car.bound_for = name("D{kind}") }
  }

  block
}

// The plain versions of turning a block around, and of adding it up.
pub fn plain_turn(block: [Car]) -> List<Car> {
  block.reversed().map(car => Car { ..car, is_reversed: not car.is_reversed })
}

pub fn plain_totals(block: [Car]) -> Totals {
  Totals {
    cars: block.size,
    weight: block.sum(car => Int(car.weight)),
    length: block.sum(car => Int(car.length)),
  }
}
