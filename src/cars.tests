import ./names { name }

test "a row gives a car, which faces forward unless it says otherwise" {
  car = Car { name: name("UP1"), weight: 10_000_000, length: 1 }
  expect parse_row("UP1 10000000 1") == car
  expect parse_row(" UP1\t10000000  1 forward ") == car
  expect parse_row("UP1 10000000 1 backward") == Car { ..car, is_reversed: true }
}

test "a bad row says what's wrong with it" {
  expect parse_row(each("", "A 1", "A 1 1 sideways", "A 1 1 backward x")) fails :bad_shape
  expect parse_row("A/B 1 1") fails :bad_name
  expect parse_row(each("A 0 1", "A -1 1", "A 1.5 1", "A 10000001 1")) fails :bad_weight
  expect parse_row(each("A 1 0", "A 1 99999999999999999999")) fails :bad_length
}
