// Cars, their totals, and the manifests that they arrive on.
import ./names { Name }

pub const max_measure = 10_000_000

// One car's weight in kilograms, or its length in centimeters. The bound keeps the totals of as
// many cars as a store can address within an Int.
pub type Measure = Int where 1 <= it <= max_measure

// A car that isn't reversed faces the head of its line.
pub data Car {
  name: Name,
  weight: Measure,
  length: Measure,
  is_reversed: Bool = false,
  bound_for: Name? = none,  // its destination, if it has been billed
}

pub data Totals { cars: Int = 0, weight: Int = 0, length: Int = 0 }

pub fn Car.turned(self) -> Car { Car { ..self, is_reversed: not @is_reversed } }

pub fn Car.totals(self) -> Totals { Totals { cars: 1, weight: @weight, length: @length } }

pub fn Totals.plus(self, other: Totals) -> Totals {
  Totals {
    cars: @cars + other.cars,
    weight: @weight + other.weight,
    length: @length + other.length,
  }
}

pub fn Totals.minus(self, other: Totals) -> Totals {
  Totals {
    cars: @cars - other.cars,
    weight: @weight - other.weight,
    length: @length - other.length,
  }
}

pub table RowProblem | message: LogLine {
  bad_shape          | "expected NAME WEIGHT LENGTH [forward|backward] [to DESTINATION]"
  bad_name           | "a name has 1 to 20 letters, digits, dashes or underscores, and no dash first"
  bad_weight         | "a weight is a whole number of kilograms, from 1 to 10000000"
  bad_length         | "a length is a whole number of centimeters, from 1 to 10000000"
}

// Reads one row of a manifest, such as "UP123456 82000 1830 backward to CHI".
pub fn parse_row(row: [u8]) -> Car {
  words = row.words().list()
  [name, weight, length, ..] = words else fail RowProblem.bad_shape
  is_reversed = words.size > 3 and words[3] == "backward".bytes
  has_facing = is_reversed or (words.size > 3 and words[3] == "forward".bytes)
  bound_for: Name? = match words[if has_facing { 4 } else { 3 }..] {
    [] => none
    [to, destination] if to == "to".bytes => names.parse(destination) else fail RowProblem.bad_name
    else => fail RowProblem.bad_shape
  }

  Car {
    name: names.parse(name) else fail RowProblem.bad_name,
    weight: parse_measure(weight) else fail RowProblem.bad_weight,
    length: parse_measure(length) else fail RowProblem.bad_length,
    is_reversed,
    bound_for,
  }
}

pub fn parse_measure(word: [u8]) -> Measure? { Measure.of(try word.parse_digits(10)) }
