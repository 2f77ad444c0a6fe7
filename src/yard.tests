import system { FakeDisk }
import ./cars { numbered, plain_totals }
import ./lines { Limits, OverLimit }
import ./names { name }

with Fs, Disk, FileInfo, FileControl = FakeDisk.new()

// Track A has cars C0 and up. Train T is empty, and may weigh 303 kg, as C0, C1 and C2 do.
pub fn yard_with(fanout: Fanout, car_count: Int) -> Yard {
  create("yard", fanout)
  var yard = open("yard", :writing)
  _ = yard.apply(:add_line(name("A"), :track, Limits {}))
  _ = yard.apply(:add_line(name("T"), :train, Limits { weight: 303, length: 1000 }))
  _ = yard.apply(:arrive(name("A"), numbered(0, car_count)))
  yard
}

fn cars_on(edit yard: Yard, line_name: Str) -> List<Car> {
  line = yard.line(name(line_name))
  yard.cars_in(line, 0, line.totals().cars)
}

test "cars arrive at the tail, and are there at the next open" {
  {
    var yard = yard_with(4, 10)
    _ = yard.apply(:arrive(name("A"), numbered(10, 25)))
  }

  var reopened = open("yard", :reading)
  expect cars_on(edit reopened, "A") == numbered(0, 35)
  (line, spot) = reopened.find(name("C20"))
  expect line.name == name("A") and spot.ahead == plain_totals(numbered(0, 20))
}

test "a car can't be in the yard twice" {
  var yard = yard_with(4, 10)
  expect yard.apply(:arrive(name("T"), numbered(9, 2))) fails Refusal.car_exists(_)
  expect yard.apply(
    :arrive(name("T"), numbered(10, 1) + numbered(10, 1))
  ) fails Refusal.car_repeated(_)
  expect yard.find(name("C10")) fails Refusal.no_car(_)
}

test "an arrival that's too heavy leaves no trace, even in the next change" {
  var yard = yard_with(4, 0)
  before = copy Fs.files
  expect yard.apply(:arrive(name("T"), numbered(0, 4))) fails OverLimit { needed: 406, .. }
  expect Fs.files == before

  _ = yard.apply(:arrive(name("T"), numbered(0, 3)))
  expect cars_on(edit yard, "T") == numbered(0, 3)
  expect yard.find(name("C3")) fails Refusal.no_car(_)
}

test "a train departs with its cars, and both can come back" {
  var yard = yard_with(4, 0)
  _ = yard.apply(:arrive(name("T"), numbered(0, 3)))
  _ = yard.apply(:depart(name("T")))
  expect yard.lines().map(line => line.name) == [name("A")]
  expect yard.find(name("C1")) fails Refusal.no_car(_)

  _ = yard.apply(:add_line(name("T"), :track, Limits {}))
  _ = yard.apply(:arrive(name("T"), numbered(0, 3)))
  expect cars_on(edit yard, "T") == numbered(0, 3)
}

test "a line's cars can't be lost by replacing it, removing it or sending a track away" {
  var yard = yard_with(4, 1)
  expect yard.apply(:add_line(name("A"), :train, Limits {})) fails Refusal.line_exists(_)
  expect yard.apply(:remove_line(name("A"))) fails Refusal.not_empty(_)
  expect yard.apply(:depart(name("A"))) fails Refusal.not_a_train(_)
  expect yard.apply(:remove_line(name("B"))) fails Refusal.no_line(_)
  expect cars_on(edit yard, "A") == numbered(0, 1)
}
