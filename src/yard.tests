import system { FakeDisk }
import ./cars { numbered, plain_totals }
import ./lines { Limits, OverLimit }
import ./names { name }

with Fs, Disk, FileInfo, FileControl = FakeDisk.new()

// Track A has cars C0 and up. Train T is empty, and may weigh 303 kg, as C0, C1 and C2 do.
pub fn yard_with(fanout: Fanout, car_count: Int) -> Yard {
  create("yard", fanout)
  var yard = open(store.find("yard"), :writing)
  _ = yard.apply(:add_line(name("A"), :track, Limits {}))
  _ = yard.apply(:add_line(name("T"), :train, Limits { weight: 303, length: 1000 }))
  _ = yard.apply(:arrive(name("A"), numbered(0, car_count)))
  yard
}

fn consist(edit yard: Yard, line_name: Str) -> List<Car> {
  line = yard.line(name(line_name))
  yard.cars_in(line, 0, line.totals().cars)
}

test "cars arrive at the tail, and are there at the next open" {
  {
    var yard = yard_with(4, 10)
    _ = yard.apply(:arrive(name("A"), numbered(10, 25)))
  }

  var reopened = open(store.find("yard"), :reading)
  expect consist(edit reopened, "A") == numbered(0, 35)
  (line, spot) = reopened.find(name("C20"))
  expect line.name == name("A") and spot.ahead == plain_totals(numbered(0, 20))
}

test "a car can't be in the yard twice" {
  var yard = yard_with(4, 10)
  expect yard.apply(:arrive(name("T"), numbered(9, 2))) fails Refusal.car_exists(_)
  expect yard.apply(
    :arrive(name("T"), numbered(10, 1) + numbered(10, 1))
  ) fails Refusal.car_repeated(_)
  expect yard.find(name("C10")) fails Refusal.no_car(_)
}

test "an arrival that's too heavy leaves no trace, even in the next change" {
  var yard = yard_with(4, 0)
  before = copy Fs.files
  expect yard.apply(:arrive(name("T"), numbered(0, 4))) fails OverLimit { needed: 406, .. }
  expect Fs.files == before

  _ = yard.apply(:arrive(name("T"), numbered(0, 3)))
  expect consist(edit yard, "T") == numbered(0, 3)
  expect yard.find(name("C3")) fails Refusal.no_car(_)
}

test "a train departs with its cars, and both can come back" {
  var yard = yard_with(4, 0)
  _ = yard.apply(:arrive(name("T"), numbered(0, 3)))
  _ = yard.apply(:depart(name("T")))
  expect yard.lines().map(line => line.name) == [name("A")]
  expect yard.find(name("C1")) fails Refusal.no_car(_)

  _ = yard.apply(:add_line(name("T"), :track, Limits {}))
  _ = yard.apply(:arrive(name("T"), numbered(0, 3)))
  expect consist(edit yard, "T") == numbered(0, 3)
}

test "a line's cars can't be lost by replacing it, removing it or sending a track away" {
  var yard = yard_with(4, 1)
  expect yard.apply(:add_line(name("A"), :train, Limits {})) fails Refusal.line_exists(_)
  expect yard.apply(:remove_line(name("A"))) fails Refusal.not_empty(_)
  expect yard.apply(:depart(name("A"))) fails Refusal.not_a_train(_)
  expect yard.apply(:remove_line(name("B"))) fails Refusal.no_line(_)
  expect consist(edit yard, "A") == numbered(0, 1)
}

fn between(one: Int, other: Int) -> Block { :between(name("C{one}"), name("C{other}")) }

fn onto(line: Str, place: Place = :tail) -> Placement { Placement { line: name(line), place } }

fn names_on(edit yard: Yard, line: Str) -> Text {
  consist(edit yard, line).map(car => "{car.name}").join(" ")
}

test "a block moves within its own line, in either direction" {
  var yard = yard_with(4, 6)
  _ = yard.apply(:shunt(between(1, 2), onto("A", :behind(name("C4")))))
  expect names_on(edit yard, "A") == "C0 C3 C4 C1 C2 C5"
  _ = yard.apply(:shunt(:to_tail(name("C2")), onto("A", :behind(name("C0")))))
  expect names_on(edit yard, "A") == "C0 C2 C5 C3 C4 C1"
  expect yard.apply(:shunt(between(2, 3), onto("A", :behind(name("C5"))))) fails Refusal.in_block(_)
}

test "a coupling may reach a limit, and one that would pass it is refused whole" {
  var yard = yard_with(4, 40)
  before = copy Fs.files
  expect yard.apply(:shunt(between(1, 3), onto("T"))) fails OverLimit { needed: 306, .. }
  expect Fs.files == before and consist(edit yard, "A") == numbered(0, 40)

  _ = yard.apply(:shunt(between(0, 2), onto("T")))
  expect names_on(edit yard, "T") == "C0 C1 C2"

  // A block that stays in its train isn't counted twice.
  _ = yard.apply(:shunt(between(1, 2), onto("T", :head)))
  expect names_on(edit yard, "T") == "C1 C2 C0" and yard.check().cars == 40
}

test "reversing a whole line writes one page, and coupling it to an empty one writes three" {
  var yard = yard_with(max_fanout, 1000)
  expect yard.apply(:reverse(:whole(name("A")))).pages == 1
  _ = yard.apply(:add_line(name("B"), :track, Limits {}))
  expect yard.apply(:shunt(:whole(name("A")), onto("B"))).pages == 3
  expect consist(edit yard, "B") == cars.plain_turn(numbered(0, 1000))
}

test "the pages that a cut writes don't depend on how many cars it moves" {
  var yard = yard_with(max_fanout, 4096)
  _ = yard.apply(:add_line(name("B"), :track, Limits {}))
  for first in [1, 9, 100, 777, 2048, 2183, 4000, 4095] {
    // These cars take over 700 pages, in a tree of three levels.
    expect yard.apply(:shunt(:to_tail(name("C{first}")), onto("B"))).pages <= 36
    expect yard.apply(:shunt(:whole(name("B")), onto("A"))).pages <= 24
  }

  expect consist(edit yard, "A") == numbered(0, 4096)
}

test "any car of a full leaf can be billed, even below full nodes, and only its path is written" {
  count = each(1, 10, 11, 16, 256)
  at = each(0, 5, 6, 9, 10, 15, 100, 255) % count
  var yard = yard_with(max_fanout, count), expected = numbered(0, count)
  for bound_for in [some(name("x".repeat(20))), some(name("KC")), some(name("KC")), none, none] {
    expect yard.apply(:bill(expected[at].name, bound_for)).pages <= 16
    expected[at].bound_for = bound_for
    expect consist(edit yard, "A") == expected and yard.check().cars == count
  }
}

test "a car is weighed in place, even in a reversed branch, and only its path is written" {
  var yard = yard_with(max_fanout, 0)
  _ = yard.apply(:arrive(name("A"), each(numbered(0, 1000), cars.billed(0, 1000))))
  _ = yard.apply(:reverse(between(100, 700)))
  _ = yard.apply(:reverse(:whole(name("A"))))

  at = each(0, 298, 299, 500, 999)
  var expected = consist(edit yard, "A")
  census = yard.check()
  for weight in [10_000_000, 1, 1] {
    // Those are three levels of the tree, the line, and the car's page in the index.
    expect yard.apply(:weigh(expected[at].name, weight)).pages <= 5
    expected[at].weight = weight
    expect consist(edit yard, "A") == expected and yard.check() == census
    expect yard.line(name("A")).totals() == plain_totals(expected)
    expect yard.find(expected[999].name).1.ahead == plain_totals(expected[..999])
  }
}

test "a weighing may reach a limit, and one that would pass it leaves no trace" {
  var yard = yard_with(4, 3)
  _ = yard.apply(:shunt(between(0, 2), onto("T")))
  before = copy Fs.files
  expect yard.apply(:weigh(name("C1"), 102)) fails OverLimit { needed: 304, .. }
  expect Fs.files == before and consist(edit yard, "T") == numbered(0, 3)

  _ = yard.apply(:weigh(name("C0"), 99))
  _ = yard.apply(:weigh(name("C1"), 102))
  expect consist(edit yard, "T").map(car => car.weight) == [99, 102, 102]
}

test "the pages that a sort writes don't depend on how long its blocks are" {
  var yard = yard_with(max_fanout, 0)
  for line in ["B", "C"] { _ = yard.apply(:add_line(name(line), :track, Limits {})) }

  // The first and third blocks have two destinations each. The second stays.
  size = each(7, 150, 3001)
  var inbound = numbered(0, 4 * size)
  for at, edit car in inbound {
    car.bound_for = name(if at / size % 2 == 0 { "B{at % 2}" } else { "C{at / size}" })
  }

  _ = yard.apply(:arrive(name("A"), inbound))
  routes: Map<Name, List<Name>> = Map.of(["B0", "B1", "C3"], to => (name(to), [name(to[..1])]))
  done = yard.apply(:sort(SortRequest { line: name("A"), routes }))
  expect done.switch_list.size == 3 and done.pages <= 3 * 30
  expect consist(edit yard, "A") == inbound[size..2 * size]
  expect consist(edit yard, "B") == inbound[..size] + inbound[2 * size..3 * size]
  expect consist(edit yard, "C") == inbound[3 * size..] and yard.check().cars == 4 * size
}
