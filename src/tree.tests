import random
import system { FakeDisk }
import ./cars { numbered, plain_totals, plain_turn }
import ./lines { Limits, Line }
import ./names { name }
import ./pager { new_pager }

with Fs, Disk, FileInfo, FileControl = FakeDisk.new()

// Puts the tree on a line of its own, and expects each way of reading it to give these cars.
fn expect_cars(edit pager: Pager, root: Branch?, expected: [Car]) {
  line = pager.add(:line(Line.new(name("L"), :track, Limits {}).with_root(root)))
  if root is some(branch) { attach(edit pager, branch, line) }

  expect (root?.totals else Totals {}) == plain_totals(expected)
  expect cars_in(edit pager, root, 0, expected.size) == expected
  for at, car in expected {
    expect find(edit pager, car.name) == (line, Spot { car, ahead: plain_totals(expected[..at]) })
  }
}

test "a tree holds the cars that it's built from, and one flag turns them all" {
  var pager = new_pager(4)
  block = numbered(0, each(0, 1, 4, 5, 16, 17, 70))
  root = build(edit pager, block)
  expect_cars(edit pager, root, block)
  expect_cars(edit pager, root.map(branch => branch.turned()), plain_turn(block))
}

test "any range of a tree can be listed" {
  var pager = new_pager(4)
  block = numbered(0, 20)
  root = build(edit pager, block)
  for end in 0..=20 {
    for start in 0..=end {
      expect cars_in(edit pager, root, start, end) == block[start..end]
    }
  }
}

test "the cars of a tree that's destroyed can't be found, and others still can" {
  var pager = new_pager(4)
  kept = build(edit pager, numbered(0, 30))
  destroy(edit pager, try build(edit pager, numbered(30, 30)))
  for car in numbered(30, 30) { expect find(edit pager, car.name) is none }
  expect_cars(edit pager, kept, numbered(0, 30))
}

fn turned_if(is_turned: Bool, root: Branch?) -> Branch? {
  if is_turned { root.map(branch => branch.turned()) } else { root }
}

fn plain_turn_if(is_turned: Bool, block: [Car]) -> List<Car> {
  if is_turned { plain_turn(block) } else { copy block }
}

test "a tree can be cut at every position, whichever way it faces" {
  var pager = new_pager(4)
  is_turned = each(false, true)
  block = plain_turn_if(is_turned, numbered(0, 40))
  for at in 0..=40 {
    (front, back) = split(edit pager, turned_if(is_turned, build(edit pager, numbered(0, 40))), at)
    expect_cars(edit pager, front, block[..at])
    expect_cars(edit pager, back, block[at..])
    pager.abandon()
  }
}

test "trees of any two heights can be joined, whichever way each faces" {
  var pager = new_pager(4)
  (turns_first, turns_second) = (each(false, true), each(false, true))
  for first_size in [0, 1, 2, 4, 5, 16, 64] {
    for second_size in [0, 1, 3, 4, 7, 16, 64] {
      (first, second) = (numbered(0, first_size), numbered(100, second_size))
      front = turned_if(turns_first, build(edit pager, first))
      back = turned_if(turns_second, build(edit pager, second))
      expected = plain_turn_if(turns_first, first) + plain_turn_if(turns_second, second)
      joined = join(edit pager, front, back)
      expect_cars(edit pager, joined, expected)
      pager.abandon()
    }
  }
}

test "leaves of any two sizes still fit their pages when they're joined, if one has billed cars" {
  var pager = new_pager(pages.max_fanout)
  is_billed_first = each(false, true)
  for plain_size in 1..=17 {
    for billed_size in 1..=11 {
      plain = numbered(0, plain_size)
      bound = numbered(100, billed_size).map(car => Car { ..car, bound_for: car.name })
      (first, second) = if is_billed_first { (bound, plain) } else { (plain, bound) }
      front = build(edit pager, first)
      back = build(edit pager, second)
      joined = join(edit pager, front, back)
      _ = pager.commit()
      expect_cars(edit pager, joined, first + second)
    }
  }
}

test "flags at every level survive many cuts and joins" (seed: u16, fanout: Fanout) {
  var pager = new_pager(fanout), rng = random.new(seed), model = numbered(0, 200)
  var root = build(edit pager, model)
  for _ in 0..60 {
    at = rng.below(model.size + 1)
    (front, back) = split(edit pager, root, at)
    root = join(edit pager, turned_if(true, back), front)
    model = plain_turn(model[at..]) + model[..at]
  }

  expect_cars(edit pager, root, model)
}

// Each is a mistake in one leaf, or in the link to it, that leaves everything else in agreement.
type Mismatch = cars | weight | length | parent | height

fn with_mismatch(edit pager: Pager, id: PageId, mismatch: Mismatch) {
  var leaf = pager.node(id)
  [:car(first), :car(second), ..] = copy leaf.entries else panic("a leaf has two cars")
  match mismatch {
    :cars => {
      both = Car {
        ..first,
        weight: first.weight + second.weight,
        length: first.length + second.length,
      }

      leaf.entries.replace_range(0, 2, [:car(both)])
    }
    :weight => leaf.entries[0] = :car(Car { ..first, weight: first.weight + 1 })
    :length => leaf.entries[0] = :car(Car { ..first, length: first.length + 1 })
    :parent => leaf.parent = header_page
    :height => leaf.height = 7
  }

  pager.write(id, :node(leaf))
}

test "a page that doesn't match its link isn't listed, climbed, cut, joined or freed" {
  var pager = new_pager(4)
  root = try build(edit pager, numbered(0, each(8, 40)))
  expect_cars(edit pager, root, numbered(0, root.totals.cars))
  short = build(edit pager, numbered(100, 1))
  leaf = try index.get(edit pager, car_index, name("C0"))
  with_mismatch(edit pager, leaf, each(Mismatch.all))

  damage = misplaced(leaf).what
  match each(0..5) {
    0 => expect cars_in(edit pager, root, 0, 1) fails Damaged { what: damage }
    1 => expect find(edit pager, name("C0")) fails Damaged { what: damage }
    2 => expect split(edit pager, root, 1) fails Damaged { what: damage }
    3 => expect join(edit pager, short, root) fails Damaged { what: damage }
    else => expect destroy(edit pager, root) fails Damaged { what: damage }
  }
}
