import system { FakeDisk }
import ./cars { numbered, plain_totals, plain_turn }
import ./lines { Limits, Line }
import ./names { name }
import ./pager { new_pager }

with Fs, Disk, FileInfo, FileControl = FakeDisk.new()

// Puts the tree on a line of its own, and expects each way of reading it to give these cars.
fn expect_cars(edit pager: Pager, root: Branch?, expected: [Car]) {
  line = pager.add(:line(Line.new(name("L"), :track, Limits {}).with_root(root)))
  if root is some(branch) { attach(edit pager, branch, line) }

  expect (root?.totals else Totals {}) == plain_totals(expected)
  expect cars_in(edit pager, root, 0, expected.size) == expected
  for at, car in expected {
    expect find(edit pager, car.name) == (line, Spot { car, ahead: plain_totals(expected[..at]) })
  }
}

test "a tree holds the cars that it's built from, and one flag turns them all" {
  var pager = new_pager(4)
  block = numbered(0, each(0, 1, 4, 5, 16, 17, 70))
  root = build(edit pager, block)
  expect_cars(edit pager, root, block)
  expect_cars(edit pager, root.map(branch => branch.turned()), plain_turn(block))
}

test "any range of a tree can be listed" {
  var pager = new_pager(4)
  block = numbered(0, 20)
  root = build(edit pager, block)
  for end in 0..=20 {
    for start in 0..=end {
      expect cars_in(edit pager, root, start, end) == block[start..end]
    }
  }
}

test "the cars of a tree that's destroyed can't be found, and others still can" {
  var pager = new_pager(4)
  kept = build(edit pager, numbered(0, 30))
  destroy(edit pager, try build(edit pager, numbered(30, 30)))
  for car in numbered(30, 30) { expect find(edit pager, car.name) is none }
  expect_cars(edit pager, kept, numbered(0, 30))
}
