import ./names { name }

fn block(weight: Int, length: Int) -> Branch {
  Branch { page: 9, totals: Totals { cars: 2, weight, length } }
}

test "a line may reach its limits, but not pass either" {
  train = Line.new(name("T"), :train, Limits { weight: 100, length: 50 })
  expect train.totals() == Totals {}
  expect train.with_root(block(100, 50)).totals() == block(100, 50).totals
  expect train.with_root(block(101, 50)) fails OverLimit {
    quantity: :weight,
    needed: 101,
    limit: 100,
    ..,
  }

  expect train.with_root(block(100, 51)) fails OverLimit {
    quantity: :length,
    needed: 51,
    limit: 50,
    ..,
  }
}

test "a limit that isn't set refuses nothing" {
  huge = block(Int.max_value(), Int.max_value())
  expect Line.new(name("A"), :track, Limits {}).with_root(huge).root == huge
}
