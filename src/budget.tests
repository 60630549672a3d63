test "searches within their reach never make a search routine" {
  var budget = Budget(tile_count: 100)
  for _ in 0..100 { budget.charge(budget.first_reach()) }
  expect not budget.raise_if_due() and not budget.searches_every_tile()
}

test "routine searches begin at a step for each tile, and widen only by a large factor" {
  var budget = Budget(tile_count: 100)
  budget.charge(16 + 99)
  expect not budget.raise_if_due()
  budget.charge(16 + 1)
  expect budget.raise_if_due() and budget.searches_every_tile() and budget.first_reach() == 17

  budget.charge(17 + 67 * 100)
  expect not budget.raise_if_due()
  budget.charge(17 + 100)
  expect budget.raise_if_due() and budget.first_reach() == 16 + 69
}
