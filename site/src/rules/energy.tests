fn fed_ledger() -> Ledger {
  var ledger = Ledger.new(2)
  ledger.grow(1, 100)
  ledger.add_animal()
  ledger.graze(0, 1, 70)
  ledger
}

test "energy passes from growth to ferns, to fat, and to effort" {
  var ledger = fed_ledger()
  ledger.burn(0, 25)
  expect ledger.ferns == [0, 30] and ledger.fat == [45]
  expect ledger.spent == 25 and ledger.grown == 100
}

test "nobody eats ferns or burns fat that isn't there" {
  var ledger = fed_ledger()
  ledger.graze(0, 1, 999)
  expect ledger.ferns == [0, 0] and ledger.fat == [100]
  ledger.burn(0, 999)
  expect ledger.fat == [0] and ledger.spent == 100
}

test "a hatchling's fat was its parent's, and a dead animal's goes back to the ferns" {
  var ledger = fed_ledger()
  ledger.hatch(0, 20)
  expect ledger.fat == [50, 20]
  ledger.bury(0, 0)
  expect ledger.ferns == [50, 30] and ledger.fat == [20]
}
