test "the baker takes three quarters of each load until the slate is clean" {
  var ledger = Ledger()
  ledger.charge_for_food(100)
  ledger.earn(80)
  expect (ledger.purse, ledger.slate) == (60, 40)
  ledger.earn(80)
  expect (ledger.purse, ledger.slate, ledger.food_bill) == (100, 0, 100)
}

test "the purse can be emptied, but not overdrawn" {
  var ledger = Ledger()
  expect not ledger.spend(41)
  expect ledger.spend(40)
  expect (ledger.purse, ledger.spent) == (0, 40)
}
