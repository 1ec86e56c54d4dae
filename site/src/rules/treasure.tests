const mixed = Pile { statues: 1, thrones: 2, gold: 3, silver: 4, copper: 5 }

expect mixed.weight() == 532
expect mixed.worth() == 50_000 + 1500 + 120 + 56 + 20

test "the best that fits is taken first" {
  var pile = mixed
  expect pile.remove_best(15) == Pile { thrones: 1, gold: 3, silver: 2 }
  expect pile.remove_best(9) == Pile { silver: 2, copper: 5 }
  expect pile.remove_best(499) == Pile { thrones: 1 }
  expect pile.remove_best(500) == Pile { statues: 1 }
  expect pile.is_empty()
}

test "thrones can be left behind" {
  var pile = mixed
  expect pile.remove_best(10, coins_only: true) == Pile { gold: 3, silver: 4, copper: 3 }
}
