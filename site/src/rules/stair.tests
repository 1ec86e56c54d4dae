fn with_one_porter(rations: Count) -> Stair {
  var stair = Stair()
  stair.hire(Job {})
  stair.bake(rations, 0)
  stair.pack_rations(0, rations)
  stair
}

fn Stair.walk(edit self, to: Depth) {
  expect @set_out(0, to)
  @arrive(0)
}

test "a porter won't go down without the food to come back" {
  var stair = with_one_porter(3)
  stair.walk(1)
  expect not stair.set_out(0, 2)
  stair.walk(0)
  expect (stair.rations_carried(), stair.eaten) == (1, 2)
  expect not stair.set_out(0, 1)
}

test "she can't give away the food that she needs" {
  var stair = with_one_porter(6)
  stair.walk(1)
  stair.walk(2)
  stair.leave_rations(0)
  expect (stair.landings[2].larder, stair.porters[0].rations) == (2, 2)
}

test "food and treasure share one limit" {
  var stair = with_one_porter(20)
  expect (stair.porters[0].rations, stair.rations_stored()) == (6, 14)
  stair.walk(1)
  stair.pick_up(0, 99)
  expect stair.porters[0].haul == Pile { copper: 1 }
}

test "treasure can't be spent until it's put down in daylight" {
  var stair = with_one_porter(4)
  stair.walk(1)
  stair.walk(2)
  stair.pick_up(0, 6)
  stair.walk(1)
  stair.put_down(0)
  expect not stair.spend(41)
  stair.pick_up(0, 6)
  stair.walk(0)
  stair.put_down(0)
  expect stair.ledger.purse == 40 + 4 * 14 + 4
}

test "a porter who moves down can come home past an empty larder" {
  var stair = with_one_porter(2)
  stair.walk(1)
  stair.lower_base(0)
  stair.pack_rations(0, 6)
  expect (stair.porters[0].rations, stair.landings[1].put_by) == (0, 1)
  stair.raise_base(0)
  stair.walk(0)
  expect (stair.rations_stored(), stair.eaten) == (0, 2)
}

test "a hoist stops when its mule has no food, and goes on when it's fed" {
  var stair = Stair()
  stair.improve_hoist(1, :windlass)
  stair.bake(1, 0)
  for _ in 0..100 { stair.work_hoist(1) }
  expect (stair.landings[1].hoist.height, stair.ledger.earned) == (80, 0)
  stair.bake(1, 0)
  for _ in 0..6 { stair.work_hoist(1) }
  expect (stair.ledger.earned, stair.eaten) == (12 * 4, 2)
}

test "a saved stair that breaks a rule isn't read" {
  saved = json.encode(with_one_porter(4))
  expect json.try_decode<Stair>(saved) == with_one_porter(4)
  expect json.try_decode<Stair>(saved.replace(`"rations":4`, `"rations":5`)) is none
  expect json.try_decode<Stair>(saved.replace(`"statues":1`, `"statues":2`)) is none
  expect json.try_decode<Stair>(saved.replace(`"ticks_left":0`, `"ticks_left":1`)) is none
  expect json.try_decode<Stair>(saved.replace(`"ticks":0`, `"ticks":27`)) is none
  expect json.try_decode<Stair>(saved.replace(`"strength":0`, `"strength":1000`)) is none
}
