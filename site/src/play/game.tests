import ../rules/treasure { Pile }
import ./ready_made { with_crews }

fn Game.run_minutes(edit self, minutes: Int) { @run(minutes * ticks_a_minute) }

test "the first crew clears the first landing in 18 trips, and then stops eating" {
  var game = Game()
  game.run_minutes(5)
  expect game.stair.landings[0].pile == Pile { copper: 90 }
  expect (game.stair.eaten, game.stair.baked, game.deepest) == (36, 36 + 12, 1)
}

test "one crew feeds the next, and carries on what that brings up" {
  var game = with_crews([
    Crew { team: :foxes, top: 0, bottom: 2, load: 6 },
    Crew { team: :herons, top: 2, bottom: 3, load: 6 },
  ])
  game.run_minutes(30)
  expect game.stair.landings[0].pile == Pile { silver: 150, copper: 230 }
  expect game.stair.landings[..4].map(landing => landing.put_by) == [0, 3, 3, 0]
  expect game.stair.landings[1].larder == 0
}

test "a crew stays in daylight if nobody stocks the way to its stretch" {
  var game = with_crews([Crew { team: :foxes, top: 5, bottom: 6, load: 6 }])
  game.run_minutes(2)
  expect (game.stair.eaten, game.deepest) == (0, 0)
}

test "a stretch that's too long is worked only as far as the food lasts" {
  var game = with_crews([Crew { team: :foxes, top: 0, bottom: 9, load: 6 }])
  game.run_minutes(30)
  expect game.deepest == 3 and game.stair.landings[3].pile.is_empty()
}

test "a crew that brings up nothing still stocks a camp" {
  var game = with_crews([Crew { team: :foxes, top: 0, bottom: 1, load: 6, cargo: :nothing }])
  game.stair.set_camp(1, :tent)
  game.run_minutes(5)
  expect (game.stair.landings[1].larder, game.stair.eaten, game.stair.ledger.earned) == (48, 24, 0)
}

test "a lighter load is never exceeded" {
  var game = with_crews([Crew { team: :foxes, top: 0, bottom: 2, load: 4 }])
  for _ in 0..1000 {
    game.tick()
    expect game.stair.porters.all(porter => porter.weight() <= 4)
  }

  expect game.stair.ledger.earned > 0
}

test "a throne needs room beside the food for the climb" {
  crew = Crew { team: :foxes, top: 5, bottom: 8, load: 12 }
  expect crew.can_lift(:throne, 7) and not crew.can_lift(:throne, 8)
  expect not Crew { ..crew, cargo: :coins }.can_lift(:throne, 7)
}

test "a throne is carried up only if the crew is told to bring thrones" {
  cargo = each(crew.Cargo.anything, crew.Cargo.coins)
  var game = with_crews([Crew { team: :foxes, top: 0, bottom: 6, load: 16, cargo }])
  game.stair.improve_packs(:harnesses)
  game.run_minutes(60)
  raised = game.stair.landings[0].pile
  expect raised.gold == 170 and raised.thrones == if cargo == :anything { 1 } else { 0 }
}

test "each kitchen bakes at its own rate and price, even when the purse is empty" {
  (kitchen, baked, bill) = each(
    (Kitchen.oven, 5, 20),
    (Kitchen.bakehouse, 10, 50),
    (Kitchen.windmill, 20, 120),
    (Kitchen.granary, 40, 360),
    (Kitchen.guild, 100, 1_400),
  )
  var game = Game { ..with_crews([]), kitchen }
  expect game.stair.spend(40)
  game.run(20)
  expect game.stair.baked == baked and game.stair.ledger.slate == bill
}
