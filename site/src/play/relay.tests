import random
import ./crew { Crew }
import ./game { ticks_a_minute }
import ./helpers { meddle }
import ./orders
import ./ready_made { tangled_game, with_crews }
import ./routes

const foxes = Crew { team: :foxes, top: 0, bottom: 2, load: 6 }
const light_herons = Crew { team: :herons, top: 2, bottom: 3, load: 3 }

test "a crew keeps to a light load on the way down to its post, and still gets there" {
  var game = with_crews([foxes, light_herons])
  for _ in 0..30 * ticks_a_minute {
    game.tick()
    expect game.stair.porters.all(porter => porter.job.team != :herons or porter.weight() <= 3)
  }

  expect game.stair.porters.map(porter => porter.base) == [0, 0, 0, 2, 2, 2]
  expect game.stair.landings[3].pile.is_empty()
}

test "in any tangle, nobody takes on more than her crew's load" (seed: u32) {
  var rng = random.new(seed)
  var game = tangled_game(edit rng)
  for tick in 0..3 * ticks_a_minute {
    if tick % 100 == 0 { meddle(edit rng, edit game) }
    before = game.stair.porters.map(porter => porter.weight())
    game.tick()
    for who, porter in game.stair.porters {
      // A spare porter only takes the ration for her next flight home.
      load = game.crew(porter.job.team)?.load else 1
      expect porter.weight() <= max(load, before[who])
    }
  }
}

test "a porter who has stopped for food goes back if there's nobody left to bring it" {
  var game = with_crews([foxes, light_herons])
  while not is_stopover(game, 1) { game.tick() }
  for _ in 0..3 { expect orders.give(edit game, :release_porter(:foxes)) }
  game.run(ticks_a_minute)
  expect game.stair.porters.all(porter => porter.at == daylight and not porter.is_walking())
}

// She may have a long wait, if a crew on the way takes each delivery until its own work is done.
test "in any tangle, work doesn't stop until everyone is at her post, if food gets there" (
  seed: u32,
) {
  set_time_limit(2m)
  var rng = random.new(seed)
  var game = tangled_game(edit rng)
  costs = routes.ration_costs(game)
  for who in 0..game.stair.porters.size {
    her_post = post(game, game.stair.porters[who])
    while costs[her_post] is not none and game.stair.porters[who].base != her_post {
      before = copy game.stair
      game.run(ticks_a_minute)
      expect game.stair != before
    }
  }
}
