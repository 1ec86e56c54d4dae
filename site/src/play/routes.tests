import ./ready_made { with_crews }

const foxes = Crew { team: :foxes, top: 0, bottom: 2, load: 6 }
const herons = Crew { team: :herons, top: 2, bottom: 5, load: 6 }

test "each deeper camp multiplies the cost of those above it" {
  costs = ration_costs(with_crews([herons, foxes]))
  expect costs[..6] == [some(1.0), some(1.5), some(3.0), some(4.5), some(9.0), none]
}

test "a crew with no porters breaks the relay" {
  var game = with_crews([herons])
  game.crews.push(foxes)
  expect ration_costs(game).count(cost => cost is not none) == 1
  expect ways_up(game, :gold).count(has_way => has_way) == 1
}

test "the cost of a ration is what the porters really eat to deliver it" {
  var game = with_crews([Crew { ..foxes, cargo: :nothing }])
  game.stair.set_camp(2, :tent)
  game.run(2400)
  expect game.stair.landings[2].larder == 48 and game.stair.eaten + 48 == 3 * 48
}

test "a hoist is a way up only for what fits in it, and only if its mule is fed" {
  var game = with_crews([foxes])
  game.stair.improve_hoist(3, :windlass)
  game.stair.improve_hoist(4, :windlass)
  expect ways_up(game, :silver)[..5] == [true, true, true, true, false]
  expect not ways_up(game, :throne)[3]
}

test "a round trip is two rests and a walk each way" {
  // She trudges with 6 and with 5, and rests for 5 ticks in daylight and 10 on bare stone.
  expect round_trip_ticks(with_crews([foxes]), foxes) == 4 * 26 + 15
  expect round_trip_ticks(with_crews([foxes]), Crew { ..foxes, cargo: :nothing })
    == 2 * 26 + 2 * 12 + 15
}
