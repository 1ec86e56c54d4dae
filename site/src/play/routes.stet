// What the crews' orders add up to: how far food gets, what it costs there, and what can come up.
import ../rules/gear
import ../rules/places { Depth, daylight, hoard }
import ../rules/treasure { Treasure }
import ./crew { Crew }
import ./game { Game }

// Returns how many rations have to be baked for one to be left at each landing, by the cheapest
// relay. It's none where no relay goes.
pub fn ration_costs(game: Game) -> List<F64?> {
  var costs: List<F64?> = [1.0]
  for depth in 1..=hoard {
    var cheapest: F64? = none
    for crew in game.crews {
      if not crew.can_stock(depth) or game.headcount(crew.team) == 0 { continue }
      cost_at_top = costs[crew.top] else continue
      cost = cost_at_top * F64(crew.load) / F64(crew.delivery(depth))
      cheapest = min(cost, cheapest else cost)
    }

    costs.push(cheapest)
  }

  costs
}

// Returns, for each landing, whether any relay gets food to it.
pub fn fed_landings(game: Game) -> List<Bool> { ration_costs(game).map(cost => cost is not none) }

pub fn first_unfed(game: Game) -> Depth? { try fed_landings(game).find(false) }

// Returns, for each landing, whether that kind of treasure can get from there to daylight.
pub fn ways_up(game: Game, kind: Treasure) -> List<Bool> {
  is_fed = fed_landings(game)
  var has_way: List<Bool> = [true]
  for depth in 1..=hoard {
    fits_basket = kind.weight <= game.stair.landings[depth].hoist.winch.limit
    by_hoist = fits_basket and is_fed[depth - 1] and has_way[depth - 1]
    by_hand = game.crews.any(crew => {
      can_work = game.headcount(crew.team) > 0 and is_fed[crew.top]
      crew.can_lift(kind, depth) and can_work and has_way[crew.top]
    })

    has_way.push(by_hoist or by_hand)
  }

  has_way
}

// Returns the highest landing that no coin can come up from.
pub fn first_out_of_reach(game: Game) -> Depth? { try ways_up(game, :gold).find(false) }

// Returns the ticks in a trip to the end of the crew's reach, with a whole load each way.
pub fn round_trip_ticks(game: Game, crew: Crew) -> Int {
  flights = crew.reach() - crew.top
  var ticks = game.rest_ticks(crew.top) + game.rest_ticks(crew.reach())
  for eaten in 0..flights {
    ticks += gear.flight_ticks(crew.load - eaten, game.stair.pack, game.boots)
    ticks += gear.flight_ticks(
      crew.room(crew.reach()) + flights - eaten,
      game.stair.pack,
      game.boots,
    )
  }

  ticks
}
