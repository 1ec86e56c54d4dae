// What the next minute will bring, found by playing it out on a copy of the game.
import ../rules/places { Depth, daylight, hoard }
import ../rules/porter { Team }
import ./errands { Holdup }
import ./game { Game, ticks_a_minute }

pub type Worker = crew(Team) | hoist(Depth)

pub type NextMinute {
  pub readonly earned: Int,
  pub readonly food_bill: Int,
  pub readonly baked: Int,
  ticks_held_up: Map<(Worker, Holdup), Int>,
}

pub fn NextMinute.new(game: Game) -> NextMinute {
  var future = copy game
  var ticks_held_up = Map<(Worker, Holdup), Int>()
  for _ in 0..ticks_a_minute {
    future.tick()
    for crew in future.crews {
      ticks_held_up.get_or_insert((:crew(crew.team), errands.crew_holdup(future, crew)), 0) += 1
    }

    for depth in 1..=hoard {
      if not future.stair.landings[depth].hoist.is_built() { continue }
      ticks_held_up.get_or_insert((:hoist(depth), errands.hoist_holdup(future, depth)), 0) += 1
    }
  }

  NextMinute {
    earned: future.stair.ledger.earned - game.stair.ledger.earned,
    food_bill: future.stair.ledger.food_bill - game.stair.ledger.food_bill,
    baked: future.stair.baked - game.stair.baked,
    ticks_held_up,
  }
}

// Returns what mainly holds the worker up. Hunger counts for more, since it wastes paid hands.
pub fn NextMinute.holdup(self, worker: Worker) -> Holdup {
  hungry = @ticks_held_up.get((worker, :no_food)) else 0
  busy = @ticks_held_up.get((worker, :no_hands)) else 0
  if hungry * 3 >= ticks_a_minute { return :no_food }
  if (hungry + busy) * 3 >= ticks_a_minute * 2 { :no_hands } else { :no_work }
}
