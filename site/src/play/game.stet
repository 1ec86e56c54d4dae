// The whole game, and how time passes in it. Nothing here is random, so the same game always plays
// out the same way. Forecasts and time away both rely on that.
import json { Json }
import ../rules/gear { Boots, Camp, Kitchen }
import ../rules/places { Depth, daylight, hoard }
import ../rules/porter { Job, Team }
import ../rules/stair { Stair, all_treasure }
import ../rules/treasure { Count }
import ./crew { Crew }
import ./errands
import ./relay

pub const tick_time = 250ms
pub const ticks_a_minute = 240
pub const first_porters = 3

pub data Game {
  stair: Stair,
  crews: List<Crew>,
  boots: Boots = :bare,
  kitchen: Kitchen = :oven,
  ticks: Count = 0,
  // This is the deepest landing that a porter has got to.
  deepest: Depth = daylight,
  statue_raised_at: Count? = none,
}

pub Game is Json

pub fn Game.new() -> Game {
  var stair = Stair()
  for _ in 0..first_porters { stair.hire(Job { team: :foxes }) }

  // The first batch is ready, so that the game opens with everyone on the move.
  stair.bake(2 * first_porters, Kitchen.oven.ration_price)
  foxes = Crew { team: :foxes, top: daylight, bottom: 1, load: stair.pack.limit }
  Game { stair, crews: [foxes] }
}

pub fn Game.crew(self, team: Team?) -> Crew? { @crews.first_where(crew => crew.team == team) }

// With no team, this counts the spare porters.
pub fn Game.headcount(self, team: Team?) -> Int {
  @stair.porters.count(porter => porter.job.team == team)
}

// Food is only kept on a landing that has a camp, or that a crew or a mule works from.
pub fn Game.keeps_food(self, depth: Depth) -> Bool {
  has_mule = depth < hoard and @stair.landings[depth + 1].hoist.is_built()
  depth == daylight
    or has_mule
    or @stair.landings[depth].camp != :bare
    or @crews.any(crew => crew.top == depth)
}

// Daylight is as restful as a camp.
pub fn Game.rest_ticks(self, depth: Depth) -> Count {
  if depth == daylight { Camp.tent.rest_ticks } else { @stair.landings[depth].camp.rest_ticks }
}

pub fn Game.is_cleared(self) -> Bool { @stair.landings[daylight].pile == all_treasure }

pub fn Game.tick(edit self) {
  // Each ration is billed at the kitchen's price, and nothing else is.
  spec before = old @stair
  claim @stair.ledger.food_bill - before.ledger.food_bill
    == (@stair.baked - before.baked) * old @kitchen.ration_price

  // The purse never drains while nobody is giving orders.
  claim @stair.ledger.spent == before.ledger.spent and @stair.ledger.purse >= before.ledger.purse

  @bake()
  for who in 0..@stair.porters.size { relay.move_porter(edit self, who) }
  for crew in copy @crews { errands.send_next(edit self, crew) }
  @work_hoists()
  @ticks += 1
  if @statue_raised_at is none and @stair.landings[daylight].pile.statues > 0 {
    @statue_raised_at = @ticks
  }
}

pub fn Game.run(edit self, ticks: Int) {
  for _ in 0..ticks { @tick() }
}

// The kitchen keeps just a little ahead of the porters, so it only bills for food that's wanted.
fn Game.bake(edit self) {
  rate = @kitchen.rations_a_minute
  ready = (@ticks + 1) * rate / ticks_a_minute - @ticks * rate / ticks_a_minute
  wanted = @stair.pack.limit + rate / 10 - @stair.landings[daylight].larder
  if wanted > 0 { @stair.bake(min(ready, wanted), @kitchen.ration_price) }
}

fn Game.work_hoists(edit self) {
  for depth in 1..=hoard {
    if @stair.landings[depth].hoist.is_built() { @stair.work_hoist(depth) }
  }
}
