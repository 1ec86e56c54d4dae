// The whole game, and how time passes in it. Nothing here is random, so the same game always plays
// out the same way. Forecasts and time away both rely on that.
import json { Json }
import ../rules/gear { Boots, Camp, Kitchen }
import ../rules/places { Depth, daylight, hoard }
import ../rules/porter { Job, Porter, Team }
import ../rules/stair { Stair, all_treasure }
import ../rules/treasure { Count, weight_of }
import ./crew { Crew }
import ./errands
import ./relay

pub const tick_time = 250ms
pub const ticks_a_minute = 240
pub const first_porters = 3

pub data Game {
  stair: Stair,
  crews: List<Crew>,
  boots: Boots = :bare,
  kitchen: Kitchen = :oven,
  ticks: Count = 0,
  // This is the deepest landing that a porter has got to.
  deepest: Depth = daylight,
  statue_raised_at: Count? = none,
}

pub Game is Json

// The stair has its own rules. These are the ones for the game around it, which every tick and
// order is proved to keep, and which a save has to meet.
pub spec fn is_sound(game: Game) -> Bool { has_sound_crews(game) and has_sound_record(game) }

pub spec fn has_sound_crews(game: Game) -> Bool {
  (crews, porters) = (game.crews, game.stair.porters)
  are_distinct = every later, crew in crews {
    every earlier in 0..later { crews[earlier].team != crew.team }
  }

  fit_their_packs = every crew in crews { crew.load <= game.stair.pack.limit }
  cover_everyone = every porter in porters {
    porter.job.team is none or any crew in crews { crew.team == porter.job.team }
  }

  are_distinct and fit_their_packs and cover_everyone and porters.size <= 60
}

// The statue is on record as raised just when it stands in daylight.
spec fn has_sound_record(game: Game) -> Bool {
  is_up = game.stair.landings[daylight].pile.statues > 0
  if game.statue_raised_at is some(tick) { is_up and tick <= game.ticks } else { not is_up }
}

// Says whether the crews, their porters and their packs are as they were.
pub spec fn is_same_company(before: Game, after: Game) -> Bool {
  (was, now) = (before.stair, after.stair)
  after.crews == before.crews
    and now.pack == was.pack
    and now.porters.size == was.porters.size
    and every who, porter in now.porters { porter.job.team == was.porters[who].job.team }
}

// Nobody has taken on more than her crew's load. A spare porter may take one ration, to get home.
spec fn keeps_to_loads(before: Game, after: Game) -> Bool {
  every who, porter in after.stair.porters {
    burden(porter) <= max(burden(before.stair.porters[who]), 1)
      or any crew in before.crews { crew.team == porter.job.team and burden(porter) <= crew.load }
  }
}

pub spec fn burden(porter: Porter) -> Int { porter.rations + weight_of(porter.haul) }

spec fn costs_nothing(before: Stair, after: Stair) -> Bool {
  (was, now) = (before.ledger, after.ledger)
  (after.baked, now.food_bill, now.spent) == (before.baked, was.food_bill, was.spent)
    and now.purse >= was.purse
}

spec fn has_same_gear(before: Game, after: Game) -> Bool {
  (after.boots, after.kitchen) == (before.boots, before.kitchen)
    and every depth in daylight..=hoard {
      (was, now) = (before.stair.landings[depth], after.stair.landings[depth])
      now.camp == was.camp and now.hoist.winch == was.hoist.winch
    }
}

// This holds of all that porters and mules do, and the claims of a tick are built from it.
pub spec fn is_only_hauling(before: Game, after: Game) -> Bool {
  is_same_company(before, after)
    and has_same_gear(before, after)
    and keeps_to_loads(before, after)
    and costs_nothing(before.stair, after.stair)
    and (after.ticks, after.statue_raised_at) == (before.ticks, before.statue_raised_at)
    and after.stair.landings[daylight].pile.statues >= before.stair.landings[daylight].pile.statues
}

pub fn Game.new() -> Game {
  claim is_sound(result)

  var stair = Stair()
  for _ in 0..first_porters { stair.hire(Job { team: :foxes }) }

  // The first batch is ready, so that the game opens with everyone on the move.
  stair.bake(2 * first_porters, Kitchen.oven.ration_price)
  foxes = Crew { team: :foxes, top: daylight, bottom: 1, load: stair.pack.limit }
  Game { stair, crews: [foxes] }
}

pub fn Game.crew(self, team: Team?) -> Crew? { @crews.first_where(crew => crew.team == team) }

// With no team, this counts the spare porters.
pub fn Game.headcount(self, team: Team?) -> Int {
  @stair.porters.count(porter => porter.job.team == team)
}

// Food is only kept on a landing that has a camp, or that a crew or a mule works from.
pub fn Game.keeps_food(self, depth: Depth) -> Bool {
  has_mule = depth < hoard and @stair.landings[depth + 1].hoist.is_built()
  depth == daylight
    or has_mule
    or @stair.landings[depth].camp != :bare
    or @crews.any(crew => crew.top == depth)
}

// Daylight is as restful as a camp.
pub fn Game.rest_ticks(self, depth: Depth) -> Count {
  if depth == daylight { Camp.tent.rest_ticks } else { @stair.landings[depth].camp.rest_ticks }
}

pub fn Game.is_cleared(self) -> Bool { @stair.landings[daylight].pile == all_treasure }

pub fn Game.tick(edit self) {
  // Each ration is billed at the kitchen's price, and nothing else is.
  spec before = old @stair
  claim @stair.ledger.food_bill - before.ledger.food_bill
    == (@stair.baked - before.baked) * old @kitchen.ration_price

  // The purse never drains while nobody is giving orders.
  claim @stair.ledger.spent == before.ledger.spent and @stair.ledger.purse >= before.ledger.purse
  claim is_same_company(old self, self) and keeps_to_loads(old self, self)
  claim has_same_gear(old self, self) and @ticks == old @ticks + 1
  claim if is_sound(old self) { is_sound(self) }
  claim old @statue_raised_at is none or @statue_raised_at == old @statue_raised_at

  @bake()
  @move_porters()
  @work_hoists()
  @ticks += 1
  if @statue_raised_at is none and @stair.landings[daylight].pile.statues > 0 {
    @statue_raised_at = @ticks
  }
}

pub fn Game.run(edit self, ticks: Int) {
  claim if is_sound(old self) { is_sound(self) }
  claim old @statue_raised_at is none or @statue_raised_at == old @statue_raised_at

  for _ in 0..ticks { @tick() }
}

// The kitchen keeps just a little ahead of the porters, so it only bills for food that's wanted.
fn Game.bake(edit self) {
  rate = @kitchen.rations_a_minute
  ready = (@ticks + 1) * rate / ticks_a_minute - @ticks * rate / ticks_a_minute
  wanted = @stair.pack.limit + rate / 10 - @stair.landings[daylight].larder
  if wanted > 0 { @stair.bake(min(ready, wanted), @kitchen.ration_price) }
}

fn Game.move_porters(edit self) {
  claim is_only_hauling(old self, self)

  for who in 0..@stair.porters.size { relay.move_porter(edit self, who) }
  for crew in copy @crews { errands.send_next(edit self, crew) }
}

fn Game.work_hoists(edit self) {
  claim is_only_hauling(old self, self)

  for depth in 1..=hoard {
    if @stair.landings[depth].hoist.is_built() { @stair.work_hoist(depth) }
  }
}
