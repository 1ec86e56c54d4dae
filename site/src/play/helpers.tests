import random { Rng }
import ../rules/gear { Boots, Camp, Kitchen, Pack, Winch }
import ../rules/places { Depth, daylight, hoard }
import ../rules/porter { Job, Team }
import ../rules/stair { Stair }
import ./crew { Cargo, Crew, lightest_load }
import ./forecast { Forecast }
import ./foreman
import ./game { Game }
import ./orders
import ./outlook { Outlook }
import ./plan { Plan }
import ./step { Settings, Step, Stretch }
import ./timeline { Timeline }

// Returns a new game in which each of these crews has three porters.
pub fn with_crews(crews: List<Crew>) -> Game {
  var game = Game { stair: Stair(), crews }
  for crew in crews {
    for _ in 0..3 { game.stair.hire(Job { team: crew.team }) }
  }

  game
}

pub const foxes_to_bat_gallery =
  Step.change_crew(:foxes, Settings { stretch: Stretch { top: 0, bottom: 2 } })

// These take a new game to a relay of two crews.
pub const relay_steps: List<Step> = [
  :add_porter(:foxes),
  :add_porter(:foxes),
  foxes_to_bat_gallery,
  :buy(:packs(:baskets)),
  :form_crew(:herons, Stretch { top: 2, bottom: 3 }),
  :add_porter(:herons),
]

// Returns the game with a plan that hasn't been started.
pub fn with_plan(game: Game, steps: [Step], now: Moment) -> Timeline {
  var timeline = Timeline(game, now)
  for step in steps { expect timeline.change_plan(:add(step), now) }
  timeline
}

// Its work is over, with 3,020 brought up, 246 spent, 1,516 in the purse and 54 owed.
pub fn after_relay() -> Game {
  start = Moment.epoch()
  var timeline = with_plan(Game(), relay_steps, start)
  expect timeline.change_plan(:start, start)
  for length in [5m, 10m] { timeline.advance(start + length) }
  timeline.game
}

// The Herons have gone on to the Glowcap Grotto, where a new windlass has just filled its basket.
pub fn with_busy_windlass() -> Game {
  var game = after_relay()
  game.crews[1].bottom = 4
  while game.deepest < 4 { game.tick() }
  expect orders.give(edit game, :build_hoist(4))
  game.tick()
  game
}

// Every coin and the statue are in daylight, and every flight has a great crane.
pub fn finished_game() -> Game {
  var game = Game()
  while not game.is_cleared() { follow_foreman(edit game) }
  game
}

pub fn outlook_of(timeline: Timeline) -> Outlook {
  var outlook = Outlook(timeline)
  while not outlook.is_finished() { outlook.play_on() }
  outlook
}

pub fn plan_of(steps: [Step]) -> Plan {
  var plan = Plan()
  for step in steps { expect plan.apply(:add(step)) }
  plan
}

// Plays for a minute, and takes the foreman's cheapest remedy every five seconds.
pub fn follow_foreman(edit game: Game) {
  for _ in 0..12 {
    if foreman.advise(game, Forecast(game)).remedies.first() is some(order) {
      _ = orders.give(edit game, order)
    }

    game.run(20)
  }
}

// Returns a game in full swing that nobody planned. Its gear is mixed, its crews overlap or are cut
// off, and their orders were changed in the middle of trips.
pub fn tangled_game(edit rng: Rng) -> Game {
  var game = with_crews([])
  game.boots = one_of(edit rng, Boots.all)
  game.kitchen = one_of(edit rng, Kitchen.all)
  game.stair.improve_packs(one_of(edit rng, Pack.all))
  for depth in 1..=hoard {
    if rng.chance(0.3) { game.stair.set_camp(depth, one_of(edit rng, Camp.all)) }
    if rng.chance(0.4) { game.stair.improve_hoist(depth, one_of(edit rng, Winch.all)) }
  }

  for team in Team.all {
    _ = orders.give(edit game, :form_crew(random_crew(edit rng, game, team)))
    for _ in 0..rng.below(4) { game.stair.hire(Job { team }) }
  }

  for _ in 0..8 {
    game.run(rng.below(200))
    meddle(edit rng, edit game)
  }

  game
}

// Gives one of the orders that rearrange the crews.
pub fn meddle(edit rng: Rng, edit game: Game) {
  (team, other) = (one_of(edit rng, Team.all), one_of(edit rng, Team.all))
  crew = random_crew(edit rng, game, team)
  _ = orders.give(edit game, match rng.below(8) {
    0 => :disband_crew(team)
    1 => :release_porter(team)
    2 | 3 => :add_porter(team)
    4 => :transfer_porter(team, other)
    else => if game.crew(team) is none { :form_crew(crew) } else { :change_crew(crew) }
  })
}

// Most start where another crew goes, or few tangles would get any work done.
pub fn random_crew(edit rng: Rng, game: Game, team: Team) -> Crew {
  end_of_relay = game.crews.map(crew => crew.reach()).max() else daylight
  top = (end_of_relay - rng.below(3)).clamp(daylight, hoard - 1)
  Crew {
    team,
    top: if rng.chance(0.2) { rng.below(top + 1) } else { top },
    bottom: min(top + 1 + rng.below(4), hoard),
    load: lightest_load + rng.below(game.stair.pack.limit - lightest_load + 1),
    cargo: if rng.chance(0.5) { :anything } else { one_of(edit rng, Cargo.all) },
  }
}

pub fn one_of<T: Copy>(edit rng: Rng, choices: [T]) -> T { choices[rng.below(choices.size)] }
