// Games for a test to start from.
import random { Rng }
import ../rules/gear { Boots, Camp, Kitchen, Pack, Winch }
import ../rules/places { hoard }
import ../rules/porter { Job, Team }
import ../rules/stair { Stair }
import ./crew { Crew }
import ./game { Game }
import ./helpers { follow_foreman, meddle, one_of, random_crew, relay_steps, with_running_plan }
import ./orders

// Returns a new game in which each of these crews has three porters.
pub fn with_crews(crews: List<Crew>) -> Game {
  var game = Game { stair: Stair(), crews }
  for crew in crews {
    for _ in 0..3 { game.stair.hire(Job { team: crew.team }) }
  }

  game
}

// This leaves 208 crowns in the purse: 40 saved and 360 earned, less 48 rations at 4 crowns.
pub fn first_landing_cleared() -> Game {
  var game = Game()
  game.run(1000)
  game
}

// Three Foxes have fed three Herons at the second landing, and together they've run out of work.
pub fn idle_relay() -> Game {
  var game = with_crews([
    Crew { team: :foxes, top: 0, bottom: 2, load: 6 },
    Crew { team: :herons, top: 2, bottom: 3, load: 6 },
  ])
  game.run(10_000)
  game
}

// Its work is over, with 3,020 brought up, 246 spent, 1,516 in the purse and 54 owed.
pub fn after_relay() -> Game {
  start = Moment.epoch()
  var timeline = with_running_plan(Game(), relay_steps, start)
  for length in [5m, 10m] { timeline.advance(start + length) }
  timeline.game
}

// The Herons have gone on to the Glowcap Grotto, where a new windlass has just filled its basket.
pub fn with_busy_windlass() -> Game {
  var game = after_relay()
  game.crews[1].bottom = 4
  while game.deepest < 4 { game.tick() }
  expect orders.give(edit game, :build_hoist(4))
  game.tick()
  game
}

// It has bought nothing, and has 5,000 crowns or more.
pub fn rich_company() -> Game {
  var game = with_crews(Team.all[..4].map(team => {
    Crew { team, top: 2 * Int(team), bottom: 2 * Int(team) + 2, load: 6 }
  }))

  while game.stair.ledger.purse < 5_000 { game.run(1000) }
  game
}

pub fn played_for(minutes: Int) -> Game {
  var game = Game()
  for _ in 0..minutes { follow_foreman(edit game) }
  game
}

// Every coin and the statue are in daylight, and every flight has a great crane.
pub fn finished_game() -> Game {
  var game = Game()
  while not game.is_cleared() { follow_foreman(edit game) }
  game
}

// Returns a game in full swing that nobody planned. Its gear is mixed, its crews overlap or are cut
// off, and their orders were changed in the middle of trips.
pub fn tangled_game(edit rng: Rng) -> Game {
  var game = with_crews([])
  game.boots = one_of(edit rng, Boots.all)
  game.kitchen = one_of(edit rng, Kitchen.all)
  game.stair.improve_packs(one_of(edit rng, Pack.all))
  for depth in 1..=hoard {
    if rng.chance(0.3) { game.stair.set_camp(depth, one_of(edit rng, Camp.all)) }
    if rng.chance(0.4) { game.stair.improve_hoist(depth, one_of(edit rng, Winch.all)) }
  }

  for team in Team.all {
    _ = orders.give(edit game, :form_crew(random_crew(edit rng, game, team)))
    for _ in 0..rng.below(4) { game.stair.hire(Job { team }) }
  }

  for _ in 0..8 {
    game.run(rng.below(200))
    meddle(edit rng, edit game)
  }

  game
}
