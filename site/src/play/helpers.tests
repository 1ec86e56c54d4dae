// What the tests do to a game or a plan. The games to start from are in ready_made.tests.
import random { Rng }
import ../rules/places { daylight, hoard }
import ../rules/porter { Team }
import ./crew { Cargo, Crew, lightest_load }
import ./forecast { Forecast }
import ./foreman
import ./game { Game }
import ./next_minute { NextMinute }
import ./orders
import ./plan { Plan }
import ./settings { Settings, Stretch }
import ./step { Step }
import ./timeline { Timeline }

pub const foxes_to_bat_gallery =
  Step.change_crew(:foxes, Settings { stretch: Stretch { top: 0, bottom: 2 } })

// These take a new game to a relay of two crews.
pub const relay_steps: List<Step> = [
  :add_porter(:foxes),
  :add_porter(:foxes),
  foxes_to_bat_gallery,
  :buy(:packs(:baskets)),
  :form_crew(:herons, Stretch { top: 2, bottom: 3 }),
  :add_porter(:herons),
]

// Returns the game with a plan that hasn't been started.
pub fn with_plan(game: Game, steps: [Step], now: Moment) -> Timeline {
  var timeline = Timeline(game, now)
  for step in steps { expect timeline.change_plan(:add(step), now) }
  timeline
}

pub fn with_running_plan(game: Game, steps: [Step], now: Moment) -> Timeline {
  var timeline = with_plan(game, steps, now)
  expect timeline.change_plan(:start, now)
  timeline
}

pub fn forecast_of(timeline: Timeline) -> Forecast {
  var forecast = Forecast(timeline)
  while not forecast.is_finished() { forecast.play_on() }
  forecast
}

pub fn plan_of(steps: [Step]) -> Plan {
  var plan = Plan()
  for step in steps { expect plan.apply(:add(step)) }
  plan
}

// Plays for a minute, and takes the foreman's cheapest remedy every five seconds.
pub fn follow_foreman(edit game: Game) {
  for _ in 0..12 {
    if foreman.advise(game, NextMinute(game)).remedies.first() is some(order) {
      _ = orders.give(edit game, order)
    }

    game.run(20)
  }
}

// Gives one of the orders that rearrange the crews.
pub fn meddle(edit rng: Rng, edit game: Game) {
  (team, other) = (one_of(edit rng, Team.all), one_of(edit rng, Team.all))
  crew = random_crew(edit rng, game, team)
  _ = orders.give(edit game, match rng.below(8) {
    0 => :disband_crew(team)
    1 => :release_porter(team)
    2 | 3 => :add_porter(team)
    4 => :transfer_porter(team, other)
    else => if game.crew(team) is none { :form_crew(crew) } else { :change_crew(crew) }
  })
}

// Most start where another crew goes, or few tangles would get any work done.
pub fn random_crew(edit rng: Rng, game: Game, team: Team) -> Crew {
  end_of_relay = game.crews.map(crew => crew.reach()).max() else daylight
  top = (end_of_relay - rng.below(3)).clamp(daylight, hoard - 1)
  Crew {
    team,
    top: if rng.chance(0.2) { rng.below(top + 1) } else { top },
    bottom: min(top + 1 + rng.below(4), hoard),
    load: lightest_load + rng.below(game.stair.pack.limit - lightest_load + 1),
    cargo: if rng.chance(0.5) { :anything } else { one_of(edit rng, Cargo.all) },
  }
}

pub fn one_of<T: Copy>(edit rng: Rng, choices: [T]) -> T { choices[rng.below(choices.size)] }
