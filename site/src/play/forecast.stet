// The next ten minutes, with the plan running and without it. They're played on copies, by the code
// that plays the real game, and a little at a time so that the page can draw meanwhile.
import ../rules/ledger { Ledger }
import ../rules/treasure { Count }
import ./game { Game, tick_time, ticks_a_minute }
import ./plan { Item }
import ./timeline { Timeline }

const ticks_ahead = 10 * ticks_a_minute

// The first two are for the ten minutes, and the others are as they stand at the end.
pub data Outcome { raised: Int, food_bill: Int, purse: Int, owed: Int }

pub type Forecast {
  pub readonly made_at: Count,
  opening: Ledger,
  planned: Timeline,
  unplanned: Game,
}

// If the plan isn't running, this looks at what starting it now would do.
pub fn Forecast.new(timeline: Timeline) -> Forecast {
  var planned = copy timeline
  if timeline.plan.mode != :running { _ = planned.change_plan(:start, timeline.as_of) }
  game = timeline.game
  Forecast { made_at: game.ticks, opening: game.stair.ledger, planned, unplanned: game }
}

pub fn Forecast.is_finished(self) -> Bool { @ticks_left() == 0 }

// Plays for a few milliseconds. A tick takes longer the more porters there are.
pub fn Forecast.play_on(edit self) {
  ticks = min(4000 / (10 + @planned.game.stair.porters.size), @ticks_left())
  @planned.advance(@planned.as_of + tick_time * ticks)
  @unplanned.run(ticks)
}

pub fn Forecast.with_plan(self) -> Outcome { @outcome(@planned.game.stair.ledger) }

pub fn Forecast.without_plan(self) -> Outcome { @outcome(@unplanned.stair.ledger) }

// Returns none if the step wouldn't be carried out in the ten minutes.
pub fn Forecast.tick_of(self, item: Item) -> Count? {
  @planned.plan.done.last_where(done => done.item == item)?.tick
}

fn Forecast.ticks_left(self) -> Int { @made_at + ticks_ahead - @unplanned.ticks }

fn Forecast.outcome(self, closing: Ledger) -> Outcome {
  Outcome {
    raised: closing.earned - @opening.earned,
    food_bill: closing.food_bill - @opening.food_bill,
    purse: closing.purse,
    owed: closing.slate,
  }
}
