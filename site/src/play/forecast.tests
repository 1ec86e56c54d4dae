import ./helpers { forecast_of, relay_steps, with_plan }

const start = Moment.epoch() + 1000h

fn ticks_foretold(timeline: Timeline) -> List<Count?> {
  forecast = forecast_of(timeline)
  timeline.plan.items.map(item => forecast.tick_of(item))
}

test "the next ten minutes are played with the plan and without it" {
  forecast = forecast_of(with_plan(Game(), relay_steps, start))
  expect forecast.with_plan() == Outcome { raised: 3_020, food_bill: 1_328, purse: 1_516, owed: 54 }
  expect forecast.without_plan() == Outcome { raised: 360, food_bill: 168, purse: 208, owed: 0 }
}

test "each step has its tick, unless it wouldn't happen by then" {
  steps = relay_steps + [:buy(:packs(:frames)), :buy(:packs(:yokes))]
  expect ticks_foretold(with_plan(Game(), steps, start)) == [0, 49, 49, 298, 298, 302, 953, none]
}

test "a step that's moved to the top of a running plan waits for the next tick" {
  var timeline = with_plan(Game(), [:buy(:boots(:clogs)), :add_porter(:foxes)], start)
  expect timeline.change_plan(:start, start) and timeline.change_plan(:move(1, 0), start)
  expect ticks_foretold(timeline)[0] == 1
  timeline.advance(start + 1s)
  expect timeline.plan.done.map(done => done.tick) == [1]
}
