import json
import random
import ../rules/porter { Team }
import ./foreman
import ./helpers { follow_foreman, foxes_to_bat_gallery, relay_steps, with_plan, with_running_plan }
import ./next_minute { NextMinute }
import ./ready_made { tangled_game, with_busy_windlass, with_crews }
import ./step { Quote, Step }

const start = Moment.epoch() + 1000h

// Saves the timeline, and returns it as it is when it's opened again at `length` from the start.
fn reopened(saved: Timeline, length: Duration) -> Timeline {
  var timeline = json.try_decode<Timeline>(json.encode(saved)) else panic("the save was refused")
  while timeline.ticks_due(start + length) > 0 { timeline.advance(start + length) }
  timeline
}

fn after_absence(game: Game, length: Duration) -> Game {
  reopened(Timeline(game, start), length).game
}

// This plays every tick, four to the second, and never skips.
fn after_watching(take game: Game, length: Duration) -> Game {
  for _ in 0..length.ms() / 250 { game.tick() }
  game
}

test "an hour away comes to the same as an hour of watching" {
  var watched = Game()
  for _ in 0..5 { follow_foreman(edit watched) }
  var away = Timeline(watched, start)
  while away.ticks_due(start + 1h) > 0 { away.advance(start + 1h) }
  watched.run(60 * ticks_a_minute)
  expect away.game == watched
}

test "time away comes to the same as watching at every stage, up to the last coin" {
  set_time_limit(2m)
  var game = Game(), hoists_seen = 0
  while not game.is_cleared() {
    follow_foreman(edit game)
    hoists_seen += game.stair.landings.count(landing => not landing.hoist.basket.is_empty())
    expect after_absence(game, 21m) == after_watching(game, 21m)
  }

  expect hoists_seen > 0
}

test "a statue that comes up while you're away does so on the same tick" {
  set_time_limit(2m)
  var game = Game()
  while game.deepest < 9 { follow_foreman(edit game) }
  for depth in 1..=9 { game.stair.improve_hoist(depth, :crane) }
  away = after_absence(game, 1h)
  expect away == after_watching(game, 1h) and away.statue_raised_at is not none
}

test "time away comes to the same as watching when only the hoists are at work" {
  var game = with_crews([])
  game.stair.improve_hoist(1, :windlass)
  game.stair.improve_hoist(2, :crane)
  away = after_absence(game, 1h)
  expect away == after_watching(game, 1h)

  // Nobody feeds the second mule, so its basket is still at the bottom.
  expect (away.stair.ledger.earned, away.stair.landings[2].hoist.basket.sacks()) == (90 * 4, 130)
}

test "time away comes to the same as watching in any tangle" (seed: u32) {
  set_time_limit(2m)
  var rng = random.new(seed)
  game = tangled_game(edit rng)
  length = Duration.from_ms(rng.below(40m.ms()))
  expect after_absence(game, length) == after_watching(game, length)
}

test "no tick is lost or gained at the end of a slice" {
  length = each(5m, 10m, 15m) + each(-250ms, -1ms, 0ms, 249ms, 250ms)
  expect after_absence(Game(), length) == after_watching(Game(), length)
}

test "a tangle runs out of work too, so ten years away come to an end" {
  set_time_limit(2m)
  var rng = random.new(each(0..30))
  game = tangled_game(edit rng)
  away = after_absence(game, 87_600h)
  expect away.ticks - game.ticks == 87_600 * 3600 * 4
  expect after_watching(away, 7m).stair == away.stair
}

test "ten years away are over in two slices" {
  var timeline = Timeline(Game(), start)
  for _ in 0..2 { timeline.advance(start + 87_600h) }
  expect timeline.as_of == start + 87_600h
}

test "part of a tick is carried over, and a clock that's put back doesn't stop the game" {
  var timeline = Timeline(Game(), start)
  timeline.advance(start + 400ms)
  timeline.advance(start + 800ms)
  expect timeline.game.ticks == 3
  timeline.advance(start - 1h)
  timeline.advance(start - 1h + 1s)
  expect timeline.game.ticks == 7
}

test "a save whose game doesn't add up isn't read" {
  saved = json.encode(Timeline(Game(), start))
  expect json.try_decode<Timeline>(saved) == Timeline(Game(), start)

  foxes = json.encode(Game().crews[0])
  (honest, forged) = each(
    (foxes, "{foxes},{foxes}"),
    (foxes, ""),
    (`"load":6`, `"load":7`),
    (`"load":6`, `"load":16`),
    (`"deepest":0`, `"deepest":0,"statue_raised_at":0`),
    (`"as_of"`, `"ending_seen":"statue_raised","as_of"`),
    (`"porters":[`, `"porters":[` + `{},`.repeat(58)),
  )
  expect json.parse(saved.replace(honest, forged)) succeeds
  expect json.try_decode<Timeline>(saved.replace(honest, forged)) is none
}

test "a save with all sixty porters is read" {
  saved = json.encode(Timeline(Game(), start))
  full = saved.replace(`"porters":[`, `"porters":[` + `{},`.repeat(57))
  expect json.decode<Timeline>(full).game.stair.porters.size == 60
}

test "the statue can't have come up later than now, or not at all if it's in daylight" {
  set_time_limit(2m)
  var game = Game()
  while game.statue_raised_at is none { follow_foreman(edit game) }
  saved = json.encode(Timeline(game, start))
  honest = `"statue_raised_at":` + json.encode(game.statue_raised_at)
  is_read = [some(game.ticks), some(game.ticks + 1), none].map(tick => {
    forged = saved.replace(honest, `"statue_raised_at":` + json.encode(tick))
    json.try_decode<Timeline>(forged) is not none
  })

  expect is_read == [true, false, false]
}

const first_version_save: [u8] = embed "golden/first_version.json"

test "a game that the first version saved is read, and can be finished" {
  set_time_limit(2m)
  var game = json.decode<Timeline>(first_version_save).game
  expect (game.stair.ledger.purse, game.stair.ledger.earned) == (439, 156_400)
  for _ in 0..30 { follow_foreman(edit game) }
  expect game.is_cleared()
}

// Returns a copy of `text` for each number in it, with just that one changed to `number`.
fn with_each_number_as(text: Str, number: Int) -> List<Text> {
  var copies = List<Text>()
  for at in 2..text.size {
    if text[at - 2..at] != `":` or not text[at].is_digit() { continue }
    var end = at
    while text[end].is_digit() { end += 1 }
    copies.push("{text[..at]}{number}{text[end..]}")
  }

  copies
}

test "a save with any one number changed is refused, or else plays on and everyone gets home" {
  set_time_limit(2m)
  damaged =
    with_each_number_as(first_version_save.utf8_lossy(), each(0, 1, 9, 999, Int.max_value()))
  readable = damaged.filter_map(text => json.try_decode<Timeline>(text))
  expect damaged.size > 500 and readable.size < damaged.size
  for timeline in readable {
    var game = copy timeline.game
    _ = foreman.advise(game, NextMinute(game))
    for team in Team.all { _ = orders.give(edit game, :disband_crew(team)) }
    game.run(2 * ticks_a_minute)
    expect game.stair.porters.all(porter => porter.at == 0 and porter.weight() == 0)
  }
}

fn times_done(timeline: Timeline) -> List<Duration> {
  timeline.plan.done.map(done => 250ms * done.tick)
}

fn quotes_done(timeline: Timeline) -> List<Quote> { timeline.plan.done.map(done => done.quote()) }

fn costing(prices: [Int]) -> List<Quote> { prices.map(price => Quote.costs(price)) }

test "each step is carried out on the first tick that it can be" {
  timeline = reopened(reopened(with_running_plan(Game(), relay_steps, start), 30s), 10m)
  stair = timeline.game.stair
  expect times_done(timeline) == [0s, 12.25s, 12.25s, 74.5s, 74.5s, 75.5s]
  expect quotes_done(timeline) == costing([20, 22, 0, 180, 0, 24])
  expect (stair.porters.size, stair.ledger.purse, stair.ledger.slate) == (6, 1_516, 54)
}

test "a porter who could be paid for at once waits behind the clogs" {
  steps: List<Step> = [:buy(:boots(:clogs)), :add_porter(:foxes)]
  timeline = reopened(with_running_plan(Game(), steps, start), 2m)
  expect times_done(timeline) == [53.5s, 64.25s]
}

test "a camp waits for its landing to be reached" {
  steps: List<Step> = [:buy(:camp(2, :tent)), :add_porter(:foxes)]
  waiting = reopened(with_running_plan(Game(), steps, start), 1h)
  expect waiting.plan.done.is_empty() and waiting.plan.mode == :running
  expect waiting.game.stair.ledger.purse == 208

  reached = reopened(with_running_plan(Game(), [foxes_to_bat_gallery] + steps, start), 1h)
  expect times_done(reached) == [0s, 86.5s, 86.5s]
  expect quotes_done(reached) == costing([0, 90, 20])
}

test "a sale waits for the basket to be emptied, and nothing overtakes it" {
  var game = with_busy_windlass()
  steps: List<Step> = [:sell_hoist(4, :windlass), :add_porter(:foxes)]
  timeline = reopened(with_running_plan(game, steps, start), 1h)
  while not game.stair.landings[4].hoist.basket.is_empty() { game.tick() }
  expect timeline.plan.done.map(done => (done.tick, done.quote()))
    == [(game.ticks, :pays(150)), (game.ticks, :costs(26))]
}

test "a plan that's waiting doesn't make ten years away take longer" {
  var timeline = with_running_plan(Game(), [:buy(:camp(2, :tent))], start)
  for _ in 0..2 { timeline.advance(start + 87_600h) }
  expect timeline.as_of == start + 87_600h
}

test "no step is carried out in time that's skipped, and the plan runs on afterward" {
  var timeline = with_running_plan(Game(), relay_steps, start)
  timeline.skip_to(start + 1h)
  expect times_done(timeline) == [0s]
  expect times_done(reopened(timeline, 1h + 13s)) == [0s, 1h + 12.25s, 1h + 12.25s]
}

test "a plan can't be started, paused or edited in the past" {
  var timeline = with_running_plan(Game(), relay_steps, start)
  expect not timeline.change_plan(each(Change.start, Change.pause, Change.remove(1)), start + 250ms)
  expect timeline == with_running_plan(Game(), relay_steps, start)
}

test "an old save has an empty plan" {
  expect json.decode<Timeline>(first_version_save).plan == Plan()
}

const save_before_sales: [u8] = embed "golden/before_sales.json"

test "a plan that was saved before there were sales is read, and its hoist can be sold" {
  var timeline = json.decode<Timeline>(save_before_sales)
  expect quotes_done(timeline)
    == costing([20, 22, 0, 180, 0, 24]) + [:no_order(:already_owned), :costs(300)]
  expect timeline.plan.items.map(item => item.step) == [:buy(:hoist(1, :treadwheel))]
  expect timeline.give(:sell_hoist(1, :windlass), timeline.as_of)
  expect timeline.game.stair.ledger.purse == 1_366
}

const save_with_sales: [u8] = embed "golden/with_sales.json"

test "a save keeps its sales and its crossed-off steps apart, and is written back as it was" {
  timeline = json.decode<Timeline>(save_with_sales)
  expect quotes_done(timeline) == [
    :costs(300),
    :pays(150),
    :no_order(:nothing_to_sell),
    :no_order(:already_owned),
    :costs(900),
  ]
  expect json.encode(timeline) == save_with_sales.utf8_lossy().trim()
}

test "a save isn't read if a sale in its plan names no hoist, or one from daylight" {
  saved = json.encode(with_plan(Game(), [:sell_hoist(1, :windlass)], start))
  expect json.decode<Timeline>(saved) succeeds
  forged = saved.replace(`[1,"windlass"]`, each(`[1,"unbuilt"]`, `[0,"windlass"]`))
  expect json.try_decode<Timeline>(forged) is none
}

test "a save isn't read if its plan is too long, repeats a step or has one that makes no sense" {
  saved = json.encode(with_running_plan(Game(), relay_steps + [:buy(:camp(2, :tent))], start))
  many = List.filled_by(95, at => `{"id":` + "{100 + at}" + `,"step":{"add_porter":"foxes"}},`)
  expect json.decode<Timeline>(
    saved.replace(`"items":[`, `"items":[` + many[1..].join(""))
  ) succeeds
  (honest, forged) = each(
    (`"items":[`, `"items":[` + many.join("")),
    (`"id":2`, `"id":1`),
    (`"id":2`, `"id":0`),
    (`"top":2`, `"top":3`),
    (`[2,"tent"]`, `[0,"tent"]`),
  )
  expect json.try_decode<Timeline>(saved.replace(honest, forged)) is none
}
