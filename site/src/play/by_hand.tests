// A slow model of a plan: a patient player, who has the steps on paper and gives each order
// herself. It's written from the rules in README.md, and shares no code with step.stet or
// plan.stet.
import json
import random { Rng }
import ../rules/places { hoard }
import ../rules/porter { Team }
import ./crew { Crew }
import ./draft { Draft }
import ./game { Game }
import ./helpers { forecast_of, one_of, random_crew }
import ./orders { Order }
import ./ready_made { tangled_game, with_busy_windlass }
import ./step { Gear, Step }
import ./timeline { Timeline }

const start = Moment.epoch() + 1000h

data Player { game: Game, paper: List<Step>, ticks: List<Int> = [], has_given_up: Bool = false }

fn Player.give_orders(edit self) {
  while not @has_given_up and not @paper.is_empty() {
    if not is_crossed_off(@game, @paper[0]) {
      order = order_for(@game, @paper[0])
      explored = Game { ..@game, deepest: hoard }
      @has_given_up = not (order is some(given) and orders.price(explored, given) is not none)

      // A tangle's hoists were free.
      if @paper[0] is :sell_hoist(_, sold) and sold.price > 2 * @game.stair.ledger.spent {
        @has_given_up = true
      }

      if not orders.give(edit @game, order else return) { return }
    }

    _ = @paper.remove(0)
    @ticks.push(@game.ticks)
  }
}

fn Player.watch(edit self, ticks: Int) {
  for _ in 0..ticks {
    @game.tick()
    @give_orders()
  }
}

fn is_crossed_off(game: Game, step: Step) -> Bool {
  match step {
    :buy(gear) => grades(game, gear).0 <= grades(game, gear).1
    :sell_hoist(depth, sold) => Int(game.stair.landings[depth].hoist.winch) < Int(sold)
    else => false
  }
}

// Returns the grade that's wanted, the grade that's owned, and the button to press.
fn grades(game: Game, wanted: Gear) -> (Int, Int, Order) {
  landings = game.stair.landings
  match wanted {
    :packs(pack) => (Int(pack), Int(game.stair.pack), :buy_packs)
    :boots(boots) => (Int(boots), Int(game.boots), :buy_boots)
    :kitchen(kitchen) => (Int(kitchen), Int(game.kitchen), :buy_kitchen)
    :camp(depth, camp) => (Int(camp), Int(landings[depth].camp), :build_camp(depth))
    :hoist(depth, winch) => (Int(winch), Int(landings[depth].hoist.winch), :build_hoist(depth))
  }
}

fn order_for(game: Game, step: Step) -> Order? {
  match step {
    :add_porter(team) => :add_porter(team)
    :release_porter(team) => :release_porter(team)
    :transfer_porter(from, to) => :transfer_porter(from, to)
    :disband_crew(team) => :disband_crew(team)
    :sell_hoist(depth, sold) => :sell_hoist(depth, sold)
    :form_crew(team, ends) =>
      :form_crew(Crew { team, top: ends.top, bottom: ends.bottom, load: game.stair.pack.limit })
    :change_crew(team, settings) => {
      var crew = try game.crew(team)
      if settings.stretch is some(ends) {
        crew = Crew { ..crew, top: ends.top, bottom: ends.bottom }
      }

      if settings.load is some(load) { crew.load = load }
      if settings.cargo is some(cargo) { crew.cargo = cargo }
      :change_crew(crew)
    }
    :buy(gear) => {
      (wanted, owned, order) = grades(game, gear)
      if wanted == owned + 1 { order } else { none }
    }
  }
}

fn random_order(edit rng: Rng, game: Game) -> Order {
  (team, depth) = (one_of(edit rng, Team.all), 1 + rng.below(4))
  crew = random_crew(edit rng, game, team)
  winch = game.stair.landings[depth].hoist.winch
  match rng.below(18) {
    0 => :buy_packs
    1 => :buy_boots
    2 => :buy_kitchen
    3 => :build_camp(depth)
    4 => :build_hoist(depth)
    5 => :disband_crew(team)
    6 => :release_porter(team)
    7 => :transfer_porter(team, one_of(edit rng, Team.all))
    8 | 9 => if game.crew(team) is none { :form_crew(crew) } else { :change_crew(crew) }
    10..=13 if winch != :unbuilt => :sell_hoist(depth, winch)
    else => :add_porter(team)
  }
}

fn random_game(edit rng: Rng) -> Game {
  match rng.below(4) {
    0 => Game()
    1 => with_busy_windlass()
    else => tangled_game(edit rng)
  }
}

// The steps are drafted as the controls would allow, and then one is moved, which may spoil others.
fn random_plan(edit rng: Rng) -> Timeline {
  var timeline = Timeline(random_game(edit rng), start)
  for _ in 0..rng.below(25) {
    company = Draft(timeline.game, timeline.plan).company
    order = random_order(edit rng, company)
    if orders.price(company, order) is not none and Step.for_order(order, company) is some(step) {
      expect timeline.change_plan(:add(step), start)
    }
  }

  _ = timeline.change_plan(:move(rng.below(10), rng.below(10)), start)
  timeline
}

test "a plan plays just as its orders would by hand, through saves, absences and other orders" (
  seed: u32,
) {
  set_time_limit(3m)
  var rng = random.new(seed)
  var timeline = random_plan(edit rng), now = start
  var player = Player { game: timeline.game, paper: timeline.plan.items.map(item => item.step) }
  expect timeline.change_plan(:start, now)
  player.give_orders()
  for _ in 0..4 {
    ticks = rng.below(one_of(edit rng, [3, 300, 4_000]))
    now += 250ms * ticks
    timeline = json.decode<Timeline>(json.encode(timeline))
    while timeline.ticks_due(now) > 0 { timeline.advance(now) }
    player.watch(ticks)
    expect timeline.game == player.game
    expect timeline.plan.done.map(done => Int(done.tick)) == player.ticks
    expect (timeline.plan.mode == :stuck) == player.has_given_up

    order = random_order(edit rng, player.game)
    expect timeline.give(order, now) == orders.give(edit player.game, order)
  }
}

test "left alone, any plan does what its forecast said, at the prices that were listed" (
  seed: u32,
) {
  set_time_limit(3m)
  var rng = random.new(seed)
  var timeline = random_plan(edit rng)
  is_under_way = rng.chance(0.5)
  if is_under_way {
    expect timeline.change_plan(:start, start)
    timeline.advance(start + 250ms * rng.below(200))
    _ = timeline.give(random_order(edit rng, timeline.game), timeline.as_of)
  }

  (forecast, draft) = (forecast_of(timeline), Draft(timeline.game, timeline.plan))
  was = copy timeline.game.stair.ledger
  expect is_under_way or timeline.change_plan(:start, start)
  for _ in 0..2_400 { timeline.advance(timeline.as_of + 250ms) }

  (now, said) = (timeline.game.stair.ledger, forecast.with_plan())
  expect (now.earned - was.earned, now.food_bill - was.food_bill) == (said.raised, said.food_bill)
  expect now.purse == said.purse and now.slate == said.owed
  for line in draft.lines {
    done = timeline.plan.done.first_where(past => past.item == line.item)
    expect done?.tick == forecast.tick_of(line.item)
    if done is some(past) { expect line.quote == past.quote() }
  }
}

test "random plans come to every kind of end" {
  set_time_limit(3m)
  var finished = 0, waiting = 0, stuck = 0, with_sales = 0
  for seed in 0..60 {
    var rng = random.new(seed)
    var timeline = random_plan(edit rng)
    expect timeline.change_plan(:start, start)
    timeline.advance(start + 5m)
    if timeline.plan.items.is_empty() and timeline.plan.done.size > 3 { finished += 1 }
    if timeline.plan.mode == :running { waiting += 1 }
    if timeline.plan.mode == :stuck { stuck += 1 }
    if timeline.plan.done.any(done => done.quote() == :pays(150)) { with_sales += 1 }
  }

  expect finished > 0 and waiting > 0 and stuck > 0 and with_sales > 0
}
