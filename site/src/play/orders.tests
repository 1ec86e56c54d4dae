import json
import random
import ./crew { Cargo }
import ./game { ticks_a_minute }
import ./helpers { follow_foreman }
import ./ready_made { after_relay, finished_game, with_busy_windlass, with_crews }

test "each porter costs more than the last, and a spare one is free" {
  var game = Game()
  expect give(edit game, :add_porter(:foxes))
  expect (game.stair.ledger.purse, price(game, :add_porter(:foxes))) == (20, some(22))
  expect not give(edit game, :add_porter(:foxes))
  expect give(edit game, :release_porter(:foxes)) and give(edit game, :add_porter(:foxes))
  expect (game.stair.ledger.purse, game.headcount(:foxes), game.stair.porters.size) == (20, 4, 4)
}

// The claims take the price list from gear.stet, so its figures are written out here.
test "each improvement takes its listed price, one step at a time" {
  set_time_limit(2m)
  var game = with_crews(Team.all[..5].map(team => {
    Crew { team, top: 2 * Int(team), bottom: min(2 * Int(team) + 2, hoard), load: 6 }
  }))

  while game.stair.ledger.purse < 40_000 { game.run(ticks_a_minute) }

  price_list: List<(Order, List<Int>)> = [
    (:buy_packs, [180, 900, 3_500, 7_500]),
    (:buy_boots, [120, 1_200, 5_000]),
    (:buy_kitchen, [150, 600, 2_400, 6_000]),
    (:build_camp(4), [150, 1_750]),
    (:build_hoist(4), [300, 1_500, 8_000]),
  ]
  for (order, prices) in price_list {
    var paid = List<Int>(), purse = game.stair.ledger.purse
    while give(edit game, order) {
      paid.push(purse - game.stair.ledger.purse)
      purse = game.stair.ledger.purse
    }

    expect paid == prices
  }
}

test "nothing can be built on a landing until someone has been there" {
  var game = Game()
  expect price(game, :build_camp(1)) is none and price(game, :build_hoist(1)) is none
  game.run(ticks_a_minute)
  expect price(game, :build_camp(1)) == 60 and price(game, :build_hoist(1)) == 300
  expect price(game, :build_camp(2)) is none and price(game, :build_hoist(0)) is none
}

test "a team can't be formed twice, or overloaded" {
  var game = Game()
  herons = new_crew(game, 1) else panic("a team is free")
  expect give(edit game, :form_crew(herons)) and not give(edit game, :form_crew(herons))
  expect not give(edit game, :change_crew(Crew { ..herons, load: 7 }))
}

test "new packs are filled only by crews that filled the old ones" {
  var game = Game()
  expect give(edit game, :form_crew(Crew { team: :newts, top: 0, bottom: 1, load: 4 }))
  game.run(5 * ticks_a_minute)
  expect give(edit game, :buy_packs)
  expect game.crews.map(crew => crew.load) == [8, 4]
}

test "a change to a crew that's out of date keeps the settings that it didn't touch" {
  shown = Game()
  foxes = shown.crews[0]
  theirs = Crew { team: :foxes, top: 1, bottom: 3, load: 5, cargo: :coins }
  var game = Game()
  expect give(edit game, :change_crew(theirs))
  (wanted, meant) = each(
    (Crew { ..foxes, bottom: 2 }, Crew { ..theirs, top: 0, bottom: 2 }),
    (Crew { ..foxes, load: 3 }, Crew { ..theirs, load: 3 }),
    (Crew { ..foxes, cargo: :nothing }, Crew { ..theirs, cargo: :nothing }),
  )
  expect as_meant(:change_crew(wanted), shown, game) == Order.change_crew(meant)
}

fn winches(game: Game) -> List<Winch> { game.stair.landings.map(landing => landing.hoist.winch) }

test "a sale's whole sum goes to the purse and comes off what's spent, just once" {
  var game = after_relay()
  expect give(edit game, :build_hoist(1)) and give(edit game, :sell_hoist(1, :windlass))
  expect not give(edit game, :sell_hoist(1, :windlass))
  ledger = game.stair.ledger
  expect (ledger.purse, ledger.spent, ledger.earned, ledger.slate) == (1_366, 396, 3_020, 54)
}

test "a hoist is sold a grade at a time for half, and costs the full price to build again" {
  set_time_limit(2m)
  var game = finished_game()
  expect not give(edit game, :sell_hoist(9, :treadwheel))
  for (sold, crowns) in [(Winch.crane, 4_000), (Winch.treadwheel, 750), (Winch.windlass, 150)] {
    purse = game.stair.ledger.purse
    expect give(edit game, :sell_hoist(9, sold)) and game.stair.ledger.purse == purse + crowns
  }

  expect winches(game)[1..] == List.filled(8, Winch.crane) + [:unbuilt]
  sold_up = game.stair.ledger.purse
  while give(edit game, :build_hoist(9)) {}
  expect game.stair.ledger.purse == sold_up - 9_800
}

test "a windlass isn't sold until its basket has been emptied" {
  var game = with_busy_windlass()
  while not game.stair.landings[4].hoist.basket.is_empty() {
    expect not give(edit game, :sell_hoist(4, :windlass))
    game.tick()
  }

  expect give(edit game, :sell_hoist(4, :windlass))
}

test "a hoist that was never paid for can't take what's spent below nothing" {
  var game = Game()
  game.stair.improve_hoist(1, :windlass)
  expect not give(edit game, :sell_hoist(1, :windlass))
}

test "hoists at work are sold just when their loads fit, and the hoard can still be cleared" {
  set_time_limit(3m)
  var rng = random.new(each(0..3)), game = Game()
  var sold_laden = 0, refused = 0
  while sold_laden < 2 or refused < 2 {
    expect not game.is_cleared()
    follow_foreman(edit game)
    for depth in 1..=hoard {
      hoist = copy game.stair.landings[depth].hoist
      if not hoist.is_built() or rng.chance(0.7) { continue }
      fits = hoist.basket.weight() <= [0, 0, 12, 50][Int(hoist.winch)]
      expect give(edit game, :sell_hoist(depth, hoist.winch)) == fits
      if not fits { refused += 1 } else if not hoist.basket.is_empty() { sold_laden += 1 }
    }

    expect json.try_decode<Game>(json.encode(game)) == game
  }

  for _ in 0..60 { follow_foreman(edit game) }
  expect game.is_cleared()
}

type SmallLoad = Int where 3 <= it <= 8
type Shallow = Int where 0 <= it <= 3

data Whim {
  team: Team,
  top: Shallow,
  flights: Shallow,
  load: SmallLoad,
  cargo: Cargo,
  order: Order,
  ticks: u8,
}

fn indulge(edit game: Game, whim: Whim) {
  Whim { team, top, flights, load, cargo, order, ticks } = whim
  crew = Crew {
    team,
    top,
    bottom: top + 1 + flights,
    load: min(load, game.stair.pack.limit),
    cargo,
  }

  _ = give(edit game, :form_crew(crew)) or give(edit game, :change_crew(crew))
  _ = give(edit game, :add_porter(team))
  _ = give(edit game, order)
  game.run(ticks)
}

test "after any orders, everyone can be called back to daylight with empty hands" (
  whims: List<Whim>,
) {
  var game = Game()
  game.run(ticks_a_minute)
  for whim in whims[..min(whims.size, 30)] { indulge(edit game, whim) }
  expect json.try_decode<Game>(json.encode(game)) == game

  for team in Team.all { _ = give(edit game, :disband_crew(team)) }
  game.run(2 * ticks_a_minute)
  expect game.stair.porters.all(
    porter => porter.at == 0 and porter.to == 0 and porter.weight() == 0
  )
  expect game.stair.landings.all(landing => landing.put_by == 0)
}
