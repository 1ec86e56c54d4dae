import ../rules/porter { Job }
import ./ready_made { after_relay }

const second_flight = Stretch { top: 1, bottom: 2 }

test "a step names the gear that was on offer" {
  var game = Game()
  game.stair.improve_hoist(3, :windlass)
  offers: List<Order> = [:buy_packs, :buy_boots, :buy_kitchen, :build_camp(3), :build_hoist(3)]
  expect offers.filter_map(order => Step.for_order(order, game)) == [
    :buy(:packs(:baskets)),
    :buy(:boots(:clogs)),
    :buy(:kitchen(:bakehouse)),
    :buy(:camp(3, :tent)),
    :buy(:hoist(3, :treadwheel)),
  ]
}

test "gear is already owned if you have that or better, and is bought one grade at a time" {
  var game = Game()
  game.stair.improve_packs(:frames)
  expect Pack.all.map(pack => Step.buy(:packs(pack)).standing(game)) == [
    :no_order(:already_owned),
    :no_order(:already_owned),
    :no_order(:already_owned),
    :waiting_for_crowns(:buy_packs, 3_500),
    :no_order(:impossible(:needs_first(:packs(:yokes)))),
  ]
}

test "a building waits for its landing and then for crowns, unless it's impossible anyway" {
  var game = Game()
  camp = Step.buy(:camp(1, :tent))
  expect camp.standing(game) == :waiting_for_landing(1)
  expect Step.buy(:hoist(1, :treadwheel)).standing(game)
    == :no_order(:impossible(:needs_first(:hoist(1, :windlass))))
  game.run(20)
  expect camp.standing(game) == :waiting_for_crowns(:build_camp(1), 60)
  game.run(1000)
  expect camp.standing(game) == :ready(:build_camp(1), 60)
}

test "a crew step changes only the settings that were touched" {
  foxes = Game().crews[0]
  later = Crew { team: :foxes, top: 1, bottom: 3, load: 5, cargo: :coins }
  (wanted, meant) = each(
    (Crew { ..foxes, bottom: 2 }, Crew { ..later, top: 0, bottom: 2 }),
    (Crew { ..foxes, load: 3 }, Crew { ..later, load: 3 }),
    (Crew { ..foxes, cargo: :nothing }, Crew { ..later, cargo: :nothing }),
  )
  step = Step.for_order(:change_crew(wanted), Game()) else panic("a setting was touched")
  expect step.standing(Game { ..Game(), crews: [later] }) == :ready(:change_crew(meant), 0)
  expect Step.for_order(:change_crew(foxes), Game()) is none
}

test "a new crew fills the packs that there are by then" {
  var game = Game()
  game.stair.improve_packs(:frames)
  expect Step.form_crew(:herons, second_flight).standing(game)
    == :ready(:form_crew(Crew { team: :herons, top: 1, bottom: 2, load: 10 }), 0)
}

test "an impossible step says what's in its way" {
  var game = Game()
  game.crews.push(Crew { team: :herons, top: 1, bottom: 2, load: 6 })
  for _ in 3..60 { game.stair.hire(Job { team: :foxes }) }
  cases: List<(Step, Obstacle)> = [
    (:add_porter(:newts), :crew_gone(:newts)),
    (:add_porter(:herons), :village_hired),
    (:release_porter(:newts), :crew_gone(:newts)),
    (:release_porter(:herons), :crew_empty(:herons)),
    (:transfer_porter(:herons, :foxes), :crew_empty(:herons)),
    (:transfer_porter(:foxes, :newts), :crew_gone(:newts)),
    (:form_crew(:herons, second_flight), :crew_exists(:herons)),
    (:change_crew(:newts, Settings { load: 4 }), :crew_gone(:newts)),
    (:change_crew(:foxes, Settings { load: 7 }), :packs_too_small(7)),
    (:disband_crew(:newts), :crew_gone(:newts)),
    (:buy(:boots(:hobnails)), :needs_first(:boots(:clogs))),
    (:buy(:kitchen(:windmill)), :needs_first(:kitchen(:bakehouse))),
    (:buy(:camp(2, :canteen)), :needs_first(:camp(2, :tent))),
  ]
  for (step, obstacle) in cases {
    expect step.standing(game) == :no_order(:impossible(obstacle))
  }
}

test "a sale is crossed off if the hoist is smaller than it names, and impossible if it's bigger" {
  var game = after_relay()
  game.stair.improve_hoist(1, :treadwheel)
  sales = Winch.all[1..].map(sold => Step.sell_hoist(1, sold))
  expect sales[1].standing(game) == :no_order(:impossible(:never_paid_for))
  expect game.stair.spend(1_500)
  expect sales.map(sale => sale.standing(game)) == [
    :no_order(:impossible(:bigger_hoist(:treadwheel))),
    :ready(:sell_hoist(1, :treadwheel), -750),
    :no_order(:nothing_to_sell),
  ]
  expect Step.sell_hoist(9, :windlass).standing(game) == :no_order(:nothing_to_sell)
}
