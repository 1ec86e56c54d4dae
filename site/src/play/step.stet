// A step is an order that's to be given later. The company may have changed by then, so it names
// the gear that it buys or sells, and holds only the settings that the player touched.
import json { Json }
import ../rules/gear { Boots, BuiltWinch, Camp, Kitchen, Pack, Winch }
import ../rules/places { Depth, daylight, hoard }
import ../rules/porter { Team }
import ../rules/treasure { Count, weight_of }
import ./crew { Crew, Load }
import ./game { Game }
import ./orders { Order, most_porters }
import ./settings { Settings, Stretch, stretch_of }

pub type Underground = Int where daylight < it <= hoard

pub type Gear =
  | packs(Pack)
  | boots(Boots)
  | kitchen(Kitchen)
  | camp(Underground, Camp)
  | hoist(Underground, Winch)

pub type Step =
  | add_porter(Team)
  | release_porter(Team)
  | transfer_porter(from: Team, to: Team)
  | form_crew(Team, Stretch)
  | change_crew(Team, Settings)
  | disband_crew(Team)
  | buy(Gear)
  | sell_hoist(Underground, BuiltWinch)

pub Gear is Json
pub Step is Json

// No amount of waiting clears one of these.
pub type Obstacle =
  | crew_gone(Team)
  | crew_exists(Team)
  | crew_empty(Team)
  | village_hired
  | packs_too_small(Load)
  | needs_first(Gear)
  | bigger_hoist(Winch)
  | never_paid_for

// This is why a step gives no order. It's crossed off, unless it's impossible.
pub type NoOrder = already_owned | nothing_to_sell | impossible(Obstacle)

// This is what a step would do to the purse, or has done. Only a sale pays.
pub type Quote = costs(Count) | pays(Count) | no_order(NoOrder)

pub fn Quote.cost(self) -> Count {
  if self is :costs(crowns) { crowns } else { 0 }
}

pub fn Quote.proceeds(self) -> Count {
  if self is :pays(crowns) { crowns } else { 0 }
}

// This is how a step stands in a game, if it's the next.
pub type Standing =
  | ready(Order, price: Int)
  | waiting_for_crowns(Order, price: Count)
  | waiting_for_landing(Depth)
  | waiting_for_basket
  | no_order(NoOrder)

// Returns the step for an order that's given while looking at `shown`, or none if it does nothing.
pub fn Step.for_order(order: Order, shown: Game) -> Step? {
  match order {
    :add_porter(team) => :add_porter(team)
    :release_porter(team) => :release_porter(team)
    :transfer_porter(from, to) => :transfer_porter(from, to)
    :form_crew(crew) => :form_crew(crew.team, stretch_of(crew))
    :change_crew(crew) => {
      was = try shown.crew(crew.team)
      if crew == was { none } else { :change_crew(crew.team, Settings.between(was, crew)) }
    }
    :disband_crew(team) => :disband_crew(team)
    :build_camp(depth) =>
      :buy(:camp(try Underground.of(depth), try shown.stair.landings[depth].camp.next()))
    :build_hoist(depth) =>
      :buy(:hoist(try Underground.of(depth), try shown.stair.landings[depth].hoist.winch.next()))
    :buy_packs => :buy(:packs(try shown.stair.pack.next()))
    :buy_boots => :buy(:boots(try shown.boots.next()))
    :buy_kitchen => :buy(:kitchen(try shown.kitchen.next()))
    :sell_hoist(depth, sold) => :sell_hoist(try Underground.of(depth), sold)
  }
}

pub fn Step.standing(self, game: Game) -> Standing {
  claim never panics
  claim (result == :no_order(:already_owned))
    == (self is :buy(gear) and has_that_or_better(game, gear))
  claim (result == :no_order(:nothing_to_sell))
    == (self is :sell_hoist(depth, sold)
      and game.stair.landings[depth].hoist.winch.limit < sold.limit)
  claim if self is :sell_hoist(depth, sold) {
    there = game.stair.landings[depth].hoist.winch
    if there.limit > sold.limit { result == :no_order(:impossible(:bigger_hoist(there))) }
  }

  claim if result is :ready(order, crowns) {
    orders.price(game, order) == crowns and crowns <= game.stair.ledger.purse
  }

  claim if result is :waiting_for_crowns(order, crowns) {
    orders.price(game, order) == crowns and crowns > game.stair.ledger.purse
  }

  claim if result is :waiting_for_landing(depth) { depth > game.deepest }
  claim if result == :waiting_for_basket {
    self is :sell_hoist(depth, sold)
      and weight_of(game.stair.landings[depth].hoist.basket) > Winch.all[Int(sold) - 1].limit
  }

  claim if result is :ready(order, _) { does_only_as_told(self, order, game) }

  order = @order(game) catch why { return :no_order(why) }
  if order is :build_camp(depth) | :build_hoist(depth) and depth > game.deepest {
    return :waiting_for_landing(depth)
  }

  price = orders.price(game, order) else panic("an order with no obstacle has a price")
  if price < -game.stair.ledger.spent { return :no_order(:impossible(:never_paid_for)) }
  if orders.waits_for_basket(game, order) { return :waiting_for_basket }
  if price <= game.stair.ledger.purse {
    :ready(order, price)
  } else {
    :waiting_for_crowns(order, price)
  }
}

spec fn has_that_or_better(game: Game, wanted: Gear) -> Bool {
  match wanted {
    :packs(pack) => game.stair.pack.limit >= pack.limit
    :boots(boots) => game.boots.time_percent <= boots.time_percent
    :kitchen(kitchen) => game.kitchen.rations_a_minute >= kitchen.rations_a_minute
    :camp(depth, camp) => game.stair.landings[depth].camp.larder >= camp.larder
    :hoist(depth, winch) => game.stair.landings[depth].hoist.winch.limit >= winch.limit
  }
}

// Says whether the order buys or sells no other gear than the step names, and touches no other
// crew or setting.
spec fn does_only_as_told(step: Step, order: Order, game: Game) -> Bool {
  landings = game.stair.landings
  match step {
    :add_porter(team) => order == :add_porter(team)
    :release_porter(team) => order == :release_porter(team)
    :transfer_porter(from, to) => order == :transfer_porter(from, to)
    :disband_crew(team) => order == :disband_crew(team)
    :form_crew(team, ends) => order is :form_crew(crew)
      and (crew.team, crew.top, crew.bottom) == (team, ends.top, ends.bottom)
    :change_crew(team, told) => order is :change_crew(now)
      and game.crew(team) is some(was)
      and now.team == team
      and now.top == (told.stretch?.top else was.top)
      and now.bottom == (told.stretch?.bottom else was.bottom)
      and now.load == (told.load else was.load)
      and now.cargo == (told.cargo else was.cargo)
    :buy(:packs(pack)) => order == :buy_packs and game.stair.pack.next() == pack
    :buy(:boots(boots)) => order == :buy_boots and game.boots.next() == boots
    :buy(:kitchen(kitchen)) => order == :buy_kitchen and game.kitchen.next() == kitchen
    :buy(:camp(depth, camp)) => order == :build_camp(depth) and landings[depth].camp.next() == camp
    :buy(:hoist(depth, winch)) =>
      order == :build_hoist(depth) and landings[depth].hoist.winch.next() == winch
    :sell_hoist(depth, sold) =>
      order == :sell_hoist(depth, sold) and landings[depth].hoist.winch == sold
  }
}

// Returns the order that would do the same by hand, however long it had to wait, or fails with
// why there's none.
pub fn Step.order(self, game: Game) -> Order {
  if self is :buy(gear) and gear.grades_ahead(game) <= 0 { fail NoOrder.already_owned }
  if self is :sell_hoist(depth, sold) and Gear.hoist(depth, sold).grades_ahead(game) > 0 {
    fail NoOrder.nothing_to_sell
  }

  @order_if_possible(game) catch obstacle { fail NoOrder.impossible(obstacle) }
}

fn Step.order_if_possible(self, game: Game) -> Order {
  match self {
    :add_porter(team) => {
      if game.crew(team) is none { fail Obstacle.crew_gone(team) }
      if game.headcount(none) == 0 and game.stair.porters.size >= most_porters {
        fail Obstacle.village_hired
      }

      :add_porter(team)
    }
    :release_porter(team) => {
      check_has_porters(game, team)
      :release_porter(team)
    }
    :transfer_porter(from, to) => {
      check_has_porters(game, from)
      if game.crew(to) is none { fail Obstacle.crew_gone(to) }
      :transfer_porter(from, to)
    }
    :form_crew(team, Stretch { top, bottom }) => {
      if game.crew(team) is not none { fail Obstacle.crew_exists(team) }
      :form_crew(Crew { team, top, bottom, load: game.stair.pack.limit })
    }
    :change_crew(team, touched) => {
      crew = touched.applied_to(game.crew(team) else fail Obstacle.crew_gone(team))
      if crew.load > game.stair.pack.limit { fail Obstacle.packs_too_small(crew.load) }
      :change_crew(crew)
    }
    :disband_crew(team) => {
      if game.crew(team) is none { fail Obstacle.crew_gone(team) }
      :disband_crew(team)
    }
    :buy(gear) => {
      if gear.grades_ahead(game) > 1 { fail Obstacle.needs_first(gear.grade_below()) }
      gear.order()
    }
    :sell_hoist(depth, sold) => {
      there = game.stair.landings[depth].hoist.winch
      if Int(there) > Int(sold) { fail Obstacle.bigger_hoist(there) }
      :sell_hoist(depth, sold)
    }
  }
}

fn check_has_porters(game: Game, team: Team) {
  if game.headcount(team) > 0 { return }
  fail if game.crew(team) is none { Obstacle.crew_gone(team) } else { Obstacle.crew_empty(team) }
}

// This is 1 for the gear that's on sale next, and 0 or less if the company has that or better.
fn Gear.grades_ahead(self, game: Game) -> Int {
  match self {
    :packs(pack) => Int(pack) - Int(game.stair.pack)
    :boots(boots) => Int(boots) - Int(game.boots)
    :kitchen(kitchen) => Int(kitchen) - Int(game.kitchen)
    :camp(depth, camp) => Int(camp) - Int(game.stair.landings[depth].camp)
    :hoist(depth, winch) => Int(winch) - Int(game.stair.landings[depth].hoist.winch)
  }
}

fn Gear.grade_below(self) -> Gear {
  match self {
    :packs(pack) => :packs(Pack.all[Int(pack) - 1])
    :boots(boots) => :boots(Boots.all[Int(boots) - 1])
    :kitchen(kitchen) => :kitchen(Kitchen.all[Int(kitchen) - 1])
    :camp(depth, camp) => :camp(depth, Camp.all[Int(camp) - 1])
    :hoist(depth, winch) => :hoist(depth, Winch.all[Int(winch) - 1])
  }
}

fn Gear.order(self) -> Order {
  match self {
    :packs(_) => :buy_packs
    :boots(_) => :buy_boots
    :kitchen(_) => :buy_kitchen
    :camp(depth, _) => :build_camp(depth)
    :hoist(depth, _) => :build_hoist(depth)
  }
}
