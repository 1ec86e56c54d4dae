// Everything that the player can do, and what it costs.
import ../rules/gear { BuiltWinch, Pack, Winch, left_by_sale, sale_sum }
import ../rules/landing { Landing }
import ../rules/places { Depth, daylight, hoard }
import ../rules/porter { Job, Porter, Team }
import ../rules/stair { Stair, as_if_unloaded }
import ../rules/treasure { Count, weight_of }
import ./crew { Crew }
import ./game { Game, first_porters, has_sound_crews, is_sound }
import ./settings { Settings }

pub const most_porters = 60

pub type Order =
  | add_porter(Team)
  | release_porter(Team)
  | transfer_porter(from: Team, to: Team)
  | form_crew(Crew)
  | change_crew(Crew)
  | disband_crew(Team)
  | build_camp(Depth)
  | build_hoist(Depth)
  | buy_packs
  | buy_boots
  | buy_kitchen
  // A sale names its hoist, so that giving it twice can't sell a second grade.
  | sell_hoist(Depth, BuiltWinch)

// Returns none if the order can't be carried out at any price. A sale's price is below zero.
pub fn price(game: Game, order: Order) -> Int? {
  claim if result is some(crowns) { (crowns < 0) == (order is :sell_hoist(_, _)) }

  match order {
    :add_porter(team) => if game.crew(team) is none { none } else { porter_price(game) }
    :release_porter(team) => free_if(game.headcount(team) > 0)
    :transfer_porter(from, to) => free_if(game.headcount(from) > 0 and game.crew(to) is not none)
    :form_crew(crew) => free_if(game.crew(crew.team) is none and fits_pack(game, crew))
    :change_crew(crew) => free_if(game.crew(crew.team) is not none and fits_pack(game, crew))
    :disband_crew(team) => free_if(game.crew(team) is not none)
    :build_camp(depth) => {
      // The timber has to be carried down too.
      camp = try game.stair.landings[depth].camp.next()
      if can_build_at(game, depth) { camp.price * (depth + 1) / 2 } else { none }
    }
    :build_hoist(depth) => {
      winch = try game.stair.landings[depth].hoist.winch.next()
      if can_build_at(game, depth) { winch.price } else { none }
    }
    :buy_packs => game.stair.pack.next()?.price
    :buy_boots => game.boots.next()?.price
    :buy_kitchen => game.kitchen.next()?.price
    :sell_hoist(depth, sold) => if game.stair.landings[depth].hoist.winch == sold {
      -sale_sum(sold)
    } else {
      none
    }
  }
}

// A sale can't give back more than has been spent, which only matters if a hoist was forged.
pub fn can_give(game: Game, order: Order) -> Bool {
  ledger = game.stair.ledger
  crowns = price(game, order) else return false
  -ledger.spent <= crowns <= ledger.purse and not waits_for_basket(game, order)
}

// No hoist may be overloaded, and no order moves a coin, so a heavy basket has to go up first.
pub fn waits_for_basket(game: Game, order: Order) -> Bool {
  order is :sell_hoist(depth, sold)
    and game.stair.landings[depth].hoist.would_overload(left_by_sale(sold))
}

// Adds up the listed price of each thing that the company has now, and didn't have before, less
// half the price of a hoist that it no longer has.
spec fn cost_of_gains(before: Game, after: Game) -> Int {
  (was, now) = (before.stair, after.stair)
  porter = if now.porters.size == was.porters.size { 0 } else { hiring_fee(now.porters.size) }
  packs = if now.pack == was.pack { 0 } else { now.pack.price }
  boots = if after.boots == before.boots { 0 } else { after.boots.price }
  kitchen = if after.kitchen == before.kitchen { 0 } else { after.kitchen.price }
  works = [0, 1, 2, 3, 4, 5, 6, 7, 8, 9].sum(
    depth => cost_of_works(depth, was.landings[depth], now.landings[depth])
  )
  porter + packs + boots + kitchen + works
}

spec fn cost_of_works(depth: Int, was: Landing, now: Landing) -> Int {
  camp = if now.camp == was.camp { 0 } else { now.camp.price * (depth + 1) / 2 }
  built = if Int(now.hoist.winch) > Int(was.hoist.winch) { now.hoist.winch.price } else { 0 }
  sold = if Int(now.hoist.winch) < Int(was.hoist.winch) { was.hoist.winch.price / 2 } else { 0 }
  camp + built - sold
}

// This is what selling every hoist would fetch, down to the last windlass.
spec fn worth_of_hoists(stair: Stair) -> Int {
  [0, 1, 2, 3, 4, 5, 6, 7, 8, 9].sum(depth => resale_value(stair.landings[depth].hoist.winch))
}

spec fn resale_value(winch: Winch) -> Int {
  match winch {
    :unbuilt => 0
    :windlass => 150
    :treadwheel => 150 + 750
    :crane => 150 + 750 + 4_000
  }
}

// The fourth porter is the first to be paid for.
spec fn hiring_fee(nth: Int) -> Int {
  if nth <= 4 { 20 } else { hiring_fee(nth - 1) * 11 / 10 }
}

// Says whether all the food and treasure is where it was, and nobody has been moved or lost.
spec fn moves_nothing(before: Stair, after: Stair) -> Bool {
  (after.baked, after.eaten) == (before.baked, before.eaten)
    and after.porters.size >= before.porters.size
    and every who, was in before.porters { Porter { ..after.porters[who], job: was.job } == was }
    and every depth in daylight..=hoard {
      (was, now) = (before.landings[depth], after.landings[depth])
      (now.larder, now.pile, now.hoist.basket) == (was.larder, was.pile, was.hoist.basket)
    }
}

// Says whether the company still has all its gear, but for one grade of a hoist that's sold.
spec fn loses_no_gear(before: Game, after: Game, order: Order) -> Bool {
  Int(after.boots) >= Int(before.boots)
    and Int(after.kitchen) >= Int(before.kitchen)
    and Int(after.stair.pack) >= Int(before.stair.pack)
    and every depth in daylight..=hoard {
      (was, now) = (before.stair.landings[depth], after.stair.landings[depth])
      grades_sold = if order is :sell_hoist(at, _) and at == depth { 1 } else { 0 }
      Int(now.camp) >= Int(was.camp) and Int(now.hoist.winch) >= Int(was.hoist.winch) - grades_sold
    }
}

// Returns false, and changes nothing, if the order is impossible, costs too much or has to wait.
pub fn give(edit game: Game, order: Order) -> Bool {
  spec before = old game.stair.ledger
  claim result
    == if order is :sell_hoist(depth, sold) {
      hoist = (old game).stair.landings[depth].hoist
      hoist.winch == sold
        and weight_of(hoist.basket) <= Winch.all[Int(sold) - 1].limit
        and sold.price / 2 <= before.spent
    } else {
      price(old game, order) is some(crowns) and crowns <= before.purse
    }

  claim result or identical(game, old game)

  // It takes the price on its button, and none of it goes on the slate.
  claim if result {
    price(old game, order) is some(crowns) and game.stair.ledger.purse == before.purse - crowns
  }

  claim game.stair.ledger.slate == before.slate
  claim (game.stair.ledger.earned, game.stair.ledger.food_bill) == (before.earned, before.food_bill)

  // A sale takes off just one grade, for half its price, and no run of orders can end with a gain.
  claim if result and order is :sell_hoist(depth, sold) {
    Int(game.stair.landings[depth].hoist.winch) == Int(sold) - 1
      and 2 * (game.stair.ledger.purse - before.purse) == sold.price
  }

  claim game.stair.ledger.purse + worth_of_hoists(game.stair)
    <= before.purse + worth_of_hoists(old game.stair)

  // Whatever `price` says, you pay for all that you get, and for nothing else.
  claim game.stair.ledger.purse == before.purse - cost_of_gains(old game, game)
  claim if is_sound(old game) { is_sound(game) }
  claim moves_nothing(old game.stair, game.stair) and loses_no_gear(old game, game, order)

  crowns = price(game, order) else return false
  if not can_give(game, order) { return false }
  if order is :sell_hoist(_, sold) {
    game.stair.refund(sale_sum(sold))
  } else {
    _ = game.stair.spend(crowns)
  }

  carry_out(edit game, order)
  true
}

// Returns the company as the order would leave it, with nothing paid. It's only for showing.
pub fn as_if_given(take game: Game, order: Order) -> Game {
  if order is :sell_hoist(depth, _) { game.stair = as_if_unloaded(game.stair, depth) }
  carry_out(edit game, order)
  game
}

// The player gave `order` while looking at `shown`, which another tab may since have changed to
// `game`. Returns an order that changes only what she did, or none if the price is now different.
pub fn as_meant(order: Order, shown: Game, game: Game) -> Order? {
  claim if result is some(meant) { price(game, meant) == price(shown, order) }
  claim if identical(shown, game) and price(game, order) is not none { result == order }

  meant = if order is :change_crew(wanted) {
    touched = Settings.between(try shown.crew(wanted.team), wanted)
    Order.change_crew(touched.applied_to(try game.crew(wanted.team)))
  } else {
    order
  }

  if price(game, meant) == price(shown, order) { meant } else { none }
}

// Returns a crew for the flight below `top`, or none if every team is at work.
pub fn new_crew(game: Game, top: Depth) -> Crew? {
  team = try Team.all.first_where(team => game.crew(team) is none)
  bottom = min(top + 1, hoard)
  Crew { team, top: bottom - 1, bottom, load: game.stair.pack.limit }
}

fn free_if(is_possible: Bool) -> Count? {
  if is_possible { 0 } else { none }
}

fn fits_pack(game: Game, crew: Crew) -> Bool { crew.load <= game.stair.pack.limit }

fn can_build_at(game: Game, depth: Depth) -> Bool { daylight < depth <= game.deepest }

// A spare porter costs nothing. Each new one costs a tenth more than the last.
fn porter_price(game: Game) -> Count? {
  spec hired = game.stair.porters.size
  claim if game.headcount(none) > 0 {
    result == 0
  } else if hired >= 60 {
    result is none
  } else {
    result is some(crowns) and crowns == hiring_fee(hired + 1)
  }

  if game.headcount(none) > 0 { return 0 }
  if game.stair.porters.size >= most_porters { return none }
  var crowns = 20
  for earlier in first_porters..game.stair.porters.size {
    invariant crowns == hiring_fee(earlier + 1) and crowns >= 0

    crowns += crowns / 10
  }

  crowns
}

fn carry_out(edit game: Game, order: Order) {
  claim moves_nothing(old game.stair, game.stair)
  claim loses_no_gear(old game, game, order)
  claim if price(old game, order) is some(crowns) and not waits_for_basket(old game, order) {
    cost_of_gains(old game, game) == crowns
  }

  claim if price(old game, order) is some(crowns) and not waits_for_basket(old game, order) {
    worth_of_hoists(game.stair) <= worth_of_hoists(old game.stair) + crowns
  }

  claim if price(old game, order) is not none and has_sound_crews(old game) {
    has_sound_crews(game)
  }

  match order {
    :add_porter(team) => if not reassign_one(edit game, none, team) {
      game.stair.hire(Job { team })
    }
    :release_porter(team) => _ = reassign_one(edit game, team, none)
    :transfer_porter(from, to) => _ = reassign_one(edit game, from, to)
    :form_crew(crew) => game.crews.push(crew)
    :change_crew(changed) => for edit crew in game.crews {
      if crew.team == changed.team { crew = changed }
    }
    :disband_crew(team) => {
      while reassign_one(edit game, team, none) {}
      game.crews.retain(crew => crew.team != team)
    }
    :build_camp(depth) => if game.stair.landings[depth].camp.next() is some(camp) {
      game.stair.set_camp(depth, camp)
    }
    :build_hoist(depth) => if game.stair.landings[depth].hoist.winch.next() is some(winch) {
      game.stair.improve_hoist(depth, winch)
    }
    :buy_packs => if game.stair.pack.next() is some(pack) { hand_out(edit game, pack) }
    :buy_boots => if game.boots.next() is some(boots) { game.boots = boots }
    :buy_kitchen => if game.kitchen.next() is some(kitchen) { game.kitchen = kitchen }
    :sell_hoist(depth, sold) => if game.stair.landings[depth].hoist.winch == sold {
      game.stair.reduce_hoist(depth, left_by_sale(sold))
    }
  }
}

// She finishes the trip that she's on first. Returns false if there's nobody to move.
fn reassign_one(edit game: Game, from: Team?, to: Team?) -> Bool {
  who = game.stair.porters.find_last_where(porter => porter.job.team == from) else return false
  game.stair.set_job(who, Job { ..game.stair.porters[who].job, team: to })
  true
}

// A crew that filled its old packs fills the new ones.
fn hand_out(edit game: Game, pack: Pack) {
  for edit crew in game.crews {
    if crew.load == game.stair.pack.limit { crew.load = pack.limit }
  }

  game.stair.improve_packs(pack)
}
