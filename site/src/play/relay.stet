// What a porter does next. This only proposes moves, and the stair refuses any that break a rule.
import ../rules/gear
import ../rules/places { Depth, daylight, hoard }
import ../rules/porter { Job, Porter }
import ./game { Game, burden, is_only_hauling }

pub fn move_porter(edit game: Game, who: Size) {
  claim is_only_hauling(old game, game)

  game.stair.pass_tick(who)
  if game.stair.porters[who].ticks_left > 0 { return }
  if game.stair.porters[who].is_walking() { finish_flight(edit game, who) }
  if game.stair.porters[who].ticks_left == 0 { carry_on(edit game, who) }
}

pub fn walk(edit game: Game, who: Size, to: Depth) {
  claim is_only_hauling(old game, game)

  if not game.stair.set_out(who, to) { return }
  weight = game.stair.porters[who].weight()
  game.stair.keep_busy(who, gear.flight_ticks(weight, game.stair.pack, game.boots))
}

// Returns whether someone has stopped there for food, on her way down to her post.
pub fn is_stopover(game: Game, depth: Depth) -> Bool {
  require depth > daylight

  // Usually nobody is based there, which the rations put by show without a search.
  landings = game.stair.landings
  if depth == hoard or landings[depth].put_by == landings[depth + 1].put_by { return false }

  game.stair.porters.any(porter => {
    porter.base == depth and porter.to == depth and post(game, porter) > depth
  })
}

// Returns the landing that she ought to be working from. Spare porters wait in daylight.
fn post(game: Game, porter: Porter) -> Depth { game.crew(porter.job.team)?.top else daylight }

fn finish_flight(edit game: Game, who: Size) {
  claim is_only_hauling(old game, game)

  game.stair.arrive(who)
  porter = game.stair.porters[who]
  game.deepest = max(game.deepest, porter.at)

  if porter.job.errand == porter.at {
    game.stair.set_job(who, Job { team: porter.job.team })
    game.stair.leave_rations(who)
    pick_up(edit game, who)
    game.stair.keep_busy(who, game.rest_ticks(porter.at))
  } else if porter.at == porter.base {
    game.stair.keep_busy(who, game.rest_ticks(porter.at))
    unpack(edit game, who)
  }
}

fn carry_on(edit game: Game, who: Size) {
  proved require who < game.stair.porters.size
    and game.stair.porters[who].at == game.stair.porters[who].to
  claim is_only_hauling(old game, game)

  porter = game.stair.porters[who]
  if porter.job.errand is some(errand) {
    if errand > porter.at and porter.surplus_at(errand) >= 0 {
      return walk(edit game, who, porter.at + 1)
    }

    // A damaged save may send her further than her food goes.
    game.stair.set_job(who, Job { team: porter.job.team })
  }

  her_post = post(game, porter)
  if porter.at == porter.base + 1 and porter.at <= her_post {
    game.stair.lower_base(who)
    unpack(edit game, who)
  } else if porter.at > porter.base {
    pick_up(edit game, who)
    return walk(edit game, who, porter.at - 1)
  } else if porter.weight() > 0 {
    // She unpacks as she gets to her base, unless a damaged save has put her there.
    unpack(edit game, who)
  }

  prove is_only_hauling(old game, game)
  if her_post > porter.at { move_down(edit game, who) }
  if her_post < porter.at { move_up(edit game, who) }
}

// She goes down to her post one larder at a time, and waits at each for the food to reach the next.
// If that's more than her load, she stops on the way, where the crew that stocks it will feed her.
fn move_down(edit game: Game, who: Size) {
  proved require who < game.stair.porters.size and burden(game.stair.porters[who]) == 0
  claim is_only_hauling(old game, game)

  crew = game.crew(game.stair.porters[who].job.team) else return
  at = game.stair.porters[who].at
  var last_larder = at, next_larder = at + 1
  while not game.keeps_food(last_larder) { last_larder -= 1 }
  while next_larder < crew.top and not game.keeps_food(next_larder) { next_larder += 1 }

  // For each flight, she eats one ration and puts one by.
  stops_on_the_way = 2 * (next_larder - last_larder) > crew.load and is_supplied(game, next_larder)
  needed = if stops_on_the_way { 2 } else { 2 * (next_larder - at) }
  if needed <= min(game.stair.landings[at].larder, crew.load) {
    game.stair.pack_rations(who, needed)
    walk(edit game, who, at + 1)
  } else if at > last_larder and not stops_on_the_way {
    move_up(edit game, who)
  }
}

fn is_supplied(game: Game, depth: Depth) -> Bool {
  game.crews.any(crew => crew.can_stock(depth) and game.headcount(crew.team) > 0)
}

fn move_up(edit game: Game, who: Size) {
  proved require who < game.stair.porters.size and burden(game.stair.porters[who]) == 0
  claim is_only_hauling(old game, game)

  game.stair.raise_base(who)
  walk(edit game, who, game.stair.porters[who].base)
}

fn pick_up(edit game: Game, who: Size) {
  claim is_only_hauling(old game, game)

  crew = game.crew(game.stair.porters[who].job.team) else return
  if crew.cargo != :nothing {
    game.stair.pick_up(who, crew.load, coins_only: crew.cargo == :coins)
  }
}

fn unpack(edit game: Game, who: Size) {
  claim is_only_hauling(old game, game)

  game.stair.put_down(who)
  game.stair.leave_rations(who)
}
