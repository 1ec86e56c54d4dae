// The foreman finds what's holding the company back, and the ways to mend it.
import ../rules/places { Depth, daylight, hoard }
import ../rules/porter { Team }
import ../rules/treasure { Pile, Treasure }
import ./crew { Crew }
import ./game { Game }
import ./next_minute { NextMinute }
import ./orders { Order }
import ./routes { fed_landings, first_out_of_reach, first_unfed }

pub type Bottleneck =
  | empty_crew(Crew)
  | cut_off(Crew)
  | out_of_reach(Depth)
  | unfed_mule(Depth)
  | slow_kitchen
  | short_handed(Crew)
  | small_larder(Depth)
  | slow_hoist(Depth)
  | too_heavy(Treasure, Depth)
  | running_smoothly
  | nothing_left

// Returns the landing where it can be seen.
pub fn Bottleneck.depth(self) -> Depth? {
  match self {
    :empty_crew(crew) | :cut_off(crew) | :short_handed(crew) => crew.top
    :out_of_reach(depth) | :unfed_mule(depth) | :small_larder(depth) => depth
    :slow_hoist(depth) | :too_heavy(_, depth) => depth
    :slow_kitchen => daylight
    :running_smoothly | :nothing_left => none
  }
}

// The cheapest remedy comes first.
pub data Advice { bottleneck: Bottleneck, remedies: List<Order> }

pub fn advise(game: Game, next_minute: NextMinute) -> Advice {
  if game.is_cleared() { return advice_on(game, :nothing_left) }
  if broken_link(game, next_minute) is some(bottleneck) { return advice_on(game, bottleneck) }

  slow = advice_on(game, slowest_link(game, next_minute))
  heavy = advice_on(game, stuck_treasure(game) else return slow)
  if lowest_price(game, heavy) < lowest_price(game, slow) { heavy } else { slow }
}

pub fn advice_on(game: Game, bottleneck: Bottleneck) -> Advice {
  claim every order in result.remedies { order is not :sell_hoist(_, _) }

  // Each porter that he asks for goes to a crew that she isn't in already.
  claim every order in result.remedies {
    if order is :transfer_porter(from, to) { from != to }
  }

  possible = remedies(game, bottleneck).filter(order => orders.price(game, order) is not none)
  Advice { bottleneck, remedies: possible.sorted_by(order => orders.price(game, order) else 0) }
}

fn lowest_price(game: Game, advice: Advice) -> Int {
  advice.remedies.filter_map(order => orders.price(game, order)).min() else Int.max_value()
}

fn broken_link(game: Game, next_minute: NextMinute) -> Bottleneck? {
  is_fed = fed_landings(game)
  for crew in game.crews.sorted_by(crew => crew.top) {
    if not is_fed[crew.top] { return :cut_off(crew) }
    if game.headcount(crew.team) == 0 { return :empty_crew(crew) }
  }

  // It's time to go deeper when the coins in reach won't last half a minute.
  has_way = routes.ways_up(game, :gold)
  var in_reach = 0, beyond = 0
  for depth in 1..=hoard {
    landing = game.stair.landings[depth]
    coins = Pile { ..landing.pile.plus(landing.hoist.basket), statues: 0, thrones: 0 }
    if has_way[depth] { in_reach += coins.worth() } else { beyond += coins.worth() }
  }

  if beyond > 0 and 2 * in_reach <= next_minute.earned {
    :out_of_reach(try first_out_of_reach(game))
  } else {
    none
  }
}

// Everything passes through the links above it, so the highest one that's strained is to blame.
fn slowest_link(game: Game, next_minute: NextMinute) -> Bottleneck {
  for depth in daylight..hoard {
    crews = game.crews.filter(crew => crew.top == depth)
    hoist = next_minute.holdup(:hoist(depth + 1))
    if hoist == :no_food or crews.any(crew => next_minute.holdup(:crew(crew.team)) == :no_food) {
      if depth == daylight { return :slow_kitchen }
      return if first_unfed(game) == depth { :unfed_mule(depth) } else { :small_larder(depth) }
    }

    for crew in crews {
      if next_minute.holdup(:crew(crew.team)) == :no_hands { return :short_handed(crew) }
    }

    if hoist == :no_hands { return :slow_hoist(depth + 1) }
  }

  :running_smoothly
}

// Thrones and the statue can wait until the hoard has been reached.
fn stuck_treasure(game: Game) -> Bottleneck? {
  if game.deepest < hoard { return none }
  for kind in [Treasure.throne, Treasure.statue] {
    lowest = game.stair.landings.find_last_where(landing => {
      landing.pile.count(kind) + landing.hoist.basket.count(kind) > 0
    }) else continue

    if routes.ways_up(game, kind)[lowest] { continue }
    for depth in reverse 1..=lowest {
      if game.stair.landings[depth].hoist.winch.limit < kind.weight {
        return :too_heavy(kind, depth)
      }
    }

    // The hoists are strong enough, so one of their mules isn't being fed.
    return :unfed_mule(try first_unfed(game))
  }

  none
}

fn remedies(game: Game, bottleneck: Bottleneck) -> List<Order> {
  match bottleneck {
    :empty_crew(crew) => ways_to_staff(game, crew)
    :cut_off(crew) => ways_to_reach(game, first_unfed(game) else hoard) + [:disband_crew(crew.team)]
    :out_of_reach(depth) | :unfed_mule(depth) => ways_to_go_deeper(game, depth)
    :slow_kitchen => [:buy_kitchen, :buy_packs]
    :short_handed(crew) => ways_to_hurry(game, crew)
    :small_larder(depth) => [:build_camp(depth), :buy_boots]
    :slow_hoist(depth) | :too_heavy(_, depth) => [:build_hoist(depth)]
    :running_smoothly | :nothing_left => []
  }
}

// A crew's last porter is borrowed only if she'd be fed in the new crew, and isn't in her own.
fn ways_to_staff(game: Game, empty: Crew) -> List<Order> {
  is_fed = fed_landings(game)
  lenders = game.crews.filter(crew => {
    kept = if is_fed[empty.top] and not is_fed[crew.top] { 0 } else { 1 }
    crew.team != empty.team and game.headcount(crew.team) > kept
  })

  largest = lenders.max_by(crew => game.headcount(crew.team)) else return [:add_porter(empty.team)]
  [:add_porter(empty.team), :transfer_porter(largest.team, empty.team)]
}

fn ways_to_go_deeper(game: Game, depth: Depth) -> List<Order> {
  // A new crew would be cut off, unless food gets to the landing above first.
  ways = ways_to_reach(game, min(depth, first_unfed(game) else depth))
  if game.crews.size < Team.all.size { return ways }
  needless = game.crews.filter(crew => can_do_without(game, crew))
  smallest = needless.min_by(crew => game.headcount(crew.team)) else return ways
  ways + [:disband_crew(smallest.team)]
}

// Returns whether food would get as far down without the crew, and as much could come up.
fn can_do_without(game: Game, crew: Crew) -> Bool {
  without = Game { ..game, crews: game.crews.filter(other => other != crew) }
  first_unfed(without) == first_unfed(game)
    and Treasure.all.all(kind => routes.ways_up(without, kind) == routes.ways_up(game, kind))
}

fn ways_to_reach(game: Game, depth: Depth) -> List<Order> {
  var ways = List<Order>()
  if orders.new_crew(game, depth - 1) is some(crew) { ways.push(:form_crew(crew)) }

  above = game.crews.filter(crew => crew.top < depth)
  nearest = above.max_by(crew => crew.top) else return ways
  longer = Crew {
    ..nearest,
    bottom: max(nearest.bottom, depth),
    load: game.stair.pack.limit,
    cargo: :anything,
  }

  if longer == nearest or not longer.visits(depth) { return ways + [:buy_packs] }

  // Beyond two flights, a crew eats so much of its load that a new one is the better choice.
  ways.insert(if depth - longer.top <= 2 { 0 } else { ways.size }, :change_crew(longer))
  ways
}

fn ways_to_hurry(game: Game, crew: Crew) -> List<Order> {
  claim every order in result { order is not :sell_hoist(_, _) | :transfer_porter(_, _) }

  var ways: List<Order> = [
    :add_porter(crew.team),
    :buy_packs,
    :buy_boots,
    :build_camp(crew.reach()),
  ]
  for depth in crew.top + 1..=crew.reach() {
    // A hoist takes no food down, so it only helps where treasure is piling up.
    if game.stair.landings[depth].pile.sacks() > 4 * crew.load { ways.push(:build_hoist(depth)) }
  }

  ways
}
