import random
import ../rules/porter { Job }
import ../rules/stair { all_treasure }
import ./crew { Cargo }
import ./game { ticks_a_minute }
import ./helpers { follow_foreman, one_of }
import ./ready_made { tangled_game, with_crews }
import ./revision { Revision }

const foxes = Crew { team: :foxes, top: 0, bottom: 2, load: 6 }

fn advice_for(game: Game) -> Advice { advise(game, NextMinute(game)) }

test "the first bottleneck is hands, and the cheapest remedy is a porter" {
  advice = advice_for(Game())
  expect advice.bottleneck is :short_handed(_)
  expect advice.remedies == [:add_porter(:foxes), :buy_boots, :buy_packs]
}

test "with many more hands, it's the kitchen" {
  var game = with_crews([foxes])
  for _ in 0..12 { game.stair.hire(Job { team: :foxes }) }
  expect advice_for(game).bottleneck == :slow_kitchen
}

test "when a landing is bare, the crew is sent a flight deeper" {
  var game = Game()
  game.run(3 * ticks_a_minute)
  advice = advice_for(game)
  expect advice.bottleneck == :out_of_reach(2) and advice.remedies[0] == :change_crew(foxes)
}

test "a gap in the relay is filled from its top" {
  newts = Crew { team: :newts, top: 4, bottom: 5, load: 6 }
  advice = advice_for(with_crews([foxes, newts]))
  expect advice.bottleneck == :cut_off(newts)
  expect advice.remedies[0] == :form_crew(Crew { team: :herons, top: 2, bottom: 3, load: 6 })
}

test "when all six crews are out of reach of food, one can be disbanded to start again" {
  crews = Team.all.map(team => Crew { team, top: 3, bottom: 4, load: 6 })
  expect advice_for(with_crews(crews)).remedies == [:disband_crew(:foxes)]
}

test "a company with no crews is told to form one" {
  expect advice_for(with_crews([])).remedies == [:form_crew(Crew { ..foxes, bottom: 1 })]
}

test "taking the foreman's advice clears the hoard in an hour, and food eats most of the profit" {
  set_time_limit(2m)
  var game = Game()
  for _ in 0..60 { follow_foreman(edit game) }
  expect game.is_cleared() and game.statue_raised_at is not none
  expect game.stair.ledger.food_bill * 2 > game.stair.ledger.earned
  expect advice_for(game) == Advice { bottleneck: :nothing_left, remedies: [] }
}

test "the quarter that the baker leaves buys everything, so the statue can't be priced out" {
  set_time_limit(2m)
  var game = Game()
  while not game.is_cleared() { follow_foreman(edit game) }

  var wishes: List<Order> = [:add_porter(:foxes), :buy_packs, :buy_boots, :buy_kitchen]
  for depth in 1..=hoard { wishes.extend([:build_camp(depth), :build_hoist(depth)]) }
  for wish in wishes {
    while orders.give(edit game, wish) {}
    expect orders.price(game, wish) is none
  }

  expect game.stair.ledger.spent * 4 <= Pile { ..all_treasure, statues: 0 }.worth()
}

// All but the last of these crews work the first flight. That one can fetch from the fourth
// landing, but has no food to leave there. They've run out of work, and the purse is empty.
fn stalled_company(crews: Size) -> Game {
  var game = with_crews(Team.all[..crews].map(team => Crew { ..foxes, team, bottom: 1 }))
  game.crews[crews - 1] = Crew { ..game.crews[crews - 1], top: 1, bottom: 4 }
  game.run(60 * ticks_a_minute)
  expect game.deepest == 4 and game.stair.spend(game.stair.ledger.purse)
  game
}

test "he doesn't form a crew where no food reaches, only to disband it again" {
  var game = stalled_company(5)
  for _ in 0..5 { follow_foreman(edit game) }
  expect game.deepest > 4
}

test "with six crews and no money, he finds one that can be sent deeper" {
  var game = stalled_company(6)
  for _ in 0..5 { follow_foreman(edit game) }
  expect game.deepest > 4
}

test "with no money, he borrows the last porter of a crew that no food reaches" {
  var game = with_crews([])
  for team in Team.all[..3] {
    game.crews.push(Crew { team, top: 5, bottom: 6, load: 6 })
    game.stair.hire(Job { team })
  }

  expect game.stair.spend(40)
  follow_foreman(edit game)
  expect game.stair.ledger.earned > 0
}

test "he doesn't ask for a porter to be hired for a crew that no food reaches" {
  var game = with_crews([])
  game.crews.push(Crew { team: :newts, top: 4, bottom: 5, load: 6 })
  expect advice_for(game).remedies
    == [:form_crew(Crew { ..foxes, bottom: 1 }), :disband_crew(:newts)]
}

// Returns a young company with too many crews, which crowd the top or are cut off below it.
fn muddled_company(edit rng: random.Rng) -> Game {
  var game = with_crews([])
  for team in Team.all[..3 + rng.below(4)] {
    top = rng.below(if rng.chance(0.7) { 2 } else { 7 })
    cargo = Cargo.all[rng.below(3)]
    game.crews.push(Crew {
      team,
      top,
      bottom: top + 1 + rng.below(3),
      load: 3 + rng.below(4),
      cargo,
    })

    for _ in 0..rng.below(3) { game.stair.hire(Job { team }) }
  }

  game
}

test "from any muddle, he never goes in a circle, and gets six porters six flights down for free" (
  seed: u32,
) {
  set_time_limit(2m)
  var rng = random.new(seed)
  var game = muddled_company(edit rng)
  var tried = List<List<(Crew, Int)>>()
  while not routes.ways_up(game, :gold)[6] {
    expect game.stair.spend(game.stair.ledger.purse)
    if advice_for(game).remedies.first() is some(order) and orders.give(edit game, order) {
      company = game.crews.map(crew => (crew, game.headcount(crew.team)))
      expect not tried.has(company)
      tried.push(company)
      continue
    }

    before = copy game.stair
    game.run(10 * ticks_a_minute)
    if game.stair == before { break }
  }

  expect routes.ways_up(game, :gold)[6] or game.stair.porters.size < 6
}

// Returns a game, and one of the things that he could complain of in it.
pub fn random_complaint(edit rng: random.Rng) -> (Game, Bottleneck) {
  game = if rng.chance(0.5) { muddled_company(edit rng) } else { tangled_game(edit rng) }
  var complaints = [advice_for(game).bottleneck].list()
  if first_unfed(game) is some(depth) { complaints.push(:unfed_mule(depth)) }
  if routes.ways_up(game, :gold).find(false) is some(depth) {
    complaints.push(:out_of_reach(depth))
  }

  if stuck_treasure(Game { ..game, deepest: hoard }) is some(heavy) { complaints.push(heavy) }
  (game, one_of(edit rng, complaints))
}

test "by hand too, whichever remedies you press, he never goes in a circle" (seed: u32) {
  set_time_limit(2m)
  var rng = random.new(seed)
  var game = random_complaint(edit rng).0, seen = List<Game>()
  loop {
    expect not seen.has(game)
    seen.push(game)

    advice = advice_for(game)

    // He never complains of something that's mended, or that a revision would answer otherwise.
    expect Revision.for_company(game, advice.bottleneck) == Revision { remedies: advice.remedies }
    affordable = advice.remedies.filter(order => orders.can_give(game, order))
    if affordable.is_empty() { break }
    expect orders.give(edit game, one_of(edit rng, affordable))
  }
}
