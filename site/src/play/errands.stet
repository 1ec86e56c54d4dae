// Where a crew sends its next porter, and what holds up a crew or a hoist. Nobody sets out, and so
// nobody eats, unless there's work.
import ../rules/places { Depth }
import ../rules/porter { Job }
import ./crew { Crew }
import ./game { Game, is_only_hauling }
import ./relay

data Errand { depth: Depth, rations: Int }

// This is why a crew or a hoist isn't doing more.
pub type Holdup = no_work | no_food | no_hands

pub fn crew_holdup(game: Game, crew: Crew) -> Holdup {
  errand = next_errand(game, crew) else return :no_work
  if game.stair.landings[crew.top].larder < errand.rations { :no_food } else { :no_hands }
}

pub fn hoist_holdup(game: Game, depth: Depth) -> Holdup {
  landing = game.stair.landings[depth]
  if landing.hoist.needs_feeding() and game.stair.landings[depth - 1].larder == 0 {
    return :no_food
  }

  if landing.pile.sacks() >= landing.hoist.winch.limit { :no_hands } else { :no_work }
}

pub fn is_queuing_for_food(game: Game, crew: Crew) -> Bool {
  ready_porter(game, crew) is not none and crew_holdup(game, crew) == :no_food
}

pub fn send_next(edit game: Game, crew: Crew) {
  proved require game.crews.has(crew)
  claim is_only_hauling(old game, game)

  who = ready_porter(game, crew) else return
  if has_just_sent(game, crew) { return }
  errand = next_errand(game, crew) else return
  if game.stair.landings[crew.top].larder < errand.rations { return }

  game.stair.pack_rations(who, errand.rations)
  game.stair.set_job(who, Job { team: crew.team, errand: errand.depth })
  relay.walk(edit game, who, crew.top + 1)
}

// Porters leave a little apart, so that they don't tread on each other's heels.
fn has_just_sent(game: Game, crew: Crew) -> Bool {
  gap = min(12 / game.headcount(crew.team), 3)
  game.stair.porters.any(porter => {
    is_leaving = porter.job.team == crew.team and porter.at == crew.top and porter.to > crew.top
    is_leaving and porter.ticks - porter.ticks_left < gap
  })
}

fn ready_porter(game: Game, crew: Crew) -> Size? {
  game.stair.porters.find_where(porter => {
    is_at_post = porter.at == crew.top and porter.base == crew.top
    porter.job.team == crew.team and is_at_post and porter.ticks_left == 0 and porter.weight() == 0
  })
}

// Food comes first. A porter who takes it down brings treasure back anyway.
fn next_errand(game: Game, crew: Crew) -> Errand? {
  claim if result is some(errand) { errand.rations <= crew.load }

  if hungriest_landing(game, crew) is some(depth) { return Errand { depth, rations: crew.load } }
  for depth in crew.top + 1..=crew.reach() {
    if is_worth_a_trip(game, crew, depth) {
      return Errand { depth, rations: crew.round_trip_rations(depth) }
    }
  }

  none
}

fn hungriest_landing(game: Game, crew: Crew) -> Depth? {
  var hungriest: Depth? = none
  var least = Int.max_value()
  for depth in crew.top + 1..=crew.reach() {
    if not crew.can_stock(depth) { continue }
    if not game.keeps_food(depth) and not relay.is_stopover(game, depth) { continue }
    landing = game.stair.landings[depth]
    expected = landing.larder + rations_on_the_way(game, depth)
    if expected < min(least, landing.camp.larder) { (hungriest, least) = (depth, expected) }
  }

  hungriest
}

fn rations_on_the_way(game: Game, depth: Depth) -> Int {
  game.stair.porters.sum(porter => if porter.job.errand == depth {
    porter.surplus_at(depth)
  } else {
    0
  })
}

// Less than a full load is only fetched if no other porter and no hoist is coming for it.
fn is_worth_a_trip(game: Game, crew: Crew, depth: Depth) -> Bool {
  landing = game.stair.landings[depth]
  waiting = crew.liftable_weight(landing.pile, depth)
  if waiting == 0 { return false }
  coming = game.stair.porters.count(porter => porter.job.errand == depth)
  waiting >= (coming + 1) * crew.room(depth) or (coming == 0 and not landing.hoist.is_built())
}
