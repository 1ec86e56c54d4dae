// The stair and all that's on it. Only this file can move a porter, a ration or a coin, and each
// move is proved to keep the claims below. So whatever the crews are told to do, the rules hold.
import json { Json }
import ./gear { Camp, Pace, Pack, Winch }
import ./landing { Hoist, Landing, is_honest_winding, strength_in_ration }
import ./ledger { Ledger, is_shared_out, savings }
import ./places { Depth, daylight, first_pile, hoard, steps_in_flight }
import ./porter { Job, Porter }
import ./treasure { Count, Pile, Treasure, weight_of, worth_of }

const slowest_flight = Pace.trudging.flight_ticks
const first_landings = List.filled_by(hoard + 1, depth => Landing { pile: first_pile(depth) })

pub const all_treasure = treasure.total(first_landings.map(landing => landing.pile))

pub type Stair {
  pub readonly landings: List<Landing>,
  pub readonly porters: List<Porter> = [],
  pub readonly pack: Pack = :sacks,
  pub readonly ledger: Ledger = Ledger(),
  pub readonly baked: Count = 0,
  pub readonly eaten: Count = 0,
}
  claim @landings.size == hoard + 1
  claim every porter in @porters {
    porter.base <= porter.at and porter.base <= porter.to and (porter.to - porter.at).abs() <= 1
  }
  // A porter always has the food to finish her flight and climb back to her base.
  claim every porter in @porters {
    porter.rations >= (porter.to - porter.at).abs() + (porter.to - porter.base)
  }
  // Her base is daylight or has a ration put by for her, and so has each landing above it.
  claim every depth in 1..=hoard {
    @landings[depth].put_by == @porters.count(porter => porter.base >= depth)
  }
  // Every ration is stored, carried or eaten.
  claim @baked
    == @landings.sum(landing => landing.larder + landing.put_by)
      + @porters.sum(porter => porter.rations)
      + @eaten
  // The company has earned just what lies in daylight.
  claim @ledger.earned == worth_of(@landings[daylight].pile)
  // No treasure is ever lost or made.
  claim every kind in Treasure.all {
    all_treasure.count(kind)
      == @porters.sum(porter => porter.haul.count(kind))
        + @landings.sum(landing => landing.pile.count(kind) + landing.hoist.basket.count(kind))
  }
  // Nobody exceeds their carrying limit.
  claim every porter in @porters { porter.rations + weight_of(porter.haul) <= @pack.limit }
  claim every landing in @landings { weight_of(landing.hoist.basket) <= landing.hoist.winch.limit }
  // Nobody is busy for longer than the slowest flight, and no mule has a whole ration in hand.
  claim every porter in @porters { porter.ticks_left <= porter.ticks <= slowest_flight }
  claim every landing in @landings { landing.hoist.strength < strength_in_ration }
  // A porter only gets anywhere by walking, and on a flight she can't take or leave anything.
  claim every method except [arrive] {
    every who, before in old @porters {
      porter = @porters[who]
      porter.at == before.at
        and if before.at != before.to {
          (porter.to, porter.rations, porter.haul) == (before.to, before.rations, before.haul)
        }
    }
  }
  // Food and treasure change hands only in these moves, each of which says whose and where.
  claim every pub method except [bake, pack_rations, leave_rations, pick_up, put_down, work_hoist] {
    every depth, before in old @landings {
      (@landings[depth].larder, @landings[depth].pile) == (before.larder, before.pile)
    }
  }
  claim every pub method except [
    arrive,
    pack_rations,
    leave_rations,
    pick_up,
    put_down,
    lower_base,
    raise_base,
  ] {
    every who, before in old @porters {
      (@porters[who].rations, @porters[who].haul) == (before.rations, before.haul)
    }
  }
  // Only baking is billed, only spending is spent, and only a load or a refund adds to the purse.
  claim every method except [bake] {
    @baked == old @baked and @ledger.food_bill == old @ledger.food_bill
  }
  claim every method except [spend, refund] { @ledger.spent == old @ledger.spent }
  claim every pub method except [spend, refund, put_down, work_hoist] {
    @ledger.purse == old @ledger.purse
  }
  // A basket only moves when its hoist is worked, and only mules and walkers eat.
  claim every pub method except [work_hoist] {
    every depth, before in old @landings {
      Hoist { ..@landings[depth].hoist, winch: before.hoist.winch } == before.hoist
    }
  }
  claim every pub method except [arrive, work_hoist] { @eaten == old @eaten }
  // What has reached daylight stays there.
  claim every method {
    every kind: Treasure {
      @landings[daylight].pile.count(kind) >= old @landings[daylight].pile.count(kind)
    }
  }

pub Stair is Json

pub fn Stair.new() -> Stair { Stair { landings: first_landings } }

// Returns the stair as if that basket had never been filled. It's only for showing a draft.
pub fn as_if_unloaded(take stair: Stair, depth: Depth) -> Stair {
  require depth > daylight

  var landings = copy stair.landings
  edit landing = landings[depth]
  landing.pile = landing.pile.plus(landing.hoist.basket)
  landing.hoist.basket = Pile {}
  Stair { ..stair, landings }
}

pub fn Stair.rations_stored(self) -> Int {
  @landings.sum(landing => landing.larder + landing.put_by)
}

pub fn Stair.rations_carried(self) -> Int { @porters.sum(porter => porter.rations) }

// Returns false if the purse doesn't hold that much.
pub fn Stair.spend(edit self, crowns: Count) -> Bool {
  // Nothing is ever bought with treasure that's still underground.
  claim @ledger.spent + @ledger.purse <= savings + worth_of(@landings[daylight].pile)

  @ledger.spend(crowns)
}

pub fn Stair.refund(edit self, crowns: Count) {
  proved require crowns <= @ledger.spent

  @ledger.refund(crowns)
}

pub fn Stair.bake(edit self, rations: Count, price_each: Count) {
  claim @baked == old @baked + rations and only_changes(daylight, old @landings, @landings)
  claim @ledger.food_bill == old @ledger.food_bill + rations * price_each

  @landings[daylight].larder += rations
  @baked += rations
  @ledger.charge_for_food(rations * price_each)
}

pub fn Stair.hire(edit self, job: Job) { @porters.push(Porter { job }) }

pub fn Stair.improve_packs(edit self, pack: Pack) {
  if pack.limit > @pack.limit { @pack = pack }
}

pub fn Stair.improve_hoist(edit self, depth: Depth, winch: Winch) {
  edit hoist = @landings[depth].hoist
  if winch.limit > hoist.winch.limit { hoist.winch = winch }
}

pub fn Stair.reduce_hoist(edit self, depth: Depth, winch: Winch) {
  edit hoist = @landings[depth].hoist
  if winch.limit < hoist.winch.limit and not hoist.would_overload(winch) { hoist.winch = winch }
}

pub fn Stair.set_camp(edit self, depth: Depth, camp: Camp) { @landings[depth].camp = camp }

// From here on, `who` is a porter's position in `porters`.
pub fn Stair.set_job(edit self, who: Size, job: Job) { @porters[who].job = job }

pub fn Stair.keep_busy(edit self, who: Size, ticks: Count) {
  proved require ticks <= slowest_flight

  @porters[who].ticks = ticks
  @porters[who].ticks_left = ticks
}

pub fn Stair.pass_tick(edit self, who: Size) {
  if @porters[who].ticks_left > 0 { @porters[who].ticks_left -= 1 }
}

// One porter's move can't shift another, or reach into her pack.
spec fn only_moves(who: Size, before: [Porter], after: [Porter]) -> Bool {
  after.size == before.size
    and every other, porter in before { other == who or after[other] == porter }
}

// Starts her on a flight. Returns false, and leaves her standing, if she lacks the food to walk it
// and then get back to her base.
pub fn Stair.set_out(edit self, who: Size, to: Depth) -> Bool {
  // Nobody is ever refused the way back.
  spec before = old @porters[who]
  claim if before.at == before.to and before.base <= to and to == before.at - 1 { result }

  // Nobody turns round in the middle of a flight, which would save her its ration.
  claim if result { before.at == before.to and (to - before.at).abs() == 1 }
  claim if result { @porters[who].to == to } else { identical(self, old self) }

  porter = @porters[who]
  if porter.is_walking() or (to - porter.at).abs() != 1 or to < porter.base { return false }
  if porter.surplus_at(to) < 0 { return false }
  @porters[who].to = to
  true
}

// Ends her flight, on which she has eaten a ration.
pub fn Stair.arrive(edit self, who: Size) {
  claim @eaten - old @eaten == (@porters[who].at - old @porters[who].at).abs()
  claim @porters[who].at == old @porters[who].to
  claim only_moves(who, old @porters, @porters)

  porter = @porters[who]
  if not porter.is_walking() { return }
  @porters[who] = Porter { ..porter, at: porter.to, rations: porter.rations - 1 }
  @eaten += 1
}

// A porter can only take and leave things on the landing where she stands.
spec fn only_changes(depth: Depth, before: [Landing], after: [Landing]) -> Bool {
  after.size == before.size
    and every other, landing in before { other == depth or after[other] == landing }
}

// Tops up her rations to `wanted`, as far as the larder and her pack allow.
pub fn Stair.pack_rations(edit self, who: Size, wanted: Int) {
  claim only_changes(old @porters[who].at, old @landings, @landings)
  claim only_moves(who, old @porters, @porters)

  porter = @porters[who]
  room = @pack.limit - porter.weight()
  taken = min(min(wanted - porter.rations, room), @landings[porter.at].larder)
  if porter.is_walking() or taken <= 0 { return }
  @landings[porter.at].larder -= taken
  @porters[who].rations += taken
}

// Leaves in the larder all that she won't need to get back to her base.
pub fn Stair.leave_rations(edit self, who: Size) {
  claim only_changes(old @porters[who].at, old @landings, @landings)
  claim only_moves(who, old @porters, @porters)

  porter = @porters[who]
  if porter.is_walking() { return }
  surplus = porter.surplus_at(porter.at)
  @landings[porter.at].larder += surplus
  @porters[who].rations -= surplus
}

// Adds treasure to her pack until that weighs `load` or is full. What lies in daylight has been
// counted, and stays there.
pub fn Stair.pick_up(edit self, who: Size, load: Int, coins_only: Bool = false) {
  claim only_changes(old @porters[who].at, old @landings, @landings)
  claim only_moves(who, old @porters, @porters)

  porter = @porters[who]
  room = min(load, @pack.limit) - porter.weight()
  if porter.is_walking() or porter.at == daylight or room <= 0 { return }
  taken = @landings[porter.at].pile.remove_best(room, coins_only: coins_only)
  @porters[who].haul = porter.haul.plus(taken)
}

pub fn Stair.put_down(edit self, who: Size) {
  spec before = old @porters[who]
  spec is_in_daylight = before.at == daylight and before.to == daylight
  claim @ledger.earned - old @ledger.earned
    == if is_in_daylight { worth_of(before.haul) } else { 0 }
  claim only_changes(old @porters[who].at, old @landings, @landings)
  claim only_moves(who, old @porters, @porters)
  claim is_shared_out(@ledger.earned - old @ledger.earned, old @ledger, @ledger)

  porter = @porters[who]
  if porter.is_walking() { return }
  if porter.at == daylight { @ledger.earn(porter.haul.worth()) }
  @landings[porter.at].pile = @landings[porter.at].pile.plus(porter.haul)
  @porters[who].haul = Pile {}
}

// Moves her base down to where she stands. The ration that would have taken her back is put by.
pub fn Stair.lower_base(edit self, who: Size) {
  claim only_changes(old @porters[who].at, old @landings, @landings)
  claim only_moves(who, old @porters, @porters)

  porter = @porters[who]
  if porter.is_walking() or porter.at != porter.base + 1 { return }
  @landings[porter.at].put_by += 1
  @porters[who] = Porter { ..porter, base: porter.at, rations: porter.rations - 1 }
}

// Moves her base up a flight, and gives her the ration that was put by for the climb.
pub fn Stair.raise_base(edit self, who: Size) {
  claim only_changes(old @porters[who].at, old @landings, @landings)
  claim only_moves(who, old @porters, @porters)

  // Nobody is ever stranded at her base, however bare its larder is.
  spec before = old @porters[who]
  spec is_at_base = before.at == before.base and before.to == before.base
  claim if is_at_base
      and before.base > daylight
      and before.rations + weight_of(before.haul) < @pack.limit {
    @porters[who].base == before.base - 1
  }

  porter = @porters[who]
  if porter.is_walking() or porter.at != porter.base or porter.at == daylight { return }
  if porter.weight() == @pack.limit { return }
  @landings[porter.at].put_by -= 1
  @porters[who] = Porter { ..porter, base: porter.base - 1, rations: porter.rations + 1 }
}

// Works the hoist that lifts from `depth` for one tick.
pub fn Stair.work_hoist(edit self, depth: Depth) {
  require depth > daylight
  spec is_in_daylight = depth == 1 and old @landings[depth].hoist.height == steps_in_flight
  claim @ledger.earned - old @ledger.earned
    == if is_in_daylight { worth_of(old @landings[depth].hoist.basket) } else { 0 }
  claim is_shared_out(@ledger.earned - old @ledger.earned, old @ledger, @ledger)

  // The basket rises only on what its own mule has eaten, out of the larder above.
  spec below = old @landings[depth]
  spec above = old @landings[depth - 1]
  claim is_honest_winding(below.hoist, @landings[depth].hoist, @eaten - old @eaten)
  claim @landings[depth - 1].larder == above.larder - (@eaten - old @eaten)
  claim every other, before in old @landings {
    other == depth or @landings[other].hoist == before.hoist
  }

  claim every other, before in old @landings {
    other == depth - 1 or @landings[other].larder == before.larder
  }

  // Treasure only gets to another landing in a basket that has gone the whole way up.
  claim every other, before in old @landings {
    other == depth
      or @landings[other].pile == before.pile
      or (other == depth - 1 and below.hoist.height == 100)
  }

  // The basket is filled at the foot, and emptied at the head.
  spec is_ready = below.hoist.height == 0 and below.hoist.winch != :unbuilt
  claim if is_ready and below.pile.gold + below.pile.silver + below.pile.copper > 0 {
    weight_of(@landings[depth].hoist.basket) > 0
  }

  claim if below.hoist.height == 100 { weight_of(@landings[depth].hoist.basket) == 0 }

  // A mule that has food doesn't stop halfway.
  claim if weight_of(below.hoist.basket) > 0 and below.hoist.height < 100 and above.larder > 0 {
    @landings[depth].hoist.height > below.hoist.height
  }

  hoist = @landings[depth].hoist
  if hoist.basket.is_empty() {
    if hoist.height == 0 {
      @fill_basket(depth)
    } else {
      @landings[depth].hoist.height = hoist.next_height()
    }
  } else if hoist.height == steps_in_flight {
    @empty_basket(depth)
  } else {
    @wind_up(depth)
  }
}

fn Stair.fill_basket(edit self, depth: Depth) {
  proved require depth > daylight and @landings[depth].hoist.basket.is_empty()

  edit landing = @landings[depth]
  landing.hoist.basket = landing.pile.remove_best(landing.hoist.winch.limit)
}

// The mule eats from the landing above. If that larder is bare, the ratchet holds the basket.
fn Stair.wind_up(edit self, depth: Depth) {
  proved require depth > daylight

  hoist = @landings[depth].hoist
  if hoist.needs_feeding() {
    if @landings[depth - 1].larder == 0 { return }
    @landings[depth - 1].larder -= 1
    @eaten += 1
    @landings[depth].hoist.strength += strength_in_ration
  }

  @landings[depth].hoist.strength -= hoist.effort()
  @landings[depth].hoist.height = hoist.next_height()
}

fn Stair.empty_basket(edit self, depth: Depth) {
  proved require depth > daylight

  load = replace(edit @landings[depth].hoist.basket, Pile {})
  if depth - 1 == daylight { @ledger.earn(load.worth()) }
  @landings[depth - 1].pile = @landings[depth - 1].pile.plus(load)
}
