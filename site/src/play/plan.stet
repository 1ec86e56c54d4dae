// The steps that the player has drawn up, and how they're carried out.
import json { Json }
import ../rules/treasure { Count }
import ./game { Game, is_sound }
import ./orders { Order }
import ./step { Quote, Step }

pub const most_steps = 100

// Two steps may be alike, and the list shifts as it runs, so each is known by an id.
pub data Item { id: Int, step: Step }

pub type Done { pub readonly item: Item, pub readonly tick: Count, price: Int? }

// Saves hold just what left the purse, or none if the step was crossed off, and only this reads it.
pub fn Done.quote(self) -> Quote {
  match (@price, @item.step) {
    (some(crowns), _) => if crowns < 0 { :pays(-crowns) } else { :costs(crowns) }
    (none, :sell_hoist(_, _)) => :no_order(:nothing_to_sell)
    (none, _) => :no_order(:already_owned)
  }
}

// A plan that's stuck has paused itself, at a step that was impossible.
pub type Mode = paused | drafting | running | stuck

pub type Plan {
  pub readonly items: List<Item> = [],
  // These are the latest steps to have been carried out, oldest first. A whole plan's worth is
  // kept.
  pub readonly done: List<Done> = [],
  pub readonly mode: Mode = :paused,
}
  claim @items.size <= most_steps and @done.size <= most_steps
  // No step is listed twice, or is still listed once it's done.
  // allow(slow-guard): each list has at most a hundred steps
  claim every later, item in @items {
    every earlier in 0..later { @items[earlier].id != item.id }
  }
  // allow(slow-guard): each list has at most a hundred steps
  claim every item in @items {
    every past in @done { past.item.id != item.id }
  }

pub Item is Json
pub Done is Json
pub Mode is Json
pub Plan is Json

// This is all that the player can do to a plan. A step that's moved before none goes last.
pub type Change =
  | add(Step)
  | remove(id: Int)
  | move(id: Int, before: Int?)
  | begin_drafting
  | end_drafting
  | start
  | pause

// The player made the change while looking at `shown`, which another tab may since have changed to
// `plan`. Returns whether it would still do what she meant.
pub fn Change.is_as_meant(self, shown: Plan, plan: Plan) -> Bool {
  match self {
    :add(_) => plan.mode == :drafting
    :remove(id) | :move(id, _) => plan.items.all(item => item.id != id or shown.items.has(item))
    :start => plan.items == shown.items
    :begin_drafting | :end_drafting | :pause => true
  }
}

pub fn Plan.new() -> Plan { Plan {} }

// Returns false, and changes nothing, if the plan is full or a step that's named has gone.
pub fn Plan.apply(edit self, change: Change) -> Bool {
  claim result or identical(self, old self)
  claim @done == old @done
  claim if change is :move(_, _) { is_permutation(@items, old @items) }

  // Nothing but Start sets a plan running.
  claim if @mode == :running { old @mode == :running or change == :start }
  claim if change is :pause | :begin_drafting { @mode != :running }

  match change {
    :add(step) => return @add(step)
    :remove(id) => _ = @items.remove(@position(id) else return false)
    :move(id, before) => return @move(id, before)
    :begin_drafting => @mode = :drafting
    :end_drafting => if @mode == :drafting { @mode = :paused }
    :start => @mode = :running
    :pause => if @mode == :running { @mode = :paused }
  }

  true
}

// This is the game if the player gives each step's order herself, one after another.
spec fn by_hand(game: Game, items: [Item]) -> Game {
  if items.is_empty() { return game }
  step_by_hand(by_hand(game, items[..items.size - 1]), items[items.size - 1].step)
}

spec fn step_by_hand(game: Game, step: Step) -> Game {
  if step.standing(game) is :ready(order, _) { after_order(game, order) } else { game }
}

fn after_order(take game: Game, order: Order) -> Game {
  _ = orders.give(edit game, order)
  game
}

// If the plan is running, this carries out steps from the top until one can't be.
pub fn Plan.follow(edit self, edit game: Game) {
  spec listed = old @items
  claim @items.size <= listed.size and @items == listed[listed.size - @items.size..]
  claim game == by_hand(old game, listed[..listed.size - @items.size])
  claim old @mode == :running or (identical(self, old self) and identical(game, old game))
  claim if old @mode == :running and not @items.is_empty() { is_held_up(self, game) }
  claim keeps_record(old game, game)

  while @mode == :running {
    if not @take_step(edit game) { return }
  }
}

spec fn is_held_up(plan: Plan, game: Game) -> Bool {
  match plan.items.first()?.step.standing(game) {
    some(:waiting_for_crowns(_, _) | :waiting_for_landing(_) | :waiting_for_basket) =>
      plan.mode == :running
    some(:no_order(:impossible(_))) => plan.mode == :stuck
    else => false
  }
}

spec fn keeps_record(before: Game, after: Game) -> Bool {
  (after.ticks, after.statue_raised_at) == (before.ticks, before.statue_raised_at)
    and if is_sound(before) { is_sound(after) }
}

// Returns false if the top step can't be carried out.
fn Plan.take_step(edit self, edit game: Game) -> Bool {
  proved require @mode == :running
  claim if result {
    old @items.size > 0 and @items == (old @items)[1..] and @mode == :running
  }

  claim if result { game == step_by_hand(old game, (old @items)[0].step) }
  claim result or (@items == old @items and identical(game, old game))
  claim result or @items.is_empty() or is_held_up(self, game)
  claim keeps_record(old game, game)

  if @items.is_empty() {
    @mode = :paused
    return false
  }

  price: Int? = match @items[0].step.standing(game) {
    :ready(order, crowns) => {
      if not orders.give(edit game, order) { panic("an order that's affordable is carried out") }
      crowns
    }
    :no_order(:already_owned | :nothing_to_sell) => none
    :waiting_for_crowns(_, _) | :waiting_for_landing(_) | :waiting_for_basket => return false
    :no_order(:impossible(_)) => {
      @mode = :stuck
      return false
    }
  }

  if @done.size == most_steps { _ = @done.remove(0) }
  @done.push(Done { item: @items.remove(0), tick: game.ticks, price })
  true
}

fn Plan.add(edit self, step: Step) -> Bool {
  if step is :change_crew(team, later)
      and @items.last()?.step is some(:change_crew(last_team, earlier))
      and last_team == team {
    @items[@items.size - 1].step = :change_crew(team, earlier.followed_by(later))
    return true
  }

  if @items.size == most_steps { return false }
  var id = 0
  while @items.any(item => item.id == id) or @done.any(past => past.item.id == id) { id += 1 }
  @items.push(Item { id, step })
  true
}

fn Plan.move(edit self, id: Int, before: Int?) -> Bool {
  from = @position(id) else return false
  gap = if before is some(next) { @position(next) else return false } else { @items.size }
  item = @items.remove(from)
  @items.insert(if gap > from { gap - 1 } else { gap }, item)
  true
}

fn Plan.position(self, id: Int) -> Size? { @items.find_where(item => item.id == id) }
