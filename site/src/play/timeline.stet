// A game and its plan, tied to the clock. This is what gets saved.
import json { Json }
import ./game { Game, is_sound, tick_time, ticks_a_minute }
import ./orders { Order }
import ./plan { Change, Plan }
import ./sale { Sale }

// A long absence is played in slices of this many ticks, so that the page can draw between them.
const slice = 5 * ticks_a_minute

// That's over 20,000 years. Only a damaged save has more, which could overflow the kitchen's sums.
const most_ticks = 3_000_000_000_000

pub type Ending = statue_raised | all_raised

// A save that breaks one of these claims isn't read.
pub type Timeline {
  pub readonly game: Game,
  pub readonly as_of: Moment,
  ending_seen: Ending? = none,
  pub readonly plan: Plan = Plan(),
} where game.ticks <= most_ticks
  claim is_sound(@game)
  claim @ending_seen is none or @game.statue_raised_at is not none

pub Ending is Json
pub Timeline is Json

pub fn Timeline.new(game: Game, as_of: Moment) -> Timeline {
  proved require is_sound(game)

  Timeline { game, as_of }
}

// Returns false if the order is refused, as every one is while a plan is being drafted.
pub fn Timeline.give(edit self, order: Order, now: Moment) -> Bool {
  // An order never reaches back to a tick that was due before it was given.
  spec is_up_to_date = now - old @as_of < tick_time
  spec is_drafting = old @plan.mode == :drafting
  claim result == (is_up_to_date and not is_drafting and orders.can_give(old @game, order))
  claim result or identical(self, old self)

  @ticks_due(now) <= 0 and @plan.mode != :drafting and orders.give(edit @game, order)
}

// Returns false if the change is refused. Like an order, it can't reach back in time.
pub fn Timeline.change_plan(edit self, change: Change, now: Moment) -> Bool {
  claim change == :start or identical(@game, old @game)
  claim @as_of == old @as_of and @ending_seen == old @ending_seen
  claim if result { now - old @as_of < tick_time } else { identical(self, old self) }

  if @ticks_due(now) > 0 or not @plan.apply(change) { return false }
  if change == :start { @plan.follow(edit @game) }
  true
}

// Returns the ending that the game has come to, unless the player has seen it already.
pub fn Timeline.new_ending(self) -> Ending? {
  if @game.statue_raised_at is none { return none }
  ending = if @game.is_cleared() { Ending.all_raised } else { Ending.statue_raised }
  if @ending_seen == ending { none } else { ending }
}

pub fn Timeline.mark_seen(edit self, ending: Ending) {
  if @new_ending() == ending { @ending_seen = ending }
}

pub fn Timeline.ticks_due(self, now: Moment) -> Int { (now - @as_of).ms() / tick_time.ms() }

fn Timeline.is_due(self, sale: Sale?) -> Bool { sale is some(waiting) and waiting.is_due(@game) }

// Plays up to `now`, or for one slice if that's less. A busy basket is only empty for a moment, so
// this stops on the tick that `sale` is due.
pub fn Timeline.advance(edit self, now: Moment, sale: Sale? = none) {
  claim if (old self).is_due(sale) { identical(@game, old @game) }

  // If the clock was put back, the game carries on and doesn't wait for it.
  @as_of = min(@as_of, now)
  due = @ticks_due(now)
  if due <= slice { return @play(due, sale) }

  before = copy @game.stair
  steps_left = @plan.items.size
  @play(slice, sale)
  if @is_due(sale) { return }

  // If everyone has run out of work, the rest of the time would change nothing.
  if @game.stair == before and @plan.items.size == steps_left { @skip_to(now) }
}

// Lets the time up to `now` go by with no work done, and no step carried out.
pub fn Timeline.skip_to(edit self, now: Moment) {
  claim identical(@plan, old @plan) and identical(@game.stair, old @game.stair)

  due = @ticks_due(now)
  if due <= 0 { return }
  @game.ticks += due
  @as_of += tick_time * due
}

fn Timeline.play(edit self, ticks: Int, sale: Sale?) {
  var played = 0
  while played < ticks and not @is_due(sale) {
    @game.tick()
    @plan.follow(edit @game)
    played += 1
  }

  @as_of += tick_time * played
}
