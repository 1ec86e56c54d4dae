// What the company has done while the player was away.
import ../rules/treasure { Count }
import ./game { tick_time }
import ./plan { Done }
import ./sale { Sale }
import ./timeline { Timeline }

pub type Absence {
  // These are the game as she left it, and as she found it.
  pub readonly left: Timeline,
  pub readonly found: Timeline,
  pub readonly played: Duration,
  pub readonly unplayed: Duration,
  pub readonly earned: Count,
  pub readonly eaten: Count,
  pub readonly paid_for_food: Count,
  pub readonly steps: List<Done>,
  // These are the steps that sold nothing, and what they cost.
  pub readonly other_steps: Count,
  pub readonly spent_on_steps: Count,
  // She may have left a sale of her own waiting for its basket. It counts with the plan's sales.
  pub readonly sold_by_hand: Sale?,
  pub readonly sales: Count,
  pub readonly from_sales: Count,
  // Orders may have been given in another tab meanwhile. This is their cost, less any sales.
  pub readonly spent_elsewhere: Int,
  pub readonly change_in_purse: Int,
}
  claim @earned - @paid_for_food - @spent_on_steps + @from_sales - @spent_elsewhere
    == @change_in_purse

// Returns none if `current` didn't come from `left`, as when another tab has started over.
pub fn Absence.between(
  left: Timeline,
  current: Timeline,
  time: Moment,
  sold_by_hand: Sale? = none,
) -> Absence? {
  claim if result is some(absence) {
    absence.change_in_purse == current.game.stair.ledger.purse - left.game.stair.ledger.purse
  }

  played = current.as_of - left.as_of
  if played < 0s or played != tick_time * (current.game.ticks - left.game.ticks) { return none }

  (was, now) = (left.game.stair, current.game.stair)
  steps = current.plan.done.filter(done => not left.plan.done.has(done))
  quotes = steps.map(done => done.quote())
  planned_sales = quotes.count(quote => quote is :pays(_))
  spent_on_steps = quotes.sum(quote => quote.cost())
  from_sales = quotes.sum(quote => quote.proceeds()) + (sold_by_hand?.sum() else 0)
  billed = now.ledger.food_bill - was.ledger.food_bill
  Absence {
    left,
    found: current,
    played,
    unplayed: tick_time * max(current.ticks_due(time), 0),
    earned: try Count.of(now.ledger.earned - was.ledger.earned),
    eaten: try Count.of(now.eaten - was.eaten),
    paid_for_food: try Count.of(was.ledger.slate + billed - now.ledger.slate),
    steps,
    other_steps: steps.size - planned_sales,
    spent_on_steps,
    sold_by_hand,
    sales: planned_sales + if sold_by_hand is none { 0 } else { 1 },
    from_sales,
    spent_elsewhere: now.ledger.spent - was.ledger.spent - spent_on_steps + from_sales,
    change_in_purse: now.ledger.purse - was.ledger.purse,
  }
}
