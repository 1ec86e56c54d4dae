// What the company has done while the player was away.
import ../rules/treasure { Count }
import ./game { tick_time }
import ./timeline { Timeline }

pub type Absence {
  // This is the game as she left it.
  pub readonly left: Timeline,
  pub readonly played: Duration,
  pub readonly unplayed: Duration,
  pub readonly earned: Count,
  pub readonly eaten: Count,
  pub readonly kept: Count,
}

// Returns none if `current` didn't come from `left`, as when another tab has started over.
pub fn Absence.between(left: Timeline, current: Timeline, time: Moment) -> Absence? {
  played = current.as_of - left.as_of
  if played < 0s or played != tick_time * (current.game.ticks - left.game.ticks) { return none }

  (was, now) = (left.game.stair, current.game.stair)
  Absence {
    left,
    played,
    unplayed: tick_time * max(current.ticks_due(time), 0),
    earned: try Count.of(now.ledger.earned - was.ledger.earned),
    eaten: try Count.of(now.eaten - was.eaten),
    kept: try Count.of(now.ledger.purse + now.ledger.spent - was.ledger.purse - was.ledger.spent),
  }
}
