// A game, tied to the clock. This is what gets saved.
import json { Json }
import ./game { Game, tick_time, ticks_a_minute }

// A long absence is played in slices of this many ticks, so that the page can draw between them.
const slice = 5 * ticks_a_minute

pub type Ending = statue_raised | all_raised

pub data Timeline { game: Game, as_of: Moment, ending_seen: Ending? = none }

pub Ending is Json
pub Timeline is Json

// Returns the ending that the game has come to, unless the player has seen it already.
pub fn Timeline.new_ending(self) -> Ending? {
  if @game.statue_raised_at is none { return none }
  ending = if @game.is_cleared() { Ending.all_raised } else { Ending.statue_raised }
  if @ending_seen == ending { none } else { ending }
}

pub fn Timeline.ticks_due(self, now: Moment) -> Int { (now - @as_of).ms() / tick_time.ms() }

// Plays up to `now`, or for one slice if that's less.
pub fn Timeline.advance(edit self, now: Moment) {
  // If the clock was put back, the game carries on and doesn't wait for it.
  @as_of = min(@as_of, now)
  due = @ticks_due(now)
  if due <= slice { return @play(due) }

  before = copy @game.stair
  @play(slice)
  if @game.stair == before {
    // Everyone has run out of work, so the rest of the time would change nothing.
    @game.ticks += due - slice
    @as_of += tick_time * (due - slice)
  }
}

fn Timeline.play(edit self, ticks: Int) {
  @game.run(ticks)
  @as_of += tick_time * ticks
}
