// One porter. A ration weighs 1, and she eats one on each flight, up or down.
import json { Json }
import ./places { Depth, daylight }
import ./treasure { Count, Pile, weight_of }

pub type Team = foxes | herons | newts | moths | wrens | voles

// The rules of the stair pay no attention to a job. `errand` is the landing that she was sent to.
pub data Job { team: Team? = none, errand: Depth? = none }

pub data Porter {
  // She's walking from `at` to `to`, or standing if they're the same.
  at: Depth = daylight,
  to: Depth = daylight,
  // This is the landing that she works from, and so the one that she has to be able to get back to.
  base: Depth = daylight,
  rations: Count = 0,
  haul: Pile = Pile {},
  // These time the flight or the rest that she's in the middle of.
  ticks: Count = 0,
  ticks_left: Count = 0,
  job: Job = Job {},
}

pub Team is Json
pub Job is Json
pub Porter is Json

pub fn Porter.weight(self) -> Count {
  claim result == @rations + weight_of(@haul)

  @rations + @haul.weight()
}

pub fn Porter.is_walking(self) -> Bool {
  claim result == (@to < @at or @to > @at)

  @at != @to
}

// Returns the rations that she could give away, if she turned back at `depth`.
pub fn Porter.surplus_at(self, depth: Depth) -> Int {
  @rations - (depth - @at).abs() - (depth - @base)
}
