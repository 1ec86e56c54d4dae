// A landing, and the hoist that lifts from it to the one above.
import json { Json }
import ./gear { Camp, Winch }
import ./places { steps_in_flight }
import ./treasure { Count, Pile, weight_of }

// One ration gives a mule the strength to lift a weight of 10 through a whole flight.
pub const strength_in_ration = 10 * steps_in_flight

const fastest_rise = 6
const fall_speed = 13

pub type Height = Int where 0 <= it <= steps_in_flight

pub data Hoist {
  winch: Winch = :unbuilt,
  basket: Pile = Pile {},
  height: Height = 0,
  strength: Count = 0,
}

pub data Landing {
  // Anyone may take from the larder.
  larder: Count = 0,
  // These rations are kept for the porters based here or below, one each, for their way home.
  put_by: Count = 0,
  pile: Pile = Pile {},
  camp: Camp = :bare,
  hoist: Hoist = Hoist {},
}

pub Hoist is Json
pub Landing is Json

// Says whether a hoist may go from `before` to `after`, while its mule eats `rations`.
pub spec fn is_honest_winding(before: Hoist, after: Hoist, rations: Int) -> Bool {
  // A ration lifts a weight of 10 up 100 steps.
  work = (after.height - before.height) * weight_of(before.basket)
  is_paid_for = work >= 0 and after.strength == before.strength + 1000 * rations - work
  eats_only_at_need = rations == if before.strength < work { 1 } else { 0 }
  is_filled_at_foot = weight_of(before.basket) == 0 and before.height == 0 and after.height == 0
  is_emptied_at_head = weight_of(after.basket) == 0 and before.height == 100
  is_paid_for
    and eats_only_at_need
    and (work > 0 or after.height <= before.height)
    and (after.basket == before.basket or is_filled_at_foot or is_emptied_at_head)
}

pub fn Hoist.is_built(self) -> Bool { @winch != :unbuilt }

pub fn Hoist.would_overload(self, winch: Winch) -> Bool { @basket.weight() > winch.limit }

// Returns the height that the basket would have after another tick.
pub fn Hoist.next_height(self) -> Height {
  if @basket.is_empty() { return max(@height - fall_speed, 0) }
  rise = (@winch.power / @basket.weight()).clamp(1, fastest_rise)
  min(@height + rise, steps_in_flight)
}

// Returns the strength that another tick of winding would use.
pub fn Hoist.effort(self) -> Count { (@next_height() - @height) * @basket.weight() }

pub fn Hoist.needs_feeding(self) -> Bool { @strength < @effort() }
