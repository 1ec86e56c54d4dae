// A crew's standing orders.
import json { Json }
import ../rules/gear { Pack }
import ../rules/places { Depth }
import ../rules/porter { Team }
import ../rules/treasure { Pile, Treasure }

// With any less, a porter would eat all that she carried.
pub const lightest_load = 3
const heaviest_load = Pack.harnesses.limit

pub type Load = Int where lightest_load <= it <= heaviest_load

pub table Cargo | title: Str {
  anything      | "Thrones and coins"
  coins         | "Coins only"
  nothing       | "Nothing"
}

// `load` is the most that each porter carries, going down or up. `cargo` is what she brings up.
pub data Crew { key team: Team, top: Depth, bottom: Depth, load: Load, cargo: Cargo = :anything }
  where top < bottom

pub Cargo is Json
pub Crew is Json

pub table team_name(team: Team) -> Str {
  :foxes  => "Foxes"
  :herons => "Herons"
  :newts  => "Newts"
  :moths  => "Moths"
  :wrens  => "Wrens"
  :voles  => "Voles"
}

pub fn Crew.name(self) -> Str { team_name(@team) }

// Returns the deepest landing of the stretch that a load of food lasts to and back from.
pub fn Crew.reach(self) -> Depth { min(@bottom, @top + @load / 2) }

pub fn Crew.visits(self, depth: Depth) -> Bool { @top < depth <= @reach() }

pub fn Crew.round_trip_rations(self, depth: Depth) -> Int { 2 * (depth - @top) }

// Returns how much of a load of food is left over to stock `depth`.
pub fn Crew.delivery(self, depth: Depth) -> Int { @load - @round_trip_rations(depth) }

pub fn Crew.can_stock(self, depth: Depth) -> Bool { @visits(depth) and @delivery(depth) > 0 }

// Returns the weight of treasure that fits beside the food for the climb from `depth`.
pub fn Crew.room(self, depth: Depth) -> Int {
  if @cargo == :nothing { 0 } else { @load - (depth - @top) }
}

pub fn Crew.can_lift(self, kind: Treasure, depth: Depth) -> Bool {
  is_wanted = @cargo == :anything or kind is :gold | :silver | :copper
  @visits(depth) and is_wanted and kind.weight <= @room(depth)
}

pub fn Crew.liftable_weight(self, pile: Pile, depth: Depth) -> Int {
  Treasure.all.sum(kind => if @can_lift(kind, depth) { pile.count(kind) * kind.weight } else { 0 })
}
