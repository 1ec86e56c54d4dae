// Everything that can be improved. Each table runs from what the company starts with to the best.
import json { Json }
import ./treasure { Count }

// Even the best pack can't hold the 18 rations of a round trip, so a relay is always needed.
pub table Pack | title: Str          | limit: Count | price: Count {
  sacks        | "Flour sacks"       | 6            | 0
  baskets      | "Wicker baskets"    | 8            | 180
  frames       | "Ash frames"        | 10           | 900
  yokes        | "Padded yokes"      | 12           | 3_500
  harnesses    | "Dwarven harnesses" | 16           | 7_500
}

// `time_percent` is how long a flight takes, compared with bare feet.
pub table Boots | title: Str         | time_percent: Count | price: Count {
  bare          | "Bare feet"        | 100                 | 0
  clogs         | "Clogs"            | 85                  | 120
  hobnails      | "Hobnail boots"    | 70                  | 1_200
  one_league    | "One-league boots" | 55                  | 5_000
}

// A larger kitchen fetches its flour from further away, and so charges more for every ration.
pub table Kitchen | title: Str      | rations_a_minute: Count | ration_price: Count | price: Count {
  oven            | "Cottage oven"  | 60                      | 4                   | 0
  bakehouse       | "Bakehouse"     | 120                     | 5                   | 150
  windmill        | "Windmill"      | 240                     | 6                   | 600
  granary         | "Granary"       | 480                     | 9                   | 2_400
  guild           | "Bakers' guild" | 1_200                   | 14                  | 6_000
}

// Porters bring food to a landing until it holds `larder` rations, and rest there between trips.
pub table Camp | title: Str   | larder: Count | rest_ticks: Count | price: Count {
  bare         | "Bare stone" | 16            | 10                | 0
  tent         | "Camp"       | 48            | 5                 | 60
  canteen      | "Canteen"    | 150           | 2                 | 700
}

// `power` is weight times steps in a tick, so a heavy basket rises slowly.
pub table Winch | title: Str    | limit: Count | power: Count | price: Count {
  unbuilt       | "No hoist"    | 0            | 0            | 0
  windlass      | "Windlass"    | 12           | 48           | 300
  treadwheel    | "Treadwheel"  | 50           | 200          | 1_500
  crane         | "Great crane" | 500          | 500          | 8_000
}

pub Pack is Json
pub Boots is Json
pub Kitchen is Json
pub Camp is Json
pub Winch is Json

pub fn Pack.next(self) -> Pack? { Pack.all.get(Int(self) + 1) }
pub fn Boots.next(self) -> Boots? { Boots.all.get(Int(self) + 1) }
pub fn Kitchen.next(self) -> Kitchen? { Kitchen.all.get(Int(self) + 1) }
pub fn Camp.next(self) -> Camp? { Camp.all.get(Int(self) + 1) }
pub fn Winch.next(self) -> Winch? { Winch.all.get(Int(self) + 1) }

pub type BuiltWinch = Winch where it != :unbuilt

// A sale takes off one grade, for half that grade's price.
pub fn left_by_sale(sold: BuiltWinch) -> Winch { Winch.all[Int(sold) - 1] }
pub fn sale_sum(sold: BuiltWinch) -> Count { sold.price / 2 }

pub table Pace | flight_ticks: Count {
  brisk        | 12
  steady       | 15
  trudging     | 26
}

// A full pack wastes the least food, but a lighter one can move more in a minute.
pub fn pace(weight: Int, pack: Pack) -> Pace {
  if weight * 2 <= pack.limit { return :brisk }
  if weight * 4 <= pack.limit * 3 { :steady } else { :trudging }
}

pub fn flight_ticks(weight: Int, pack: Pack, boots: Boots) -> Count {
  pace(weight, pack).flight_ticks * boots.time_percent / 100
}

expect [4, 5, 6, 7].map(weight => pace(weight, :baskets)) == [:brisk, :steady, :steady, :trudging]
expect flight_ticks(8, :baskets, :hobnails) == 18
