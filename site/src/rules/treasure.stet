// The kinds of treasure, and piles of them.
import json { Json }

pub type Count = Int where it >= 0

// The most valuable for its weight comes first, which is the order that things are picked up in.
pub table Treasure | weight: Int | worth: Int | one: Str | many: Str {
  statue           | 500         | 50_000     | "statue" | "statues"
  throne           | 10          | 750        | "throne" | "thrones"
  gold             | 1           | 40         | "gold"   | "gold"
  silver           | 1           | 14         | "silver" | "silver"
  copper           | 1           | 4          | "copper" | "copper"
}

// Coins are counted by the sack.
pub data Pile {
  statues: Count = 0,
  thrones: Count = 0,
  gold: Count = 0,
  silver: Count = 0,
  copper: Count = 0,
}

pub Pile is Json

// The claims have their own sums, so that a slip in the code's can't hide behind them.
pub spec fn weight_of(pile: Pile) -> Int {
  pile.statues * 500 + pile.thrones * 10 + pile.gold + pile.silver + pile.copper
}

pub spec fn worth_of(pile: Pile) -> Int {
  pile.statues * 50_000 + pile.thrones * 750 + pile.gold * 40 + pile.silver * 14 + pile.copper * 4
}

pub fn Pile.count(self, kind: Treasure) -> Count {
  // The claim that no treasure is lost counts with this, so it mustn't leave a field out.
  claim result == [@statues, @thrones, @gold, @silver, @copper][Int(kind)]

  match kind {
    :statue => @statues
    :throne => @thrones
    :gold => @gold
    :silver => @silver
    :copper => @copper
  }
}

pub fn Pile.sacks(self) -> Count { @gold + @silver + @copper }

pub fn Pile.weight(self) -> Count {
  claim result == weight_of(self)

  @statues * Treasure.statue.weight + @thrones * Treasure.throne.weight + @sacks()
}

pub fn Pile.worth(self) -> Count {
  claim result == worth_of(self)

  @statues * Treasure.statue.worth
    + @thrones * Treasure.throne.worth
    + @gold * Treasure.gold.worth
    + @silver * Treasure.silver.worth
    + @copper * Treasure.copper.worth
}

pub fn Pile.is_empty(self) -> Bool { @weight() == 0 }

pub fn Pile.plus(self, other: Pile) -> Pile {
  claim every kind: Treasure { result.count(kind) == @count(kind) + other.count(kind) }

  Pile {
    statues: @statues + other.statues,
    thrones: @thrones + other.thrones,
    gold: @gold + other.gold,
    silver: @silver + other.silver,
    copper: @copper + other.copper,
  }
}

pub fn total(piles: [Pile]) -> Pile {
  var all = Pile {}
  for pile in piles { all = all.plus(pile) }
  all
}

// Removes and returns the best of the pile that fits in `room`.
pub fn Pile.remove_best(edit self, room: Count, coins_only: Bool = false) -> Pile {
  claim weight_of(result) <= room
  claim every kind: Treasure { @count(kind) + result.count(kind) == (old self).count(kind) }
  claim weight_of(result) == room or @gold + @silver + @copper == 0

  statues = if coins_only { 0 } else { min(@statues, room / Treasure.statue.weight) }
  room_for_thrones = room - statues * Treasure.statue.weight
  thrones = if coins_only { 0 } else { min(@thrones, room_for_thrones / Treasure.throne.weight) }
  room_for_sacks = room_for_thrones - thrones * Treasure.throne.weight
  gold = min(@gold, room_for_sacks)
  silver = min(@silver, room_for_sacks - gold)
  copper = min(@copper, room_for_sacks - gold - silver)

  @statues -= statues
  @thrones -= thrones
  @gold -= gold
  @silver -= silver
  @copper -= copper
  Pile { statues, thrones, gold, silver, copper }
}
