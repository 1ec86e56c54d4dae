// The money. Food goes on the baker's slate, which is paid off out of treasure as it comes up. So
// the purse never drains while nobody is watching, and an empty purse never stops the bread.
import json { Json }
import ./treasure { Count }

pub const savings = 40

pub type Ledger {
  pub readonly purse: Count = savings,
  pub readonly earned: Count = 0,
  pub readonly spent: Count = 0,
  pub readonly food_bill: Count = 0,
  // This is the part of the food bill that hasn't been paid yet.
  pub readonly slate: Count = 0,
}
  claim @slate <= @food_bill
  claim @purse + @spent + (@food_bill - @slate) == savings + @earned

pub Ledger is Json

pub fn Ledger.new() -> Ledger { Ledger {} }

pub fn Ledger.charge_for_food(edit self, crowns: Count) {
  claim @purse == old @purse and @food_bill == old @food_bill + crowns

  @food_bill += crowns
  @slate += crowns
}

// The baker takes what's owed, but never more than three quarters of a load.
pub fn Ledger.earn(edit self, crowns: Count) {
  claim @earned == old @earned + crowns
  claim 4 * (@purse - old @purse) >= crowns

  paid = min(@slate, crowns * 3 / 4)
  @earned += crowns
  @slate -= paid
  @purse += crowns - paid
}

// Returns false if the purse doesn't hold that much.
pub fn Ledger.spend(edit self, crowns: Count) -> Bool {
  claim result == (crowns <= old @purse)
  claim if result { @purse == old @purse - crowns } else { identical(self, old self) }

  if crowns > @purse { return false }
  @purse -= crowns
  @spent += crowns
  true
}
