// The money. Food goes on the baker's slate, which is paid off out of treasure as it comes up. So
// the purse never drains while nobody is watching, and an empty purse never stops the bread.
import json { Json }
import ./treasure { Count }

pub const savings = 40

pub type Ledger {
  pub readonly purse: Count = savings,
  pub readonly earned: Count = 0,
  pub readonly spent: Count = 0,
  pub readonly food_bill: Count = 0,
  // This is the part of the food bill that hasn't been paid yet.
  pub readonly slate: Count = 0,
}
  claim @slate <= @food_bill
  claim @purse + @spent + (@food_bill - @slate) == savings + @earned

pub Ledger is Json

pub fn Ledger.new() -> Ledger { Ledger {} }

pub fn Ledger.charge_for_food(edit self, crowns: Count) {
  claim @purse == old @purse and @food_bill == old @food_bill + crowns
  claim @slate == old @slate + crowns and @spent == old @spent

  @food_bill += crowns
  @slate += crowns
}

// Says whether a load worth `crowns`, and nothing else, has been shared with the baker.
pub spec fn is_shared_out(crowns: Int, before: Ledger, after: Ledger) -> Bool {
  paid = before.slate - after.slate
  is_allowed = 0 <= paid and 4 * paid <= 3 * crowns
  is_all_she_may = after.slate == 0 or 4 * (paid + 1) > 3 * crowns
  is_allowed
    and is_all_she_may
    and after.purse == before.purse + crowns - paid
    and (after.spent, after.food_bill) == (before.spent, before.food_bill)
}

// The baker takes what's owed, but never more than three quarters of a load.
pub fn Ledger.earn(edit self, crowns: Count) {
  claim @earned == old @earned + crowns
  claim 4 * (@purse - old @purse) >= crowns
  claim is_shared_out(crowns, old self, self)

  paid = min(@slate, crowns * 3 / 4)
  @earned += crowns
  @slate -= paid
  @purse += crowns - paid
}

// Returns false if the purse doesn't hold that much.
pub fn Ledger.spend(edit self, crowns: Count) -> Bool {
  claim result == (crowns <= old @purse)
  claim if result { @purse == old @purse - crowns } else { identical(self, old self) }
  claim (@earned, @food_bill, @slate) == (old @earned, old @food_bill, old @slate)

  if crowns > @purse { return false }
  @purse -= crowns
  @spent += crowns
  true
}

// This undoes some spending. It isn't a load, so the baker has no share in it.
pub fn Ledger.refund(edit self, crowns: Count) {
  proved require crowns <= @spent
  claim @purse == old @purse + crowns and @spent == old @spent - crowns
  claim (@earned, @food_bill, @slate) == (old @earned, old @food_bill, old @slate)

  @purse += crowns
  @spent -= crowns
}
