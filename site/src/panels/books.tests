import test_tabs { css, open_tab, wait }
import ../helpers { open_game }
import ../play/ready_made { first_landing_cleared, played_for }

with test_tabs

test "the books balance once the first landing is cleared" {
  tab = open_game(first_landing_cleared())
  tab.click("Add a porter to the Foxes")
  tab.click("Books")
  expect tab.texts(css(".crowns dd")) == ["40", "360", "−192", "−20", "188", "0"]
  expect tab.texts(css(".rations dd")) == ["12", "0", "36", "48"]
  expect tab.texts(css("tbody tr:last-child td")) == ["copper", "1", "4", "140", "90"]
}

test "treasure that's still on the stairs isn't in the purse" {
  tab = open_tab("/")
  tab.click("Books")
  wait(10s)
  expect tab.count(css(".porter .sack")) == 3

  // The oven has added ten rations to its first six, and each porter has eaten one of her two.
  expect tab.texts(css(".crowns dd")) == ["40", "0", "0", "0", "40", "64"]
  expect tab.texts(css(".rations dd")) == ["10", "3", "3", "16"]
}

test "the bar's figures are just what the next minute brings" {
  var game = played_for(20)
  before = copy game.stair.ledger
  tab = open_game(game)
  game.run(240)
  haul = game.stair.ledger.earned - before.earned
  bill = game.stair.ledger.food_bill - before.food_bill
  expect tab.texts(css(".bar .income dd, .bar .food dd"))
    == ["+{haul.with_commas()}", "−{bill.with_commas()}"]

  // The whole hoard is worth 755,040.
  expect tab.attribute(css("progress"), "value") == "{before.earned * 1000 / 755_040}"
}

test "the bar shows what's owed to the baker, and no minus sign when nothing is baked" {
  tab = open_tab("/")
  wait(10s)
  expect tab.texts(css(".bar .purse dd, .bar .debt dd")) == ["40", "64"]
  wait(100s)
  expect tab.texts(css(".bar .food dd, .bar .debt dd")) == ["0", "0"]
}
