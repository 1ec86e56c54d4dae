import test_tabs { BrowserTab, becomes_true, css, open_tab, wait }
import ../helpers { backdate, buy_supply, open_game, purse, slide, start_plan }
import ../play/game { Game }
import ../play/orders
import ../play/ready_made { after_relay, finished_game, with_busy_windlass }

with test_tabs

pub const sell_windlass = "Sell the windlass from the Root Cellar"
pub const sell_busy_windlass = "Sell the windlass from the Glowcap Grotto"
pub const sell_crane = "Sell the great crane from the Hoard"
pub const mule_is_hungry = "The mule is waiting for food at the Ossuary."

pub fn tab_with_windlass() -> BrowserTab {
  tab = open_game(after_relay())
  tab.click("Windlass from the Root Cellar")
  tab
}

// Returns the tab, and what its purse holds.
pub fn open_finished_game() -> (BrowserTab, Int) {
  game = finished_game()
  tab = open_game(game)
  tab.click("Sit down at last")
  (tab, game.stair.ledger.purse)
}

test "Sell asks first, and then the windlass and its mule are gone for good" {
  tab = tab_with_windlass()
  tab.click(sell_windlass)
  expect tab.texts(css("dialog h2, dialog .terms")) == [
    "Sell the windlass from the Root Cellar?",
    "You'll get 150 crowns, and have no hoist there. Building it again costs 300.",
  ]
  tab.click("Keep it")
  expect purse(tab) == "1,216" and tab.count(css(".hoist")) == 1
  tab.click(sell_windlass)
  tab.click("Sell for 150")
  if each(false, true) { tab.reload() }
  tab.click("Books")
  expect tab.texts(css(".crowns dd")) == ["40", "3,020", "−1,298", "−396", "1,366", "54"]
  expect tab.count(css(".hoist, .sell, dialog")) == 0
  expect tab.texts(css("#landing-1 .price")) == ["60", "300"]
}

test "a great crane is sold a grade at a time" {
  set_time_limit(3m)
  (tab, before) = open_finished_game()
  var crowns = before
  for (name, sum) in [("great crane", 4_000), ("treadwheel", 750), ("windlass", 150)] {
    tab.click("Sell the {name} from the Hoard")
    tab.click("Sell for {sum.with_commas()}")
    crowns += sum
    expect purse(tab) == crowns.with_commas()
  }

  expect tab.count(css(".hoist")) == 8 and tab.count(css("[data-winch=crane]")) == 8
}

test "the question names the grade that a sale would leave" {
  set_time_limit(3m)
  tab = open_finished_game().0
  tab.click(sell_crane)
  expect tab.texts(css("dialog .terms"))
    == ["You'll get 4,000 crowns, and have a treadwheel there. Building it again costs 8,000."]
  for button in ["Sell for 4,000", "Sell the treadwheel from the Hoard"] { tab.click(button) }
  expect tab.texts(css("dialog .terms"))
    == ["You'll get 750 crowns, and have a windlass there. Building it again costs 1,500."]
}

test "a sale that's agreed waits for the basket to be emptied, and can be called off until then" {
  set_time_limit(2m)
  tab = open_game(with_busy_windlass())
  tab.click("Books")
  tab.click(sell_busy_windlass)
  tab.click("Sell for 150")
  expect tab.has_text(css("dialog"), "The mule is waiting for food at the Ossuary.")
  is_called_off = each(false, true)
  if is_called_off { tab.click("Keep it") }
  expect becomes_true(1m, () => tab.count(css(".basket .heap")) == 0)
  wait(1s)
  expect tab.count(css("dialog")) == 0
  expect (tab.count(css(".hoist")), tab.texts(css(".crowns dd"))[3])
    == if is_called_off { (1, "−546") } else { (0, "−396") }
}

test "the keyboard sells a hoist, and keeps its place on the plaque" {
  set_time_limit(2m)
  tab = tab_with_windlass()
  tab.press_in(sell_windlass, "enter")
  tab.press("escape")
  expect tab.is_focused(sell_windlass) and purse(tab) == "1,216"
  for key in ["enter", "tab", "enter"] { tab.press(key) }
  expect purse(tab) == "1,366" and tab.is_focused(css("#landing-1 .works"))
}

test "a finger sells a hoist on a phone" {
  set_time_limit(2m)
  var game = after_relay()
  expect orders.give(edit game, :build_hoist(1))
  tab = open_game(game, on_phone: true)
  tab.tap(sell_windlass)
  tab.tap("Sell for 150")
  expect purse(tab) == "1,366"
}

test "a plaque has room for Sell beside the dearest camp and hoist, at any width" {
  set_time_limit(2m)
  var game = Game { ..Game(), deepest: 9 }
  for depth in 1..=9 {
    game.stair.set_camp(depth, :tent)
    game.stair.improve_hoist(depth, :treadwheel)
  }

  tab = open_game(game)
  for width in [320, 390, 700, 1280] {
    tab.resize(width, 800)
    for depth in 1..=9 {
      upper = tab.bounding_box(css("#landing-{depth - 1}"))
      expect upper.y + upper.height <= tab.bounding_box(css("#landing-{depth}")).y
      expect not tab.overflows_horizontally(css("#landing-{depth} .works"))
    }
  }
}

test "a drafted sale isn't asked about, and counts in the total and the forecast" {
  tab = open_game(after_relay())
  for button in ["Draft a plan", "Windlass from the Root Cellar", sell_windlass, "Supplies"] {
    tab.click(button)
  }

  for title in ["Buy clogs", "Buy hobnail boots"] { buy_supply(tab, title) }
  tab.click("Plan")
  wait(200ms)
  expect tab.texts(css(".step .price, .plan .total dd")) == ["300", "+150", "120", "1,200", "1,470"]
  expect tab.texts(css(".ten-minutes td:nth-child(2)")) == ["0", "0", "46", "54"]
  expect purse(tab) == "1,516"
  tab.click("Start")
  expect purse(tab) == "46"
  expect tab.texts(css(".steps-done .price")) == ["1,200", "120", "+150", "300"]
}

test "a sale by hand pays for a step that's waiting, after the next tick" {
  tab = tab_with_windlass()
  tab.click("Supplies")
  buy_supply(tab, "Buy clogs")
  tab.click("Draft a plan")
  buy_supply(tab, "Buy hobnail boots")
  start_plan(tab)
  expect tab.is_visible("“Buy hobnail boots” is waiting for crowns: 104 more.")
  for button in [sell_windlass, "Sell for 150"] { tab.click(button) }
  expect purse(tab) == "1,246"
  wait(250ms)
  expect purse(tab) == "46"
}

test "a step sells only the hoist that it names" {
  set_time_limit(3m)
  (tab, before) = open_finished_game()
  for button in ["Draft a plan", sell_crane, "Draft a plan", sell_crane, "Sell for 4,000", "Plan"] {
    tab.click(button)
  }

  expect tab.texts(css(".step .price, .plan .total dd")) == ["Not there", "0"]
  tab.click("Start")
  expect tab.texts(css(".steps-done span")) == [sell_crane, "Not there to sell"]
  expect purse(tab) == (before + 4_000).with_commas()

  for button in ["Draft a plan", "Sell the treadwheel from the Hoard"] { tab.click(button) }
  expect tab.is_visible("Drafting: 1 step, −750 crowns")
  for button in ["Draft a plan", "Great crane from the Hoard", "Start"] { tab.click(button) }
  expect tab.texts(css(".plan .next")) == [
    "The plan has paused at “Sell the treadwheel from the Hoard”. The hoist there is a great crane.",
  ]
  expect purse(tab) == (before - 4_000).with_commas() and tab.count(css("[data-winch=crane]")) == 9
}

test "the Plan tab says when a sale is waiting for its basket" {
  tab = open_game(with_busy_windlass())
  for button in ["Draft a plan", sell_busy_windlass] { tab.click(button) }
  expect tab.count(css(".sell")) == 0 and tab.count(css(".basket .heap")) == 1
  start_plan(tab)
  expect tab.has_text(css(".plan .next"), mule_is_hungry)

  // The Herons have brought it food by then, and the basket is on its way up.
  wait(27s)
  expect tab.texts(css(".plan .next"))
    == ["“{sell_busy_windlass}” is waiting for its basket to be wound up and emptied."]
}

test "a plan whose sale is waiting for a hungry mule says where it needs food" {
  set_time_limit(2m)
  first = open_game(with_busy_windlass())
  for button in ["Disband the Herons", "Draft a plan", sell_busy_windlass, "Supplies"] {
    first.click(button)
  }

  buy_supply(first, "Buy clogs")
  start_plan(first)
  backdate(first, 8h)
  first.close()
  tab = open_tab("/")
  wait(1s)
  waiting = "“{sell_busy_windlass}” is waiting for its basket to be wound up and emptied."
  expect tab.texts(css("dialog .next")) == ["{waiting} {mule_is_hungry}"]
  for button in ["Back to work", "Plan"] { tab.click(button) }
  expect tab.texts(css(".plan .next")) == ["{waiting} {mule_is_hungry}"]
  expect purse(tab) == "1,237" and tab.count(css(".step")) == 2

  tab.click("Crews")
  slide(tab, "Bottom landing of the Foxes", 3)
  wait(1m)
  tab.click("Books")
  expect tab.count(css(".hoist")) == 0 and tab.texts(css(".crowns dd"))[3] == "−516"
}
