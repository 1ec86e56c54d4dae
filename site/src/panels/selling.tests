import test_tabs { BrowserTab, becomes_true, css, open_blank_tab, open_tab, wait }
import ../helpers { open_game }
import ../play/game { Game }
import ../play/helpers as playing

with test_tabs

const sell_windlass = "Sell the windlass from the Root Cellar"
const sell_busy_windlass = "Sell the windlass from the Glowcap Grotto"

fn purse(tab: BrowserTab) -> Text { tab.texts(css(".purse dd")).join("") }

fn tab_with_windlass() -> BrowserTab {
  tab = open_game(playing.after_relay())
  tab.click("Windlass from the Root Cellar")
  tab
}

test "Sell asks first, and then the windlass and its mule are gone for good" {
  tab = tab_with_windlass()
  tab.click(sell_windlass)
  expect tab.texts(css("dialog h2, dialog .terms")) == [
    "Sell the windlass from the Root Cellar?",
    "You'll get 150 crowns, and have no hoist there. Building it again costs 300.",
  ]
  tab.click("Keep it")
  expect purse(tab) == "1,216" and tab.count(css(".hoist")) == 1
  tab.click(sell_windlass)
  tab.click("Sell for 150")
  if each(false, true) { tab.reload() }
  tab.click("Books")
  expect tab.texts(css(".crowns dd")) == ["40", "3,020", "−1,298", "−396", "1,366", "54"]
  expect tab.count(css(".hoist, .sell, dialog")) == 0
  expect tab.texts(css("#landing-1 .price")) == ["60", "300"]
}

test "a great crane is sold a grade at a time" {
  set_time_limit(3m)
  game = playing.finished_game()
  tab = open_game(game)
  tab.click("Sit down at last")
  var crowns = game.stair.ledger.purse
  for (name, sum) in [("great crane", 4_000), ("treadwheel", 750), ("windlass", 150)] {
    tab.click("Sell the {name} from the Hoard")
    tab.click("Sell for {sum.with_commas()}")
    crowns += sum
    expect purse(tab) == crowns.with_commas()
  }

  expect tab.count(css(".hoist")) == 8 and tab.count(css("[data-winch=crane]")) == 8
}

test "a sale that's agreed waits for the basket to be emptied, and can be called off until then" {
  set_time_limit(2m)
  tab = open_game(playing.with_busy_windlass())
  tab.click("Books")
  tab.click(sell_busy_windlass)
  tab.click("Sell for 150")
  expect tab.has_text(css("dialog"), "The mule is waiting for food at the Ossuary.")
  is_called_off = each(false, true)
  if is_called_off { tab.click("Keep it") }
  expect becomes_true(1m, () => tab.count(css(".basket .heap")) == 0)
  wait(1s)
  expect tab.count(css("dialog")) == 0
  expect (tab.count(css(".hoist")), tab.texts(css(".crowns dd"))[3])
    == if is_called_off { (1, "−546") } else { (0, "−396") }
}

test "the keyboard sells a hoist, and keeps its place on the plaque" {
  set_time_limit(2m)
  tab = tab_with_windlass()
  tab.press_in(sell_windlass, "enter")
  tab.press("escape")
  expect tab.is_focused(sell_windlass) and purse(tab) == "1,216"
  for key in ["enter", "tab", "enter"] { tab.press(key) }
  expect purse(tab) == "1,366" and tab.is_focused(css("#landing-1 .works"))
}

test "a finger sells a hoist on a phone" {
  set_time_limit(2m)
  tab_with_windlass().close()
  tab = open_blank_tab()
  tab.add_touch_screen()
  tab.resize(390, 800)
  tab.visit("/")
  tab.tap(sell_windlass)
  tab.tap("Sell for 150")
  expect purse(tab) == "1,366"
}

test "a plaque has room for Sell beside the dearest camp and hoist, at any width" {
  set_time_limit(2m)
  var game = Game { ..Game(), deepest: 9 }
  for depth in 1..=9 {
    game.stair.set_camp(depth, :tent)
    game.stair.improve_hoist(depth, :treadwheel)
  }

  tab = open_game(game)
  for width in [320, 390, 700, 1280] {
    tab.resize(width, 800)
    for depth in 1..=9 {
      upper = tab.bounding_box(css("#landing-{depth - 1}"))
      expect upper.y + upper.height <= tab.bounding_box(css("#landing-{depth}")).y
      expect not tab.overflows_horizontally(css("#landing-{depth} .works"))
    }
  }
}
