// What the tests do to a page and its save.
import json
import test_tabs { BrowserTab, css, open_blank_tab, wait }
import ./play/game { Game }
import ./play/timeline { Timeline }

// Opens the page with `game` as its save, which was made `ago`.
pub fn open_game(game: Game, ago: Duration = 0s) -> BrowserTab {
  tab = open_blank_tab()
  tab.store(:local, "all-those-stairs", json.encode(Timeline(game, Clock.now() - ago)))
  tab.visit("/")
  tab
}

// The same on a touch screen of 390 by 800.
pub fn open_on_phone(game: Game) -> BrowserTab {
  tab = open_blank_tab()
  tab.add_touch_screen()
  tab.resize(390, 800)
  tab.store(:local, "all-those-stairs", json.encode(Timeline(game, Clock.now())))
  tab.visit("/")
  tab
}

pub fn saved_in(tab: BrowserTab) -> Timeline {
  json.decode<Timeline>(tab.stored(:local, "all-those-stairs") else "")
}

// A test can't stop a tab's timers, as a locked phone does, so this dates its save that much
// earlier instead.
pub fn backdate(tab: BrowserTab, length: Duration) {
  saved = saved_in(tab)
  text = json.encode(saved).replace(json.encode(saved.as_of), json.encode(saved.as_of - length))
  tab.store(:local, "all-those-stairs", text)
}

// The tab sleeps for `length`, and then has a second to catch up.
pub fn sleep_for(tab: BrowserTab, length: Duration) {
  backdate(tab, length)
  wait(1s)
}

// Drafts the six steps that take a new game to a relay of two crews.
pub fn draft_relay(tab: BrowserTab) {
  tab.click("Draft a plan")
  for _ in 0..2 { tab.click("Add a porter to the Foxes") }
  slide(tab, "Bottom landing of the Foxes", 2)
  tab.click("Supplies")
  buy_supply(tab, "Buy wicker baskets")
  tab.click("Crews")
  tab.click("Form a crew at the Bat Gallery")
  tab.click("Add a porter to the Herons")
}

// The foreman may be offering the same thing.
pub fn buy_supply(tab: BrowserTab, title: Str) { tab.click(css(".supply [aria-label='{title}']")) }

pub fn slide(tab: BrowserTab, thumb: Str, depth: Int) {
  tab.type(thumb, "{depth}")
  tab.press("tab")
}

pub fn start_plan(tab: BrowserTab) {
  tab.click("Plan")
  tab.click("Start")
}
