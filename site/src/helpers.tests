// What the tests do to a page and its save.
import json
import test_tabs { BrowserTab, css, open_blank_tab, wait }
import ./play/game { Game }
import ./play/timeline { Timeline }

// It's written out, and not taken from the page, since a new key would lose everyone's game.
const save_key = "all-those-stairs"

pub fn saved_text(tab: BrowserTab) -> Text? { tab.stored(:local, save_key) }

pub fn saved_in(tab: BrowserTab) -> Timeline { json.decode<Timeline>(saved_text(tab) else "") }

// The page takes this for another tab's save. If it isn't heard, it's as if the page were frozen.
pub fn write_text(tab: BrowserTab, text: Str?, is_heard: Bool = true) {
  tab.store(:local, save_key, text, is_heard: is_heard)
}

pub fn write_save(tab: BrowserTab, timeline: Timeline, is_heard: Bool = true) {
  write_text(tab, json.encode(timeline), is_heard: is_heard)
}

// Returns a save of `game`, with no plan, that was made `ago`.
pub fn save_of(game: Game, ago: Duration = 0s) -> Timeline { Timeline(game, Clock.now() - ago) }

// Opens the page with `text` as its save. A phone has a touch screen of 390 by 800.
pub fn open_text(text: Str, on_phone: Bool = false) -> BrowserTab {
  tab = open_blank_tab()
  if on_phone {
    tab.add_touch_screen()
    tab.resize(390, 800)
  }

  write_text(tab, text)
  tab.visit("/")
  tab
}

pub fn open_save(timeline: Timeline) -> BrowserTab { open_text(json.encode(timeline)) }

pub fn open_game(game: Game, ago: Duration = 0s, on_phone: Bool = false) -> BrowserTab {
  open_text(json.encode(save_of(game, ago: ago)), on_phone: on_phone)
}

// A test can't stop a tab's timers, as a locked phone does, so this dates its save that much
// earlier instead.
pub fn backdate(tab: BrowserTab, length: Duration) {
  saved = saved_in(tab)
  (actual, earlier) = (json.encode(saved.as_of), json.encode(saved.as_of - length))
  write_text(tab, json.encode(saved).replace(actual, earlier))
}

// The tab sleeps for `length`, and then has a second to catch up.
pub fn sleep_for(tab: BrowserTab, length: Duration) {
  backdate(tab, length)
  wait(1s)
}

// Drafts the six steps that take a new game to a relay of two crews.
pub fn draft_relay(tab: BrowserTab) {
  tab.click("Draft a plan")
  for _ in 0..2 { tab.click("Add a porter to the Foxes") }
  slide(tab, "Bottom landing of the Foxes", 2)
  tab.click("Supplies")
  buy_supply(tab, "Buy wicker baskets")
  tab.click("Crews")
  tab.click("Form a crew at the Bat Gallery")
  tab.click("Add a porter to the Herons")
}

// The foreman may be offering the same thing.
pub fn buy_supply(tab: BrowserTab, title: Str) { tab.click(css(".supply [aria-label='{title}']")) }

pub fn slide(tab: BrowserTab, thumb: Str, depth: Int) {
  tab.type(thumb, "{depth}")
  tab.press("tab")
}

pub fn start_plan(tab: BrowserTab) {
  tab.click("Plan")
  tab.click("Start")
}

pub fn purse(tab: BrowserTab) -> Text { tab.texts(css(".purse dd")).join("") }
