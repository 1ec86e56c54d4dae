import json
import test_tabs { BrowserTab, css, open_blank_tab, wait }
import ./play/crew { Crew }
import ./play/game { Game }
import ./play/helpers as playing
import ./play/timeline { Timeline }
import ./rules/porter { Team }

// Opens the page with `game` as its save, which was made `ago`.
pub fn open_game(game: Game, ago: Duration = 0s) -> BrowserTab {
  tab = open_blank_tab()
  tab.store(:local, "all-those-stairs", json.encode(Timeline(game, Clock.now() - ago)))
  tab.visit("/")
  tab
}

// The same on a touch screen of 390 by 800.
pub fn open_on_phone(game: Game) -> BrowserTab {
  tab = open_blank_tab()
  tab.add_touch_screen()
  tab.resize(390, 800)
  tab.store(:local, "all-those-stairs", json.encode(Timeline(game, Clock.now())))
  tab.visit("/")
  tab
}

pub fn saved_in(tab: BrowserTab) -> Timeline {
  json.decode<Timeline>(tab.stored(:local, "all-those-stairs") else "")
}

// A test can't stop a tab's timers, as a locked phone does, so this dates its save that much
// earlier instead.
pub fn backdate(tab: BrowserTab, length: Duration) {
  saved = saved_in(tab)
  text = json.encode(saved).replace(json.encode(saved.as_of), json.encode(saved.as_of - length))
  tab.store(:local, "all-those-stairs", text)
}

// The tab sleeps for `length`, and then has a second to catch up.
pub fn sleep_for(tab: BrowserTab, length: Duration) {
  backdate(tab, length)
  wait(1s)
}

pub fn played_for(minutes: Int) -> Game {
  var game = Game()
  for _ in 0..minutes { playing.follow_foreman(edit game) }
  game
}

// This leaves 208 crowns in the purse: 40 saved and 360 earned, less 48 rations at 4 crowns.
pub fn first_landing_cleared() -> Game {
  var game = Game()
  game.run(1000)
  game
}

// Three Foxes have fed three Herons at the second landing, and together they've run out of work.
pub fn idle_relay() -> Game {
  var game = playing.with_crews([
    Crew { team: :foxes, top: 0, bottom: 2, load: 6 },
    Crew { team: :herons, top: 2, bottom: 3, load: 6 },
  ])
  game.run(10_000)
  game
}

// It has bought nothing, and has 5,000 crowns or more.
pub fn rich_company() -> Game {
  var game = playing.with_crews(Team.all[..4].map(team => {
    Crew { team, top: 2 * Int(team), bottom: 2 * Int(team) + 2, load: 6 }
  }))

  while game.stair.ledger.purse < 5_000 { game.run(1000) }
  game
}

// Drafts the six steps that take a new game to a relay of two crews.
pub fn draft_relay(tab: BrowserTab) {
  tab.click("Draft a plan")
  for _ in 0..2 { tab.click("Add a porter to the Foxes") }
  slide(tab, "Bottom landing of the Foxes", 2)
  tab.click("Supplies")
  buy_supply(tab, "Buy wicker baskets")
  tab.click("Crews")
  tab.click("Form a crew at the Bat Gallery")
  tab.click("Add a porter to the Herons")
}

// The foreman may be offering the same thing.
pub fn buy_supply(tab: BrowserTab, title: Str) { tab.click(css(".supply [aria-label='{title}']")) }

pub fn slide(tab: BrowserTab, thumb: Str, depth: Int) {
  tab.type(thumb, "{depth}")
  tab.press("tab")
}

pub fn start_plan(tab: BrowserTab) {
  tab.click("Plan")
  tab.click("Start")
}
