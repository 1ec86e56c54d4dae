// A sale across other tabs and sleeps. The button and its question are in panels/selling.tests.
import random
import test_tabs { BrowserTab, becomes_true, css, open_tab, wait }
import ../helpers {
  backdate, open_game, open_save, purse, saved_in, saved_text, sleep_for, write_save, write_text,
}
import ../panels/selling {
  mule_is_hungry, open_finished_game, sell_busy_windlass, sell_crane, sell_windlass,
  tab_with_windlass,
}
import ../play/helpers as playing { one_of, with_running_plan }
import ../play/ready_made { played_for, with_busy_windlass }

with test_tabs

const dropped_notice =
  "That wasn't done, since the game had moved on from what this tab was showing."

test "a frozen tab doesn't sell a great crane that another has sold, nor the treadwheel" {
  set_time_limit(3m)
  (tab, before) = open_finished_game()
  var theirs = saved_in(tab)
  expect theirs.give(:sell_hoist(9, :crane), Clock.now())
  write_save(tab, theirs, is_heard: false)
  for button in [sell_crane, "Sell for 4,000"] { tab.click(button) }
  expect tab.is_visible(dropped_notice) and tab.count(css("[data-winch=treadwheel]")) == 1
  expect purse(tab) == (before + 4_000).with_commas()
}

test "a sale is dropped if another tab makes it or begins drafting while it's being asked about" {
  (tab, other) = (tab_with_windlass(), open_tab("/"))
  tab.click(sell_windlass)
  (buttons, crowns): (List<Text>, Text) =
    each((["Draft a plan"], "1,216"), ([sell_windlass, "Sell for 150"], "1,366"))
  for button in buttons { other.click(button) }
  tab.click("Sell for 150")
  tab.click("Plan")
  expect tab.is_visible(dropped_notice) and tab.texts(css(".purse dd, .step")) == [crowns]
}

test "a sale is made if another tab has sold the hoist and built it again meanwhile" {
  (tab, other) = (tab_with_windlass(), open_tab("/"))
  tab.click(sell_windlass)
  for button in [sell_windlass, "Sell for 150", "Windlass from the Root Cellar"] {
    other.click(button)
  }

  expect purse(other) == "1,066"
  tab.click("Sell for 150")
  expect purse(tab) == "1,216" and tab.count(css(".hoist, .toast[data-kind=warning]")) == 0
}

test "two tabs that are both waiting to sell one hoist are paid once" {
  set_time_limit(2m)
  (tab, other) = (open_game(with_busy_windlass()), open_tab("/"))
  for page in [tab, other] {
    for button in ["Books", sell_busy_windlass, "Sell for 150"] { page.click(button) }
  }

  expect becomes_true(1m, () => tab.count(css("dialog")) + other.count(css("dialog")) == 0)
  for page in [tab, other] { expect page.texts(css(".crowns dd"))[3] == "−396" }
  expect tab.is_visible(dropped_notice) != other.is_visible(dropped_notice)
}

fn accept_busy_sale(tab: BrowserTab) {
  for button in [sell_busy_windlass, "Sell for 150"] { tab.click(button) }
}

fn welcome(tab: BrowserTab) -> List<Text> {
  tab.texts(css(".welcome .accounts:first-of-type :is(dt, dd)"))
}

test "a sale that's accepted is made while the tab sleeps, just when it would have been" {
  var watched = with_busy_windlass()
  tab = open_game(watched)
  accept_busy_sale(tab)
  (length, figures) = each((125s, ["336", "−252", "234"]), (10m, ["2,016", "−1,254", "912"]))
  sleep_for(tab, length)
  expect welcome(tab) == [
    "Crowns brought up", figures[0],
    "Paid for food", figures[1],
    "From 1 sale", "150",
    "Change in the purse", figures[2],
  ]
  tab.click("Back to work")
  expect tab.count(css(".hoist, dialog, .toast[data-kind=warning]")) == 0

  wait(5s)
  slept = saved_in(tab).game
  while not orders.give(edit watched, :sell_hoist(4, :windlass)) { watched.tick() }
  watched.run(slept.ticks - watched.ticks)
  expect slept == watched and slept.stair.ledger.spent == 396
}

test "a sale that couldn't be made while the tab slept goes on waiting, and can be called off" {
  tab = open_game(with_busy_windlass())
  tab.click("Disband the Herons")
  accept_busy_sale(tab)
  sleep_for(tab, 10m)
  expect welcome(tab)
    == ["Crowns brought up", "84", "Paid for food", "−63", "Change in the purse", "21"]
  tab.click("Back to work")
  expect purse(tab) == "1,237" and tab.has_text(css("dialog"), mule_is_hungry)
  expect tab.is_visible("Waiting…")
  tab.click("Keep it")
  tab.click("Send the Foxes to the Ossuary")
  wait(1m)
  expect tab.count(css("dialog")) == 0 and tab.count(css(".hoist")) == 1
}

test "a sale goes on waiting if another tab has played its time, and is made at the next chance" {
  set_time_limit(2m)
  tab = open_game(with_busy_windlass())
  accept_busy_sale(tab)

  // Its basket has just been filled again, and will next be empty in six and a half seconds.
  var theirs = Timeline(with_busy_windlass(), Clock.now() - 137.75s)
  theirs.advance(Clock.now())
  write_save(tab, theirs, is_heard: each(true, false))
  wait(6s)
  expect tab.is_visible("Waiting…") and saved_in(tab).game.stair.ledger.spent == 546
  wait(600ms)
  expect tab.count(css("dialog")) == 0
  expect saved_in(tab).game.stair.ledger.spent == 396 and not tab.is_visible(dropped_notice)
}

test "a sale goes on waiting if the time away is skipped" {
  set_time_limit(2m)
  var opening = Game { ..played_for(12), deepest: 9 }
  opening.stair.improve_hoist(9, :windlass)
  opening.tick()
  tab = open_game(opening)
  for button in ["Sell the windlass from the Hoard", "Sell for 150"] { tab.click(button) }
  backdate(tab, 24h)
  wait(250ms)
  tab.click("Skip the rest")
  wait(2ms)
  tab.click("Back to work")
  expect tab.is_visible("Waiting…") and tab.is_visible("Sell the windlass from the Hoard?")
}

test "a reload calls off a sale that's waiting" {
  tab = open_game(with_busy_windlass())
  accept_busy_sale(tab)
  tab.reload()
  sleep_for(tab, 10m)
  tab.click("Back to work")
  expect tab.count(css("dialog")) == 0 and tab.count(css(".hoist")) == 1
}

test "two tabs that sleep while waiting to sell one hoist are paid once" {
  (tab, other) = (open_game(with_busy_windlass()), open_tab("/"))
  for page in [tab, other] { accept_busy_sale(page) }
  sleep_for(tab, 10m)
  expect saved_in(tab).game.stair.ledger.spent == 396 and purse(tab) == purse(other)
  expect tab.is_visible(dropped_notice) != other.is_visible(dropped_notice)
}

test "a welcome counts the sale with the plan's, and a later welcome doesn't count it again" {
  var opening = with_busy_windlass()
  opening.stair.improve_hoist(1, :windlass)
  steps: List<Step> = [:buy(:boots(:clogs)), :buy(:boots(:hobnails)), :sell_hoist(1, :windlass)]
  tab = open_save(with_running_plan(opening, steps, Clock.now()))
  accept_busy_sale(tab)
  sleep_for(tab, 10m)
  expect welcome(tab)[4..8] == ["Spent on 1 step of the plan", "−1,200", "From 2 sales", "300"]

  // A second absence is added to the first, whose welcome is still open.
  wait(5s)
  before_sleep = saved_text(tab)
  wait(3m)
  write_text(tab, before_sleep)
  wait(1s)
  expect tab.is_visible("You were gone for 13 minutes.")
  expect welcome(tab)[6..8] == ["From 2 sales", "300"] and welcome(tab).size == 10

  tab.click("Back to work")
  sleep_for(tab, 10m)
  expect welcome(tab).size == 6
}

type Fate = waiting | made | dropped

// This is a player who never looks away. She gives the order by hand as soon as the basket allows,
// unless the hoist has changed first.
fn watch(edit timeline: Timeline, ticks: Int) -> Fate {
  var fate = Fate.waiting
  for _ in 0..ticks {
    timeline.advance(timeline.as_of + 250ms)
    hoist = timeline.game.stair.landings[4].hoist
    if fate == :waiting and (hoist.winch != :windlass or hoist.basket.is_empty()) {
      fate = if timeline.give(:sell_hoist(4, :windlass), timeline.as_of) { :made } else { :dropped }
    }
  }

  fate
}

// The plans leave the sale alone, wait for its crowns, starve its mule, beat it to the hoist, or
// put another windlass in its place.
const plans: List<List<Step>> = [
  [],
  [:buy(:boots(:clogs)), :buy(:boots(:hobnails))],
  [:disband_crew(:herons)],
  [:sell_hoist(4, :windlass)],
  [:sell_hoist(4, :windlass), :buy(:hoist(4, :windlass))],
]

test "however the tab sleeps, an accepted sale is made, waits or is reported just as if watched" (
  seed: u32,
) {
  set_time_limit(3m)
  var rng = random.new(seed)
  opening = with_busy_windlass()
  tab = open_save(with_running_plan(opening, one_of(edit rng, plans), Clock.now()))
  var watched = saved_in(tab)
  accept_busy_sale(tab)
  for _ in 0..=rng.below(3) {
    sleep_for(tab, 250ms * rng.below(one_of(edit rng, [120, 480, 5_000])))
    if rng.chance(0.5) and tab.is_visible("Back to work") { tab.click("Back to work") }
  }

  // She doesn't look at once.
  wait(6s)
  if tab.is_visible("Back to work") { tab.click("Back to work") }
  slept = saved_in(tab)
  fate = watch(edit watched, slept.game.ticks - opening.ticks)
  expect slept.game == watched.game and slept.plan == watched.plan
  if fate != :waiting { expect tab.count(css("dialog")) == 0 }
  if fate == :dropped { expect tab.is_visible(dropped_notice) }
  if fate == :made { expect not tab.is_visible(dropped_notice) }
  if tab.count(css("dialog")) > 0 { expect tab.is_visible("Waiting…") }
}
