import random
import test_tabs { BrowserTab, becomes_true, css, open_blank_tab, open_tab, wait }
import ../helpers {
  backdate, buy_supply, open_game, open_save, saved_in, saved_text, sleep_for, slide, start_plan,
  write_save, write_text,
}
import ../play/game { Game }
import ../play/helpers as playing { one_of, with_running_plan }
import ../play/orders
import ../play/ready_made { after_relay, finished_game, played_for, with_busy_windlass }
import ../play/step { Step }
import ../play/timeline { Timeline }

with test_tabs

const sell_windlass = "Sell the windlass from the Root Cellar"
const sell_busy_windlass = "Sell the windlass from the Glowcap Grotto"
const sell_crane = "Sell the great crane from the Hoard"
const mule_is_hungry = "The mule is waiting for food at the Ossuary."
const dropped = "That wasn't done, since the game had moved on from what this tab was showing."

fn purse(tab: BrowserTab) -> Text { tab.texts(css(".purse dd")).join("") }

fn tab_with_windlass() -> BrowserTab {
  tab = open_game(after_relay())
  tab.click("Windlass from the Root Cellar")
  tab
}

// Returns the tab, and what its purse holds.
fn open_finished_game() -> (BrowserTab, Int) {
  game = finished_game()
  tab = open_game(game)
  tab.click("Sit down at last")
  (tab, game.stair.ledger.purse)
}

test "Sell asks first, and then the windlass and its mule are gone for good" {
  tab = tab_with_windlass()
  tab.click(sell_windlass)
  expect tab.texts(css("dialog h2, dialog .terms")) == [
    "Sell the windlass from the Root Cellar?",
    "You'll get 150 crowns, and have no hoist there. Building it again costs 300.",
  ]
  tab.click("Keep it")
  expect purse(tab) == "1,216" and tab.count(css(".hoist")) == 1
  tab.click(sell_windlass)
  tab.click("Sell for 150")
  if each(false, true) { tab.reload() }
  tab.click("Books")
  expect tab.texts(css(".crowns dd")) == ["40", "3,020", "−1,298", "−396", "1,366", "54"]
  expect tab.count(css(".hoist, .sell, dialog")) == 0
  expect tab.texts(css("#landing-1 .price")) == ["60", "300"]
}

test "a great crane is sold a grade at a time" {
  set_time_limit(3m)
  (tab, before) = open_finished_game()
  var crowns = before
  for (name, sum) in [("great crane", 4_000), ("treadwheel", 750), ("windlass", 150)] {
    tab.click("Sell the {name} from the Hoard")
    tab.click("Sell for {sum.with_commas()}")
    crowns += sum
    expect purse(tab) == crowns.with_commas()
  }

  expect tab.count(css(".hoist")) == 8 and tab.count(css("[data-winch=crane]")) == 8
}

test "the question names the grade that a sale would leave" {
  set_time_limit(3m)
  tab = open_finished_game().0
  tab.click(sell_crane)
  expect tab.texts(css("dialog .terms"))
    == ["You'll get 4,000 crowns, and have a treadwheel there. Building it again costs 8,000."]
  for button in ["Sell for 4,000", "Sell the treadwheel from the Hoard"] { tab.click(button) }
  expect tab.texts(css("dialog .terms"))
    == ["You'll get 750 crowns, and have a windlass there. Building it again costs 1,500."]
}

test "a sale that's agreed waits for the basket to be emptied, and can be called off until then" {
  set_time_limit(2m)
  tab = open_game(with_busy_windlass())
  tab.click("Books")
  tab.click(sell_busy_windlass)
  tab.click("Sell for 150")
  expect tab.has_text(css("dialog"), "The mule is waiting for food at the Ossuary.")
  is_called_off = each(false, true)
  if is_called_off { tab.click("Keep it") }
  expect becomes_true(1m, () => tab.count(css(".basket .heap")) == 0)
  wait(1s)
  expect tab.count(css("dialog")) == 0
  expect (tab.count(css(".hoist")), tab.texts(css(".crowns dd"))[3])
    == if is_called_off { (1, "−546") } else { (0, "−396") }
}

test "the keyboard sells a hoist, and keeps its place on the plaque" {
  set_time_limit(2m)
  tab = tab_with_windlass()
  tab.press_in(sell_windlass, "enter")
  tab.press("escape")
  expect tab.is_focused(sell_windlass) and purse(tab) == "1,216"
  for key in ["enter", "tab", "enter"] { tab.press(key) }
  expect purse(tab) == "1,366" and tab.is_focused(css("#landing-1 .works"))
}

test "a finger sells a hoist on a phone" {
  set_time_limit(2m)
  var game = after_relay()
  expect orders.give(edit game, :build_hoist(1))
  tab = open_game(game, on_phone: true)
  tab.tap(sell_windlass)
  tab.tap("Sell for 150")
  expect purse(tab) == "1,366"
}

test "a plaque has room for Sell beside the dearest camp and hoist, at any width" {
  set_time_limit(2m)
  var game = Game { ..Game(), deepest: 9 }
  for depth in 1..=9 {
    game.stair.set_camp(depth, :tent)
    game.stair.improve_hoist(depth, :treadwheel)
  }

  tab = open_game(game)
  for width in [320, 390, 700, 1280] {
    tab.resize(width, 800)
    for depth in 1..=9 {
      upper = tab.bounding_box(css("#landing-{depth - 1}"))
      expect upper.y + upper.height <= tab.bounding_box(css("#landing-{depth}")).y
      expect not tab.overflows_horizontally(css("#landing-{depth} .works"))
    }
  }
}

test "a drafted sale isn't asked about, and counts in the total and the forecast" {
  tab = open_game(after_relay())
  for button in ["Draft a plan", "Windlass from the Root Cellar", sell_windlass, "Supplies"] {
    tab.click(button)
  }

  for title in ["Buy clogs", "Buy hobnail boots"] { buy_supply(tab, title) }
  tab.click("Plan")
  wait(200ms)
  expect tab.texts(css(".step .price, .plan .total dd")) == ["300", "+150", "120", "1,200", "1,470"]
  expect tab.texts(css(".ten-minutes td:nth-child(2)")) == ["0", "0", "46", "54"]
  expect purse(tab) == "1,516"
  tab.click("Start")
  expect purse(tab) == "46"
  expect tab.texts(css(".steps-done .price")) == ["1,200", "120", "+150", "300"]
}

test "a sale by hand pays for a step that's waiting, after the next tick" {
  tab = tab_with_windlass()
  tab.click("Supplies")
  buy_supply(tab, "Buy clogs")
  tab.click("Draft a plan")
  buy_supply(tab, "Buy hobnail boots")
  start_plan(tab)
  expect tab.is_visible("“Buy hobnail boots” is waiting for crowns: 104 more.")
  for button in [sell_windlass, "Sell for 150"] { tab.click(button) }
  expect purse(tab) == "1,246"
  wait(250ms)
  expect purse(tab) == "46"
}

test "a step sells only the hoist that it names" {
  set_time_limit(3m)
  (tab, before) = open_finished_game()
  for button in ["Draft a plan", sell_crane, "Draft a plan", sell_crane, "Sell for 4,000", "Plan"] {
    tab.click(button)
  }

  expect tab.texts(css(".step .price, .plan .total dd")) == ["Not there", "0"]
  tab.click("Start")
  expect tab.texts(css(".steps-done span")) == [sell_crane, "Not there to sell"]
  expect purse(tab) == (before + 4_000).with_commas()

  for button in ["Draft a plan", "Sell the treadwheel from the Hoard"] { tab.click(button) }
  expect tab.is_visible("Drafting: 1 step, −750 crowns")
  for button in ["Draft a plan", "Great crane from the Hoard", "Start"] { tab.click(button) }
  expect tab.texts(css(".plan .next")) == [
    "The plan has paused at “Sell the treadwheel from the Hoard”. The hoist there is a great crane.",
  ]
  expect purse(tab) == (before - 4_000).with_commas() and tab.count(css("[data-winch=crane]")) == 9
}

test "the Plan tab says when a sale is waiting for its basket" {
  tab = open_game(with_busy_windlass())
  for button in ["Draft a plan", sell_busy_windlass] { tab.click(button) }
  expect tab.count(css(".sell")) == 0 and tab.count(css(".basket .heap")) == 1
  start_plan(tab)
  expect tab.has_text(css(".plan .next"), mule_is_hungry)

  // The Herons have brought it food by then, and the basket is on its way up.
  wait(27s)
  expect tab.texts(css(".plan .next"))
    == ["“{sell_busy_windlass}” is waiting for its basket to be wound up and emptied."]
}

test "a frozen tab doesn't sell a great crane that another has sold, nor the treadwheel" {
  set_time_limit(3m)
  (tab, before) = open_finished_game()
  var theirs = saved_in(tab)
  expect theirs.give(:sell_hoist(9, :crane), Clock.now())
  write_save(tab, theirs, is_heard: false)
  for button in [sell_crane, "Sell for 4,000"] { tab.click(button) }
  expect tab.is_visible(dropped) and tab.count(css("[data-winch=treadwheel]")) == 1
  expect purse(tab) == (before + 4_000).with_commas()
}

test "a sale is dropped if another tab makes it or begins drafting while it's being asked about" {
  (tab, other) = (tab_with_windlass(), open_tab("/"))
  tab.click(sell_windlass)
  (buttons, crowns): (List<Text>, Text) =
    each((["Draft a plan"], "1,216"), ([sell_windlass, "Sell for 150"], "1,366"))
  for button in buttons { other.click(button) }
  tab.click("Sell for 150")
  tab.click("Plan")
  expect tab.is_visible(dropped) and tab.texts(css(".purse dd, .step")) == [crowns]
}

test "a sale is made if another tab has sold the hoist and built it again meanwhile" {
  (tab, other) = (tab_with_windlass(), open_tab("/"))
  tab.click(sell_windlass)
  for button in [sell_windlass, "Sell for 150", "Windlass from the Root Cellar"] {
    other.click(button)
  }

  expect purse(other) == "1,066"
  tab.click("Sell for 150")
  expect purse(tab) == "1,216" and tab.count(css(".hoist, .toast[data-kind=warning]")) == 0
}

test "two tabs that are both waiting to sell one hoist are paid once" {
  set_time_limit(2m)
  (tab, other) = (open_game(with_busy_windlass()), open_tab("/"))
  for page in [tab, other] {
    for button in ["Books", sell_busy_windlass, "Sell for 150"] { page.click(button) }
  }

  expect becomes_true(1m, () => tab.count(css("dialog")) + other.count(css("dialog")) == 0)
  for page in [tab, other] { expect page.texts(css(".crowns dd"))[3] == "−396" }
  expect tab.is_visible(dropped) != other.is_visible(dropped)
}

fn accept_busy_sale(tab: BrowserTab) {
  for button in [sell_busy_windlass, "Sell for 150"] { tab.click(button) }
}

fn welcome(tab: BrowserTab) -> List<Text> {
  tab.texts(css(".welcome .accounts:first-of-type :is(dt, dd)"))
}

test "a sale that's accepted is made while the tab sleeps, just when it would have been" {
  var watched = with_busy_windlass()
  tab = open_game(watched)
  accept_busy_sale(tab)
  (length, figures) = each((125s, ["336", "−252", "234"]), (10m, ["2,016", "−1,254", "912"]))
  sleep_for(tab, length)
  expect welcome(tab) == [
    "Crowns brought up", figures[0],
    "Paid for food", figures[1],
    "From 1 sale", "150",
    "Change in the purse", figures[2],
  ]
  tab.click("Back to work")
  expect tab.count(css(".hoist, dialog, .toast[data-kind=warning]")) == 0

  wait(5s)
  slept = saved_in(tab).game
  while not orders.give(edit watched, :sell_hoist(4, :windlass)) { watched.tick() }
  watched.run(slept.ticks - watched.ticks)
  expect slept == watched and slept.stair.ledger.spent == 396
}

test "a sale that couldn't be made while the tab slept goes on waiting, and can be called off" {
  tab = open_game(with_busy_windlass())
  tab.click("Disband the Herons")
  accept_busy_sale(tab)
  sleep_for(tab, 10m)
  expect welcome(tab)
    == ["Crowns brought up", "84", "Paid for food", "−63", "Change in the purse", "21"]
  tab.click("Back to work")
  expect purse(tab) == "1,237" and tab.has_text(css("dialog"), mule_is_hungry)
  expect tab.is_visible("Waiting…")
  tab.click("Keep it")
  tab.click("Send the Foxes to the Ossuary")
  wait(1m)
  expect tab.count(css("dialog")) == 0 and tab.count(css(".hoist")) == 1
}

test "a sale goes on waiting if another tab has played its time, and is made at the next chance" {
  set_time_limit(2m)
  tab = open_game(with_busy_windlass())
  accept_busy_sale(tab)

  // Its basket has just been filled again, and will next be empty in six and a half seconds.
  var theirs = Timeline(with_busy_windlass(), Clock.now() - 137.75s)
  theirs.advance(Clock.now())
  write_save(tab, theirs, is_heard: each(true, false))
  wait(6s)
  expect tab.is_visible("Waiting…") and saved_in(tab).game.stair.ledger.spent == 546
  wait(600ms)
  expect tab.count(css("dialog")) == 0
  expect saved_in(tab).game.stair.ledger.spent == 396 and not tab.is_visible(dropped)
}

test "a sale goes on waiting if the time away is skipped" {
  set_time_limit(2m)
  var game = Game { ..played_for(12), deepest: 9 }
  game.stair.improve_hoist(9, :windlass)
  game.tick()
  tab = open_game(game)
  for button in ["Sell the windlass from the Hoard", "Sell for 150"] { tab.click(button) }
  backdate(tab, 24h)
  wait(250ms)
  tab.click("Skip the rest")
  wait(2ms)
  tab.click("Back to work")
  expect tab.is_visible("Waiting…") and tab.is_visible("Sell the windlass from the Hoard?")
}

test "a reload calls off a sale that's waiting" {
  tab = open_game(with_busy_windlass())
  accept_busy_sale(tab)
  tab.reload()
  sleep_for(tab, 10m)
  tab.click("Back to work")
  expect tab.count(css("dialog")) == 0 and tab.count(css(".hoist")) == 1
}

test "two tabs that sleep while waiting to sell one hoist are paid once" {
  (tab, other) = (open_game(with_busy_windlass()), open_tab("/"))
  for page in [tab, other] { accept_busy_sale(page) }
  sleep_for(tab, 10m)
  expect saved_in(tab).game.stair.ledger.spent == 396 and purse(tab) == purse(other)
  expect tab.is_visible(dropped) != other.is_visible(dropped)
}

test "a welcome counts the sale with the plan's, and a later welcome doesn't count it again" {
  var game = with_busy_windlass()
  game.stair.improve_hoist(1, :windlass)
  steps: List<Step> = [:buy(:boots(:clogs)), :buy(:boots(:hobnails)), :sell_hoist(1, :windlass)]
  tab = open_save(with_running_plan(game, steps, Clock.now()))
  accept_busy_sale(tab)
  sleep_for(tab, 10m)
  expect welcome(tab)[4..8] == ["Spent on 1 step of the plan", "−1,200", "From 2 sales", "300"]

  // A second absence is added to the first, whose welcome is still open.
  wait(5s)
  before_sleep = saved_text(tab)
  wait(3m)
  write_text(tab, before_sleep)
  wait(1s)
  expect tab.is_visible("You were gone for 13 minutes.")
  expect welcome(tab)[6..8] == ["From 2 sales", "300"] and welcome(tab).size == 10

  tab.click("Back to work")
  sleep_for(tab, 10m)
  expect welcome(tab).size == 6
}

type Fate = waiting | made | dropped

// This is a player who never looks away. She gives the order by hand as soon as the basket allows,
// unless the hoist has changed first.
fn watch(edit timeline: Timeline, ticks: Int) -> Fate {
  var fate = Fate.waiting
  for _ in 0..ticks {
    timeline.advance(timeline.as_of + 250ms)
    hoist = timeline.game.stair.landings[4].hoist
    if fate == :waiting and (hoist.winch != :windlass or hoist.basket.is_empty()) {
      fate = if timeline.give(:sell_hoist(4, :windlass), timeline.as_of) { :made } else { :dropped }
    }
  }

  fate
}

// The plans leave the sale alone, wait for its crowns, starve its mule, beat it to the hoist, or
// put another windlass in its place.
const plans: List<List<Step>> = [
  [],
  [:buy(:boots(:clogs)), :buy(:boots(:hobnails))],
  [:disband_crew(:herons)],
  [:sell_hoist(4, :windlass)],
  [:sell_hoist(4, :windlass), :buy(:hoist(4, :windlass))],
]

test "however the tab sleeps, an accepted sale is made, waits or is reported just as if watched" (
  seed: u32,
) {
  set_time_limit(3m)
  var rng = random.new(seed)
  game = with_busy_windlass()
  tab = open_save(with_running_plan(game, one_of(edit rng, plans), Clock.now()))
  var watched = saved_in(tab)
  accept_busy_sale(tab)
  for _ in 0..=rng.below(3) {
    sleep_for(tab, 250ms * rng.below(one_of(edit rng, [120, 480, 5_000])))
    if rng.chance(0.5) and tab.is_visible("Back to work") { tab.click("Back to work") }
  }

  // She doesn't look at once.
  wait(6s)
  if tab.is_visible("Back to work") { tab.click("Back to work") }
  slept = saved_in(tab)
  fate = watch(edit watched, slept.game.ticks - game.ticks)
  expect slept.game == watched.game and slept.plan == watched.plan
  if fate != :waiting { expect tab.count(css("dialog")) == 0 }
  if fate == :dropped { expect tab.is_visible(dropped) }
  if fate == :made { expect not tab.is_visible(dropped) }
  if tab.count(css("dialog")) > 0 { expect tab.is_visible("Waiting…") }
}

test "a plan whose sale is waiting for a hungry mule says where it needs food" {
  set_time_limit(2m)
  first = open_game(with_busy_windlass())
  for button in ["Disband the Herons", "Draft a plan", sell_busy_windlass, "Supplies"] {
    first.click(button)
  }

  buy_supply(first, "Buy clogs")
  start_plan(first)
  backdate(first, 8h)
  first.close()
  tab = open_tab("/")
  wait(1s)
  waiting = "“{sell_busy_windlass}” is waiting for its basket to be wound up and emptied."
  expect tab.texts(css("dialog .next")) == ["{waiting} {mule_is_hungry}"]
  for button in ["Back to work", "Plan"] { tab.click(button) }
  expect tab.texts(css(".plan .next")) == ["{waiting} {mule_is_hungry}"]
  expect purse(tab) == "1,237" and tab.count(css(".step")) == 2

  tab.click("Crews")
  slide(tab, "Bottom landing of the Foxes", 3)
  wait(1m)
  tab.click("Books")
  expect tab.count(css(".hoist")) == 0 and tab.texts(css(".crowns dd"))[3] == "−516"
}
