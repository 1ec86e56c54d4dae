import test_tabs { BrowserTab, css, open_tab, wait }
import ./helpers {
  draft_relay, open_game, save_of, saved_in, saved_text, start_plan, write_save, write_text,
}
import ./play/crew { Crew }
import ./play/helpers as playing { relay_steps, with_plan, with_running_plan }
import ./play/ready_made { after_relay, first_landing_cleared, played_for }

with test_tabs

// Returns a tab that shows 208 crowns, and has missed another tab's orders.
fn tab_that_missed(missed: List<Order>) -> BrowserTab {
  var theirs = first_landing_cleared()
  tab = open_game(theirs)
  for order in missed { expect orders.give(edit theirs, order) }
  write_save(tab, save_of(theirs), is_heard: false)
  expect tab.texts(css(".purse dd, .headcount")) == ["208", "3 porters"]
  tab
}

test "a frozen tab's next save takes up another tab's orders" {
  tab = tab_that_missed([:add_porter(:foxes)])
  wait(6s)
  expect tab.texts(css(".purse dd, .headcount")) == ["188", "4 porters"]
  tab.reload()
  expect tab.texts(css(".purse dd, .headcount")) == ["188", "4 porters"]
}

test "an order in a tab that has just woken is added to another tab's" {
  tab = tab_that_missed([:add_porter(:foxes)])
  tab.click("Camp at the Root Cellar")
  tab.reload()
  expect tab.texts(css(".purse dd, .headcount")) == ["{208 - 20 - 60}", "4 porters"]
  expect tab.count(css(".camp")) == 1
}

test "a tab that has just woken doesn't buy at a price that it wasn't showing" {
  tab = tab_that_missed([:add_porter(:foxes), :add_porter(:foxes)])
  tab.click("Add a porter to the Foxes")
  expect tab.texts(css(".purse dd, .headcount, .hiring .price")) == ["166", "5 porters", "24"]
}

test "a tab that has just woken says so when it drops an order, and only then" {
  (missed, pressed, is_dropped) = each(
    (Order.add_porter(:foxes), "Add a porter to the Foxes", true),
    (Order.buy_packs, "Camp at the Root Cellar", true),
    (Order.disband_crew(:foxes), "Disband the Foxes", true),
    (Order.add_porter(:foxes), "Camp at the Root Cellar", false),
  )
  tab = tab_that_missed([missed])
  tab.click(pressed)
  expect tab.is_visible(dropped) == is_dropped
}

test "an order that's dropped because there's time away to play is reported too" {
  tab = open_game(Game())
  write_save(tab, save_of(Game(), ago: 3h), is_heard: false)
  tab.click("Disband the Foxes")
  expect tab.is_visible(dropped)
}

test "setting a load in a tab that has just woken keeps the stretch that another tab set" {
  tab = tab_that_missed([:change_crew(Crew { team: :foxes, top: 0, bottom: 2, load: 6 })])
  tab.type("Load of the Foxes", "4")
  tab.reload()
  expect tab.texts(css(".crew small")) == ["Daylight to Bat Gallery", "4 of 6, steady"]
}

test "closing the ending in a tab that has just woken doesn't bring back the old game" {
  set_time_limit(3m)
  tab = open_game(played_for(55))
  write_save(tab, save_of(first_landing_cleared()), is_heard: false)
  tab.click("Sit down at last")
  tab.reload()
  expect tab.texts(css(".purse dd")) == ["208"]
  expect saved_text(tab)?.contains("ending_seen") == false
}

test "when nothing more can be saved, reading the old save again doesn't undo any orders" {
  tab = open_game(first_landing_cleared())
  tab.set_storage_full(true)
  tab.click("Add a porter to the Foxes")
  wait(6s)
  tab.click("Add a porter to the Foxes")
  wait(6s)
  expect tab.texts(css(".purse dd, .headcount")) == ["166", "5 porters"]
}

test "an order doesn't undo the work that was done before it was given" {
  tab = open_game(Game())
  write_save(tab, save_of(Game(), ago: each(110s, 3h)), is_heard: false)
  tab.click("Disband the Foxes")
  wait(1s)
  expect tab.texts(css(".purse dd")) == ["208"]
}

test "a setting goes back if its order comes before the time away has been played" {
  tab = open_game(Game())
  write_save(tab, save_of(Game(), ago: 3h), is_heard: false)
  (field, wanted, was) = each(
    ("Bottom landing of the Foxes", "2", "1"),
    ("Load of the Foxes", "4", "6"),
    ("What the Foxes bring up", "Nothing", "anything"),
  )
  tab.type(field, wanted)
  tab.press("tab")
  wait(1s)
  tab.click("Back to work")
  expect tab.value(field) == was
}

test "the welcome stays until all of the time away has been played" {
  set_time_limit(2m)
  var watched = played_for(17)
  tab = open_game(watched, ago: 3h)
  tab.press("enter")
  tab.press("escape")
  expect tab.is_visible("You were gone for 3 hours.") and tab.is_disabled("Back to work")
  wait(100ms)
  watched.run(3 * 3600 * 4)
  tab.press("enter")
  expect tab.count(css("dialog")) == 0
  expect tab.texts(css(".purse dd")) == [watched.stair.ledger.purse.with_commas()]
}

test "the rest of a long absence can be skipped for good, and orders are then taken" {
  set_time_limit(2m)
  tab = open_game(played_for(17), ago: 24h)
  tab.click("Skip the rest")
  purse = tab.texts(css(".purse dd"))
  wait(2ms)
  tab.click("Back to work")
  tab.reload()
  expect tab.texts(css(".purse dd")) == purse and tab.count(css("dialog")) == 0
  tab.click("Disband the Foxes")
  expect tab.texts(css(".crew h3"))[0] == "Herons"
}

test "starting over in another tab isn't reported as a loss while you were away" {
  set_time_limit(2m)
  tab = open_game(played_for(17), ago: 24h)
  write_save(tab, save_of(Game()))
  wait(1s)
  expect tab.texts(css(".purse dd, dialog dd")) == ["40"]
}

test "a tab that wakes doesn't report time away for a game that another tab has replaced" {
  tab = open_game(Game())
  write_save(tab, save_of(Game(), ago: 3h))
  write_save(tab, save_of(Game()), is_heard: false)
  wait(1s)
  expect tab.texts(css(".purse dd, dialog dd")) == ["40"]
}

test "a second absence is added to one whose welcome is still open" {
  tab = open_game(Game(), ago: 3h)
  wait(6s)
  before_sleep = saved_text(tab)
  wait(3m)
  write_text(tab, before_sleep)
  wait(1s)
  expect tab.texts(css("dialog p, dialog dd"))
    == ["You were gone for 3 hours.", "360", "−192", "168", "208", "0", "36"]
}

test "the welcome is about the game that's being played, whenever another tab replaced it" {
  set_time_limit(2m)
  var theirs = played_for(each(0, 2, 4))
  tab = open_game(played_for(2), ago: 1h)
  wait(each(0ms, 10ms))
  write_save(tab, save_of(theirs, ago: 30m))
  wait(1s)

  was = copy theirs.stair
  theirs.run(30 * 60 * 4)
  now = theirs.stair
  gains = [
    now.ledger.earned - was.ledger.earned,
    now.ledger.slate - was.ledger.slate - (now.ledger.food_bill - was.ledger.food_bill),
    now.ledger.purse - was.ledger.purse,
    now.ledger.purse,
    now.ledger.slate,
    now.eaten - was.eaten,
  ]
  expect tab.texts(css("dialog p")) == ["You were gone for 30 minutes."]
  expect tab.texts(css("dialog dd")) == gains.map(gain => gain.with_commas().replace("-", "−"))
}

test "a save from a tab that lags doesn't take crowns back out of the purse" {
  tab = open_game(Game())
  wait(100s)
  write_save(tab, save_of(Game(), ago: 100s))
  expect tab.texts(css(".purse dd")) == ["208"]
}

test "nothing on the screen changes when a tab hears an earlier save of its own game" {
  set_time_limit(2m)
  tab = open_game(Game())
  earlier = saved_text(tab)

  // The next minute is played again every three seconds, and on hearing a save.
  wait(3s * each(0..=8) + 100ms)
  before = tab.screen()
  write_text(tab, earlier)
  expect tab.screen() == before
}

test "a hidden tab saves nothing, so it can't race an order, and still loses no work" {
  tab = open_game(Game())
  saved_before = saved_text(tab)
  tab.hide()
  wait(100s)
  expect saved_text(tab) == saved_before
  tab.close()

  next = open_tab("/")
  wait(6s)
  expect next.texts(css(".purse dd")) == ["208"]
  expect saved_text(next) != saved_before
}

test "the welcome adds up when the purse has shrunk, and another tab has spent from it too" {
  tab = open_game(first_landing_cleared(), ago: 3h)
  wait(1s)

  // While this tab was frozen with its welcome open, the other hired a porter and planned clogs.
  var theirs = Timeline(first_landing_cleared(), Clock.now() - 3h - 1s)
  theirs.skip_to(Clock.now() - 1h)
  expect theirs.give(:add_porter(:foxes), theirs.as_of)
  later = with_running_plan(theirs.game, [:buy(:boots(:clogs))], Clock.now() - 1h)
  write_save(tab, later)
  wait(1s)
  expect tab.texts(css("dialog dd")) == ["0", "0", "−120", "−20", "−140", "68", "0", "0"]
}

test "the welcome gives the plan's sales a line of their own, and still adds up" {
  steps = relay_steps + [:buy(:hoist(1, :windlass)), :sell_hoist(1, :windlass)]
  tab = open_game(Game())
  write_save(tab, with_running_plan(Game(), steps, Clock.now() - 8h))
  wait(1s)
  expect tab.texts(css("dialog dt, dialog dd"))[..12] == [
    "Crowns brought up", "3,020",
    "Paid for food", "−1,298",
    "Spent on 6 steps of the plan", "−526",
    "From 1 sale in the plan", "150",
    "Change in the purse", "1,346",
    "In the purse", "1,366",
  ]
  expect tab.texts(css("dialog li .price"))[5..] == ["300", "+150"]
}

test "the welcome counts the plan's sales apart from its other steps" {
  first = open_tab("/")
  draft_relay(first)
  for _ in 0..2 {
    first.click("Windlass from the Root Cellar")
    first.click("Sell the windlass from the Root Cellar")
  }

  start_plan(first)
  first.close()
  wait(8h)
  tab = open_tab("/")
  wait(1s)
  expect tab.texts(css("dialog dt, dialog dd"))[..12] == [
    "Crowns brought up", "3,020",
    "Paid for food", "−1,298",
    "Spent on 7 steps of the plan", "−826",
    "From 2 sales in the plan", "300",
    "Change in the purse", "1,196",
    "In the purse", "1,216",
  ]
}

test "the welcome adds up when another tab has sold a hoist by hand" {
  var theirs = after_relay()
  expect orders.give(edit theirs, :build_hoist(1))
  tab = open_game(theirs, ago: 3h)
  wait(1s)
  var later = Timeline(theirs, Clock.now() - 3h - 1s)
  later.skip_to(Clock.now() - 1h)
  expect later.give(:sell_hoist(1, :windlass), later.as_of)
  write_save(tab, later)
  wait(1s)
  expect tab.texts(css("dialog dd")) == ["0", "0", "150", "150", "1,366", "54", "0"]
  expect tab.is_visible("Gained by selling in another tab")
}

test "the welcome keeps to the time away, while the plan runs on behind it" {
  tab = open_game(Game())
  steps = relay_steps + [:buy(:packs(:frames))]
  saved_before = with_running_plan(Game(), steps, Clock.now() - 230s)
  write_save(tab, saved_before)
  wait(1s)
  report = tab.texts(css("dialog dd, dialog .next"))
  wait(10s)
  expect tab.texts(css(".load small"))[0] == "10 of 10, trudging"
  expect tab.texts(css("dialog dd, dialog .next")) == report
  expect report.last() == "“Buy ash frames” is waiting for crowns: 78 more."
}

test "a plan comes to the same whether you watch, reload, hide it or have two tabs open" {
  set_time_limit(3m)
  tab = open_tab("/")
  draft_relay(tab)
  start_plan(tab)
  tab.click("Books")
  wait(1100ms)
  way = each("watch", "reload", "hide", "two tabs")
  watcher = if way == "two tabs" { open_tab("/") } else { tab }
  wait(28_900ms)
  if way == "reload" { tab.reload() }
  if way == "hide" { tab.hide() }
  wait(570s)
  tab.show()
  for page in [tab, watcher] {
    page.click("Books")
    expect page.texts(css(".crowns dd"))[3..] == ["−246", "1,516", "54"]
    expect page.count(css(".porter")) == 6
  }
}

test "two tabs draft one plan, and either can start or pause it" {
  (first, second) = (open_tab("/"), open_tab("/"))
  first.click("Draft a plan")
  second.click("Buy clogs")
  first.click("Add a porter to the Foxes")
  start_plan(second)
  first.click("Plan")
  expect first.texts(css(".step .what")) == ["Buy clogs", "A porter for the Foxes"]
  first.click("Pause")
  expect second.is_visible("Plan paused: 2 steps left")
}

// Another tab makes these changes to the plan, while this one is frozen.
fn change_unheard(tab: BrowserTab, changes: List<Change>) {
  var theirs = saved_in(tab)
  for change in changes { expect theirs.change_plan(change, Clock.now()) }
  write_save(tab, theirs, is_heard: false)
}

test "a tab that has just woken never takes a step for an order, or an order for a step" {
  tab = open_game(first_landing_cleared())
  was_drafting = each(true, false)
  if was_drafting { tab.click("Draft a plan") }
  change_unheard(tab, [if was_drafting { :end_drafting } else { :begin_drafting }])
  tab.click("Add a porter to the Foxes")
  expect tab.is_visible(dropped) and tab.is_checked("Draft a plan") != was_drafting
  tab.click("Plan")
  expect tab.texts(css(".purse dd, .step")) == ["208"]
}

test "a tab that has just woken doesn't repeat a step, or start or remove one that it hasn't shown" {
  set_time_limit(2m)
  tab = open_game(first_landing_cleared())
  tab.click("Draft a plan")
  tab.click("Add a porter to the Foxes")
  tab.click("Plan")
  was_started = each(true, false)
  change_unheard(tab, if was_started { [:start] } else { [:remove(0), :add(:buy(:boots(:clogs)))] })
  tab.click(each("Start", "Remove: A porter for the Foxes"))
  expect tab.is_visible(dropped)
  expect tab.texts(css(".purse dd, .step .what")).join(", ")
    == if was_started { "188" } else { "208, Buy clogs" }
}

test "a plan isn't started in time away that hasn't been played yet" {
  tab = open_game(Game())
  tab.click("Draft a plan")
  tab.click("Buy clogs")
  old_save = with_plan(Game(), [:buy(:boots(:clogs))], Clock.now() - 3h)
  write_save(tab, old_save, is_heard: false)
  start_plan(tab)
  wait(1s)
  expect tab.is_visible(dropped) and tab.texts(css(".purse dd")) == ["208"]
  expect tab.texts(css("dialog .next"))
    == ["The plan isn't running. It's waiting for you to press Start."]
}
