import test_tabs { css, open_tab, wait }
import ../helpers {
  draft_relay, open_game, save_of, saved_text, start_plan, write_save, write_text,
}
import ../play/helpers as playing { relay_steps, with_running_plan }
import ../play/ready_made { after_relay, first_landing_cleared, played_for }

with test_tabs

test "the welcome stays until all of the time away has been played" {
  set_time_limit(2m)
  var watched = played_for(17)
  tab = open_game(watched, ago: 3h)
  tab.press("enter")
  tab.press("escape")
  expect tab.is_visible("You were gone for 3 hours.") and tab.is_disabled("Back to work")
  wait(100ms)
  watched.run(3 * 3600 * 4)
  tab.press("enter")
  expect tab.count(css("dialog")) == 0
  expect tab.texts(css(".purse dd")) == [watched.stair.ledger.purse.with_commas()]
}

test "the rest of a long absence can be skipped for good, and orders are then taken" {
  set_time_limit(2m)
  tab = open_game(played_for(17), ago: 24h)
  tab.click("Skip the rest")
  purse = tab.texts(css(".purse dd"))
  wait(2ms)
  tab.click("Back to work")
  tab.reload()
  expect tab.texts(css(".purse dd")) == purse and tab.count(css("dialog")) == 0
  tab.click("Disband the Foxes")
  expect tab.texts(css(".crew h3"))[0] == "Herons"
}

test "starting over in another tab isn't reported as a loss while you were away" {
  set_time_limit(2m)
  tab = open_game(played_for(17), ago: 24h)
  write_save(tab, save_of(Game()))
  wait(1s)
  expect tab.texts(css(".purse dd, dialog dd")) == ["40"]
}

test "a tab that wakes doesn't report time away for a game that another tab has replaced" {
  tab = open_game(Game())
  write_save(tab, save_of(Game(), ago: 3h))
  write_save(tab, save_of(Game()), is_heard: false)
  wait(1s)
  expect tab.texts(css(".purse dd, dialog dd")) == ["40"]
}

test "a second absence is added to one whose welcome is still open" {
  tab = open_game(Game(), ago: 3h)
  wait(6s)
  before_sleep = saved_text(tab)
  wait(3m)
  write_text(tab, before_sleep)
  wait(1s)
  expect tab.texts(css("dialog p, dialog dd"))
    == ["You were gone for 3 hours.", "360", "−192", "168", "208", "0", "36"]
}

test "the welcome is about the game that's being played, whenever another tab replaced it" {
  set_time_limit(2m)
  var theirs = played_for(each(0, 2, 4))
  tab = open_game(played_for(2), ago: 1h)
  wait(each(0ms, 10ms))
  write_save(tab, save_of(theirs, ago: 30m))
  wait(1s)

  was = copy theirs.stair
  theirs.run(30 * 60 * 4)
  now = theirs.stair
  gains = [
    now.ledger.earned - was.ledger.earned,
    now.ledger.slate - was.ledger.slate - (now.ledger.food_bill - was.ledger.food_bill),
    now.ledger.purse - was.ledger.purse,
    now.ledger.purse,
    now.ledger.slate,
    now.eaten - was.eaten,
  ]
  expect tab.texts(css("dialog p")) == ["You were gone for 30 minutes."]
  expect tab.texts(css("dialog dd")) == gains.map(gain => gain.with_commas().replace("-", "−"))
}

test "the welcome adds up when the purse has shrunk, and another tab has spent from it too" {
  tab = open_game(first_landing_cleared(), ago: 3h)
  wait(1s)

  // While this tab was frozen with its welcome open, the other hired a porter and planned clogs.
  var theirs = Timeline(first_landing_cleared(), Clock.now() - 3h - 1s)
  theirs.skip_to(Clock.now() - 1h)
  expect theirs.give(:add_porter(:foxes), theirs.as_of)
  later = with_running_plan(theirs.game, [:buy(:boots(:clogs))], Clock.now() - 1h)
  write_save(tab, later)
  wait(1s)
  expect tab.texts(css("dialog dd")) == ["0", "0", "−120", "−20", "−140", "68", "0", "0"]
}

test "the welcome gives the plan's sales a line of their own, and still adds up" {
  steps = relay_steps + [:buy(:hoist(1, :windlass)), :sell_hoist(1, :windlass)]
  tab = open_game(Game())
  write_save(tab, with_running_plan(Game(), steps, Clock.now() - 8h))
  wait(1s)
  expect tab.texts(css("dialog dt, dialog dd"))[..12] == [
    "Crowns brought up", "3,020",
    "Paid for food", "−1,298",
    "Spent on 6 steps of the plan", "−526",
    "From 1 sale in the plan", "150",
    "Change in the purse", "1,346",
    "In the purse", "1,366",
  ]
  expect tab.texts(css("dialog li .price"))[5..] == ["300", "+150"]
}

test "the welcome counts the plan's sales apart from its other steps" {
  first = open_tab("/")
  draft_relay(first)
  for _ in 0..2 {
    first.click("Windlass from the Root Cellar")
    first.click("Sell the windlass from the Root Cellar")
  }

  start_plan(first)
  first.close()
  wait(8h)
  tab = open_tab("/")
  wait(1s)
  expect tab.texts(css("dialog dt, dialog dd"))[..12] == [
    "Crowns brought up", "3,020",
    "Paid for food", "−1,298",
    "Spent on 7 steps of the plan", "−826",
    "From 2 sales in the plan", "300",
    "Change in the purse", "1,196",
    "In the purse", "1,216",
  ]
}

test "the welcome adds up when another tab has sold a hoist by hand" {
  var theirs = after_relay()
  expect orders.give(edit theirs, :build_hoist(1))
  tab = open_game(theirs, ago: 3h)
  wait(1s)
  var later = Timeline(theirs, Clock.now() - 3h - 1s)
  later.skip_to(Clock.now() - 1h)
  expect later.give(:sell_hoist(1, :windlass), later.as_of)
  write_save(tab, later)
  wait(1s)
  expect tab.texts(css("dialog dd")) == ["0", "0", "150", "150", "1,366", "54", "0"]
  expect tab.is_visible("Gained by selling in another tab")
}

test "the welcome keeps to the time away, while the plan runs on behind it" {
  tab = open_game(Game())
  steps = relay_steps + [:buy(:packs(:frames))]
  saved_before = with_running_plan(Game(), steps, Clock.now() - 230s)
  write_save(tab, saved_before)
  wait(1s)
  report = tab.texts(css("dialog dd, dialog .next"))
  wait(10s)
  expect tab.texts(css(".load small"))[0] == "10 of 10, trudging"
  expect tab.texts(css("dialog dd, dialog .next")) == report
  expect report.last() == "“Buy ash frames” is waiting for crowns: 78 more."
}
