import test_tabs { BrowserTab, css, open_tab, wait }
import ./helpers { draft_relay, open_game, save_of, saved_in, saved_text, start_plan, write_save }
import ./play/crew { Crew }
import ./play/helpers as playing { with_plan }
import ./play/ready_made { first_landing_cleared, played_for }

with test_tabs

// Returns a tab that shows 208 crowns, and has missed another tab's orders.
fn tab_that_missed(missed: List<Order>) -> BrowserTab {
  var theirs = first_landing_cleared()
  tab = open_game(theirs)
  for order in missed { expect orders.give(edit theirs, order) }
  write_save(tab, save_of(theirs), is_heard: false)
  expect tab.texts(css(".purse dd, .headcount")) == ["208", "3 porters"]
  tab
}

test "an order in a tab that has just woken is added to another tab's" {
  tab = tab_that_missed([:add_porter(:foxes)])
  tab.click("Camp at the Root Cellar")
  tab.reload()
  expect tab.texts(css(".purse dd, .headcount")) == ["{208 - 20 - 60}", "4 porters"]
  expect tab.count(css(".camp")) == 1
}

test "a tab that has just woken doesn't buy at a price that it wasn't showing" {
  tab = tab_that_missed([:add_porter(:foxes), :add_porter(:foxes)])
  tab.click("Add a porter to the Foxes")
  expect tab.texts(css(".purse dd, .headcount, .hiring .price")) == ["166", "5 porters", "24"]
}

test "a tab that has just woken says so when it drops an order, and only then" {
  (missed, pressed, is_dropped) = each(
    (Order.add_porter(:foxes), "Add a porter to the Foxes", true),
    (Order.buy_packs, "Camp at the Root Cellar", true),
    (Order.disband_crew(:foxes), "Disband the Foxes", true),
    (Order.add_porter(:foxes), "Camp at the Root Cellar", false),
  )
  tab = tab_that_missed([missed])
  tab.click(pressed)
  expect tab.is_visible(dropped) == is_dropped
}

test "an order that's dropped because there's time away to play is reported too" {
  tab = open_game(Game())
  write_save(tab, save_of(Game(), ago: 3h), is_heard: false)
  tab.click("Disband the Foxes")
  expect tab.is_visible(dropped)
}

test "setting a load in a tab that has just woken keeps the stretch that another tab set" {
  tab = tab_that_missed([:change_crew(Crew { team: :foxes, top: 0, bottom: 2, load: 6 })])
  tab.type("Load of the Foxes", "4")
  tab.reload()
  expect tab.texts(css(".crew small")) == ["Daylight to Bat Gallery", "4 of 6, steady"]
}

test "closing the ending in a tab that has just woken doesn't bring back the old game" {
  set_time_limit(3m)
  tab = open_game(played_for(55))
  write_save(tab, save_of(first_landing_cleared()), is_heard: false)
  tab.click("Sit down at last")
  tab.reload()
  expect tab.texts(css(".purse dd")) == ["208"]
  expect saved_text(tab)?.contains("ending_seen") == false
}

test "an order doesn't undo the work that was done before it was given" {
  tab = open_game(Game())
  write_save(tab, save_of(Game(), ago: each(110s, 3h)), is_heard: false)
  tab.click("Disband the Foxes")
  wait(1s)
  expect tab.texts(css(".purse dd")) == ["208"]
}

test "a setting goes back if its order comes before the time away has been played" {
  tab = open_game(Game())
  write_save(tab, save_of(Game(), ago: 3h), is_heard: false)
  (field, wanted, was) = each(
    ("Bottom landing of the Foxes", "2", "1"),
    ("Load of the Foxes", "4", "6"),
    ("What the Foxes bring up", "Nothing", "anything"),
  )
  tab.type(field, wanted)
  tab.press("tab")
  wait(1s)
  tab.click("Back to work")
  expect tab.value(field) == was
}

test "a plan comes to the same whether you watch, reload, hide it or have two tabs open" {
  set_time_limit(3m)
  tab = open_tab("/")
  draft_relay(tab)
  start_plan(tab)
  tab.click("Books")
  wait(1100ms)
  way = each("watch", "reload", "hide", "two tabs")
  watcher = if way == "two tabs" { open_tab("/") } else { tab }
  wait(28_900ms)
  if way == "reload" { tab.reload() }
  if way == "hide" { tab.hide() }
  wait(570s)
  tab.show()
  for page in [tab, watcher] {
    page.click("Books")
    expect page.texts(css(".crowns dd"))[3..] == ["−246", "1,516", "54"]
    expect page.count(css(".porter")) == 6
  }
}

test "two tabs draft one plan, and either can start or pause it" {
  (first, second) = (open_tab("/"), open_tab("/"))
  first.click("Draft a plan")
  second.click("Buy clogs")
  first.click("Add a porter to the Foxes")
  start_plan(second)
  first.click("Plan")
  expect first.texts(css(".step .what")) == ["Buy clogs", "A porter for the Foxes"]
  first.click("Pause")
  expect second.is_visible("Plan paused: 2 steps left")
}

// Another tab makes these changes to the plan, while this one is frozen.
fn change_unheard(tab: BrowserTab, changes: List<Change>) {
  var theirs = saved_in(tab)
  for change in changes { expect theirs.change_plan(change, Clock.now()) }
  write_save(tab, theirs, is_heard: false)
}

test "a tab that has just woken never takes a step for an order, or an order for a step" {
  tab = open_game(first_landing_cleared())
  was_drafting = each(true, false)
  if was_drafting { tab.click("Draft a plan") }
  change_unheard(tab, [if was_drafting { :end_drafting } else { :begin_drafting }])
  tab.click("Add a porter to the Foxes")
  expect tab.is_visible(dropped) and tab.is_checked("Draft a plan") != was_drafting
  tab.click("Plan")
  expect tab.texts(css(".purse dd, .step")) == ["208"]
}

test "a tab that has just woken doesn't repeat a step, or start or remove one that it hasn't shown" {
  set_time_limit(2m)
  tab = open_game(first_landing_cleared())
  tab.click("Draft a plan")
  tab.click("Add a porter to the Foxes")
  tab.click("Plan")
  was_started = each(true, false)
  change_unheard(tab, if was_started { [:start] } else { [:remove(0), :add(:buy(:boots(:clogs)))] })
  tab.click(each("Start", "Remove: A porter for the Foxes"))
  expect tab.is_visible(dropped)
  expect tab.texts(css(".purse dd, .step .what")).join(", ")
    == if was_started { "188" } else { "208, Buy clogs" }
}

test "a plan isn't started in time away that hasn't been played yet" {
  tab = open_game(Game())
  tab.click("Draft a plan")
  tab.click("Buy clogs")
  old_save = with_plan(Game(), [:buy(:boots(:clogs))], Clock.now() - 3h)
  write_save(tab, old_save, is_heard: false)
  start_plan(tab)
  wait(1s)
  expect tab.is_visible(dropped) and tab.texts(css(".purse dd")) == ["208"]
  expect tab.texts(css("dialog .next"))
    == ["The plan isn't running. It's waiting for you to press Start."]
}
