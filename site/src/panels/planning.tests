import test_tabs { BrowserTab, css, open_blank_tab, open_tab, wait }
import ../helpers { buy_supply, draft_relay, open_game, slide, start_plan }
import ../play/ready_made { after_relay, first_landing_cleared, rich_company }

with test_tabs

fn listed(tab: BrowserTab) -> List<Text> { tab.texts(css(".step .what")) }

fn next_step(tab: BrowserTab) -> Text { tab.texts(css(".plan .next")).join("") }

fn draft_clogs_and_porter(tab: BrowserTab) {
  tab.click("Draft a plan")
  tab.click("Buy clogs")
  tab.click("Add a porter to the Foxes")
  tab.click("Plan")
}

test "the steps are listed with their prices and a total" {
  tab = open_tab("/")
  tab.click("Plan")
  expect listed(tab).is_empty() and tab.is_disabled("Start")
  tab.click("Crews")
  draft_relay(tab)
  tab.click("Plan")
  expect listed(tab) == [
    "A porter for the Foxes",
    "A porter for the Foxes",
    "Foxes: from daylight to the Bat Gallery",
    "Buy wicker baskets",
    "Form the Herons, from the Bat Gallery to the Ossuary",
    "A porter for the Herons",
  ]
  expect tab.texts(css(".step .price, .plan .total dd"))
    == ["20", "22", "0", "180", "0", "24", "246"]
}

test "Start ends drafting, and Pause or drafting again stops the plan" {
  tab = open_tab("/")
  draft_relay(tab)
  start_plan(tab)
  expect not tab.is_checked("Draft a plan") and tab.texts(css(".purse dd")) == ["20"]
  expect next_step(tab) == "“A porter for the Foxes” is waiting for crowns: 2 more."
  tab.click(each("Pause", "Draft a plan"))
  wait(20s)
  expect listed(tab).size == 5
  tab.click("Start")
  expect listed(tab).size == 3 and tab.texts(css(".steps-done .price")) == ["0", "22", "20"]
}

test "a double click on Start carries out what it can, and pauses the plan again" {
  set_time_limit(2m)
  tab = open_tab("/")
  tab.click("Draft a plan")
  for _ in 0..2 { tab.click("Add a porter to the Foxes") }
  tab.click("Plan")
  tab.double_click("Start")
  expect tab.count(css(".porter")) == 4 and tab.texts(css(".purse dd")) == ["20"]
  expect tab.is_visible("Plan paused: 1 step left")
  expect next_step(tab) == "The plan isn't running. It's waiting for you to press Start."
}

test "the tab says when a step is waiting for its landing" {
  tab = open_game(first_landing_cleared())
  tab.click("Draft a plan")
  tab.click("Camp at the Bat Gallery")
  start_plan(tab)
  expect next_step(tab) == "“Camp at the Bat Gallery” is waiting for its landing to be reached."
}

test "gear that was bought by hand is crossed off, and the next grade isn't bought in its place" {
  rich = rich_company()
  tab = open_game(rich)
  tab.click("Supplies")
  for _ in 0..2 {
    tab.click("Draft a plan")
    buy_supply(tab, "Buy wicker baskets")
  }

  start_plan(tab)
  expect tab.texts(css(".steps-done span")) == ["Buy wicker baskets", "Already owned"]
  expect tab.texts(css(".purse dd")) == [(rich.stair.ledger.purse - 180).with_commas()]
  tab.click("Supplies")
  expect tab.texts(css(".supply h3"))[1] == "Wicker baskets"
}

test "a treadwheel with no windlass pauses the plan, and nothing is spent" {
  tab = open_game(rich_company())
  purse = tab.texts(css(".purse dd"))
  tab.click("Draft a plan")
  tab.click("Windlass from the Root Cellar")
  tab.click("Treadwheel from the Root Cellar")
  tab.click("Plan")
  tab.click("Remove: Windlass from the Root Cellar")
  tab.click("Start")
  expect next_step(tab)
    == "The plan has paused at “Treadwheel from the Root Cellar”. The treadwheel needs a windlass first."
  expect tab.is_visible("Start") and tab.texts(css(".purse dd")) == purse
}

test "a load that's set by hand outlasts a step that changes the stretch" {
  tab = open_tab("/")
  tab.click("Draft a plan")
  tab.click("Buy clogs")
  slide(tab, "Bottom landing of the Foxes", 2)
  start_plan(tab)
  tab.click("Crews")
  tab.type("Load of the Foxes", "5")
  wait(2m)
  expect tab.texts(css(".crew small")) == ["Daylight to Bat Gallery", "5 of 6, trudging"]
}

test "a plan that finds its crew gone pauses, and the player is told at any desk" {
  tab = open_tab("/")
  tab.click("Draft a plan")
  for _ in 0..2 { tab.click("Add a porter to the Foxes") }
  start_plan(tab)
  tab.click("Crews")
  tab.click("Disband the Foxes")
  wait(300ms)
  expect tab.is_visible("The plan has paused at “A porter for the Foxes”. The Foxes' crew is gone.")
  expect tab.is_visible("Plan paused: see the Plan tab")
}

test "dragging a load and then choosing a cargo is one step" {
  tab = open_tab("/")
  tab.click("Draft a plan")
  for load in ["5", "4"] { tab.type("Load of the Foxes", load) }
  tab.type("What the Foxes bring up", "Coins only")
  tab.click("Plan")
  expect listed(tab) == ["Foxes: a load of 4, bring up coins only"]
}

test "a change to a crew joins its last step, even one that's impossible" {
  tab = open_game(after_relay())
  for button in ["Draft a plan", "Supplies", "Buy ash frames", "Crews"] { tab.click(button) }
  tab.type("Load of the Foxes", "9")
  for button in ["Plan", "Remove: Buy ash frames", "Crews"] { tab.click(button) }
  slide(tab, "Bottom landing of the Foxes", 3)
  expect tab.texts(css(".crew[data-team=foxes] :is(.holdup, small)"))
    == ["As planned", "Daylight to Bat Gallery", "8 of 8, trudging"]
  tab.click("Plan")
  expect tab.texts(css(".step :is(.what, .caution)"))
    == ["Foxes: from daylight to the Ossuary, a load of 9", "The packs can't hold a load of 9."]
}

test "steps that have become impossible say why, and they and gear that's owned cost nothing" {
  tab = open_game(after_relay())
  by_hand_too = ["Form a crew at the Ossuary", "Release a porter from the Herons"]
  tab.click("Draft a plan")
  for button in by_hand_too { tab.click(button) }
  tab.click("Supplies")
  for title in ["Buy clogs", "Buy hobnail boots", "Build a bakehouse"] { buy_supply(tab, title) }
  tab.click("Draft a plan")
  buy_supply(tab, "Build a bakehouse")
  tab.click("Crews")
  for button in by_hand_too { tab.click(button) }
  for button in ["Plan", "Remove: Buy clogs"] { tab.click(button) }
  expect tab.texts(css(".step :is(.caution, .price), .plan .total dd")) == [
    "The Newts have already been formed.",
    "The Herons have no porters.",
    "The hobnail boots need clogs first.",
    "Owned",
    "0",
  ]
}

test "the keyboard moves and removes steps" {
  set_time_limit(2m)
  tab = open_tab("/")
  draft_clogs_and_porter(tab)
  tab.focus("Start")
  for key in ["tab", "space", "down", "space"] { tab.press(key) }
  expect listed(tab) == ["A porter for the Foxes", "Buy clogs"]
  for key in ["tab", "enter"] { tab.press(key) }
  expect listed(tab) == ["A porter for the Foxes"]
  expect tab.is_focused("Remove: A porter for the Foxes")

  // With no steps left, Start does nothing.
  tab.press("enter")
  tab.focus("Start")
  tab.press("enter")
  expect listed(tab).is_empty() and tab.is_checked("Draft a plan")
}

test "a finger moves and removes steps on a phone" {
  set_time_limit(2m)
  tab = open_blank_tab()
  tab.add_touch_screen()
  tab.resize(375, 740)
  tab.visit("/")
  draft_clogs_and_porter(tab)
  tab.tap("Move A porter for the Foxes")
  tab.tap(css(".step .what", text: "Buy clogs"))
  expect listed(tab) == ["A porter for the Foxes", "Buy clogs"]
  wait(1s)
  tab.tap("Remove: Buy clogs")
  expect listed(tab) == ["A porter for the Foxes"]
  expect not tab.overflows_horizontally(css(".office"))
}

test "starting over leaves an empty plan" {
  tab = open_tab("/")
  draft_clogs_and_porter(tab)
  for button in ["How to play", "Start over", "Put it all back"] { tab.click(button) }
  expect listed(tab).is_empty() and not tab.is_checked("Draft a plan")
}
