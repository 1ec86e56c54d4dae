import test_tabs { BrowserTab, css, open_tab, wait }
import ../helpers { draft_relay, slide }

with test_tabs

fn summary(tab: BrowserTab) -> Text { tab.texts(css(".drafting-switch p")).join("") }

test "the controls show the company as planned, and the picture and the bar the real one" {
  tab = open_tab("/")
  draft_relay(tab)
  expect summary(tab) == "Drafting: 6 steps, 246 crowns"
  expect tab.texts(css(".crew h3, .headcount, .crew small")) == [
    "Foxes", "5 porters", "Daylight to Bat Gallery", "8 of 8, trudging",
    "Herons", "1 porter", "Bat Gallery to Ossuary", "8 of 8, trudging",
  ]
  expect tab.texts(css(".purse dd")) == ["40"]
  expect tab.count(css(".porter")) == 3 and tab.count(css(".handrail")) == 1
  tab.click("Supplies")
  expect tab.is_checked("Draft a plan") and tab.texts(css(".supply .price"))[1] == "900"

  tab.click("Draft a plan")
  expect summary(tab) == "Plan paused: 6 steps left"
  expect tab.texts(css(".supply h3"))[1] == "Flour sacks"
  tab.click("Crews")
  expect tab.texts(css(".headcount")) == ["3 porters"]
}

test "the game goes on while you draft, just as it would have" {
  tab = open_tab("/")
  draft_relay(tab)
  wait(100s)
  expect tab.texts(css(".purse dd")) == ["208"] and summary(tab) == "Drafting: 6 steps, 246 crowns"
}

test "a plan can build on a landing that nobody has reached" {
  tab = open_tab("/")
  tab.click("Draft a plan")
  tab.click("Windlass from the Hoard")
  tab.click("Treadwheel from the Hoard")
  expect summary(tab) == "Drafting: 2 steps, 1,800 crowns" and tab.count(css(".hoist")) == 0
}

test "the foreman's buttons add steps, and follow the company as planned, even after a reload" {
  tab = open_tab("/")
  tab.click("Draft a plan")
  tab.click("Buy clogs")
  tab.click(css(".remedies [aria-label='Camp at the Root Cellar']"))
  if each(false, true) { tab.reload() }
  expect summary(tab) == "Drafting: 2 steps, 180 crowns"
  expect tab.texts(css(".remedies span")) == [
    "One more for the Foxes",
    "20",
    "Buy wicker baskets",
    "180",
    "Windlass from the Root Cellar",
    "300",
  ]
}

test "a stretch that ends up where it was isn't a step" {
  tab = open_tab("/")
  tab.click("Draft a plan")
  slide(tab, "Bottom landing of the Foxes", 0)
  expect summary(tab) == "Drafting: 0 steps, 0 crowns"
}

test "the hundred and first step is refused with one message, and the hundred are kept" {
  set_time_limit(2m)
  tab = open_tab("/")
  tab.click("Draft a plan")
  for _ in 0..50 {
    tab.click("Release a porter from the Foxes")
    tab.click("Add a porter to the Foxes")
  }

  tab.click("Add a porter to the Foxes")
  tab.type("Load of the Foxes", "4")
  expect tab.is_visible("A plan holds 100 steps, so that one wasn't added.")
  expect tab.count(css(".toast")) == 1 and tab.value("Load of the Foxes") == "6"
  expect summary(tab) == "Drafting: 100 steps, 0 crowns"
}
