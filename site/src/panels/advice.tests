import test_tabs { BrowserTab, css, open_tab, wait }
import ../helpers { first_landing_cleared, open_game, played_for, start_plan }

with test_tabs

fn headline(tab: BrowserTab) -> Text { tab.texts(css(".foreman h2"))[0] }

test "the foreman lists his remedies with the cheapest first" {
  tab = open_tab("/")
  expect headline(tab) == "The Foxes are flat out"
  expect tab.texts(css(".remedies span"))
    == ["One more for the Foxes", "20", "Buy clogs", "120", "Buy wicker baskets", "180"]
}

test "his advice leads from a bare landing to a relay of two crews" {
  tab = open_game(first_landing_cleared())
  expect headline(tab) == "Nothing comes up from the Bat Gallery"
  expect tab.texts(css(".plaque.bottleneck h2")) == ["Bat Gallery"]
  tab.click("New crew at the Root Cellar")
  expect headline(tab) == "The Herons have no porters"
  tab.click("Borrow one of the Foxes")
  expect tab.texts(css(".headcount")) == ["2 porters", "1 porter"]
  tab.click("Disband the Foxes")
  expect headline(tab) == "No food reaches the Herons"
}

test "a stretch that he changes moves the crew's slider" {
  tab = open_game(first_landing_cleared())
  tab.click("Send the Foxes to the Bat Gallery")
  expect tab.value("Bottom landing of the Foxes") == "2"
}

test "his buttons keep still for someone who's reaching for one, by mouse or by keyboard" {
  tab = open_tab("/")
  wait(5500ms)
  before = tab.texts(css(".remedies .what"))
  if each(true, false) {
    tab.hover("One more for the Foxes")
  } else {
    tab.press_in("Show me", "tab")
  }

  wait(1s)
  expect tab.texts(css(".remedies .what")) == before
  wait(3s)
  expect tab.texts(css(".remedies .what")) != before
}

test "he looks again as soon as a step of the plan is carried out" {
  tab = open_tab("/")
  tab.click("Draft a plan")
  for _ in 0..2 { tab.click("Add a porter to the Foxes") }
  tab.click("Form a crew at the Root Cellar")
  start_plan(tab)
  wait(12300ms)
  expect headline(tab) == "The Herons have no porters"
}

test "on a phone his note is short, and keeps one height as the game goes on" {
  set_time_limit(2m)
  tab = open_game(played_for(each(0, 4, 17, 25)))
  tab.resize(390, 800)
  expect tab.bounding_box(css(".foreman")).height == 120.0
  expect tab.bounding_box(css("[role=tabpanel]")).y <= 800.0 - 150.0
}
