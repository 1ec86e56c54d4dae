import test_tabs { BrowserTab, css, open_tab, wait }
import ../helpers { open_game, slide, start_plan }
import ../play/ready_made { after_relay, first_landing_cleared, played_for }

with test_tabs

fn headline(tab: BrowserTab) -> Text { tab.texts(css(".foreman h2"))[0] }

test "the foreman lists his remedies with the cheapest first" {
  tab = open_tab("/")
  expect headline(tab) == "The Foxes are flat out"
  expect tab.texts(css(".remedies span"))
    == ["One more for the Foxes", "20", "Buy clogs", "120", "Buy wicker baskets", "180"]
}

test "his advice leads from a bare landing to a relay of two crews" {
  tab = open_game(first_landing_cleared())
  expect headline(tab) == "Nothing comes up from the Bat Gallery"
  expect tab.texts(css(".plaque.bottleneck h2")) == ["Bat Gallery"]
  tab.click("New crew at the Root Cellar")
  expect headline(tab) == "The Herons have no porters"
  tab.click("Borrow one of the Foxes")
  expect tab.texts(css(".headcount")) == ["2 porters", "1 porter"]
  tab.click("Disband the Foxes")
  expect headline(tab) == "No food reaches the Herons"
}

test "as his advice is taken, he names each bottleneck and its remedies" {
  set_time_limit(2m)
  (minutes, said): (Int, List<Text>) = each(
    (1, ["The kitchen can't keep up", "Build a bakehouse", "Buy wicker baskets"]),
    (2, ["Nothing is holding things up"]),
    (15, ["Food runs out at the Crystal Vault", "Camp at the Crystal Vault", "Buy hobnail boots"]),
    (16, ["Thrones need a hoist from the Cold Forge", "Windlass from the Cold Forge"]),
    (20, ["The statue can't get past the Hoard", "Treadwheel from the Hoard"]),
    (27, ["Treasure piles up at the Crystal Vault", "Treadwheel from the Crystal Vault"]),
  )
  tab = open_game(played_for(minutes))
  expect tab.texts(css(".foreman h2, .remedies .what")) == said
}

test "a stretch that he changes moves the crew's slider" {
  tab = open_game(first_landing_cleared())
  tab.click("Send the Foxes to the Bat Gallery")
  expect tab.value("Bottom landing of the Foxes") == "2"
}

test "his buttons keep still for someone who's reaching for one, by mouse or by keyboard" {
  tab = open_tab("/")
  wait(5500ms)
  before = tab.texts(css(".remedies .what"))
  if each(true, false) {
    tab.hover("One more for the Foxes")
  } else {
    tab.press_in("Show me", "tab")
  }

  wait(1s)
  expect tab.texts(css(".remedies .what")) == before
  wait(3s)
  expect tab.texts(css(".remedies .what")) != before
}

test "he looks again as soon as a step of the plan is carried out" {
  tab = open_tab("/")
  tab.click("Draft a plan")
  for _ in 0..2 { tab.click("Add a porter to the Foxes") }
  tab.click("Form a crew at the Root Cellar")
  start_plan(tab)
  wait(12300ms)
  expect headline(tab) == "The Herons have no porters"
}

test "on a phone his note is short, and keeps one height as the game goes on" {
  set_time_limit(2m)
  tab = open_game(played_for(each(0, 4, 17, 25)))
  tab.resize(390, 800)
  expect tab.bounding_box(css(".foreman")).height == 120.0
  expect tab.bounding_box(css("[role=tabpanel]")).y <= 800.0 - 150.0
}

const seen_to = "The plan sees to it."

// These are his buttons, or what he says in their place.
fn offered(tab: BrowserTab) -> List<Text> { tab.texts(css(".remedies .what, .remedies p")) }

test "while you draft, he offers what's still missing, until the plan reaches the landing" {
  set_time_limit(2m)
  tab = open_game(after_relay())
  tab.click("Draft a plan")
  at_first = offered(tab)
  expect at_first == ["Send the Herons to the Glowcap Grotto Free", "New crew at the Ossuary Free"]
  tab.click("Send the Herons to the Glowcap Grotto")
  expect headline(tab) == "Nothing comes up from the Glowcap Grotto" and offered(tab) == [seen_to]
  expect tab.is_visible("Drafting: 1 step, 0 crowns")

  tab.click("Plan")
  tab.click("Remove: Herons: from the Bat Gallery to the Glowcap Grotto")
  expect offered(tab) == at_first
  tab.click("New crew at the Ossuary")
  expect offered(tab) == ["Borrow one of the Foxes Free", "One more for the Newts"]
  tab.click("One more for the Newts")
  wait(4s)
  expect offered(tab) == [seen_to]

  tab.click("Draft a plan")
  expect offered(tab) == at_first
}

test "he offers nothing for a crew that the plan has staffed" {
  tab = open_game(after_relay())
  for button in ["Form a crew at the Ossuary", "Draft a plan"] { tab.click(button) }
  for _ in 0..6 { tab.click("Add a porter to the Newts") }
  expect headline(tab) == "The Newts have no porters" and offered(tab) == [seen_to]
}

test "if Start mends the bottleneck while he's keeping still, he doesn't ask for it again" {
  tab = open_game(after_relay())
  for button in [
    "Form a crew at the Ossuary",
    "Draft a plan",
    "Add a porter to the Newts",
    "Plan",
  ] {
    tab.click(button)
  }

  tab.hover(css(".foreman h2"))
  tab.click("Start")
  expect headline(tab) == "The Newts have no porters" and offered(tab) == [seen_to]
  wait(3s)
  expect headline(tab) != "The Newts have no porters" and not tab.is_visible(seen_to)
}

test "he offers nothing for a crew that the plan has fed" {
  tab = open_game(after_relay())
  slide(tab, "Bottom landing of the Foxes", 1)
  for button in ["Draft a plan", "Send the Foxes to the Bat Gallery"] { tab.click(button) }
  expect headline(tab) == "No food reaches the Herons" and offered(tab) == [seen_to]
}

test "he doesn't offer a change that would only be lost in an impossible step" {
  set_time_limit(2m)
  tab = open_game(after_relay())
  for button in ["Draft a plan", "Supplies", "Buy ash frames", "Crews"] { tab.click(button) }
  tab.type("Load of the Herons", "9")
  for button in ["Plan", "Remove: Buy ash frames"] { tab.click(button) }
  expect offered(tab) == ["New crew at the Ossuary Free"]
}
