import test_tabs { css, open_tab, wait }
import ./helpers { buy_supply, draft_relay, open_game, open_text, purse, saved_text, start_plan }
import ./play/ready_made { played_for }

with test_tabs

test "three porters go down with bread, and come up with copper" {
  tab = open_tab("/")
  wait(2s)
  expect tab.count(css(".porter.walking .loaf")) == 3
  wait(6s)
  expect tab.count(css(".porter.walking .sack")) == 3
}

// The oven bakes once a second, so Start can fall on any of four ticks between loaves.
test "the first game in README.md goes as shown, whenever Start is pressed" {
  set_time_limit(3m)
  tab = open_tab("/")
  wait(2m)
  expect tab.texts(css(".purse dd, .foreman h2"))
    == ["208", "Nothing comes up from the Bat Gallery"]
  tab.click("Supplies")
  buy_supply(tab, "Buy wicker baskets")
  expect purse(tab) == "28"

  for button in ["Draft a plan", "Send the Foxes to the Bat Gallery", "Crews"] { tab.click(button) }
  tab.click("Form a crew at the Bat Gallery")
  for _ in 0..2 { tab.click("Add a porter to the Herons") }
  expect tab.is_visible("Drafting: 4 steps, 42 crowns")
  tab.click("Plan")
  wait(1s + 250ms * each(0..4))
  expect tab.texts(css(".ten-minutes tr:nth-child(3) td")) == ["Purse at the end", "1,566", "28"]

  tab.click("Start")
  expect purse(tab) == "8"
  expect tab.is_visible("“A porter for the Herons” is waiting for crowns: 14 more.")
  tab.click("Books")
  wait(10m)
  expect tab.texts(css(".crowns dd")) == ["40", "3,020", "−1,272", "−222", "1,566", "0"]
  expect tab.is_visible("Nothing comes up from the Glowcap Grotto")
}

test "the porters work on while the page is closed" {
  first = open_tab("/")
  wait(6s)
  first.close()
  wait(3h)
  tab = open_tab("/")
  wait(1s)
  expect tab.is_visible("You were gone for 3 hours.")

  // That's 90 sacks at 4 crowns, less 36 rations eaten and 12 on the shelf at 4 crowns. Three of
  // the rations were eaten before the page was closed.
  expect tab.texts(css("dialog dd")) == ["360", "−192", "168", "208", "0", "33"]
  tab.click("Back to work")
  expect tab.count(css("dialog")) == 0
}

test "the welcome back lists the steps that were done, and what holds up the next" {
  first = open_tab("/")
  draft_relay(first)
  first.click("Supplies")
  for title in ["Buy ash frames", "Buy padded yokes"] { buy_supply(first, title) }
  start_plan(first)
  expect first.texts(css(".purse dd")) == ["20"]
  first.close()
  wait(8h)
  tab = open_tab("/")
  wait(1s)
  expect tab.texts(css("dialog li .price")) == ["22", "0", "180", "0", "24", "900"]
  expect tab.texts(css("dialog li .what"))[5] == "Buy ash frames"
  expect tab.is_visible("“Buy padded yokes” is waiting for crowns: 2,858 more.")

  // The first three landings held 150 silver at 14 crowns, and 230 copper at 4.
  expect tab.texts(css("dialog dd"))[..6] == ["3,020", "−1,272", "−1,126", "622", "642", "16"]
}

test "starting over asks first, and then lasts" {
  tab = open_tab("/")
  tab.click("Add a porter to the Foxes")
  tab.click("How to play")
  tab.click("Start over")
  tab.click("Cancel")
  expect tab.count(css(".porter")) == 4
  tab.click("Start over")
  tab.click("Put it all back")
  expect tab.count(css("dialog")) == 0
  tab.reload()
  expect tab.texts(css(".purse dd, .headcount")) == ["40", "3 porters"]
}

test "the page fits a phone, and no plaque covers the next, or a room or a hoist" {
  set_time_limit(2m)
  tab = open_game(played_for(17))
  tab.resize(each(375, 320, 430), 740)
  expect not tab.overflows_horizontally(css("html"))
    and not tab.overflows_horizontally(css(".office"))
  for depth in 0..9 {
    upper = tab.bounding_box(css("#landing-{depth}"))
    expect upper.y + upper.height <= tab.bounding_box(css("#landing-{depth + 1}")).y
  }

  // The hoists and the rooms are left of the stair tower, which begins at 590 of 800.
  picture = tab.bounding_box(css(".backdrop"))
  for depth in 0..=9 {
    expect tab.bounding_box(css("#landing-{depth}")).x >= picture.x + picture.width * 590.0 / 800.0
    expect not tab.overflows_horizontally(css("#landing-{depth}"))
  }
}

test "a save with a forged purse is refused, and the player is told" {
  first = open_tab("/")
  first.click("Add a porter to the Foxes")
  saved = saved_text(first) else ""
  first.close()
  tab = open_text(saved.replace(`"purse":20`, `"purse":9000`))
  expect tab.texts(css(".purse dd")) == ["40"]
  expect tab.is_visible("Your saved game couldn't be read, so this is a new one.")
}

test "a save whose game doesn't add up is refused, and the player is told" {
  first = open_tab("/")
  first.click("Add a porter to the Foxes")
  saved = saved_text(first) else ""
  first.close()
  (honest, forged) = each(
    (`"crews":[`, `"crews":[{"team":"foxes","top":0,"bottom":1,"load":6},`),
    (`"load":6`, `"load":16`),
    (`"deepest":0`, `"deepest":0,"statue_raised_at":0`),
  )
  tab = open_text(saved.replace(honest, forged))
  expect tab.texts(css(".purse dd, .headcount")) == ["40", "3 porters"]
  expect tab.is_visible("Your saved game couldn't be read, so this is a new one.")
}

test "nothing breaks when a game in full swing is played at random" {
  set_time_limit(3m)
  tab = open_game(played_for(each(0, 18)))
  tab.run_random_steps(80)
  tab.visit("/")
  expect tab.count(css(".plaque")) == 10 and tab.count(css(".toast[data-kind=warning]")) == 0
}

test "nothing breaks when a plan is drafted and run at random" {
  set_time_limit(3m)
  tab = open_tab("/")
  draft_relay(tab)
  if each(true, false) { start_plan(tab) }
  tab.run_random_steps(80)
  tab.visit("/")
  expect tab.count(css(".plaque")) == 10
  expect not tab.is_visible("Your saved game couldn't be read, so this is a new one.")
}

test "Tab stops at everything that has a tooltip, on every desk and at any stage" {
  set_time_limit(2m)
  tab = open_game(played_for(each(0, 5, 17)))
  for desk in ["Crews", "Supplies", "Books", "Plan"] {
    tab.click(desk)
    stops =
      tab.count(css("button[data-tip]:not([disabled]):not([tabindex]), [data-tip][tabindex='0']"))
    expect stops > 0 and stops == tab.count(css("[data-tip]"))
  }
}
