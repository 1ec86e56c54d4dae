import test_tabs { css, open_tab, role, wait }
import ../helpers { open_game }
import ../play/ready_made { first_landing_cleared, idle_relay }

with test_tabs

test "the plaques say what lies where, and what food costs there" {
  tab = open_tab("/")
  expect tab.texts(css("#landing-0 .treasure, #landing-2 .treasure, #landing-9 .treasure"))
    == ["No treasure", "30 silver, 100 copper", "1 statue, 36 thrones, 16,000 gold"]
  expect tab.texts(css(".cost")) == ["cost ×1.5"]
  tab.click("Form a crew at the Root Cellar")
  tab.click("Add a porter to the Herons")
  tab.type("Load of the Herons", "4")
  expect tab.texts(css(".cost")) == ["cost ×1.5", "cost ×3.0"]
}

test "building is offered only on landings that have been reached" {
  tab = open_tab("/")
  expect tab.count(css(".works")) == 0
  wait(5s)
  expect tab.count(css(".works")) == 1 and tab.is_disabled("Camp at the Root Cellar")
  expect tab.texts(css(".works .price")) == ["60", "300"]
}

test "a camp is paid for once, and then stocked by the porters" {
  set_time_limit(2m)
  tab = open_game(first_landing_cleared())
  tab.double_click("Camp at the Root Cellar")
  wait(90s)
  expect tab.texts(css(".purse dd, #landing-1 .stock")) == ["148", "48 rations"]
  expect tab.is_disabled("Canteen at the Root Cellar")
}

test "rations put by for the way home are in the books, but not in the larders" {
  tab = open_game(idle_relay())
  expect tab.texts(css(".stock"))[..4] == ["12 rations", "0 rations", "16 rations", "0 rations"]
  expect tab.texts(css("#landing-3 .price")) == ["120", "300"]
  tab.click("Books")
  expect tab.texts(css(".rations dd"))[0] == "{12 + 16 + 2 * 3}"
}

test "the keyboard can find out what's put by, and what a hoist does before it's affordable" {
  set_time_limit(2m)
  tab = open_game(first_landing_cleared())
  tab.focus("Go to Hoard")
  var tips = ""
  for _ in 0..6 {
    tab.press("tab")
    wait(1s)
    tips.add(tab.texts(role(:tooltip)).join(" "))
  }

  expect tips.contains("0 put by") and tips.contains("Hoists 12 at a time")
}

test "a plaque's tooltip has what's put by there, and what a ration costs" {
  tab = open_game(idle_relay())
  expect tab.attribute(css("#landing-2 .food"), "data-tip")
    == "Rations in the larder, besides 3 put by for the way home. To leave one here, 3.0 have to be baked."
}
