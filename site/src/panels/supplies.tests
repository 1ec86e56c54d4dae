import test_tabs { css }
import ../helpers { open_game }
import ../play/ready_made { finished_game, first_landing_cleared }

test "bigger packs are paid for, and raise the crew's load" with test_tabs {
  tab = open_game(first_landing_cleared())
  tab.click("Supplies")
  expect tab.texts(css(".supply .price")) == ["150", "180", "120"]
  tab.click("Buy wicker baskets")
  expect tab.texts(css(".purse dd, .supply h3"))
    == ["28", "Cottage oven", "Wicker baskets", "Bare feet"]
  expect tab.is_disabled("Buy clogs")
  tab.click("Crews")
  expect tab.value("Load of the Foxes") == "8"
}

test "each offer says what it would do" with test_tabs {
  tab = open_game(first_landing_cleared())
  tab.click("Supplies")
  expect tab.texts(css(".supply small")) == [
    "Bakes up to 120 rations a minute, at 5 crowns each.",
    "Each porter can carry 8.",
    "Flights take 15% less time than barefoot.",
  ]
}

test "by the last coin, there's nobody left to hire and nothing better to buy" with test_tabs {
  set_time_limit(3m)
  tab = open_game(finished_game())
  tab.click("Sit down at last")
  expect tab.is_visible(
    "You've hired the whole village. Release a porter to move her to another crew."
  )
  tab.click("Supplies")
  expect tab.texts(css(".supply > :last-child"))
    == List.filled(3, "There's nothing better to be had.")
}
