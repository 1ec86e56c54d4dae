import test_tabs { css }
import ../helpers { open_game }

test "the foreman first looks once the game has been brought up to date" with test_tabs {
  tab = open_game(Game(), ago: 100s)
  expect tab.texts(css(".bar .income dd, .foreman h2"))
    == ["+0", "Nothing comes up from the Bat Gallery"]
}
