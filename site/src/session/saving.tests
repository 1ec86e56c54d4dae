import test_tabs { css, open_tab, wait }
import ../helpers { open_game, save_of, saved_text, write_save, write_text }
import ../play/ready_made { first_landing_cleared }

with test_tabs

test "a frozen tab's next save takes up another tab's orders" {
  tab = tab_that_missed([:add_porter(:foxes)])
  wait(6s)
  expect tab.texts(css(".purse dd, .headcount")) == ["188", "4 porters"]
  tab.reload()
  expect tab.texts(css(".purse dd, .headcount")) == ["188", "4 porters"]
}

test "when nothing more can be saved, reading the old save again doesn't undo any orders" {
  tab = open_game(first_landing_cleared())
  tab.set_storage_full(true)
  tab.click("Add a porter to the Foxes")
  wait(6s)
  tab.click("Add a porter to the Foxes")
  wait(6s)
  expect tab.texts(css(".purse dd, .headcount")) == ["166", "5 porters"]
}

test "a save from a tab that lags doesn't take crowns back out of the purse" {
  tab = open_game(Game())
  wait(100s)
  write_save(tab, save_of(Game(), ago: 100s))
  expect tab.texts(css(".purse dd")) == ["208"]
}

test "nothing on the screen changes when a tab hears an earlier save of its own game" {
  set_time_limit(2m)
  tab = open_game(Game())
  earlier = saved_text(tab)

  // The next minute is played again every three seconds, and on hearing a save.
  wait(3s * each(0..=8) + 100ms)
  before = tab.screen()
  write_text(tab, earlier)
  expect tab.screen() == before
}

test "a hidden tab saves nothing, so it can't race an order, and still loses no work" {
  tab = open_game(Game())
  saved_before = saved_text(tab)
  tab.hide()
  wait(100s)
  expect saved_text(tab) == saved_before
  tab.close()

  next = open_tab("/")
  wait(6s)
  expect next.texts(css(".purse dd")) == ["208"]
  expect saved_text(next) != saved_before
}
