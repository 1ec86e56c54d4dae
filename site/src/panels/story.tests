import test_tabs { css, open_tab, wait }
import ../helpers { open_game }
import ../play/game { Game }
import ../play/helpers as playing
import ../play/ready_made { played_for }

with test_tabs

fn purse_and_debt(game: Game) -> List<Text> {
  [game.stair.ledger.purse.with_commas(), game.stair.ledger.slate.with_commas()]
}

test "the prologue goes when its advice is taken, and news is told once" {
  tab = open_tab("/")
  wait(4s)
  expect tab.is_visible(news(1)) and tab.count(css(".prologue")) == 1
  tab.click("Add a porter to the Foxes")
  tab.reload()
  wait(1s)
  expect not tab.is_visible(news(1)) and tab.count(css(".prologue")) == 0
}

test "the prologue covers none of the picture" {
  set_time_limit(2m)
  tab = open_tab("/")
  for width in [375, 1280, 1920] {
    tab.resize(width, 800)
    prologue = tab.bounding_box(css(".prologue"))
    expect prologue.y + prologue.height <= tab.bounding_box(css(".backdrop")).y
  }
}

test "the statue is celebrated once, and stands in daylight" {
  set_time_limit(3m)
  var game = Game()
  while game.statue_raised_at is none { playing.follow_foreman(edit game) }
  tab = open_game(game)
  expect tab.is_visible("The statue sees daylight")
  expect tab.texts(css("dialog dd"))[1..3] == purse_and_debt(game)
  tab.click("Fetch the rest")
  tab.reload()
  expect tab.count(css("dialog")) == 0
  expect tab.count(css(".statue")) == 1 and tab.count(css("[data-depth='0'] .statue")) == 1
}

test "the last coin ends the game, with its score" {
  set_time_limit(3m)
  game = played_for(55)
  tab = open_game(game)
  minutes = (game.statue_raised_at else 0) / 240
  percent = 100 * game.stair.ledger.food_bill / 755_040
  expect tab.texts(css(".verdict")) == [
    "The statue was up in {minutes} minutes. Food has cost {percent}% of all that you've raised.",
  ]
  expect tab.texts(css("dialog dd"))[0] == "755,040"
  expect tab.texts(css("dialog dd"))[1..3] == purse_and_debt(game)
  tab.click("Sit down at last")
  expect tab.is_visible("100.0% raised") and tab.is_visible("There's nothing left to carry")
}
