import test_tabs { becomes_true, css, open_tab, wait }
import ../helpers { open_game }
import ../play/game { Game }
import ../play/ready_made { idle_relay, played_for }

with test_tabs

test "treasure is drawn on the landing where it lies" {
  tab = open_tab("/")
  expect tab.count(css("[data-depth='9'] .statue")) == 1
  expect tab.count(css("[data-depth='8'] .throne")) == 2
  expect tab.attribute(css("[data-depth='1'] .heap"), "data-metal") == "copper"
  expect tab.count(css("[data-depth='0'] .heap")) == 0
  wait(100s)
  expect tab.attribute(css("[data-depth='0'] .heap"), "data-metal") == "copper"
  expect tab.count(css("[data-depth='1'] .heap")) == 0
}

test "a camp's larder shows a loaf for every four rations" {
  var game = Game()
  game.stair.set_camp(1, :tent)
  game.run(1000)
  tab = open_game(game)
  expect tab.count(css("[data-depth='1'] .camp")) == 1 and tab.count(css(".camp")) == 1
  expect tab.count(css("[data-depth='1'] .loaf")) == 12
}

test "a hoist's basket rises with its load" {
  var game = Game()
  game.stair.improve_hoist(1, :windlass)
  game.run(6)
  tab = open_game(game)

  // One tick fills it, and five lift it 20 steps of the 100 that are drawn 220 high.
  expect tab.attribute(css(".basket"), "style") == "transform: translate(84px, 176px);"
  expect tab.count(css(".winding .basket .heap")) == 1
}

test "a crew's rope runs as far as it works, in the cutaway and the overview" {
  var game = Game()
  game.crews[0].bottom = 9
  tab = open_game(game)
  expect tab.attribute(css(".rail"), "d") == "M8 -20" + "l150 110l-150 110".repeat(3)
  expect tab.attribute(css(".overview line"), "y2") == "35%"
}

test "a crew's stretch is marked while the foreman says that it's flat out" {
  set_time_limit(2m)
  tab = open_game(played_for(8))
  expect tab.is_visible("The Herons are flat out")

  // They work from the Bat Gallery, whose floor is at 710, to the Glowcap Grotto, at 1,150.
  expect tab.attribute(css(".flat-out"), "y") == "660"
  expect tab.attribute(css(".flat-out"), "height") == "500"
  tab.click("Disband the Foxes")
  expect tab.is_visible("No food reaches the Herons") and tab.count(css(".flat-out")) == 0
}

test "porters dream of bread only while they're kept waiting for it" {
  var game = Game()
  game.stair.set_camp(1, :tent)
  tab = open_game(game)
  wait(2s)
  expect tab.count(css(".hunger")) == 1
  wait(3m)
  expect tab.count(css(".hunger")) == 0
}

test "each load's worth floats up as it reaches daylight" {
  tab = open_tab("/")
  expect becomes_true(15s, () => tab.texts(css(".takings")) == ["+20"])
}

test "each porter wears her own crew's color, and a spare one wears none" {
  tab = open_game(idle_relay())
  tab.click("Release a porter from the Herons")
  expect tab.count(css(".porter[data-team=foxes]")) == 3
  expect tab.count(css(".porter[data-team=herons]")) == 2
}
