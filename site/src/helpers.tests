import json
import test_tabs { BrowserTab, open_blank_tab }
import ./play/crew { Crew }
import ./play/game { Game }
import ./play/helpers as playing
import ./play/timeline { Timeline }

// Opens the page with `game` as its save, which was made `ago`.
pub fn open_game(game: Game, ago: Duration = 0s) -> BrowserTab {
  tab = open_blank_tab()
  tab.store(:local, "all-those-stairs", json.encode(Timeline(game, Clock.now() - ago)))
  tab.visit("/")
  tab
}

pub fn played_for(minutes: Int) -> Game {
  var game = Game()
  for _ in 0..minutes { playing.follow_foreman(edit game) }
  game
}

// This leaves 208 crowns in the purse: 40 saved and 360 earned, less 48 rations at 4 crowns.
pub fn first_landing_cleared() -> Game {
  var game = Game()
  game.run(1000)
  game
}

// Three Foxes have fed three Herons at the second landing, and together they've run out of work.
pub fn idle_relay() -> Game {
  var game = playing.with_crews([
    Crew { team: :foxes, top: 0, bottom: 2, load: 6 },
    Crew { team: :herons, top: 2, bottom: 3, load: 6 },
  ])
  game.run(10_000)
  game
}
