import ../rules/porter { Job }
import ../rules/stair { Stair }
import ./crew { Crew }
import ./forecast { Forecast }
import ./foreman
import ./game { Game }
import ./orders

// Returns a new game in which each of these crews has three porters.
pub fn with_crews(crews: List<Crew>) -> Game {
  var game = Game { stair: Stair(), crews }
  for crew in crews {
    for _ in 0..3 { game.stair.hire(Job { team: crew.team }) }
  }

  game
}

// Plays for a minute, and takes the foreman's cheapest remedy every five seconds.
pub fn follow_foreman(edit game: Game) {
  for _ in 0..12 {
    if foreman.advise(game, Forecast(game)).remedies.first() is some(order) {
      _ = orders.give(edit game, order)
    }

    game.run(20)
  }
}
