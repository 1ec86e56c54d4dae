import ../rules/porter { Job }
import ../rules/stair { Stair }
import ./crew { Crew }
import ./game { Game }

// Returns a new game in which each of these crews has three porters.
pub fn with_crews(crews: List<Crew>) -> Game {
  var game = Game { stair: Stair(), crews }
  for crew in crews {
    for _ in 0..3 { game.stair.hire(Job { team: crew.team }) }
  }

  game
}
