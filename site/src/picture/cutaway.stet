// The tall picture. What moves is in a layer of its own, so the backdrop is only painted once.
import ../play/forecast
import ../rules/places { daylight, hoard }
import ../session
import ./backdrop { Backdrop }
import ./hoists { HoistRig }
import ./landings { Bakery, Furnishings }
import ./layout
import ./porters { Porters }

pub view Cutaway(children: view()) {
  game = session.game

  <div class="cutaway">
    <Backdrop/>
    <svg
      viewBox="0 0 {layout.width} {layout.height}"
      role="img"
      aria-label="A cutaway of the stair"
    >
      <Bakery kitchen={game.kitchen}/>
      for depth in daylight..=hoard {
        <Furnishings
          depth={depth}
          landing={game.stair.landings[depth]}
          keeps_food={game.keeps_food(depth)}
        />
      }
      for depth in 1..=hoard {
        hoist = game.stair.landings[depth].hoist
        if not hoist.is_built() { continue }
        <HoistRig
          depth={depth}
          hoist={hoist}
          is_hungry={forecast.hoist_holdup(game, depth) == :no_food}
        />
      }
      <Porters porters={game.stair.porters}/>
    </svg>
    children()
  </div>
}
