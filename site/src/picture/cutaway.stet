// The tall picture. What moves is in a layer of its own, so the backdrop is only painted once.
import ../play/errands
import ../rules/places { daylight, hoard }
import ../session
import ./backdrop { Backdrop }
import ./hoists { HoistRig }
import ./landings { Bakery, Furnishings }
import ./layout
import ./porters { Porters }
import ./signs { FlatOut, Handrail, Hunger, Takings, Unexplored }

pub view Cutaway(children: view()) {
  game = session.game

  <div class="cutaway">
    <Backdrop/>
    <svg
      viewBox="0 0 {layout.width} {layout.height}"
      role="img"
      aria-label="A cutaway of the stair"
    >
      <Bakery kitchen={game.kitchen}/>
      for depth in daylight..=hoard {
        <Furnishings
          depth={depth}
          landing={game.stair.landings[depth]}
          keeps_food={game.keeps_food(depth)}
        />
      }
      <Hoists/>
      <Stretches/>
      <Unexplored deepest={game.deepest}/>
      <Porters porters={game.stair.porters}/>
      <Takings earned={game.stair.ledger.earned}/>
    </svg>
    children()
  </div>
}

view Hoists() {
  for depth in 1..=hoard {
    hoist = session.game.stair.landings[depth].hoist
    if not hoist.is_built() { continue }
    is_hungry = errands.hoist_holdup(session.game, depth) == :no_food
    <HoistRig depth={depth} hoist={hoist} is_hungry={is_hungry}/>
    if is_hungry { <Hunger x={layout.winch_x + 48} depth={depth - 1}/> }
  }
}

view Stretches() {
  game = session.game

  if session.bottleneck is :short_handed(crew) { <FlatOut crew={crew}/> }
  for index, crew in game.crews {
    sharing =
      game.crews[..index].count(other => other.top < crew.reach() and crew.top < other.reach())
    <Handrail crew={crew} place={sharing}/>
    if errands.is_queuing_for_food(game, crew) {
      <Hunger x={layout.stair_left - 8} depth={crew.top}/>
    }
  }
}
