// The tall picture. What moves is in a layer of its own, so the backdrop is only painted once.
import ../session
import ./backdrop { Backdrop }
import ./layout
import ./porters { Porters }

pub view Cutaway() {
  <div class="cutaway">
    <Backdrop/>
    <svg
      viewBox="0 0 {layout.width} {layout.height}"
      role="img"
      aria-label="A cutaway of the stair"
    >
      <Porters porters={session.game.stair.porters}/>
    </svg>
  </div>
}
