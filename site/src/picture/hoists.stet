// A hoist, drawn from the landing at its head, where the mule works.
import ../rules/gear { Winch }
import ../rules/landing { Hoist }
import ../rules/places { Depth, steps_in_flight }
import ../rules/treasure { Pile }
import ./layout { floor_y, level_height, shaft_middle, winch_x }
import ./treasures { Heap, Statue, Throne }

// The pulley is high enough to clear the statue's horns.
const pulley_y = -192

pub view HoistRig(depth: Depth, hoist: Hoist, is_hungry: Bool) {
  drop = level_height * (steps_in_flight - hoist.height) / steps_in_flight
  is_winding = not hoist.basket.is_empty() and not is_hungry

  <g class="hoist" class.winding={is_winding} transform="translate(0 {floor_y(depth - 1)})">
    <path
      class="timber"
      d="M27 0V{pulley_y - 6}H141V0M27 {pulley_y + 22}l28-28M141 {pulley_y + 22}l-28-28"
    />
    <path class="rope" d="M{shaft_middle + 12} {pulley_y - 4}L{winch_x - 14} -36"/>
    <g transform="translate({shaft_middle} {pulley_y})">
      <path class="rope hanging" d="M0 0v1" style.transform="scaleY({drop - pulley_y - 64})"/>
      <circle cx="7" r="8" fill="#c9a66b" stroke="#4b3722" stroke-width="3"/>
    </g>
    <g class="basket" style.transform="translate({shaft_middle}px, {drop}px)">
      <Basket load={hoist.basket}/>
    </g>
    <g transform="translate({winch_x - 14} 0)"><Wheel winch={hoist.winch}/></g>
    <g transform="translate({winch_x + 14} 0)" class.walking={is_winding}><Mule/></g>
  </g>
}

view Basket(load: Pile) {
  <path class="rope" d="M-48 0L0-64 48 0"/>
  if load.statues > 0 { <Statue/> }

  thrones = min(load.thrones, 3)

  for throne in 0..thrones {
    <g transform="translate({28 * throne - 14 * (thrones - 1)} 0)"><Throne/></g>
  }
  <Heap metal={treasures.best_metal(load)} sacks={load.sacks()} x={0}/>
  <rect x="-52" width="104" height="7" rx="2" fill="#a87c48" stroke="#4b3722"/>
}

view Wheel(winch: Winch) {
  radius = 4 + 10 * Int(winch)
  diagonal = radius * 7 / 10

  <path class="timber" d="M-14 0L0-36 14 0"/>
  <g transform="translate(0 -36)">
    <g class="wheel" data-winch={winch.name}>
      <circle r={radius}/>
      <path d="M{-radius} 0H{radius}M0 {-radius}V{radius}"/>
      <path d="M{-diagonal} {-diagonal}L{diagonal} {diagonal}M{diagonal} {-diagonal}L{-diagonal} {diagonal}"/>
    </g>
  </g>
}

view Mule() {
  for x in [-10, 10] {
    <g transform="translate({x} 0)">
      <path class="leg" d="M0-14V-1"/>
      <path class="leg other" d="M0-14V-1"/>
    </g>
  }
  <g fill="#a8998c" stroke="#4a3f39" stroke-linejoin="round">
    <path d="M-16-24q-8 4-6 14" fill="none" stroke-width="2"/>
    <path d="M16-38l-3-13 7 11 2-12 2 13z"/>
    <path d="M-17-21q0-9 10-9h15l8-10 8 1 9 11-3 4-10-4-4 12q-2 4-8 4h-17q-8 0-8-9z"/>
    <path d="M-7-30h13v11H-7z" fill="#c9483f"/>
    <circle cx="23" cy="-34" r="0.8"/>
  </g>
}
