// The marks that explain the cutaway: who works where, who's hungry, and what has just come up.
import ../play/crew { Crew }
import ../rules/places { Depth, hoard }
import ./layout { floor_y, level_height, stair_left, stair_run }

// A crew's stretch has a rope in its color, and its pennant hangs at the top. `place` counts the
// earlier crews that share any of it.
pub view Handrail(crew: Crew, place: Int) {
  half = level_height / 2
  flights = "l{stair_run} {half}l{-stair_run} {half}".repeat(crew.reach() - crew.top)

  <g
    class="handrail"
    data-team={crew.team.name}
    transform="translate({stair_left} {floor_y(crew.top)})"
  >
    <path class="rail" d="M8 {-20 - 6 * place}{flights}"/>
    <g transform="translate(92 {-2 - 24 * place})">
      <path class="pennant" d="M88 0H0l8 11-8 11h88z"/>
      <text x="48" y="17">{crew.name()}</text>
    </g>
  </g>
}

// This frames the flights that a crew walks, when it's the bottleneck for being flat out.
pub view FlatOut(crew: Crew) {
  headroom = 50

  <rect
    class="flat-out"
    x={stair_left - 10}
    y={floor_y(crew.top) - headroom}
    width={stair_run + 36}
    height={floor_y(crew.reach()) - floor_y(crew.top) + headroom + 10}
    rx="14"
  />
}

pub view Hunger(x: Int, depth: Depth) {
  <g class="hunger" transform="translate({x} {floor_y(depth) - 72})">
    <circle cx="-3" cy="22" r="3" fill="#fff"/>
    <ellipse rx="21" ry="15" fill="#fff"/>
    <ellipse cx="-5" rx="10" ry="6" fill="#ecc07e" stroke="#8d5a26"/>
    <text x="7" y="6">"?"</text>
  </g>
}

// The landings that nobody has reached yet are in shadow.
pub view Unexplored(deepest: Depth) {
  <rect
    class="unexplored"
    x={layout.land_left}
    width={layout.land_width}
    height={layout.height}
    style.transform="translateY({if deepest == hoard { layout.height } else { floor_y(deepest) + 11 }}px)"
  />
}

// Once a second, what has come up since the last floats away from the heap.
pub view Takings(earned: Int) {
  var counted = earned
  var gain = 0

  task count_takings {
    loop {
      await sleep(1s)
      (@gain, @counted) = (earned - @counted, earned)
    }
  }

  if @gain > 0 {
    <text class="takings" key={@counted} x={layout.pile_x} y={layout.ground - 70}>
      "+{@gain.with_commas()}"
    </text>
  }
}
