// The parts of the cutaway that never change: sky, rock, rooms and stairs.
import ../rules/places { Depth, hoard }
import ./layout { floor_y, ground, level_height, scatter }
import ./scenery { Scenery }

const rock_colors: List<Literal> = [
  "#5a4130", "#4d3a2f", "#453832", "#383a38", "#2f3742", "#322f47", "#3a2c3a", "#39242a", "#2c191d",
]

const room_colors: List<Literal> = [
  "#9a7650", "#6f6478", "#8b8068", "#35706a", "#456e8f", "#65529a", "#77605a", "#8a4434", "#8d5423",
]

// Each half of a flight is drawn as ten steps.
const steps_out = "h15v11".repeat(10)
const steps_back = "h-15v11".repeat(10)

pub view Backdrop() {
  <svg class="backdrop" viewBox="0 0 {layout.width} {layout.height}" aria-hidden="true">
    <Paints/>
    <Sky/>
    for depth in 1..=hoard { <Rock depth={depth}/> }
    <rect x={layout.land_left} y={ground} width={layout.land_width} height="9" fill="#6f9a45"/>
    <Shafts/>
    for depth in 1..=hoard { <Room depth={depth}/> }
    for depth in 1..=hoard { <Flight depth={depth}/> }
  </svg>
}

view Paints() {
  <defs>
    <linearGradient id="sky" x2="0" y2="1">
      <stop offset="0" stop-color="#7fbde0"/>
      <stop offset="1" stop-color="#fbeec9"/>
    </linearGradient>
    <linearGradient id="gloom" x2="0" y2="1">
      <stop offset="0" stop-color="#120c14" stop-opacity="0.72"/>
      <stop offset="1" stop-color="#120c14" stop-opacity="0.1"/>
    </linearGradient>
    <radialGradient id="glow">
      <stop offset="0" stop-color="#ffc873" stop-opacity="0.55"/>
      <stop offset="1" stop-color="#ff9d42" stop-opacity="0"/>
    </radialGradient>
    <pattern id="bricks" width="44" height="44" patternUnits="userSpaceOnUse">
      <path
        d="M0 1h44M0 23h44M10 1v22M32 23v22"
        stroke="#000"
        stroke-opacity="0.16"
        stroke-width="1.5"
      />
    </pattern>
  </defs>
}

view Sky() {
  <rect x={layout.land_left} width={layout.land_width} height={ground} fill="url(#sky)"/>
  <circle cx="735" cy="62" r="52" fill="#fff6d0" opacity="0.35"/>
  <circle cx="735" cy="62" r="30" fill="#fff6d0"/>
  for cloud in 0..7 {
    <path
      transform="translate({cloud * 250 - 330} {42 + scatter(cloud, 60)})"
      d="M0 0a13 13 0 0 1 16-14a21 21 0 0 1 39-5a15 15 0 0 1 23 19z"
      fill="#fff"
      opacity="0.8"
    />
  }

  // Both ranges of hills are drawn to the width of the land.
  <path
    d="M{layout.land_left} 270V190l400-60 300 70 160-70 110 40 130-75 120 85 90-45 150 60 140-70 130 55 150-80 220 90 500-50v130z"
    fill="#a9c3cf"
  />
  <path
    d="M{layout.land_left} 270v-40q500-70 860 0q200-75 420-8q260-55 480 4q300-70 840 0v44z"
    fill="#9dbb78"
  />
  <path d="M590 270V170h14v-14h22v14h20v-14h22v14h22l14 26 24 4 12 26 40 10v34z" fill="#a39a8b"/>
  <path d="M590 270V170h100l14 26 24 4 12 26 40 10v34z" fill="url(#bricks)"/>
  <path d="M598 270v-46a32 32 0 0 1 64 0v46z" fill="#4a4048"/>
}

view Rock(depth: Depth) {
  swell = "q65 -16 130 0t130 0".repeat(layout.land_width / 260)

  <g transform="translate({scatter(depth, 130) + layout.land_left} {floor_y(depth - 1) + 8})">
    <path d="M0 0{swell}v600H0z" fill={rock_colors[depth - 1]}/>
    if depth == 1 {
      <rect width={layout.land_width} height="20" fill={rock_colors[0]}/>
    }
    for stone in 0..26 {
      <ellipse
        cx={500 + stone * 62}
        cy={16 + scatter(stone + depth * 31, 190)}
        rx={5 + scatter(stone, 9)}
        ry={3 + scatter(stone, 3)}
        fill="#fff"
        opacity="0.05"
      />
    }
  </g>
}

view Shafts() {
  tall = hoard * level_height

  <rect x="24" y={ground} width="120" height={tall} fill="#1c161d"/>
  <rect x="590" y={ground} width="190" height={tall} fill="#4a4048"/>
  <rect x="590" y={ground} width="190" height={tall} fill="url(#bricks)"/>
}

view Room(depth: Depth) {
  outline = if depth == hoard {
    "M144 0v-196q223-22 446 0V0z"
  } else {
    "M144 0v-120q8-50 80-56q143-14 286 0q72 6 80 56V0z"
  }

  <g transform="translate(0 {floor_y(depth)})">
    <path d={outline} fill={room_colors[depth - 1]}/>
    <path d={outline} fill="url(#gloom)"/>
    <Scenery depth={depth}/>
    <rect x="138" width="470" height="10" rx="2" fill="#a2937f"/>
    <rect x="138" y="7" width="470" height="4" fill="#6d6156"/>
  </g>
}

view Flight(depth: Depth) {
  <g transform="translate({layout.stair_left} {floor_y(depth - 1)})">
    <circle cx="30" cy="105" r="105" fill="url(#glow)"/>
    <path d="M30 108v20" stroke="#2b2024" stroke-width="4" stroke-linecap="round"/>
    <path d="M30 110c-10-6-4-14 0-22c4 8 10 16 0 22z" fill="#ffc55c"/>
    <path d="M180 110h-30{steps_back}v11h14l146-107h20z" fill="#8a7d6d"/>
    <path d="M0 0{steps_out}h30v12h-38L-6 11z" fill="#a2937f"/>
    <text class="step-mark" x="168" y="204">"{depth * places.steps_in_flight}"</text>
  </g>
}
