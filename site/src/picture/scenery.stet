// What gives each room its name. The origin is on the room's floor, at the picture's left edge.
import ../rules/places { Depth }
import ./layout { scatter }

pub view Scenery(depth: Depth) {
  match depth {
    1 => <Roots/>
    2 => <Bats/>
    3 => <Skulls/>
    4 => <Glowcaps/>
    5 => <Waterfalls/>
    6 => <Crystals/>
    7 => <Forge/>
    8 => <Gate/>
    else => <Pillars/>
  }
}

view Roots() {
  for root in 0..11 {
    <path
      transform="translate({205 + root * 33} -190) scale({1 - root % 2 * 2} {0.6 + F64(scatter(root, 70)) / 100.0})"
      d="M0 0q-9 22 2 38t-3 40M-2 28l-13 16-1 12M4 46l11 11"
      fill="none"
      stroke="#b08d5e"
      stroke-width={2 + root % 3}
      stroke-linecap="round"
      opacity="0.6"
    />
  }
  for (x, y) in [(182, -20), (224, -20), (203, -55)] key x {
    <circle cx={x} cy={y} r="19" fill="#6d4c2d" stroke="#463020" stroke-width="4"/>
    <circle cx={x} cy={y + 6} r="3" fill="#463020"/>
  }
}

view Stalactites(color: Literal) {
  for spike in 0..13 {
    <path
      d="M{196 + spike * 26} -184l11 {26 + scatter(spike, 38)}L{220 + spike * 26} -184z"
      fill={color}
    />
  }
}

view Bats() {
  <Stalactites color="#4d3a2f"/>
  for bat in 0..8 {
    <g transform="translate({200 + bat * 46} {-72 - scatter(bat + 5, 52)}) rotate({scatter(bat, 50) - 25})">
      <path
        d="M0-3l3-5 1 5q8-9 17 1q-6 0-7 5q-4-3-7 2q-4-2-7 4q-3-6-7-4q-3-5-7-2q-1-5-7-5q9-10 17-1l1-5z"
        fill="#1b1420"
      />
      <path d="M-2.5 0h1.5M1 0h1.5" stroke="#ffd76b" stroke-width="1.5"/>
    </g>
  }
}

view Skulls() {
  for niche in 0..24 {
    <g transform="translate({210 + niche % 8 * 45} {-34 - niche / 8 * 44})" opacity="0.55">
      <path d="M-16 0v-18a16 16 0 0 1 32 0V0z" fill="#241d1b"/>
      if scatter(niche, 5) > 0 {
        <path d="M-5 0v-5a10 10 0 1 1 10 0V0z" fill="#e8dfc6"/>
        <path d="M-4-13h0M4-13h0" stroke="#241d1b" stroke-width="5.5" stroke-linecap="round"/>
      }
    </g>
  }
}

view Glowcaps() {
  for cap in 0..10 {
    <g transform="translate({185 + cap * 41} 0) scale({0.45 + F64(scatter(cap + 3, 115)) / 100.0})">
      <circle cy="-72" r="36" fill="#7dffd9" opacity="0.08"/>
      <path d="M-5 0q5-34 1-68h8q5 36 2 68z" fill="#5c9c8e"/>
      <path d="M-27-66a27 24 0 0 1 54 0q-27 7-54 0z" fill="#3fc4a8"/>
      <path d="M-14-73h0M0-82h0M13-73h0" stroke="#d5fff2" stroke-width="6" stroke-linecap="round"/>
    </g>
  }
}

view Waterfalls() {
  for x in [245, 365, 485] {
    <g transform="translate({x} -128)">
      <path d="M-27-12a27 27 0 0 1 54 0q0 42-27 48q-27-6-27-48z" fill="#56687c"/>
      <path
        d="M-20-8q8 7 15 0M5-8q8 7 15 0M-7 22q7-6 14 0"
        fill="none"
        stroke="#222c3a"
        stroke-width="3"
      />
      <path
        d="M-14-3V128M14-3V128"
        stroke="#9fdcff"
        stroke-width="5"
        stroke-dasharray="34 4 14 5"
        opacity="0.5"
      />
      <path d="M-48 128q48-14 96 0z" fill="#9fdcff" opacity="0.5"/>
    </g>
  }
}

view Crystals() {
  for crystal in 0..22 {
    hangs = crystal % 2 == 1
    y = if hangs { -176 } else { 4 }
    tilt = scatter(crystal, 50) - 25 + if hangs { 180 } else { 0 }
    <g
      transform="translate({195 + crystal * 16} {y}) rotate({tilt}) scale({0.45 + F64(scatter(crystal + 9, 70)) / 100.0})"
      opacity="0.8"
    >
      <path d="M-8 0l-3-52L0-72V0z" fill="#c7a8ff"/>
      <path d="M8 0l3-52L0-72V0z" fill="#8a63d8"/>
    </g>
  }
}

view Forge() {
  <path d="M240 0v-84l34-32v-66h52v66l34 32V0z" fill="#3a3136"/>
  <path d="M240 0v-84l34-32v-66h52v66l34 32V0z" fill="url(#bricks)"/>
  <path d="M266-18v-26a34 34 0 0 1 68 0v26z" fill="#181317"/>
  <path d="M392 0l14-16v-14q-22-2-34-18h98v12l-22 6v14L462 0z" fill="#2b262d"/>
  for chain in 0..5 {
    <path
      d="M{385 + chain * 32} -178v{40 + scatter(chain, 50)}a7 7 0 1 1-7 7"
      fill="none"
      stroke="#8d8590"
      stroke-width="3"
      stroke-dasharray="7 2"
    />
  }
}

view Gate() {
  <path d="M270 0v-76a95 90 0 0 1 190 0V0z" fill="#1c1013" stroke="#6d4a40" stroke-width="12"/>
  <ellipse cx="365" cy="-40" rx="85" ry="60" fill="url(#glow)"/>
  <path
    d="M276 0v-78q4-48 44-70l4 40-14 14 18 16-10 26 12 52zM454 0v-78q-2-30-20-50l-16 44 12 14-22 26 8 44z"
    fill="#44302c"
  />
  <path
    d="M190-130q26 30 30 74M207-138q26 30 30 74M224-144q24 28 28 66"
    fill="none"
    stroke="#200f11"
    stroke-width="5"
    stroke-linecap="round"
  />
}

view Pillars() {
  for x in [270, 390, 510] {
    <path d="M{x - 16} 0v-170l-14-16v-18h60v18l-14 16V0z" fill="#2c191d" opacity="0.6"/>
  }
  <ellipse cx="380" cy="-80" rx="250" ry="130" fill="url(#glow)"/>
}
