// What's kept on a landing: its treasure, its camp and its larder.
import ../rules/gear { Camp, Kitchen }
import ../rules/landing { Landing }
import ../rules/places { Depth, daylight, hoard }
import ./layout { floor_y }
import ./treasures { Statue, Trove }

const rations_in_loaf = 4
const loaves_on_shelf = 5
const most_shelves = 5

pub view Furnishings(depth: Depth, landing: Landing, keeps_food: Bool) {
  // The hoard fills its room, so there the statue stands at the edge.
  (statue_x, pile_x) = if depth == hoard { (200, 395) } else { (285, layout.pile_x) }

  <g data-depth={depth} transform="translate(0 {floor_y(depth)})">
    if landing.pile.statues > 0 { <g transform="translate({statue_x} 0)"><Statue/></g> }
    <g transform="translate({pile_x} 0) scale({if depth == daylight { 0.6 } else { 1.0 }})">
      <Trove pile={landing.pile}/>
    </g>
    <g transform="translate({layout.camp_x} 0)"><Shelter camp={landing.camp}/></g>
    if keeps_food or landing.larder > 0 { <Larder rations={landing.larder}/> }
  </g>
}

view Larder(rations: Int) {
  loaves = min(rations.ceil_div(rations_in_loaf), loaves_on_shelf * most_shelves)
  shelves = max(loaves.ceil_div(loaves_on_shelf), 2)

  // It hangs on the wall, so that a queue of porters doesn't hide it.
  <g class="larder" transform="translate({layout.larder_x} -54)">
    <rect
      x="-3"
      y={-13 * shelves}
      width="81"
      height={13 * shelves + 3}
      rx="2"
      fill="#3b2a1c"
      stroke="#8a6236"
      stroke-width="2"
    />
    for shelf in 0..shelves {
      <path d="M-3 {1 - 13 * shelf}h81" stroke="#8a6236" stroke-width="2"/>
    }
    for loaf in 0..loaves {
      <ellipse
        class="loaf"
        cx={8 + loaf % loaves_on_shelf * 15}
        cy={-4 - loaf / loaves_on_shelf * 13}
        rx="6.5"
        ry="4"
      />
    }
  </g>
}

view Shelter(camp: Camp) {
  if camp == :bare { return }

  <g class="camp">
    <circle cy="-30" r="95" fill="url(#glow)"/>
    if camp == :tent {
      <path d="M-42 0L0-58 42 0z" fill="#dcc9a0" stroke="#6b573a" stroke-width="2"/>
      <path d="M-13 0L0-40 13 0z" fill="#ffb54d"/>
      <path d="M0-58v-14l15 5-15 5" fill="#c9483f" stroke="#6b573a"/>
    } else {
      <path d="M-42 0v-60h84V0z" fill="#f0a84b" stroke="#5a3d22" stroke-width="4"/>
      <path d="M-52-54l14-26h76l14 26z" fill="#f2e4c4"/>
      <path d="M-52-54l14-26h15l-8 26zM-10-54l2-26h16l2 26zM31-54l-8-26h15l14 26z" fill="#c9483f"/>
      <path d="M-44-22h88V0h-88z" fill="#7a5330"/>
      <path d="M-28-36h24q0 14-12 14t-12-14zM10-32h8v10h-8zM23-32h8v10h-8z" fill="#33282a"/>
      <path class="steam" d="M-20-39q-4-4 0-7t0-7M-12-39q-4-4 0-7t0-7"/>
    }
  </g>
}

// Each improvement to the kitchen adds a building to the yard.
pub view Bakery(kitchen: Kitchen) {
  size = Int(kitchen)

  <g
    transform="translate({layout.camp_x} {layout.ground})"
    stroke="#5a3d22"
    stroke-width="2"
    stroke-linejoin="round"
  >
    if size >= Int(Kitchen.windmill) {
      <path d="M-62 0l10-140h36L-6 0z" fill="#ece0c8"/>
      <path d="M-57-140l23-28 23 28z" fill="#a5503a"/>
      <g transform="translate(-34 -140)">
        <path
          class="sails"
          d="M0 0v-62h15v46H0M0 0h62v15H16V0M0 0v62h-15V16H0M0 0h-62v-15h46V0"
          fill="#fffaf0"
        />
      </g>
    }
    if size >= Int(Kitchen.granary) {
      <path d="M112 0v-160h50V0z" fill="#cfa772"/>
      <path d="M106-160q31-50 62 0z" fill="#d9b650"/>
    }
    if size >= Int(Kitchen.guild) {
      <path d="M52 0v-190h44V0z" fill="#e4d6bb"/>
      <path d="M46-190l28-40 28 40zM74-230v-22l24 7-24 7" fill="#4f74a8"/>
      <circle cx="74" cy="-172" r="9" fill="#f5c542"/>
    }
    walls = if size >= Int(Kitchen.bakehouse) { 124 } else { 88 }
    <path d="M18 {-walls}v-46h15v46z" fill="#9c8a78"/>
    <path class="steam" d="M26 {-walls - 52}q-9-8 0-15t0-15"/>
    <path d="M4 0v{-walls}h146V0z" fill="#f4e8cf"/>
    <path d="M-6 {-walls}l26-34h114l26 34z" fill="#b65a3e"/>
    <path d="M20 0v-30a18 18 0 0 1 36 0V0z" fill="#3b2a1c"/>
    <path d="M27-2c-4-14 6-14 8-26c4 6 2 10 7 12l3-6c6 8 6 14 4 20z" fill="#ffa53d" stroke="none"/>
    <path d="M26 {18 - walls}h24v14h-24zM38 {18 - walls}v14" fill="#a8d4ea"/>
  </g>
}
