// The porters, with what they carry on their backs.
import ../rules/porter { Porter }
import ./layout { Spot }
import ./treasures { Throne }

pub view Porters(porters: List<Porter>) {
  for who, spot in layout.porter_spots(porters) key who {
    <Figure porter={porters[who]} spot={spot} who={who}/>
  }
}

const skin_colors: List<Literal> = ["#f2c9a0", "#c98f62", "#8d5a3b", "#e8b38a"]

view Figure(porter: Porter, spot: Spot, who: Size) {
  <g
    class="porter"
    data-team={porter.job.team?.name}
    class.walking={porter.is_walking()}
    style.transform="translate({spot.x}px, {spot.y}px)"
  >
    <g transform="scale({if spot.faces_left { -1.15 } else { 1.15 }} 1.15)">
      <path class="leg" d="M0-12V-1"/>
      <path class="leg other" d="M0-12V-1"/>
      <g transform="rotate({min(2 * porter.weight(), 18)} 0 -12)">
        <Burden porter={porter}/>
        <path class="tunic" d="M-6-10l1.5-13a4.5 4.5 0 0 1 9 0l1.5 13z"/>
        <circle cx="1" cy="-30" r="5" fill={skin_colors[who % skin_colors.size]}/>
        <path class="tunic" d="M-4.5-31a5.5 5.5 0 0 1 11 -1z"/>
      </g>
    </g>
  </g>
}

view Burden(porter: Porter) {
  haul = porter.haul

  if haul.thrones > 0 {
    <g transform="translate(-13 -13) scale(0.85)"><Throne/></g>
  } else if haul.sacks() > 0 {
    metal = treasures.best_metal(haul)
    <g class="sack" transform="translate(-4 -15) scale({0.7 + 0.05 * F64(haul.sacks())})">
      <circle data-metal={metal} cx="-8" cy="-17" r="7"/>
      <path d="M-16-17c-6 10-4 19 8 19s12-9 8-19z" fill="#b59468" stroke="#4b3722"/>
      <circle data-metal={metal} cx="-9" cy="-7" r="3.5"/>
    </g>
  } else if porter.rations > 0 {
    for loaf in 0..porter.rations.ceil_div(2) {
      <ellipse class="loaf" cx={-11 + loaf % 2} cy={-26 - 4 * loaf} rx="6.5" ry="3"/>
    }
    <path d="M-18-25h14l-1 12h-11z" fill="#8a6236" stroke="#4b3722"/>
  }
}
