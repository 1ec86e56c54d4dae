// All nine hundred steps in one narrow strip, with a button to go to each landing.
import ../rules/places { daylight, hoard, steps_in_flight }
import ../rules/porter { Porter }
import ../session

pub view Overview() {
  game = session.game

  <nav class="overview" aria-label="Landings">
    <svg aria-hidden="true">
      for crew in game.crews {
        <line
          data-team={crew.team.name}
          x1="72%"
          x2="72%"
          y1="{percent_down(crew.top * steps_in_flight)}%"
          y2="{percent_down(crew.reach() * steps_in_flight)}%"
        />
      }
      for who, porter in game.stair.porters key who {
        if not porter.is_walking() { continue }
        <circle
          class.laden={not porter.haul.is_empty()}
          cx={if porter.to > porter.at { "59%" } else { "85%" }}
          cy="{percent_down(steps_down(porter))}%"
          r="2.5"
        />
      }
    </svg>
    for depth in daylight..=hoard {
      <button
        class="plain"
        class.bottleneck={session.bottleneck.depth() == depth}
        aria-label="Go to {places.name(depth)}"
        on.click={Window.scroll_into_view("landing-{depth}")}
      >
        {depth * steps_in_flight}
      </button>
    }
  </nav>
}

fn steps_down(porter: Porter) -> Int {
  walked = steps_in_flight * (porter.ticks - porter.ticks_left) / max(porter.ticks, 1)
  porter.at * steps_in_flight + (porter.to - porter.at) * walked
}

// Each landing's button has a tenth of the strip, and the landing is at its middle.
fn percent_down(steps: Int) -> F64 { F64(50 + steps) / 10.0 }

expect percent_down(steps_down(Porter { at: 3, to: 2, ticks: 20, ticks_left: 15 })) == 32.5
