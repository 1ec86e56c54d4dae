// The plaque beside each landing: what's there, and what can be built.
import icons { Icon }
import ../picture/layout
import ../play/routes
import ../rules/landing { Landing }
import ../rules/places { Depth, daylight, hoard }
import ../session
import ../words
import ./order_button { OrderButton }
import ./selling { SellButton }

pub view Plaques() {
  live costs = routes.ration_costs(session.game)

  <div class="plaques">
    for depth in daylight..=hoard {
      cost = if depth == daylight { none } else { @costs[depth] }
      <Plaque depth={depth} landing={session.game.stair.landings[depth]} cost={cost}/>
    }
  </div>
}

view Plaque(depth: Depth, landing: Landing, cost: F64?) {
  middle = layout.floor_y(depth) - layout.level_height * 2 / 5

  <section
    id="landing-{depth}"
    class="plaque"
    class.bottleneck={session.bottleneck.depth() == depth}
    class.unreached={depth > session.game.deepest}
    aria-label={places.name(depth)}
    style.top="{100.0 * F64(middle) / F64(layout.height)}%"
  >
    <h2>{places.name(depth)}</h2>
    <p class="treasure">{words.pile(landing.pile)}</p>
    <p class="food" tabindex="0" data-tip={food_tip(landing, cost)}>
      <span class="stock">
        <Icon name={icons.croissant}/>{landing.larder}
        <span class="wide-only">
          if landing.larder == 1 { " ration" } else { " rations" }
        </span>
      </span>
      if cost is some(multiple) {
        <span class="cost">"cost ×{multiple.to_fixed(1)}"</span>
      }
    </p>
    if daylight < depth <= session.company.deepest {
      <Works depth={depth} landing={session.company.stair.landings[depth]}/>
    }
  </section>
}

fn food_tip(landing: Landing, cost: F64?) -> Text {
  stock = "Rations in the larder, besides {landing.put_by} put by for the way home."
  multiple = cost else return stock
  "{stock} To leave one here, {multiple.to_fixed(1)} have to be baked."
}

view Works(depth: Depth, landing: Landing) {
  <div class="works" tabindex="-1">
    if landing.camp.next() is some(camp) {
      <OrderButton
        order={:build_camp(depth)}
        aria-label="{camp.title} at {words.place(depth)}"
        data-tip={words.camp(camp)}
      >
        <Icon name={icons.tent}/><span class="wide-only">{camp.title}</span>
      </OrderButton>
    }
    if landing.hoist.winch.next() is some(winch) {
      <OrderButton
        order={:build_hoist(depth)}
        aria-label="{winch.title} from {words.place(depth)}"
        data-tip={words.winch(winch)}
      >
        <Icon name={icons.arrow_up_from_line}/><span class="wide-only">{winch.title}</span>
      </OrderButton>
    }
    if landing.hoist.is_built() { <SellButton depth={depth} sold={landing.hoist.winch}/> }
  </div>
}
