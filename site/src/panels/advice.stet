// What the foreman says, with a button for each of his cheapest remedies.
import icons { Icon }
import ../play/foreman { Bottleneck }
import ../play/orders
import ../session
import ../words { place }
import ./order_button { OrderButton }

const most_remedies = 3

pub view Foreman() {
  (bottleneck, remedies) = (session.bottleneck, session.remedies)
  (headline, detail) = report(bottleneck)

  <section
    class="foreman"
    class.finished={bottleneck == :nothing_left}
    aria-label="The bottleneck"
    tabindex="-1"
    on.pointermove={session.hold_advice()}
    on.focusin={session.hold_advice()}
  >
    <header>
      <span>"The bottleneck"</span>
      if bottleneck.depth() is some(depth) {
        <button class="link" on.click={Window.scroll_into_view("landing-{depth}")}>
          <Icon name={icons.map_pin}/>"Show me"
        </button>
      }
    </header>
    <h2>{headline}</h2>
    <p>{detail}</p>
    <div class="remedies">
      if session.is_seen_to {
        <p class="seen-to"><Icon name={icons.check}/>"The plan sees to it."</p>
      }
      for order in remedies[..min(remedies.size, most_remedies)] key order {
        offer = words.offer(session.company, order) else continue
        <OrderButton order={order} aria-label={offer.title} data-tip={offer.effect}>
          {offer.title}
          if orders.price(session.company, order) == 0 { <small>"Free"</small> }
        </OrderButton>
      }
    </div>
  </section>
}

fn report(bottleneck: Bottleneck) -> (Text, Text) {
  match bottleneck {
    :empty_crew(crew) =>
      ("The {crew.name()} have no porters", "It's a fine name, but a name won't carry anything.")
    :cut_off(crew) => (
      "No food reaches the {crew.name()}",
      "They start at {place(crew.top)}. Crews above have to get there with rations to spare.",
    )
    :out_of_reach(depth) => (
      "Nothing comes up from {place(depth)}",
      "The coins within reach are running out. A crew has to stretch that far, with a load that lasts there and back.",
    )
    :unfed_mule(depth) => (
      "No food reaches {place(depth)}",
      "Hoists are wound by mules, and a mule won't work until a crew feeds it.",
    )
    :slow_kitchen => (
      "The kitchen can't keep up",
      "They're queuing for bread. Short stretches and full packs waste the least of it.",
    )
    :short_handed(crew) => (
      "The {crew.name()} are flat out",
      "There's more to carry on their stretch than they have backs for.",
    )
    :small_larder(depth) => (
      "Food runs out at {place(depth)}",
      "The larder is bare before the next delivery gets down to it.",
    )
    :slow_hoist(depth) => (
      "Treasure piles up at {place(depth)}",
      "The hoist from there never stops, and still can't clear it.",
    )
    :too_heavy(:statue, depth) => (
      "The statue can't get past {place(depth)}",
      "It weighs 500, so it needs a great crane on every flight.",
    )
    :too_heavy(_, depth) => (
      "Thrones need a hoist from {place(depth)}",
      "Each weighs 10. Only the biggest packs have room for one beside the food.",
    )
    :running_smoothly => (
      "Nothing is holding things up",
      "Everyone has food, and time to eat it. The treasure is on its way.",
    )
    :nothing_left => (
      "There's nothing left to carry",
      "Every last coin is in daylight. Somebody should sweep the stairs.",
    )
  }
}
