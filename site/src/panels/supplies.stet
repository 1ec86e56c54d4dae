// The improvements that help the whole company.
import ../play/orders { Order }
import ../session
import ../words
import ./order_button { OrderButton }

pub view Supplies() {
  company = session.company
  (kitchen, pack, boots) = (company.kitchen, company.stair.pack, company.boots)

  <div class="stack">
    <Supply title={kitchen.title} effect={words.kitchen(kitchen)} order={:buy_kitchen}/>
    <Supply title={pack.title} effect={words.pack(pack)} order={:buy_packs}/>
    <Supply title={boots.title} effect={words.boots(boots)} order={:buy_boots}/>
    <p class="muted">"Camps and hoists are built from the plaque beside each landing."</p>
  </div>
}

view Supply(title: Str, effect: Str, order: Order) {
  <article class="supply">
    <h3>{title}</h3>
    <p>{effect}</p>
    if words.offer(session.company, order) is some(offer) {
      <OrderButton order={order} aria-label={offer.title}>
        {offer.title}<small>{offer.effect}</small>
      </OrderButton>
    } else {
      <p>"There's nothing better to be had."</p>
    }
  </article>
}
