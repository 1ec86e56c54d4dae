import icons { Icon }
import ../play/orders { Order }
import ../session

// A button that gives an order. It shows the price, and fills up as the purse gets closer to it.
pub view OrderButton(order: Order, children: view(), ...button) {
  live price = orders.price(session.game, order) else 0
  live percent_saved = if @price == 0 {
    0
  } else {
    min(100 * session.game.stair.ledger.purse / @price, 100)
  }

  <button
    type="button"
    class="order"
    disabled={not orders.can_afford(session.game, order)}
    style.background-size="{@percent_saved}% 100%"
    on.click={session.give(order)}
    ...
  >
    <span class="what">children()</span>
    if @price > 0 {
      <span class="price"><Icon name={icons.coins}/>{@price.with_commas()}</span>
    }
  </button>
}
