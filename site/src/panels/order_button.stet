import icons { Icon }
import ../play/orders { Order }
import ../session

// A button that gives an order. It shows the price, and fills up as the purse gets closer to it.
pub view OrderButton(order: Order, children: view(), ...GoldButton) {
  live is_offered = if session.is_drafting {
    orders.price(session.company, order) is not none
  } else {
    orders.can_give(session.game, order)
  }
  live price = orders.price(session.company, order) else 0
  live percent_saved = if @price == 0 {
    0
  } else {
    min(100 * session.game.stair.ledger.purse / @price, 100)
  }

  <GoldButton
    is_offered={@is_offered}
    price={@price}
    style.background-size="{@percent_saved}% 100%"
    on.click={if @is_offered { session.give(order) }}
    ...
  >
    children()
  </GoldButton>
}

// This is how any order's button looks. It's never `disabled`, since the keyboard would then have
// no way to its tooltip. It says `aria-disabled` even when that's false, as the styles select on
// both.
pub view GoldButton(is_offered: Bool = true, price: Int = 0, children: view(), ...button) {
  <button type="button" class="order" aria-disabled={not is_offered} ...>
    <span class="what">children()</span>
    if price > 0 { <Price crowns={price}/> }
  </button>
}

pub view Price(crowns: Int, is_income: Bool = false) {
  sign = if is_income { "+" } else { "" }

  <span class="price"><Icon name={icons.coins}/>"{sign}{crowns.with_commas()}"</span>
}
