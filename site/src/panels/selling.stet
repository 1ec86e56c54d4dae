// The button that sells a hoist, and the question that it asks first.
import icons { Icon }
import widgets/dialog
import ../play/sale { Sale }
import ../rules/gear { BuiltWinch, left_by_sale, sale_sum }
import ../rules/places { Depth }
import ../session
import ../words
import ./order_button { GoldButton }

pub view SellButton(depth: Depth, sold: BuiltWinch) {
  fn sell() {
    sale = Sale { depth, sold }
    if session.is_drafting { session.give(sale.order()) } else { session.ask_about_sale(sale) }
  }

  // With no better hoist on offer beside it, the button has to show what it sells.
  is_best = sold.next() is none

  <GoldButton
    class="sell"
    class.short={not is_best}
    aria-label={words.sale(depth, sold)}
    data-tip="Sells the {sold.title.lower_ascii()} for {sale_sum(sold).with_commas()} crowns."
    on.click={sell()}
  >
    if is_best { <Icon name={icons.arrow_up_from_line}/> }
    <span>
      "Sell"
      if is_best {
        <span class="wide-only">" the {sold.title.lower_ascii()}"</span>
      }
    </span>
  </GoldButton>
}

pub view SaleQuestion(sale: Sale) {
  live is_waiting = session.waiting_sale is not none

  Sale { depth, sold } = sale
  title = "{words.sale(depth, sold)}?"
  crowns = sale.sum().with_commas()
  left = if sold == :windlass { "no hoist" } else { "a {left_by_sale(sold).title.lower_ascii()}" }

  <dialog.AlertDialog class="sale" aria-label={title} on.close={session.call_off_sale()}>
    <h2>{title}</h2>
    <p class="terms">
      "You'll get {crowns} crowns, and have {left} there. "
      "Building it again costs {sold.price.with_commas()}."
    </p>
    <p role="status">
      if @is_waiting { {delay(depth)} }
    </p>
    <footer>
      <button autofocus on.click={session.call_off_sale()}>"Keep it"</button>
      <button class="primary" aria-disabled={@is_waiting} on.click={session.accept_sale()}>
        if @is_waiting { "Waiting…" } else { "Sell for {crowns}" }
      </button>
    </footer>
  </dialog.AlertDialog>
}

fn delay(depth: Depth) -> Text {
  promise = "The sale will be made as soon as the basket has been wound up and emptied."
  words.with_mule(promise, session.game, depth)
}
