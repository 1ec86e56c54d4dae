// The button that sells a hoist, and the question that it asks first.
import icons { Icon }
import widgets/dialog
import ../rules/gear { BuiltWinch, left_by_sale, sale_sum }
import ../rules/places { Depth }
import ../session { Sale }
import ../words
import ./order_button { GoldButton }

// The question stays about the hoist that it named, whatever another tab or the plan does
// meanwhile.
var unanswered: Sale? = none

// It stays open while a sale that she has accepted is waiting.
pub live asked = session.accepted_sale else @unanswered

pub view SellButton(depth: Depth, sold: BuiltWinch) {
  fn sell() {
    if session.is_drafting { return session.give(:sell_hoist(depth, sold)) }
    @unanswered = Sale { depth, sold }
  }

  // With no better hoist on offer beside it, the button has to show what it sells.
  is_best = sold.next() is none

  <GoldButton
    class="sell"
    class.short={not is_best}
    aria-label={words.sale(depth, sold)}
    data-tip="Sells the {sold.title.lower_ascii()} for {sale_sum(sold).with_commas()} crowns."
    on.click={sell()}
  >
    if is_best { <Icon name={icons.arrow_up_from_line}/> }
    <span>
      "Sell"
      if is_best {
        <span class="wide-only">" the {sold.title.lower_ascii()}"</span>
      }
    </span>
  </GoldButton>
}

pub view SaleQuestion(depth: Depth, sold: BuiltWinch) {
  live is_waiting = session.accepted_sale is not none

  fn accept() { session.accept_sale(@unanswered.take() else return) }

  fn keep() {
    @unanswered = none
    session.call_off_sale()
  }

  title = "{words.sale(depth, sold)}?"
  crowns = sale_sum(sold).with_commas()
  left = if sold == :windlass { "no hoist" } else { "a {left_by_sale(sold).title.lower_ascii()}" }

  <dialog.AlertDialog class="sale" aria-label={title} on.close={keep()}>
    <h2>{title}</h2>
    <p class="terms">
      "You'll get {crowns} crowns, and have {left} there. "
      "Building it again costs {sold.price.with_commas()}."
    </p>
    <p role="status">
      if @is_waiting { {delay(depth)} }
    </p>
    <footer>
      <button autofocus on.click={keep()}>"Keep it"</button>
      <button class="primary" aria-disabled={@is_waiting} on.click={accept()}>
        if @is_waiting { "Waiting…" } else { "Sell for {crowns}" }
      </button>
    </footer>
  </dialog.AlertDialog>
}

fn delay(depth: Depth) -> Text {
  promise = "The sale will be made as soon as the basket has been wound up and emptied."
  words.with_mule(promise, session.game, depth)
}
