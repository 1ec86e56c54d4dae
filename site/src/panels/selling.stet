// The button that sells a hoist, and the question that it asks first.
import icons { Icon }
import widgets/dialog
import ../play/forecast
import ../play/orders { Order }
import ../rules/gear { BuiltWinch, left_by_sale, sale_sum }
import ../rules/places { Depth }
import ../session
import ../words

pub data Sale { depth: Depth, sold: BuiltWinch }

// The question stays about the hoist that it named, whatever another tab or the plan does
// meanwhile.
pub var asked: Sale? = none

pub view SellButton(depth: Depth, sold: BuiltWinch) {
  fn sell() {
    if session.is_drafting { return session.give(:sell_hoist(depth, sold)) }
    @asked = Sale { depth, sold }
  }

  // With no better hoist on offer beside it, the button has to show what it sells.
  is_best = sold.next() is none

  <button
    type="button"
    class="order sell"
    class.short={not is_best}
    aria-disabled={false}
    aria-label={words.sale(depth, sold)}
    data-tip="Sells the {sold.title.lower_ascii()} for {sale_sum(sold).with_commas()} crowns."
    on.click={sell()}
  >
    <span class="what">
      if is_best { <Icon name={icons.arrow_up_from_line}/> }
      <span>
        "Sell"
        if is_best {
          <span class="wide-only">" the {sold.title.lower_ascii()}"</span>
        }
      </span>
    </span>
  </button>
}

// A busy basket is only empty for a moment, so once she has agreed, this watches for it.
pub view SaleQuestion(depth: Depth, sold: BuiltWinch) {
  var is_agreed = false
  live order = Order.sell_hoist(depth, sold)
  live has_to_wait = session.has_to_wait(@order)

  task settle {
    run while @is_agreed and not @has_to_wait

    if session.settle_sale(@order) { @asked = none }
  }

  title = "{words.sale(depth, sold)}?"
  crowns = sale_sum(sold).with_commas()
  left = if sold == :windlass { "no hoist" } else { "a {left_by_sale(sold).title.lower_ascii()}" }

  <dialog.AlertDialog class="sale" aria-label={title} on.close={@asked = none}>
    <h2>{title}</h2>
    <p class="terms">
      "You'll get {crowns} crowns, and have {left} there. "
      "Building it again costs {sold.price.with_commas()}."
    </p>
    <p role="status">
      if @is_agreed and @has_to_wait { {delay(depth)} }
    </p>
    <footer>
      <button autofocus on.click={@asked = none}>"Keep it"</button>
      <button class="primary" aria-disabled={@is_agreed} on.click={@is_agreed = true}>
        if @is_agreed { "Waiting…" } else { "Sell for {crowns}" }
      </button>
    </footer>
  </dialog.AlertDialog>
}

fn delay(depth: Depth) -> Text {
  promise = "The sale will be made as soon as the basket has been wound up and emptied."
  if forecast.hoist_holdup(session.game, depth) != :no_food { return promise }
  "{promise} The mule is waiting for food at {words.place(depth - 1)}."
}
