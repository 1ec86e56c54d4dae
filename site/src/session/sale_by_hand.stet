// A sale by hand, from the question until it's made or dropped.
part of session

// A sale is asked about, waits for its basket once it's accepted, and is then kept for the welcome
// back to count. It stays about the hoist that it named, whatever another tab or the plan does.
type SaleStage = asked(Sale) | accepted(Sale) | made(Sale)

// It isn't saved, so a reload calls it off.
var sale_stage: SaleStage? = none

// The question stays open while the sale waits.
pub live sale_in_question = if @sale_stage is some(:asked(sale) | :accepted(sale)) {
  sale
} else {
  none
}

pub live waiting_sale = if @sale_stage is some(:accepted(sale)) { sale } else { none }
live made_sale = if @sale_stage is some(:made(sale)) { sale } else { none }

pub fn ask_about_sale(sale: Sale) { @sale_stage = :asked(sale) }

// The sale never becomes a step, even if another tab has begun drafting.
pub fn accept_sale() {
  some(:asked(sale)) = @sale_stage else return
  @sale_stage = none
  now = bring_up_to_date()
  if has_been_away(now) { return warn(dropped) }

  // Then no tab has an earlier game to hand back, in which the sale would come too soon.
  save()
  @sale_stage = :accepted(sale)
  settle_sale()
}

pub fn call_off_sale() { @sale_stage = none }

// The game stops on the tick that an accepted sale is due, until this has made it or dropped it.
fn settle_sale() {
  sale = @waiting_sale else return
  if not sale.is_due(@game) { return }

  // Another tab may have played past that tick already.
  hear_other_tabs()
  if not sale.is_due(@game) { return }

  @sale_stage = none
  is_made = @current.give(sale.order(), @current.as_of)
  keep_up(Clock.now())

  // She may not be looking, so this stays until it's dismissed.
  if not is_made { return toasts.show(dropped, kind: :warning, duration: 0s) }

  @sale_stage = :made(sale)
  intervene(:order)
}

fn forget_made_sale() {
  if @made_sale is not none { @sale_stage = none }
}
