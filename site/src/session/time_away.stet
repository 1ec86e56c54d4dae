// Playing the time that the player was away, and the welcome back.
part of session

pub var absence: Absence? = none

pub fn dismiss_absence() { @absence = none }

pub fn skip_rest_of_absence() {
  hear_other_tabs()
  @current.skip_to(Clock.now())
  intervene(:skipped_time)
}

fn catch_up() {
  hear_other_tabs()
  if not has_been_away(Clock.now()) { return }

  // If the last welcome is still open, this is more of the same absence.
  left = copy (@absence?.left else @current)
  if @absence is none { forget_made_sale() }
  loop {
    now = Clock.now()
    @current.advance(now, sale: @waiting_sale)
    settle_sale()
    @absence = Absence.between(left, @current, now, sold_by_hand: @made_sale)
    if @current.ticks_due(now) == 0 { return ask_foreman() }
    await sleep(1ms)

    // The game may have been replaced meanwhile.
    if @absence is none { return }
  }
}
