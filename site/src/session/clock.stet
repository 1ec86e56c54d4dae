// Playing the game as time passes.
part of session

// A hidden tab may be woken only once a minute, which doesn't count as being away.
const shortest_absence = 2m

task keep_time {
  loop {
    if has_been_away(Clock.now()) { await catch_up() }
    keep_up(Clock.now())
    settle_sale()
    await sleep(@current.as_of + tick_time - Clock.now())
  }
}

fn has_been_away(now: Moment) -> Bool { now - @current.as_of >= shortest_absence }

// An absence is left for `catch_up`, since it may take minutes to play.
fn keep_up(now: Moment) {
  if not has_been_away(now) { @current.advance(now, sale: @waiting_sale) }
}

// A tab that was frozen has to do this before it acts for the player. Returns the time to act at.
fn bring_up_to_date() -> Moment {
  hear_other_tabs()
  now = Clock.now()
  keep_up(now)
  now
}
