// The foreman's advice and the next minute's figures, which are kept until he's asked again.
part of session

pub var next_minute = NextMinute(@current.game)
var advice = foreman.advise(@current.game, @next_minute)
var revision: Revision? = none
var advice_held_until = Moment.epoch()

pub live bottleneck = @advice.bottleneck
pub live remedies = @revision?.remedies else @advice.remedies
pub live is_seen_to = @revision?.is_seen_to == true

// Keeps the foreman's buttons from changing just as someone reaches for one.
pub fn hold_advice() { @advice_held_until = Clock.now() + 1500ms }

task keep_asking_foreman {
  // A step changes the advice, just as an order does.
  restart on @plan.done

  loop {
    if Clock.now() >= @advice_held_until { ask_foreman() }
    await sleep(3s)
  }
}

fn ask_foreman() {
  @next_minute = NextMinute(@current.game)
  @advice = foreman.advise(@current.game, @next_minute)
  @revision = none
  if @is_drafting { revise_remedies() }
}

// The bottleneck stays as he found it, but its remedies are controls like any other. So they follow
// the draft, or else the real company, which Start may just have changed.
fn revise_remedies() {
  @revision = if @is_drafting {
    Revision.for_draft(@game, @plan, @bottleneck)
  } else {
    Revision.for_company(@game, @bottleneck)
  }
}
