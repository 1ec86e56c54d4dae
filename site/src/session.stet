// The game that's being played, its clock and its save.
import storage
import widgets/toasts
import ./play/absence { Absence }
import ./play/draft { Draft }
import ./play/forecast { Forecast }
import ./play/foreman
import ./play/game { Game, tick_time }
import ./play/next_minute { NextMinute }
import ./play/orders { Order }
import ./play/plan { Change, most_steps }
import ./play/revision { Revision }
import ./play/sale { Sale }
import ./play/step { Step }
import ./play/timeline { Timeline }

// A hidden tab may be woken only once a minute, which doesn't count as being away.
const shortest_absence = 2m

const dropped = "That wasn't done, since the game had moved on from what this tab was showing."
const plan_full = "A plan holds {most_steps} steps, so that one wasn't added."

live saved =
  storage.slot<Timeline?>("all-those-stairs", none, on.outside_change: take_up_their_save())

var current = @saved.value else Timeline(Game(), Clock.now())
pub var next_minute = NextMinute(@current.game)
var advice = foreman.advise(@current.game, @next_minute)
var revision: Revision? = none
var advice_held_until = Moment.epoch()
pub var absence: Absence? = none

// A sale is asked about, waits for its basket once it's accepted, and is then kept for the welcome
// back to count. It stays about the hoist that it named, whatever another tab or the plan does.
type SaleStage = asked(Sale) | accepted(Sale) | made(Sale)

// It isn't saved, so a reload calls it off.
var sale_stage: SaleStage? = none

// The question stays open while the sale waits.
pub live sale_in_question = if @sale_stage is some(:asked(sale) | :accepted(sale)) {
  sale
} else {
  none
}

pub live waiting_sale = if @sale_stage is some(:accepted(sale)) { sale } else { none }
live made_sale = if @sale_stage is some(:made(sale)) { sale } else { none }

// This counts the times that the game wasn't left alone, each of which spoils the plan's forecast.
pub var interventions = 0

pub live bottleneck = @advice.bottleneck
pub live remedies = @revision?.remedies else @advice.remedies
pub live is_seen_to = @revision?.is_seen_to == true

pub live game = @current.game
pub live ending = @current.new_ending()
pub live plan = @current.plan
pub live is_drafting = @plan.mode == :drafting
pub live draft = Draft(@game, @plan)

// This is what the controls show.
pub live company = if @is_drafting { @draft.company } else { @game }

// While a plan is being drafted, the order becomes its next step.
pub fn give(order: Order) {
  if @is_drafting {
    return change_plan(:add(Step.for_order(order, @company) else return))
  }

  shown = copy @current.game
  now = bring_up_to_date()
  meant = orders.as_meant(order, shown, @current.game) else return warn(dropped)
  if not @current.give(meant, now) { return warn(dropped) }
  intervene(:order)
}

pub fn ask_about_sale(sale: Sale) { @sale_stage = :asked(sale) }

// The sale never becomes a step, even if another tab has begun drafting.
pub fn accept_sale() {
  some(:asked(sale)) = @sale_stage else return
  @sale_stage = none
  now = bring_up_to_date()
  if has_been_away(now) { return warn(dropped) }

  // Then no tab has an earlier game to hand back, in which the sale would come too soon.
  save()
  @sale_stage = :accepted(sale)
  settle_sale()
}

pub fn call_off_sale() { @sale_stage = none }

fn forget_made_sale() {
  if @made_sale is not none { @sale_stage = none }
}

pub fn change_plan(change: Change) {
  shown = copy @current.plan
  now = bring_up_to_date()
  if not change.is_as_meant(shown, @current.plan) or has_been_away(now) { return warn(dropped) }
  if not @current.change_plan(change, now) {
    return warn(if change is :add(_) { plan_full } else { dropped })
  }

  intervene(:plan_change)
}

pub fn begin_forecast() -> Forecast { Forecast(@current) }

pub fn dismiss_absence() { @absence = none }

pub fn skip_rest_of_absence() {
  hear_other_tabs()
  @current.skip_to(Clock.now())
  intervene(:skipped_time)
}

pub fn dismiss_ending() {
  shown = @current.new_ending() else return
  hear_other_tabs()
  @current.mark_seen(shown)
  save()
}

// This is the one save that's meant to replace whatever another tab has done.
pub fn start_over() {
  @current = Timeline(Game(), Clock.now())
  @absence = none
  @saved.set(@current)
  intervene(:new_game)
}

// Keeps the foreman's buttons from changing just as someone reaches for one.
pub fn hold_advice() { @advice_held_until = Clock.now() + 1500ms }

// A tab that was frozen has to do this before it acts for the player. Returns the time to act at.
fn bring_up_to_date() -> Moment {
  hear_other_tabs()
  now = Clock.now()
  keep_up(now)
  now
}

// This is all that can happen to the game, besides time passing and the plan running.
type Intervention = order | plan_change | skipped_time | new_game | their_save

// Follows up a change to `current`.
fn intervene(what: Intervention) {
  @interventions += 1
  match what {
    :order | :new_game | :their_save => ask_foreman()

    // The bottleneck leaves the plan out.
    :plan_change => revise_remedies()

    // No work was done, and he's asked anyway as the time away ends.
    :skipped_time => {}
  }

  match what {
    :order | :plan_change | :skipped_time => save()

    // Each of these is in the save already.
    :new_game | :their_save => {}
  }
}

// The game stops on the tick that an accepted sale is due, until this has made it or dropped it.
fn settle_sale() {
  sale = @waiting_sale else return
  if not sale.is_due(@game) { return }

  // Another tab may have played past that tick already.
  hear_other_tabs()
  if not sale.is_due(@game) { return }

  @sale_stage = none
  is_made = @current.give(sale.order(), @current.as_of)
  keep_up(Clock.now())

  // She may not be looking, so this stays until it's dismissed.
  if not is_made { return toasts.show(dropped, kind: :warning, duration: 0s) }

  @sale_stage = :made(sale)
  intervene(:order)
}

fn ask_foreman() {
  @next_minute = NextMinute(@current.game)
  @advice = foreman.advise(@current.game, @next_minute)
  @revision = none
  if @is_drafting { revise_remedies() }
}

// The bottleneck stays as he found it, but its remedies are controls like any other. So they follow
// the draft, or else the real company, which Start may just have changed.
fn revise_remedies() {
  @revision = if @is_drafting {
    Revision.for_draft(@game, @plan, @bottleneck)
  } else {
    Revision.for_company(@game, @bottleneck)
  }
}

fn save() { @saved.set(@current) }

// A tab that was frozen may not have heard of another's orders yet, and mustn't undo them.
fn hear_other_tabs() { @saved.read_again() }

// Every tab plays the same game, so each takes up what another has saved.
fn take_up_their_save() {
  now = Clock.now()
  keep_up(now)
  ours = copy @current
  if @saved.value is some(theirs) { @current = theirs }
  keep_up(now)
  if @absence is some(shown) and Absence.between(shown.left, @current, now) is none {
    @absence = none
  }

  // Most saves bring no news, and then the foreman's buttons can stay still.
  if @current != ours { intervene(:their_save) }
}

// A slider gives many orders as it's dragged, and one warning does for them all.
action warn(message: Text) {
  skip if running for message

  toasts.show(message, kind: :warning)
  await sleep(2s)
}

task report_lost_save {
  if @saved.is_unreadable {
    toasts.show(
      "Your saved game couldn't be read, so this is a new one.",
      kind: :warning,
      duration: 0s,
    )
  }
}

task keep_time {
  loop {
    if has_been_away(Clock.now()) { await catch_up() }
    keep_up(Clock.now())
    settle_sale()
    await sleep(@current.as_of + tick_time - Clock.now())
  }
}

task keep_asking_foreman {
  // A step changes the advice, just as an order does.
  restart on @plan.done

  loop {
    if Clock.now() >= @advice_held_until { ask_foreman() }
    await sleep(3s)
  }
}

task keep_saving {
  loop {
    await sleep(5s)

    // The save has no lock, so this could overwrite an order that another tab is just saving.
    // A hidden tab has only time to add, and that can be played again.
    if not Window.is_visible() { continue }
    hear_other_tabs()
    save()
  }
}

fn has_been_away(now: Moment) -> Bool { now - @current.as_of >= shortest_absence }

// An absence is left for `catch_up`, since it may take minutes to play.
fn keep_up(now: Moment) {
  if not has_been_away(now) { @current.advance(now, sale: @waiting_sale) }
}

fn catch_up() {
  hear_other_tabs()
  if not has_been_away(Clock.now()) { return }

  // If the last welcome is still open, this is more of the same absence.
  left = copy (@absence?.left else @current)
  if @absence is none { forget_made_sale() }
  loop {
    now = Clock.now()
    @current.advance(now, sale: @waiting_sale)
    settle_sale()
    @absence = Absence.between(left, @current, now, sold_by_hand: @made_sale)
    if @current.ticks_due(now) == 0 { return ask_foreman() }
    await sleep(1ms)

    // The game may have been replaced meanwhile.
    if @absence is none { return }
  }
}
