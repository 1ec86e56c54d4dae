// The game that's being played, and what the player does to it.
import storage
import widgets/toasts
import ./play/absence { Absence }
import ./play/draft { Draft }
import ./play/forecast { Forecast }
import ./play/foreman
import ./play/game { Game, tick_time }
import ./play/next_minute { NextMinute }
import ./play/orders { Order }
import ./play/plan { Change, most_steps }
import ./play/revision { Revision }
import ./play/sale { Sale }
import ./play/step { Step }
import ./play/timeline { Timeline }

// The parts share `current`, and each keeps the rest of its state to itself. Their tasks start in
// this order, so the game is up to date before the foreman first looks at it.
part session/saving, session/clock, session/time_away, session/sale_by_hand, session/advising

const dropped = "That wasn't done, since the game had moved on from what this tab was showing."
const plan_full = "A plan holds {most_steps} steps, so that one wasn't added."

// This is here, and not in saving.stet, because the game starts from it.
live saved =
  storage.slot<Timeline?>("all-those-stairs", none, on.outside_change: take_up_their_save())

var current = @saved.value else Timeline(Game(), Clock.now())

// This counts the times that the game wasn't left alone, each of which spoils the plan's forecast.
pub var interventions = 0

pub live game = @current.game
pub live ending = @current.new_ending()
pub live plan = @current.plan
pub live is_drafting = @plan.mode == :drafting
pub live draft = Draft(@game, @plan)

// This is what the controls show.
pub live company = if @is_drafting { @draft.company } else { @game }

// While a plan is being drafted, the order becomes its next step.
pub fn give(order: Order) {
  if @is_drafting {
    return change_plan(:add(Step.for_order(order, @company) else return))
  }

  shown = copy @current.game
  now = bring_up_to_date()
  meant = orders.as_meant(order, shown, @current.game) else return warn(dropped)
  if not @current.give(meant, now) { return warn(dropped) }
  intervene(:order)
}

pub fn change_plan(change: Change) {
  shown = copy @current.plan
  now = bring_up_to_date()
  if not change.is_as_meant(shown, @current.plan) or has_been_away(now) { return warn(dropped) }
  if not @current.change_plan(change, now) {
    return warn(if change is :add(_) { plan_full } else { dropped })
  }

  intervene(:plan_change)
}

pub fn begin_forecast() -> Forecast { Forecast(@current) }

pub fn dismiss_ending() {
  shown = @current.new_ending() else return
  hear_other_tabs()
  @current.mark_seen(shown)
  save()
}

// This is the one save that's meant to replace whatever another tab has done.
pub fn start_over() {
  @current = Timeline(Game(), Clock.now())
  dismiss_absence()
  @saved.set(@current)
  intervene(:new_game)
}

// This is all that can happen to the game, besides time passing and the plan running.
type Intervention = order | plan_change | skipped_time | new_game | their_save

// Follows up a change to `current`.
fn intervene(what: Intervention) {
  @interventions += 1
  match what {
    :order | :new_game | :their_save => ask_foreman()

    // The bottleneck leaves the plan out.
    :plan_change => revise_remedies()

    // No work was done, and he's asked anyway as the time away ends.
    :skipped_time => {}
  }

  match what {
    :order | :plan_change | :skipped_time => save()

    // Each of these is in the save already.
    :new_game | :their_save => {}
  }
}

// A slider gives many orders as it's dragged, and one warning does for them all.
action warn(message: Text) {
  skip if running for message

  toasts.show(message, kind: :warning)
  await sleep(2s)
}
