// The switch that turns orders into steps. It's above every desk, with a word on how the plan
// stands.
import widgets/toasts
import ../session
import ../words

pub view DraftingSwitch() {
  // The player may be at any desk.
  task report_stuck_plan {
    run while session.plan.mode == :stuck and session.absence is none

    if words.next_step(session.plan, session.game) is some(why) {
      toasts.show(why, kind: :warning, duration: 10s)
    }
  }

  mode = session.plan.mode
  steps = session.plan.items.size.with_noun("step", "steps")

  <div class="drafting-switch">
    <label>
      <input
        type="checkbox"
        role="switch"
        checked={session.is_drafting}
        on.change={session.change_plan(if checked { :begin_drafting } else { :end_drafting })}
      />
      "Draft a plan"
    </label>
    <p role="status" data-mode={mode.name}>
      match mode {
        :drafting => "Drafting: {steps}, {words.amount(session.draft.total())} crowns"
        _ if session.plan.items.is_empty() => ""
        :running => "Plan running: {steps} left"
        :paused => "Plan paused: {steps} left"
        :stuck => "Plan paused: see the Plan tab"
      }
    </p>
  </div>
}
