import widgets/dialog
import ../play/absence { Absence }
import ../session
import ../words
import ./entry { Entry }
import ./planning { NextStep, StepsDone }

// No order can be given until the time away has been played, so this stays open until then.
pub view WelcomeBack(absence: Absence) {
  is_played = absence.unplayed == 0s
  time_away = absence.played + absence.unplayed
  ledger = absence.found.game.stair.ledger
  (sales, other_steps) = (absence.sales, absence.other_steps)
  whose = if absence.sold_by_hand is none { " in the plan" } else { "" }

  <dialog.Dialog
    class="welcome"
    aria-label="While you were away"
    on.close={if is_played { session.dismiss_absence() }}
  >
    <h2>"While you were away"</h2>
    <p>"You were gone for {words.length_of_time(time_away)}."</p>
    <dl class="accounts">
      <Entry label="Crowns brought up" amount={absence.earned}/>
      <Entry label="Paid for food" amount={-absence.paid_for_food}/>
      if other_steps > 0 {
        <Entry
          label="Spent on {other_steps.with_noun("step", "steps")} of the plan"
          amount={-absence.spent_on_steps}
        />
      }
      if sales > 0 {
        <Entry label="From {sales.with_noun("sale", "sales")}{whose}" amount={absence.from_sales}/>
      }
      if absence.spent_elsewhere > 0 {
        <Entry label="Spent in another tab" amount={-absence.spent_elsewhere}/>
      } else if absence.spent_elsewhere < 0 {
        <Entry label="Gained by selling in another tab" amount={-absence.spent_elsewhere}/>
      }
      <Entry label="Change in the purse" amount={absence.change_in_purse} is_total/>
    </dl>
    <dl class="accounts">
      <Entry label="In the purse" amount={ledger.purse}/>
      <Entry label="Still owed to the baker" amount={ledger.slate}/>
      <Entry label="Rations eaten" amount={absence.eaten}/>
    </dl>
    if not absence.steps.is_empty() {
      <section aria-label="Steps done" tabindex="0">
        <h3>"Steps done"</h3>
        <StepsDone steps={absence.steps}/>
      </section>
    }
    if is_played {
      <NextStep plan={absence.found.plan} game={absence.found.game}/>
    }
    if not is_played {
      <p class="counting" tabindex="-1" autofocus>
        "The porters' work is still being counted. Any that you skip is left for them to do."
        <progress
          aria-label="Time counted"
          max={time_away.ms()}
          value={absence.played.ms()}
        ></progress>
      </p>
    }
    <footer>
      if not is_played {
        <button class="ghost" on.click={session.skip_rest_of_absence()}>"Skip the rest"</button>
      }
      <button
        class="primary"
        disabled={not is_played}
        autofocus={is_played}
        on.click={session.dismiss_absence()}
      >
        "Back to work"
      </button>
    </footer>
  </dialog.Dialog>
}

pub view Help(on.close) {
  action start_over() {
    skip if running

    detail = "The treasure goes back down, and the company is lost for good."
    if await dialog.confirm(
      "Start over?",
      detail: detail,
      accept: "Put it all back",
      is_destructive: true,
    ) {
      session.start_over()
      await on.close()
    }
  }

  <dialog.Dialog class="help" aria-label="How to play" on.close={on.close()}>
    <h2>"How to play"</h2>
    <ul>
      <li><b>"Treasure counts only in daylight."</b> " Bring it all up, the statue too."</li>
      <li>
        <b>"Porters eat a ration on every flight,"</b>
        " and won't set out without the food to get back. Food and treasure share one pack."
      </li>
      <li>
        <b>"To go deeper, make a relay."</b>
        " Start a crew where another's stretch ends. The upper crew feeds it, and carries on what it brings."
      </li>
      <li>
        <b>"Short stretches and full loads waste the least food."</b>
        " A pack that's no more than three quarters full is much quicker, though."
      </li>
      <li>
        <b>"Camps hold more food, and hoists lift treasure cheaply."</b>
        " Only porters take food down, and that includes the mules'. A hoist sells back for half."
      </li>
      <li>
        <b>"Draft a plan, and your orders become its steps."</b>
        " The Plan tab shows what it would do. Start it, and each step is bought when it can be."
      </li>
      <li><b>"The work goes on while you're away."</b> " The game is saved in this browser."</li>
    </ul>
    <footer>
      <button class="ghost" on.click={start_over()}>"Start over"</button>
      <button class="primary" autofocus on.click={on.close()}>"Back to work"</button>
    </footer>
  </dialog.Dialog>
}
