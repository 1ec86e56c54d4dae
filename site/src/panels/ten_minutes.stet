// The plan's forecast. It's only worked out while it can be seen.
import fields
import tab
import extra/data_table
import ../play/game { tick_time }
import ../play/outlook { Outcome, Outlook }
import ../play/plan { Item }
import ../session
import ../words

const renewal_age = 4s
const greatest_age = 10s

var latest: Outlook? = none

live age = @latest.map(outlook => tick_time * (session.game.ticks - outlook.made_at))
live is_fresh = @age is some(age) and age < greatest_age
live shown = if @is_fresh { @latest } else { none }

data Figure { name: Text, planned: Text, unplanned: Text }

pub Figure is fields.Fields

pub view TenMinutes() {
  task look_ahead {
    run while tab.visible and session.absence is none
    restart on session.interventions

    @latest = none
    loop {
      var outlook = session.begin_outlook()
      while not outlook.is_finished() {
        await sleep(1ms)
        outlook.play_on()
      }

      @latest = outlook
      while @age is some(age) and age < renewal_age { await sleep(tick_time) }
    }
  }

  live figures = [
    figure("Crowns raised", @shown, outcome => outcome.raised),
    figure("Food bill", @shown, outcome => outcome.food_bill),
    figure("Purse at the end", @shown, outcome => outcome.purse),
    figure("Owed at the end", @shown, outcome => outcome.owed),
  ]

  live columns = [
    data_table.column("name", "Forecast", sortable: false),
    data_table.column("planned", "With the plan", sortable: false, numeric: true),
    data_table.column("unplanned", "Without it", sortable: false, numeric: true),
  ]
  live table = data_table.table(@figures, row => row.name, @columns)

  <article class="book ten-minutes" aria-busy={not @is_fresh}>
    <h3>"The next ten minutes"</h3>
    <data_table.Table table={@table} label="The next ten minutes" cards={false}/>
  </article>
}

fn figure(name: Str, outlook: Outlook?, amount: fn(Outcome) -> Int) -> Figure {
  known = outlook else return Figure { name, planned: "…", unplanned: "…" }
  Figure {
    name,
    planned: amount(known.with_plan()).with_commas(),
    unplanned: amount(known.without_plan()).with_commas(),
  }
}

// A running plan's times count down. Any other's run from Start.
live time_zero = if session.plan.mode == :running { session.game.ticks } else { @shown?.made_at }

pub view When(item: Item) {
  live due = @shown?.tick_of(item)

  <small class="when">
    if @due is some(tick) and @time_zero is some(now) {
      if tick == now { "At once" } else { "In {words.stopwatch(tick_time * (tick - now))}" }
    } else if @is_fresh {
      "Not in the next ten minutes"
    } else {
      "…"
    }
  </small>
}
