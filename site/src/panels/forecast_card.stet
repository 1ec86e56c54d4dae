// The plan's forecast. It's only worked out while it can be seen.
import fields
import tab
import extra/data_table
import ../play/forecast { Forecast, Outcome }
import ../play/game { tick_time }
import ../play/plan { Item }
import ../session
import ../words

const renewal_age = 4s
const old_age = 10s

// It stays until the next replaces it, however long that takes, unless an intervention spoils it.
var latest: Forecast? = none
var interventions_before = 0

live shown = if @interventions_before == session.interventions { @latest } else { none }
live age = @shown.map(forecast => tick_time * (session.game.ticks - forecast.made_at))

data Figure { name: Text, planned: Text, unplanned: Text }

pub Figure is fields.Fields

pub view ForecastCard() {
  task keep_forecasting {
    run while tab.visible and session.absence is none
    restart on session.interventions

    loop {
      interventions = session.interventions
      var forecast = session.begin_forecast()
      while not forecast.is_finished() {
        await sleep(1ms)
        forecast.play_on()
      }

      (@latest, @interventions_before) = (forecast, interventions)
      while @age is some(age) and age < renewal_age { await sleep(tick_time) }
    }
  }

  live figures = [
    figure("Crowns raised", @shown, outcome => outcome.raised),
    figure("Food bill", @shown, outcome => outcome.food_bill),
    figure("Purse at the end", @shown, outcome => outcome.purse),
    figure("Owed at the end", @shown, outcome => outcome.owed),
  ]

  live columns = [
    data_table.column("name", "Forecast", sortable: false),
    data_table.column("planned", "With the plan", sortable: false, numeric: true),
    data_table.column("unplanned", "Without it", sortable: false, numeric: true),
  ]
  live table = data_table.table(@figures, row => row.name, @columns)

  <article class="book ten-minutes" aria-busy={@shown is none}>
    <header>
      <h3>"The next ten minutes"</h3>
      if @age is some(age) and age >= old_age {
        <small class="caution">"Over ten seconds old"</small>
      }
    </header>
    <data_table.Table table={@table} label="The next ten minutes" cards={false}/>
  </article>
}

fn figure(name: Str, forecast: Forecast?, amount: fn(Outcome) -> Int) -> Figure {
  known = forecast else return Figure { name, planned: "…", unplanned: "…" }
  Figure {
    name,
    planned: amount(known.with_plan()).with_commas(),
    unplanned: amount(known.without_plan()).with_commas(),
  }
}

// A running plan's times count down. Any other's run from Start.
live time_zero = if session.plan.mode == :running { session.game.ticks } else { @shown?.made_at }

pub view When(item: Item) {
  live due = @shown?.tick_of(item)

  <small class="when">
    if @due is some(tick) and @time_zero is some(now) {
      if tick == now { "At once" } else { "In {words.stopwatch(tick_time * (tick - now))}" }
    } else if @shown is not none {
      "Not in the next ten minutes"
    } else {
      "…"
    }
  </small>
}
