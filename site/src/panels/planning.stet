// The Plan tab: the steps to come, what they would do, and those that are done.
import icons { Icon }
import extra/sortable { Sortable }
import ../play/draft { Line }
import ../play/game { Game }
import ../play/plan { Done, Plan }
import ../play/step { Quote }
import ../session
import ../words
import ./entry { Entry }
import ./forecast_card { ForecastCard, When }
import ./order_button { Price }

pub view Planning() {
  <div class="stack">
    <ForecastCard/>
    <article class="book plan" tabindex="-1">
      <header><h3>"Steps"</h3><StartButton/></header>
      if session.plan.items.is_empty() {
        <p>"There are none. While you draft a plan, each order that you give becomes a step."</p>
      } else {
        <NextStep plan={session.plan} game={session.game}/>
        <Steps/>
      }
    </article>
    if not session.plan.done.is_empty() {
      <article class="book">
        <h3>"Crossed off, latest first"</h3>
        <StepsDone steps={session.plan.done.reversed()}/>
      </article>
    }
  </div>
}

// It's one button and never `disabled`, so that it keeps the focus when the plan starts or ends.
view StartButton() {
  is_running = session.plan.mode == :running
  has_steps = not session.plan.items.is_empty()

  <button
    class="primary small"
    aria-disabled={not has_steps}
    on.click={
      if has_steps {
        session.change_plan(if is_running { :pause } else { :start })
      }
    }
  >
    if is_running { <Icon name={icons.pause}/>"Pause" } else { <Icon name={icons.play}/>"Start" }
  </button>
}

pub view NextStep(plan: Plan, game: Game) {
  news = words.next_step(plan, game) else return

  <p class="next" data-mode={plan.mode.name}>{news}</p>
}

view Steps() {
  live lines = session.draft.lines
  live total = session.draft.total()

  <Sortable
    class="steps"
    label="Steps"
    items={@lines}
    id={line => line.item.id}
    name={line => words.step_title(line.item.step)}
    on.move={session.change_plan(:move(value.id, value.before))}
  >
    view row(line) { <StepRow line={line}/> }
  </Sortable>
  <dl class="accounts"><Entry label="Total" amount={@total} is_total/></dl>
}

view StepRow(line: Line) {
  title = words.step_title(line.item.step)

  <div class="step">
    <div>
      <span class="what">{title}</span>
      if line.quote is :no_order(:impossible(obstacle)) {
        <small class="caution">{words.obstacle(obstacle, line.item.step)}</small>
      } else {
        <When item={line.item}/>
      }
    </div>
    <StepPrice quote={line.quote} owned="Owned" gone="Not there"/>
    <button
      id="remove-step-{line.item.id}"
      class="ghost icon small"
      aria-label="Remove: {title}"
      on.click={remove(line.item.id)}
    >
      <Icon name={icons.x}/>
    </button>
  </div>
}

// The focus goes to the step that takes its place, so the keyboard keeps its place in a long plan.
fn remove(id: Int) {
  at = session.plan.items.find_where(item => item.id == id) else return
  session.change_plan(:remove(id))
  neighbor = session.plan.items.get(at) else session.plan.items.last() else return
  Window.focus("remove-step-{neighbor.id}")
}

pub view StepsDone(steps: List<Done>) {
  <ol class="steps-done">
    for at, done in steps key at {
      <li>
        <span class="what">{words.step_title(done.item.step)}</span>
        <StepPrice quote={done.quote()} owned="Already owned" gone="Not there to sell"/>
      </li>
    }
  </ol>
}

// `owned` and `gone` are the words for a step that has nothing to buy, or nothing to sell.
view StepPrice(quote: Quote, owned: Str, gone: Str) {
  match quote {
    :costs(crowns) => <Price crowns={crowns}/>
    :pays(crowns) => <Price crowns={crowns} is_income/>
    :no_order(:already_owned) => <span class="price">{owned}</span>
    :no_order(:nothing_to_sell) => <span class="price">{gone}</span>
    :no_order(:impossible(_)) => <span></span>
  }
}
