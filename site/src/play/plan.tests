import ./helpers { plan_of }
import ./settings { Settings }

const porter = Step.add_porter(:foxes)
const release = Step.release_porter(:foxes)
const clogs = Step.buy(:boots(:clogs))

fn steps(plan: Plan) -> List<Step> { plan.items.map(item => item.step) }

fn started(listed: [Step], edit game: Game) -> Plan {
  var plan = plan_of(listed)
  expect plan.apply(:start)
  plan.follow(edit game)
  plan
}

test "steps are carried out until one has to wait, and a free one doesn't overtake it" {
  var game = Game()
  plan = started([porter, porter, release], edit game)
  expect (steps(plan), plan.mode) == ([porter, release], :running)
  expect (game.stair.ledger.purse, game.headcount(:foxes)) == (20, 4)
  expect plan.done == [Done { item: Item { id: 0, step: porter }, tick: 0, price: 20 }]
}

test "gear that's owned is crossed off free, and a plan stops when it has no steps left" {
  var game = Game { ..Game(), boots: :hobnails }
  plan = started([clogs], edit game)
  expect game == Game { ..Game(), boots: :hobnails }
  expect plan.items.is_empty() and plan.mode == :paused and plan.done[0].price is none
}

test "an impossible step stops the plan, and stays at its top" {
  var game = Game()
  plan = started([:add_porter(:herons), porter], edit game)
  expect plan.mode == :stuck and plan.items.size == 2 and game == Game()
}

test "a plan does nothing once it's paused or being drafted" {
  var game = Game(), plan = plan_of([porter])
  expect plan.apply(:start) and plan.apply(each(Change.pause, Change.begin_drafting))
  plan.follow(edit game)
  expect game == Game() and steps(plan) == [porter]
}

test "changes to one crew make one step, unless another step comes between" {
  lighter = Step.change_crew(:foxes, Settings { load: 5 })
  others = Step.change_crew(:herons, Settings { load: 3 })
  plan = plan_of([
    lighter,
    :change_crew(:foxes, Settings { load: 4 }),
    :change_crew(:foxes, Settings { cargo: :coins }),
    others,
    lighter,
  ])
  expect steps(plan) == [:change_crew(:foxes, Settings { load: 4, cargo: :coins }), others, lighter]
}

test "a full plan refuses another step, but its last one can still be added to" {
  var plan = plan_of(List.filled(99, porter) + [:change_crew(:foxes, Settings { load: 5 })])
  full = copy plan
  expect not plan.apply(:add(clogs)) and plan == full
  expect plan.apply(:add(:change_crew(:foxes, Settings { load: 4 }))) and plan.items.size == 100
}

test "steps are moved and removed by their ids" {
  cases: List<(Change, List<Step>)> = [
    (:move(2, 0), [clogs, porter, release]),
    (:move(0, 2), [release, porter, clogs]),
    (:move(0, none), [release, clogs, porter]),
    (:move(1, 1), [porter, release, clogs]),
    (:remove(1), [porter, clogs]),
  ]
  for (change, wanted) in cases {
    var plan = plan_of([porter, release, clogs])
    expect plan.apply(change) and steps(plan) == wanted
  }
}

test "a step that's been carried out can't be moved or removed, or have another put before it" {
  var game = Game()
  var plan = started([porter, porter, clogs], edit game)
  expect not plan.apply(each(Change.remove(0), Change.move(0, none), Change.move(2, 0)))
  expect steps(plan) == [porter, clogs]
}

test "the latest hundred steps stay on record" {
  var game = Game()
  var plan =
    started(List.filled_by(100, at => if at % 2 == 0 { release } else { porter }), edit game)
  expect plan.apply(:add(porter)) and plan.apply(:start)
  plan.follow(edit game)
  expect (plan.done.size, plan.done[0].item.id, plan.done[99].price) == (100, 1, some(20))
}
