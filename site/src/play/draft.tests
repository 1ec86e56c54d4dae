import ./helpers { plan_of, relay_steps }
import ./ready_made { with_busy_windlass }

fn quotes(draft: Draft) -> List<Quote> { draft.lines.map(line => line.quote) }

test "each step is priced for the company that those before it would leave" {
  draft = Draft(Game(), plan_of(relay_steps))
  expect quotes(draft) == [20, 22, 0, 180, 0, 24].map(price => Quote.costs(price))
  expect draft.total() == 246
  expect draft.company.crews.map(crew => (draft.company.headcount(crew.team), Int(crew.load)))
    == [(5, 8), (1, 8)]
}

test "a draft builds where nobody has been, and leaves out what's impossible or bought twice" {
  draft = Draft(
    Game(),
    plan_of([
      :buy(:hoist(9, :treadwheel)),
      :buy(:hoist(9, :windlass)),
      :buy(:hoist(9, :windlass)),
    ]),
  )
  expect quotes(draft) == [
    :no_order(:impossible(:needs_first(:hoist(9, :windlass)))),
    :costs(300),
    :no_order(:already_owned),
  ]
  expect draft.total() == 300 and draft.company.stair.landings[9].hoist.winch == :windlass
}

test "a draft sells a hoist that it hasn't paid for yet, and its total is its costs less its sales" {
  sale = Step.sell_hoist(9, :windlass)
  draft = Draft(Game(), plan_of([:buy(:hoist(9, :windlass)), sale, sale]))
  expect quotes(draft) == [:costs(300), :pays(150), :no_order(:nothing_to_sell)]
    and draft.total() == 150
}

test "a draft doesn't wait for a basket to be emptied" {
  plan = plan_of([:sell_hoist(4, :windlass), :buy(:hoist(4, :windlass))])
  expect quotes(Draft(with_busy_windlass(), plan)) == [:pays(150), :costs(300)]
}
