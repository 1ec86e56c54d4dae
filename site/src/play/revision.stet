// The foreman's remedies, revised for a company that a plan has changed since he found the
// bottleneck. He offers only what that company still lacks.
import ../rules/places { hoard }
import ./crew { Crew }
import ./draft { Draft }
import ./foreman { Bottleneck }
import ./game { Game }
import ./orders { Order }
import ./plan { Plan }
import ./routes { fed_landings, first_out_of_reach, first_unfed }
import ./step { Step }

// There are no remedies if the plan already sees to the bottleneck.
pub data Revision { remedies: List<Order>, is_seen_to: Bool = false }

pub fn Revision.for_company(company: Game, bottleneck: Bottleneck) -> Revision {
  claim every order in result.remedies { order is not :sell_hoist(_, _) }
  claim every order in result.remedies {
    if order is :transfer_porter(from, to) { from != to }
  }

  if is_mended(company, bottleneck) { return Revision { remedies: [], is_seen_to: true } }
  Revision { remedies: foreman.advice_on(company, what_is_left(company, bottleneck)).remedies }
}

// The bottleneck is the real game's, and the remedies are for the company as planned.
pub fn Revision.for_draft(game: Game, plan: Plan, bottleneck: Bottleneck) -> Revision {
  claim every order in result.remedies { order is not :sell_hoist(_, _) }
  claim every order in result.remedies {
    if order is :transfer_porter(from, to) { from != to }
  }

  company = Draft(game, plan).company
  revision = Revision.for_company(company, bottleneck)
  Revision {
    ..revision,
    remedies: revision.remedies.filter(order => not would_be_lost(game, plan, company, order)),
  }
}

fn is_mended(company: Game, bottleneck: Bottleneck) -> Bool {
  match bottleneck {
    :empty_crew(crew) => company.crew(crew.team) is none or company.headcount(crew.team) > 0
    :cut_off(crew) => fed_landings(company)[company.crew(crew.team)?.top else return true]
    :out_of_reach(depth) => routes.ways_up(company, :gold)[depth]
    :unfed_mule(depth) => fed_landings(company)[depth]
    :too_heavy(kind, depth) => company.stair.landings[depth].hoist.winch.limit >= kind.weight

    // More would always help.
    :slow_kitchen | :short_handed(_) | :small_larder(_) | :slow_hoist(_) => false
    :running_smoothly | :nothing_left => false
  }
}

// Restates a bottleneck that the plan may have gone some way to mending.
fn what_is_left(company: Game, bottleneck: Bottleneck) -> Bottleneck {
  if unstaffed_link(company, bottleneck) is some(crew) { return :empty_crew(crew) }
  match bottleneck {
    :empty_crew(crew) => :empty_crew(company.crew(crew.team) else crew)
    :out_of_reach(depth) => :out_of_reach(first_out_of_reach(company) else depth)
    else => bottleneck
  }
}

// Returns a crew that would take the relay a flight nearer to the bottleneck, if it had a porter.
fn unstaffed_link(company: Game, bottleneck: Bottleneck) -> Crew? {
  if bottleneck is not :cut_off(_) | :out_of_reach(_) | :unfed_mule(_) { return none }
  unfed = first_unfed(company) else hoard
  empty = company.crews.filter(crew => company.headcount(crew.team) == 0)
  if bottleneck is :out_of_reach(_)
      and first_out_of_reach(company) is some(depth)
      and depth <= unfed {
    empty.first_where(crew => crew.can_lift(:gold, depth))
  } else {
    empty.first_where(crew => crew.can_stock(unfed))
  }
}

// A change to a crew joins that crew's last step, and comes to nothing if that stays impossible.
fn would_be_lost(game: Game, plan: Plan, company: Game, order: Order) -> Bool {
  if order is not :change_crew(_) { return false }
  step = Step.for_order(order, company) else return true
  var longer = copy plan
  longer.apply(:add(step)) and Draft(game, longer).company == company
}
