import random
import ../rules/porter { Team }
import ./helpers { one_of, random_crew }

// A few steps rearrange the crews. One may be impossible, as if its packs had been struck out.
fn random_draft(edit rng: random.Rng, game: Game) -> Plan {
  var plan = Plan()
  for _ in 0..rng.below(5) {
    (company, team) = (Draft(game, plan).company, one_of(edit rng, Team.all))
    crew = random_crew(edit rng, company, team)
    order: Order = match rng.below(6) {
      0 => :disband_crew(team)
      1 => :release_porter(team)
      2 => :add_porter(team)
      3 => :change_crew(Crew { ..crew, load: 16 })
      else => if company.crew(team) is none { :form_crew(crew) } else { :change_crew(crew) }
    }

    if Step.for_order(order, company) is some(step) { expect plan.apply(:add(step)) }
  }

  plan
}

// Returns none for a complaint that more would always help.
fn is_put_right(complaint: Bottleneck, company: Game) -> Bool? {
  is_fed = routes.ration_costs(company).map(cost => cost is not none)
  match complaint {
    :empty_crew(crew) => company.crew(crew.team) is none or company.headcount(crew.team) > 0
    :cut_off(crew) => company.crews.all(other => other.team != crew.team or is_fed[other.top])
    :out_of_reach(depth) => routes.ways_up(company, :gold)[depth]
    :unfed_mule(depth) => is_fed[depth]
    :too_heavy(kind, depth) => company.stair.landings[depth].hoist.winch.limit >= kind.weight
    else => none
  }
}

test "in any draft, whichever remedies you press, he never goes in a circle and stops when it's done" (
  seed: u32,
) {
  set_time_limit(2m)
  var rng = random.new(seed)
  (game, complaint) = foreman.random_complaint(edit rng)
  for _ in 0..10 {
    var plan = random_draft(edit rng, game), seen = List<Game>()
    loop {
      company = Draft(game, plan).company
      expect not seen.has(company)
      seen.push(company)

      revision = Revision.for_draft(game, plan, complaint)
      is_done = is_put_right(complaint, company)
      expect revision.is_seen_to == (is_done == true)
      if is_done == true { expect revision.remedies.is_empty() }
      if revision.remedies.is_empty() {
        expect is_done != false or company.crews.size == Team.all.size
        break
      }

      step =
        Step.for_order(one_of(edit rng, revision.remedies), company) else panic("it does nothing")
      expect plan.apply(:add(step))
    }
  }
}
