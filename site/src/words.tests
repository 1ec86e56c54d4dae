import random
import ./play/helpers { meddle, with_running_plan }
import ./play/ready_made { after_relay }

test "a sale that stands still names the landing to feed, and one that's moving doesn't" (
  seed: u32,
) {
  set_time_limit(2m)
  var rng = random.new(seed)
  var game = after_relay()
  depth = 4 + rng.below(3)
  game.stair.improve_hoist(depth, :windlass)
  game.crews[1].bottom = 4 + rng.below(2)
  for _ in 0..rng.below(4) { meddle(edit rng, edit game) }
  game.run(1 + rng.below(1_000))

  var timeline = with_running_plan(game, [:sell_hoist(depth, :windlass)], Moment.epoch())
  while timeline.as_of < Moment.epoch() + 30s and not timeline.plan.items.is_empty() {
    said = next_step(timeline.plan, timeline.game) else ""
    (before, above) = (copy timeline.game.stair.landings[depth].hoist, depth - 1)
    had_food = timeline.game.stair.landings[above].larder > 0
    timeline.advance(timeline.as_of + 250ms)

    // A porter may bring or take the last ration within the tick.
    stood_still = timeline.game.stair.landings[depth].hoist == before
    if stood_still and not had_food { expect said.ends_with("food at {place(above)}.") }
    if had_food or before.strength >= 100 { expect not said.contains("mule") }
  }
}
