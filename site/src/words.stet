// How the page words its figures, its places, the things on offer and the steps of a plan.
import ./play/crew { team_name }
import ./play/errands
import ./play/game { Game }
import ./play/orders { Order }
import ./play/plan { Plan }
import ./play/settings { Settings }
import ./play/step { Gear, Obstacle, Step }
import ./rules/gear { Boots, Camp, Kitchen, Pack, Winch }
import ./rules/places { Depth, daylight }
import ./rules/treasure { Pile, Treasure }

// Names a landing in the middle of a sentence.
pub fn place(depth: Depth) -> Text {
  if depth == daylight { "daylight" } else { "the {places.name(depth)}" }
}

pub fn amount(it: Int) -> Text { it.with_commas().replace("-", "−") }

pub fn length_of_time(length: Duration) -> Text {
  minutes = length.ms() / 60_000
  if minutes < 120 { return minutes.with_noun("minute", "minutes") }
  if minutes < 48 * 60 { "{minutes / 60} hours" } else { "{minutes / (24 * 60)} days" }
}

expect [90s, 119m, 150m, 73h].map(length_of_time)
  == ["1 minute", "119 minutes", "2 hours", "3 days"]

pub fn stopwatch(length: Duration) -> Text {
  hundredths = length.ms() / 10
  "{hundredths / 6000}:{(hundredths / 100 % 60).zero_pad(2)}.{(hundredths % 100).zero_pad(2)}"
}

expect [250ms, 12.25s, 74.5s, 10m].map(stopwatch) == ["0:00.25", "0:12.25", "1:14.50", "10:00.00"]

pub fn pile(treasure: Pile) -> Text {
  if treasure.is_empty() { return "No treasure" }
  kinds = Treasure.all.filter(kind => treasure.count(kind) > 0)
  kinds.map(kind => treasure.count(kind).with_noun(kind.one, kind.many)).join(", ")
}

pub fn kitchen(it: Kitchen) -> Text {
  "Bakes up to {it.rations_a_minute.with_commas()} rations a minute, at {it.ration_price} crowns each."
}

pub fn pack(it: Pack) -> Text { "Each porter can carry {it.limit}." }

pub fn boots(it: Boots) -> Text {
  if it == :bare {
    "Cold, and slow."
  } else {
    "Flights take {100 - it.time_percent}% less time than barefoot."
  }
}

pub fn camp(it: Camp) -> Text { "Stocks {it.larder} rations, and porters turn round sooner." }

pub fn winch(it: Winch) -> Text {
  "Hoists {it.limit} at a time to the landing above, where its mule eats."
}

pub data Offer { title: Text, effect: Text }

// Returns none for an order that's never offered, or an improvement that's already the best.
pub fn offer(game: Game, order: Order) -> Offer? {
  (title, effect) = match order {
    :buy_kitchen => try game.kitchen.next().map(next => (purchase(:kitchen(next)), kitchen(next)))
    :buy_packs => try game.stair.pack.next().map(next => (purchase(:packs(next)), pack(next)))
    :buy_boots => try game.boots.next().map(next => (purchase(:boots(next)), boots(next)))
    :build_camp(depth) => {
      next = try game.stair.landings[depth].camp.next()
      (purchase(:camp(depth, next)), camp(next))
    }
    :build_hoist(depth) => {
      next = try game.stair.landings[depth].hoist.winch.next()
      (purchase(:hoist(depth, next)), winch(next))
    }
    :add_porter(team) =>
      ("One more for the {team_name(team)}", "Another back to load, and another mouth to feed.")
    :transfer_porter(from, _) =>
      ("Borrow one of the {team_name(from)}", "She'll finish her trip first.")
    :form_crew(crew) =>
      ("New crew at {place(crew.top)}", "It'll eat what the crew above leaves there.")
    :change_crew(crew) => (
      "Send the {crew.name()} to {place(crew.bottom)}",
      "They'll go with full packs, and bring up what they can.",
    )
    :disband_crew(team) =>
      ("Disband the {team_name(team)}", "Their porters will be free to any crew.")
    :release_porter(_) | :sell_hoist(_, _) => return none
  }

  Offer { title, effect }
}

fn purchase(it: Gear) -> Text {
  match it {
    :packs(_) | :boots(_) => "Buy {gear_name(it)}"
    :kitchen(_) => "Build a {gear_name(it)}"
    :camp(depth, grade) => "{grade.title} at {place(depth)}"
    :hoist(depth, grade) => "{grade.title} from {place(depth)}"
  }
}

pub fn sale(depth: Depth, sold: Winch) -> Text {
  "Sell the {sold.title.lower_ascii()} from {place(depth)}"
}

fn gear_name(it: Gear) -> Text {
  title = match it {
    :packs(grade) => grade.title
    :boots(grade) => grade.title
    :kitchen(grade) => grade.title
    :camp(_, grade) => grade.title
    :hoist(_, grade) => grade.title
  }

  title.lower_ascii()
}

pub fn step_title(it: Step) -> Text {
  match it {
    :add_porter(team) => "A porter for the {team_name(team)}"
    :release_porter(team) => "Release one of the {team_name(team)}"
    :transfer_porter(from, to) => "Move one of the {team_name(from)} to the {team_name(to)}"
    :form_crew(team, ends) =>
      "Form the {team_name(team)}, from {place(ends.top)} to {place(ends.bottom)}"
    :change_crew(team, touched) => "{team_name(team)}: {settings(touched)}"
    :disband_crew(team) => "Disband the {team_name(team)}"
    :buy(bought) => purchase(bought)
    :sell_hoist(depth, sold) => sale(depth, sold)
  }
}

fn settings(it: Settings) -> Text {
  var parts = List<Text>()
  if it.stretch is some(ends) { parts.push("from {place(ends.top)} to {place(ends.bottom)}") }
  if it.load is some(load) { parts.push("a load of {load}") }
  if it.cargo is some(cargo) { parts.push("bring up {cargo.title.lower_ascii()}") }
  parts.join(", ")
}

pub fn obstacle(it: Obstacle, blocked: Step) -> Text {
  match it {
    :crew_gone(team) => "The {team_name(team)}' crew is gone."
    :crew_exists(team) => "The {team_name(team)} have already been formed."
    :crew_empty(team) => "The {team_name(team)} have no porters."
    :village_hired => "The whole village has been hired."
    :packs_too_small(load) => "The packs can't hold a load of {load}."
    :needs_first(needed) => {
      :buy(wanted) = blocked else panic("only gear needs other gear")
      verb = if needed is :packs(_) | :boots(_) { "need" } else { "needs a" }
      "The {gear_name(wanted)} {verb} {gear_name(needed)} first."
    }
    :bigger_hoist(there) => "The hoist there is a {there.title.lower_ascii()}."
    :never_paid_for => "The books don't show that it was ever paid for."
  }
}

// Adds to the news of a sale that's waiting, if the hoist's mule has to be fed first.
pub fn with_mule(news: Str, game: Game, depth: Depth) -> Text {
  if errands.hoist_holdup(game, depth) != :no_food { return news }
  "{news} The mule is waiting for food at {place(depth - 1)}."
}

// Says how the plan's next step stands. Returns none if it has no steps.
pub fn next_step(it: Plan, game: Game) -> Text? {
  next = try it.items.first()?.step
  title = "“{step_title(next)}”"
  match (it.mode, next.standing(game)) {
    (:running, :waiting_for_crowns(_, price)) =>
      "{title} is waiting for crowns: {(price - game.stair.ledger.purse).with_commas()} more."
    (:running, :waiting_for_landing(_)) => "{title} is waiting for its landing to be reached."
    (:running, :waiting_for_basket) => {
      :sell_hoist(depth, _) = next else panic("only a sale waits for a basket")
      with_mule("{title} is waiting for its basket to be wound up and emptied.", game, depth)
    }
    (:running, _) => "{title} is next."
    (:stuck, :no_order(:impossible(why))) => "The plan has paused at {title}. {obstacle(why, next)}"
    else => "The plan isn't running. It's waiting for you to press Start."
  }
}
