// How the page words its figures, its places and the things on offer.
import ./play/crew { team_name }
import ./play/game { Game }
import ./play/orders { Order }
import ./rules/gear { Boots, Camp, Kitchen, Pack, Winch }
import ./rules/places { Depth, daylight }
import ./rules/treasure { Pile, Treasure }

// Names a landing in the middle of a sentence.
pub fn place(depth: Depth) -> Text {
  if depth == daylight { "daylight" } else { "the {places.name(depth)}" }
}

pub fn length_of_time(length: Duration) -> Text {
  minutes = length.ms() / 60_000
  if minutes < 120 { return minutes.with_noun("minute", "minutes") }
  if minutes < 48 * 60 { "{minutes / 60} hours" } else { "{minutes / (24 * 60)} days" }
}

expect [90s, 119m, 150m, 73h].map(length_of_time)
  == ["1 minute", "119 minutes", "2 hours", "3 days"]

pub fn pile(treasure: Pile) -> Text {
  if treasure.is_empty() { return "No treasure" }
  kinds = Treasure.all.filter(kind => treasure.count(kind) > 0)
  kinds.map(kind => treasure.count(kind).with_noun(kind.one, kind.many)).join(", ")
}

pub fn kitchen(it: Kitchen) -> Text {
  "Bakes up to {it.rations_a_minute.with_commas()} rations a minute, at {it.ration_price} crowns each."
}

pub fn pack(it: Pack) -> Text { "Each porter can carry {it.limit}." }

pub fn boots(it: Boots) -> Text {
  if it == :bare {
    "Cold, and slow."
  } else {
    "Flights take {100 - it.time_percent}% less time than barefoot."
  }
}

pub fn camp(it: Camp) -> Text { "Stocks {it.larder} rations, and porters turn round sooner." }

pub fn winch(it: Winch) -> Text {
  "Hoists {it.limit} at a time to the landing above, where its mule eats."
}

pub data Offer { title: Text, effect: Text }

// Returns none for an order that's never offered, or an improvement that's already the best.
pub fn offer(game: Game, order: Order) -> Offer? {
  (title, effect) = match order {
    :buy_kitchen =>
      try game.kitchen.next().map(next => ("Build a {next.title.lower_ascii()}", kitchen(next)))
    :buy_packs =>
      try game.stair.pack.next().map(next => ("Buy {next.title.lower_ascii()}", pack(next)))
    :buy_boots => try game.boots.next().map(next => ("Buy {next.title.lower_ascii()}", boots(next)))
    :build_camp(depth) => {
      next = try game.stair.landings[depth].camp.next()
      ("{next.title} at {place(depth)}", camp(next))
    }
    :build_hoist(depth) => {
      next = try game.stair.landings[depth].hoist.winch.next()
      ("{next.title} from {place(depth)}", winch(next))
    }
    :add_porter(team) =>
      ("One more for the {team_name(team)}", "Another back to load, and another mouth to feed.")
    :transfer_porter(from, _) =>
      ("Borrow one of the {team_name(from)}", "She'll finish her trip first.")
    :form_crew(crew) =>
      ("New crew at {place(crew.top)}", "It'll eat what the crew above leaves there.")
    :change_crew(crew) => (
      "Send the {crew.name()} to {place(crew.bottom)}",
      "They'll go with full packs, and bring up what they can.",
    )
    :disband_crew(team) =>
      ("Disband the {team_name(team)}", "Their porters will be free to any crew.")
    :release_porter(_) => return none
  }

  Offer { title, effect }
}
