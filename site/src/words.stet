// How the page words its figures.
import ./rules/places { Depth, daylight }

// Names a landing in the middle of a sentence.
pub fn place(depth: Depth) -> Text {
  if depth == daylight { "daylight" } else { "the {places.name(depth)}" }
}

pub fn length_of_time(length: Duration) -> Text {
  minutes = length.ms() / 60_000
  if minutes < 120 { return minutes.with_noun("minute", "minutes") }
  if minutes < 48 * 60 { "{minutes / 60} hours" } else { "{minutes / (24 * 60)} days" }
}

expect [90s, 119m, 150m, 73h].map(length_of_time)
  == ["1 minute", "119 minutes", "2 hours", "3 days"]
